// What each row of a register means for the catalog as it is now.
import server/backend { User }
import ../share/dating { InscribedDate, RegnalYear }
import ../share/digits { whole_number }
import ../share/names
import ../share/record { InventoryNumber, Record, Title }
import ../share/refusals
import ../share/register { Column, Item }
import ../share/texts { Label, Name, Paragraph }
import ./access
import ./catalog
import ./numbers
import ./objects
import ./register_file { Row }
import ./rulers
import ./state { State }

pub data Problem { column: Column?, reason: Text }

// A row for an `existing` object is unchanged if `was` and `now` are the same.
pub type Meaning = new(Item) | existing(id: Text, was: Item, now: Item) | mistake(List<Problem>)

// Returns whether a field is as its cell has it. With no such column it's as it `was`, or blank.
spec fn is_as_written(row: Row, column: Column, was: Item?, now: Text) -> Bool {
  now == if row.cells.get(column) is some(cell) { cell } else { was?.text(column) else "" }
}

spec fn is_year_of(cell: Text, year: RegnalYear?) -> Bool {
  if year is some(given) {
    not names.is_blank(cell) and whole_number(cell) == given
  } else {
    names.is_blank(cell)
  }
}

// Returns whether `now` is what a row makes of the item that `was` there, if there was one.
spec fn follows(db: State, row: Row, was: Item?, now: Item) -> Bool {
  Record { number, title, date, wording, findspot, note } = now.record
  number == (was?.record.number else row.number())
    and is_as_written(row, :title, was, title)
    and is_as_written(row, :wording, was, wording)
    and is_as_written(row, :findspot, was, findspot)
    and is_as_written(row, :note, was, note)
    and is_as_written(row, :place, was, now.place)
    and rulers.is_meant(db, date.ruler, row.cells.get(:ruler) else was?.record.date.ruler else "")
    and if row.cells.get(:year) is some(cell) {
      is_year_of(cell, date.year)
    } else {
      date.year == was?.record.date.year
    }
}

spec fn is_free(db: State, number: Str) -> Bool {
  not numbers.key(number).is_empty() and every id: Text {
    if db.objects.row(id) is some(other) {
      numbers.key(other.current.record.number) != numbers.key(number)
    }
  }
}

// A number means the only object that has it just as it's written, or else the only one that has it
// in any form.
spec fn means(db: State, number: Str, id: Str) -> Bool {
  saved = db.objects.row(id)?.current.record.number else return false
  if saved == number {
    every other: Text {
      other == id or db.objects.row(other)?.current.record.number != number
    }
  } else {
    numbers.key(saved) == numbers.key(number) and objects.is_alone(db, id, number)
  }
}

// This says nothing of a mistake, so it's only tested that a fair row isn't called one.
spec fn is_true_to(db: State, user: User, row: Row, meaning: Meaning) -> Bool {
  match meaning {
    :new(item) =>
      not row.has_extra_cells and is_free(db, row.number()) and follows(db, row, none, item)
    :existing(id, was, now) => not row.has_extra_cells
      and means(db, row.number(), id)
      and db.objects.row(id)?.current.record == was.record
      and access.place(db, user, id) == was.place
      and follows(db, row, was, now)
    :mistake(_) => true
  }
}

// Returns whether an item has its ruler's listed name, and the number of any object that it
// replaces.
pub spec fn is_ready(db: State, meaning: Meaning) -> Bool {
  match meaning {
    :new(item) => db.rulers.has(item.record.date.ruler)
    :existing(_, was, now) =>
      db.rulers.has(now.record.date.ruler) and now.record.number == was.record.number
    :mistake(_) => true
  }
}

// Returns whether a row has an object's record, and its place or none, as a download's rows do.
spec fn is_copy_of(row: Row, recorded: Record, place: Label?) -> Bool {
  row.cells.get(:number) == recorded.number
    and row.cells.get(:title) == recorded.title
    and row.cells.get(:ruler) == recorded.date.ruler
    and row.cells.get(:year) is some(year)
    and is_year_of(year, recorded.date.year)
    and row.cells.get(:wording) == recorded.wording
    and row.cells.get(:findspot) == recorded.findspot
    and row.cells.get(:note) == recorded.note
    and if row.cells.get(:place) is some(cell) {
      place is some(noted) and cell == noted
    } else {
      true
    }
}

// Such a row changes nothing, whatever twins and look-alikes there are.
pub proof fn a_copy_changes_nothing(db: State, user: User, row: Row, id: Text, meaning: Meaning) {
  require db.objects.row(id)?.current.record is some(recorded)
    and db.rulers.has(recorded.date.ruler)
    and is_copy_of(row, recorded, access.place(db, user, id))
  require is_true_to(db, user, row, meaning)
  claim meaning is :mistake(_)
    or (meaning is :existing(meant, was, now) and meant == id and was == now)
}

// Returns a meaning for each row, in order. Only someone who may catalog is told.
pub fn meanings(db: State, user: User, rows: [Row]) -> List<Meaning> {
  claim succeeds == access.may(user, :catalog)
  claim if succeeds {
    result.size == rows.size
      and every i, meaning in result { is_true_to(db, user, rows[i], meaning) }
  }

  claim if succeeds { result.all(it => is_ready(db, it)) }

  // No object is meant twice, so that one row never undoes another.
  claim if succeeds {
    every i, meaning in result {
      every earlier in result[..i] {
        meant_by(meaning) is none or meant_by(meaning) != meant_by(earlier)
      }
    }
  }

  access.permit(user, :catalog)
  var found = List<Meaning>(), first_rows = Map<Target, Int>()
  for done, row in rows {
    invariant found.size == done and found.all(it => is_ready(db, it))
    invariant every i, meaning in found { is_true_to(db, user, rows[i], meaning) }
    invariant every i, meaning in found {
      if meant_by(meaning) is some(id) {
        first_rows.has(:object(id)) and every earlier in found[..i] { meant_by(earlier) != id }
      }
    }

    target = target_of(db, row.number())
    earlier_row = copy first_rows.get(target)
    found.push(meaning_of(db, user, row, target, earlier_row))
    if earlier_row is none { first_rows[target] = row.row_number }
  }

  found
}

spec fn meant_by(meaning: Meaning) -> Text? {
  if meaning is :existing(id, _, _) { id } else { none }
}

// What a row's number points at. Two rows repeat a number if they have the same target.
type Target = object(id: Text) | free(key: Text) | twins | blank

spec fn is_target(db: State, number: Str, target: Target) -> Bool {
  match target {
    :object(id) => means(db, number, id)
    :free(_) => is_free(db, number)
    :twins | :blank => true
  }
}

fn target_of(db: State, number: Str) -> Target {
  claim is_target(db, number, result)

  (key, holders) = (numbers.key(number), catalog.ids_with_number(db, number))
  exact = holders.filter(id => db.record(id).number == number)
  prove every id: Text {
    exact.has(id) == (db.objects.row(id)?.current.record.number == number)
  }

  if exact is [id] { return :object(id) }

  // An earlier release saved invisible numbers, and a blank mustn't be taken for one of those.
  if key.is_empty() { return :blank }
  match holders {
    [] => :free(key)
    [id] => :object(id)
    else => :twins
  }
}

fn meaning_of(db: State, user: User, row: Row, target: Target, earlier_row: Int?) -> Meaning {
  proved require is_target(db, row.number(), target)
  claim is_true_to(db, user, row, result) and is_ready(db, result)
  claim if meant_by(result) is some(id) { target == :object(id) and earlier_row is none }

  // Its cells may be under the wrong headings, so nothing else is said of them.
  if row.has_extra_cells {
    reason = "It has more cells than there are headings. Put a cell in quotation marks if it has a comma or a semicolon."
    return :mistake([Problem { column: none, reason }])
  }

  was = if target is :object(id) { some(saved_item(db, user, id)) } else { none }
  fields = fields_in(db, row, was)
  problems = Column.all.filter_map(column => {
    reason_at(column, row, fields, target, earlier_row).map(reason => Problem { column, reason })
  })

  now = fields.item() else return :mistake(problems)
  if was is some(saved)
      and now.record != saved.record
      and numbers.key(saved.record.number).is_empty() {
    reason = "This object's number is invisible. Give it a number by hand before correcting it."
    return :mistake(problems + [Problem { column: :number, reason }])
  }

  if not problems.is_empty() { return :mistake(problems) }
  if target is :object(id) and was is some(saved) { :existing(id, saved, now) } else { :new(now) }
}

fn saved_item(db: State, user: User, id: Str) -> Item {
  place = access.place(db, user, id) else panic("a cataloger may know")
  Item { record: db.record(id), place }
}

// ## What's wrong with a row

// Returns the first thing that's wrong in a column, if anything is.
fn reason_at(column: Column, row: Row, fields: Fields, target: Target, earlier_row: Int?) -> Text? {
  if column is :number and objection(target, earlier_row) is some(reason) { return reason }
  if fields.is_good(column) { return none }
  if row.cells.get(column) is some(cell) { return refusal_of(column, cell) }

  // A row needs no more columns if it may be meant for an object that's already there.
  if target is :twins | :blank { return none }
  "A new object needs this, and the file has no such column."
}

fn objection(target: Target, earlier_row: Int?) -> Text? {
  match target {
    :blank => refusals.inventory_number
    :twins => "Several objects have this number. Write it exactly as the one that you mean has it."
    :object(_) | :free(_) => earlier_row.map(it => "Row {it} has this number too.")
  }
}

fn refusal_of(column: Column, bad_cell: Str) -> Text {
  match column {
    :number => refusals.inventory_number
    :title => refusals.title
    :ruler if is_a_name(bad_cell) => "That isn't on the list of rulers."
    :ruler => refusals.name
    :year => refusals.imported_year
    :wording | :note => refusals.paragraph
    :findspot | :place => refusals.label
  }
}

// ## Reading a row's cells

// What a row gives each field. That's none, or an unreadable year, if it can't be saved.
type Fields {
  number: InventoryNumber?,
  title: Title?,
  ruler: Name?,
  year: YearCell,
  wording: Paragraph?,
  findspot: Label?,
  note: Paragraph?,
  place: Label?,
}

// `was` is the item that the row means, if it's already there.
fn fields_in(db: State, row: Row, was: Item?) -> Fields {
  claim if result.item() is some(now) { follows(db, row, was, now) }

  Fields {
    number: InventoryNumber.of(was?.record.number else row.number()),
    title: Title.of(row.cell(:title, was?.record.title)),
    ruler: ruler_called(db, row.cell(:ruler, was?.record.date.ruler)),
    year: year_in(row, was?.record.date.year),
    wording: Paragraph.of(row.cell(:wording, was?.record.wording)),
    findspot: Label.of(row.cell(:findspot, was?.record.findspot)),
    note: Paragraph.of(row.cell(:note, was?.record.note)),
    place: Label.of(row.cell(:place, was?.place)),
  }
}

fn Fields.is_good(self, column: Column) -> Bool {
  match column {
    :number => @number is not none
    :title => @title is not none
    :ruler => @ruler is not none
    :year => @year is not :unreadable
    :wording => @wording is not none
    :findspot => @findspot is not none
    :note => @note is not none
    :place => @place is not none
  }
}

// Returns none unless every field is good.
fn Fields.item(take self) -> Item? {
  Fields { number, title, ruler, year, wording, findspot, note, place } = take self
  :read(regnal_year) = year else return none
  Item {
    record: Record {
      number: try number,
      title: try title,
      date: InscribedDate { ruler: try ruler, year: regnal_year },
      wording: try wording,
      findspot: try findspot,
      note: try note,
    },
    place: try place,
  }
}

fn is_a_name(cell: Str) -> Bool { Name.of(cell) is not none and not names.is_blank(cell) }

fn ruler_called(db: State, cell: Str) -> Name? { rulers.find(db, try Name.of(cell)) }

type YearCell = read(RegnalYear?) | unreadable

fn year_in(row: Row, was: RegnalYear?) -> YearCell {
  cell = row.cells.get(:year) else return :read(was)
  if names.is_blank(cell) { return :read(none) }
  number = whole_number(cell) else return :unreadable
  :read(RegnalYear.of(number) else return :unreadable)
}

// ## Rulers who aren't listed

// `name` is as the first of their rows has it.
pub data UnlistedRuler { key name: Text, rows: Int }

pub fn unlisted_rulers(db: State, rows: [Row]) -> List<UnlistedRuler> {
  var found = Map<Text, UnlistedRuler>()
  for row in rows {
    name = row.cell(:ruler, none)
    if not row.has_extra_cells and is_a_name(name) and rulers.find(db, name) is none {
      found.get_or_insert(names.key(name), UnlistedRuler { name, rows: 0 }).rows += 1
    }
  }

  found.values()
}
