// What each row of a register means for the catalog as it is now.
import server/backend { User }
import ../share/dating { InscribedDate, RegnalYear }
import ../share/digits { whole_number }
import ../share/names
import ../share/record { InventoryNumber, Record, Title }
import ../share/register { Column, Item }
import ../share/texts { Label, Name, Paragraph }
import ./access
import ./catalog
import ./numbers
import ./register_file { Row }
import ./rulers
import ./state { State }

pub data Problem { column: Column?, reason: Text }

// A row for an `existing` object is unchanged if `was` and `now` are the same.
pub type Meaning = new(Item) | existing(id: Text, was: Item, now: Item) | mistake(List<Problem>)

// Returns a meaning for each row, in order. Only someone who may catalog is told.
pub fn meanings(db: State, user: User, rows: [Row]) -> List<Meaning> {
  access.permit(user, :catalog)
  var found = List<Meaning>(), first_rows = Map<Target, Int>()
  for row in rows {
    target = target_of(db, row.number())
    earlier_row = copy first_rows.get(target)
    found.push(meaning_of(db, user, row, target, earlier_row))
    if earlier_row is none { first_rows[target] = row.row_number }
  }

  found
}

// What a row's number points at. Two rows repeat a number if they have the same target.
type Target = object(id: Text) | free(key: Text) | twins | blank

fn target_of(db: State, number: Str) -> Target {
  (key, holders) = (numbers.key(number), catalog.ids_with_number(db, number))
  if holders.filter(id => db.record(id).number == number) is [id] { return :object(id) }

  // An earlier release saved invisible numbers, and a blank mustn't be taken for one of those.
  if key.is_empty() { return :blank }
  match holders {
    [] => :free(key)
    [id] => :object(id)
    else => :twins
  }
}

const bad_number = "Enter a number of up to 40 characters."

fn meaning_of(db: State, user: User, row: Row, target: Target, earlier_row: Int?) -> Meaning {
  // Its cells may be under the wrong headings, so nothing else is said of them.
  if row.has_extra_cells {
    reason = "It has more cells than there are headings. Put a cell in quotation marks if it has a comma or a semicolon."
    return :mistake([Problem { column: none, reason }])
  }

  var problems = List<Problem>()
  if objection(target, earlier_row) is some(reason) {
    problems.push(Problem { column: :number, reason })
  }

  :object(id) = target else {
    added = item_in(db, row, none, edit problems)

    // A row needs no more columns if it may be meant for an object that's already there.
    if target is not :free(_) {
      problems.retain(it => it.column is some(c) and row.cells.has(c))
    }

    return if problems.is_empty() and added is some(item) { :new(item) } else { :mistake(problems) }
  }

  place = access.place(db, user, id) else panic("a cataloger may know")
  was = Item { record: db.record(id), place }
  now = item_in(db, row, was, edit problems) else return :mistake(problems)
  if now.record != was.record and numbers.key(was.record.number).is_empty() {
    reason = "This object's number is invisible. Give it a number by hand before correcting it."
    problems.push(Problem { column: :number, reason })
  }

  if problems.is_empty() { :existing(id, was, now) } else { :mistake(problems) }
}

fn objection(target: Target, earlier_row: Int?) -> Text? {
  match target {
    :blank => bad_number
    :twins => "Several objects have this number. Write it exactly as the one that you mean has it."
    :object(_) | :free(_) => earlier_row.map(it => "Row {it} has this number too.")
  }
}

// Returns what a row makes of the item that `was` there, or else adds a problem for each bad cell.
fn item_in(db: State, row: Row, was: Item?, edit problems: List<Problem>) -> Item? {
  number = InventoryNumber.of(was?.record.number else row.number())
  title = Title.of(row.cell(:title, was?.record.title))
  ruler = ruler_in(db, row, was?.record.date.ruler)
  year = year_in(row, was?.record.date.year)
  wording = Paragraph.of(row.cell(:wording, was?.record.wording))
  findspot = Label.of(row.cell(:findspot, was?.record.findspot))
  note = Paragraph.of(row.cell(:note, was?.record.note))
  place = Label.of(row.cell(:place, was?.place))

  checks: [(Column, Bool)] = [
    (:number, number is none),
    (:title, title is none),
    (:ruler, ruler is none),
    (:year, year is :unreadable),
    (:wording, wording is none),
    (:findspot, findspot is none),
    (:note, note is none),
    (:place, place is none),
  ]

  for (column, is_bad) in checks {
    if is_bad and not problems.any(it => it.column == column) {
      problems.push(Problem { column, reason: rule_for(column, row) })
    }
  }

  :read(regnal_year) = year else return none
  Item {
    record: Record {
      number: try number,
      title: try title,
      date: InscribedDate { ruler: try ruler, year: regnal_year },
      wording: try wording,
      findspot: try findspot,
      note: try note,
    },
    place: try place,
  }
}

fn rule_for(column: Column, row: Row) -> Text {
  cell =
    row.cells.get(column) else return "A new object needs this, and the file has no such column."
  match column {
    :number => bad_number
    :title => "Say what it is, in up to 200 characters."
    :ruler if is_a_name(cell) => "That isn't on the list of rulers."
    :ruler => "Enter a name of up to 100 characters."
    :year => "Enter a whole number from 1 to 9999, or leave it blank."
    :wording | :note => "Keep this to 2,000 characters."
    :findspot | :place => "Keep this to 200 characters."
  }
}

fn is_a_name(cell: Str) -> Bool { Name.of(cell) is not none and not names.is_blank(cell) }

fn ruler_in(db: State, row: Row, was: Name?) -> Name? {
  cell = row.cells.get(:ruler) else return was
  rulers.find(db, try Name.of(cell))
}

type YearCell = read(RegnalYear?) | unreadable

fn year_in(row: Row, was: RegnalYear?) -> YearCell {
  cell = row.cells.get(:year) else return :read(was)
  if names.is_blank(cell) { return :read(none) }
  number = whole_number(cell) else return :unreadable
  :read(RegnalYear.of(number) else return :unreadable)
}

// `name` is as the first of their rows has it.
pub data UnlistedRuler { key name: Text, rows: Int }

pub fn unlisted_rulers(db: State, rows: [Row]) -> List<UnlistedRuler> {
  var found = Map<Text, UnlistedRuler>()
  for row in rows {
    name = row.cell(:ruler, none)
    if not row.has_extra_cells and is_a_name(name) and rulers.find(db, name) is none {
      found.get_or_insert(names.key(name), UnlistedRuler { name, rows: 0 }).rows += 1
    }
  }

  found.values()
}
