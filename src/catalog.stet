// Searching the objects. A storeroom may have tens of thousands, so the page gets a few at a time.
import fields
import text_search
import extra/data_table { Query, ServerPage }
import extra/text_order
import server/backend { User }
import ../share/dating { Dating, InscribedDate, Reigns }
import ../share/record { Record }
import ./numbers
import ./readings
import ./state { State }

// `datings` has one for each chronology, in their usual order.
pub data CatalogRow {
  id: Text,
  number: Text,
  title: Text,
  date: InscribedDate,
  datings: List<Dating?>,
}

pub CatalogRow is fields.Fields

// A chronology's id is the name of its column.
pub data Heading { id: Text, name: Text }

pub data CatalogPage {
  found: ServerPage<CatalogRow>,
  headings: List<Heading>,
  rulers_with_objects: List<Text>,
}

export query page(_: User, db: State, query: Query) -> CatalogPage {
  CatalogPage {
    found: query.page_of(search(db, query)),
    headings: db.chronologies.all().map(row => Heading { id: row.key(), name: row.value().name }),
    rulers_with_objects: db.rulers.all()
      .keys()
      .filter(name => db.objects.count_by(it => it.ruler, name) > 0),
  }
}

pub fn search(db: State, query: Query) -> List<CatalogRow> {
  all_reigns = readings.all_reigns(db)
  (words, ruler_names, warnings) =
    (query.search_words(), query.filter_values("date"), query.filter_values("warning"))
  numbered = ids_with_number(db, query.search)
  var rows = List<CatalogRow>()
  for object in db.objects.all() {
    recorded = object.value().current.record
    if not (ruler_names.is_empty() or ruler_names.has(recorded.date.ruler)) { continue }
    if not (numbered.has(object.key()) or has_words(db, recorded, words)) { continue }
    row = row_of(object.key(), recorded, all_reigns)
    if warnings.is_empty() or warnings.any(warning => row.has_warning(warning)) { rows.push(row) }
  }

  sort(edit rows, query.order("number"), db.chronologies.all().keys())
  rows
}

// There's at most one, unless an earlier release saved twins.
pub fn ids_with_number(db: State, typed: Str) -> List<Text> {
  db.objects.all_with_key(it => it.number, numbers.key(typed)).keys()
}

fn row_of(id: Str, recorded: Record, all_reigns: [Reigns]) -> CatalogRow {
  CatalogRow {
    id,
    number: recorded.number,
    title: recorded.title,
    date: recorded.date,
    datings: all_reigns.map(reigns => dating.under(reigns, recorded.date)),
  }
}

// The words are in lower case, with no accents.
fn has_words(db: State, recorded: Record, words: [Text]) -> Bool {
  if words.is_empty() { return true }
  Record { number, title, date, wording, findspot, note } = recorded
  spellings = db.rulers.get(date.ruler)?.spellings.join(" ") else ""
  text = text_search.fold("{number} {title} {date.text()} {spellings} {wording} {findspot} {note}")
  words.all(word => text.contains(word))
}

fn CatalogRow.has_warning(self, warning: Str) -> Bool {
  match warning {
    "beyond" => @datings.any(dated => dated?.is_flagged() == true)
    "unlisted" => @datings.any(dated => dated is none)
    else => false
  }
}

// Rows that tie stay in the order of their inventory numbers. Those that a chronology doesn't date
// go last in its column, whichever way that's sorted.
fn sort(edit rows: List<CatalogRow>, order: data_table.Sort, chronology_ids: [Text]) {
  text_order.sort_by(edit rows, row => row.number)
  if chronology_ids.find(order.field) is some(column) {
    direction = if order.is_descending { -1 } else { 1 }
    rows.sort_by(row => {
      position = row.datings[column]?.span.first.position()
      (position is none, direction * (position else 0))
    })

    return
  }

  match order.field {
    "title" => text_order.sort_by(edit rows, row => row.title)
    "date" => rows.sort_by(row => (row.date.ruler[..], row.date.year else 0))
    else => {}
  }

  if order.is_descending { rows.reverse() }
}
