// Searching the objects. A storeroom may have tens of thousands, so the page gets a few at a time.
import calls
import fields
import text_search
import extra/data_table { Query, ServerPage }
import server/backend { User }
import ../share/dating { Dating, InscribedDate, Reigns }
import ../share/names
import ../share/record { Record }
import ./numbers
import ./readings
import ./sorting
import ./state { State }

// `datings` has one for each chronology, in their usual order.
pub data CatalogRow {
  id: Text,
  number: Text,
  title: Text,
  date: InscribedDate,
  datings: List<Dating?>,
}

pub CatalogRow is fields.Fields

// A chronology's id is the name of its column.
pub data Heading { id: Text, name: Text }

pub data CatalogPage {
  found: ServerPage<CatalogRow>,
  headings: List<Heading>,
  rulers_with_objects: List<Text>,
}

// The time to read a query grows with the square of its length. This allows all that fits in a
// page's address, such as a filter with several hundred rulers.
fn is_short(query: Query) -> Bool {
  query.search.size + query.filter.size + query.sort.size <= 32_000
}

pub fn check_is_short(query: Query) {
  claim succeeds == is_short(query)

  if not is_short(query) { fail calls.invalid("That search is too long.") }
}

// Returns whether a row shows its object as recorded, and dated under each chronology in order.
spec fn is_true_to_record(db: State, row: CatalogRow) -> Bool {
  db.objects.row(row.id)?.current.record is some(recorded)
    and row.number == recorded.number
    and row.title == recorded.title
    and row.date == recorded.date
    and row.datings.size == db.chronologies.entries().size
    and every i, (_, chronology) in db.chronologies.entries() {
      row.datings[i] == dating.under(chronology.reigns, recorded.date)
    }
}

spec fn deserves(db: State, date: InscribedDate, warning: Text) -> Bool {
  any reigns in readings.all_reigns(db) {
    if reigns.get(date.ruler) is some(reign) {
      warning == "beyond" and date.year is some(year) and year > reign.length
    } else {
      warning == "unlisted"
    }
  }
}

// Returns whether an object passes the search and both filters.
spec fn is_asked_for(db: State, query: Query, id: Text) -> Bool {
  recorded = db.objects.row(id)?.current.record else return false
  (ruler_names, warnings) = (query.filter_values("date"), query.filter_values("warning"))
  (ruler_names.is_empty() or ruler_names.has(recorded.date.ruler))
    and (warnings.is_empty() or any warning in warnings { deserves(db, recorded.date, warning) })
    and (ids_with_number(db, query.search).has(id) or has_words(db, recorded, words_of(query)))
}

export query page(_: User, db: State, query: Query) -> CatalogPage {
  claim succeeds == is_short(query)
  claim if succeeds { result.found == query.page_of(search(db, query)) }
  claim if succeeds { result.found.total == search(db, query).size }
  claim if succeeds {
    every row in result.found.rows { is_true_to_record(db, row) }
  }

  claim if succeeds {
    result.headings.size == db.chronologies.entries().size
      and every i, (id, chronology) in db.chronologies.entries() {
        result.headings[i].id == id and result.headings[i].name == chronology.name
      }
  }

  check_is_short(query)
  CatalogPage {
    found: query.page_of(search(db, query)),
    headings: db.chronologies.all().to_list().map(((id, it)) => Heading { id, name: it.name }),
    rulers_with_objects: db.rulers.all()
      .keys()
      .filter(name => db.objects.count_by(it => it.ruler, name) > 0),
  }
}

pub fn search(db: State, query: Query) -> List<CatalogRow> {
  proved require is_short(query)

  claim every row in result { is_true_to_record(db, row) }
  claim every id: Text {
    result.count(row => row.id == id) == if is_asked_for(db, query, id) { 1 } else { 0 }
  }

  // No object goes missing when nothing is asked.
  claim if query.search_words().is_empty()
      and query.filter_values("date").is_empty()
      and query.filter_values("warning").is_empty() {
    every id: Text {
      if db.objects.row(id) is not none { result.count(row => row.id == id) == 1 }
    }
  }

  all_reigns = readings.all_reigns(db)
  (words, ruler_names, warnings) =
    (words_of(query), query.filter_values("date"), query.filter_values("warning"))
  numbered = ids_with_number(db, query.search)
  var rows = List<CatalogRow>()
  for object in db.objects.all() {
    invariant every row in rows { is_true_to_record(db, row) }
    invariant every id: Text {
      rows.count(row => row.id == id)
        == if is_asked_for(db, query, id) and not _rest.rows_left().has(id) { 1 } else { 0 }
    }

    recorded = object.value().current.record
    if not (ruler_names.is_empty() or ruler_names.has(recorded.date.ruler)) { continue }
    if not (numbered.has(object.key()) or has_words(db, recorded, words)) { continue }
    row = row_of(object.key(), recorded, all_reigns)
    prove every i, reigns in all_reigns { row.datings[i] == dating.under(reigns, recorded.date) }
    prove every warning in warnings {
      row.has_warning(warning) == deserves(db, recorded.date, warning)
    }

    if warnings.is_empty() or warnings.any(warning => row.has_warning(warning)) { rows.push(row) }
  }

  sort(edit rows, query.order("number"), db.chronologies.all().keys())
  rows
}

// There's at most one, unless an earlier release saved twins.
pub fn ids_with_number(db: State, typed: Str) -> List<Text> {
  db.objects.all_with_key(it => it.number, numbers.key(typed)).keys()
}

fn row_of(id: Str, recorded: Record, all_reigns: [Reigns]) -> CatalogRow {
  CatalogRow {
    id,
    number: recorded.number,
    title: recorded.title,
    date: recorded.date,
    datings: all_reigns.map(reigns => dating.under(reigns, recorded.date)),
  }
}

// A search's words, in lower case and with no accents. Each is under the form that it would have in
// a ruler's name, so that thousands of ways to type one word cost no more than one.
type Words = Map<Text, List<Text>>

fn words_of(query: Query) -> Words {
  claim result.is_empty() == query.search_words().is_empty()

  var words = Words()
  for done, word in query.search_words() {
    invariant words.is_empty() == (done == 0)

    words.get_or_insert(names.plain(word), []).push(word)
  }

  words
}

fn has_words(db: State, recorded: Record, words: Words) -> Bool {
  if words.is_empty() { return true }
  Record { number, title, date, wording, findspot, note } = recorded
  spellings = db.rulers.get(date.ruler)?.spellings.join(" ") else ""
  text = text_search.fold("{number} {title} {date.text()} {spellings} {wording} {findspot} {note}")
  known_as = text_search.fold(names.plain("{date.ruler} {spellings}"))
  words.all((plain, typed) => known_as.contains(plain) or typed.all(word => text.contains(word)))
}

fn CatalogRow.has_warning(self, warning: Str) -> Bool {
  match warning {
    "beyond" => @datings.any(dated => dated?.is_flagged() == true)
    "unlisted" => @datings.any(dated => dated is none)
    else => false
  }
}

// Rows that tie go by their inventory numbers, backward if a column of text is descending. Those
// that a chronology doesn't date go last in its column, whichever way that's sorted.
fn sort(edit rows: List<CatalogRow>, order: data_table.Sort, chronology_ids: [Text]) {
  claim is_permutation(rows, old rows)

  sorting.by_text(edit rows, row => row.number)
  if chronology_ids.find(order.field) is some(column) {
    direction = if order.is_descending { -1 } else { 1 }
    rows.sort_by(row => {
      position = row.datings[column]?.span.first.position()
      (position is none, direction * (position else 0))
    })

    return
  }

  match order.field {
    "title" => sorting.by_text(edit rows, row => row.title)
    "date" => rows.sort_by(row => (row.date.ruler[..], row.date.year else 0))
    else => {}
  }

  if order.is_descending { rows.reverse() }
}
