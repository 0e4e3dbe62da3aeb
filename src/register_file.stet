// Reading a register's CSV file into rows of cells, or refusing the whole of it.
import calls
import csv
import ../share/names
import ../share/register { Column, max_rows, overrun_heading }
import ./cell_marks { as_written }

// `row_number` is what a spreadsheet shows. `cells` has one for each column that the file has.
pub data Row { row_number: Int, cells: Map<Column, Text>, has_extra_cells: Bool = false }

pub fn Row.number(self) -> Text { @cell(:number, none) }

// If the file has no such column, this gives what `was` there, or else a blank.
pub fn Row.cell(self, column: Column, was: Text?) -> Text { @cells.get(column) else was else "" }

// `ignored` has the headings of the other columns, once each.
pub data Sheet { rows: List<Row>, ignored: List<Text> }

const how_to_save = "In your spreadsheet, choose Save As and then “CSV UTF-8”."

pub fn read(bytes: [u8]) -> Sheet {
  text = text_of(bytes)
  separator = separator_of(text)
  repaired = csv.repair(text, separator)  // An old Mac ends its lines in CR.
  var reader = csv.reader(repaired, separator)
  headings = if next_row(edit reader) { reader.row.map(as_written) } else { [] }
  (positions, ignored) = columns_of(headings)
  var rows = List<Row>()
  while next_row(edit reader) {
    if rows.size == max_rows {
      fail calls.invalid(
        "That file has more than {max_rows.with_commas()} objects. Split it, and import each part."
      )
    }

    var cells = Map<Column, Text>()
    for column, at in positions { cells[column] = as_written(reader.row.get(at) else "") }
    has_extra_cells = reader.row.size > headings.size
    rows.push(Row { row_number: reader.row_number, cells, has_extra_cells })
  }

  Sheet { rows, ignored }
}

// An .xlsx file is a zip archive, and an .xls file has a mark of its own.
const workbook_marks: [[u8]] = [[0x50, 0x4b, 3, 4], [0xd0, 0xcf, 0x11, 0xe0]]

fn text_of(bytes: [u8]) -> Text {
  if workbook_marks.any(mark => bytes.starts_with(mark)) {
    fail calls.invalid("That's a workbook, and not a CSV file. {how_to_save}")
  }

  text = bytes.utf8()
    else fail calls.invalid("That file isn't in UTF-8, so its Arabic can't be read. {how_to_save}")
  Text(text.strip_prefix("\u{feff}") else text)
}

// Only the headings decide, since any cell may have commas and semicolons in it.
fn separator_of(text: Str) -> csv.Separator {
  if fit_of(text, ';') > fit_of(text, ',') { ';' } else { ',' }
}

// Returns whether a separator gives the headings a Number, and how many headings it gives.
fn fit_of(text: Str, separator: csv.Separator) -> (Bool, Int) {
  repaired = csv.repair(text, separator)
  var reader = csv.reader(repaired, separator)
  has_row = next_row(edit reader) catch _ { false }
  if not has_row { return (false, 0) }
  (reader.row.any(heading => column_with(names.key(heading)) == :number), reader.row.size)
}

// Moves on to the next row that isn't blank, and returns whether there is one.
fn next_row(edit reader: csv.Reader) -> Bool {
  loop {
    has_row = reader.next() catch e { fail unreadable(reader.row_number, e.kind) }
    if not has_row { return false }
    if reader.row.any(cell => not cell.is_empty() and not names.is_blank(cell)) { return true }
  }
}

fn unreadable(row_number: Int, kind: csv.ErrorKind) -> calls.CallError {
  fault = match kind {
    :unclosed_quote => "opens a quotation mark that's never closed"
    :text_after_quote => "opens a quotation mark that isn't closed at the end of its cell"
    :bare_quote => "has a quotation mark in a cell that doesn't begin with one"
    else => "has a stray line break"
  }

  calls.invalid("Row {row_number} {fault}. Mend that row, or save the file again as “CSV UTF-8”.")
}

// ## Headings

const columns_by_key = Map.of(Column.all, column => (names.key(column.heading), column))

fn column_with(key: Str) -> Column? { columns_by_key.get(key) }

// Returns the position of each column that's read, and the headings of those that aren't.
fn columns_of(headings: [Text]) -> (Map<Column, Int>, List<Text>) {
  keys = headings.map(it => names.key(it))
  of_chronologies = chronology_columns(headings, keys)
  var positions = Map<Column, Int>(), ignored = Set<Text>()
  for at, heading in headings {
    if not of_chronologies.has(at) and column_with(keys[at]) is some(column) {
      if positions.has(column) {
        fail calls.invalid("That file has two {column.heading} columns. Remove or rename one.")
      }

      positions[column] = at
    } else {
      _ = ignored.add(if keys[at].is_empty() { "" } else { heading })
    }
  }

  if not positions.has(:number) {
    fail calls.invalid(
      "That file has no Number column. Its first row needs that heading, with commas or semicolons between the headings."
    )
  }

  (positions, ignored.keys())
}

// Returns the positions of the download's columns for chronologies, which may be called Place or
// Note. They're known by their pairs of headings, since a chronology may have been renamed since.
fn chronology_columns(headings: [Text], keys: [Text]) -> Set<Int> {
  // This goes from the right, as a chronology may even be called "Note: years beyond the reign".
  var found = Set<Int>()
  for at in reverse 1..headings.size {
    if not found.has(at) and keys[at].has(':') and keys[at] == overrun_key(headings[at - 1]) {
      _ = found.add(at - 1)
      _ = found.add(at)
    }
  }

  // Someone may have moved the two columns of a pair apart.
  others = List.filled_by(headings.size, at => at).filter(at => not found.has(at))
  for column in Column.all {
    partner = overrun_key(column.heading)
    if others.any(at => keys[at] == partner)
        and others.filter(at => column_with(keys[at]) == column) is [only] {
      _ = found.add(only)
    }
  }

  found
}

fn overrun_key(heading: Str) -> Text { names.key(overrun_heading(heading)) }
