// The ' that the download adds to a cell, and that an import removes again. It keeps a spreadsheet
// from running the cell as a formula, or turning text such as 3-4 into a date.
import csv

// Returns an empty sheet, which marks the cells that are written to it. A year stays a number.
pub fn marking_sheet(columns: Size) -> csv.Writer {
  csv.Writer.for_people(',', List.filled(columns, csv.ColumnFormat.words))
}

// Returns a cell as the download has it, with any ' that it adds.
fn marked(cell: Str) -> Text {
  var sheet = marking_sheet(1)
  sheet.write_cell(cell)
  rows = csv.rows(sheet.take_text(), ',') catch _ { panic("the library reads what it writes") }
  rows[0][0]
}

// Removes each ' that stands where the download would add one. The library does that within a cell,
// but also takes some from its start that the download doesn't add, as in 'Ain Shams 2.
pub fn as_written(cell: Text) -> Text {
  unmarked = csv.unescape_formula(cell)
  left = leading_marks(unmarked)
  if left < leading_marks(cell) and leading_marks(marked(unmarked)) == left {
    "'{unmarked}"
  } else {
    unmarked
  }
}

fn leading_marks(cell: Str) -> Int { cell.bytes.find_where(it => it != '\'') else cell.size }
