import ./helpers/chance { awkward_pieces }

// Returns each row as its number and then its cells, in the order of the file's columns.
fn rows_in(text: Str) -> List<Text> {
  read(text).rows.map(row => "{row.row_number}: {row.cells.values().join("|")}")
}

fn columns_in(headings: Str) -> List<Column> { read("{headings}\nx").rows[0].cells.keys() }

fn refusal_of(bytes: [u8]) -> Text {
  _ = read(bytes) catch e { return e.message }
  "accepted"
}

test "headings come in any order, are matched as names are, and the others are named" {
  sheet = read("ruler, NUM\u{200f}BER ,Material,year  of the reign,,Material,\nAy,A1,Clay,3")
  expect sheet.ignored == ["Material", ""]
  expect sheet.rows[0].cells.map((column, cell) => "{column.heading}={cell}")
    == ["Ruler=Ay", "Number=A1", "Year of the reign=3"]
}

test "rows are numbered as a spreadsheet shows them, and blank ones are skipped" {
  file = "Number,Note\nA1,\"Two lines\"\n\n , \u{200f},,\nA2\n A3 , x \n"
    .replace(",", each(",", ";"))
    .replace("\n", each("\n", "\r\n", "\r"))
    .replace("Two lines", "Two\nlines")
  expect rows_in(each("", "\u{feff}") + file) == ["2: A1|Two\nlines", "5: A2|", "6:  A3 | x "]
}

expect rows_in("\n,\nNumber\nA1") == ["4: A1"]
expect rows_in("Number,Note") == []

expect read("Number,Note\nA1,a\nA2,a,b\nA3,a,").rows.map(it => it.has_extra_cells)
  == [false, true, true]

test "the headings decide the separator, whatever the cells have in them" {
  expect rows_in("Number;Note\nA1;a, b, c\nA2;d, e, f") == ["2: A1|a, b, c", "3: A2|d, e, f"]
  expect rows_in("Number,Note\nA1,a; b; c") == ["2: A1|a; b; c"]
  expect rows_in("Size, in cm, or mm;Number\n1,5;A1") == ["2: A1"]
  expect rows_in("\u{feff}\"Number\";\"Note\"\n\"A1\";\"a\"") == ["2: A1|a"]
  expect rows_in("Number\nA1;2") == ["2: A1;2"]
}

test "a chronology's columns are ignored, whatever it's called" {
  name = each("High", "Place", "Note", "number", "'007", "Number: years beyond the reign")
  pair = "{name},{name.replace("'", "")}: years beyond the reign"
  expect columns_in("Note,Number,{pair}") == [:note, :number]
  expect columns_in("Number,{pair},{pair},Place,Note") == [:number, :place, :note]
  expect read("Number,{pair}").ignored.size == 2
}

expect columns_in("Place: years beyond the reign,Number,Place") == [:number]

test "a ' is only removed where the download adds one" {
  expect ["'007", "''007", "'=1+1", "'3-4", "a,'=b"].map(it => as_written(it))
    == ["007", "'007", "=1+1", "3-4", "a,=b"]
  kept: Text = each("'Tis a stela", "'Ain Shams 2", "'JE 1", "'12", "'", "''", "007", "=1+1")
  expect as_written(kept) == kept
}

test "any cell that the download writes is read back as it was" (picks: List<u8>) {
  text = picks.map(it => awkward_pieces[Int(it) % awkward_pieces.size]).join("")
  for size in 1..=min(text.char_count(), 8) {
    cell = Text.from_chars(text.chars.list()[..size])
    expect as_written(spreadsheet.marked(cell)) == cell
  }
}

// Returns how many ' a text has before each of its other bytes, and at its end.
fn apostrophe_runs(text: Str) -> List<Int> {
  var runs: List<Int> = [0]
  for byte in text.bytes {
    if byte == '\'' { runs[runs.size - 1] += 1 } else { runs.push(0) }
  }

  runs
}

// A slow model, which asks the download about each ' in turn: would it be added if it weren't
// there? It starts at the end, since the answer depends on the text that follows.
fn without_marks(cell: Str) -> Text {
  var kept = Text(cell)
  for at in reverse 0..cell.size {
    if cell[at] != '\'' or cell.bytes[..at].last() == '\'' { continue }
    without = "{kept[..at]}{kept[at + 1..]}"
    run = apostrophe_runs(kept[..at]).size - 1
    if apostrophe_runs(spreadsheet.marked(without))[run] > apostrophe_runs(without)[run] {
      kept = without
    }
  }

  kept
}

// The download's rules turn on these: a formula, a number, and where a cell might be split.
const cell_pieces: [Str] = ["'", "=", "-", "0", "7 b", "\n", ";", "\""]

test "each ' goes just if it stands where the download would add one, in every short cell" {
  var cells: List<Text> = [""]
  for _ in 0..5 {
    cells = cells.flat_map(cell => cell_pieces.map(piece => "{cell}{piece}"))
    for cell in cells { expect as_written(cell) == without_marks(cell) }
  }
}

test "each ' goes just if it stands where the download would add one, however a cell was edited" (
  picks: List<u8>,
  added: List<u8>,
) {
  text = picks.map(it => awkward_pieces[Int(it) % awkward_pieces.size]).join("")
  more = added.map(it => awkward_pieces[Int(it) % awkward_pieces.size]).join("")
  downloaded = spreadsheet.marked("a{text}")
  for cell in ["{downloaded}{more}", "{more}{downloaded}", spreadsheet.marked("'{text}") + more] {
    expect as_written(cell) == without_marks(cell)
  }
}

test "a file that can't be read is refused with its own reason" {
  advice = "In your spreadsheet, choose Save As and then “CSV UTF-8”."
  workbook = "That's a workbook, and not a CSV file. {advice}"
  expect refusal_of("PK\u{3}\u{4}\u{14}\u{0}[Content_Types].xml") == workbook
  expect refusal_of([0xd0, 0xcf, 0x11, 0xe0, 0xa1, 0xb1]) == workbook

  windows_1256: List<u8> = [0xce, 0xc7, 0xca, 0xe3]
  expect refusal_of(concat(["Number,Description\nJE 3,", windows_1256]))
    == "That file isn't in UTF-8, so its Arabic can't be read. {advice}"
  expect refusal_of(each("", "Description,Ruler\nJar,Ay", "Number\tNote", `"Note";"Place"`))
    .starts_with("That file has no Number column.")
  expect refusal_of("Number,Ruler,Note,RULER ")
    == "That file has two Ruler columns. Remove or rename one."
}

test "a quotation mark that's never closed is refused at the row that opens it" {
  start = each("Number,Note\nA1,a\n", "Number,Note\nA1,\"a\nb\"\n", "Number,Note\n\n")
  rest = each("", "\nA3,c\n", "\nA3,c\nA4,\"d, e\"\n")
  expect refusal_of("{start}A2,\"b{rest}").starts_with("Row 3 opens a quotation mark")
}

expect refusal_of("\"Number,Note\nA1,a").starts_with("Row 1 opens a quotation mark")
expect refusal_of("Number,Note\nA1,12\" tall").starts_with("Row 2 has a quotation mark")

test "a file may have 10,000 objects, besides its blank rows, and no more" {
  file = "Number\n" + "A\n\n".repeat(10_000)
  expect read(file).rows.size == 10_000
  expect refusal_of("{file}A")
    == "That file has more than 10,000 objects. Split it, and import each part."
}
