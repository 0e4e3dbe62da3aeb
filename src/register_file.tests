// Returns each row as its number and then its cells, in the order of the file's columns.
fn rows_in(text: Str) -> List<Text> {
  read(text).rows.map(row => "{row.row_number}: {row.cells.values().join("|")}")
}

fn columns_in(headings: Str) -> List<Column> { read("{headings}\nx").rows[0].cells.keys() }

fn refusal_of(bytes: [u8]) -> Text {
  _ = read(bytes) catch e { return e.message }
  "accepted"
}

test "headings come in any order, are matched as names are, and the others are named" {
  sheet = read("ruler, NUM\u{200f}BER ,Material,year  of the reign,,Material,\nAy,A1,Clay,3")
  expect sheet.ignored == ["Material", ""]
  expect sheet.rows[0].cells.map((column, cell) => "{column.heading}={cell}")
    == ["Ruler=Ay", "Number=A1", "Year of the reign=3"]
}

test "rows are numbered as a spreadsheet shows them, and blank ones are skipped" {
  file = "Number,Note\nA1,\"Two lines\"\n\n , \u{200f},,\nA2\n A3 , x \n"
    .replace(",", each(",", ";"))
    .replace("\n", each("\n", "\r\n", "\r"))
    .replace("Two lines", "Two\nlines")
  expect rows_in(each("", "\u{feff}") + file) == ["2: A1|Two\nlines", "5: A2|", "6:  A3 | x "]
}

expect rows_in("\n,\nNumber\nA1") == ["4: A1"]
expect rows_in("Number,Note") == []

expect read("Number,Note\nA1,a\nA2,a,b\nA3,a,").rows.map(it => it.has_extra_cells)
  == [false, true, true]

test "the headings decide the separator, whatever the cells have in them" {
  expect rows_in("Number;Note\nA1;a, b, c\nA2;d, e, f") == ["2: A1|a, b, c", "3: A2|d, e, f"]
  expect rows_in("Number,Note\nA1,a; b; c") == ["2: A1|a; b; c"]
  expect rows_in("Size, in cm, or mm;Number\n1,5;A1") == ["2: A1"]
  expect rows_in("\u{feff}\"Number\";\"Note\"\n\"A1\";\"a\"") == ["2: A1|a"]
  expect rows_in("Number\nA1;2") == ["2: A1;2"]
}

test "a chronology's columns are ignored, whatever it's called" {
  name = each("High", "Place", "Note", "number", "'007", "Number: years beyond the reign")
  pair = "{name},{name.replace("'", "")}: years beyond the reign"
  expect columns_in("Note,Number,{pair}") == [:note, :number]
  expect columns_in("Number,{pair},{pair},Place,Note") == [:number, :place, :note]
  expect read("Number,{pair}").ignored.size == 2
}

expect columns_in("Place: years beyond the reign,Number,Place") == [:number]

test "a file that can't be read is refused with its own reason" {
  advice = "In your spreadsheet, choose Save As and then “CSV UTF-8”."
  workbook = "That's a workbook, and not a CSV file. {advice}"
  expect refusal_of("PK\u{3}\u{4}\u{14}\u{0}[Content_Types].xml") == workbook
  expect refusal_of([0xd0, 0xcf, 0x11, 0xe0, 0xa1, 0xb1]) == workbook

  windows_1256: List<u8> = [0xce, 0xc7, 0xca, 0xe3]
  expect refusal_of(concat(["Number,Description\nJE 3,", windows_1256]))
    == "That file isn't in UTF-8, so its Arabic can't be read. {advice}"
  expect refusal_of(each("", "Description,Ruler\nJar,Ay", "Number\tNote", `"Note";"Place"`))
    .starts_with("That file has no Number column.")
  expect refusal_of("Number,Ruler,Note,RULER ")
    == "That file has two Ruler columns. Remove or rename one."
}

test "a quotation mark that's never closed is refused at the row that opens it" {
  start = each("Number,Note\nA1,a\n", "Number,Note\nA1,\"a\nb\"\n", "Number,Note\n\n")
  rest = each("", "\nA3,c\n", "\nA3,c\nA4,\"d, e\"\n")
  expect refusal_of("{start}A2,\"b{rest}").starts_with("Row 3 opens a quotation mark")
}

expect refusal_of("\"Number,Note\nA1,a").starts_with("Row 1 opens a quotation mark")
expect refusal_of("Number,Note\nA1,12\" tall").starts_with("Row 2 has a quotation mark")

test "a file may have 10,000 objects, besides its blank rows, and no more" {
  file = "Number\n" + "A\n\n".repeat(10_000)
  expect read(file).rows.size == 10_000
  expect refusal_of("{file}A")
    == "That file has more than 10,000 objects. Split it, and import each part."
}
