import ./helpers/chance { awkward_pieces }

test "a ' is only removed where the download adds one" {
  expect ["'007", "''007", "'=1+1", "'3-4", "a,'=b"].map(it => as_written(it))
    == ["007", "'007", "=1+1", "3-4", "a,=b"]
  kept: Text = each("'Tis a stela", "'Ain Shams 2", "'JE 1", "'12", "'", "''", "007", "=1+1")
  expect as_written(kept) == kept
}

test "any cell that the download writes is read back as it was" (picks: List<u8>) {
  text = picks.map(it => awkward_pieces[Int(it) % awkward_pieces.size]).join("")
  for size in 1..=min(text.char_count(), 8) {
    cell = Text.from_chars(text.chars.list()[..size])
    expect as_written(marked(cell)) == cell
  }
}

// Returns how many ' a text has before each of its other bytes, and at its end.
fn apostrophe_runs(text: Str) -> List<Int> {
  var runs: List<Int> = [0]
  for byte in text.bytes {
    if byte == '\'' { runs[runs.size - 1] += 1 } else { runs.push(0) }
  }

  runs
}

// A slow model, which asks the download about each ' in turn: would it be added if it weren't
// there? It starts at the end, since the answer depends on the text that follows.
fn without_marks(cell: Str) -> Text {
  var kept = Text(cell)
  for at in reverse 0..cell.size {
    if cell[at] != '\'' or cell.bytes[..at].last() == '\'' { continue }
    without = "{kept[..at]}{kept[at + 1..]}"
    run = apostrophe_runs(kept[..at]).size - 1
    if apostrophe_runs(marked(without))[run] > apostrophe_runs(without)[run] { kept = without }
  }

  kept
}

// The download's rules turn on these: a formula, a number, and where a cell might be split.
const cell_pieces: [Str] = ["'", "=", "-", "0", "7 b", "\n", ";", "\""]

test "each ' goes just if it stands where the download would add one, in every short cell" {
  var cells: List<Text> = [""]
  for _ in 0..5 {
    cells = cells.flat_map(cell => cell_pieces.map(piece => "{cell}{piece}"))
    for cell in cells { expect as_written(cell) == without_marks(cell) }
  }
}

test "each ' goes just if it stands where the download would add one, however a cell was edited" (
  picks: List<u8>,
  added: List<u8>,
) {
  text = picks.map(it => awkward_pieces[Int(it) % awkward_pieces.size]).join("")
  more = added.map(it => awkward_pieces[Int(it) % awkward_pieces.size]).join("")
  downloaded = marked("a{text}")
  for cell in ["{downloaded}{more}", "{more}{downloaded}", marked("'{text}") + more] {
    expect as_written(cell) == without_marks(cell)
  }
}
