// Reading one line of a pasted list of reigns, such as "Seti I, 1290 BCE, 12, Dynasty 19".
import ../share/calendar { Era }
import ../share/dating { Reign, ReignLength, YearNumber }
import ../share/digits { whole_number }
import ../share/names
import ../share/refusals
import ../share/texts { Label, Name }

pub data ReignLine { ruler: Name, reign: Reign, dynasty: Label }

pub data Unreadable { reason: Text }

pub fn read(line: Str) -> ReignLine {
  var cells = cells_of(line).map(cell => names.single_spaced(cell))
  while cells.last() == "" { _ = cells.pop() }
  if cells.size < 3 or cells.size > 4 {
    fail Unreadable { reason: "Give a ruler, a starting year and a length." }
  }

  ruler = Name.of(cells[0]) else fail Unreadable { reason: refusals.pasted_name }
  (start, era) = starting_year(cells[1])
    else fail Unreadable { reason: "Write the year as in 1290 BCE or 14 CE. There is no year 0." }
  length = ReignLength.of(whole_number(cells[2]) else 0)
    else fail Unreadable { reason: refusals.pasted_length }
  dynasty = Label.of(cells.get(3) else "")
    else fail Unreadable { reason: "That dynasty's name is too long." }
  ReignLine { ruler, reign: Reign { start, era, length }, dynasty }
}

// A line from a spreadsheet has tabs between its cells, and any other has commas, which may be
// Arabic ones.
fn cells_of(line: Str) -> List<Text> {
  if line.contains("\t") { return line.split('\t').list().map(cell => Text(cell)) }
  cells = line.replace("،", ",").split(',').list().map(cell => Text(cell))
  if cells is [_, thousands, rest, length, ..]
      and look_like_one_number(thousands, rest)
      and whole_number(length) is not none {
    fail Unreadable { reason: "Write the year with no comma, as in 1290 BCE." }
  }

  cells
}

// Returns whether the cells on either side of a comma are like those of 1,290.
fn look_like_one_number(before: Str, after: Str) -> Bool {
  whole_number(before) is some(1..=9)
    and whole_number(after) is not none
    and after.trim().char_count() == 3
}

// A year with no era is BCE. A minus sign is refused, since -1278 means 1279 BCE to an astronomer.
fn starting_year(text: Str) -> (YearNumber, Era)? {
  lower = text.lower_ascii()
  (numeral, era) = match lower.words().list() {
    [number] => (number, Era.bce)
    [number, mark] if mark is "bce" | "bc" | "b.c." | "b.c.e." => (number, Era.bce)
    [number, mark] if mark is "ce" | "ad" | "a.d." | "c.e." => (number, Era.ce)
    [mark, number] if mark is "ad" | "a.d." => (number, Era.ce)
    else => return none
  }

  (try YearNumber.of(try whole_number(numeral)), era)
}
