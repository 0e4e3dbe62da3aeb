import ./dating { YearNumber }

table Script | zero: Int {
  latin      | 0x30
  arabic     | 0x660
  persian    | 0x6f0
  devanagari | 0x966
  full_width | 0xff10
}

// What comes along unseen when a number is copied.
table Padding   | text: Str {
  nothing       | ""
  space         | " "
  no_break      | "\u{a0}"
  left_to_right | "\u{200e}"
  right_to_left | " \u{200f}"
  arabic_mark   | "\u{61c} "
}

test "a year is read in any script's digits, whatever is unseen around it" (
  year: YearNumber,
  script: Script,
  before: Padding,
  after: Padding,
) {
  typed = Text.from_chars("{year}".bytes.map(digit => Char(script.zero + Int(digit) - 0x30)))
  expect whole_number("{before.text}{typed}{after.text}") == year
  expect whole_number("{typed}{each(" ", "\u{a0}", ".", ",", "-", "²")}{typed}") is none
}
