// Comparing inventory numbers, which people type in many ways.
part same_numbers

import unicode
import ../share/names { is_invisible }

// Returns the same key for numbers that differ only in case, in the script of their digits, in
// characters that can't be seen, or in spaces. A gap between two digits is kept, as one space.
// The key is empty if nothing in the number is visible. same_numbers.stet has the proofs.
pub fn key(number: Str) -> Text {
  // Case, and how an accent is typed, are left to `name_key`.
  claim result == unicode.name_key(Text.from_chars(what_counts(number.chars.list(), :other)))

  unicode.name_key(Text.from_chars(significant(number.chars.list())))
}

fn significant(typed: [Char]) -> List<Char> {
  claim result == what_counts(typed, :other)

  var kept = List<Char>(), follows_digit = false, follows_gap = false
  for done, c in typed {
    invariant kept + what_counts(
      typed[done..],
      if not follows_digit { :other } else if follows_gap { :digit_and_gap } else { :digit },
    ) == what_counts(typed, :other)

    if c.is_space() {
      follows_gap = true
    } else if unicode.digit_value(c) is some(digit) {
      if follows_digit and follows_gap { kept.push(' ') }
      kept.push(Char(0x30 + digit))
      (follows_digit, follows_gap) = (true, false)
    } else if not is_invisible(c) {
      kept.push(c)
      follows_digit = false
    }
  }

  kept
}

expect key(" JE\u{a0}٦٢٠٢٨\u{200f}") == "je62028"
expect key("TR 1 \u{200f} 23 . 4") == "tr1 23.4"
expect key("1\u{200f}2\u{200b}3") == "123"
expect key("É 1") == key("e\u{301}1")
