// Reading a number whose digits may be of any script. Stet's own number fields do this already, so
// it's only for text that the app takes apart itself.
import unicode

// Returns none if there's a sign, a point or anything else but digits.
pub fn whole_number(text: Str) -> Int? {
  var latin = ""
  for c in text.chars {
    if unicode.is_default_ignorable(c) { continue }  // such as a direction mark
    latin.push_char(unicode.digit_value(c).map(value => Char(0x30 + value)) else c)
  }

  unicode.trim(latin).parse_digits(10)
}

expect whole_number("١٢٣٤٥٦٧٨٩٠") == 1234567890
expect whole_number(" 1279 ") == 1279
expect whole_number("-5") is none
