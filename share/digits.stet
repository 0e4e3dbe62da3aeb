// Reading a number that was typed on an Arabic keyboard or a Latin one. Stet's own number fields do
// this already, so it's only for text that the app takes apart itself.

const arabic_digits: [Str] = ["٠", "١", "٢", "٣", "٤", "٥", "٦", "٧", "٨", "٩"]

// Returns none if there's a sign, a point or anything else but digits.
pub fn whole_number(text: Str) -> Int? {
  var latin = Text(text.trim())
  for value, digit in arabic_digits { latin = latin.replace(digit, "{value}") }
  latin.parse_digits(10)
}

expect whole_number("١٢٣٤٥٦٧٨٩٠") == 1234567890
expect whole_number(" 1279 ") == 1279
expect whole_number("-5") is none
