// Making up input for a test.

pub fn pick<T: Copy>(choices: [T]) -> T { choices[Random.below(choices.size)] }

// A text made of these may be misread by a spreadsheet, or by an import.
pub const awkward_pieces: [Str] = [
  "'", "'", "=", "+", "-", "@", ",", ";", "\t", "\n", "\r", "\"", " ", "0", "7", ".", "E", "true",
  "a", "٣", "خ", "\u{200f}", "\u{feff}", "\u{a0}", "＝", "%",
]
