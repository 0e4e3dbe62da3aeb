// Putting what people typed into English sentences. Left alone, a browser lays out an Arabic name,
// the comma after it and any number that follows as one run from right to left.

// Returns the text between two invisible marks that set it apart, if it needs them.
pub fn isolated(typed: Str) -> Text {
  if typed.chars.list().any(can_reorder) { "\u{2068}{typed}\u{2069}" } else { typed }
}

pub fn comma_list(typed: [Text]) -> Text { typed.map(it => isolated(it)).join(", ") }

// The letters and digits of Arabic and its neighbors, and the marks that set a direction.
fn can_reorder(c: Char) -> Bool {
  c is '\u{590}'..='\u{8ff}' | '\u{fb1d}'..='\u{fdff}' | '\u{fe70}'..='\u{fefc}'
    or c is '\u{200f}' | '\u{202a}'..='\u{202e}' | '\u{2066}'..='\u{2069}'
}

expect comma_list(["JE 1", "لوحة"]) == "JE 1, \u{2068}لوحة\u{2069}"
expect isolated("JE 1\u{202e}") == "\u{2068}JE 1\u{202e}\u{2069}"
