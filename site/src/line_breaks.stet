// An import may put any kind of line break in any text.

// A browser draws nothing for a lone CR.
pub fn with_line_feeds(text: Str) -> Text { text.replace("\r\n", "\n").replace("\r", "\n") }

// An input would drop a line break, and so run two words together.
pub fn on_one_line(text: Str) -> Text { with_line_feeds(text).replace("\n", " ") }
