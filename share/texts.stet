// The kinds of text that people type. A form shows the message that follows each `where`.

pub type Name = Text
  where not it.is_blank() and it.char_count() <= 100, "Enter a name of up to 100 characters."

pub type Label = Text where it.char_count() <= 200, "Keep this to 200 characters."

// This heads a column, so it's short.
pub type ShortName = Text
  where not it.is_blank() and it.char_count() <= 30, "Enter a name of up to 30 characters."

pub type Paragraph = Text where it.char_count() <= 2_000, "Keep this to 2,000 characters."
