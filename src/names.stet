// Comparing the names that people type, so that one thing isn't entered twice.
import unicode
import ../share/texts { Name }

// Returns the same key for names that differ only in their case or their spacing.
pub fn key(name: Str) -> Text { unicode.name_key(single_spaced(name)) }

pub fn single_spaced(text: Str) -> Text {
  unicode.trim(text.replace("\u{a0}", " ")).words().list().join(" ")
}

// Returns the name as it should be saved, or none if nothing is left of it.
pub fn tidy(name: Str) -> Name? { Name.of(single_spaced(name)) }

expect key("  Ramesses \u{a0} II ") == key("ramesses ii")
expect key("Ramesses II") != key("Ramesses III")
expect tidy(" Seti   I") == "Seti I"
expect tidy("\u{a0}") is none
