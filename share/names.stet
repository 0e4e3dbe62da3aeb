// Comparing the names that people type, so that one ruler or chronology isn't entered twice.
// Inventory numbers have their own rules, in src/numbers.stet.
import unicode
import ./texts { Name }

// Returns the same key for names that differ only in their case, their spacing, the script of a
// comma, or characters that can't be seen.
pub fn key(name: Str) -> Text { unicode.name_key(plain(name)) }

pub fn is_blank(name: Str) -> Bool { key(name).is_empty() }

// Returns the text with no invisible characters, with Latin commas, and with single spaces.
pub fn plain(text: Str) -> Text {
  visible = Text.from_chars(text.chars.list().filter(c => not is_invisible(c)))
  single_spaced(visible.replace("،", ","))
}

// Direction marks are among these. A tab or a line end isn't, since it makes a gap.
pub fn is_invisible(c: Char) -> Bool {
  not c.is_space() and (unicode.is_default_ignorable(c) or unicode.category(c) is :control)
}

pub fn single_spaced(text: Str) -> Text {
  unicode.trim(text.replace("\u{a0}", " ")).words().list().join(" ")
}

// Returns the name as it should be saved, or none if nothing in it is visible.
pub fn tidy(name: Str) -> Name? {
  if is_blank(name) { none } else { Name.of(single_spaced(name)) }
}

expect key("  Ramesses \u{a0} II ") == key("ramesses ii")
expect key("Ramesses II") != key("Ramesses III")
expect key("Seti I") != key(each("SetiI", "Seti\u{2003}I", "Séti I", "Seti I.", "Seti, I"))
expect key("Seti, I") == key(each("Seti, I\u{200f}", "Seti، I", "Se\u{ad}ti, \u{200e}\tI"))
expect key("\u{feff}Séti\t1\u{2003}") == key("SE\u{301}TI 1") and key("Seti 1") != key("Seti ١")
expect tidy(" Seti   I") == "Seti I"
expect tidy("Seti،\u{200c} I") == "Seti،\u{200c} I"
expect tidy(each("\u{a0}", "\u{200f}")) is none
