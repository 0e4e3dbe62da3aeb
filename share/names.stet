// Comparing the names that people type, so that one ruler or chronology isn't entered twice.
// Inventory numbers have their own rules, in src/numbers.stet.
import unicode
import ./texts { Name }

// Returns the same key for names that differ only in their case or their spacing.
pub fn key(name: Str) -> Text { unicode.name_key(single_spaced(name)) }

pub fn single_spaced(text: Str) -> Text {
  unicode.trim(text.replace("\u{a0}", " ")).words().list().join(" ")
}

// Returns the name as it should be saved, or none if nothing is left of it.
pub fn tidy(name: Str) -> Name? { Name.of(single_spaced(name)) }

expect key("  Ramesses \u{a0} II ") == key("ramesses ii")
expect key("Ramesses II") != key("Ramesses III")
expect key("Seti I") != key(each("SetiI", "Seti\u{2003}I", "Seti I\u{200f}", "Séti I", "Seti I."))
expect key("\u{feff}Séti\t1\u{2003}") == key("SE\u{301}TI 1") and key("Seti 1") != key("Seti ١")
expect tidy(" Seti   I") == "Seti I"
expect tidy("\u{a0}") is none
