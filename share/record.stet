// What a cataloger records about an object. It has no calendar year and names no chronology, so it
// stays true whatever the researchers decide.
import ./dating { InscribedDate }
import ./texts { Label, Paragraph }

pub type InventoryNumber = Text
  where not it.is_blank() and it.char_count() <= 40, "Enter a number of up to 40 characters."

pub type Title = Text
  where not it.is_blank() and it.char_count() <= 200, "Say what it is, in up to 200 characters."

pub data Record {
  number: InventoryNumber,
  title: Title,
  date: InscribedDate,
  wording: Paragraph = "",  // the date as it's written, with any season and day
  findspot: Label = "",
  note: Paragraph = "",
}
