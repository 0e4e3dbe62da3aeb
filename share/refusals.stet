// What to say of a value that doesn't fit its type, where the app tests that and Stet doesn't. A
// `where` can't use a constant as its message, so these are read from the types, at build time.
import json { Json }
import ./dating { RegnalYear, YearNumber }
import ./record { InventoryNumber, Title }
import ./texts { Label, Name, Paragraph, ShortName }

const too_long = "a".repeat(100_000)

pub const inventory_number = refusal_of<InventoryNumber>(json.encode(too_long))
pub const title = refusal_of<Title>(json.encode(too_long))
pub const name = refusal_of<Name>(json.encode(too_long))
pub const short_name = refusal_of<ShortName>(json.encode(too_long))
pub const label = refusal_of<Label>(json.encode(too_long))
pub const paragraph = refusal_of<Paragraph>(json.encode(too_long))
pub const regnal_year = refusal_of<RegnalYear>("0")
pub const year_number = refusal_of<YearNumber>("0")

// These have words of their own, so refusals.tests compares the limit in each with its type's.
pub const imported_year = "Enter a whole number from 1 to 9999, or leave it blank."
pub const pasted_name = "Begin with a name of up to 100 characters."
pub const pasted_length = "Write the length as a whole number of years, from 1 to 9999."

// Returns the message in a type's `where`, given the JSON of a value that breaks it.
fn refusal_of<T: Json + Owned>(misfit: Str) -> Text {
  _ = json.decode<T>(misfit) catch e {
    if e.has_own_message() { return "{e.reason}" }
    panic("the type has no message for that value")
  }

  panic("that value fits the type")
}
