// The columns and the limits of a register, which is a CSV file of objects to import.

pub table Column | heading: Str {
  number         | "Number"
  title          | "Description"
  ruler          | "Ruler"
  year           | "Year of the reign"
  wording        | "Wording"
  findspot       | "Findspot"
  note           | "Note"
  place          | "Place"
}

pub const max_rows = 10_000
pub const max_bytes = 5_000_000
