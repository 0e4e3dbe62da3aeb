// The columns and the limits of a register, which is a CSV file of objects to import.
import ./record { Record }
import ./texts { Label }

pub table Column | heading: Str {
  number         | "Number"
  title          | "Description"
  ruler          | "Ruler"
  year           | "Year of the reign"
  wording        | "Wording"
  findspot       | "Findspot"
  note           | "Note"
  place          | "Place"
}

pub const max_rows = 10_000
pub const max_bytes = 5_000_000

// All that a row can say about an object.
pub data Item { record: Record, place: Label }

pub fn Item.text(self, column: Column) -> Text {
  match column {
    :number => @record.number
    :title => @record.title
    :ruler => @record.date.ruler
    :year => @record.date.year.map(it => "{it}") else ""
    :wording => @record.wording
    :findspot => @record.findspot
    :note => @record.note
    :place => @place
  }
}

// A preview compares these texts, so no change is hidden from it.
pub proof fn the_texts_leave_nothing_out(a: Item, b: Item) {
  claim if a != b {
    any column in Column.all { a.text(column) != b.text(column) }
  }
}
