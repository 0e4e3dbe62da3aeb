// The columns and the limits of a register, which is a CSV file of objects. The download writes
// these columns and an import reads them, so a download can be imported.
import ./record { Record }
import ./texts { Label }

pub table Column | heading: Str {
  number         | "Number"
  title          | "Description"
  ruler          | "Ruler"
  year           | "Year of the reign"
  wording        | "Wording"
  findspot       | "Findspot"
  note           | "Note"
  place          | "Place"
}

pub fn Column.cell(self, recorded: Record, place: Str) -> Text {
  match self {
    :number => recorded.number
    :title => recorded.title
    :ruler => recorded.date.ruler
    :year => recorded.date.year_text()
    :wording => recorded.wording
    :findspot => recorded.findspot
    :note => recorded.note
    :place => place
  }
}

// In the download, each chronology then has two columns: one under its name, and one under this.
pub fn overrun_heading(chronology: Str) -> Text { "{chronology}: years beyond the reign" }

pub const max_rows = 10_000
pub const max_bytes = 5_000_000

// All that a row can say about an object.
pub data Item { record: Record, place: Label }

pub fn Item.text(self, column: Column) -> Text { column.cell(@record, @place) }

// A preview compares these texts, so no change is hidden from it.
pub proof fn the_texts_leave_nothing_out(a: Item, b: Item) {
  claim if a != b {
    any column in Column.all { a.text(column) != b.text(column) }
  }
}
