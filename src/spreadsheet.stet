// The whole catalog as a file for a spreadsheet, with two columns for each chronology.
import csv
import server/backend
import server/http { Request, SignedIn }
import server/sheets
import server/verbs { Verbs }
import ../share/dating { Dating, Reigns }
import ../share/record { Record }
import ./readings
import ./sorting
import ./state { database, State }

const record_headings: List<Text> = [
  "Number", "Description", "Ruler", "Year of the reign", "Wording", "Findspot", "Note",
]

// How many columns come before those of the chronologies.
const own_size = record_headings.size

pub fn add_route(edit router: backend.Router) {
  router.read("GET /catalog.csv", (_: SignedIn<Text>, request: Request) => {
    database.read(request, db => sheets.download("catalog.csv", sheet_of(db)))
  })
}

pub fn sheet_of(db: State) -> csv.Writer {
  // The headings are written, and then one row for each object.
  claim csv.Writer.write_row.calls.size == 1 + db.objects.entries().size
  claim before csv.Writer.write_row(_, cells) {
    written = csv.Writer.write_row.calls.size
    if written == 0 {
      cells == headings(db)
    } else {
      cells == cells_of(records_by_number(db)[written - 1], readings.all_reigns(db))
    }
  }

  first_row = headings(db)
  var sheet = blank_sheet(first_row.size)
  sheet.write_row(first_row)
  all_reigns = readings.all_reigns(db)
  for recorded in records_by_number(db) { sheet.write_row(cells_of(recorded, all_reigns)) }
  sheet
}

// This keeps a spreadsheet from turning text such as 3-4 into a date. A year stays a number.
fn blank_sheet(columns: Size) -> csv.Writer {
  csv.Writer.for_people(',', List.filled(columns, csv.ColumnFormat.words))
}

// Returns a cell as the download has it, with any ' that it adds.
pub fn marked(cell: Str) -> Text {
  var sheet = blank_sheet(1)
  sheet.write_cell(cell)
  rows = csv.rows(sheet.take_text(), ',') catch _ { panic("the library reads what it writes") }
  rows[0][0]
}

fn records_by_number(db: State) -> List<Record> {
  claim is_permutation(result, db.objects.entries().map(((_, object)) => object.current.record))

  var records = db.objects.all().values().map(object => object.current.record)
  prove identical(records, db.objects.entries().map(((_, object)) => object.current.record))
  sorting.by_text(edit records, it => it.number)
  records
}

fn headings(db: State) -> List<Text> {
  claim result.size == own_size + 2 * db.chronologies.entries().size
  claim every i, (_, chronology) in db.chronologies.entries() {
    result[own_size + 2 * i] == chronology.name
  }

  var cells = copy record_headings
  chronologies = db.chronologies.all().to_list()
  for done, (_, chronology) in chronologies {
    invariant cells.size == own_size + 2 * done
    invariant every i in 0..done { cells[own_size + 2 * i] == chronologies[i].1.name }

    cells.extend([chronology.name, overrun_heading(chronology.name)])
  }

  cells
}

pub fn overrun_heading(chronology: Str) -> Text { "{chronology}: years beyond the reign" }

// Returns whether a chronology's two cells give a date's calendar year, and how far over it is.
spec fn shows(year: Text, years_over: Text, dated: Dating?) -> Bool {
  known = dated else return year == "Not listed" and years_over == ""
  year == known.span.text()
    and years_over.bytes == if known.is_flagged() { signed_decimal(known.years_over) } else { [] }
}

fn cells_of(recorded: Record, all_reigns: [Reigns]) -> List<Text> {
  claim result.size == own_size + 2 * all_reigns.size
  claim result[0] == recorded.number
    and result[1] == recorded.title
    and result[2] == recorded.date.ruler
  claim result[3].to_int() == recorded.date.year
  claim result[4] == recorded.wording
    and result[5] == recorded.findspot
    and result[6] == recorded.note
  claim every i, reigns in all_reigns {
    shows(
      result[own_size + 2 * i],
      result[own_size + 2 * i + 1],
      dating.under(reigns, recorded.date),
    )
  }

  Record { number, title, date, wording, findspot, note } = recorded
  year = date.year.map(it => "{it}") else ""
  var cells: List<Text> = [number, title, date.ruler, year, wording, findspot, note]
  spec own_cells = cells
  for done, reigns in all_reigns {
    invariant cells.size == own_size + 2 * done and cells[..own_size] == own_cells
    invariant every i in 0..done {
      shows(cells[own_size + 2 * i], cells[own_size + 2 * i + 1], dating.under(all_reigns[i], date))
    }

    cells.extend(dating_cells(dating.under(reigns, date)))
  }

  cells
}

fn dating_cells(dated: Dating?) -> List<Text> {
  claim result.size == 2 and shows(result[0], result[1], dated)

  known = dated else return ["Not listed", ""]
  [known.span.text(), if known.is_flagged() { "{known.years_over}" } else { "" }]
}
