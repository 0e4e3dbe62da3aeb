// The whole catalog as a file for a spreadsheet, with two columns for each chronology.
import csv
import extra/text_order
import server/backend
import server/http { Request, SignedIn }
import server/sheets
import server/verbs { Verbs }
import ../share/dating { Dating, Reigns }
import ../share/record { Record }
import ./readings
import ./state { database, State }

const record_headings: List<Text> = [
  "Number", "Description", "Ruler", "Year of the reign", "Wording", "Findspot", "Note",
]

pub fn add_route(edit router: backend.Router) {
  router.read("GET /catalog.csv", (_: SignedIn<Text>, request: Request) => {
    database.read(request, db => sheets.download("catalog.csv", sheet_of(db)))
  })
}

fn sheet_of(db: State) -> csv.Writer {
  // This keeps a spreadsheet from turning an inventory number such as 3-4 into a date.
  var sheet = csv.Writer.for_people(',', [:words, :words])
  var headings = copy record_headings
  for row in db.chronologies.all() {
    name = row.value().name
    headings.extend([name, "{name}: years beyond the reign"])
  }

  sheet.write_row(headings)
  all_reigns = readings.all_reigns(db)
  var records = db.objects.all().map(row => row.value().current.record)
  text_order.sort_by(edit records, it => it.number)
  for recorded in records { sheet.write_row(cells_of(recorded, all_reigns)) }
  sheet
}

fn cells_of(recorded: Record, all_reigns: [Reigns]) -> List<Text> {
  Record { number, title, date, wording, findspot, note } = recorded
  year = date.year.map(it => "{it}") else ""
  var cells: List<Text> = [number, title, date.ruler, year, wording, findspot, note]
  for reigns in all_reigns { cells.extend(dating_cells(dating.under(reigns, date))) }
  cells
}

fn dating_cells(dated: Dating?) -> List<Text> {
  known = dated else return ["Not listed", ""]
  [known.span.text(), if known.is_flagged() { "{known.years_over}" } else { "" }]
}
