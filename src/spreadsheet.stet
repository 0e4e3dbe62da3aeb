// The whole catalog as a file for a spreadsheet, with two columns for each chronology.
//
// Only someone who may know where objects are kept gets a Place column. A blank one wouldn't do for
// the others, since importing their file would then empty every place.
import csv
import server/backend { User }
import server/http { Request }
import server/sheets
import server/verbs { Verbs }
import ../share/dating { Dating, Reigns }
import ../share/record { Record }
import ../share/register { Column, overrun_heading }
import ../share/roles
import ../share/texts { Label }
import ./access
import ./cell_marks
import ./readings
import ./sorting
import ./state { database, State }

const columns_without_place: List<Column> = Column.all.filter(it => it is not :place)

// Returns the columns that come before those of the chronologies.
fn own_columns(has_place: Bool) -> [Column] {
  if has_place { Column.all } else { columns_without_place }
}

// Returns how many of those there are. The claims count and order them for themselves, so that a
// slip in Column would be caught.
spec fn own_size(has_place: Bool) -> Int {
  if has_place { 8 } else { 7 }
}

pub fn add_route(edit router: backend.Router) {
  router.read("GET /catalog.csv", (user: User, request: Request) => {
    database.read(request, db => sheets.download("catalog.csv", sheet_of(db, user)))
  })
}

pub fn sheet_of(db: State, user: User) -> csv.Writer {
  // The headings are written, and then one row for each object.
  claim csv.Writer.write_row.calls.size == 1 + db.objects.entries().size
  claim before csv.Writer.write_row(_, cells) {
    written = csv.Writer.write_row.calls.size
    if written == 0 {
      cells == headings(db, access.may(user, :catalog))
    } else {
      (recorded, place) = rows_by_number(db, user)[written - 1]
      cells == cells_of(recorded, place, readings.all_reigns(db))
    }
  }

  // No cell slips under another's heading, and just catalogers and admins get the extra column.
  claim before csv.Writer.write_row(_, cells) {
    has_place = roles.with_rank(user.role) is :cataloger | :admin
    cells.size == own_size(has_place) + 2 * db.chronologies.entries().size
  }

  sheet_with(
    headings(db, access.may(user, :catalog)),
    rows_by_number(db, user),
    readings.all_reigns(db),
  )
}

// This isn't given the State, so privacy.stet needn't look inside its loop.
fn sheet_with(first_row: [Text], rows: [(Record, Label?)], all_reigns: [Reigns]) -> csv.Writer {
  var sheet = cell_marks.marking_sheet(first_row.size)
  sheet.write_row(first_row)
  for (recorded, place) in rows { sheet.write_row(cells_of(recorded, place, all_reigns)) }

  sheet
}

// Returns each object's record, with its place if the user may know that.
fn rows_by_number(db: State, user: User) -> List<(Record, Label?)> {
  claim is_permutation(
    result,
    db.objects.entries().map(((id, object)) => (object.current.record, access.place(db, user, id))),
  )

  var rows = db.objects.all()
    .to_list()
    .map(((id, object)) => (object.current.record, access.place(db, user, id)))
  sorting.by_text(edit rows, ((recorded, _)) => recorded.number)
  rows
}

fn headings(db: State, has_place: Bool) -> List<Text> {
  spec own = own_size(has_place)
  claim result.size == own + 2 * db.chronologies.entries().size
  claim if has_place { result[6] == "Note" and result[7] == "Place" }
  claim every i, (_, chronology) in db.chronologies.entries() {
    result[own + 2 * i] == chronology.name
  }

  var cells = own_columns(has_place).map(column => Text(column.heading))
  spec own_cells = cells
  chronologies = db.chronologies.all().to_list()
  for done, (_, chronology) in chronologies {
    invariant cells.size == own + 2 * done and cells[..own] == own_cells
    invariant every i in 0..done { cells[own + 2 * i] == chronologies[i].1.name }

    cells.extend([chronology.name, overrun_heading(chronology.name)])
  }

  cells
}

// Returns whether a chronology's two cells give a date's calendar year, and how far over it is.
spec fn shows(year: Text, years_over: Text, dated: Dating?) -> Bool {
  known = dated else return year == "Not listed" and years_over == ""
  year == known.span.text()
    and years_over.bytes == if known.is_flagged() { signed_decimal(known.years_over) } else { [] }
}

// `place` is none if the sheet has no column for it.
fn cells_of(recorded: Record, place: Label?, all_reigns: [Reigns]) -> List<Text> {
  spec own = own_size(place is not none)
  claim result.size == own + 2 * all_reigns.size
  claim result[0] == recorded.number
    and result[1] == recorded.title
    and result[2] == recorded.date.ruler
  claim result[3].to_int() == recorded.date.year
  claim result[4] == recorded.wording
    and result[5] == recorded.findspot
    and result[6] == recorded.note
  claim if place is some(noted) { result[7] == noted }
  claim every i, reigns in all_reigns {
    shows(result[own + 2 * i], result[own + 2 * i + 1], dating.under(reigns, recorded.date))
  }

  var cells = own_columns(place is not none).map(column => column.cell(recorded, place else ""))
  spec own_cells = cells
  for done, reigns in all_reigns {
    invariant cells.size == own + 2 * done and cells[..own] == own_cells
    invariant every i in 0..done {
      shows(cells[own + 2 * i], cells[own + 2 * i + 1], dating.under(all_reigns[i], recorded.date))
    }

    cells.extend(dating_cells(dating.under(reigns, recorded.date)))
  }

  cells
}

fn dating_cells(dated: Dating?) -> List<Text> {
  claim result.size == 2 and shows(result[0], result[1], dated)

  known = dated else return ["Not listed", ""]
  [known.span.text(), if known.is_flagged() { "{known.years_over}" } else { "" }]
}
