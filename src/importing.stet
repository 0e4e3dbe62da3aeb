// Importing a register from a spreadsheet. The cataloger sees what each row would do, and then all
// of them are saved or none. Nothing keeps the file, so it's sent for each of those.
import calls { Seen, Upload }
import server/backend { Request, Tx, User }
import ../share/dating { InscribedDate }
import ../share/register { Column, Item, max_bytes }
import ./access
import ./import_work
import ./register_file { Row }
import ./register_rows { Meaning, UnlistedRuler }
import ./state { Chronology, database, State }

pub data Change { column: Column, was: Text, now: Text }

// `cell` is the start of what the row has in that column.
pub data Mistake { column: Column?, cell: Text, reason: Text }

// `flagged_by` names the chronologies that would flag the year.
pub type Finding =
  | new(item: Item, flagged_by: List<Text>)
  | differs(title: Text, changes: List<Change>, flagged_by: List<Text>)
  | unchanged(title: Text)
  | mistake(List<Mistake>)

// `number` is as it's saved, if the row means an object that's already there.
pub data Line { row_number: Int, number: Text, finding: Finding }

// `save` takes one of the two fingerprints, by whether the objects that differ are to be corrected.
pub data Preview {
  lines: List<Line>,
  ignored_headings: List<Text>,
  unlisted_rulers: List<UnlistedRuler>,
  without_corrections: Text,
  with_corrections: Text,
}

// This saves nothing, and is only a mutation because a query can't take a file.
export mutation preview(user: User, request: Request, file: Upload<max_bytes>) -> Preview {
  safe to repeat
  run in background

  database.read(request, db => preview_of_file(user, db, file.bytes))
}

pub fn preview_of_file(user: User, db: State, bytes: [u8]) -> Preview {
  access.permit(user, :catalog)
  sheet = register_file.read(bytes)
  meanings = register_rows.meanings(db, user, sheet.rows)
  chronologies = db.chronologies.all().values()
  Preview {
    lines: List.filled_by(meanings.size, i => line_of(sheet.rows[i], meanings[i], chronologies)),
    ignored_headings: sheet.ignored,
    unlisted_rulers: register_rows.unlisted_rulers(db, sheet.rows),
    without_corrections: import_work.of(meanings, false).fingerprint(),
    with_corrections: import_work.of(meanings, true).fingerprint(),
  }
}

pub data Tally { entered: Int, corrected: Int, left_alone: Int }

export mutation save(
  user: User,
  edit db: State,
  edit tx: Tx,
  file: Upload<max_bytes>,
  also_correct: Bool,
  seen: Seen<Text>,
) -> Tally {
  access.permit(user, :catalog)
  meanings = register_rows.meanings(db, user, register_file.read(file.bytes).rows)
  work = import_work.of(meanings, also_correct)
  seen.check_unchanged(
    work.fingerprint(),
    message: "Nothing was saved, since someone has changed these objects or their rulers.",
  )

  if work.mistakes > 0 {
    fail calls.invalid("Nothing can be saved while there's a mistake.")
  }

  import_work.carry_out(user, edit db, edit tx, work)
  entered = work.entries.size
  corrected = meanings.count(it => also_correct and it is :existing(_, was, now) and was != now)
  Tally { entered, corrected, left_alone: meanings.size - entered - corrected }
}

fn line_of(row: Row, meaning: Meaning, chronologies: [Chronology]) -> Line {
  finding: Finding = match meaning {
    :new(item) => :new(item, flagging(chronologies, item.record.date))
    :existing(_, was, now) if was == now => :unchanged(was.record.title)
    :existing(_, was, now) =>
      :differs(was.record.title, changes(was, now), flagging(chronologies, now.record.date))
    :mistake(problems) => :mistake(problems.map(it => Mistake {
      column: it.column,
      cell: it.column.map(column => start_of(row.cell(column, none))) else "",
      reason: it.reason,
    }))
  }

  number = if meaning is :existing(_, was, _) { was.record.number } else { start_of(row.number()) }
  Line { row_number: row.row_number, number, finding }
}

fn changes(was: Item, now: Item) -> List<Change> {
  Column.all
    .filter(column => was.text(column) != now.text(column))
    .map(column => Change { column, was: was.text(column), now: now.text(column) })
}

fn flagging(chronologies: [Chronology], date: InscribedDate) -> List<Text> {
  chronologies.filter_map(it => {
    if dating.under(it.reigns, date)?.is_flagged() == true { some(Text(it.name)) } else { none }
  })
}

// A bad cell may be as long as the file. Any number that can be saved fits in this.
fn start_of(cell: Str) -> Text {
  if cell.size <= 160 { cell } else { "{cell.first_bytes(160)}…" }
}
