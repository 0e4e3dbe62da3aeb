// Importing a register from a spreadsheet. The cataloger sees what each row would do, and then all
// of them are saved or none. Nothing keeps the file, so it's sent for each of those.
import calls { Seen, Upload }
import server/backend { Request, Tx, User }
import ../share/dating { InscribedDate }
import ../share/register { Column, Item, max_bytes }
import ./access
import ./import_work
import ./register_file { Row }
import ./register_rows { Meaning, UnlistedRuler }
import ./state { Chronology, database, State }

pub data Change { column: Column, was: Text, now: Text }

// `cell` is the start of what the row has in that column.
pub data Mistake { column: Column?, cell: Text, reason: Text }

// `flagged_by` names the chronologies that would flag the year.
pub type Finding =
  | new(item: Item, flagged_by: List<Text>)
  | differs(title: Text, changes: List<Change>, flagged_by: List<Text>)
  | unchanged(title: Text)
  | mistake(List<Mistake>)

// `number` is as it's saved, if the row means an object that's already there.
pub data Line { row_number: Int, number: Text, finding: Finding }

// `save` takes one of the two fingerprints, by whether the objects that differ are to be corrected.
pub data Preview {
  lines: List<Line>,
  ignored_headings: List<Text>,
  unlisted_rulers: List<UnlistedRuler>,
  without_corrections: Text,
  with_corrections: Text,
}

// This saves nothing, and is only a mutation because a query can't take a file.
export mutation preview(user: User, request: Request, file: Upload<max_bytes>) -> Preview {
  safe to repeat
  run in background

  database.read(request, db => preview_of_file(user, db, file.bytes))
}

pub fn preview_of_file(user: User, db: State, bytes: [u8]) -> Preview {
  claim if succeeds {
    register_file.read(bytes) returns sheet
      and register_rows.meanings(db, user, sheet.rows) returns all
      and result.without_corrections == import_work.of(all, false).fingerprint()
      and result.with_corrections == import_work.of(all, true).fingerprint()
      and result.lines.size == all.size
      and every i, line in result.lines {
        line.row_number == sheet.rows[i].row_number and shows(line, all[i])
      }
  }

  access.permit(user, :catalog)
  sheet = register_file.read(bytes)
  meanings = register_rows.meanings(db, user, sheet.rows)
  chronologies = db.chronologies.all().values()
  Preview {
    lines: List.filled_by(meanings.size, i => line_of(sheet.rows[i], meanings[i], chronologies)),
    ignored_headings: sheet.ignored,
    unlisted_rulers: register_rows.unlisted_rulers(db, sheet.rows),
    without_corrections: import_work.of(meanings, false).fingerprint(),
    with_corrections: import_work.of(meanings, true).fingerprint(),
  }
}

pub data Tally { entered: Int, corrected: Int, left_alone: Int }

export mutation save(
  user: User,
  edit db: State,
  edit tx: Tx,
  file: Upload<max_bytes>,
  also_correct: Bool,
  seen: Seen<Text>,
) -> Tally {
  // The work that's done is that of the file's rows, and has the fingerprint that was shown.
  claim if succeeds {
    register_file.read(file.bytes) returns sheet
      and register_rows.meanings(old db, user, sheet.rows) returns all
      and import_work.of(all, also_correct).fingerprint() == seen.value
      and (every it in all { it is not :mistake(_) })
      and import_work.of(all, also_correct).is_done(old db, db, user, tx.now)
  }

  access.permit(user, :catalog)
  meanings = register_rows.meanings(db, user, register_file.read(file.bytes).rows)
  work = import_work.of(meanings, also_correct)
  seen.check_unchanged(
    work.fingerprint(),
    message: "Nothing was saved, since someone has changed these objects or their rulers.",
  )

  if work.mistakes > 0 {
    fail calls.invalid("Nothing can be saved while there's a mistake.")
  }

  work.carry_out(user, edit db, edit tx)
  entered = work.entries.size
  corrected = meanings.count(it => also_correct and it is :existing(_, was, now) and was != now)
  Tally { entered, corrected, left_alone: meanings.size - entered - corrected }
}

// Returns whether a line shows a new row's whole item, or just the fields that a row would change.
spec fn shows(line: Line, meaning: Meaning) -> Bool {
  match (line.finding, meaning) {
    (:new(shown, _), :new(item)) => shown == item
    (:unchanged(_), :existing(_, was, now)) => line.number == was.record.number and was == now
    (:differs(_, shown, _), :existing(_, was, now)) =>
      line.number == was.record.number and was != now and are_the_changes(shown, was, now)
    (:mistake(_), :mistake(_)) => true
    else => false
  }
}

spec fn are_the_changes(shown: [Change], was: Item, now: Item) -> Bool {
  (every it in shown {
    it.was == was.text(it.column) and it.now == now.text(it.column)
  })
    and every column: Column {
      (any it in shown { it.column == column }) == (was.text(column) != now.text(column))
    }
}

fn line_of(row: Row, meaning: Meaning, chronologies: [Chronology]) -> Line {
  claim result.row_number == row.row_number and shows(result, meaning)

  finding: Finding = match meaning {
    :new(item) => :new(item, flagging(chronologies, item.record.date))
    :existing(_, was, now) if was == now => :unchanged(was.record.title)
    :existing(_, was, now) =>
      :differs(was.record.title, changes(was, now), flagging(chronologies, now.record.date))
    :mistake(problems) => :mistake(problems.map(it => Mistake {
      column: it.column,
      cell: it.column.map(column => start_of(row.cell(column, none))) else "",
      reason: it.reason,
    }))
  }

  number = if meaning is :existing(_, was, _) { was.record.number } else { start_of(row.number()) }
  Line { row_number: row.row_number, number, finding }
}

fn changes(was: Item, now: Item) -> List<Change> {
  claim are_the_changes(result, was, now)

  Column.all
    .filter(column => was.text(column) != now.text(column))
    .map(column => Change { column, was: was.text(column), now: now.text(column) })
}

fn flagging(chronologies: [Chronology], date: InscribedDate) -> List<Text> {
  chronologies.filter_map(it => {
    if dating.under(it.reigns, date)?.is_flagged() == true { some(Text(it.name)) } else { none }
  })
}

// A bad cell may be as long as the file. Any number that can be saved fits in this.
fn start_of(cell: Str) -> Text {
  if cell.size <= 160 { cell } else { "{cell.first_bytes(160)}…" }
}
