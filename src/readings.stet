// Reading an inscribed date under every chronology. Calendar years are worked out afresh for each
// query and never saved, so they can't fall behind a chronology.
import server/backend { User }
import ../share/dating { Dating, InscribedDate, Reigns }
import ./rulers
import ./state { State }

// `dating` is none if the chronology doesn't list the ruler.
pub data Reading { key chronology_id: Text, chronology: Text, dating: Dating? }

pub fn all_reigns(db: State) -> List<Reigns> {
  db.chronologies.all().map(row => row.value().reigns)
}

pub fn of(db: State, date: InscribedDate) -> List<Reading> {
  db.chronologies.all().map(row => {
    chronology = row.value()
    Reading {
      chronology_id: row.key(),
      chronology: chronology.name,
      dating: dating.under(chronology.reigns, date),
    }
  })
}

pub data Preview { date: InscribedDate, readings: List<Reading> }

// For a date that's still being typed. Returns none until it names a listed ruler.
export query preview(_: User, db: State, typed: InscribedDate?) -> Preview? {
  var date = try typed
  date.ruler = try rulers.find(db, date.ruler)
  Preview { readings: of(db, date), date }
}
