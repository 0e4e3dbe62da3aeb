// Reading an inscribed date under every chronology. Calendar years are worked out afresh for each
// query and never saved, so they can't fall behind a chronology.
import ../share/dating { Dating, InscribedDate }
import ./state { State }

// `dating` is none if the chronology doesn't list the ruler.
pub data Reading { key chronology_id: Text, chronology: Text, dating: Dating? }

pub fn of(db: State, date: InscribedDate) -> List<Reading> {
  db.chronologies.all().map(row => {
    chronology = row.value()
    Reading {
      chronology_id: row.key(),
      chronology: chronology.name,
      dating: dating.under(chronology.reigns, date),
    }
  })
}
