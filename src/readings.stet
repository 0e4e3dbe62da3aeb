// Reading an inscribed date under every chronology. Calendar years are worked out afresh for each
// query and never saved, so they can't fall behind a chronology.
import server/backend { User }
import ../share/calendar { Era, Year }
import ../share/dating { Dating, InscribedDate, RegnalYear, Reigns, YearNumber }
import ./rulers
import ./state { State }

// `dating` is none if the chronology doesn't list the ruler.
pub data Reading { key chronology_id: Text, chronology: Text, dating: Dating? }

pub fn all_reigns(db: State) -> List<Reigns> {
  claim identical(result, db.chronologies.entries().map(((_, chronology)) => chronology.reigns))

  db.chronologies.all().to_list().map(((_, chronology)) => chronology.reigns)
}

// Returns whether there's one reading for each chronology, in order, under its own name and reigns.
pub spec fn are_complete(db: State, date: InscribedDate, given: [Reading]) -> Bool {
  given.size == db.chronologies.entries().size
    and every i, (id, chronology) in db.chronologies.entries() {
      given[i].chronology_id == id
        and given[i].chronology == chronology.name
        and given[i].dating == dating.under(chronology.reigns, date)
    }
}

pub fn of(db: State, date: InscribedDate) -> List<Reading> {
  claim are_complete(db, date, result)

  db.chronologies.all().to_list().map(((id, chronology)) => Reading {
    chronology_id: id,
    chronology: chronology.name,
    dating: dating.under(chronology.reigns, date),
  })
}

pub data Preview { date: InscribedDate, readings: List<Reading> }

// For a date that's still being typed. Returns none until it names a listed ruler.
export query preview(_: User, db: State, typed: InscribedDate?) -> Preview? {
  claim if succeeds and result is some(shown) {
    typed is some(asked)
      and rulers.goes_by(db, shown.date.ruler, asked.ruler)
      and shown.date.year == asked.year
      and are_complete(db, shown.date, shown.readings)
  }

  var date = try typed
  date.ruler = try rulers.find(db, date.ruler)
  Preview { readings: of(db, date), date }
}

pub data ReignYear { key ruler: Text, year: RegnalYear }

// Who one chronology has on the throne in a year. That may be several rulers, or nobody.
pub data Throne { key chronology_id: Text, chronology: Text, rulers: List<ReignYear> }

export query whose_reign(_: User, db: State, number: YearNumber?, era: Era) -> List<Throne> {
  year = Year { number: number else return [], era }
  db.chronologies.all().map(row => {
    chronology = row.value()
    Throne {
      chronology_id: row.key(),
      chronology: chronology.name,
      rulers: reigning(chronology.reigns, year),
    }
  })
}

// Whoever came to the throne first is first.
fn reigning(reigns: Reigns, year: Year) -> List<ReignYear> {
  var found = List<ReignYear>()
  for ruler, reign in reigns {
    if reign.regnal_year(year) is some(counted) { found.push(ReignYear { ruler, year: counted }) }
  }

  found.sorted_by(it => -it.year)
}
