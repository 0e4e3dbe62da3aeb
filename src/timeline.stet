// The chronologies side by side, one dynasty at a time.
import server/backend { User }
import ../share/dating { Reign }
import ./readings
import ./state { State }

// `reigns` has one for each chronology, in their usual order.
pub data TimelineRow { key ruler: Text, dynasty: Text, reigns: List<Reign?> }

// `dynasties` has those with a reign in some chronology, earliest first, and `rows` has the rulers
// of the one that's `shown`.
pub data Timeline {
  chronologies: List<Text>,
  dynasties: List<Text>,
  shown: Text,
  rows: List<TimelineRow>,
}

const no_dynasty = "Other rulers"

// Gives the earliest dynasty if there's none by that name.
export query of(_: User, db: State, dynasty: Text) -> Timeline {
  rows = dated_rulers(db)
  var dynasties = List<Text>()
  for row in rows {
    if not dynasties.has(row.dynasty) { dynasties.push(row.dynasty) }
  }

  shown = if dynasties.has(dynasty) { dynasty } else { dynasties.first() else "" }
  Timeline {
    chronologies: db.chronologies.all().map(row => Text(row.value().name)),
    rows: rows.filter(row => row.dynasty == shown),
    shown,
    dynasties,
  }
}

// Each ruler goes by the earliest start that any chronology gives them.
fn dated_rulers(db: State) -> List<TimelineRow> {
  all_reigns = readings.all_reigns(db)
  var rows = db.rulers.all().map(row => {
    (ruler, dynasty) = (row.key(), row.value().dynasty)
    TimelineRow {
      reigns: all_reigns.map(reigns => copy reigns.get(ruler)),
      dynasty: if dynasty.is_empty() { no_dynasty } else { dynasty },
      ruler,
    }
  })

  rows.retain(row => row.earliest_start() is not none)
  rows.sorted_by(row => row.earliest_start() else 0)
}

fn TimelineRow.earliest_start(self) -> Int? {
  @reigns.filter_map(reign => reign?.first_year().position()).min()
}
