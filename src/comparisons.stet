// Whether the chronologies agree about the order of two objects.
import extra/data_table { Query }
import server/backend { User }
import ../share/dating { Dating, InscribedDate }
import ../share/ordering { Order, Verdict }
import ../share/record { Record }
import ./access
import ./catalog
import ./readings
import ./state { State }

pub data Mention { key id: Text, number: Text, title: Text, date: InscribedDate }

// What one chronology says about the two objects. `order` is none unless it dates both.
pub data Opinion {
  key chronology_id: Text,
  chronology: Text,
  first: Dating?,
  second: Dating?,
  order: Order?,
}

pub data Comparison { first: Mention, second: Mention, verdict: Verdict, opinions: List<Opinion> }

// `some_of_them` has the first few, out of `total`.
pub data Disputes { some_of_them: List<Mention>, total: Int }

const most_listed = 20

export query compare(user: User, db: State, first_id: Text?, second_id: Text?) -> Comparison? {
  (first, second) = (mention(db, user, try first_id), mention(db, user, try second_id))
  opinions = db.chronologies.all().map(row => {
    chronology = row.value()
    Opinion {
      chronology_id: row.key(),
      chronology: chronology.name,
      first: dating.under(chronology.reigns, first.date),
      second: dating.under(chronology.reigns, second.date),
      order: ordering.order_under(chronology.reigns, first.date, second.date),
    }
  })

  verdict = ordering.verdict(readings.all_reigns(db), first.date, second.date)
  Comparison { first, second, verdict, opinions }
}

// The objects whose order with this one depends on the chronology. It's never among them itself,
// as `ordering.verdict` claims.
export query disputes(user: User, db: State, id: Text) -> Disputes {
  (date, all_reigns) = (mention(db, user, id).date, readings.all_reigns(db))
  var found = Disputes { some_of_them: [], total: 0 }
  for row in db.objects.all() {
    other = row.value().current.record
    if ordering.verdict(all_reigns, date, other.date) is not :disputed { continue }
    found.total += 1
    if found.total <= most_listed { found.some_of_them.push(mention_of(row.key(), other)) }
  }

  found
}

// The object that has been picked, if any.
export query picked(user: User, db: State, id: Text?) -> Mention? { mention(db, user, try id) }

// If what's typed is a whole inventory number, that object comes first. Of twins, the one that's
// written just that way does.
export query suggest(_: User, db: State, typed: Text) -> List<Mention> {
  numbered = catalog.ids_with_number(db, typed)
  var rows = catalog.search(db, Query { search: typed })
  rows.sort_by(row => (not numbered.has(row.id), row.number != typed))
  rows.truncate(most_listed)
  rows.map(row => Mention { id: row.id, number: row.number, title: row.title, date: row.date })
}

fn mention(db: State, user: User, id: Str) -> Mention {
  mention_of(id, access.object(db, user, id).current.record)
}

fn mention_of(id: Str, recorded: Record) -> Mention {
  Mention { id, number: recorded.number, title: recorded.title, date: recorded.date }
}
