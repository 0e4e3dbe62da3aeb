// Whether the chronologies agree about the order of two objects.
import extra/data_table { Query }
import server/backend { User }
import ../share/dating { Dating, InscribedDate }
import ../share/ordering { Order, Verdict }
import ../share/record { Record }
import ./access
import ./catalog
import ./readings
import ./state { State }

pub data Mention { key id: Text, number: Text, title: Text, date: InscribedDate }

// What one chronology says about the two objects. `order` is none unless it dates both.
pub data Opinion {
  key chronology_id: Text,
  chronology: Text,
  first: Dating?,
  second: Dating?,
  order: Order?,
}

pub data Comparison { first: Mention, second: Mention, verdict: Verdict, opinions: List<Opinion> }

// `some_of_them` has the first few, out of `total`.
pub data Disputes { some_of_them: List<Mention>, total: Int }

const most_listed = 20

spec fn is_as_recorded(db: State, shown: Mention) -> Bool {
  db.objects.row(shown.id)?.current.record is some(recorded)
    and shown.number == recorded.number
    and shown.title == recorded.title
    and shown.date == recorded.date
}

// Returns whether each chronology is asked, in order, about the two dates that are shown.
spec fn has_every_opinion(db: State, comparison: Comparison) -> Bool {
  (a, b, opinions) = (comparison.first.date, comparison.second.date, comparison.opinions)
  opinions.size == db.chronologies.entries().size
    and every i, (id, chronology) in db.chronologies.entries() {
      opinions[i].chronology_id == id
        and opinions[i].chronology == chronology.name
        and opinions[i].first == dating.under(chronology.reigns, a)
        and opinions[i].second == dating.under(chronology.reigns, b)
        and opinions[i].order == ordering.order_under(chronology.reigns, a, b)
    }
}

export query compare(user: User, db: State, first_id: Text?, second_id: Text?) -> Comparison? {
  claim if first_id is some(a) and second_id is some(b) {
    succeeds == (db.objects.has(a) and db.objects.has(b))
      and if succeeds {
        result is some(it) and it.first.id == a and it.second.id == b
      }
  }

  claim if succeeds and result is some(comparison) {
    is_as_recorded(db, comparison.first)
      and is_as_recorded(db, comparison.second)
      and comparison.verdict
        == ordering.verdict(readings.all_reigns(db), comparison.first.date, comparison.second.date)
      and has_every_opinion(db, comparison)
  }

  (first, second) = (mention(db, user, try first_id), mention(db, user, try second_id))
  opinions = db.chronologies.all().to_list().map(((id, chronology)) => Opinion {
    chronology_id: id,
    chronology: chronology.name,
    first: dating.under(chronology.reigns, first.date),
    second: dating.under(chronology.reigns, second.date),
    order: ordering.order_under(chronology.reigns, first.date, second.date),
  })

  verdict = ordering.verdict(readings.all_reigns(db), first.date, second.date)
  Comparison { first, second, verdict, opinions }
}

// The objects whose order with this one depends on the chronology. It's never among them itself.
export query disputes(user: User, db: State, id: Text) -> Disputes {
  claim succeeds == db.objects.has(id)
  claim if succeeds and db.objects.row(id) is some(object) {
    due = disputed_with(db, object.current.record.date)
    result.total == due.size
      and result.some_of_them.map(it => it.id) == due[..min(due.size, most_listed)]
      and not due.has(id)
  }

  claim if succeeds { result.some_of_them.all(it => is_as_recorded(db, it)) }

  disputed = disputed_with(db, mention(db, user, id).date)
  listed = disputed[..min(disputed.size, most_listed)]
  Disputes { some_of_them: listed.map(it => mention_of(it, db.record(it))), total: disputed.size }
}

spec fn is_in_dispute(db: State, date: InscribedDate, id: Text) -> Bool {
  db.objects.row(id)?.current.record.date is some(other)
    and ordering.verdict(readings.all_reigns(db), date, other) is :disputed
}

// Returns the ids of the objects whose order with a date depends on the chronology, oldest first.
fn disputed_with(db: State, date: InscribedDate) -> List<Text> {
  claim every id: Text {
    result.count_of(id) == if is_in_dispute(db, date, id) { 1 } else { 0 }
  }

  all_reigns = readings.all_reigns(db)
  var found = List<Text>()
  for row in db.objects.all() {
    invariant every id: Text {
      found.count_of(id)
        == if is_in_dispute(db, date, id) and not _rest.rows_left().has(id) { 1 } else { 0 }
    }

    other = row.value().current.record.date
    if ordering.verdict(all_reigns, date, other) is :disputed { found.push(row.key()) }
  }

  found
}

// The object that has been picked, if any.
export query picked(user: User, db: State, id: Text?) -> Mention? { mention(db, user, try id) }

// If what's typed is a whole inventory number, that object comes first. Of twins, the one that's
// written just that way does.
export query suggest(_: User, db: State, typed: Text) -> List<Mention> {
  query = Query { search: typed }
  catalog.check_is_short(query)
  numbered = catalog.ids_with_number(db, typed)
  var rows = catalog.search(db, query)
  rows.sort_by(row => (not numbered.has(row.id), row.number != typed))
  rows.truncate(most_listed)
  rows.map(row => Mention { id: row.id, number: row.number, title: row.title, date: row.date })
}

fn mention(db: State, user: User, id: Str) -> Mention {
  mention_of(id, access.object(db, user, id).current.record)
}

fn mention_of(id: Str, recorded: Record) -> Mention {
  Mention { id, number: recorded.number, title: recorded.title, date: recorded.date }
}
