// Entering, describing and deleting chronologies. reigns.stet edits what's in one.
import calls { Edit, Seen }
import server/backend { Tx, User }
import ../share/names
import ../share/refusals
import ../share/texts { Paragraph, ShortName }
import ./access
import ./account
import ./rulers
import ./state { Amendment, Chronology, State }

pub data Source { name: ShortName, citation: Paragraph = "", note: Paragraph = "" }

pub data ListedChronology {
  key id: Text,
  source: Source,
  maintainer_names: List<Text>,
  reign_count: Int,
  may_edit: Bool,
}

// What someone has seen when they delete a chronology. `revision` goes up with every change to it.
pub data Edition { id: Text, revision: Int }

pub data HistoryLine { key id: Text, author: Text, made_at: Moment, summary: Text }

// `history` has the latest changes, newest first.
pub data ChronologyPage { listed: ListedChronology, edition: Edition, history: List<HistoryLine> }

const history_size = 50

export query list(user: User, db: State) -> List<ListedChronology> {
  db.chronologies.all().map(row => listed(db, user, row.key(), row.value()))
}

export query get(user: User, db: State, id: Text) -> ChronologyPage {
  saved = access.chronology(db, user, id)
  history = history_of(db, id, none)
  ChronologyPage { listed: listed(db, user, id, saved), edition: edition_of(db, id), history }
}

// Reads on from a line of the history. That goes by its id, which a new change doesn't move.
export query history_before(user: User, db: State, id: Text, line_id: Text) -> List<HistoryLine> {
  _ = access.chronology(db, user, id)
  history_of(db, id, (id, line_id))
}

fn history_of(db: State, id: Str, end: (Text, Text)?) -> List<HistoryLine> {
  db.amendments.all().under(id).before(end).reversed().limit(history_size).map(row => {
    Amendment { author_id, made_at, summary } = row.value()
    HistoryLine { id: row.key().1, author: account.name_of(db, author_id), made_at, summary }
  })
}

// Returns whether every ruler, and every chronology but this one, is still as it was.
pub spec fn others_are_kept(before: State, after: State, id: Text) -> Bool {
  rulers.keeps_all(before, after) and every other: Text {
    other == id or after.chronologies.row(other) == before.chronologies.row(other)
  }
}

// Returns whether a change kept everything in the chronologies, but perhaps the reigns of this one.
pub spec fn changes_only_reigns(before: State, after: State, id: Text) -> Bool {
  before.chronologies.row(id) is some(was)
    and after.chronologies.row(id) is some(now)
    and now == Chronology { ..was, reigns: now.reigns }
    and others_are_kept(before, after, id)
}

// Chronologies often differ in only a few reigns, so a new one may start as a copy of any other.
export mutation add(
  user: User,
  edit db: State,
  edit tx: Tx,
  source: Source,
  copy_of: Text?,
) -> Text {
  claim if succeeds {
    not (old db).chronologies.has(result) and others_are_kept(old db, db, result)
  }

  access.permit(user, :research)
  id = tx.new_id()
  check_name(db, id, source.name)
  Source { name, citation, note } = source
  var added = Chronology { name, citation, note, maintainers: [user.id] }
  var summary = "Entered the chronology"
  if copy_of is some(original_id) {
    original = access.chronology(db, user, original_id)
    added.reigns = original.reigns
    summary += " as a copy of {original.name}"
  }

  db.chronologies.insert(id, added)
  add_to_history(edit db, edit tx, id, summary)
  id
}

export mutation update(
  user: User,
  edit db: State,
  edit tx: Tx,
  id: Text,
  change: Edit<Source>,
) -> Source {
  claim if succeeds {
    (old db).chronologies.row(id) is some(was)
      and change.over(source_of(was)) returns typed
      and db.chronologies.row(id) is some(now)
      and source_of(now) == typed
      and now.reigns == was.reigns
      and now.maintainers == was.maintainers
      and others_are_kept(old db, db, id)
  }

  saved = access.chronology_to_edit(db, user, id)
  source = change.over(source_of(saved))
  if source == source_of(saved) { return source }

  // One that an earlier release let in under a blank or a look-alike name can keep it.
  if source.name != saved.name { check_name(db, id, source.name) }
  Source { name, citation, note } = source
  summary = summary_of(source_of(saved), source)
  save(edit db, edit tx, id, Chronology { ..saved, name, citation, note }, summary)
  source
}

export mutation delete(user: User, edit db: State, seen: Seen<Edition>) {
  // Every change to a chronology adds to its history, so this one had none that wasn't seen.
  claim if succeeds {
    seen.value.revision == (old db).amendments.count_under(seen.value.id)
      and others_are_kept(old db, db, seen.value.id)
  }

  claim if succeeds { not db.chronologies.has(seen.value.id) }

  // Its history goes with it, and no other's does.
  claim if succeeds {
    every key: (Text, Text) {
      db.amendments.row(key)
        == if key.0 == seen.value.id { none } else { (old db).amendments.row(key) }
    }
  }

  id = seen.value.id
  _ = access.chronology_to_edit(db, user, id)
  seen.check_unchanged(edition_of(db, id))
  db.chronologies.remove(id)
  keys = db.amendments.all().under(id).keys()
  for done, key in keys {
    invariant every line: (Text, Text) {
      db.amendments.row(line)
        == if keys[..done].has(line) { none } else { (old db).amendments.row(line) }
    }

    db.amendments.remove(key)
  }
}

// Saves an edited chronology, with a line in its history.
pub fn save(edit db: State, edit tx: Tx, id: Str, take chronology: Chronology, summary: Str) {
  db.chronologies.put(id, chronology)
  add_to_history(edit db, edit tx, id, summary)
}

pub fn add_to_history(edit db: State, edit tx: Tx, id: Str, summary: Str) {
  amendment = Amendment { author_id: tx.user_id, made_at: tx.now, summary }
  db.amendments.insert((id, tx.new_id()), amendment)
}

fn summary_of(was: Source, now: Source) -> Text {
  Source { name, citation, note } = now  // A new field won't compile until it's listed here.
  var edits = List<Text>()
  if name != was.name { edits.push("Renamed it from {was.name} to {name}") }
  if citation != was.citation { edits.push("Edited the citation") }
  if note != was.note { edits.push("Edited the note") }
  edits.join(". ")
}

fn check_name(db: State, id: Str, name: Str) {
  // ShortName can't refuse an invisible name itself, since earlier releases saved some.
  if names.is_blank(name) { fail calls.invalid(refusals.short_name, field: "name") }

  if db.chronologies.all_with_key(it => it.name, names.key(name)).keys().any(it => it != id) {
    fail calls.invalid("Another chronology is already called {name}.", field: "name")
  }
}

fn source_of(saved: Chronology) -> Source {
  // An edit is compared with this, so it leaves out only what's edited by other calls.
  claim saved == Chronology {
    name: result.name,
    citation: result.citation,
    note: result.note,
    maintainers: saved.maintainers,
    reigns: saved.reigns,
  }

  Source { name: saved.name, citation: saved.citation, note: saved.note }
}

fn edition_of(db: State, id: Str) -> Edition {
  Edition { id, revision: db.amendments.count_under(id) }
}

fn listed(db: State, user: User, id: Str, saved: Chronology) -> ListedChronology {
  ListedChronology {
    id,
    source: source_of(saved),
    maintainer_names: saved.maintainers.map(user_id => account.name_of(db, user_id)),
    reign_count: saved.reigns.size,
    may_edit: access.maintains(user, saved),
  }
}
