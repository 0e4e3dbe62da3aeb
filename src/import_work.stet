// The changes that an import makes. Each goes through the mutation that makes it by hand, so it has
// the same checks, the same history and the same rights.
import calls { Edit }
import codec
import json { Json }
import sha256
import server/backend { Tx, User }
import ../share/record { Record }
import ../share/register { Item }
import ../share/texts { Label }
import ./objects
import ./register_rows { Meaning }
import ./shelves
import ./state { State }

// `corrections` and `moves` are by the object's id, and have what's there and what replaces it.
pub data Work {
  entries: List<Item> = [],
  corrections: Map<Text, (Record, Record)> = Map(),
  moves: Map<Text, (Label, Label)> = Map(),
  mistakes: Int = 0,
}

Work is Json

pub fn of(meanings: [Meaning], also_correct: Bool) -> Work {
  var work = Work {}
  for meaning in meanings {
    match meaning {
      :new(item) => work.entries.push(item)
      :existing(id, was, now) => {
        if also_correct and was.record != now.record {
          work.corrections[id] = (was.record, now.record)
        }

        if also_correct and was.place != now.place { work.moves[id] = (was.place, now.place) }
      }
      :mistake(_) => work.mistakes += 1
    }
  }

  work
}

// The page sends this back to say what it showed, since the work itself may be many megabytes.
pub fn Work.fingerprint(self) -> Text { codec.hex(sha256.sha256(json.encode(self))) }

pub fn carry_out(user: User, edit db: State, edit tx: Tx, work: Work) {
  for id, (was, now) in work.corrections {
    _ = objects.correct(user, edit db, edit tx, id, Edit.of(was, now))
  }

  for id, (was, now) in work.moves { _ = shelves.set(user, edit db, id, Edit.of(was, now)) }
  for item in work.entries {
    id = objects.add(user, edit db, edit tx, item.record)
    if not item.place.is_empty() { _ = shelves.set(user, edit db, id, Edit.of("", item.place)) }
  }
}
