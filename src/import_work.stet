// The changes that an import makes. Each goes through the mutation that makes it by hand, so it has
// the same checks, the same history and the same rights.
import calls { Edit }
import codec
import json { Json }
import sha256
import server/backend { Tx, User }
import ../share/record { Record }
import ../share/register { Item }
import ../share/texts { Label }
import ./access
import ./objects { keeps_lists }
import ./register_rows { Meaning }
import ./shelves
import ./state { Entry, Object, State }

// `corrections` and `moves` are by the object's id, and have what's there and what replaces it.
pub data Work {
  entries: List<Item> = [],
  corrections: Map<Text, (Record, Record)> = Map(),
  moves: Map<Text, (Label, Label)> = Map(),
  mistakes: Int = 0,
}

Work is Json

// Returns whether this is the work for these rows: each new one, and if that's asked for, each
// record and each place that differs.
pub spec fn Work.is_for(self, meanings: [Meaning], also_correct: Bool) -> Bool {
  @entries == meanings.filter_map(it => if it is :new(item) { some(item) } else { none })
    and @mistakes == meanings.count(it => it is :mistake(_))
    and (every id, records in @corrections {
      also_correct and any it in meanings {
        it is :existing(meant, was, now)
          and meant == id
          and records == (was.record, now.record)
          and was.record != now.record
      }
    })
    and (every id, places in @moves {
      also_correct and any it in meanings {
        it is :existing(meant, was, now)
          and meant == id
          and places == (was.place, now.place)
          and was.place != now.place
      }
    })
    and every it in meanings {
      if also_correct and it is :existing(id, was, now) {
        (was.record == now.record or @corrections.has(id))
          and (was.place == now.place or @moves.has(id))
      }
    }
}

pub fn of(meanings: [Meaning], also_correct: Bool) -> Work {
  claim result.is_for(meanings, also_correct)

  var work = Work {}
  for meaning in meanings {
    match meaning {
      :new(item) => work.entries.push(item)
      :existing(id, was, now) => {
        if also_correct and was.record != now.record {
          work.corrections[id] = (was.record, now.record)
        }

        if also_correct and was.place != now.place { work.moves[id] = (was.place, now.place) }
      }
      :mistake(_) => work.mistakes += 1
    }
  }

  work
}

// The page sends this back to say what it showed, since the work itself may be many megabytes.
pub fn Work.fingerprint(self) -> Text { codec.hex(sha256.sha256(json.encode(self))) }

// ## Saving

// Returns whether an object's record was corrected as asked, with the old one in its history, or
// else left just as it was.
spec fn is_corrected(
  was: Object?,
  now: Object?,
  asked: (Record, Record)?,
  by: Str,
  at: Moment,
) -> Bool {
  (shown, wanted) = asked else return now == was
  was is some(earlier)
    and now is some(later)
    and earlier.current.record == shown
    and later.current.record == wanted
    and (later == earlier
      or (later.earlier == earlier.earlier + [earlier.current]
        and later.current.author_id == by
        and later.current.made_at == at
        and shown.number == wanted.number))
}

spec fn is_moved(was: Label?, now: Label?, asked: (Label, Label)?) -> Bool {
  if asked is some((shown, wanted)) { was == shown and now == wanted } else { now == was }
}

spec fn is_entered(db: State, user: User, id: Str, item: Item, at: Moment) -> Bool {
  db.objects.row(id) is some(added)
    and added.current == Entry { record: item.record, author_id: user.id, made_at: at }
    and added.earlier.is_empty()
    and access.place(db, user, id) == item.place
}

// Returns whether all the work has been done, in the user's name, and nothing else has.
pub spec fn Work.is_done(self, before: State, after: State, user: User, at: Moment) -> Bool {
  keeps_lists(before, after)
    and (every item in @entries {
      any id: Text {
        before.objects.row(id) is none and is_entered(after, user, id, item, at)
      }
    })
    and every id: Text {
      if before.objects.row(id) is some(was) {
        is_corrected(was, after.objects.row(id), @corrections.get(id), user.id, at)
          and is_moved(
            access.place(before, user, id),
            access.place(after, user, id),
            @moves.get(id),
          )
      } else if after.objects.row(id) is some(added) {
        objects.is_alone(after, id, added.current.record.number)
          and any item in @entries { is_entered(after, user, id, item, at) }
      }
    }
}

// A record is saved just as it is if it has its ruler's listed name, and no number is changed.
pub spec fn Work.suits(self, db: State) -> Bool {
  (every item in @entries { db.rulers.has(item.record.date.ruler) })
    and every _, (was, now) in @corrections {
      db.rulers.has(now.date.ruler) and now.number == was.number
    }
}

pub fn Work.carry_out(self, user: User, edit db: State, edit tx: Tx) {
  proved require @suits(db)
  claim if succeeds { @is_done(old db, db, user, tx.now) }

  correct_all(user, edit db, edit tx, @corrections)
  move_all(user, edit db, @moves)
  enter_all(user, edit db, edit tx, @entries)
}

fn correct_all(user: User, edit db: State, edit tx: Tx, corrections: Map<Text, (Record, Record)>) {
  proved require every _, (was, now) in corrections {
    db.rulers.has(now.date.ruler) and now.number == was.number
  }

  claim if succeeds {
    keeps_lists(old db, db) and every id: Text {
      is_corrected(
        (old db).objects.row(id),
        db.objects.row(id),
        corrections.get(id),
        user.id,
        tx.now,
      ) and access.place(db, user, id) == access.place(old db, user, id)
    }
  }

  for id, (was, now) in corrections {
    invariant keeps_lists(old db, db)
    invariant every key: Text {
      done = if _rest.has(key) { none } else { corrections.get(key) }
      is_corrected((old db).objects.row(key), db.objects.row(key), done, user.id, tx.now)
    }

    _ = objects.correct(user, edit db, edit tx, id, Edit.of(was, now))
  }
}

fn move_all(user: User, edit db: State, moves: Map<Text, (Label, Label)>) {
  claim if succeeds {
    keeps_lists(old db, db) and identical(db.objects, (old db).objects) and every id: Text {
      is_moved(access.place(old db, user, id), access.place(db, user, id), moves.get(id))
    }
  }

  for id, (was, now) in moves {
    invariant every key: Text {
      done = if _rest.has(key) { none } else { moves.get(key) }
      is_moved(access.place(old db, user, key), access.place(db, user, key), done)
    }

    _ = shelves.set(user, edit db, id, Edit.of(was, now))
  }
}

spec fn has_entered(before: State, after: State, user: User, items: [Item], at: Moment) -> Bool {
  keeps_lists(before, after)
    and (every item in items {
      any id: Text {
        before.objects.row(id) is none and is_entered(after, user, id, item, at)
      }
    })
    and every id: Text {
      if before.objects.row(id) is some(was) {
        after.objects.row(id) == was
          and access.place(after, user, id) == access.place(before, user, id)
      } else if after.objects.row(id) is some(added) {
        objects.is_alone(after, id, added.current.record.number)
          and any item in items { is_entered(after, user, id, item, at) }
      }
    }
}

fn enter_all(user: User, edit db: State, edit tx: Tx, entries: [Item]) {
  proved require every item in entries { db.rulers.has(item.record.date.ruler) }
  claim if succeeds { has_entered(old db, db, user, entries, tx.now) }

  for done, item in entries {
    invariant has_entered(old db, db, user, entries[..done], tx.now)

    id = objects.add(user, edit db, edit tx, item.record)
    if access.place(db, user, id) != item.place {
      _ = shelves.set(user, edit db, id, Edit.of("", item.place))
    }
  }
}
