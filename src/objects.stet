// Entering, correcting and deleting objects.
import calls { Edit, Seen }
import server/backend { Tx, User }
import ../share/record { Record }
import ../share/refusals
import ../share/roles
import ../share/texts { Label }
import ./access
import ./account
import ./numbers
import ./readings { Reading }
import ./rulers
import ./state { Entry, Object, State }

pub data Version { record: Record, author: Text, made_at: Moment }

// What someone has seen when they delete an object. `place` is none if they may not know it.
pub data ObjectEdition { id: Text, corrections: Int, place: Label? }

// `earlier` has the newest first.
pub data ObjectPage {
  edition: ObjectEdition,
  current: Version,
  earlier: List<Version>,
  readings: List<Reading>,
  may_correct: Bool,
  may_delete: Bool,
}

export query get(user: User, db: State, id: Text) -> ObjectPage {
  claim succeeds == db.objects.has(id)
  claim if succeeds {
    db.objects.row(id) is some(object)
      and result.current.record == object.current.record
      and result.earlier.map(it => it.record) == object.earlier.reversed().map(it => it.record)
      and readings.are_complete(db, object.current.record.date, result.readings)
  }

  saved = access.object(db, user, id)
  ObjectPage {
    edition: edition_of(db, user, id, saved),
    current: version_of(db, saved.current),
    earlier: saved.earlier.reversed().map(entry => version_of(db, entry)),
    readings: readings.of(db, saved.current.record.date),
    may_correct: access.may(user, :catalog),
    may_delete: access.may_delete(user, saved),
  }
}

export mutation add(user: User, edit db: State, edit tx: Tx, typed: Record) -> Text {
  claim keeps_lists(old db, db)

  claim if succeeds {
    not (old db).objects.has(result)
      and db.objects.row(result) is some(added)
      and is_as_typed(old db, added.current.record, typed)
      and is_alone(db, result, added.current.record.number)
      and db.objects.differs_only_at((old db).objects, result)
  }

  claim if succeeds {
    db.objects.row(result) is some(added)
      and added.earlier.is_empty()
      and added.current.author_id == user.id
      and added.current.made_at == tx.now
  }

  // A cataloger is only refused for the number or the ruler, and never for the year.
  claim if roles.with_rank(user.role) is :cataloger | :admin
      and rulers.find(old db, typed.date.ruler) is not none
      and (every any_id: Text { is_alone(old db, any_id, typed.number) }) {
    succeeds
  }

  access.permit(user, :catalog)
  id = tx.new_id()
  current = Entry { record: checked(db, id, typed), author_id: user.id, made_at: tx.now }
  db.objects.insert(id, Object { current })
  id
}

export mutation correct(
  user: User,
  edit db: State,
  edit tx: Tx,
  id: Text,
  change: Edit<Record>,
) -> Record {
  claim keeps_lists(old db, db)

  // The cataloger saw the record that they replace, and what they typed is saved.
  claim if succeeds {
    (old db).objects.row(id) is some(was)
      and change.over(was.current.record) returns typed
      and is_as_typed(old db, result, typed)
      and db.objects.row(id)?.current.record == result
  }

  // Unless nothing has changed, the record that was there goes into the history.
  claim if succeeds {
    (old db).objects.row(id) is some(was)
      and db.objects.row(id) is some(now)
      and (now == was
        or (now.earlier == was.earlier + [was.current]
          and now.current.author_id == user.id
          and now.current.made_at == tx.now))
  }

  claim if roles.with_rank(user.role) is :cataloger | :admin
      and (old db).objects.row(id) is some(was)
      and change.over(was.current.record) returns typed {
    succeeds
      == (may_have(old db, id, typed.number) and rulers.find(old db, typed.date.ruler) is not none)
  }

  claim if succeeds {
    every other: Text {
      other == id or db.objects.row(other) == (old db).objects.row(other)
    }
  }

  access.permit(user, :catalog)
  saved = access.object(db, user, id)
  corrected = checked(db, id, change.over(saved.current.record))
  if corrected != saved.current.record {
    current = Entry { record: corrected, author_id: user.id, made_at: tx.now }
    db.objects.put(id, Object { current, earlier: saved.earlier + [saved.current] })
  }

  corrected
}

// This is what the claims about an Edit mean by `change.over(saved) returns typed`.
pub proof fn an_edit_needs_what_was_seen(saw: Record, typed: Record, saved: Record) {
  claim (Edit.of(saw, typed).over(saved) returns _) == (saw == saved)
  claim if Edit.of(saw, typed).over(saved) returns given { given == typed }
}

export mutation delete(user: User, edit db: State, seen: Seen<ObjectEdition>) {
  claim keeps_lists(old db, db)

  // All that goes with the object is as it was seen.
  claim if succeeds {
    (old db).objects.row(seen.value.id)?.earlier.size == seen.value.corrections
      and seen.value.place is some(place)
      and access.place(old db, user, seen.value.id) == place
      and not db.objects.has(seen.value.id)
      and db.objects.differs_only_at((old db).objects, seen.value.id)
  }

  id = seen.value.id
  saved = access.object_to_delete(db, user, id)
  seen.check_unchanged(edition_of(db, user, id, saved))
  db.objects.remove(id)
  db.forget_place(id)
}

// Returns whether the rulers and the chronologies are just as they were.
pub spec fn keeps_lists(before: State, after: State) -> Bool {
  identical(after.rulers, before.rulers) and identical(after.chronologies, before.chronologies)
}

// Returns whether every field is as it was typed, but for the ruler, who is the one that's meant
// by the typed name or spelling.
spec fn is_as_typed(db: State, saved: Record, typed: Record) -> Bool {
  saved.number == typed.number
    and saved.title == typed.title
    and saved.date.year == typed.date.year
    and saved.wording == typed.wording
    and saved.findspot == typed.findspot
    and saved.note == typed.note
    and rulers.is_meant(db, saved.date.ruler, typed.date.ruler)
}

// Returns the record to save, with its ruler under their listed name. No chronology is consulted,
// so a year that none of them allows is saved like any other.
fn checked(db: State, id: Str, typed: Record) -> Record {
  claim if succeeds { is_as_typed(db, result, typed) }

  check_number(db, id, typed.number)
  var to_save = copy typed
  to_save.date.ruler = rulers.listed_name(db, typed.date.ruler, "date.ruler")
  to_save
}

// Returns whether a number is visible, and no object but this one has it in any form.
pub spec fn is_alone(db: State, id: Str, number: Str) -> Bool {
  not numbers.key(number).is_empty() and every other_id: Text {
    if other_id != id and db.objects.row(other_id) is some(other) {
      numbers.key(other.current.record.number) != numbers.key(number)
    }
  }
}

// An object may keep its number even if it has a twin.
spec fn may_have(db: State, id: Str, number: Str) -> Bool {
  is_alone(db, id, number)
    or (db.objects.row(id)?.current.record.number == number and not numbers.key(number).is_empty())
}

pub fn check_number(db: State, id: Str, number: Str) {
  claim succeeds == may_have(db, id, number)

  // InventoryNumber can't refuse an invisible number itself, since earlier releases saved some.
  key = numbers.key(number)
  if key.is_empty() {
    fail calls.invalid(refusals.inventory_number, field: "number")
  }

  // An object that has a twin can still be corrected in other ways.
  if db.objects.get(id)?.current.record.number == number { return }
  holders = db.objects.all_with_key(it => it.number, key).keys()
  if holders.first_where(it => it != id) is some(other_id) {
    fail calls.invalid("That's the number of “{db.record(other_id).title}”.", field: "number")
  }
}

fn edition_of(db: State, user: User, id: Str, saved: Object) -> ObjectEdition {
  ObjectEdition { id, corrections: saved.earlier.size, place: access.place(db, user, id) }
}

fn version_of(db: State, entry: Entry) -> Version {
  Version {
    record: entry.record,
    author: account.name_of(db, entry.author_id),
    made_at: entry.made_at,
  }
}
