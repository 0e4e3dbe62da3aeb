// The list of rulers, which catalogers and researchers share so that they mean the same person by a
// name.
import calls { Edit, Seen }
import server/backend { User }
import ../share/names
import ../share/texts { Label, Name }
import ./access
import ./state { Ruler, State }

pub data RulerDetails { dynasty: Label = "", spellings: List<Text> = [] }
  where spellings.size <= 20 and spellings.all(it => it.char_count() <= 100),
    "Give up to 20 spellings, of up to 100 characters each."

pub data NamedRuler { key name: Text, details: RulerDetails }

// The count is apart from the ruler, since it may change without upsetting a decision about them.
pub data RulerCount { name: Text, objects: Int }

fn details_of(saved: Ruler) -> RulerDetails {
  // An edit is compared with these details, so they leave nothing out.
  claim Ruler { dynasty: result.dynasty, spellings: result.spellings } == saved

  RulerDetails { dynasty: saved.dynasty, spellings: saved.spellings }
}

export query list(_: User, db: State) -> List<NamedRuler> {
  db.rulers.all().map(row => NamedRuler { name: row.key(), details: details_of(row.value()) })
}

export query object_counts(_: User, db: State) -> List<RulerCount> {
  db.rulers.all()
    .keys()
    .map(name => RulerCount { objects: db.objects.count_by(it => it.ruler, name), name })
}

// Returns whether a ruler is listed as `name`, and `typed` is that name or one of their spellings.
pub spec fn goes_by(db: State, name: Str, typed: Str) -> Bool {
  db.rulers.row(name) is some(ruler) and ruler.keys(name).has(names.key(typed))
}

// Returns the names of the rulers who go by this name or spelling. There's at most one, unless an
// earlier release saved look-alikes.
fn holders_of(db: State, spelling: Str) -> List<Text> {
  claim every name: Text { result.has(name) == goes_by(db, name, spelling) }

  db.rulers.all_with_key(it => it.spelling, names.key(spelling)).keys()
}

// Of the rulers who go by what's typed, that means the one whose name is written just so, or else
// the first in the list.
pub spec fn is_meant(db: State, name: Str, typed: Str) -> Bool {
  goes_by(db, name, typed)
    and if db.rulers.row(typed) is not none {
      name == typed
    } else {
      every other: Text {
        if goes_by(db, other, typed) { name <= other }
      }
    }
}

// Returns the name of the ruler who is meant by this name or spelling.
pub fn find(db: State, spelling: Str) -> Name? {
  claim if result is some(found) { is_meant(db, found, spelling) }
  claim (result is none)
    == (not db.rulers.has(spelling)
      and (names.is_blank(spelling) or every other: Text { not goes_by(db, other, spelling) }))

  if db.rulers.has(spelling) { return as_name(spelling) }

  // An earlier release saved invisible spellings, and a blank mustn't be taken for one of those.
  if names.is_blank(spelling) { return none }
  as_name(try holders_of(db, spelling).min())
}

fn as_name(listed: Str) -> Name { Name.of(listed) else panic("`add` only saves a Name") }

// Returns the name as it's listed, for an object or a chronology to save. A refusal is shown at
// `field`.
pub fn listed_name(db: State, spelling: Str, field: Str) -> Name {
  find(db, spelling)
    else fail calls.invalid("{spelling} isn't on the list of rulers.", field: field)
}

// Returns whether every ruler who was listed is still just as they were.
pub spec fn keeps_all(before: State, after: State) -> Bool {
  every name: Text {
    if before.rulers.row(name) is some(was) { after.rulers.row(name) == was }
  }
}

// Returns whether a ruler has the typed dynasty, goes by each typed spelling that's visible, and
// has no other spelling. Those that they `had` stay as they were written, if they were left in.
spec fn is_as_typed(name: Str, saved: Ruler, typed: RulerDetails, had: [Text]) -> Bool {
  saved.dynasty == names.single_spaced(typed.dynasty)
    and (every spelling in saved.spellings { typed.spellings.has(spelling) })
    and every spelling in typed.spellings {
      if had.has(spelling) {
        saved.spellings.has(spelling)
      } else {
        names.is_blank(spelling)
          or is_same(spelling, name)
          or any it in saved.spellings { is_same(spelling, it) }
      }
    }
}

spec fn is_same(a: Str, b: Str) -> Bool { names.key(a) == names.key(b) }

export mutation add(user: User, edit db: State, name: Name, details: RulerDetails) {
  claim identical(db.objects, (old db).objects)
    and identical(db.chronologies, (old db).chronologies)
  claim if succeeds { keeps_all(old db, db) }

  access.permit(user, :edit_rulers)
  tidy_name = names.tidy(name) else fail calls.invalid("Enter a name.", field: "name")
  if find(db, tidy_name) is some(listed) {
    fail calls.invalid("That ruler is already listed, as {listed}.", field: "name")
  }

  db.rulers.insert(tidy_name, checked(db, tidy_name, details))
}

export mutation update(
  user: User,
  edit db: State,
  name: Text,
  change: Edit<RulerDetails>,
) -> RulerDetails {
  claim identical(db.objects, (old db).objects)
    and identical(db.chronologies, (old db).chronologies)
  claim if succeeds {
    (old db).rulers.row(name) is some(was)
      and change.over(details_of(was)) returns _
      and db.rulers.has(name)
      and db.rulers.differs_only_at((old db).rulers, name)
  }

  // What was typed is saved, and that's what the form is told.
  claim if succeeds {
    (old db).rulers.row(name) is some(was)
      and change.over(details_of(was)) returns typed
      and db.rulers.row(name) is some(now)
      and is_as_typed(name, now, typed, was.spellings)
      and result == details_of(now)
  }

  access.permit(user, :edit_rulers)
  saved = db.rulers.get(name) else fail calls.not_found("{name} has been removed from the list.")
  ruler = checked(db, name, change.over(details_of(saved)), had: saved.spellings)
  db.rulers.put(name, ruler)
  details_of(ruler)
}

export mutation remove(user: User, edit db: State, seen: Seen<NamedRuler>) {
  claim identical(db.objects, (old db).objects)
    and identical(db.chronologies, (old db).chronologies)
  claim if succeeds {
    every listed: Text {
      if (old db).rulers.row(listed) is some(was) and db.rulers.row(listed) != was {
        seen.value == NamedRuler { name: listed, details: details_of(was) }
      }
    }
  }

  access.permit(user, :edit_rulers)
  name = seen.value.name
  saved = db.rulers.get(name) else return
  seen.check_unchanged(NamedRuler { name, details: details_of(saved) })
  check_is_unused(db, name)
  db.rulers.remove(name)
}

fn check_is_unused(db: State, name: Str) {
  object_count = db.objects.count_by(it => it.ruler, name)
  if object_count > 0 {
    objects = object_count.with_noun("object", "objects")
    fail calls.invalid("{name} can't be removed, since the catalog has {objects} of that reign.")
  }

  if db.chronologies.all().values().first_where(it => it.reigns.has(name)) is some(chronology) {
    fail calls.invalid("{name} can't be removed, since {chronology.name} gives them a reign.")
  }
}

// Drops the new spellings that add nothing, and refuses one that's another ruler's. Those that the
// ruler `had` can stay, even if an earlier release let in one that's blank or a look-alike.
fn checked(db: State, name: Str, details: RulerDetails, had: [Text] = []) -> Ruler {
  claim if succeeds { is_as_typed(name, result, details, had) }

  staying = details.spellings.filter(it => had.has(it))
  var spellings = List<Text>()
  for done, spelling in details.spellings {
    invariant every it in spellings { details.spellings.has(it) }
    invariant every typed in details.spellings[..done] {
      if had.has(typed) {
        spellings.has(typed)
      } else {
        names.is_blank(typed)
          or is_same(typed, name)
          or (any it in staying { is_same(typed, it) })
          or any it in spellings { is_same(typed, it) }
      }
    }

    if had.has(spelling) {
      if not spellings.has(spelling) { spellings.push(spelling) }
    } else if not names.is_blank(spelling) {
      if holders_of(db, spelling).first_where(it => it != name) is some(other) {
        fail calls.invalid("“{spelling}” already means {other}.")
      }

      key = names.key(spelling)
      is_known = key == names.key(name)
        or staying.any(it => names.key(it) == key)
        or spellings.any(it => names.key(it) == key)
      if not is_known { spellings.push(spelling) }
    }
  }

  Ruler { dynasty: names.single_spaced(details.dynasty), spellings }
}
