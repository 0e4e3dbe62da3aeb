// These tests break each rule on purpose. The mutations never do, so nothing else would notice if a
// rule were weakened or removed.
import server/saved_state
import ../share/dating { Reign }
import ../share/record { InventoryNumber }
import ../share/roles { Role }
import ../share/texts
import ./state { Amendment, empty_state, Object, Ruler }
import ./helpers/cataloging { stela }

// Hana maintains the chronology "high", which lists Ay. Mona has entered a stela of Seti I.
fn first_state() -> State {
  var start = empty_state()
  for name in ["Ay", "Seti I", "Teti"] { start.rulers.insert(name, Ruler {}) }
  var high = Chronology { name: "High", maintainers: ["hana"] }
  high.reigns["Ay"] = Reign { start: 1339, length: 4 }
  start.chronologies.insert("high", high)
  start.amendments.insert(("high", "1"), amendment_by("hana"))
  start.objects.insert("stela", Object { current: entry_by("mona", "Seti I") })
  start
}

fn entry_by(author_id: Str, ruler: texts.Name) -> Entry {
  Entry { record: stela("A1", ruler, 2), author_id, made_at: Moment.epoch() }
}

fn amendment_by(author_id: Str) -> Amendment {
  Amendment { author_id, made_at: Moment.epoch(), summary: "Something" }
}

// Returns whether the rules let someone make this edit to the `first_state`.
fn is_allowed(user_id: Str, role: Role, make_edit: fn(edit State)) -> Bool {
  before = first_state()
  var after = copy before, tx = saved_state.fake_tx(user_id, Moment.epoch(), role.rank())
  make_edit(edit after)
  saved_state.run_rules(before, after, edit tx)
  tx.broken_rule is none
}

test "only an admin can set someone else's name" {
  expect is_allowed("ann", :reader, db => db.names.put("ann", "Ann"))
  expect not is_allowed("bo", each(:reader, :researcher), db => db.names.put("ann", "Ann"))
  expect is_allowed("bo", :admin, db => db.names.put("ann", "Ann"))
}

test "a reader can't change the list of rulers" {
  expect is_allowed("ann", each(:cataloger, :researcher), db => db.rulers.put("Pepi I", Ruler {}))
  expect not is_allowed("ann", :reader, db => db.rulers.put("Pepi I", Ruler {}))
  expect not is_allowed("ann", :reader, db => db.rulers.remove("Teti"))
}

test "a ruler is never renamed" {
  expect is_allowed("hana", :admin, db => db.rulers.remove("Teti"))
  expect is_allowed("hana", :admin, db => db.rulers.put("Teti", Ruler { spellings: ["Othoes"] }))
  expect not is_allowed("hana", :admin, db => {
    db.rulers.remove("Teti")
    db.rulers.insert("Othoes", Ruler {})
  })

  // Nor are they merged into one who's already listed.
  expect not is_allowed("hana", :admin, db => {
    db.rulers.remove("Seti I")
    put_correction(edit db, entry_by("hana", "Teti"))
  })

  expect not is_allowed("hana", :admin, db => {
    db.rulers.remove("Ay")
    var high = Chronology { name: "High", maintainers: ["hana"] }
    high.reigns["Teti"] = Reign { start: 1339, length: 4 }
    db.chronologies.put("high", high)
    db.amendments.insert(("high", "2"), amendment_by("hana"))
  })
}

test "nobody gives a ruler a name or a spelling that's blank, or that another has" {
  for (given, is_free) in [
    ("Pepi", true),
    ("AY", false),
    ("Ay\u{200f}", false),
    ("\u{200f}", false),
  ] {
    spelled = Ruler { spellings: [given] }
    expect is_allowed("hana", :admin, db => db.rulers.insert(given, Ruler {})) == is_free
    expect is_allowed("hana", :admin, db => db.rulers.put(each("Teti", "Unas"), spelled)) == is_free
  }

  expect not is_allowed("hana", :admin, db => {
    for name in ["Teti", "Unas"] { db.rulers.put(name, Ruler { spellings: ["Othoes"] }) }
  })
}

test "nobody gives a chronology a name that's blank, or that another has" {
  given: [(texts.ShortName, Bool)] = [("Low", true), ("high\u{200f}", false), ("\u{200f}", false)]
  for (name, is_free) in given {
    expect is_free == is_allowed("hana", :researcher, db => {
      db.chronologies.insert("low", Chronology { name, maintainers: ["hana"] })
      db.amendments.insert(("low", "1"), amendment_by("hana"))
    })
  }

  expect may_amend("hana", :researcher, high => { high.name = "HIGH" })
  expect not may_amend("hana", :researcher, high => { high.name = "\u{200f}" })
}

// Returns whether someone may make this edit to "high", if they record it in its history.
fn may_amend(user_id: Str, role: Role, make_edit: fn(edit Chronology)) -> Bool {
  is_allowed(user_id, role, db => {
    _ = db.chronologies.update("high", high => make_edit(edit high))
    db.amendments.insert(("high", "2"), amendment_by(user_id))
  })
}

test "only someone who maintains a chronology can edit or delete it" {
  expect may_amend("hana", each(:researcher, :admin), high => high.reigns.clear())
  expect not may_amend("hana", each(:reader, :cataloger), high => high.reigns.clear())
  expect not may_amend("omar", each(:researcher, :admin), high => high.reigns.clear())
  expect not may_amend("omar", each(:researcher, :admin), high => { high.note = "Mine" })
  expect is_allowed("hana", :researcher, db => db.chronologies.remove("high"))
  expect not is_allowed("omar", each(:researcher, :admin), db => db.chronologies.remove("high"))
}

test "an admin can hand a chronology to someone else, but can't take it" {
  expect may_amend("omar", :admin, high => high.maintainers.push("lars"))
  expect not may_amend("omar", :researcher, high => high.maintainers.push("lars"))
  expect not may_amend("omar", :admin, high => high.maintainers.push("omar"))
}

test "every change to a chronology is in its history" {
  blank = Chronology { name: "High", maintainers: ["hana"] }
  expect not is_allowed("hana", :researcher, db => db.chronologies.put("high", blank))
  expect not is_allowed("hana", :researcher, db => db.amendments.remove(("high", "1")))
  forged = amendment_by("omar")
  expect not is_allowed("hana", :researcher, db => db.amendments.put(("high", "2"), forged))
}

test "every ruler that's named is listed" {
  reign = Reign { start: 1290, length: 11 }
  expect may_amend("hana", :researcher, high => { high.reigns["Seti I"] = reign })
  expect not may_amend("hana", :researcher, high => { high.reigns["Nobody"] = reign })
  expect is_allowed("hana", :researcher, db => db.rulers.remove("Teti"))
  expect not is_allowed("hana", :researcher, db => db.rulers.remove(each("Ay", "Seti I")))
  expect not is_allowed(
    "mona",
    :cataloger,
    db => put_correction(edit db, entry_by("mona", "Nobody")),
  )
}

fn put_correction(edit db: State, current: Entry) {
  db.objects.put("stela", Object { current, earlier: [entry_by("mona", "Seti I")] })
}

test "only catalogers change objects, and a correction keeps what was there" {
  adels = entry_by("adel", "Ay")
  expect is_allowed("adel", each(:cataloger, :admin), db => put_correction(edit db, adels))
  expect not is_allowed("adel", each(:reader, :researcher), db => put_correction(edit db, adels))
  expect not is_allowed("mona", :cataloger, db => put_correction(edit db, adels))
  expect not is_allowed("adel", :cataloger, db => db.objects.put("stela", Object {
    current: adels,
  }))

  expect is_allowed("mona", :cataloger, db => db.objects.remove("stela"))
  expect not is_allowed("adel", :cataloger, db => db.objects.remove("stela"))
}

// Returns Mona's entry for a stela with this number.
fn numbered(number: InventoryNumber) -> Entry {
  Entry { ..entry_by("mona", "Ay"), record: stela(number, "Ay", 2) }
}

test "nobody gives an object a number that's blank, or that another has" {
  for (number, is_free) in [("A2", true), ("A1", false), ("a ١", false), ("\u{200f}", false)] {
    added = Object { current: numbered(number) }
    expect is_allowed("mona", :cataloger, db => db.objects.insert("jar", added)) == is_free
  }

  expect is_allowed("mona", :cataloger, db => put_correction(edit db, numbered("a 1")))
  expect not is_allowed("mona", :cataloger, db => {
    db.objects.insert("jar", Object { current: numbered("A2") })
    put_correction(edit db, numbered("a 2"))
  })
}

test "editing a chronology never changes what a cataloger recorded" {
  expect not is_allowed("hana", :admin, db => {
    db.chronologies.remove("high")
    if each(true, false) {
      put_correction(edit db, entry_by("hana", "Ay"))
    } else {
      db.objects.remove("stela")
    }
  })
}

test "only catalogers say where an object is kept" {
  expect is_allowed("adel", each(:cataloger, :admin), db => db.set_place("stela", "Bay 4"))
  expect not is_allowed("adel", each(:reader, :researcher), db => db.set_place("stela", "Bay 4"))
}
