// These tests break each rule on purpose. The mutations never do, so nothing else would notice if a
// rule were weakened or removed.
import server/saved_state
import ../share/dating { Reign }
import ../share/roles { Role }
import ./state { Amendment, Ruler }

// Hana maintains the chronology "high", which lists Ay.
fn storeroom() -> State {
  var start = State {}
  for name in ["Ay", "Seti I", "Teti"] { start.rulers.insert(name, Ruler {}) }
  var high = Chronology { name: "High", maintainers: ["hana"] }
  high.reigns["Ay"] = Reign { start: 1339, length: 4 }
  start.chronologies.insert("high", high)
  start.amendments.insert(("high", "1"), amendment_by("hana"))
  start
}

fn amendment_by(author_id: Str) -> Amendment {
  Amendment { author_id, made_at: Moment.epoch(), summary: "Something" }
}

// Returns whether the rules let someone make this edit to the `storeroom`.
fn is_allowed(user_id: Str, role: Role, make_edit: fn(edit State)) -> Bool {
  before = storeroom()
  var after = copy before, tx = saved_state.fake_tx(user_id, Moment.epoch(), role.rank())
  make_edit(edit after)
  saved_state.run_rules(before, after, edit tx)
  tx.broken_rule is none
}

test "only an admin can set someone else's name" {
  expect is_allowed("ann", :reader, db => db.names.put("ann", "Ann"))
  expect not is_allowed("bo", each(:reader, :researcher), db => db.names.put("ann", "Ann"))
  expect is_allowed("bo", :admin, db => db.names.put("ann", "Ann"))
}

test "a reader can't change the list of rulers" {
  expect is_allowed("ann", each(:cataloger, :researcher), db => db.rulers.put("Pepi I", Ruler {}))
  expect not is_allowed("ann", :reader, db => db.rulers.put("Pepi I", Ruler {}))
  expect not is_allowed("ann", :reader, db => db.rulers.remove("Teti"))
}

// Returns whether someone may make this edit to "high", if they record it in its history.
fn may_amend(user_id: Str, role: Role, make_edit: fn(edit Chronology)) -> Bool {
  is_allowed(user_id, role, db => {
    _ = db.chronologies.update("high", high => make_edit(edit high))
    db.amendments.insert(("high", "2"), amendment_by(user_id))
  })
}

test "only someone who maintains a chronology can edit or delete it" {
  expect may_amend("hana", each(:researcher, :admin), high => high.reigns.clear())
  expect not may_amend("hana", each(:reader, :cataloger), high => high.reigns.clear())
  expect not may_amend("omar", each(:researcher, :admin), high => high.reigns.clear())
  expect not may_amend("omar", each(:researcher, :admin), high => { high.note = "Mine" })
  expect is_allowed("hana", :researcher, db => db.chronologies.remove("high"))
  expect not is_allowed("omar", each(:researcher, :admin), db => db.chronologies.remove("high"))
}

test "an admin can hand a chronology to someone else, but can't take it" {
  expect may_amend("omar", :admin, high => high.maintainers.push("lars"))
  expect not may_amend("omar", :researcher, high => high.maintainers.push("lars"))
  expect not may_amend("omar", :admin, high => high.maintainers.push("omar"))
}

test "every change to a chronology is in its history" {
  blank = Chronology { name: "High", maintainers: ["hana"] }
  expect not is_allowed("hana", :researcher, db => db.chronologies.put("high", blank))
  expect not is_allowed("hana", :researcher, db => db.amendments.remove(("high", "1")))
  forged = amendment_by("omar")
  expect not is_allowed("hana", :researcher, db => db.amendments.put(("high", "2"), forged))
}

test "every ruler that's named is listed" {
  reign = Reign { start: 1290, length: 11 }
  expect may_amend("hana", :researcher, high => { high.reigns["Seti I"] = reign })
  expect not may_amend("hana", :researcher, high => { high.reigns["Nobody"] = reign })
  expect is_allowed("hana", :researcher, db => db.rulers.remove("Teti"))
  expect not is_allowed("hana", :researcher, db => db.rulers.remove("Ay"))
}
