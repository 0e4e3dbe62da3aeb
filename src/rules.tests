// These tests break each rule on purpose. The mutations never do, so nothing else would notice if a
// rule were weakened or removed.
import server/saved_state
import ../share/roles { Role }
import ./state { Ruler }

fn storeroom() -> State {
  var start = State {}
  for name in ["Ay", "Seti I", "Teti"] { start.rulers.insert(name, Ruler {}) }
  start
}

// Returns whether the rules let someone make this edit to the `storeroom`.
fn is_allowed(user_id: Str, role: Role, make_edit: fn(edit State)) -> Bool {
  before = storeroom()
  var after = copy before, tx = saved_state.fake_tx(user_id, Moment.epoch(), role.rank())
  make_edit(edit after)
  saved_state.run_rules(before, after, edit tx)
  tx.broken_rule is none
}

test "only an admin can set someone else's name" {
  expect is_allowed("ann", :reader, db => db.names.put("ann", "Ann"))
  expect not is_allowed("bo", each(:reader, :researcher), db => db.names.put("ann", "Ann"))
  expect is_allowed("bo", :admin, db => db.names.put("ann", "Ann"))
}

test "a reader can't change the list of rulers" {
  expect is_allowed("ann", each(:cataloger, :researcher), db => db.rulers.put("Pepi I", Ruler {}))
  expect not is_allowed("ann", :reader, db => db.rulers.put("Pepi I", Ruler {}))
  expect not is_allowed("ann", :reader, db => db.rulers.remove("Teti"))
}
