// The rules that every change to the State has to follow, which `State.rules` enforces. Mutations
// refuse first, in their own words, so these are for the day that one has a bug.
//
// The roles are spelled out here, and not taken from access.stet, so that a slip there is caught.
import server/saved_state { Tx }
import ../share/roles { Role }
import ./state { State }

fn role_in(tx: Tx) -> Role { roles.with_rank(tx.role) }

pub fn only_admins_name_others(before: State, after: State, tx: Tx) -> Bool {
  role_in(tx) is :admin or after.names.all_changes(before.names, (id, _, _) => id == tx.user_id)
}

pub fn readers_leave_rulers(before: State, after: State, tx: Tx) -> Bool {
  after.rulers.all_changes(before.rulers, (_, _, _) => role_in(tx) is not :reader)
}
