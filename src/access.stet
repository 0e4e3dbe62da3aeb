// Who may do what. Queries and mutations ask these functions, and don't test the user themselves.
// Everyone who has been invited may read the rulers, the chronologies and the objects.
import calls
import server/backend { User }
import server/private_rows
import ../share/roles { Role }
import ../share/texts { Label }
import ./state { Chronology, Object, State }

pub type Action = edit_rulers | catalog | research | run_storeroom

// The first row that matches wins.
pub table role_may(role: Role, action: Action) -> Bool {
  :admin                    | _            => true
  :cataloger or :researcher | :edit_rulers => true
  :cataloger                | :catalog     => true
  :researcher               | :research    => true
  _                         | _            => false
}

claim every action: Action { not role_may(:reader, action) }
claim every role: Role { role_may(role, :run_storeroom) == (role is :admin) }

claim every role: Role {
  (role_may(role, :catalog) and role_may(role, :research)) == (role is :admin)
}

table refusal(action: Action) -> Str {
  :edit_rulers   => "Only catalogers and researchers can change the list of rulers."
  :catalog       => "Only catalogers can enter or change an object."
  :research      => "Only researchers can enter or edit a chronology."
  :run_storeroom => "Only an admin can do that."
}

pub fn may(user: User, action: Action) -> Bool { role_may(roles.with_rank(user.role), action) }

pub fn permit(user: User, action: Action) {
  if not may(user, action) { fail calls.forbidden(refusal(action)) }
}

// ## Chronologies

pub fn chronology(db: State, _: User, id: Str) -> Chronology {
  db.chronologies.get(id) else fail calls.not_found("That chronology has been deleted.")
}

// Someone who is no longer a researcher stays on the list, but can't edit.
pub fn maintains(user: User, saved: Chronology) -> Bool {
  may(user, :research) and saved.maintainers.has(user.id)
}

pub fn chronology_to_edit(db: State, user: User, id: Str) -> Chronology {
  permit(user, :research)
  saved = chronology(db, user, id)
  if not maintains(user, saved) {
    fail calls.forbidden("Only the people who maintain {saved.name} can change it.")
  }

  saved
}

pub fn may_choose_maintainers(user: User, saved: Chronology) -> Bool {
  maintains(user, saved) or may(user, :run_storeroom)
}

// Returns a chronology whose maintainers the user may choose.
pub fn chronology_to_assign(db: State, user: User, id: Str) -> Chronology {
  saved = chronology(db, user, id)
  if not may_choose_maintainers(user, saved) {
    fail calls.forbidden("Only its maintainers or an admin can choose who maintains {saved.name}.")
  }

  saved
}

// ## Objects

pub fn object(db: State, _: User, id: Str) -> Object {
  db.objects.get(id) else fail calls.not_found("That object has been deleted.")
}

pub fn may_delete(user: User, saved: Object) -> Bool {
  may(user, :run_storeroom) or (may(user, :catalog) and saved.entered_by() == user.id)
}

pub fn object_to_delete(db: State, user: User, id: Str) -> Object {
  saved = object(db, user, id)
  if not may_delete(user, saved) {
    fail calls.forbidden("Only the cataloger who entered an object, or an admin, can delete it.")
  }

  saved
}

// Returns none to someone who may not know, and "" if no place has been noted. This is the only way
// to learn either, as main.stet claims.
pub fn place(db: State, user: User, object_id: Str) -> Label? {
  claim (result is not none) == (roles.with_rank(user.role) is :cataloger | :admin)

  if not may(user, :catalog) { return none }
  stored = db.shelf(object_id) else return ""
  stored.read(private_rows.read_as(stored.owner))?.place else ""
}
