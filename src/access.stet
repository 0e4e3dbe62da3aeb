// Who may do what. Queries and mutations ask these functions, and don't test the user themselves.
// Everyone who has been invited may read the rulers.
import calls
import server/backend { User }
import ../share/roles { Role }

pub type Action = edit_rulers | run_storeroom

// The first row that matches wins.
table role_may(role: Role, action: Action) -> Bool {
  :admin                    | _            => true
  :cataloger or :researcher | :edit_rulers => true
  _                         | _            => false
}

claim every action: Action { not role_may(:reader, action) }

table refusal(action: Action) -> Str {
  :edit_rulers   => "Only catalogers and researchers can change the list of rulers."
  :run_storeroom => "Only an admin can do that."
}

pub fn may(user: User, action: Action) -> Bool { role_may(roles.with_rank(user.role), action) }

pub fn permit(user: User, action: Action) {
  if not may(user, action) { fail calls.forbidden(refusal(action)) }
}
