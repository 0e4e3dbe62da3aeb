// Each account has one role, which is saved as its rank (`user.role`). A higher rank doesn't
// include a lower one, so src/access.stet says what each role may do.

pub table Role | title: Str   | duty: Str {
  reader       | "Reader"     | "Looks up objects and compares their dates."
  cataloger    | "Cataloger"  | "Enters objects with their inscribed dates, and sees where they're kept."
  researcher   | "Researcher" | "Enters chronologies, and edits those that they maintain."
  admin        | "Admin"      | "Does the work of both, invites people, and can demote or disable other admins."
}

// The gap is for roles that are added later, since a saved rank can't change its meaning.
pub table Role.rank(self) -> Int {
  :reader     => 0
  :cataloger  => 1
  :researcher => 2
  :admin      => 5
}

pub fn with_rank(rank: Int) -> Role {
  Role.all.last_where(role => role.rank() <= rank) else :reader
}

// The rules and the code both read a role from its rank, so a slip here would be in both.
claim every role: Role { with_rank(role.rank()) == role }
