// Who maintains a chronology. Its maintainers choose, and so may an admin, so that a chronology
// isn't stranded when they leave.
import calls
import server/backend { Tx, User }
import server/members { Member }
import ../share/roles
import ./access
import ./account
import ./chronologies
import ./state { database, State }

// `is_active` is false for someone who has left, or is no longer a researcher.
pub data Maintainer { key id: Text, name: Text, is_active: Bool }

// `candidates` are the people whom this user could add.
pub data Team { maintainers: List<Maintainer>, candidates: List<Maintainer>, may_choose: Bool }

// A query that takes the State can't read the accounts, so this one fetches both.
export query team(user: User, id: Text) -> Team {
  db = database.state()
  saved = access.chronology(db, user, id)
  may_choose = access.may_choose_maintainers(user, saved)
  var found = Team { maintainers: [], candidates: [], may_choose }
  for member in database.members().list().items {
    name = account.name_of(db, member.id)
    person = Maintainer { id: member.id, name, is_active: can_maintain(member) }
    if saved.maintainers.has(member.id) {
      found.maintainers.push(person)
    } else if may_choose and person.is_active and member.id != user.id {
      found.candidates.push(person)
    }
  }

  found
}

// Returns whether a change kept everything in the chronologies, but perhaps whether this person
// maintains this one. So it can't undo what someone else has just done.
spec fn changes_only(before: State, after: State, id: Text, person_id: Text) -> Bool {
  before.chronologies.row(id) is some(was)
    and after.chronologies.row(id) is some(now)
    and now == state.Chronology { ..was, maintainers: now.maintainers }
    and chronologies.others_are_kept(before, after, id)
    and every other: Text {
      other == person_id or now.maintainers.has(other) == was.maintainers.has(other)
    }
}

export mutation add(user: User, edit db: State, edit tx: Tx, id: Text, person_id: Text) {
  claim if succeeds { changes_only(old db, db, id, person_id) }
  claim if succeeds { db.chronologies.row(id)?.maintainers.has(person_id) == true }

  var chronology = access.chronology_to_assign(db, user, id)
  if chronology.maintainers.has(person_id) { return }
  if person_id == user.id {
    fail calls.forbidden("You can't make yourself a maintainer.")
  }

  if not (tx.members.get(person_id) is some(member) and can_maintain(member)) {
    fail calls.invalid("Only a researcher who has signed up can maintain a chronology.")
  }

  chronology.maintainers.push(person_id)
  summary = "Made {account.name_of(db, person_id)} a maintainer"
  chronologies.save(edit db, edit tx, id, chronology, summary)
}

export mutation remove(user: User, edit db: State, edit tx: Tx, id: Text, person_id: Text) {
  claim if succeeds { changes_only(old db, db, id, person_id) }
  claim if succeeds { db.chronologies.row(id)?.maintainers.has(person_id) == false }

  saved = access.chronology_to_assign(db, user, id)
  if not saved.maintainers.has(person_id) { return }
  maintainers = saved.maintainers.filter(it => it != person_id)
  if maintainers.is_empty() {
    fail calls.invalid("A chronology needs a maintainer, so add another one first.")
  }

  summary = "Removed {account.name_of(db, person_id)} as a maintainer"
  chronologies.save(edit db, edit tx, id, state.Chronology { ..saved, maintainers }, summary)
}

// An invitation can be withdrawn, which would leave a chronology with nobody.
fn can_maintain(member: Member) -> Bool {
  access.role_may(roles.with_rank(member.role), :research)
    and not member.disabled
    and not member.invited
}
