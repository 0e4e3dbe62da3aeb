// Signing in, and a user's own account. Nobody joins by themselves: people.stet invites them.
import calls { Edit }
import server/backend { Password, Session, User }
import ../share/roles { Role }
import ../share/texts { Name }
import ./access { Action }
import ./state { database, State }

pub fn name_of(db: State, user_id: Str) -> Text { db.names.get(user_id) else "" }

// `may` tells the page which buttons to offer.
pub data Me { name: Name, role: Role, may: List<Action> }

export query me(user: User, db: State) -> Me {
  Me {
    name: own_name(db, user),
    role: roles.with_rank(user.role),
    may: Action.all.filter(action => access.may(user, action)),
  }
}

// The first admin begins as "Admin", and an invitation may have misspelled anyone else.
export mutation rename(user: User, edit db: State, change: Edit<Name>) -> Name {
  name = change.over(own_name(db, user))
  db.names.put(user.id, name)
  name
}

fn own_name(db: State, user: User) -> Name {
  db.names.get(user.id) else panic("every account is made with a name")
}

export mutation sign_in(edit session: Session, email: Text, password: Password) by anyone {
  safe to repeat

  backend.sign_in(edit session, email, password, database)
}

export mutation change_password(
  edit session: Session,
  user: User,
  old_password: Password,
  new_password: Password,
) {
  backend.change_password(edit session, user, old_password, new_password, database, (_, _) => {})
}
