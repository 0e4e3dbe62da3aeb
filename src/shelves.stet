// Where each object is kept. That would help a thief, so only catalogers and admins are told, and
// it stays out of the search, the history and anyone else's download.
import calls { Edit }
import server/backend { User }
import ../share/texts { Label }
import ./access
import ./state { State }

// Gives none to someone who may not know, and "" if no place has been noted.
export query of(user: User, db: State, object_id: Text) -> Label? {
  access.place(db, user, object_id)
}

export mutation set(user: User, edit db: State, object_id: Text, change: Edit<Label>) -> Label {
  // The cataloger saw the place that they replace, and what they typed is saved.
  claim if succeeds {
    access.place(old db, user, object_id) is some(was)
      and change.over(was) returns typed
      and access.place(db, user, object_id) == typed
  }

  claim every other: Text {
    other == object_id or access.place(db, user, other) == access.place(old db, user, other)
  }

  claim identical(db.objects, (old db).objects)

  access.permit(user, :catalog)
  _ = access.object(db, user, object_id)
  place = change.over(access.place(db, user, object_id) else panic("a cataloger may know"))
  db.set_place(object_id, place)
  place
}
