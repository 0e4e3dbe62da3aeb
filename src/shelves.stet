// Where each object is kept. That would help a thief, so only catalogers and admins are told, and
// it stays out of the search, the history and the spreadsheet.
import calls { Edit }
import server/backend { User }
import server/private_rows { Private }
import ../share/texts { Label }
import ./access
import ./state { Shelf, State }

const owner = "catalogers"

// Gives none to someone who may not know, and "" if no place has been noted.
export query of(user: User, db: State, object_id: Text) -> Label? {
  if access.may(user, :catalog) { place_of(db, user, object_id) } else { none }
}

export mutation set(user: User, edit db: State, object_id: Text, change: Edit<Label>) -> Label {
  access.permit(user, :catalog)
  _ = access.object(db, user, object_id)
  place = change.over(place_of(db, user, object_id))
  db.shelves.put(object_id, Private(owner, Shelf { place }))
  place
}

fn place_of(db: State, user: User, object_id: Str) -> Label {
  stored = db.shelves.get(object_id) else return ""
  access.shelf(user, stored)?.place else ""
}
