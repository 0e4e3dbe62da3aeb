// The reigns of one chronology. Each is saved by itself, so that two maintainers can work at once.
import calls { Edit, Seen }
import server/backend { Tx, User }
import ../share/dating { Reign }
import ./access
import ./chronologies
import ./rulers
import ./state { State }

pub data RulersReign { key ruler: Text, reign: Reign }

// Gives the earliest first.
export query list(user: User, db: State, id: Text) -> List<RulersReign> {
  var listed =
    access.chronology(db, user, id).reigns.map((ruler, reign) => RulersReign { ruler, reign })
  listed.sort_by(it => (it.reign.first_year().position(), it.reign.length))
  listed
}

// The reign that a chronology gives a ruler, if any.
pub spec fn saved_reign(db: State, id: Text, ruler: Text) -> Reign? {
  (try db.chronologies.row(id)).reigns.get(ruler)
}

export mutation add(user: User, edit db: State, edit tx: Tx, id: Text, ruler: Text, reign: Reign) {
  claim if succeeds {
    chronologies.changes_only_reigns(old db, db, id) and every listed: Text {
      if saved_reign(old db, id, listed) is some(was) { saved_reign(db, id, listed) == was }
    }
  }

  claim if succeeds {
    rulers.find(old db, ruler) is some(listed) and saved_reign(db, id, listed) == reign
  }

  var chronology = access.chronology_to_edit(db, user, id)
  name = rulers.listed_name(db, ruler, "ruler")
  if chronology.reigns.has(name) {
    fail calls.invalid("{name} already has a reign in this chronology.", field: "ruler")
  }

  chronology.reigns[name] = reign
  chronologies.save(edit db, edit tx, id, chronology, "Added {name}, {reign.span().text()}")
}

export mutation update(
  user: User,
  edit db: State,
  edit tx: Tx,
  id: Text,
  ruler: Text,
  change: Edit<Reign>,
) -> Reign {
  claim if succeeds {
    saved_reign(old db, id, ruler) is some(was)
      and change.over(was) returns typed
      and saved_reign(db, id, ruler) == typed
  }

  claim if succeeds {
    chronologies.changes_only_reigns(old db, db, id) and every other: Text {
      other == ruler or saved_reign(db, id, other) == saved_reign(old db, id, other)
    }
  }

  var chronology = access.chronology_to_edit(db, user, id)
  saved = chronology.reigns.get(ruler)
    else fail calls.not_found("{ruler} has been removed from this chronology.")
  reign = change.over(saved)
  if reign == saved { return reign }
  summary = "Changed {ruler} from {saved.span().text()} to {reign.span().text()}"
  chronology.reigns[ruler] = reign
  chronologies.save(edit db, edit tx, id, chronology, summary)
  reign
}

export mutation remove(user: User, edit db: State, edit tx: Tx, id: Text, seen: Seen<RulersReign>) {
  claim if succeeds {
    chronologies.changes_only_reigns(old db, db, id) and every listed: Text {
      if saved_reign(db, id, listed) != saved_reign(old db, id, listed) {
        seen.value.ruler == listed and saved_reign(old db, id, listed) == seen.value.reign
      }
    }
  }

  claim if succeeds { saved_reign(db, id, seen.value.ruler) is none }

  var chronology = access.chronology_to_edit(db, user, id)
  ruler = seen.value.ruler
  reign = chronology.reigns.swap_remove(ruler) else return
  seen.check_unchanged(RulersReign { ruler, reign })
  chronologies.save(edit db, edit tx, id, chronology, "Removed {ruler}, {reign.span().text()}")
}
