// Filling a new storeroom with samples, so that people can try the app.
import calls
import server/backend { Tx, User }
import ./access
import ./chronologies
import ./objects
import ./sample_data { citation }
import ./state { Chronology, Entry, Object, Ruler, State }

export query is_offered(user: User, db: State) -> Bool {
  access.may(user, :run_storeroom) and is_empty(db)
}

// The admin who loads them maintains the chronologies, and can hand them on or delete them.
export mutation load(user: User, edit db: State, edit tx: Tx) {
  access.permit(user, :run_storeroom)
  if not is_empty(db) {
    fail calls.invalid("Samples can't be loaded once there are rulers or chronologies.")
  }

  add_rulers(edit db)
  add_chronologies(edit db, edit tx)
  add_objects(edit db, edit tx)
}

fn add_rulers(edit db: State) {
  for sample in sample_data.rulers {
    spellings = sample.spellings.split(';').list().map(it => Text(it))
    db.rulers.insert(sample.name, Ruler { dynasty: sample.dynasty, spellings })
  }
}

fn add_chronologies(edit db: State, edit tx: Tx) {
  admin_id = copy tx.user_id
  for sample in sample_data.chronologies {
    // Chronologies are only added, each for the admin to maintain.
    invariant every key: Text {
      db.chronologies.row(key) == (old db).chronologies.row(key)
        or ((old db).chronologies.row(key) is none
          and db.chronologies.row(key) is some(added)
          and added.maintainers.has(admin_id))
    }

    // Each gets a line of history in the admin's name, and no other line changes.
    invariant every key: Text {
      db.amendments.count_in(:under(key)) >= (old db).amendments.count_in(:under(key))
        and (db.chronologies.row(key) == (old db).chronologies.row(key)
          or db.amendments.count_in(:under(key)) > (old db).amendments.count_in(:under(key)))
    }

    invariant every key: (Text, Text) {
      db.amendments.row(key) == (old db).amendments.row(key)
        or ((old db).amendments.row(key) is none and db.amendments.row(key)?.author_id == admin_id)
    }

    id = tx.new_id()
    (name, note, reigns) = (sample.name, sample.note, sample_data.reigns(sample.name))
    db.chronologies.insert(id, Chronology { name, citation, note, maintainers: [admin_id], reigns })
    chronologies.add_to_history(edit db, edit tx, id, "Loaded the sample")
  }
}

fn add_objects(edit db: State, edit tx: Tx) {
  (author_id, made_at) = (copy tx.user_id, tx.now)
  for record in sample_data.objects {
    // Objects are only added, each in the admin's name.
    invariant every id: Text {
      db.objects.row(id) == (old db).objects.row(id)
        or ((old db).objects.row(id) is none
          and db.objects.row(id) is some(added)
          and added.earlier.is_empty()
          and added.current.author_id == author_id
          and added.current.made_at == made_at)
    }

    // Each has a number of its own.
    invariant every id: Text {
      if (old db).objects.row(id) is none and db.objects.row(id) is some(added) {
        objects.is_alone(db, id, added.current.record.number)
      }
    }

    new_id = tx.new_id()
    objects.check_number(db, new_id, record.number)
    db.objects.insert(new_id, Object { current: Entry { record, author_id, made_at } })
  }
}

// There can't be an object without a ruler.
fn is_empty(db: State) -> Bool { db.rulers.size() == 0 and db.chronologies.size() == 0 }
