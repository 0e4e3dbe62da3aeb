// The rules that every change to the State has to follow, which `State.rules` enforces. Mutations
// refuse first, in their own words, so these are for the day that one has a bug.
//
// The roles are spelled out here, and not taken from access.stet, so that a slip there is caught.
import server/saved_state { Tx }
import ../share/names
import ../share/roles { Role }
import ./numbers
import ./state { Chronology, Entry, Shelves, State }

fn role_in(tx: Tx) -> Role { roles.with_rank(tx.role) }

pub fn only_admins_name_others(before: State, after: State, tx: Tx) -> Bool {
  role_in(tx) is :admin or after.names.all_changes(before.names, (id, _, _) => id == tx.user_id)
}

pub fn readers_leave_rulers(before: State, after: State, tx: Tx) -> Bool {
  after.rulers.all_changes(before.rulers, (_, _, _) => role_in(tx) is not :reader)
}

// A ruler's name is their key, so renaming them would take removing them, and either listing
// another or moving their objects and reigns to one. A change that removes a ruler may do neither.
pub fn rulers_keep_their_names(before: State, after: State) -> Bool {
  after.rulers.all_changes(before.rulers, (_, _, now) => now is not none)
    or (after.rulers.all_changes(before.rulers, (_, _, now) => now is none)
      and after.objects.all_changes(before.objects, (_, _, _) => false)
      and after.chronologies.all_changes(before.chronologies, (_, _, _) => false))
}

// This only tests a name or a spelling as it's given, so look-alikes that are already there may
// keep theirs.
pub fn new_spellings_are_free(before: State, after: State) -> Bool {
  after.rulers.all_changes(before.rulers, (name, was, now) => {
    ruler = now else return true
    given = if was is some(earlier) {
      ruler.spellings.filter(it => not earlier.spellings.has(it))
    } else {
      [Text(name)] + ruler.spellings
    }

    given.all(spelling => {
      key = names.key(spelling)
      not key.is_empty()
        and after.rulers.all_with_key(it => it.spelling, key).keys().all(holder => holder == name)
    })
  })
}

// ## Chronologies

pub fn new_chronology_names_are_free(before: State, after: State) -> Bool {
  after.chronologies.all_new_values(
    before.chronologies,
    it => it.name,
    name => {
      key = names.key(name)
      not key.is_empty() and after.chronologies.count_by(it => it.name, key) == 1
    },
  )
}

pub fn only_maintainers_edit(before: State, after: State, tx: Tx) -> Bool {
  after.chronologies.all_changes(before.chronologies, (_, was, now) => match (was, now) {
    (some(earlier), some(later)) => maintains(tx, earlier) or is_handover(tx, earlier, later)
    (some(only), none) | (none, some(only)) => maintains(tx, only)
    (none, none) => true
  })
}

fn maintains(tx: Tx, chronology: Chronology) -> Bool {
  role_in(tx) is :researcher | :admin and chronology.maintainers.has(tx.user_id)
}

// An admin may put a chronology in other people's hands, as when its maintainer has left.
fn is_handover(tx: Tx, earlier: Chronology, later: Chronology) -> Bool {
  role_in(tx) is :admin
    and not later.maintainers.has(tx.user_id)
    and later == Chronology { ..earlier, maintainers: later.maintainers }
}

// A history only grows, in the name of whoever made the change, until its chronology is deleted.
pub fn amendments_are_recorded(before: State, after: State, tx: Tx) -> Bool {
  has_grown = after.chronologies.all_changes(before.chronologies, (id, _, now) => {
    now is none or after.amendments.count_under(id) > before.amendments.count_under(id)
  })

  is_honest = after.amendments.all_changes(before.amendments, ((id, _), was, now) => {
    added = now else return not after.chronologies.has(id)
    was is none and added.author_id == tx.user_id
  })

  has_grown and is_honest
}

// ## Objects

// This holds for admins too, who may edit both.
pub fn chronologies_leave_objects(before: State, after: State) -> Bool {
  after.chronologies.all_changes(before.chronologies, (_, _, _) => false)
    or after.objects.all_old_rows(before.objects, _ => false)
}

pub fn only_catalogers_record(before: State, after: State, tx: Tx) -> Bool {
  after.objects.all_changes(before.objects, (_, was, now) => {
    is_in_order = match (was, now) {
      (none, some(added)) => is_signed(tx, added.current) and added.earlier.is_empty()
      (some(original), some(corrected)) => is_signed(tx, corrected.current)
        and corrected.earlier == original.earlier + [original.current]
      (some(deleted), none) => role_in(tx) is :admin or deleted.entered_by() == tx.user_id
      (none, none) => true
    }

    is_in_order and role_in(tx) is :cataloger | :admin
  })
}

// This only tests a number as it's given, so twins that are already there may keep theirs.
pub fn new_numbers_are_free(before: State, after: State) -> Bool {
  after.objects.all_changes(before.objects, (id, was, now) => {
    number = now?.current.record.number else return true
    if was?.current.record.number == number { return true }
    key = numbers.key(number)
    not key.is_empty()
      and after.objects.all_with_key(it => it.number, key).keys().all(holder => holder == id)
  })
}

pub fn only_catalogers_shelve(before: Shelves, after: Shelves, tx: Tx) -> Bool {
  after.all_changes(before, (_, _, _) => role_in(tx) is :cataloger | :admin)
}

fn is_signed(tx: Tx, entry: Entry) -> Bool {
  entry.author_id == tx.user_id and entry.made_at == tx.now
}

// ## References

pub fn rulers_are_listed(before: State, after: State) -> Bool {
  reigns_have_rulers = after.chronologies.all_new_values(
    before.chronologies,
    chronology => chronology.reigns.keys(),
    ruler_names => ruler_names.all(name => after.rulers.has(name)),
  )

  objects_have_rulers = after.objects.all_new_values(
    before.objects,
    object => object.current.record.date.ruler,
    name => after.rulers.has(name),
  )

  reigns_have_rulers and objects_have_rulers
}

pub fn named_rulers_stay(before: State, after: State) -> Bool {
  after.rulers.all_changes(before.rulers, (name, _, now) => {
    now is not none
      or (after.objects.count_by(it => it.ruler, name) == 0
        and after.chronologies.all().values().all(it => not it.reigns.has(name)))
  })
}
