// What the server saves. Rows are held in memory, and each change is synced to a log on disk before
// the reply is sent. rules.stet says how they may change.
import server/members
import server/private_rows { Private }
import server/saved_state
import server/store
import ../share/dating { Reigns }
import ../share/names
import ../share/record { Record }
import ../share/roles { Role }
import ../share/texts { Label, Name, Paragraph, ShortName }
import ./numbers
import ./rules

// A ruler's name is their key, so it never changes. `spellings` are their other names, by which a
// search finds them.
pub data Ruler { dynasty: Label = "", spellings: List<Text> = [] }

// The keys of a ruler's name and of each spelling.
pub fn Ruler.keys(self, name: Str) -> List<Text> {
  claim result == [names.key(name)] + @spellings.map(it => names.key(it))

  var found: List<Text> = [names.key(name)]
  found.append(@spellings.map(it => names.key(it)))
  found
}

pub data RulerIndexes { spelling: store.Index<Text> }

pub RulerIndexes is store.Indexes<Text, Ruler> {
  fn add_keys(edit self, name: Text, ruler: Ruler) {
    claim every key: Text {
      @spelling.has(key) == ((old @spelling).has(key) or ruler.keys(name).has(key))
    }

    keys = ruler.keys(name)
    for done, added in keys {
      invariant every key: Text {
        @spelling.has(key) == ((old @spelling).has(key) or keys[..done].has(key))
      }

      // This can't be unique, since earlier releases saved look-alikes. `rules` stops any new ones.
      @spelling.add(added)
    }
  }
}

pub data Chronology {
  name: ShortName,
  citation: Paragraph = "",
  note: Paragraph = "",
  maintainers: List<Text>,  // their user ids
  reigns: Reigns = Map(),
} where maintainers.size >= 1

pub data ChronologyIndexes { name: store.Index<Text> }

pub ChronologyIndexes is store.Indexes<Text, Chronology> {
  fn add_keys(edit self, _id: Text, chronology: Chronology) {
    @name.add(names.key(chronology.name))  // This isn't unique, for the same reason as a ruler's.
  }
}

// One line of a chronology's history, which explains why an object's calendar year has moved.
pub data Amendment { author_id: Text, made_at: Moment, summary: Text }

pub data Entry { record: Record, author_id: Text, made_at: Moment }

// `earlier` has the entries that have since been corrected, oldest first.
pub data Object { current: Entry, earlier: List<Entry> = [] }

pub fn Object.entered_by(self) -> Text { @earlier.first()?.author_id else @current.author_id }

pub data ObjectIndexes { number: store.Index<Text>, ruler: store.Index<Text> }

pub ObjectIndexes is store.Indexes<Text, Object> {
  fn add_keys(edit self, _id: Text, object: Object) {
    // This can't be unique, since earlier releases saved twins. `rules` stops any new ones.
    @number.add(numbers.key(object.current.record.number))
    @ruler.add(object.current.record.date.ruler)
  }
}

pub data Shelf { place: Label }

pub type Shelves = store.Table<Text, Private<Shelf>>

pub type State {
  // By user id. Show these to others, and not email addresses.
  pub names: store.Table<Text, Name> = store.Table(),
  pub rulers: store.Table<Text, Ruler, store.InMemory, RulerIndexes> = store.Table(),  // by name

  // By id, which puts them in the order that they were entered.
  pub chronologies: store.Table<Text, Chronology, store.InMemory, ChronologyIndexes> =
    store.Table(),

  // By the chronology's id, and then the amendment's own.
  pub amendments: store.Table<(Text, Text), Amendment> = store.Table(),
  pub objects: store.Table<Text, Object, store.InMemory, ObjectIndexes> = store.Table(),  // by id

  // By the object's id. This isn't `pub`, since even whether it has a row is a secret.
  shelves: Shelves = store.Table(),
}

pub State is store.Tables

// What's recorded now about an object whose id has just been read from the table.
pub fn State.record(self, id: Str) -> Record {
  require @objects.has(id)

  (@objects.get(id) else panic("it's in the table")).current.record
}

// This is the only way for another module to learn anything of the shelves, and main.stet claims
// that only access.place uses it.
pub fn State.shelf(self, object_id: Str) -> Private<Shelf>? { @shelves.get(object_id) }

pub fn State.set_place(edit self, object_id: Str, place: Label) {
  @shelves.put(object_id, Private("catalogers", Shelf { place }))
}

pub fn State.forget_place(edit self, object_id: Str) { @shelves.remove(object_id) }

pub const database = saved_state.Database<State>.new()

// Users sign in with an email address that they've shown is theirs. Their session is in a cookie.
pub const store_options: saved_state.Options = saved_state.Options {
  members: members.Options {
    token_transport: :cookie,
    names: :confirmed_emails,
    top_role: Role.admin.rank(),  // so that an admin who leaves can be removed by another
  },

  // An import is one change, which writes the whole history of each object that it corrects.
  max_change_bytes: 512 << 20,
}

pub State is saved_state.Stored {
  keeps_members = true
  keeps_jobs = true
  staff_role = Role.admin.rank()  // Only admins may call an export that takes `Staff`.

  // This runs after every change, whichever mutation or job made it. If a rule is broken, nothing
  // is saved. Each `proved require` has `stet prove` show that no mutation can break that rule.
  fn rules(before: State, after: State, edit tx: saved_state.Tx) {
    // A new table won't compile until it's listed here, as a reminder to give it a rule.
    State { names: _, rulers: _, chronologies: _, amendments: _, objects: _, shelves: _ } = after

    tx.guard_rule(
      "only an admin can set someone else's name",
      rules.only_admins_name_others(before, after, tx),
    )

    kept_rulers = tx.keeps_rule(
      "a reader can't change the list of rulers",
      rules.readers_leave_rulers(before, after, tx),
    )
    proved require kept_rulers

    kept_ruler_names =
      tx.keeps_rule("a ruler is never renamed", rules.rulers_keep_their_names(before, after))
    proved require kept_ruler_names

    tx.guard_rule(
      "nobody gives a ruler a name or a spelling that's blank, or that another has",
      rules.new_spellings_are_free(before, after),
    )

    tx.guard_rule(
      "nobody gives a chronology a name that's blank, or that another has",
      rules.new_chronology_names_are_free(before, after),
    )

    kept_chronologies = tx.keeps_rule(
      "only someone who maintains a chronology can edit or delete it",
      rules.only_maintainers_edit(before, after, tx),
    )
    proved require kept_chronologies

    kept_history = tx.keeps_rule(
      "every change to a chronology is in its history",
      rules.amendments_are_recorded(before, after, tx),
    )
    proved require kept_history

    kept_records = tx.keeps_rule(
      "editing a chronology never changes what a cataloger recorded",
      rules.chronologies_leave_objects(before, after),
    )
    proved require kept_records

    kept_objects = tx.keeps_rule(
      "only catalogers change objects, and a correction keeps what was there",
      rules.only_catalogers_record(before, after, tx),
    )
    proved require kept_objects

    kept_numbers = tx.keeps_rule(
      "nobody gives an object a number that's blank, or that another has",
      rules.new_numbers_are_free(before, after),
    )
    proved require kept_numbers

    kept_shelves = tx.keeps_rule(
      "only catalogers say where an object is kept",
      rules.only_catalogers_shelve(before.shelves, after.shelves, tx),
    )
    proved require kept_shelves
  }

  // This is true of all the rows, so a new release also tests it on those that it starts with.
  fn invariants(before: State, after: State, edit checks: saved_state.Checks) {
    checks.guard_rule("every ruler that's named is listed", rules.rulers_are_listed(before, after))

    kept_named = checks.keeps_rule(
      "a ruler isn't removed while an object or a chronology names them",
      rules.named_rulers_stay(before, after),
    )
    proved require kept_named
  }
}
