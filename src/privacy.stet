// Proves that a reader or a researcher learns nothing of where objects are kept, or of whether that
// has been noted. Nothing calls this code. The claims in main.stet cover the calls that it leaves
// out.
import calls { Edit, Seen }
import extra/data_table { Query }
import server/backend { User }
import ../share/calendar { Era }
import ../share/dating { InscribedDate, YearNumber }
import ../share/roles
import ../share/texts { Label }
import ./account
import ./catalog
import ./chronologies
import ./comparisons
import ./importing
import ./objects { ObjectEdition }
import ./pasting { PastedText }
import ./readings
import ./reigns
import ./rulers
import ./samples
import ./shelves
import ./spreadsheet
import ./state { State }
import ./timeline

// Every query that takes the State, the download, an import's preview, and the two mutations that
// touch the shelves themselves. Add a case for each new one.
pub type Call =
  | place(id: Text)
  | object(id: Text)
  | catalog_page(query: Query)
  | download
  | comparison(a: Text?, b: Text?)
  | disputes(id: Text)
  | picked(id: Text?)
  | suggestions(typed: Text)
  | all_rulers
  | object_counts
  | all_chronologies
  | chronology(id: Text)
  | history(id: Text, line_id: Text)
  | all_reigns(id: Text)
  | paste(id: Text, text: PastedText)
  | conversion(typed: InscribedDate?)
  | thrones(year: YearNumber?, era: Era)
  | dynasty(name: Text)
  | me
  | samples_offer
  | import_preview(bytes: List<u8>)
  | set_place(id: Text, change: Edit<Label>)
  | delete_object(seen: Seen<ObjectEdition>)

// Noting, changing or forgetting a place makes no difference to a reply or a refusal.
pub fn a_place_changes_no_reply(
  before: State,
  user: User,
  call: Call,
  object_id: Text,
  other_place: Label?,
) -> ProofOnly<Bool> fails nothing {
  claim result

  if roles.with_rank(user.role) is :cataloger | :admin { return proof_only(true) }
  after = with_place(copy before, object_id, other_place)
  match call {
    :place(id) => agree(before, after, db => shelves.of(user, db, id))
    :object(id) => agree(before, after, db => objects.get(user, db, id))
    :catalog_page(query) => agree(before, after, db => catalog.page(user, db, query))
    :download => agree(before, after, db => spreadsheet.sheet_of(db, user))
    :comparison(a, b) => agree(before, after, db => comparisons.compare(user, db, a, b))
    :disputes(id) => agree(before, after, db => comparisons.disputes(user, db, id))
    :picked(id) => agree(before, after, db => comparisons.picked(user, db, id))
    :suggestions(typed) => agree(before, after, db => comparisons.suggest(user, db, typed))
    :all_rulers => agree(before, after, db => rulers.list(user, db))
    :object_counts => agree(before, after, db => rulers.object_counts(user, db))
    :all_chronologies => agree(before, after, db => chronologies.list(user, db))
    :chronology(id) => agree(before, after, db => chronologies.get(user, db, id))
    :history(id, line_id) =>
      agree(before, after, db => chronologies.history_before(user, db, id, line_id))
    :all_reigns(id) => agree(before, after, db => reigns.list(user, db, id))
    :paste(id, text) => agree(before, after, db => pasting.preview(user, db, id, text))
    :conversion(typed) => agree(before, after, db => readings.preview(user, db, typed))
    :thrones(year, era) => agree(before, after, db => readings.whose_reign(user, db, year, era))
    :dynasty(name) => agree(before, after, db => timeline.of(user, db, name))
    :me => agree(before, after, db => account.me(user, db))
    :samples_offer => agree(before, after, db => samples.is_offered(user, db))
    :import_preview(bytes) => agree(before, after, db => importing.preview_of_file(user, db, bytes))
    :set_place(id, change) => agree(before, after, db => {
      var draft = copy db

      // allow(lost-edit): only the reply matters
      shelves.set(user, edit draft, id, change)
    })
    :delete_object(seen) => agree(before, after, db => {
      var draft = copy db

      // allow(lost-edit): only the reply matters
      objects.delete(user, edit draft, seen)
    })
  }
}

fn with_place(take db: State, object_id: Str, place: Label?) -> State {
  if place is some(noted) { db.set_place(object_id, noted) } else { db.forget_place(object_id) }
  db
}

fn agree<T: Owned, E>(one: State, other: State, reply: fn(State) -> T fails E) -> ProofOnly<Bool> {
  (first, second) = (outcome(() => reply(one)), outcome(() => reply(other)))
  proof_only(identical(first, second))
}

type Outcome<T, E> = replied(T) | refused(E)

fn outcome<T: Owned, E>(reply: fn() -> T fails E) -> Outcome<T, E> {
  :replied(reply() catch refusal { return :refused(refusal) })
}
