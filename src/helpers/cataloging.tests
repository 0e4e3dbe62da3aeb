// Finding, correcting, moving and deleting objects.
import calls { Edit, Seen }
import extra/data_table { Query }
import server/scenarios { TestClient }
import ../../share/dating { InscribedDate, RegnalYear }
import ../../share/record { InventoryNumber, Record }
import ../../share/texts { Label, Name }
import ../catalog { CatalogRow }
import ../objects
import ../shelves

pub fn stela(number: InventoryNumber, ruler: Name, year: RegnalYear?) -> Record {
  Record { number, title: "Stela", date: InscribedDate { ruler, year } }
}

// Returns the catalog's rows from all of its pages, in the order of their numbers.
pub fn catalog_rows(client: TestClient, search: Str = "") -> List<CatalogRow> {
  var rows = List<CatalogRow>(), page = 1
  loop {
    found = client.send(Server.catalog.page(Query { search, page, page_size: 100 })).found
    rows.extend(found.rows)
    if rows.size >= found.total { return rows }
    page += 1
  }
}

// Returns every object's id, in the order that they were entered.
pub fn all_ids(client: TestClient) -> List<Text> { catalog_rows(client).map(it => it.id).sorted() }

pub fn all_numbers(client: TestClient) -> List<Text> { catalog_rows(client).map(it => it.number) }

// The number has to be written just as it's saved.
pub fn object_id(client: TestClient, number: Str) -> Text {
  [row] = catalog_rows(client, search: number).filter(it => it.number == number)
    else panic("no one object has that number")
  copy row.id
}

pub fn years(client: TestClient, id: Str) -> List<Text> {
  client.send(Server.objects.get(id)).readings.map(it => it.dating?.span.text() else "none")
}

// `change` is given the record as it is now. Returns it as it was saved.
pub fn correct(client: TestClient, id: Str, change: fn(Record) -> Record) -> Record {
  was = client.send(Server.objects.get(id)).current.record
  client.send(Server.objects.correct(id, Edit.of(was, change(was))))
}

pub fn move(client: TestClient, id: Str, place: Label) {
  was = client.send(Server.shelves.of(id)) else panic("only a cataloger moves objects")
  _ = client.send(Server.shelves.set(id, Edit.of(was, place)))
}

pub fn delete(client: TestClient, id: Str) {
  client.send(Server.objects.delete(Seen.of(client.send(Server.objects.get(id)).edition)))
}
