// The storerooms that scenes start from.
import server/scenarios { TestClient }
import ../../share/record { Record }
import ../objects
import ../rulers { RulerDetails }
import ../samples
import ./cataloging { move, stela }
import ./research { add_chronology, add_rulers }
import ./users { invited, signed_in }

// Returns the admin.
pub fn with_samples() -> TestClient {
  admin = signed_in("admin")
  admin.send(Server.samples.load())
  admin
}

// Returns the researcher Hana, and the id of her chronology.
pub fn hanas_chronology() -> (TestClient, Text) {
  hana = invited("hana", :researcher)
  add_rulers(hana, ["Ay", "Horemheb", "Seti I"])
  id = add_chronology(hana, "High", [("Horemheb", 1335, 27), ("Ay", 1339, 4)])
  (hana, id)
}

// Two chronologies that give Horemheb and Ramesses I different lengths. Returns the admin, who
// maintains both, and the ids of High and Low.
pub fn high_and_low() -> (TestClient, Text, Text) {
  admin = signed_in("admin")
  add_rulers(admin, ["Horemheb", "Ramesses I", "أحمس"])
  high = add_chronology(admin, "High", [
    ("Horemheb", 1323, 28), ("Ramesses I", 1295, 2), ("أحمس", 1550, 26),
  ])
  low = add_chronology(admin, "Low", [("Horemheb", 1306, 14), ("Ramesses I", 1292, 1)])
  (admin, high, low)
}

pub const je_1 = Record { ..stela("JE 1", "Horemheb", 3), findspot: "Karnak", note: "Chipped" }

// Returns the cataloger who imports, the one who entered JE 1, and its id.
pub fn one_object() -> (TestClient, TestClient, Text) {
  (admin, adel) = (signed_in("admin"), invited("adel", :cataloger))
  admin.send(Server.rulers.add("Horemheb", RulerDetails { spellings: ["Haremhab"] }))
  add_rulers(admin, ["Seti I"])
  _ = add_chronology(admin, "High", [("Horemheb", 1323, 28), ("Seti I", 1294, 15)])
  _ = add_chronology(admin, "Low", [("Horemheb", 1306, 14), ("Seti I", 1290, 11)])
  id = adel.send(Server.objects.add(je_1))
  move(adel, id, "Shelf 4")
  (invited("mona", :cataloger), adel, id)
}

// Returns the cataloger who downloads, the one who entered JE 1, JE 2 and JE 3, and their ids.
pub fn three_objects() -> (TestClient, TestClient, List<Text>) {
  (mona, adel, first) = one_object()

  // JE 3 comes before JE 2, so that the rows aren't in the order that they were saved.
  third = adel.send(Server.objects.add(Record { ..stela("JE 3", "Seti I", none), title: "Ring" }))
  second =
    adel.send(Server.objects.add(Record { ..stela("JE 2", "Horemheb", 27), title: "Graffito" }))
  move(adel, second, "رف ٩")
  (mona, adel, [first, second, third])
}

// A reader's download of `three_objects`. It's also what everyone's was before it had places.
pub const without_places = """
  Number,Description,Ruler,Year of the reign,Wording,Findspot,Note,High,High: years beyond the reign,Low,Low: years beyond the reign
  JE 1,Stela,Horemheb,3,,Karnak,Chipped,1321 BCE,,1304 BCE,
  JE 2,Graffito,Horemheb,27,,,,1297 BCE,,1280 BCE,13
  JE 3,Ring,Seti I,,,,,1294–1280 BCE,,1290–1280 BCE,
  """

// ## Data folders, for `play`

// A release that allowed twins saved this data folder, with the `old_records` of objects.tests.
pub const old_storeroom = embed "../../test/old_storeroom/"

// An earlier release saved this data folder. Its made-up data has a row in every table.
pub const corrected_storeroom = embed "../../test/corrected_storeroom/"

// A release that counted invisible characters and Arabic commas in a name saved this data folder.
// Its data is made up, and a test in state.tests lists it.
pub const look_alike_storeroom = embed "../../test/look_alike_storeroom/"
