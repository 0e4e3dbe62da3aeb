// The storerooms that scenes start from.
import server/scenarios { TestClient }
import ../samples
import ./research { add_chronology, add_rulers }
import ./users { invited, signed_in }

// Returns the admin.
pub fn with_samples() -> TestClient {
  admin = signed_in("admin")
  admin.send(Server.samples.load())
  admin
}

// Returns the researcher Hana, and the id of her chronology.
pub fn hanas_chronology() -> (TestClient, Text) {
  hana = invited("hana", :researcher)
  add_rulers(hana, ["Ay", "Horemheb", "Seti I"])
  id = add_chronology(hana, "High", [("Horemheb", 1335, 27), ("Ay", 1339, 4)])
  (hana, id)
}

// Two chronologies that give Horemheb and Ramesses I different lengths. Returns the admin, who
// maintains both, and the ids of High and Low.
pub fn high_and_low() -> (TestClient, Text, Text) {
  admin = signed_in("admin")
  add_rulers(admin, ["Horemheb", "Ramesses I", "أحمس"])
  high = add_chronology(admin, "High", [
    ("Horemheb", 1323, 28), ("Ramesses I", 1295, 2), ("أحمس", 1550, 26),
  ])
  low = add_chronology(admin, "Low", [("Horemheb", 1306, 14), ("Ramesses I", 1292, 1)])
  (admin, high, low)
}

// ## Data folders, for `play`

// A release that allowed twins saved this data folder, with the `old_records` of objects.tests.
pub const old_storeroom = embed "../../test/old_storeroom/"

// An earlier release saved this data folder. Its made-up data has a row in every table.
pub const corrected_storeroom = embed "../../test/corrected_storeroom/"

// A release that counted invisible characters and Arabic commas in a name saved this data folder.
// Its data is made up, and a test in state.tests lists it.
pub const look_alike_storeroom = embed "../../test/look_alike_storeroom/"
