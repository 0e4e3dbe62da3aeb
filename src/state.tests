import extra/data_table { Query }
import server/scenarios
import ../share/dating { InscribedDate }
import ./account { signed_in }
import ./catalog
import ./chronologies
import ./main { play }
import ./objects
import ./readings
import ./shelves

// Only this module can build a State, since its shelves are private.
pub fn empty_state() -> State { State {} }

// An earlier release saved this data folder. Its made-up data has a row in every table.
const corrected_storeroom = embed "../test/corrected_storeroom/"

test "an earlier release's records open with their history, places and spellings" with scenarios {
  play(data: corrected_storeroom, () => {
    admin = signed_in("admin")
    id = copy admin.send(Server.catalog.page(Query { search: "je12" })).found.rows[0].id
    entered = Record {
      number: "JE ١٢",
      title: "لوحة",
      date: InscribedDate { ruler: "Ay", year: 3 },
      wording: "Year 3, Akhet 1",
      findspot: "Akhmim",
      note: "Worn.",
    }

    page = admin.send(Server.objects.get(id))
    expect page.earlier.map(it => it.record) == [entered]
    expect page.current.record == Record { ..entered, date: InscribedDate { ruler: "Ay", year: 7 } }
    expect page.readings.map(it => it.dating?.span.text() else "") == ["1333 BCE"]
    expect admin.send(Server.shelves.of(id)) == "Bay 4"
    expect admin.send(Server.chronologies.get(page.readings[0].chronology_id)).history.size == 2
    for ruler in ["AY", "eje", "آي"] {
      expect admin.send(Server.readings.preview(InscribedDate { ruler }))?.date.ruler == "Ay"
    }
  })
}
