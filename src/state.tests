import calls { Edit, Seen }
import test_tabs
import server/scenarios { TestClient }
import ../share/dating { InscribedDate }
import ./chronologies { Source }
import ./main { play }
import ./objects
import ./pasting
import ./readings
import ./reigns
import ./rulers { RulerDetails }
import ./shelves
import ./helpers/cataloging { catalog_rows, correct, object_id, stela }
import ./helpers/research { paste }
import ./helpers/storerooms { corrected_storeroom, look_alike_storeroom }
import ./helpers/users { signed_in }

// Only this module can build a State, since its shelves are private.
pub fn empty_state() -> State { State {} }

test "an earlier release's records open with their history, places and spellings" with scenarios {
  play(data: corrected_storeroom, () => {
    admin = signed_in("admin")
    id = copy catalog_rows(admin, search: "je12")[0].id
    entered = Record {
      number: "JE ١٢",
      title: "لوحة",
      date: InscribedDate { ruler: "Ay", year: 3 },
      wording: "Year 3, Akhet 1",
      findspot: "Akhmim",
      note: "Worn.",
    }

    page = admin.send(Server.objects.get(id))
    expect page.earlier.map(it => it.record) == [entered]
    expect page.current.record == Record { ..entered, date: InscribedDate { ruler: "Ay", year: 7 } }
    expect page.readings.map(it => it.dating?.span.text() else "") == ["1333 BCE"]
    expect admin.send(Server.shelves.of(id)) == "Bay 4"
    expect admin.send(Server.chronologies.get(page.readings[0].chronology_id)).history.size == 2
    for ruler in ["AY", "eje", "آي"] {
      expect admin.send(Server.readings.preview(InscribedDate { ruler }))?.date.ruler == "Ay"
    }
  })
}

// ## Names that look alike

const ahmose = "أحمس"
const second_ahmose = "أحمس\u{200f}"

test "a storeroom that has look-alike names opens as it was" with scenarios {
  play(data: look_alike_storeroom, () => {
    admin = signed_in("admin")
    expect admin.send(Server.rulers.list()).map(it => ([it.name] + it.details.spellings).join("|"))
      == [
        "Horemheb|Haremhab|Haremhab\u{200f}|\u{200e}|Armais",
        "Ptolemy I, Soter",
        "Ptolemy I، Soter",
        "Ramesses I|Armais\u{200f}",
        ahmose,
        second_ahmose,
        "\u{200f}",
      ]
    expect admin.send(Server.chronologies.list()).map(it => it.source.name)
      == ["High", "Low", "High\u{200f}", "\u{200f}"]

    rows = catalog_rows(admin)
    expect rows.map(it => it.date.ruler) == [ahmose, second_ahmose, "\u{200f}"]
    expect rows.map(row => row.datings.map(it => it?.span.text() else "-").join(" "))
      == ["1548 BCE - - -", "- 1537 BCE - -", "- - - -"]
  })
}

test "each look-alike can be edited, and keeps its objects and its spellings" with scenarios {
  play(data: look_alike_storeroom, () => {
    admin = signed_in("admin")
    for number in ["A1", "A2", "A3"] {
      id = object_id(admin, number)
      ring = Record { ..admin.send(Server.objects.get(id)).current.record, title: "Ring" }
      expect correct(admin, id, _ => ring) == ring
    }

    for ruler in admin.send(Server.rulers.list()) {
      details = RulerDetails { ..ruler.details, dynasty: "Dynasty 18" }
      expect admin.send(Server.rulers.update(ruler.name, Edit.of(ruler.details, details)))
        == details
    }

    for listed in admin.send(Server.chronologies.list()) {
      source = Source { ..listed.source, note: "Looks like another." }
      expect admin.send(Server.chronologies.update(listed.id, Edit.of(listed.source, source)))
        == source
    }

    id = admin.send(Server.objects.add(stela("A4", ahmose, 1)))
    expect admin.send(Server.objects.get(id)).current.record.date.ruler == ahmose
  })
}

test "one paste can give each look-alike a reign of its own" with scenarios {
  play(data: look_alike_storeroom, () => {
    admin = signed_in("admin")
    id = copy admin.send(Server.chronologies.list())[2].id
    text: pasting.PastedText = "{second_ahmose}, 1539, 25\n{ahmose}, 1550, 26\n\u{200f}, 1400, 1"
    paste(admin, id, text)
    expect admin.send(Server.reigns.list(id)).map(it => (it.ruler, it.reign.start))
      == [(ahmose, 1550), (second_ahmose, 1539), ("\u{200f}", 1400)]
  })
}

test "a look-alike can be removed once nothing names it, and the other stays" with scenarios {
  play(data: look_alike_storeroom, () => {
    admin = signed_in("admin")
    (listed, all) = (admin.send(Server.rulers.list()), admin.send(Server.chronologies.list()))
    expect admin.send(Server.rulers.remove(Seen.of(listed[5]))) fails e
      and e.message.ends_with("since the catalog has 1 object of that reign.")

    gone = each(1, 2)
    admin.send(Server.rulers.remove(Seen.of(listed[gone])))
    expect admin.send(Server.rulers.list()) == listed.filter(it => it != listed[gone])
    admin.send(
      Server.chronologies.delete(Seen.of(admin.send(Server.chronologies.get(all[2].id)).edition))
    )
    expect admin.send(Server.chronologies.list()) == all.filter(it => it != all[2])
  })
}

test "of several rulers who match, the one written as typed is meant, or else the first listed"
    with scenarios {
  play(data: look_alike_storeroom, () => {
    admin = signed_in("admin")
    meanings: [(Name, Str?)] = [
      (ahmose, ahmose),
      (second_ahmose, second_ahmose),
      ("أحمس\u{200e}", ahmose),
      ("Ptolemy I، Soter", "Ptolemy I، Soter"),
      ("ptolemy i، soter", "Ptolemy I, Soter"),
      ("Armais\u{200f}", "Horemheb"),  // It's only a spelling of Ramesses I.
      ("\u{200f}", "\u{200f}"),
      ("\u{200e}", none),
    ]

    for (ruler, meant) in meanings {
      expect admin.send(Server.readings.preview(InscribedDate { ruler }))?.date.ruler == meant
    }
  })
}

test "look-alikes that are already there don't let in any more" with scenarios {
  play(data: look_alike_storeroom, () => {
    admin = signed_in("admin")
    expect admin.send(Server.rulers.add("أحمس\u{200e}", RulerDetails {})) fails e
      and e.message == "That ruler is already listed, as أحمس."
    expect admin.send(Server.rulers.add("\u{200e}", RulerDetails {})) fails e
      and e.message == "Enter a name."

    for (name, other) in [(ahmose, second_ahmose), (second_ahmose, ahmose)] {
      change = Edit.of(RulerDetails {}, RulerDetails { spellings: [name] })
      expect admin.send(Server.rulers.update(name, change)) fails e
        and e.message.ends_with("already means {other}.")
    }

    second_high = copy admin.send(Server.chronologies.list())[2]
    renaming = Edit.of(second_high.source, Source { name: each("High", "High\u{200e}") })
    expect admin.send(Server.chronologies.update(second_high.id, renaming)) fails e
      and e.message.starts_with("Another chronology is already called")
    freed = Edit.of(second_high.source, Source { name: "Higher" })
    expect admin.send(Server.chronologies.update(second_high.id, freed)).name == "Higher"
  })
}

test "an object's form keeps the look-alike that it's recorded under" with scenarios, test_tabs {
  play(data: look_alike_storeroom, () => {
    admin = signed_in("admin")
    id = object_id(admin, "A2")
    tab = admin.open_tab("/objects/{id}/correct")
    tab.type("Description", "Ring")
    if each(true, false) {
      tab.type("Ruler", second_ahmose)
      tab.press("down")
      tab.press("enter")
    }

    tab.click("Save")
    expect admin.send(Server.objects.get(id)).current.record
      == Record { ..stela("A2", second_ahmose, 3), title: "Ring" }
  })
}

test "a ruler's dialog leaves their old spellings as they are" with scenarios, test_tabs {
  play(data: look_alike_storeroom, () => {
    admin = signed_in("admin")
    tab = admin.open_tab("/rulers")
    tab.click("Edit Horemheb")
    tab.type("Other spellings", "Djeserkheperure, haremhab,")
    tab.click("Save")
    expect admin.send(Server.rulers.list())[0].details.spellings
      == ["Haremhab", "Haremhab\u{200f}", "\u{200e}", "Armais", "Djeserkheperure"]
  })
}
