import calls { Edit }
import test_tabs { BrowserTab, css, wait }
import server/scenarios { TestClient }
import ../share/dating { Reign }
import ../share/record { InventoryNumber }
import ./main { play }
import ./objects
import ./reigns
import ./helpers/cataloging { object_id, stela }
import ./helpers/research { add_chronology, add_rulers }
import ./helpers/storerooms { hanas_chronology, high_and_low, with_samples }
import ./helpers/users { invited, signed_in }

with scenarios

fn comparing(client: TestClient, first: Int, second: Int) -> BrowserTab {
  client.open_tab(
    "/compare?first={object_id(client, "Sample {first}")}&second={object_id(client, "Sample {second}")}"
  )
}

fn verdict_on(tab: BrowserTab) -> List<Text> { tab.texts(css(".verdict h2, .verdict p")) }

test "a reader picks two objects whose order depends on a coregency" with test_tabs {
  play(() => {
    _ = with_samples()
    tab = invited("rana").open_tab("/compare")
    tab.type("Object A", "sample 3")
    tab.press("enter")
    tab.type("Object B", "amenhotep iv fragment")
    tab.press("enter")
    expect verdict_on(tab) == [
      "It depends on the chronology",
      "Under Sample Middle and Sample Low, Sample 3 is earlier than Sample 4.",
      "Under Sample High, Sample 4 is earlier than Sample 3.",
    ]
    expect tab.texts(css(".finding"))
      == ["B first, by 6 years", "A first, by 6 years", "A first, by 5 years"]
    expect tab.texts(css(".lane-year"))
      == ["1350 BCE", "1356 BCE", "1354 BCE", "1348 BCE", "1340 BCE", "1335 BCE"]

    tab.click("Change object B")
    tab.type("Object B", "sample 3")
    tab.press("enter")
    expect tab.is_visible("That's the same object twice. Pick a different one.")
  })
}

test "the picker offers a whole number's object first, however it's typed" with test_tabs {
  play(() => {
    (_, mona) = (hanas_chronology(), invited("mona", :cataloger))
    _ = mona.send(Server.objects.add(stela("JE 62028", "Ay", 1)))
    _ = mona.send(Server.objects.add(Record { ..stela("CG 1", "Ay", 2), note: "Joins JE62028." }))
    tab = mona.open_tab("/compare")
    tab.type("Object A", each("JE62028", "je٦٢٠٢٨\u{200f}"))
    expect tab.count(css("[role=option]")) == 2
    tab.press("enter")
    expect tab.texts(css(".picker a")) == ["JE 62028, Stela"]
  })
}

test "1 BCE is one year before 1 CE, and a silent chronology is named" with test_tabs {
  play(() => {
    tab = comparing(with_samples(), 13, 12)
    expect verdict_on(tab) == [
      "Agreed: Sample 12 is earlier than Sample 13",
      "Under Sample High and Sample Middle, Sample 12 is earlier than Sample 13.",
      "Sample Low doesn't date both.",
    ]
    expect tab.texts(css(".finding")) == ["B first, by 1 year", "B first, by 1 year", "No answer"]
  })
}

test "an order that rests on a flagged year says so" with test_tabs {
  play(() => {
    admin = with_samples()
    tab = comparing(admin, 6, 7)
    expect verdict_on(tab) == [
      "Agreed: Sample 6 is earlier than Sample 7",
      "Under Sample High, Sample Middle and Sample Low, Sample 6 is earlier than Sample 7.",
      "This rests on a year beyond its reign's length, which is counted as it's inscribed.",
    ]
    expect tab.texts(css(".finding"))[0] == "A first, by at least 29 years"
    expect tab.texts(css(".ink-3 .badge")) == ["12 years beyond the reign"]
    expect verdict_on(comparing(admin, 7, 6)) == verdict_on(tab)
  })
}

test "an open comparison follows what the researchers do" with test_tabs {
  play(() => {
    ((hana, _), mona) = (hanas_chronology(), invited("mona", :cataloger))
    ay = mona.send(Server.objects.add(stela("A1", "Ay", 4)))
    seti = mona.send(Server.objects.add(stela("A2", "Seti I", 1)))
    tab = mona.open_tab("/compare?first={ay}&second={seti}")
    expect verdict_on(tab) == ["No chronology dates both", "High doesn't date both."]

    _ = add_chronology(hana, "Low", [("Ay", 1310, 5), ("Seti I", 1290, 11)])
    wait(15s)
    expect verdict_on(tab)[0] == "Only one chronology dates both"

    odd = add_chronology(hana, "Odd", [("Ay", 1310, 5), ("Seti I", 1306, 11)])
    wait(15s)
    expect verdict_on(tab)[0] == "Agreed: A1 is earlier than A2"

    tie = Edit.of(Reign { start: 1306, length: 11 }, Reign { start: 1307, length: 11 })
    _ = hana.send(Server.reigns.update(odd, "Seti I", tie))
    wait(15s)
    expect verdict_on(tab) == [
      "It depends on the chronology",
      "Under Low, A1 is earlier than A2.",
      "Under Odd, they're from the same year.",
      "High doesn't date both.",
    ]
    expect tab.texts(css(".finding")) == ["No answer", "A first, by 17 years", "The same year"]
  })
}

test "an object with no year isn't put in order with another from its reign" with test_tabs {
  play(() => {
    admin = with_samples()
    id = admin.send(Server.objects.add(stela("A1", "Tutankhamun", 4)))
    tab = admin.open_tab("/compare?first={id}&second={object_id(admin, "Sample 6")}")
    expect verdict_on(tab)[0] == "No chronology can put them in order"
    expect tab.texts(css(".finding")).all(it => it == "Could be either")
  })
}

test "an object with no year isn't put before a flagged year of the same ruler" with test_tabs {
  play(() => {
    (admin, _, _) = high_and_low()
    ring = admin.send(Server.objects.add(stela("Ring", "Horemheb", none)))
    h27 = admin.send(Server.objects.add(stela("H27", "Horemheb", 27)))
    h40 = admin.send(Server.objects.add(stela("H40", "Horemheb", 40)))
    tab = admin.open_tab("/")
    for (first, second) in [(ring, h40), (h40, ring), (ring, h27), (h27, ring)] {
      tab.visit("/compare?first={first}&second={second}")
      expect verdict_on(tab)[..2] == [
        "No chronology can put them in order",
        "Under High and Low, either could be earlier, since a year is missing.",
      ]
      expect tab.texts(css(".finding")) == ["Could be either", "Could be either"]
    }

    tab.visit("/objects/{ring}")
    expect tab.is_visible("Ring") and tab.count(css(".disputes")) == 0
    tab.visit("/objects/{h40}")
    expect tab.texts(css(".year")) == ["1284 BCE", "1267 BCE"]
    expect tab.texts(css(".chart .badge"))
      == ["12 years beyond the reign", "26 years beyond the reign"]
  })
}

test "a flagged year leaves open only its order with its own ruler's undated objects"
    with test_tabs {
  play(() => {
    (admin, _, _) = high_and_low()
    ring = admin.send(Server.objects.add(stela("Ring", "Horemheb", none)))
    h27 = admin.send(Server.objects.add(stela("H27", "Horemheb", 27)))
    h40 = admin.send(Server.objects.add(stela("H40", "Horemheb", 40)))
    r = admin.send(Server.objects.add(stela("R", "Ramesses I", none)))
    r1 = admin.send(Server.objects.add(stela("R1", "Ramesses I", 1)))
    r2 = admin.send(Server.objects.add(stela("R2", "Ramesses I", 2)))
    tab = admin.open_tab("/compare?first={r}&second={r2}")
    expect tab.texts(css(".finding")) == ["Could be either", "Could be either"]
    tab.visit("/compare?first={r}&second={r1}")
    expect tab.texts(css(".finding")) == ["Could be either", "The same year"]
    tab.visit("/compare?first={ring}&second={r1}")
    expect verdict_on(tab)[0] == "Agreed: Ring is earlier than R1"
    tab.visit("/compare?first={r}&second={h40}")
    expect verdict_on(tab) == [
      "Agreed: R is earlier than H40",
      "Under High and Low, R is earlier than H40.",
      "This rests on a year beyond its reign's length, which is counted as it's inscribed.",
    ]
    tab.visit("/compare?first={h27}&second={r1}")
    expect verdict_on(tab)[0] == "It depends on the chronology"
  })
}

test "an object's screen lists those whose order with it is disputed" with test_tabs {
  play(() => {
    admin = with_samples()
    add_rulers(admin, ["Teti"])
    _ = admin.send(Server.objects.add(stela("Undated", "Teti", 1)))
    tab = admin.open_tab("/objects/{object_id(admin, "Sample 10")}")
    expect tab.texts(css(".disputes a")) == ["Sample 11, Block statue of a priest"]
    tab.click("Sample 11, Block statue of a priest")
    expect verdict_on(tab)[1] == "Under Sample Low, Sample 10 is earlier than Sample 11."
    tab.visit("/objects/{object_id(admin, "Sample 1")}")
    expect tab.count(css(".disputes")) == 0
  })
}

// Low gives Ramesses I one year. High gives him two, of which the second is Seti I's first. Returns
// a cataloger.
fn short_reign() -> TestClient {
  hana = invited("hana", :researcher)
  add_rulers(hana, ["Ramesses I", "Seti I"])
  _ = add_chronology(hana, "High", [("Ramesses I", 1295, 2), ("Seti I", 1294, 16)])
  _ = add_chronology(hana, "Low", [("Ramesses I", 1292, 1), ("Seti I", 1290, 12)])
  invited("mona", :cataloger)
}

test "an object isn't in dispute with itself" with test_tabs {
  play(() => {
    mona = short_reign()
    ring = mona.send(Server.objects.add(stela("R1", "Ramesses I", none)))
    tab = mona.open_tab("/objects/{ring}")
    expect tab.is_visible("R1") and tab.count(css(".disputes")) == 0
    expect mona.send(Server.comparisons.disputes(ring)).total == 0
  })
}

test "there's only a dispute where some chronology puts an object first" with test_tabs {
  play(() => {
    mona = short_reign()
    r1 = mona.send(Server.objects.add(stela("R1", "Ramesses I", none)))
    r2 = mona.send(Server.objects.add(stela("R2", "Ramesses I", none)))
    r3 = mona.send(Server.objects.add(stela("R3", "Ramesses I", 1)))
    tab = mona.open_tab("/")
    for other in [r2, r3] {
      tab.visit("/compare?first={r1}&second={other}")
      expect verdict_on(tab) == [
        "No chronology can put them in order",
        "Under Low, they're from the same year.",
        "Under High, either could be earlier, since a year is missing.",
      ]
      expect tab.texts(css(".finding")) == ["Could be either", "The same year"]
      expect tab.count(css(".verdict.open")) == 1
    }

    expect [r1, r2, r3].all(id => mona.send(Server.comparisons.disputes(id)).total == 0)

    s1 = mona.send(Server.objects.add(stela("S1", "Seti I", 1)))
    tab.visit("/compare?first={r1}&second={s1}")
    expect verdict_on(tab) == [
      "It depends on the chronology",
      "Under Low, R1 is earlier than S1.",
      "Under High, either could be earlier, since a year is missing.",
    ]
    expect tab.texts(css(".lane-year")) == ["1295–1294 BCE", "1294 BCE", "1292 BCE", "1290 BCE"]
    tab.visit("/objects/{r1}")
    expect tab.texts(css(".disputes a")) == ["S1, Stela"]
    expect tab.is_visible("The chronologies disagree about its order with 1 object.")
  })
}

test "an object's disputes are all counted, and the first twenty are listed" with test_tabs {
  play(() => {
    mona = short_reign()
    ring = mona.send(Server.objects.add(stela("R1", "Ramesses I", none)))
    _ = mona.send(Server.objects.add(stela("Late", "Seti I", 9)))
    ids = List.filled_by(21, i => {
      number = InventoryNumber.of("S{i}") else panic("it's short")
      mona.send(Server.objects.add(stela(number, "Seti I", 1)))
    })

    found = mona.send(Server.comparisons.disputes(ring))
    expect found.total == 21 and found.some_of_them.map(it => it.id) == ids[..20]
    tab = mona.open_tab("/objects/{ring}")
    expect tab.count(css(".disputes a")) == 20
    expect tab.has_text(css("main"), "with 21 objects. These were the first to be entered.")
  })
}

// U+2068 and U+2069 keep the text between them from being reordered with what's around it.
test "an Arabic chronology's name doesn't change places with an object's number" with test_tabs {
  play(() => {
    admin = signed_in("admin")
    add_rulers(admin, ["Ay"])
    _ = add_chronology(admin, "العالي", [("Ay", 1339, 4)])
    a = admin.send(Server.objects.add(stela("62028", "Ay", 1)))
    b = admin.send(Server.objects.add(stela("62029", "Ay", 2)))
    expect verdict_on(admin.open_tab("/compare?first={a}&second={b}"))[1]
      == "Under \u{2068}العالي\u{2069}, 62028 is earlier than 62029."
  })
}
