import calls { Edit }
import test_tabs { css }
import server/scenarios
import ./main { play }
import ./objects
import ./reigns
import ./rulers
import ./helpers/cataloging { stela }
import ./helpers/research { add_rulers }
import ./helpers/storerooms { hanas_chronology, high_and_low }
import ./helpers/users { invited }

with scenarios

const pasted = "horemheb\t1335\t27\nAy\t1339 BC\t5\n\nTiberius\tAD 14\t24\tRoman\n"

test "a researcher sees what each pasted line would do, and then saves them all" with test_tabs {
  play(() => {
    (hana, id) = hanas_chronology()
    tab = hana.open_tab("/chronologies/{id}")
    tab.click("Paste reigns")
    tab.type("Reigns to paste", "Teti, 0, 12\nSeti I, 1290, 12\nseti i, 1291, 12")
    expect tab.texts(css(".plan .danger")) == [
      "Line 1: Write the year as in 1290 BCE or 14 CE. There is no year 0.",
      "Line 3: Seti I is on an earlier line too.",
    ]
    expect not tab.is_visible("Save 1 reign")

    tab.type("Reigns to paste", pasted)
    expect tab.texts(css(".plan li")) == [
      "Ay, 1339–1335 BCE Replaces 1339–1336 BCE",
      "Tiberius, 14–37 CE New to the list of rulers",
      "1 reign is already the same.",
    ]

    tab.click("Save 2 reigns")
    expect tab.count(css("dialog")) == 0
    expect tab.texts(css("tbody tr")) == [
      "Ay 1339 BCE 1335 BCE 5 years",
      "Horemheb 1335 BCE 1309 BCE 27 years",
      "Tiberius 14 CE 37 CE 24 years",
    ]
    expect tab.texts(css(".history p"))[0]
      == "Pasted 2 reigns. Changed Ay from 1339–1336 BCE to 1339–1335 BCE"
    expect hana.send(Server.rulers.list())[3].details.dynasty == "Roman"
  })
}

test "a pasted reign that only starts in another year is saved" with test_tabs {
  play(() => {
    (admin, high, _) = high_and_low()
    id = admin.send(Server.objects.add(stela("H27", "Horemheb", 27)))
    tab = admin.open_tab("/chronologies/{high}")
    tab.click("Paste reigns")
    tab.type("Reigns to paste", "Horemheb, 1319, 28")
    tab.click("Save 1 reign")
    expect tab.texts(css("tbody tr"))[1] == "Horemheb 1319 BCE 1292 BCE 28 years"
    tab.visit("/objects/{id}")
    expect tab.texts(css(".year"))[0] == "1293 BCE"
  })
}

test "nothing is pasted with a mistake, over a newer edit, or by another researcher" {
  play(() => {
    (hana, id) = hanas_chronology()
    faulty: PastedText = "{pasted}Teti, 2300"
    seen_faulty = Seen.of(hana.send(Server.pasting.preview(id, faulty)))
    expect hana.send(Server.pasting.save(id, faulty, seen_faulty)) fails e
      and e.message == "Line 5: Give a ruler, a starting year and a length."

    saving = Server.pasting.save(id, pasted, Seen.of(hana.send(Server.pasting.preview(id, pasted))))
    expect invited("omar", :researcher).send(saving) fails e and e.kind is :forbidden
    longer = Edit.of(Reign { start: 1339, length: 4 }, Reign { start: 1339, length: 9 })
    _ = hana.send(Server.reigns.update(id, "Ay", longer))
    expect hana.send(saving) fails e and e.code == "changed_elsewhere"
    expect hana.send(Server.rulers.list()).size == 3 and hana.send(Server.reigns.list(id)).size == 2
  })
}

test "a name with an Arabic comma is pasted from a spreadsheet as the ruler who's listed" {
  play(() => {
    (hana, id) = hanas_chronology()
    add_rulers(hana, ["بطليموس الأول، سوتير"])
    plan = hana.send(Server.pasting.preview(id, "بطليموس الأول، سوتير\t305\t23"))
    expect plan.changes.map(it => (it.ruler, it.is_new_ruler)) == [("بطليموس الأول، سوتير", false)]
  })
}

test "a year with a comma in it isn't taken for a year and a length" {
  play(() => {
    (hana, id) = hanas_chronology()
    plan = hana.send(Server.pasting.preview(id, "Seti I, 1,290, 12"))
    expect plan.changes.is_empty()
    expect plan.mistakes.map(it => it.reason) == ["Write the year with no comma, as in 1290 BCE."]
  })
}
