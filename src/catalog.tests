import calls { Edit }
import test_tabs { BrowserTab, css, wait }
import server/scenarios { TestClient }
import ./comparisons
import ./main { play }
import ./objects
import ./rulers { RulerDetails }
import ./helpers/cataloging { stela }
import ./helpers/research { add_chronology }
import ./helpers/storerooms { hanas_chronology, with_samples }
import ./helpers/users { invited }

with scenarios

// High has Ay 1339–1336 and Horemheb 1335–1309. Low has only Horemheb, 1306–1293. Returns the
// cataloger.
fn stock_storeroom() -> TestClient {
  ((hana, _), mona) = (hanas_chronology(), invited("mona", :cataloger))
  _ = add_chronology(hana, "Low", [("Horemheb", 1306, 14)])
  _ = mona.send(
    Server.rulers.update("Ay", Edit.of(RulerDetails {}, RulerDetails { spellings: ["Eje"] }))
  )
  for entered in [
    stela("A10", "Horemheb", 3), stela("A2", "Horemheb", 27), stela("A9", "Ay", none),
  ] {
    _ = mona.send(Server.objects.add(entered))
  }

  mona
}

fn numbers(tab: BrowserTab) -> List<Text> { tab.texts(css(".row-link")) }

test "the catalog shows each object's year under every chronology" with test_tabs {
  play(() => {
    tab = invited("rana").open_tab("/")
    expect tab.is_visible("No objects have been entered yet.")
    expect not tab.is_visible("Enter an object")
    _ = stock_storeroom()
    wait(15s)
    expect tab.texts(css("th")) == ["Number", "Object", "Inscribed date", "High", "Low"]
    expect tab.texts(css("tbody tr")) == [
      "A2 Stela Year 27 of Horemheb 1309 BCE 1280 BCE 13 years beyond the reign",
      "A9 Stela Reign of Ay 1339–1336 BCE Not listed",
      "A10 Stela Year 3 of Horemheb 1333 BCE 1304 BCE",
    ]
  })
}

test "the catalog sorts by any chronology, with what that doesn't date at the end" with test_tabs {
  play(() => {
    tab = stock_storeroom().open_tab("/")
    tab.click("High")
    expect numbers(tab) == ["A9", "A10", "A2"]
    tab.click("Low")
    expect numbers(tab) == ["A10", "A2", "A9"]
    tab.click("Low")
    expect numbers(tab) == ["A2", "A10", "A9"]
    tab.visit("/?sort=-date")
    expect numbers(tab) == ["A2", "A10", "A9"]
  })
}

test "the catalog is searched by any spelling, filtered and paged" with test_tabs {
  play(() => {
    tab = stock_storeroom().open_tab("/")
    tab.type("Search", "EJE stela")
    wait(1s)
    expect numbers(tab) == ["A9"]
    tab.visit("/?filter=warning:beyond")
    expect numbers(tab) == ["A2"]
    tab.visit("/?filter=warning:unlisted")
    expect numbers(tab) == ["A9"]
    tab.visit("/?filter=date:Horemheb")
    expect numbers(tab) == ["A2", "A10"]
    tab.visit("/?page_size=2&page=2")
    expect numbers(tab) == ["A10"]
  })
}

test "a search for a whole number finds the object, however it's typed" with test_tabs {
  play(() => {
    mona = stock_storeroom()
    _ = mona.send(Server.objects.add(stela("JE 62028", "Ay", 1)))
    tab = mona.open_tab("/")
    tab.type("Search", each("JE62028", "je٦٢٠٢٨\u{200f}"))
    wait(1s)
    expect numbers(tab) == ["JE 62028"]
    tab.visit("/?search=JE62028&filter=date:Horemheb")
    expect numbers(tab).is_empty()
  })
}

test "the catalog sorts by description, and has a column of warnings to turn on" with test_tabs {
  play(() => {
    mona = stock_storeroom()
    _ = mona.send(Server.objects.add(Record { ..stela("A11", "Horemheb", 1), title: "amulet" }))
    tab = mona.open_tab("/?sort=title")
    expect numbers(tab) == ["A11", "A2", "A9", "A10"]
    tab.click("Columns")
    tab.click(css("[role=menuitemcheckbox], label", text: "Warnings"))
    expect tab.texts(css("tbody td:last-child")) == ["", "Beyond the reign", "Ruler not listed", ""]
  })
}

test "a search, a filter or a sort order that would keep the server busy is refused" {
  play(() => {
    mona = stock_storeroom()
    values = List.filled_by(5_000, i => "date:{i}")
    (words, list) = (values.join(" "), values.join(","))
    query = each(Query { search: words }, Query { filter: list }, Query { sort: list })
    expect mona.send(Server.catalog.page(query)) fails e and e.message == "That search is too long."
    expect mona.send(Server.comparisons.suggest(words)) fails e
      and e.message == "That search is too long."
  })
}

test "inscribed dates go by ruler, year and number, and the other way is exactly reversed"
    with test_tabs {
  play(() => {
    admin = with_samples()
    for entered in [
      stela("A 10", "Ay", 2), stela("A 9", "Ay", 2), stela("A 1", "Ay", 10),
      stela("A 2", "Ay", none),
    ] {
      _ = admin.send(Server.objects.add(entered))
    }

    tab = admin.open_tab("/")
    tab.click(css("th button", text: "Inscribed date"))
    ascending = numbers(tab)
    expect ascending.size == 17
    expect ascending.join(", ").contains("Sample 13, A 2, A 9, A 10, A 1, Sample 7,")
    tab.click(css("th button", text: "Inscribed date"))
    expect numbers(tab) == ascending.reversed()
  })
}
