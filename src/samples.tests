import test_tabs { css }
import server/scenarios { TestClient }
import ./main { play }
import ./helpers/users { invited, signed_in }

with scenarios

test "only an admin loads the samples, and only into an empty storeroom" with test_tabs {
  play(() => {
    mona = invited("mona", :cataloger)
    expect not mona.open_tab("/").is_visible("Load the samples")
    expect mona.send(Server.samples.load()) fails e and e.kind is :forbidden

    tab = signed_in("admin").open_tab("/")
    tab.click("Load the samples")
    expect tab.count(css("tbody tr")) == 13 and not tab.is_visible("Load the samples")
    expect signed_in("admin").send(Server.samples.load()) fails e
      and e.message == "Samples can't be loaded once there are rulers or chronologies."
  })
}

test "the steps in README.md give the dates that it says" with test_tabs {
  play(() => {
    tab = signed_in("admin").open_tab("/")
    tab.click("Load the samples")
    tab.click("Sample 7")
    expect tab.texts(css(".chart .chronology-name, .year, .chart .badge")) == [
      "Sample High",
      "1303 BCE",
      "Sample Middle",
      "1297 BCE",
      "Sample Low",
      "1280 BCE",
      "12 years beyond the reign",
    ]

    tab.click("Compare")
    for (field, number) in [("Object A", "Sample 3"), ("Object B", "Sample 4")] {
      tab.type(field, number)
      tab.press("enter")
    }

    expect tab.texts(css(".verdict h2, .verdict p")) == [
      "It depends on the chronology",
      "Under Sample Middle and Sample Low, Sample 3 is earlier than Sample 4.",
      "Under Sample High, Sample 4 is earlier than Sample 3.",
    ]

    tab.click("Catalog")
    tab.click("Enter an object")
    tab.type("Inventory number", "JE 1")
    tab.type("Description", "Stela")
    tab.type("Ruler", "Seti I")
    tab.type("Year of the reign", "4")
    tab.click("Add to the catalog")
    expect tab.texts(css("h1, .year")) == ["Stela", "1299 BCE", "1291 BCE", "1287 BCE"]
  })
}
