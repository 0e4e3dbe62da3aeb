// A search isn't meant to be saved, so it never brings up Stet's notice of lost text.
import test_tabs { BrowserTab, css, role, wait }
import server/scenarios { TestClient }
import ./main { play }
import ./people { invited }
import ./samples { sample_id, with_samples }

with scenarios, test_tabs

fn notices(tab: BrowserTab) -> List<Text> { tab.texts(role(:alert)) }
fn headline(tab: BrowserTab) -> List<Text> { tab.texts(css(".verdict h2")) }

fn at_each_width(client: TestClient, address: Str) -> BrowserTab {
  tab = client.open_tab(address)
  tab.resize(each(1280, 390), 800)
  tab
}

fn pick_first(tab: BrowserTab, field: Str, search: Str) {
  tab.type(field, search)
  tab.press("enter")
  expect notices(tab) == []
}

fn delete_sample(admin: TestClient, number: Int) {
  tab = admin.open_tab("/objects/{sample_id(admin, number)}")
  tab.click("Delete")
  tab.click("Delete it")
  tab.close()
}

test "a reader who picks two objects with the keys gets no notice, then or later" {
  play(() => {
    admin = with_samples()
    (tab, arrows) = (at_each_width(invited("rana"), "/compare"), each(0, 1))
    for (field, search) in [("Object A", "Sample 3"), ("Object B", "Sample 4")] {
      tab.type(field, search)
      for _ in 0..arrows {
        tab.press("down")
        tab.press("up")
      }

      tab.press("enter")
    }

    expect headline(tab) == ["It depends on the chronology"] and notices(tab) == []
    expect tab.address() == "/compare?first={sample_id(admin, 3)}&second={sample_id(admin, 4)}"
    wait(1m)
    expect notices(tab) == []
    tab.click("Rulers")
    expect notices(tab) == []
  })
}

test "clicking a suggestion brings up no notice, and nor does a reload" {
  play(() => {
    tab = at_each_width(with_samples(), "/compare")
    tab.type("Object A", "Augustus")
    tab.click(css("[role=option]", showing: "Sample 12"))
    tab.type("Object B", "ring")
    tab.click(css("[role=option]", showing: "Sample 6"))
    for _ in 0..2 {
      expect headline(tab) == ["Agreed: Sample 6 is earlier than Sample 12"] and notices(tab) == []
      tab.reload()
    }
  })
}

test "changing an object starts a new search, with no notice" {
  play(() => {
    admin = with_samples()
    tab = at_each_width(admin, "/objects/{sample_id(admin, 3)}")
    tab.click("Compare with…")
    pick_first(tab, "Object B", "Sample 4")
    tab.click("Change object B")
    expect tab.value("Object B") == "" and notices(tab) == []
    pick_first(tab, "Object B", "Sample 5")
    expect headline(tab) == ["Agreed: Sample 3 is earlier than Sample 5"]
  })
}

test "picking one object leaves the search for the other" {
  play(() => {
    tab = at_each_width(with_samples(), "/compare")
    tab.type("Object B", "honey")
    pick_first(tab, "Object A", "Sample 3")
    expect tab.value("Object B") == "honey"
    tab.click("Change object A")
    expect tab.value("Object A") == "" and tab.value("Object B") == "honey" and notices(tab) == []
  })
}

test "a place that was being typed is still quoted when its object is deleted" {
  play(() => {
    admin = with_samples()
    tab = at_each_width(admin, "/objects/{sample_id(admin, 3)}")
    tab.click("Set place")
    tab.type(role(:field, "Kept at"), "Shelf 3")
    delete_sample(invited("omar", :admin), 3)
    wait(15s)
    expect notices(tab) == [
      "This page has changed, and your text may not have been saved. You had typed: “Shelf 3” Dismiss",
    ]
  })
}
