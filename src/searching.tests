// A search isn't meant to be saved, so it never brings up Stet's notice of lost text.
import test_tabs { BrowserTab, css, role, wait }
import server/scenarios { TestClient }
import ./main { play }
import ./chronologies
import ./helpers/cataloging { object_id }
import ./helpers/chance { pick }
import ./helpers/storerooms { with_samples }
import ./helpers/users { invited }

with scenarios, test_tabs

fn notices(tab: BrowserTab) -> List<Text> { tab.texts(role(:alert)) }
fn headline(tab: BrowserTab) -> List<Text> { tab.texts(css(".verdict h2")) }

fn at_each_width(client: TestClient, address: Str) -> BrowserTab {
  tab = client.open_tab(address)
  tab.resize(each(1280, 390), 800)
  tab
}

fn pick_first(tab: BrowserTab, field: Str, search: Str) {
  tab.type(field, search)
  tab.press("enter")
  expect notices(tab) == []
}

fn delete_at(admin: TestClient, address: Str) {
  tab = admin.open_tab(address)
  tab.click("Delete")
  tab.click("Delete it")
  tab.close()
}

test "a reader who picks two objects with the keys gets no notice, then or later" {
  play(() => {
    admin = with_samples()
    (tab, arrows) = (at_each_width(invited("rana"), "/compare"), each(0, 1))
    for (field, search) in [("Object A", "Sample 3"), ("Object B", "Sample 4")] {
      tab.type(field, search)
      for _ in 0..arrows {
        tab.press("down")
        tab.press("up")
      }

      tab.press("enter")
    }

    expect headline(tab) == ["It depends on the chronology"] and notices(tab) == []
    expect tab.address()
      == "/compare?first={object_id(admin, "Sample 3")}&second={object_id(admin, "Sample 4")}"
    wait(1m)
    expect notices(tab) == []
    tab.click("Rulers")
    expect notices(tab) == []
  })
}

test "clicking a suggestion brings up no notice, and nor does a reload" {
  play(() => {
    tab = at_each_width(with_samples(), "/compare")
    tab.type("Object A", "Augustus")
    tab.click(css("[role=option]", showing: "Sample 12"))
    tab.type("Object B", "ring")
    tab.click(css("[role=option]", showing: "Sample 6"))
    for _ in 0..2 {
      expect headline(tab) == ["Agreed: Sample 6 is earlier than Sample 12"] and notices(tab) == []
      tab.reload()
    }
  })
}

test "changing an object starts a new search, with no notice" {
  play(() => {
    admin = with_samples()
    tab = at_each_width(admin, "/objects/{object_id(admin, "Sample 3")}")
    tab.click("Compare with…")
    pick_first(tab, "Object B", "Sample 4")
    tab.click("Change object B")
    expect tab.value("Object B") == "" and notices(tab) == []
    pick_first(tab, "Object B", "Sample 5")
    expect headline(tab) == ["Agreed: Sample 3 is earlier than Sample 5"]
  })
}

test "picking one object leaves the search for the other" {
  play(() => {
    tab = at_each_width(with_samples(), "/compare")
    tab.type("Object B", "honey")
    pick_first(tab, "Object A", "Sample 3")
    expect tab.value("Object B") == "honey"
    tab.click("Change object A")
    expect tab.value("Object A") == "" and tab.value("Object B") == "honey" and notices(tab) == []
  })
}

test "a place that was being typed is still quoted when its object is deleted" {
  play(() => {
    admin = with_samples()
    tab = at_each_width(admin, "/objects/{object_id(admin, "Sample 3")}")
    tab.click("Set place")
    tab.type(role(:field, "Kept at"), "Shelf 3")
    delete_at(invited("omar", :admin), "/objects/{object_id(admin, "Sample 3")}")
    wait(15s)
    expect notices(tab) == [
      "This page has changed, and your text may not have been saved. You had typed: “Shelf 3” Dismiss",
    ]
  })
}

// Each of these finds two samples or more.
const searches: [Str] = ["stela", "Akhenaten", "Sample", "Augustus", "statue"]

// What may come after a search.
type Sequel = enter | arrows | click | slow_pick | back | link | reload | nothing

// This is one long scene, since a test's parameters would get only a few short ones.
test "however a search in Compare ends, it picks just what was chosen, and there's no notice" {
  set_time_limit(2m)
  play(() => {
    admin = with_samples()
    tab = pick([admin, invited("rana")]).open_tab("/compare")
    for sequel in Sequel.all.flat_map(it => [it, pick(Sequel.all), pick(Sequel.all)]) {
      letter = pick(["A", "B"])
      (field, change) = ("Object {letter}", "Change object {letter}")
      if tab.is_visible(change) {
        tab.click(change)
        expect tab.value(field) == ""
      }

      // Back then returns to a comparison in which this object is picked.
      if sequel is :back {
        pick_first(tab, field, pick(searches))
        tab.click("Compare")
      }

      tab.type(field, pick(searches))
      offered = tab.texts(css("[role=option]"))
      var chosen: Text? = none
      match sequel {
        :enter => {
          tab.press("enter")
          chosen = offered[0]
        }
        :arrows => {
          tab.press("down")
          tab.press("enter")
          chosen = offered[1]
        }
        :click => {
          at = Random.below(offered.size)
          tab.click(css("[role=option]", text: offered[at]))
          chosen = offered[at]
        }
        :slow_pick => {
          tab.set_network(:late_reply(2s), only: "picked")
          tab.press("enter")
          tab.press("x")  // The field is still there until the server answers.
          wait(5s)
          chosen = offered[0]
        }
        :back => tab.back()
        :link => {
          tab.click("Rulers")
          tab.back()
        }
        :reload => tab.reload()
        :nothing => {}
      }

      expect notices(tab) == []
      if chosen is some(object) {
        expect tab.texts(css(".picker:has([aria-label='{change}']) > div")) == [object]
      }
    }
  })
}

test "no search is called unsaved when a colleague deletes what its screen is about" {
  play(() => {
    admin = with_samples()
    chronology = "/chronologies/{admin.send(Server.chronologies.list())[0].id}"
    object = object_id(admin, "Sample 3")
    (address, field, deleted) = each(
      ("/compare?first={object}", "Object B", "/objects/{object}"),
      (copy chronology, "Find a ruler", copy chronology),
    )

    tab = invited("rana").open_tab(address)
    tab.type(field, "Ay")
    delete_at(admin, deleted)
    wait(15s)
    expect tab.has_text(css("h1"), "has been deleted") and notices(tab) == []
  })
}

test "the suggestions open, move and close by the usual keys, which leave the search as it's typed" {
  play(() => {
    (tab, options) = (with_samples().open_tab("/compare"), css("[role=option]"))

    // Measuring moves this test to Chromium, which has keys of its own for a field.
    expect not tab.overflows_horizontally(css("html"))
    tab.focus("Object A")
    expect tab.count(options) == 0
    tab.click("Object A")
    expect tab.count(options) == 13

    tab.type("Object A", "stela")
    for (key, active) in [
      ("home", "Sample 1,"), ("down", "Sample 4,"), ("escape", ""), ("escape", ""), ("enter", ""),
      ("up", "Sample 8,"), ("tab", ""),
    ] {
      tab.press(key)
      is_open = not active.is_empty()
      expect tab.value("Object A") == "stela" and tab.count(options) == if is_open { 3 } else { 0 }
      expect tab.attribute("Object A", "aria-expanded") == "{is_open}"
      if tab.attribute("Object A", "aria-activedescendant") is some(id) {
        expect is_open and tab.has_text(css("[id='{id}'][aria-selected=true]"), active)
      } else {
        expect not is_open
      }
    }

    tab.type("Object A", "zzz")
    expect tab.is_visible("No object matches that.")
    tab.press("enter")
    expect not tab.is_visible("No object matches that.") and tab.address() == "/compare"
  })
}
