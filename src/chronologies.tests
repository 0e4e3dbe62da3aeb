import tasks
import test_tabs { BrowserTab, css }
import server/scenarios { TestClient, anonymous, becomes_true }
import ../share/dating { Reign, ReignLength, YearNumber }
import ./main { play }
import ./people
import ./reigns
import ./rulers
import ./maintainers
import ./helpers/research { add_chronology, add_rulers, paste }
import ./helpers/storerooms { hanas_chronology, high_and_low }
import ./helpers/users { id_of, invited, signed_in }

with scenarios

test "nobody but its maintainer can change a chronology, not even an admin" {
  play(() => {
    (hana, id) = hanas_chronology()
    other = invited("omar", each(:reader, :cataloger, :researcher, :admin))
    (page, ay) =
      (other.send(Server.chronologies.get(id)), copy other.send(Server.reigns.list(id))[0])
    expect not page.listed.may_edit and hana.send(Server.chronologies.get(id)).listed.may_edit

    (renaming, reign) =
      (Edit.of(page.listed.source, Source { name: "Mine" }), Reign { start: 9, length: 9 })
    replies = [
      other.post_call(Server.chronologies.update(id, renaming)),
      other.post_call(Server.chronologies.delete(Seen.of(page.edition))),
      other.post_call(Server.reigns.add(id, "Seti I", reign)),
      other.post_call(Server.reigns.update(id, "Ay", Edit.of(ay.reign, reign))),
      other.post_call(Server.reigns.remove(id, Seen.of(ay))),
    ]

    expect replies.all(reply => reply.status() == 403)
    expect other.send(Server.chronologies.get(id)) == page
  })
}

test "a maintainer who is no longer a researcher can't edit" {
  play(() => {
    (hana, id) = hanas_chronology()
    signed_in("admin").send(Server.people.set_role(id_of("hana"), :cataloger))
    expect hana.send(Server.reigns.add(id, "Seti I", Reign { start: 1306, length: 16 })) fails e
      and e.message == "Only researchers can enter or edit a chronology."
  })
}

test "a copy belongs to whoever made it, and leaves the original alone" {
  play(() => {
    ((hana, id), omar) = (hanas_chronology(), invited("omar", :researcher))
    expect omar.send(Server.chronologies.add(Source { name: " high" }, id)) fails e
      and e.message.starts_with("Another chronology is already called")
    copy_id = omar.send(Server.chronologies.add(Source { name: "Low" }, id))
    omar.send(Server.reigns.remove(copy_id, Seen.of(omar.send(Server.reigns.list(copy_id))[0])))
    listed = hana.send(Server.chronologies.list())
    expect listed.map(it => it.reign_count) == [2, 1]
    expect listed.map(it => it.maintainer_names.join(", ")) == ["hana", "omar"]
  })
}

test "a chronology gives one reign to a listed ruler, who then can't be removed" {
  play(() => {
    (hana, id) = hanas_chronology()
    reign = Reign { start: 1300, length: 4 }
    expect hana.send(Server.reigns.add(id, "ay", reign)) fails e
      and e.message == "Ay already has a reign in this chronology."
    expect hana.send(Server.reigns.add(id, "Teti", reign)) fails e
      and e.message == "Teti isn't on the list of rulers."
    expect hana.send(Server.rulers.remove(Seen.of(hana.send(Server.rulers.list())[0]))) fails e
      and e.message == "Ay can't be removed, since High gives them a reign."
  })
}

test "nothing is changed or deleted from a screen that's out of date" {
  play(() => {
    (hana, id) = hanas_chronology()
    (page, ay) = (hana.send(Server.chronologies.get(id)), copy hana.send(Server.reigns.list(id))[0])
    _ = hana.send(Server.reigns.update(id, "Ay", Edit.of(ay.reign, Reign {
      start: 1339,
      length: 5,
    })))

    late_edit = Edit.of(ay.reign, Reign { start: 1340, length: 4 })
    expect hana.send(Server.reigns.update(id, "Ay", late_edit)) fails e
      and e.code == "changed_elsewhere"
    expect hana.send(Server.reigns.remove(id, Seen.of(ay))) fails e
      and e.code == "changed_elsewhere"
    expect hana.send(Server.chronologies.delete(Seen.of(page.edition))) fails e
      and e.code == "changed_elsewhere"
  })
}

test "of two maintainers who edit one thing at once, one is saved and the other is told" {
  play(() => {
    ((hana, id), omar) = (hanas_chronology(), invited("omar", :researcher))
    hana.send(Server.maintainers.add(id, id_of("omar")))
    (clients, is_reign) = ([copy hana, omar], each(true, false))
    sources = [Source { name: "High", note: "Hana's" }, Source { name: "High", note: "Omar's" }]
    ays = [Reign { start: 1339, length: 5 }, Reign { start: 1340, length: 4 }]
    simulate(only: [], () => {
      replies = tasks.map_index(2, i => if is_reign {
        change = Edit.of(Reign { start: 1339, length: 4 }, ays[i])
        clients[i].post_call(Server.reigns.update(id, "Ay", change))
      } else {
        change = Edit.of(Source { name: "High" }, sources[i])
        clients[i].post_call(Server.chronologies.update(id, change))
      })

      winner = if replies[0].status() == 200 { 0 } else { 1 }
      expect replies[winner].status() == 200 and replies[1 - winner].contains("changed_elsewhere")
      if is_reign {
        expect hana.send(Server.reigns.list(id))[0].reign == ays[winner]
      } else {
        expect hana.send(Server.chronologies.get(id)).listed.source == sources[winner]
      }
    })
  })
}

test "deleting a chronology deletes its history, and no other's" {
  play(() => {
    (admin, high, low) = high_and_low()
    (highs, rows) = (admin.send(Server.chronologies.get(high)), scenarios.stored_rows("amendments"))
    expect rows.size == 7 and rows.count(row => row.key.contains(low)) == 3
    admin.send(
      Server.chronologies.delete(Seen.of(admin.send(Server.chronologies.get(low)).edition))
    )
    expect scenarios.stored_rows("amendments") == rows.filter(row => row.key.contains(high))
    expect admin.send(Server.chronologies.get(high)) == highs and highs.history.size == 4
  })
}

fn latest_in_history(client: TestClient, id: Str) -> Text {
  copy client.send(Server.chronologies.get(id)).history[0].summary
}

test "the history tells of a new citation, even if the chronology was renamed with it" {
  play(() => {
    (hana, id) = hanas_chronology()
    change = Edit.of(Source { name: "High" }, Source { name: "Higher", citation: "2nd edition" })
    _ = hana.send(Server.chronologies.update(id, change))
    expect latest_in_history(hana, id) == "Renamed it from High to Higher. Edited the citation"
  })
}

test "the history names each part of a description that was edited, and no other" {
  play(() => {
    (hana, id) = hanas_chronology()
    source = Source {
      name: each("High", "Low"),
      citation: each("", "A book"),
      note: each("", "Hm"),
    }

    _ = hana.send(Server.chronologies.update(id, Edit.of(Source { name: "High" }, source)))
    line = latest_in_history(hana, id)
    expect line.contains("from High to Low") == (source.name != "High")
    expect line.contains("citation") == (source.citation != "")
    expect line.contains("note") == (source.note != "")
  })
}

// ## Through the page

test "a researcher enters a chronology and a reign that crosses the eras" with test_tabs {
  play(() => {
    hana = invited("hana", :researcher)
    add_rulers(hana, ["Augustus"])
    tab = hana.open_tab("/chronologies")
    expect tab.is_visible("There are no chronologies yet. A researcher can enter the first.")
    tab.click("Enter a chronology")
    tab.type("Short name", "Roman")
    tab.click("Create")
    tab.click("Add a reign")
    tab.type(css("[name=ruler]"), "aug")
    tab.press("down")
    tab.press("enter")
    tab.type("Starting year", "0")
    tab.type("Length in years", "44")
    tab.click("Add reign")
    expect tab.is_visible("Enter a year from 1 to 9999. There is no year 0.")

    tab.type("Starting year", "30")
    expect tab.is_visible("That's 30 BCE–14 CE. Objects dated after year 44 will be flagged.")
    tab.click("Add reign")
    expect tab.texts(css("tbody td")) == ["Augustus", "30 BCE", "14 CE", "44 years", ""]
    tab.click("Chronologies")
    expect tab.is_visible("1 reign · Maintained by hana")
  })
}

test "each edit shows in the history, and on other people's screens" with test_tabs {
  play(() => {
    (hana, id) = hanas_chronology()
    (tab, readers) =
      (hana.open_tab("/chronologies/{id}"), invited("rana").open_tab("/chronologies/{id}"))
    expect readers.texts(css("tbody strong")) == ["Ay", "Horemheb"]
    expect ["Edit Ay", "Add a reign", "Edit description", "Delete"].all(
      it => not readers.is_visible(it)
    )

    tab.click("Edit Horemheb")
    tab.type("Length in years", "14")
    tab.click("Save")
    tab.click("Remove Ay")
    tab.click("Remove")
    tab.click("Edit description")
    tab.type("Short name", "Short")
    tab.click("Save")
    expect becomes_true(15s, () => readers.texts(css("h1")) == ["Short"])
    expect readers.texts(css("tbody td")) == ["Horemheb", "1335 BCE", "1322 BCE", "14 years"]
    expect readers.texts(css(".history p")) == [
      "Renamed it from High to Short",
      "Removed Ay, 1339–1336 BCE",
      "Changed Horemheb from 1335–1309 BCE to 1335–1322 BCE",
      "Added Ay, 1339–1336 BCE",
      "Added Horemheb, 1335–1309 BCE",
      "Entered the chronology",
    ]

    tab.click("Delete")
    tab.click("Delete it")
    expect tab.address() == "/chronologies" and hana.send(Server.chronologies.list()).is_empty()
    expect becomes_true(15s, () => readers.is_visible("That chronology has been deleted."))
  })
}

type Upset = earlier_ruler | later_ruler | removal | redating

test "whatever a colleague does to the other rows, each edit that's under way can be saved"
    with test_tabs {
  play(() => {
    hana = invited("hana", :researcher)
    id = add_chronology(hana, "High", [])

    // These fill the first page of both tables, with one left over.
    kings = List.filled_by(26, i => "King {i + 10}, {1300 - i}, 1").join("\n")
    paste(hana, id, kings)
    (reign_tab, ruler_tab) = (hana.open_tab("/chronologies/{id}"), hana.open_tab("/rulers"))
    for tab in [copy reign_tab, copy ruler_tab] { tab.click("Edit King 34") }
    reign_tab.type("Length in years", "9")
    ruler_tab.type("Dynasty or period", "Dynasty 18")

    match each(Upset.all) {
      :earlier_ruler => paste(hana, id, "Ay, 1339, 4")
      :later_ruler => paste(hana, id, "Seti I, 1200, 4")
      :redating => paste(hana, id, "King 35, 1400, 1")
      :removal => hana.send(Server.reigns.remove(id, Seen.of(hana.send(Server.reigns.list(id))[0])))
    }

    test_tabs.wait(5s)
    for tab in [copy reign_tab, copy ruler_tab] { tab.click("Save") }
    expect hana.send(Server.reigns.list(id)).filter(it => it.reign.length == 9).map(it => it.ruler)
      == ["King 34"]
    expect hana.send(Server.rulers.list())
        .filter(it => it.details.dynasty == "Dynasty 18")
        .map(it => it.name)
      == ["King 34"]
  })
}

// ## A long history

// Renames a chronology from "H{from}", one step at a time, to "H{to}".
fn rename_through(client: TestClient, id: Str, from: Int, to: Int) {
  for i in from..to {
    change = Edit.of(Source { name: "H{i}" }, Source { name: "H{i + 1}" })
    _ = client.send(Server.chronologies.update(id, change))
  }
}

// Returns Hana, and her chronology with this many lines of history. It's between two others.
fn long_history(size: Int) -> (TestClient, Text) {
  hana = invited("hana", :researcher)
  _ = add_chronology(hana, "Before", [])
  id = add_chronology(hana, "H1", [])
  _ = add_chronology(hana, "After", [])
  rename_through(hana, id, 1, size)
  (hana, id)
}

// The lines of a `long_history`, which are counted from the first.
fn lines_from(newest: Int, oldest: Int) -> List<Text> {
  List.filled_by(newest - oldest + 1, i => {
    line = newest - i
    if line == 1 { "Entered the chronology" } else { "Renamed it from H{line - 1} to H{line}" }
  })
}

fn history_on(tab: BrowserTab) -> List<Text> { tab.texts(css(".history p")) }

test "a reader reads on through a history, 50 lines at a time, back to the first" with test_tabs {
  play(() => {
    (_, id) = long_history(120)
    tab = invited("rana").open_tab("/chronologies/{id}")
    expect history_on(tab) == lines_from(120, 71)
      and tab.is_visible("These are the latest 50 of 120.")
    tab.click("Show earlier changes")
    expect history_on(tab) == lines_from(120, 21)
      and tab.is_visible("These are the latest 100 of 120.")
    tab.click("Show earlier changes")
    expect history_on(tab) == lines_from(120, 1) and not tab.is_visible("Show earlier changes")
  })
}

test "no line of a history is missed or shown twice, whenever more changes are made"
    with test_tabs {
  set_time_limit(2m)
  play(() => {
    (hana, id) = long_history(120)
    tab = invited("rana").open_tab("/chronologies/{id}")
    (presses, newest, has_heard) = (each(0, 1, 2), each(121, 169, 171), each(true, false))
    for _ in 0..presses { tab.click("Show earlier changes") }
    if not has_heard { tab.set_network(:offline) }
    rename_through(hana, id, 120, newest)
    tab.set_network(:ok)
    if has_heard { test_tabs.wait(15s) }
    for _ in 0..4 {
      if tab.is_visible("Show earlier changes") { tab.click("Show earlier changes") }
      test_tabs.wait(15s)
      expect history_on(tab) == lines_from(newest, newest - history_on(tab).size + 1)
    }

    expect history_on(tab) == lines_from(newest, 1)
  })
}

test "a change that's made meanwhile doesn't cost a reader their place" with test_tabs {
  play(() => {
    (hana, id) = long_history(120)
    tab = invited("rana").open_tab("/chronologies/{id}")
    tab.click("Show earlier changes")
    rename_through(hana, id, 120, 121)
    expect becomes_true(15s, () => history_on(tab) == lines_from(121, 21))
    tab.click("Show earlier changes")
    expect history_on(tab) == lines_from(121, 1)
  })
}

test "a history ends with its own first line, and only someone who is signed in can read it" {
  play(() => {
    size = each(50, 51, 100)
    ((_, id), rana) = (long_history(size), invited("rana"))
    oldest = copy rana.send(Server.chronologies.get(id)).history[49].id
    reading = Server.chronologies.history_before(id, oldest)
    expect rana.send(reading).map(it => it.summary) == lines_from(size - 50, 1)
    expect anonymous().send(reading) fails e and e.kind is :signed_out
    expect rana.send(Server.chronologies.history_before("gone", oldest)) fails e
      and e.kind is :not_found
  })
}
