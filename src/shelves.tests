import calls { Seen }
import test_tabs { TabStorageArea, css }
import server/scenarios
import ./main { play }
import ./people
import ./objects
import ./helpers/cataloging { delete, object_id }
import ./helpers/research { add_chronology }
import ./helpers/storerooms { with_samples }
import ./helpers/users { id_of, invited }

with scenarios

test "a cataloger notes where an object is kept, and nobody else is told" with test_tabs {
  play(() => {
    (id, mona) = (object_id(with_samples(), "Sample 1"), invited("mona", :cataloger))
    tab = mona.open_tab("/objects/{id}")
    expect tab.texts(css(".shelf")) == ["Not noted yet"]
    tab.click("Set place")
    tab.type(css("input"), "Bay 4")
    tab.click("Save")
    expect tab.texts(css(".shelf")) == ["Bay 4"]
    expect mona.send(Server.shelves.set(id, Edit.of("", "Bay 5"))) fails e
      and e.code == "changed_elsewhere"

    other = invited("omar", each(:reader, :researcher))
    expect other.send(Server.shelves.of(id)) is none
    expect not other.open_tab("/objects/{id}").is_visible("Set place")
    expect other.send(Server.shelves.set(id, Edit.of("Bay 4", "Bay 5"))) fails e
      and e.kind is :forbidden
  })
}

test "deleting an object forgets where it was kept, and no other's place" {
  play(() => {
    admin = with_samples()
    (gone, kept) = (object_id(admin, "Sample 1"), object_id(admin, "Sample 2"))
    for id in [gone, kept] { _ = admin.send(Server.shelves.set(id, Edit.of("", "Bay 4"))) }
    delete(admin, gone)
    expect admin.send(Server.shelves.of(gone)) == ""
      and admin.send(Server.shelves.of(kept)) == "Bay 4"
  })
}

test "an object isn't deleted by someone who hasn't seen the place that was just noted" {
  play(() => {
    (admin, mona) = (with_samples(), invited("mona", :cataloger))
    id = object_id(admin, "Sample 1")
    stale = admin.send(Server.objects.get(id)).edition
    _ = mona.send(Server.shelves.set(id, Edit.of("", "Bay 4")))
    expect admin.send(Server.objects.delete(Seen.of(stale))) fails e
      and e.code == "changed_elsewhere"
    expect mona.send(Server.shelves.of(id)) == "Bay 4"
  })
}

test "a cataloger notes a place and then deletes the object, and their device keeps no trace"
    with test_tabs {
  play(() => {
    admin = with_samples()
    id = object_id(admin, "Sample 1")
    tab = admin.open_tab("/objects/{id}")
    tab.click("Set place")
    tab.type(css("input"), "Bay 4")
    tab.click("Save")
    tab.set_network(:lost_reply(1))
    tab.click("Delete")
    tab.click("Delete it")
    for area in TabStorageArea.all {
      expect tab.stored_keys(area).all(key => tab.stored(area, key)?.contains("Bay") != true)
    }

    test_tabs.wait(45s)
    expect admin.send(Server.objects.get(id)) fails e and e.kind is :not_found
  })
}

test "an open page is sent nothing about a place, once its user may not know" with test_tabs {
  play(() => {
    (admin, mona) = (with_samples(), invited("mona", :cataloger))
    id = object_id(admin, "Sample 1")
    tab = mona.open_tab("/objects/{id}")
    admin.send(Server.people.set_role(id_of("mona"), each(:reader, :researcher)))
    test_tabs.wait(3s)
    expect tab.count(css(".shelf")) == 0

    received = tab.received_text()
    _ = admin.send(Server.shelves.set(id, Edit.of("", "Bay 4")))
    test_tabs.wait(3s)
    expect tab.received_text() == received

    // The page is still listening.
    _ = add_chronology(admin, "Newer", [])
    test_tabs.wait(3s)
    expect tab.received_text().contains("Newer")
  })
}
