import tasks
import test_tabs { css }
import server/scenarios
import ../share/dating { Reign }
import ./main { play }
import ./people
import ./reigns
import ./helpers/storerooms { hanas_chronology }
import ./helpers/users { id_of, invited, signed_in }

with scenarios

const seti = Reign { start: 1306, length: 16 }

test "a maintainer brings in a colleague, who can edit until they're removed" with test_tabs {
  play(() => {
    ((hana, id), omar, _) =
      (hanas_chronology(), invited("omar", :researcher), invited("mona", :cataloger))
    tab = hana.open_tab("/chronologies/{id}")
    expect not tab.is_visible("Remove hana")
    tab.click("Add a maintainer")
    expect tab.texts(css("[role=menuitem]")).sorted() == ["Admin", "omar"]
    tab.click("omar")
    expect tab.texts(css(".maintainers div span")).sorted() == ["hana", "omar"]
    omar.send(Server.reigns.add(id, "Seti I", seti))

    omars_tab = omar.open_tab("/chronologies/{id}")
    omars_tab.click("Edit Seti I")
    omars_tab.type("Length in years", "11")
    omars_tab.set_network(:late_request(5s))
    omars_tab.click("Save")
    tab.click("Remove omar")
    tab.click("Remove")
    test_tabs.wait(20s)
    expect omars_tab.has_text(css("body"), "Only the people who maintain High can change it.")
    expect hana.send(Server.reigns.list(id))[2].reign == seti
  })
}

test "nobody makes themselves a maintainer, and only a researcher can be made one" {
  play(() => {
    ((hana, id), omar, _) =
      (hanas_chronology(), invited("omar", :researcher), invited("mona", :cataloger))
    expect omar.send(Server.maintainers.team(id)).candidates.is_empty()
    expect omar.send(Server.maintainers.add(id, id_of(each("omar", "admin")))) fails e
      and e.kind is :forbidden
    expect omar.send(Server.maintainers.remove(id, id_of("hana"))) fails e and e.kind is :forbidden
    expect signed_in("admin").send(Server.maintainers.add(id, id_of("admin"))) fails e
      and e.message == "You can't make yourself a maintainer."
    expect hana.send(Server.maintainers.add(id, id_of("mona"))) fails e and e.kind is :invalid
  })
}

test "an admin hands on the chronology of someone who has left" {
  play(() => {
    ((_, id), omar, admin) = (hanas_chronology(), invited("omar", :researcher), signed_in("admin"))
    admin.send(Server.people.set_disabled(id_of("hana"), true))
    expect admin.send(Server.maintainers.team(id)).maintainers.map(it => it.is_active) == [false]
    admin.send(Server.maintainers.add(id, id_of("omar")))
    admin.send(Server.maintainers.remove(id, id_of("hana")))
    omar.send(Server.reigns.add(id, "Seti I", seti))
  })
}

test "if two maintainers step down at once, one has to stay" {
  play(() => {
    ((hana, id), omar) = (hanas_chronology(), invited("omar", :researcher))
    hana.send(Server.maintainers.add(id, id_of("omar")))
    (clients, ids) = ([copy hana, omar], [id_of("hana"), id_of("omar")])
    simulate(only: [], () => {
      replies = tasks.map_index(2, i => clients[i].post_call(Server.maintainers.remove(id, ids[i])))
      expect replies.count(reply => reply.contains("A chronology needs a maintainer")) == 1
      expect hana.send(Server.maintainers.team(id)).maintainers.size == 1
    })
  })
}
