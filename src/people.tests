import tasks
import test_tabs { open_tab }
import server/scenarios { TestClient, anonymous, checkpoint }
import ./account
import ./main { play }
import ./reset
import ./helpers/users { id_of, invited, mailed_code, signed_in }

test "an admin invites a cataloger, makes them a reader, and disables them"
    with scenarios, test_tabs {
  play(() => {
    (office, since) = (signed_in("admin").open_tab("/account"), checkpoint())
    office.click("People")
    office.type("Their name", "ann")
    office.type("Their email", "ann@example.com")
    office.type("Their role", "Cataloger")
    office.click("Invite")
    anonymous().send(Server.reset.set_password(mailed_code("ann", since), "a-password"))

    ann = signed_in("ann")
    expect ann.send(Server.account.me()).role is :cataloger
    office.click("Change ann@example.com")
    office.click("Make reader")
    expect ann.send(Server.account.me()).role is :reader
    office.click("Change ann@example.com")
    office.click("Disable")
    expect ann.send(Server.account.me()) fails e and e.kind is :signed_out
  })
}

test "only an admin can list, invite or change people" with scenarios {
  play(() => {
    (ann, _) = (invited("ann", each(:reader, :cataloger, :researcher)), invited("bo"))
    expect ann.send(Server.people.list()) fails e and e.kind is :forbidden
    inviting = Server.people.invite("cy", "cy@example.com", :reader)
    expect ann.send(inviting) fails e and e.kind is :forbidden
    for id in [id_of("admin"), id_of("ann"), id_of("bo")] {
      expect ann.send(Server.people.set_disabled(id, true)) fails e and e.kind is :forbidden
      expect ann.send(Server.people.set_role(id, :admin)) fails e and e.kind is :forbidden
    }
  })
}

test "an admin can disable another, even the first, but not themselves" with scenarios {
  play(() => {
    (ann, first) = (invited("ann", :admin), signed_in("admin"))
    (ann_id, first_id) = (id_of("ann"), id_of("admin"))
    ann.send(Server.people.set_disabled(first_id, true))
    expect first.send(Server.people.list()) fails e and e.kind is :signed_out
    expect ann.send(Server.people.set_disabled(ann_id, true)) fails e and e.kind is :forbidden
  })
}

test "if two admins demote each other at once, one is left" with scenarios {
  play(() => {
    (clients, ids) = ([invited("ann", :admin), signed_in("admin")], [id_of("admin"), id_of("ann")])
    simulate(only: [], () => {
      _ = tasks.map_index(2, i => clients[i].post_call(Server.people.set_role(ids[i], :reader)))
      expect clients.count(client => client.send(Server.account.me()).role is :admin) == 1
    })
  })
}
