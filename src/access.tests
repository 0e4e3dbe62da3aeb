import calls { Edit, Seen }
import server/access_test { Customer }
import server/scenarios { anonymous }
import server/two_worlds
import ../share/dating { Reign }
import ./chronologies
import ./importing
import ./main { play }
import ./objects
import ./people
import ./reigns
import ./samples
import ./shelves
import ./helpers/cataloging { stela }
import ./helpers/registers { saving, upload }
import ./helpers/research { add_chronology, add_rulers }
import ./helpers/users { id_of, invited, signed_in }

// Everyone works on the same data, so this tests the roles. It finds each export by itself.
test "each route refuses the roles that it isn't for" with scenarios {
  set_time_limit(5m)
  access_test.run(play, set_up_users, [:shared("/*")])
}

// The test above lets a `:shared` route send anything. This one plays a scene twice, changing only
// a secret, and fails if any route then sends an outsider something different.
test "only an admin can tell what a member's email address is" with scenarios {
  set_time_limit(5m)
  two_worlds.run(play, worlds => {
    (admin, bo) = (signed_in("admin"), invited("bo", :cataloger))
    add_rulers(bo, ["Ay"])
    _ = worlds.secretly_either(
      owner: admin,
      outsiders: [copy bo, anonymous()],
      () => admin.post_call(Server.people.invite("Ann", "ann@example.com", :reader)),
      () => admin.post_call(Server.people.invite("Ann", "amy@example.com", :reader)),
    )

    _ = bo.send(Server.objects.add(stela("A1", "Ay", 1)))
    _ = bo.post_call(Server.samples.load())
    _ = bo.send(saving(bo, "Number,Description,Ruler\nA2,Jar,Ay"))
  })
}

test "readers and researchers can't tell where an object is kept" with scenarios {
  set_time_limit(5m)
  two_worlds.run(play, worlds => {
    (mona, outsiders) =
      (invited("mona", :cataloger), [invited("hana", :researcher), invited("rana")])
    add_rulers(mona, ["Ay"])
    id = mona.send(Server.objects.add(stela("A1", "Ay", 1)))
    _ = worlds.secretly(
      owner: mona,
      outsiders: outsiders,
      () => mona.post_call(Server.shelves.set(id, Edit.of("", "Bay 4"))),
    )

    for outsider in outsiders {
      _ = outsider.post_call(Server.objects.add(stela("A2", "Ay", 1)))
      _ = outsider.post_call(Server.samples.load())
      file = upload("Number,Place\nA1,Bay 4")
      _ = outsider.post_call(Server.importing.preview(file))
      _ = outsider.post_call(Server.importing.save(file, true, Seen.of("")))
    }
  })
}

// What a role may use comes after `except`, so that a route that's added later is refused too.
const not_for_readers = """
  /_calls/* except /_calls/account/* /_calls/reset/* /_calls/session /_calls/sign_out
  /_calls/rulers/list /_calls/chronologies/list /_calls/chronologies/get /_calls/reigns/list
  /_calls/maintainers/team /_calls/objects/get /_calls/readings/* /_calls/catalog/*
  /_calls/samples/is_offered /_calls/comparisons/* /_calls/timeline/* /_calls/shelves/of
  /_calls/rulers/object_counts /_calls/chronologies/history_before
  """

const not_for_catalogers = """
  /_calls/chronologies/* /_calls/reigns/* /_calls/maintainers/* /_calls/pasting/*
  except /_calls/chronologies/list /_calls/chronologies/get /_calls/reigns/list
  /_calls/maintainers/team /_calls/chronologies/history_before
  """

const not_for_researchers =
  "/_calls/objects/* /_calls/shelves/set /_calls/importing/* except /_calls/objects/get"

// This is called for each of two names, on one server.
fn set_up_users(name: Str) -> Customer {
  admin = signed_in("admin")
  (cataloger, researcher) = (invited(name, :cataloger), invited("dr-{name}", :researcher))
  (reader, leaver) = (invited("reader-{name}"), invited("left-{name}", :cataloger))
  admin.send(Server.people.set_disabled(id_of("left-{name}"), true))
  add_rulers(cataloger, ["{name} I", "{name} II", "{name} III"])
  id = add_chronology(researcher, name, [("{name} I", 1300, 10)])
  _ = researcher.send(Server.chronologies.add(chronologies.Source { name: "{name} 2" }, id))
  researcher.send(Server.reigns.add(id, "{name} II", Reign { start: 1290, length: 5 }))
  _ = cataloger.send(Server.objects.add(stela(name, "{name} I", 3)))
  _ = cataloger.send(saving(cataloger, "Number,Description,Ruler\n{name} 2,Jar,{name} I"))
  Customer {
    people: [copy cataloger, copy researcher],
    staff: [admin],
    staff_only: ["/_calls/people/*", "/_calls/samples/load"],
    refused: [
      (reader, not_for_readers),
      (cataloger, not_for_catalogers),
      (researcher, not_for_researchers),
      (leaver, "/_calls/rulers/*"),
    ],
  }
}
