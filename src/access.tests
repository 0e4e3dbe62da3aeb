import server/access_test { Customer }
import server/scenarios { anonymous }
import server/two_worlds
import ./account { signed_in }
import ./main { play }
import ./people { id_of, invited }

// Everyone works on the same data, so this tests the roles. It finds each export by itself.
test "each route refuses the roles that it isn't for" with scenarios {
  set_time_limit(5m)
  access_test.run(play, set_up_users, [:shared("/*")])
}

// The test above lets a `:shared` route send anything. This one plays a scene twice, changing only
// a secret, and fails if any route then sends an outsider something different.
test "only an admin can tell what a member's email address is" with scenarios {
  set_time_limit(5m)
  two_worlds.run(play, worlds => {
    (admin, bo) = (signed_in("admin"), invited("bo", :researcher))
    _ = worlds.secretly_either(
      owner: admin,
      outsiders: [bo, anonymous()],
      () => admin.post_call(Server.people.invite("Ann", "ann@example.com", :reader)),
      () => admin.post_call(Server.people.invite("Ann", "amy@example.com", :reader)),
    )
  })
}

// What a role may use comes after `except`, so that a route that's added later is refused too.
const not_for_readers = """
  /_calls/* except /_calls/account/* /_calls/reset/* /_calls/session /_calls/sign_out
  /_calls/rulers/list
  """

// This is called for each of two names, on one server.
fn set_up_users(name: Str) -> Customer {
  admin = signed_in("admin")
  (cataloger, researcher) = (invited(name, :cataloger), invited("dr-{name}", :researcher))
  (reader, leaver) = (invited("reader-{name}"), invited("left-{name}", :cataloger))
  admin.send(Server.people.set_disabled(id_of("left-{name}"), true))
  Customer {
    people: [cataloger, researcher],
    staff: [admin],
    staff_only: ["/_calls/people/*"],
    refused: [(reader, not_for_readers), (leaver, "/_calls/rulers/*")],
  }
}
