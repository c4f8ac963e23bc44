import server/access_test { Customer }
import server/scenarios { anonymous }
import server/two_worlds
import ./account { joined, signed_in }
import ./main { play }
import ./people { invited }

// The members all work on the same data, so this is about roles. It finds each export by itself,
// and fails if someone can use one that isn't listed for their role.
test "each role is refused whatever isn't meant for it" with scenarios {
  set_time_limit(5m)
  access_test.run(play, set_up_users, [:shared("/*")])
}

// This plays a scene twice, changing only a secret, and fails if any route then sends an outsider
// something different.
test "only the committee can tell what a member's email address is" with scenarios {
  set_time_limit(5m)
  two_worlds.run(play, worlds => {
    (admin, (bo, _)) = (signed_in("admin"), invited("bo", :ranger))
    _ = worlds.secretly_either(
      owner: admin,
      outsiders: [bo, anonymous()],
      () => admin.post_call(Server.people.invite("Ann", "ann@example.com", :member)),
      () => admin.post_call(Server.people.invite("Ann", "amy@example.com", :member)),
    )
  })
}

// Each role is refused everything but what's listed, so a route that's added later is refused too.
const for_anyone =
  "/_calls/account/* /_calls/profile/* /_calls/reset/* /_calls/session /_calls/sign_out"

const for_members = "{for_anyone} /_calls/villages/list /_calls/villages/one /_calls/record/list /_calls/seasons/list /_calls/harvests/* /_calls/report/* /_calls/overview/* /_calls/deliveries/to_village"

const for_rangers = "{for_members} /_calls/drafts/* /_calls/offers/*"

// This is called for each of two users, on one server. If the test can't make an export work, it
// prints a line to add here.
fn set_up_users(name: Str) -> Customer {
  (admin, waiting, signed_out) = (signed_in("admin"), joined("new-{name}"), joined("old-{name}"))
  expect signed_out.post("/_calls/sign_out", "").status() == 204
  ((member, _), (leaver, leaver_id)) = (invited(name), invited("left-{name}", :committee))
  admin.send(Server.people.set_disabled(leaver_id, true))
  ranger = invited("ranger-{name}", :ranger).0
  Customer {
    people: [copy ranger, copy member],
    staff: [admin],
    staff_only: [
      "/_calls/people/*", "/_calls/seasons/start", "/_calls/villages/add",
      "/_calls/villages/update",
    ],
    refused: [
      (signed_out, "/_calls/account/me"),
      (leaver, "/_calls/account/me /_calls/people/* /_calls/villages/*"),
      (waiting, "/* except {for_anyone}"),
      (ranger, "/* except {for_rangers}"),
      (member, "/* except {for_members}"),
    ],
  }
}
