import calls { Edit, Seen }
import server/access_test { Customer }
import server/scenarios { TestClient, anonymous }
import server/two_worlds
import ../share/measures { Households }
import ./account { joined, signed_in }
import ./conservancy { liver, oryx, report, ribs, set_up }
import ./deliveries
import ./drafts
import ./main { play }
import ./offers
import ./overview
import ./people { id_of, invited, seen_as }
import ./seasons
import ./villages { Details }
import ./waiting

// The members all work on the same data, so this is about roles. It finds each export by itself,
// and fails if someone can use one that isn't listed for their role.
test "each role is refused whatever isn't meant for it" with scenarios {
  set_time_limit(5m)
  access_test.run(play, set_up_users, [:shared("/*")])
}

// ## Secrets
// Each of these plays a scene twice, changing only a secret, and fails if any route then sends an
// outsider something different.

test "only the committee can tell what a member's email address is" with scenarios {
  set_time_limit(5m)
  two_worlds.run(play, worlds => {
    cast = set_up()
    _ = cast.enter([])
    _ = worlds.secretly_either(
      owner: cast.chair,
      outsiders: [copy cast.ranger, anonymous()],
      () => cast.chair.post_call(Server.people.invite("Cy", "cy@example.com", :member)),
      () => cast.chair.post_call(Server.people.invite("Cy", "di@example.com", :member)),
    )
  })
}

test "someone who hasn't been let in can't tell what has been offered" with scenarios {
  set_time_limit(5m)
  two_worlds.run(play, worlds => {
    cast = set_up()
    plan = cast.plan([liver(2)])
    _ = worlds.secretly(
      owner: cast.ranger,
      outsiders: [joined("new"), anonymous()],
      () => cast.ranger.post_call(Server.offers.make(Seen.of(plan))),
    )
  })
}

test "only rangers and the committee can tell that a harvest is being entered" with scenarios {
  set_time_limit(5m)
  two_worlds.run(play, worlds => {
    cast = set_up()
    _ = worlds.secretly(
      owner: cast.ranger,
      outsiders: [copy cast.ann],
      () => cast.ranger.post_call(Server.drafts.start(oryx())),
    )
  })
}

// ## Roles

// Each role is refused everything but what's listed, so a route that's added later is refused too.
const for_anyone = """
  /_calls/account/* /_calls/profile/* /_calls/reset/* /_calls/session /_calls/sign_out
  """

const for_members = """
  {for_anyone} /_calls/deliveries/to_village /_calls/harvests/* /_calls/overview/* /_calls/record/*
  /_calls/report/* /_calls/seasons/list /_calls/villages/list /_calls/villages/one
  """

const for_representatives = "{for_members} /_calls/deliveries/*"
const for_rangers = "{for_members} /_calls/drafts/* /_calls/offers/* /_calls/waiting/*"

// This is called for each of two names, on one server. If the test can't make an export work, it
// prints a line to add here.
fn set_up_users(name: Str) -> Customer {
  (chair, waiting, signed_out) = (signed_in("admin"), joined("new-{name}"), joined("old-{name}"))
  expect signed_out.post("/_calls/sign_out", "").status() == 204
  (leaver, leaver_id) = invited("left-{name}", :committee)
  chair.send(Server.people.set_disabled(leaver_id, seen_as(:committee), true))
  chair.send(Server.people.invite("Absent", "absent-{name}@example.com", :member))
  chair.send(Server.people.withdraw(id_of(chair, "absent-{name}"), seen_as(:member)))
  (member, ranger) = (invited(name).0, invited("ranger-{name}", :ranger).0)
  representative = deliver_to_new_village(name, chair, ranger)
  Customer {
    people: [copy ranger, copy representative, copy member],
    staff: [copy chair],
    staff_only: [
      "/_calls/people/*", "/_calls/seasons/start", "/_calls/villages/add",
      "/_calls/villages/update",
    ],
    refused: [
      (signed_out, "/_calls/account/me"),
      (leaver, "/_calls/account/me /_calls/people/* /_calls/villages/*"),
      (waiting, "/* except {for_anyone}"),
      (member, "/* except {for_members}"),
      (representative, "/* except {for_representatives}"),
      (ranger, "/* except {for_rangers}"),
      (chair, "/_calls/deliveries/confirm /_calls/deliveries/correct"),
    ],
  }
}

// Takes three harvests to a new village, which hands two back and confirms the last. It gets them
// by being the largest in a new season. Returns that village's representative.
fn deliver_to_new_village(name: Str, chair: TestClient, ranger: TestClient) -> TestClient {
  (representative, representative_id) = invited("for-{name}")
  details = Details { name: "{name}", households: 2, representative_id }
  id = chair.send(Server.villages.add(details))
  largest = Details { ..details, households: Households(100 * id) }
  _ = chair.send(Server.villages.update(id, Edit.of(details, largest)))
  chair.send(Server.seasons.start(Seen.of(chair.send(Server.seasons.list()).size), "{name}"))

  _ = chair.send(Server.villages.add(Details { name: "Near {name}", households: 1 }))
  spoiled = offer_ribs(ranger)
  representative.send(Server.deliveries.hand_back(spoiled, id, "The river is up"))
  ranger.send(Server.waiting.write_off(spoiled, [1], "It spoiled"))

  passed = offer_ribs(ranger)
  representative.send(Server.deliveries.hand_back(passed, id, "The river is up"))
  proposal = ranger.send(Server.waiting.one(passed)).proposal else panic("a village is near")
  ranger.send(Server.waiting.pass_on(Seen.of(proposal.plan)))

  number = offer_ribs(ranger)
  ranger.send(Server.drafts.add_portions(ranger.send(Server.drafts.start(oryx())), ribs(9)))

  representative.send(Server.deliveries.confirm(number, id, report([(1, 2)])))
  _ = representative.send(
    Server.deliveries.correct(number, id, Edit.of(report([(1, 2)]), report([(1, 1)], "Short.")))
  )
  _ = representative.send(Server.overview.of_season(1))
  representative
}

fn offer_ribs(ranger: TestClient) -> Int {
  draft_id = ranger.send(Server.drafts.start(oryx()))
  ranger.send(Server.drafts.add_portions(draft_id, ribs(2)))
  ranger.send(Server.offers.make(Seen.of(ranger.send(Server.offers.proposal(draft_id)).plan)))
}
