import tasks
import server/scenarios
import ./conservancy { east, liver, north, ribs, set_up, west }
import ./main { play, restart }

test "each harvest goes on from those that were offered, and not from drafts" with scenarios {
  play(() => {
    cast = set_up(households: [10, 20, 40])
    expect cast.proposed([ribs(20), ribs(60), ribs(30)]) == ["West", "East", "North"]
    expect cast.proposed([ribs(1)]) == ["West"]
    _ = cast.offer([ribs(20), ribs(80), ribs(30)])  // North and West have 2 each, and East has 1.5.
    expect cast.proposed([ribs(11), ribs(1)]) == ["East", "West"]
  })
}

test "a new season clears the kilograms, but not the rotation" with scenarios {
  play(() => {
    cast = set_up()
    _ = cast.offer([liver(2), ribs(400)])  // North has the liver, and West the ribs.
    cast.start_dry_season()
    expect cast.proposed([ribs(9)]) == ["West"]
    expect cast.proposed([liver(2), liver(2), liver(2)]) == ["East", "West", "North"]
  })
}

test "a paused village is passed over, and is first in line when it's back" with scenarios {
  play(() => {
    cast = set_up()
    cast.pause(west)
    expect cast.proposed([liver(1), liver(1), liver(1), ribs(9)])
      == ["North", "East", "North", "East"]
    _ = cast.offer([liver(1), liver(1), liver(1)])
    cast.resume(west)
    expect cast.proposed([liver(1), liver(1)]) == ["West", "East"]
  })
}

test "a ranger can't choose a village by changing the plan" with scenarios {
  play(() => {
    cast = set_up()
    var plan = cast.plan([liver(2)])
    plan.destinations[0].1 = east
    expect cast.ranger.send(Server.offers.make(Seen.of(plan))) fails e
      and e.message.starts_with("The proposal has changed")
  })
}

test "a plan isn't offered once a household count or the season has changed it" with scenarios {
  play(() => {
    cast = set_up()
    plan = cast.plan([ribs(9)])
    if each(true, false) {
      cast.change_village(north, it => { it.households = 50 })
    } else {
      cast.start_dry_season()
    }

    expect cast.ranger.send(Server.offers.make(Seen.of(plan))) fails e
      and e.message.starts_with("The proposal has changed")
  })
}

test "two harvests that are offered at once don't give one village both turns" with scenarios {
  simulate(only: [], () => play(() => {
    cast = set_up()
    (plans, both) =
      ([cast.plan([liver(2)]), cast.plan([liver(3)])], [copy cast.ranger, copy cast.chair])
    replies = tasks.map_index(2, i => both[i].post_call(Server.offers.make(Seen.of(plans[i]))))
    expect replies.count(it => it.contains("The proposal has changed")) == 1
    expect cast.proposed([liver(1)]) == ["East"]
  }))
}

test "a harvest is offered once, even if it's sent again after a restart" with scenarios {
  play(() => {
    cast = set_up()
    offering = Server.offers.make(Seen.of(cast.plan([liver(2)])))
    same_call = cast.ranger.with_header("idempotency-key", "k1")
    expect same_call.send(offering) == 1
    restart()
    expect same_call.send(offering) == 1
    expect cast.chair.send(offering) fails e
      and e.message == "That harvest has already been offered or deleted."
    expect cast.proposed([liver(1)]) == ["East"]
  })
}

test "an empty harvest can't be offered, and a representative can't offer any" with scenarios {
  play(() => {
    cast = set_up()
    expect cast.ranger.send(Server.offers.make(Seen.of(cast.plan([])))) fails e
      and e.message == "Add at least one portion first."
    expect cast.ann.send(Server.offers.make(Seen.of(cast.plan([ribs(9)])))) fails e
      and e.message == "Only a ranger can enter or offer a harvest."
  })
}
