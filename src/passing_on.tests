// Passing on what was handed back.
import calls { Edit, Seen }
import tasks
import server/scenarios
import ../share/measures { ArrivedWeight }
import ./conservancy { Cast, after_one_harvest, east, liver, north, ribs, west }
import ./deliveries
import ./drafts { NewPortions }
import ./harvests
import ./main { play, restart }
import ./older_data { play_on }
import ./record { record_size }
import ./report
import ./seasons
import ./waiting
import ./account

test "what North hands back goes to the others, and North catches up later" with scenarios {
  play(() => pass_on_norths_delivery(after_one_harvest()))
}

test "passing on is the same on older data, with restarts, and when requests are sent again"
    with scenarios {
  (restarts, repeats) = (each(false, true), each(false, true))
  play_on(
    :before_moves,
    cast => pass_on_norths_delivery(cast, restarts: restarts, repeats: repeats),
  )
}

fn pass_on_norths_delivery(cast: Cast, restarts: Bool = false, repeats: Bool = false) {
  nora = cast.nora.with_header("idempotency-key", "k1")
  lines_before = record_size(cast.bo)
  for _ in 0..if repeats { 2 } else { 1 } {
    nora.send(Server.deliveries.hand_back(1, north, "The river is up"))
    if restarts { restart() }
  }

  expect cast.kilograms().sum() == 60 and cast.figures().waiting_kg == 20
  shown = cast.proposal_to_pass_on(1)
  expect shown.offers.map(it => "{it.portion.cut} to {it.village}")
    == ["Fillet to East", "Ribs to West", "Neck to East"]
  for _ in 0..if repeats { 2 } else { 1 } {
    cast.ranger.with_header("idempotency-key", "k2")
      .send(Server.waiting.pass_on(Seen.of(shown.plan)))
    if restarts { restart() }
  }

  expect record_size(cast.bo) == lines_before + 1
  rows = cast.bo.send(Server.report.spreadsheet(1)).lines()[1..].map(it => Text(it))
  expect rows.size == 5 and rows.count(it => it.ends_with(",North")) == 3
  expect cast.kilograms() == [0, 30, 50] and cast.line() == ["West", "North", "East"]
  season = cast.figures()
  expect season.waiting_kg == 0 and season.steps.map(it => some(it.spread)) == [season.spread]
  expect season.rotation.map(it => it.last?.cut else "") == ["", "Fillet", "Fillet"]
  expect cast.bo.send(Server.harvests.list()).map(it => (it.kg.units, it.prized_cuts, it.awaited))
    == [(800, 1, 4)]
  expect cast.proposed([ribs(20), ribs(10)]) == ["North", "North"]
}

test "a ranger offers just what they saw, and it's a delivery of its own" with scenarios {
  play(() => {
    cast = after_one_harvest()
    cast.hand_back(1, north)
    opened = cast.proposal_to_pass_on(1)
    cast.ann.send(
      Server.deliveries.confirm(1, east, conservancy.report([(4, 14)], "Some had spoiled."))
    )
    expect cast.ranger.send(Server.waiting.pass_on(Seen.of(opened.plan))) fails e
      and e.message.starts_with("The proposal has changed")

    offered = cast.proposal_to_pass_on(1)
    expect cast.pass_on(1) == ["Fillet to East", "Ribs to East", "Neck to West"]
    expect cast.chair.send(Server.waiting.pass_on(Seen.of(offered.plan))) fails e
      and e.message == "Nothing from harvest 1 is waiting now."

    theirs = cast.ann.send(Server.deliveries.to_village(east))
    expect theirs.map(it => (it.kg.units, it.status)) == [(140, :awaited), (200, :short)]
    (whole, round) = (conservancy.report([(1, 4), (2, 10)]), theirs[0].round)
    confirming = Server.deliveries.confirm(1, east, whole, round: round)
    for other in [copy cast.nora, copy cast.bo, copy cast.ranger, copy cast.chair] {
      expect other.send(confirming) fails e and e.kind is :forbidden
    }

    cast.ann.send(confirming)
    short = conservancy.report([(1, 4), (2, 9)], "We weighed it.")
    _ = cast.ann.send(Server.deliveries.correct(1, east, Edit.of(whole, short), round: round))
    expect cast.kilograms() == [0, 27, 46]
    expect cast.bo.send(Server.record.list()).rows[0].text
      .starts_with("Corrected East's passed-on delivery from harvest 1, from 14.0 kg to 13.0 kg")
  })
}

// Each village in turn hands back the fillet and the neck, which leaves nowhere for them to go.
pub fn hand_back_everywhere(cast: Cast) {
  cast.hand_back(1, north)
  _ = cast.pass_on(1)
  cast.hand_back(1, east)
  expect cast.pass_on(1) == ["Fillet to West", "Neck to West"]
  cast.hand_back(1, west)
}

test "meat never goes back to a village, and is written off when none is left" with scenarios {
  play(() => {
    cast = after_one_harvest()
    lines_before = record_size(cast.bo)
    hand_back_everywhere(cast)
    expect cast.ranger.send(Server.waiting.one(1)).proposal is none
    cast.ranger.send(Server.waiting.write_off(1, [1, 3], "It spoiled"))
    season = cast.figures()
    expect cast.kilograms() == [0, 20, 50] and (season.waiting_kg, season.written_off_kg) == (0, 10)
    expect season.shares.map(it => it.prized_cuts) == [1, 1, 1]
    expect cast.line() == ["North", "East", "West"]
    expect record_size(cast.bo) == lines_before + 4
  })
}

test "a village that's left out has its first cut before another has a second" with scenarios {
  play(() => {
    cast = after_one_harvest()
    expect cast.proposed([liver(2), ribs(10)]) == ["East", "West"]
    _ = cast.offer([liver(2), ribs(10)])
    for village_id in [east, west] { cast.hand_back(2, village_id) }
    expect cast.proposal_to_pass_on(2).offers.map(it => it.was_left_out) == [true, false]
    expect cast.pass_on(2) == ["Liver to West", "Ribs to North"]
    cast.hand_back(2, west)
    expect cast.pass_on(2) == ["Liver to North"]
  })
}

test "a village that's left out keeps its place in the line" with scenarios {
  play(() => {
    cast = after_one_harvest()
    _ = cast.offer([liver(2), liver(2)])
    third = [liver(3), ribs(10), NewPortions { cut: "Neck", weight: 6 }]
    expect cast.proposed(third) == ["North", "West", "East"]
    _ = cast.offer(third)
    for village_id in [north, east] { cast.hand_back(3, village_id) }
    expect cast.pass_on(3) == ["Liver to West", "Neck to West"]
    expect cast.line() == ["East", "North", "West"]
  })
}

test "a representative who is only a member can't see a proposal, or pass on" with scenarios {
  play(() => {
    cast = after_one_harvest()
    cast.hand_back(1, north)
    passing = Server.waiting.pass_on(Seen.of(cast.proposal_to_pass_on(1).plan))
    expect cast.ann.send(Server.waiting.one(1)) fails e and e.kind is :forbidden
    expect cast.ann.send(passing) fails e and e.kind is :forbidden
    cast.chair.send(passing)
  })
}

test "a season ends once nothing waits, and keeps what was written off" with scenarios {
  play(() => {
    cast = after_one_harvest()
    cast.hand_back(1, north)
    starting = Server.seasons.start(Seen.of(1), "Dry season")
    expect cast.chair.send(starting) fails e and e.message.contains("harvest 1")
    cast.ranger.send(Server.waiting.write_off(1, [1], "It spoiled"))
    expect cast.pass_on(1) == ["Ribs to West", "Neck to East"]
    expect cast.line() == ["East", "West", "North"]
    cast.chair.send(starting)

    theirs = cast.bo.send(Server.deliveries.to_village(west))
    expect theirs.size == 2 and cast.bo.send(Server.account.me()).village?.awaited == 2
    for late in theirs {
      expect cast.bo.send(
        Server.deliveries.hand_back(1, west, "Too late", round: late.round)
      ) fails e and e.message.starts_with("That season has ended")
      whole = conservancy.report(late.portions.map(it => (it.number, ArrivedWeight(it.weight))))
      cast.confirm(1, west, whole, round: late.round)
    }

    ended = cast.figures(1)
    expect ended.shares.sum(it => it.kg) == 76 and ended.written_off_kg == 4
  })
}

test "a cut that's passed on takes its turn then, and not when its harvest was offered"
    with scenarios {
  play(() => {
    cast = after_one_harvest()
    _ = cast.offer([liver(2), liver(2), liver(2)])  // These go to East, West and North.
    cast.hand_back(1, north)
    expect cast.pass_on(1)[0] == "Fillet to East"
    _ = cast.offer([liver(2)])
    expect cast.line() == ["North", "East", "West"]
    expect cast.figures().rotation.map(it => it.last?.cut else "") == ["Liver", "Fillet", "Liver"]
  })
}

test "a paused village is left out, even of a first cut, and a new or resumed one isn't"
    with scenarios {
  play(() => {
    cast = after_one_harvest()
    cast.hand_back(1, north)
    first = cast.proposal_to_pass_on(1)
    for village_id in [east, west] { cast.pause(village_id) }
    expect cast.ranger.send(Server.waiting.one(1)).proposal is none
    expect cast.ranger.send(Server.waiting.pass_on(Seen.of(first.plan))) fails e
      and e.message == "Every village is paused, or has handed back some of this harvest."

    _ = cast.add_village("South")
    expect cast.proposal_to_pass_on(1).offers.map(it => it.village) == ["South", "South", "South"]
    cast.resume(west)
    expect cast.pass_on(1) == ["Fillet to West", "Ribs to South", "Neck to South"]
  })
}

test "of two passings and a writing off at the same moment, just one succeeds" with scenarios {
  simulate(only: [], () => play(() => {
    cast = after_one_harvest()
    cast.hand_back(1, north)
    passing = Server.waiting.pass_on(Seen.of(cast.proposal_to_pass_on(1).plan))
    replies = tasks.map_index(3, i => match i {
      0 => cast.ranger.post_call(passing)
      1 => cast.chair.post_call(passing)
      else => cast.chair.post_call(Server.waiting.write_off(1, [2], "It spoiled"))
    })

    expect replies.count(it => it.status() == 200) == 1
    season = cast.figures()
    expect (cast.kilograms().sum(), season.waiting_kg, season.written_off_kg)
      == if replies[2].status() == 200 { (60, 10, 10) } else { (80, 0, 0) }
  }))
}
