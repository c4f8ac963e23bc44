import calls { Seen }
import tasks
import server/scenarios { anonymous, power_loss, start }
import ./conservancy { Cast, liver, report, ribs, set_up }
import ./main { play }
import ./people { id_of }
import ./seasons

// Harvest 1 sends portion 1 (3 kg) to East, portion 2 (2 kg) to West, and 30 kg to North.
fn with_a_harvest() -> Cast {
  cast = set_up()
  _ = cast.offer([liver(3), liver(2), ribs(30)])
  cast
}

const all_arrived = report([(1, 3)])

fn east_status(cast: Cast) -> Status { cast.bo.send(Server.deliveries.to_village(1))[0].status }

test "only a village's own representative can confirm or correct its delivery" with scenarios {
  play(() => {
    cast = with_a_harvest()
    confirming = Server.deliveries.confirm(1, 1, all_arrived)
    correcting = Server.deliveries.correct(1, 1, Edit.of(all_arrived, report([(1, 0)], "Lost.")))
    others = [copy cast.bo, copy cast.ranger, copy cast.chair]
    refusal = "Only East's own representative can confirm its delivery."
    for other in others {
      expect other.send(confirming) fails e and e.message == refusal
    }

    expect anonymous().send(confirming) fails e and e.kind is :signed_out
    expect east_status(cast) is :awaited

    cast.ann.send(confirming)
    for other in others {
      expect other.send(correcting) fails e and e.message == refusal
    }

    power_loss()
    start([])
    expect east_status(cast) is :arrived
  })
}

test "a delivery passes to a village's new representative" with scenarios {
  play(() => {
    cast = with_a_harvest()
    rudi_id = id_of(cast.chair, "rudi")
    cast.change_village(1, east => { east.representative_id = copy rudi_id })
    confirming = Server.deliveries.confirm(1, 1, all_arrived)
    expect cast.ann.send(confirming) fails e and e.kind is :forbidden
    cast.ranger.send(confirming)
  })
}

test "a report has to cover just the village's own portions, and explain a difference"
    with scenarios {
  play(() => {
    cast = with_a_harvest()
    for wrong in [report([]), report([(2, 3)]), report([(1, 3), (1, 3)])] {
      expect cast.ann.send(Server.deliveries.confirm(1, 1, wrong)) fails e
        and e.message == "Give a weight for each portion in this delivery."
    }

    expect cast.ann.send(Server.deliveries.confirm(1, 1, report([(1, 2.9)], " "))) fails e
      and e.message == "Say what happened, since this isn't what was sent."
    expect cast.ann.send(Server.deliveries.confirm(cast.offer([liver(1)]), 1, report([]))) fails e
      and e.message == "That harvest had nothing for East."
  })
}

test "a delivery's status says how it compares with what was sent" with scenarios {
  play(() => {
    cast = with_a_harvest()
    cases: List<(ArrivedWeight, Status)> = [
      (3, :arrived), (2.9, :short), (0, :missing), (3.1, :different),
    ]
    (weight, status) = cases[each(0..4)]
    cast.ann.send(Server.deliveries.confirm(1, 1, report([(1, weight)], "Weighed here.")))
    expect east_status(cast) == status
  })
}

test "a village that was short catches up, but a lost prized cut still used its turn"
    with scenarios {
  play(() => {
    cast = with_a_harvest()  // East has 0.3 kg a household, West 0.1 and North 0.75.
    expect cast.proposed([ribs(9)]) == ["West"]
    cast.ann.send(Server.deliveries.confirm(1, 1, report([(1, 0)], "It never came.")))
    expect cast.proposed([ribs(9)]) == ["East"]
    expect cast.proposed([liver(1)]) == ["North"]
  })
}

test "if a representative confirms on two phones at once, one is told" with scenarios {
  simulate(only: [], () => play(() => {
    cast = with_a_harvest()
    reports = [all_arrived, report([(1, 1)], "Short.")]
    replies =
      tasks.map_index(2, i => cast.ann.post_call(Server.deliveries.confirm(1, 1, reports[i])))
    refused = replies.map(it => it.contains("This delivery has already been confirmed."))
    expect refused[0] != refused[1]
    expect east_status(cast) == if refused[0] { Status.short } else { Status.arrived }
  }))
}

test "once a season has ended, a delivery can be confirmed but not corrected" with scenarios {
  play(() => {
    cast = with_a_harvest()
    cast.chair.send(Server.seasons.start(Seen.of(1), "Dry season"))
    expect east_status(cast) is :awaited
    cast.ann.send(Server.deliveries.confirm(1, 1, all_arrived))
    expect cast.ann.send(Server.deliveries.to_village(1)).is_empty()
    change = Edit.of(all_arrived, report([(1, 0)], "Lost."))
    expect cast.ann.send(Server.deliveries.correct(1, 1, change)) fails e
      and e.message == "That season has ended, so this can no longer be corrected."
  })
}
