import calls { Seen }
import tasks
import test_tabs { becomes_true, css, wait }
import server/scenarios { anonymous, power_loss, start }
import ./conservancy { Cast, liver, report, ribs, set_up }
import ./harvests
import ./main { play }
import ./overview
import ./people { id_of }
import ./seasons

// Harvest 1 sends portion 1 (3 kg) to East, portion 2 (2 kg) to West, and 30 kg to North.
fn with_a_harvest() -> Cast {
  cast = set_up()
  _ = cast.offer([liver(3), liver(2), ribs(30)])
  cast
}

const all_arrived = report([(1, 3)])

fn east_status(cast: Cast) -> Status { cast.bo.send(Server.deliveries.to_village(1))[0].status }

test "only a village's own representative can confirm or correct its delivery" with scenarios {
  play(() => {
    cast = with_a_harvest()
    confirming = Server.deliveries.confirm(1, 1, all_arrived)
    correcting = Server.deliveries.correct(1, 1, Edit.of(all_arrived, report([(1, 0)], "Lost.")))
    others = [copy cast.bo, copy cast.ranger, copy cast.chair]
    refusal = "Only East's own representative can confirm its delivery."
    for other in others {
      expect other.send(confirming) fails e and e.message == refusal
    }

    expect anonymous().send(confirming) fails e and e.kind is :signed_out
    expect east_status(cast) is :awaited

    cast.ann.send(confirming)
    for other in others {
      expect other.send(correcting) fails e and e.message == refusal
    }

    power_loss()
    start([])
    expect east_status(cast) is :arrived
  })
}

test "a delivery passes to a village's new representative" with scenarios {
  play(() => {
    cast = with_a_harvest()
    rudi_id = id_of(cast.chair, "rudi")
    cast.change_village(1, east => { east.representative_id = copy rudi_id })
    confirming = Server.deliveries.confirm(1, 1, all_arrived)
    expect cast.ann.send(confirming) fails e and e.kind is :forbidden
    cast.ranger.send(confirming)
  })
}

test "a report has to cover just the village's own portions, and explain a difference"
    with scenarios {
  play(() => {
    cast = with_a_harvest()
    for wrong in [report([]), report([(2, 3)]), report([(1, 3), (1, 3)])] {
      expect cast.ann.send(Server.deliveries.confirm(1, 1, wrong)) fails e
        and e.message == "Give a weight for each portion in this delivery."
    }

    expect cast.ann.send(Server.deliveries.confirm(1, 1, report([(1, 2.9)], " "))) fails e
      and e.message == "Say what happened, since this isn't what was sent."
    expect cast.ann.send(Server.deliveries.confirm(cast.offer([liver(1)]), 1, report([]))) fails e
      and e.message == "That harvest had nothing for East."
  })
}

test "a delivery's status says how it compares with what was sent" with scenarios {
  play(() => {
    cast = with_a_harvest()
    cases: List<(ArrivedWeight, Status)> = [
      (3, :arrived), (2.9, :short), (0, :missing), (3.1, :different),
    ]
    (weight, status) = cases[each(0..4)]
    cast.ann.send(Server.deliveries.confirm(1, 1, report([(1, weight)], "Weighed here.")))
    expect east_status(cast) == status
  })
}

test "weights that differ need explaining, even if they come to what was sent" with scenarios {
  play(() => {
    cast = set_up()
    _ = cast.offer([ribs(90), ribs(50), ribs(8), ribs(6)])  // East gets the last two.
    expect cast.ann.send(Server.deliveries.confirm(1, 1, report([(3, 9), (4, 5)]))) fails e
      and e.message == "Say what happened, since this isn't what was sent."
    cast.ann.send(Server.deliveries.confirm(1, 1, report([(3, 9), (4, 5)], "It was repacked.")))
    expect east_status(cast) is :different
  })
}

test "a correction to just the note is saved and recorded" with scenarios {
  play(() => {
    cast = with_a_harvest()
    (was, now) = (report([(1, 1)], "Stolen."), report([(1, 1)], "Spoiled."))
    cast.ann.send(Server.deliveries.confirm(1, 1, was))
    _ = cast.ann.send(Server.deliveries.correct(1, 1, Edit.of(was, now)))
    expect cast.bo.send(Server.deliveries.to_village(1))[0].confirmation?.report == now
    expect cast.bo.send(Server.record.list()).rows[0].text
      .ends_with("(“Stolen.”) to 1.0 kg (“Spoiled.”).")
  })
}

test "a correction that keeps the total says which weights it changed, and whose they were"
    with scenarios {
  play(() => {
    cast = set_up()
    _ = cast.offer([ribs(90), ribs(50), ribs(8), ribs(6)])  // East gets the last two.
    (was, now) = (report([(3, 0), (4, 6)], "Lost."), report([(3, 6), (4, 0)], "Lost."))
    cast.ann.send(Server.deliveries.confirm(1, 1, was))
    rudi_id = id_of(cast.chair, "rudi")
    cast.change_village(1, east => { east.representative_id = copy rudi_id })
    _ = cast.ranger.send(Server.deliveries.correct(1, 1, Edit.of(was, now)))
    expect cast.bo.send(Server.record.list()).rows[0].text
      == "Corrected East's delivery from harvest 1, from 6.0 kg (“Lost.”) to 6.0 kg (“Lost.”). "
        + "Portion 3 went from 0.0 to 6.0 kg. Portion 4 went from 6.0 to 0.0 kg. "
        + "Ann gave the earlier report."
  })
}

// Reads the weight that a portion had before this line of the record, if the line gives one.
fn earlier_weight(line: Str, portion_number: Int) -> Kg? {
  rest = try line.cut_text("Portion {portion_number} went from ").1
  Kg.read(rest.cut(' ').0)
}

test "whatever a correction replaces can be read back from the record" (
  first: (ArrivedWeight, ArrivedWeight),
  changes: (ArrivedWeight?, ArrivedWeight?),
  is_by_successor: Bool,
) with scenarios {
  set_time_limit(2m)
  play(() => {
    cast = set_up()
    _ = cast.offer([ribs(90), ribs(50), ribs(8), ribs(6)])  // East gets the last two.
    was = report([(3, first.0), (4, first.1)], "By eye.")
    now = report([(3, changes.0 else first.0), (4, changes.1 else first.1)], "By the scale.")
    cast.ann.send(Server.deliveries.confirm(1, 1, was))
    if is_by_successor {
      rudi_id = id_of(cast.chair, "rudi")
      cast.change_village(1, east => { east.representative_id = copy rudi_id })
    }

    corrector = if is_by_successor { copy cast.ranger } else { copy cast.ann }
    _ = corrector.send(Server.deliveries.correct(1, 1, Edit.of(was, now)))
    entry = copy cast.bo.send(Server.record.list()).rows[0]
    expect now.lines.map(it => earlier_weight(entry.text, it.number) else Kg(it.arrived))
      == was.lines.map(it => Kg(it.arrived))
    expect entry.text.contains("By eye.")
    expect entry.author == "Ann" or entry.text.contains("Ann")
  })
}

test "a village that was short catches up, but a lost prized cut still used its turn"
    with scenarios {
  play(() => {
    cast = with_a_harvest()  // East has 0.3 kg a household, West 0.1 and North 0.75.
    expect cast.proposed([ribs(9)]) == ["West"]
    cast.ann.send(Server.deliveries.confirm(1, 1, report([(1, 0)], "It never came.")))
    expect cast.proposed([ribs(9)]) == ["East"]
    expect cast.proposed([liver(1)]) == ["North"]
  })
}

test "a delivery that arrives heavier than it was sent counts at the weight that arrived"
    with scenarios {
  play(() => {
    cast = with_a_harvest()  // East has 0.3 kg a household, West 0.1 and North 0.75.
    heavier = report([(2, 8)], "Our scale says more.")
    cast.bo.send(Server.deliveries.confirm(1, 2, heavier))  // That's 0.4 kg a household.
    expect tenths_by_village(cast) == [30, 80, 300]
    expect cast.proposed([ribs(9)]) == ["East"]

    lighter = report([(2, 5)], "We weighed the crate too.")  // It's still more than was sent.
    _ = cast.bo.send(Server.deliveries.correct(1, 2, Edit.of(heavier, lighter)))
    expect tenths_by_village(cast) == [30, 50, 300]
    expect cast.proposed([ribs(9)]) == ["West"]
  })
}

fn tenths_by_village(cast: Cast) -> List<Int> {
  season = cast.bo.send(Server.overview.of_season(none)) else panic("one has started")
  season.shares.sorted_by(it => it.id).map(it => it.kg.units)
}

test "if a representative confirms on two phones at once, one is told" with scenarios {
  simulate(only: [], () => play(() => {
    cast = with_a_harvest()
    reports = [all_arrived, report([(1, 1)], "Short.")]
    replies =
      tasks.map_index(2, i => cast.ann.post_call(Server.deliveries.confirm(1, 1, reports[i])))
    refused = replies.map(it => it.contains("This delivery has already been confirmed."))
    expect refused[0] != refused[1]
    expect east_status(cast) == if refused[0] { Status.short } else { Status.arrived }
  }))
}

test "once a season has ended, a delivery can be confirmed but not corrected" with scenarios {
  play(() => {
    cast = with_a_harvest()
    cast.chair.send(Server.seasons.start(Seen.of(1), "Dry season"))
    expect east_status(cast) is :awaited
    cast.ann.send(Server.deliveries.confirm(1, 1, all_arrived))
    expect cast.ann.send(Server.deliveries.to_village(1)).is_empty()
    expect not cast.ann.send(Server.harvests.one(1)).deliveries[0].may_correct
    change = Edit.of(all_arrived, report([(1, 0)], "Lost."))
    expect cast.ann.send(Server.deliveries.correct(1, 1, change)) fails e
      and e.message == "That season has ended, so this can no longer be corrected."
  })
}

// ## Through the page

test "a representative confirms a delivery, and others see it at once" with scenarios, test_tabs {
  play(() => {
    cast = with_a_harvest()
    (phone, other) = (cast.ann.open_tab("/villages/1"), cast.bo.open_tab("/harvests/1"))
    expect phone.is_visible("10 households · Represented by Ann")
    expect phone.texts(css("nav .count")) == ["1"]
    expect other.texts(css(".delivery h2")) == ["East", "West", "North"]
    expect other.texts(css(".to-confirm h2")) == ["West"]

    phone.click("It all arrived from harvest 1")
    expect phone.texts(css("section h2")) == ["Wet season", "Confirmed this season"]
    expect phone.count(css("nav .count")) == 0
    wait(2s)
    expect other.texts(css(".delivery header .badge"))
      == ["Arrived", "Not confirmed", "Not confirmed"]
    expect other.is_visible("Confirmed by Ann on 1 Mar 2027")
      and not other.is_visible("Change the weights from harvest 1")
  })
}

test "a representative reports a shortfall, and then corrects it" with scenarios, test_tabs {
  play(() => {
    cast = set_up()
    _ = cast.offer([ribs(90), ribs(50), ribs(8), ribs(6.5)])  // East gets the last two.
    tab = cast.ann.open_tab("/villages/1")
    tab.click("Not as sent from harvest 1")
    tab.type("Kilograms of portion 4", "1.5")
    tab.click("Confirm delivery")
    expect tab.is_visible("Say what happened, since this isn't what was sent.")
    tab.type("What happened?", "The bag was torn.")
    tab.click("Confirm delivery")
    expect tab.texts(css(".delivery li"))
      == ["3 Ribs 8.0 kg", "4 Ribs 6.5 kg 1.5 kg", "Total 14.5 kg 9.5 kg"]
    expect tab.is_visible("5.0 kg short") and tab.is_visible("“The bag was torn.”")

    tab.click("Change the weights from harvest 1")
    expect tab.value("Kilograms of portion 4") == "1.5"
    tab.type("Kilograms of portion 4", "6.5")
    tab.type("What happened?", "")
    tab.click("Save correction")
    expect tab.is_visible("Arrived") and tab.texts(css(".total")) == ["Total 14.5 kg"]
    expect cast.bo.send(Server.record.list()).rows[0].text
      == "Corrected East's delivery from harvest 1, from 9.5 kg (“The bag was torn.”) to 14.5 kg."
        + " Portion 4 went from 1.5 to 6.5 kg."
  })
}

test "a confirmation on a poor connection is saved once it's back" with scenarios, test_tabs {
  play(() => {
    cast = with_a_harvest()
    tab = cast.ann.open_tab("/villages/1")
    tab.set_network(each(:lost_request(2), :lost_reply(1)), only: "/_calls/deliveries/confirm")
    tab.click("It all arrived from harvest 1")
    wait(5s)
    tab.set_network(:ok)
    expect becomes_true(20s, () => tab.is_visible("Arrived"))
    expect not tab.has_text(css("body"), "already been confirmed")
  })
}
