import calls { Seen }
import tasks
import test_tabs { becomes_true, css, wait }
import server/scenarios { anonymous, power_loss, start }
import ../share/measures { ArrivedWeight, Kg }
import ./conservancy { Cast, after_one_harvest, east, liver, north, report, ribs, set_up, west }
import ./harvests
import ./main { play }
import ./people { id_of }
import ./shown_deliveries { Status }

// Harvest 1 sends portion 1 (3 kg) to North, portion 2 (2 kg) to East, and 30 kg to West.
fn with_a_harvest() -> Cast {
  cast = set_up()
  _ = cast.offer([liver(3), liver(2), ribs(30)])
  cast
}

// Harvest 1 sends portion 3 (8 kg) and portion 4 (6 kg) to East.
fn with_two_portions_for_east() -> Cast {
  cast = set_up()
  _ = cast.offer([ribs(90), ribs(50), ribs(8), ribs(6)])
  cast
}

const all_arrived = report([(1, 3)])

test "only a village's own representative can confirm or correct its delivery" with scenarios {
  play(() => {
    cast = with_a_harvest()
    confirming = Server.deliveries.confirm(1, north, all_arrived)
    correcting =
      Server.deliveries.correct(1, north, Edit.of(all_arrived, report([(1, 0)], "Lost.")))
    others = [copy cast.bo, copy cast.ranger, copy cast.chair]
    refusal = "Only North's own representative can confirm its delivery."
    for other in others {
      expect other.send(confirming) fails e and e.message == refusal
    }

    expect anonymous().send(confirming) fails e and e.kind is :signed_out
    expect cast.status(north) is :awaited

    cast.nora.send(confirming)
    for other in others {
      expect other.send(correcting) fails e and e.message == refusal
    }

    power_loss()
    start([])
    expect cast.status(north) is :arrived
  })
}

test "a delivery passes to a village's new representative" with scenarios {
  play(() => {
    cast = with_a_harvest()
    rudi_id = id_of(cast.chair, "rudi")
    cast.change_village(north, it => { it.representative_id = copy rudi_id })
    confirming = Server.deliveries.confirm(1, north, all_arrived)
    expect cast.nora.send(confirming) fails e and e.kind is :forbidden
    cast.ranger.send(confirming)
  })
}

test "a report has to cover just the village's own portions, and explain a difference"
    with scenarios {
  play(() => {
    cast = with_a_harvest()
    for wrong in [report([]), report([(2, 3)]), report([(1, 3), (1, 3)])] {
      expect cast.nora.send(Server.deliveries.confirm(1, north, wrong)) fails e
        and e.message == "Give a weight for each portion in this delivery."
    }

    expect cast.nora.send(Server.deliveries.confirm(1, north, report([(1, 2.9)], " "))) fails e
      and e.message == "Say what happened, since this isn't what was sent."
    expect cast.nora.send(
      Server.deliveries.confirm(cast.offer([liver(1)]), north, report([]))
    ) fails e and e.message == "That harvest had nothing for North."
  })
}

test "a delivery's status says how it compares with what was sent" with scenarios {
  play(() => {
    cast = with_a_harvest()
    cases: List<(ArrivedWeight, Status)> = [
      (3, :arrived), (2.9, :short), (0, :missing), (3.1, :different),
    ]
    (weight, status) = cases[each(0..4)]
    cast.confirm(1, north, report([(1, weight)], "Weighed here."))
    expect cast.status(north) == status
  })
}

test "weights that differ need explaining, even if they come to what was sent" with scenarios {
  play(() => {
    cast = with_two_portions_for_east()
    expect cast.ann.send(Server.deliveries.confirm(1, east, report([(3, 9), (4, 5)]))) fails e
      and e.message == "Say what happened, since this isn't what was sent."
    cast.confirm(1, east, report([(3, 9), (4, 5)], "It was repacked."))
    expect cast.status(east) is :different
  })
}

test "a correction to just the note is saved and recorded" with scenarios {
  play(() => {
    cast = with_a_harvest()
    (was, now) = (report([(1, 1)], "Stolen."), report([(1, 1)], "Spoiled."))
    cast.confirm(1, north, was)
    _ = cast.nora.send(Server.deliveries.correct(1, north, Edit.of(was, now)))
    expect cast.bo.send(Server.deliveries.to_village(north))[0].confirmation?.report == now
    expect cast.bo.send(Server.record.list()).rows[0].text
      .ends_with("(“Stolen.”) to 1.0 kg (“Spoiled.”).")
  })
}

test "a correction that keeps the total says which weights it changed, and whose they were"
    with scenarios {
  play(() => {
    cast = with_two_portions_for_east()
    (was, now) = (report([(3, 0), (4, 6)], "Lost."), report([(3, 6), (4, 0)], "Lost."))
    cast.confirm(1, east, was)
    rudi_id = id_of(cast.chair, "rudi")
    cast.change_village(east, it => { it.representative_id = copy rudi_id })
    _ = cast.ranger.send(Server.deliveries.correct(1, east, Edit.of(was, now)))
    expect cast.bo.send(Server.record.list()).rows[0].text
      == "Corrected East's delivery from harvest 1, from 6.0 kg (“Lost.”) to 6.0 kg (“Lost.”). "
        + "Portion 3 went from 0.0 to 6.0 kg. Portion 4 went from 6.0 to 0.0 kg. "
        + "Ann gave the earlier report."
  })
}

// Reads the weight that a portion had before this line of the record, if the line gives one.
fn earlier_weight(line: Str, portion_number: Int) -> Kg? {
  rest = try line.cut_text("Portion {portion_number} went from ").1
  Kg.read(rest.cut(' ').0)
}

test "whatever a correction replaces can be read back from the record" (
  first: (ArrivedWeight, ArrivedWeight),
  changes: (ArrivedWeight?, ArrivedWeight?),
  is_by_successor: Bool,
) with scenarios {
  set_time_limit(2m)
  play(() => {
    cast = with_two_portions_for_east()
    was = report([(3, first.0), (4, first.1)], "By eye.")
    now = report([(3, changes.0 else first.0), (4, changes.1 else first.1)], "By the scale.")
    cast.confirm(1, east, was)
    if is_by_successor {
      rudi_id = id_of(cast.chair, "rudi")
      cast.change_village(east, it => { it.representative_id = copy rudi_id })
    }

    corrector = if is_by_successor { copy cast.ranger } else { copy cast.ann }
    _ = corrector.send(Server.deliveries.correct(1, east, Edit.of(was, now)))
    entry = copy cast.bo.send(Server.record.list()).rows[0]
    expect now.lines.map(it => earlier_weight(entry.text, it.number) else Kg(it.arrived))
      == was.lines.map(it => Kg(it.arrived))
    expect entry.text.contains("By eye.")
    expect entry.author == "Ann" or entry.text.contains("Ann")
  })
}

test "a village that was short catches up, but its next cut comes after another's first"
    with scenarios {
  play(() => {
    cast = with_a_harvest()  // North has 0.3 kg a household, East 0.2 and West 1.5.
    expect cast.proposed([ribs(9)]) == ["East"]
    cast.confirm(1, north, report([(1, 0)], "It never came."))
    expect cast.proposed([ribs(9)]) == ["North"]
    expect cast.proposed([liver(1)]) == ["West"]
  })
}

test "a delivery that arrives heavier than it was sent counts at the weight that arrived"
    with scenarios {
  play(() => {
    cast = with_a_harvest()  // North has 0.3 kg a household, East 0.2 and West 1.5.
    heavier = report([(2, 8)], "Our scale says more.")
    cast.ann.send(Server.deliveries.confirm(1, east, heavier))  // That's 0.8 kg a household.
    expect cast.kilograms() == [3, 8, 30]
    expect cast.proposed([ribs(9)]) == ["North"]

    lighter = report([(2, 2.5)], "We weighed the crate too.")  // It's still more than was sent.
    _ = cast.ann.send(Server.deliveries.correct(1, east, Edit.of(heavier, lighter)))
    expect cast.kilograms() == [3, 2.5, 30]
    expect cast.proposed([ribs(9)]) == ["East"]
  })
}

test "if a representative confirms on two phones at once, one is told" with scenarios {
  simulate(only: [], () => play(() => {
    cast = with_a_harvest()
    reports = [all_arrived, report([(1, 1)], "Short.")]
    replies =
      tasks.map_index(2, i => cast.nora.post_call(Server.deliveries.confirm(1, north, reports[i])))
    refused = replies.map(it => it.contains("This delivery has already been confirmed."))
    expect refused[0] != refused[1]
    expect cast.status(north) == if refused[0] { Status.short } else { Status.arrived }
  }))
}

test "once a season has ended, a delivery can be confirmed but not corrected" with scenarios {
  play(() => {
    cast = with_a_harvest()
    cast.start_dry_season()
    expect cast.status(north) is :awaited
    cast.confirm(1, north, all_arrived)
    expect cast.nora.send(Server.deliveries.to_village(north)).is_empty()
    expect not cast.nora.send(Server.harvests.one(1)).deliveries[0].may_correct
    change = Edit.of(all_arrived, report([(1, 0)], "Lost."))
    expect cast.nora.send(Server.deliveries.correct(1, north, change)) fails e
      and e.message == "That season has ended, so this can no longer be corrected."
  })
}

test "a call about a delivery that isn't there, or isn't confirmed, says so" with scenarios {
  play(() => {
    (cast, arrived) = (after_one_harvest(), report([(4, 20)]))
    expect cast.ann.send(Server.deliveries.correct(1, east, Edit.of(arrived, arrived))) fails e
      and e.message == "This delivery hasn't been confirmed yet."
    expect cast.confirm(9, east, arrived) fails e and e.message == "There's no such harvest."
    expect cast.ann.send(Server.deliveries.confirm(1, 9, arrived)) fails e
      and e.message == "There's no such village."
    cast.hand_back(1, north)
    expect cast.confirm(1, east, arrived, round: 1) fails e
      and e.message == "That harvest had nothing for East."
  })
}

// ## Through the page

test "a representative confirms a delivery, and others see it at once" with scenarios, test_tabs {
  play(() => {
    cast = with_a_harvest()
    (phone, other) = (cast.nora.open_tab("/villages/1"), cast.bo.open_tab("/harvests/1"))
    expect phone.is_visible("10 households · Represented by Nora")
    expect phone.texts(css("nav .count")) == ["1"]
    expect other.texts(css(".delivery h2")) == ["North", "East", "West"]
    expect other.texts(css(".to-confirm h2")) == ["West"]

    phone.click("It all arrived from harvest 1")
    expect phone.texts(css("section h2")) == ["Wet season", "Confirmed this season"]
    expect phone.count(css("nav .count")) == 0
    wait(2s)
    expect other.texts(css(".delivery header .badge"))
      == ["Arrived", "Not confirmed", "Not confirmed"]
    expect other.is_visible("Confirmed by Nora on 1 Mar 2027")
      and not other.is_visible("Change the weights from harvest 1")
  })
}

test "a representative reports a shortfall, and then corrects it" with scenarios, test_tabs {
  play(() => {
    cast = set_up()
    _ = cast.offer([ribs(90), ribs(50), ribs(8), ribs(6.5)])  // East gets the last two.
    tab = cast.ann.open_tab("/villages/2")
    tab.click("Not as sent from harvest 1")
    tab.type("Kilograms of portion 4", "1.5")
    tab.click("Confirm delivery")
    expect tab.is_visible("Say what happened, since this isn't what was sent.")
    tab.type("What happened?", "The bag was torn.")
    tab.click("Confirm delivery")
    expect tab.texts(css(".delivery li"))
      == ["3 Ribs 8.0 kg", "4 Ribs 6.5 kg 1.5 kg", "Total 14.5 kg 9.5 kg"]
    expect tab.is_visible("5.0 kg short") and tab.is_visible("“The bag was torn.”")

    tab.click("Change the weights from harvest 1")
    expect tab.value("Kilograms of portion 4") == "1.5"
    tab.type("Kilograms of portion 4", "6.5")
    tab.type("What happened?", "")
    tab.click("Save correction")
    expect tab.is_visible("Arrived") and tab.texts(css(".total")) == ["Total 14.5 kg"]
    expect cast.bo.send(Server.record.list()).rows[0].text
      == "Corrected East's delivery from harvest 1, from 9.5 kg (“The bag was torn.”) to 14.5 kg."
        + " Portion 4 went from 1.5 to 6.5 kg."
  })
}

test "members read how each delivery differed from what was sent" with scenarios, test_tabs {
  play(() => {
    cast = after_one_harvest()
    cast.confirm(1, north, report([(1, 4), (2, 6), (3, 10)], "It was repacked."))
    cast.confirm(1, east, report([(4, 0)], "None came."))
    cast.confirm(1, west, report([(5, 37.5)], "Some had spoiled."))
    tab = cast.bo.open_tab("/harvests/1")
    expect tab.texts(css(".delivery header .badge"))
      == ["Not as sent", "Never arrived", "2.5 kg short"]
    tab.visit("/")
    expect tab.texts(css(".stats > div"))[..3] == [
      "Meat shared 57.5 kg Nothing to confirm",
      "Even share 1.44 kg Each, for 40 households",
      "How even 0% Least 0.00, most 2.00 kg",
    ]
    tab.visit("/harvests")
    expect tab.texts(css("tbody .status")) == ["All confirmed"]
  })
}

test "a delivery from a season that has ended is listed until it's confirmed, and is then final"
    with scenarios, test_tabs {
  play(() => {
    cast = after_one_harvest()
    cast.start_dry_season()
    tab = cast.nora.open_tab("/villages/1")
    expect tab.texts(css("section:has(.delivery) :is(h2, h3)"))
      == ["To be confirmed", "Harvest 1: Oryx"]
    expect tab.texts(css(".delivery button")) == ["It all arrived", "Not as sent"]

    tab.click("It all arrived from harvest 1")
    expect tab.count(css(".delivery")) == 0
    expect tab.is_visible("No meat has been offered to this village yet this season.")
    tab.visit("/harvests/1")
    expect tab.texts(css("h1")) == ["Harvest 1: Oryx"]
    expect tab.texts(css(".delivery header"))[0] == "North Arrived"
    expect tab.count(css(".delivery button")) == 0
  })
}

test "a confirmation on a poor connection is saved once it's back" with scenarios, test_tabs {
  play(() => {
    cast = with_a_harvest()
    tab = cast.nora.open_tab("/villages/1")
    tab.set_network(each(:lost_request(2), :lost_reply(1)), only: "/_calls/deliveries/confirm")
    tab.click("It all arrived from harvest 1")
    wait(5s)
    tab.set_network(:ok)
    expect becomes_true(20s, () => tab.is_visible("Arrived"))
    expect not tab.has_text(css("body"), "already been confirmed")
  })
}
