// A prized cut that never arrived gives its village the turn back, and members can see that.
import calls { Edit, Seen }
import tasks
import test_tabs { css, wait }
import server/scenarios
import ../share/measures { ArrivedWeight }
import ./arrivals { Report }
import ./conservancy { Cast, after_one_harvest, east, liver, livers, north, ribs, set_up, west }
import ./deliveries
import ./drafts { NewPortions }
import ./harvests
import ./main { play, restart }
import ./offers
import ./older_data { play_on }
import ./people { id_of }
import ./record { record_lines, record_size }
import ./report

// Harvest 1 sent a 2 kg liver to each village, and those all arrived. Harvest 2 has sent this, and
// none of it is confirmed:
//
//   North   10 households   1 Fillet (prized) 4 kg, 2 Neck 6 kg
//   East    10 households   3 Tongue (prized) 3 kg, 4 Ribs 10 kg
//   West    20 households   5 Shoulder 20 kg
fn with_a_fillet_on_its_way() -> Cast {
  cast = set_up()
  _ = cast.offer(livers(3))
  for id in [north, east, west] { cast.confirm(1, id, conservancy.report([(id, 2)])) }
  _ = cast.offer([
    NewPortions { cut: "Fillet", weight: 4, is_prized: true },
    NewPortions { cut: "Neck", weight: 6 },
    NewPortions { cut: "Tongue", weight: 3, is_prized: true },
    ribs(10),
    NewPortions { cut: "Shoulder", weight: 20 },
  ])

  expect cast.line() == ["West", "North", "East"]
  cast
}

const missing = "It wasn't on the truck."

fn fillet_at(fillet: ArrivedWeight, neck: ArrivedWeight = 6) -> Report {
  conservancy.report([(1, fillet), (2, neck)], missing)
}

fn no_tongue() -> Report { conservancy.report([(3, 0), (4, 10)], missing) }

fn correct_north(cast: Cast, was: Report, now: Report) {
  _ = cast.nora.send(Server.deliveries.correct(2, north, Edit.of(was, now)))
}

// These go in the order that the villages were added.
fn prized_cuts(cast: Cast, season: Int? = none) -> List<Int> {
  cast.figures(season).shares.sorted_by(it => it.id).map(it => it.prized_cuts)
}

fn last_cuts(cast: Cast) -> List<Text> { cast.figures().rotation.map(it => it.last?.cut else "") }

// Gives each line of a harvest's deliveries on which a member reads that a turn was given back.
fn given_back(cast: Cast, harvest_number: Int) -> List<Text> {
  cast.bo.open_tab("/harvests/{harvest_number}")
    .texts(css(".delivery li"))
    .filter(it => it.contains("Turn given back"))
}

const lost_fillet = "1 Fillet Prized Turn given back 4.0 kg 0.0 kg"

// ## Giving the turn back

test "a village whose cut never arrived gets back its place in the line" with scenarios, test_tabs {
  play(() => {
    cast = with_a_fillet_on_its_way()
    cast.confirm(2, north, fillet_at(0))
    expect_fillet_is_lost(cast)
  })
}

fn expect_fillet_is_lost(cast: Cast) {
  expect cast.line() == ["North", "West", "East"]
    and last_cuts(cast) == ["Liver", "Liver", "Tongue"]
  expect cast.kilograms() == [8, 15, 22] and prized_cuts(cast) == [1, 2, 1]
  expect given_back(cast, 2) == [lost_fillet]
  expect cast.bo.send(Server.harvests.list()).map(it => (it.number, it.prized_cuts))
    == [(2, 2), (1, 3)]
  expect cast.bo.send(Server.report.spreadsheet(1))
    .lines()
    .any(it => it.ends_with(",North,1,Fillet,Yes,4.0,0.0,Nora,{missing},Confirmed,"))
  expect cast.offer_cuts(3) == "North West East"
}

test "a cut that arrives short is a turn, whatever else is missing" with scenarios, test_tabs {
  play(() => {
    cast = with_a_fillet_on_its_way()
    cast.confirm(2, north, fillet_at(0.1, neck: 0))
    expect cast.line() == ["West", "North", "East"] and prized_cuts(cast) == [2, 2, 1]
    expect given_back(cast, 2).is_empty()
  })
}

test "a lost cut changes an open proposal, and two keep their old order" with scenarios {
  play(() => {
    cast = with_a_fillet_on_its_way()
    opened = cast.plan(livers(1))
    expect opened.destinations.map(it => it.1) == [west]
    cast.confirm(2, east, no_tongue())
    expect cast.line() == ["East", "West", "North"]
    expect cast.ranger.send(Server.offers.make(Seen.of(opened))) fails e
      and e.message.starts_with("The proposal has changed")

    cast.confirm(2, north, fillet_at(0, neck: 0))
    expect cast.line() == ["North", "East", "West"]
  })
}

test "a correction uses the turn again or gives it back, and changes no offer" with scenarios {
  play(() => {
    cast = with_a_fillet_on_its_way()
    cast.confirm(2, north, fillet_at(0))
    expect cast.offer_cuts(1) == "North"
    third = cast.bo.send(Server.harvests.one(3))

    correct_north(cast, fillet_at(0), fillet_at(4))
    expect cast.bo.send(Server.harvests.one(3)) == third
    expect cast.line() == ["West", "East", "North"] and cast.owed() == [("West", 1)]

    correct_north(cast, fillet_at(4), fillet_at(0))
    correct_north(cast, fillet_at(0), Report { ..fillet_at(0), note: "We looked again." })
    expect prized_cuts(cast) == [2, 2, 1] and cast.owed().is_empty()

    // So North has as many turns as East, and one more than West.
    expect cast.proposed(livers(4)) == ["West", "East", "North", "West"]
  })
}

test "a cut that's handed back stays a turn, and one that's passed on can be lost"
    with scenarios, test_tabs {
  play(() => {
    cast = with_a_fillet_on_its_way()
    cast.hand_back(2, north)
    expect cast.line() == ["West", "North", "East"]
    expect cast.pass_on(2) == ["Fillet to West", "Neck to West"]
    expect cast.line() == ["North", "East", "West"]
    expect cast.ann.open_tab("/harvests/2").texts(css(".move .left-out"))
      == ["Left out for handing back some of this harvest: North."]

    cast.confirm(2, west, fillet_at(0), round: 2)
    expect cast.line() == ["West", "North", "East"] and cast.figures().waiting_kg == 0
    expect last_cuts(cast) == ["Liver", "Fillet", "Tongue"] and prized_cuts(cast) == [2, 2, 1]
    expect given_back(cast, 2) == [lost_fillet]
  })
}

test "a cut that's confirmed as lost after its season has ended is made up" with scenarios {
  play(() => {
    cast = with_a_fillet_on_its_way()
    expect cast.offer_cuts(2) == "West North"
    cast.start_dry_season()
    cast.confirm(2, east, no_tongue())
    expect cast.owed() == [("East", 1)] and prized_cuts(cast, 1) == [3, 1, 2]
    expect cast.offer_cuts(2) == "East* West"
  })
}

test "a 0 kg that an earlier release saved gives the turn back" with scenarios, test_tabs {
  restarts = each(false, true)
  play_on(:before_lost_cuts, cast => {
    if restarts { restart() }

    expect_fillet_is_lost(cast)
  })
}

// ## Beside the other rules

test "a village whose only cut is lost isn't offered a second before another has a first"
    with scenarios {
  play(() => {
    cast = set_up()
    _ = cast.offer(livers(2))
    cast.confirm(1, east, conservancy.report([(2, 0)], missing))
    expect cast.line() == ["West", "East", "North"] and last_cuts(cast) == ["", "", "Liver"]
    expect cast.proposed(livers(4)) == ["West", "East", "North", "West"]
  })
}

test "a new village starts by the new counts, and a start that's already set stays" with scenarios {
  is_added_first = each(true, false)
  play(() => {
    cast = with_a_fillet_on_its_way()
    if is_added_first { _ = cast.add_village("South") }
    cast.confirm(2, north, fillet_at(0))
    cast.confirm(2, east, no_tongue())
    if not is_added_first { _ = cast.add_village("South") }

    // South has started at one or at zero, which shows once North has two turns again.
    expect cast.owed().is_empty()
    correct_north(cast, fillet_at(0), fillet_at(4))
    expect cast.owed() == if is_added_first { [] } else { [("South", 1)] }
  })
}

// There, harvest 2 sent two cuts each to East and West, before turns were counted.
test "a cut from before turns were counted is never lost, until it's passed on"
    with scenarios, test_tabs {
  play_on(:before_turns, cast => {
    cast.change_village(east, it => { it.representative_id = id_of(cast.chair, "Ann") })
    before = cast.figures()
    lose_newest_delivery(cast)
    expect cast.figures().rotation == before.rotation and prized_cuts(cast) == [1, 3, 3]
    expect given_back(cast, 2).is_empty()

    cast.chair.send(Server.deliveries.hand_back(2, west, "The river is up"))
    expect cast.pass_on(2).size == 2 and prized_cuts(cast) == [2, 4, 3]
    expect cast.line() == ["West", "North", "East"]
    lose_newest_delivery(cast)
    expect cast.line() == ["East", "West", "North"] and prized_cuts(cast) == [2, 3, 3]
    expect given_back(cast, 2).size == 1
  })
}

fn lose_newest_delivery(cast: Cast) {
  newest = copy cast.ann.send(Server.deliveries.to_village(east))[0]
  nothing = conservancy.report(newest.portions.map(it => (it.number, ArrivedWeight(0))), missing)
  cast.confirm(newest.harvest_number, east, nothing, round: newest.round)
}

test "an offer at the same moment as a lost cut is either made as it was seen, or refused"
    with scenarios {
  simulate(only: [], () => play(() => {
    cast = with_a_fillet_on_its_way()
    offering = Server.offers.make(Seen.of(cast.plan(livers(1))))
    replies = tasks.map_index(2, i => match i {
      0 => cast.ranger.post_call(offering)
      else => cast.ann.post_call(Server.deliveries.confirm(2, east, no_tongue()))
    })

    expect replies[1].status() == 200
    expect (prized_cuts(cast), cast.line())
      == if replies[0].status() == 200 {
        ([2, 1, 2], ["East", "North", "West"])
      } else {
        ([2, 1, 1], ["East", "West", "North"])
      }
  }))
}

// ## In the record and in the line

// Gives the line for prized cuts as a member reads it, without the places and the last cuts.
fn shown_line(cast: Cast) -> List<Text> {
  tab = cast.bo.open_tab("/")
  rows = tab.texts(css(".rotation li > div"))
  tab.close()
  rows.map(it => it.replace(" None yet", "")).map(it => Text(it.cut_text(" Last: ").0))
}

fn lose_liver(cast: Cast, harvest_number: Int) {
  cast.confirm(harvest_number, north, conservancy.report([(1, 0)], missing))
}

fn north_lost(harvest_number: Int) -> Text {
  "Nora: Confirmed North's delivery from harvest {harvest_number} with 1 prized cut lost: "
    + "portion 1, Liver, of 2.0 kg (“{missing}”)."
}

test "each lost cut is in the record, and the line counts those that are still lost"
    with scenarios, test_tabs {
  play(() => {
    cast = set_up()
    _ = cast.offer([liver(2), liver(2), liver(2)])
    before = record_size(cast.bo)
    for _ in 0..3 { lose_liver(cast, cast.offer([liver(2)])) }
    expect record_lines(cast.bo, after: before) == [north_lost(2), north_lost(3), north_lost(4)]

    expect shown_line(cast) == ["North 3 cuts lost", "East", "West"]

    found = Edit.of(conservancy.report([(1, 0)], missing), conservancy.report([(1, 2)]))
    _ = cast.nora.send(Server.deliveries.correct(4, north, found))
    expect record_size(cast.bo) == before + 4
    expect shown_line(cast) == ["East", "West", "North 2 cuts lost"]
    cast.start_dry_season()
    expect shown_line(cast) == ["East", "West", "North 2 cuts lost"]
  })
}

test "a cut that's lost late is recorded and counted, but a short cut or missing ribs aren't"
    with scenarios, test_tabs {
  play(() => {
    cast = set_up()
    _ = cast.offer([liver(2)])
    cast.start_dry_season()
    before = record_size(cast.bo)
    lose_liver(cast, 1)
    expect record_lines(cast.bo, after: before) == [north_lost(1)]
    expect shown_line(cast) == ["East", "West", "North 1 cut lost"]

    _ = cast.offer([liver(2), ribs(10)])
    cast.confirm(2, east, conservancy.report([(1, 0.1)], missing))
    cast.confirm(2, west, conservancy.report([(2, 0)], missing))
    expect record_size(cast.bo) == before + 1
    expect shown_line(cast) == ["West", "North 1 cut lost", "East"]
  })
}

test "cuts that an earlier release saved as lost are counted, and get no new line"
    with scenarios, test_tabs {
  play_on(:before_losses_shown, cast => {
    expect shown_line(cast) == ["North 3 cuts lost", "East", "West"]
    cast.confirm(1, north, conservancy.report([(1, 2)]))
    expect record_size(cast.bo) == 11  // That release wrote them all.
  })
}

test "one line names all the cuts that a delivery lost, even if it was passed on"
    with scenarios, test_tabs {
  play(() => {
    cast = set_up()
    for id in [east, west] { cast.pause(id) }
    tongue = NewPortions { cut: "Tongue", weight: 3, is_prized: true }
    _ = cast.offer([liver(2), tongue, liver(1), ribs(9)])
    cast.hand_back(1, north)
    cast.resume(east)
    _ = cast.pass_on(1)
    before = record_size(cast.bo)
    cast.confirm(1, east, conservancy.report([(2, 0), (1, 2), (3, 0), (4, 0)], missing), round: 2)
    expect record_lines(cast.bo, after: before) == [
      "Ann: Confirmed East's passed-on delivery from harvest 1 with 2 prized cuts lost: "
        + "portion 2, Tongue, of 3.0 kg; portion 3, Liver, of 1.0 kg (“{missing}”).",
    ]
  })
}

test "a 0 kg only loses a cut in its own delivery, of two from one harvest"
    with scenarios, test_tabs {
  play(() => {
    cast = after_one_harvest()
    cast.hand_back(1, north)
    _ = cast.pass_on(1)
    before = record_size(cast.bo)
    cast.confirm(1, east, conservancy.report([(4, 0)], "None came"))
    expect record_size(cast.bo) == before and cast.line() == ["West", "North", "East"]

    cast.confirm(1, east, conservancy.report([(1, 0), (3, 6)], "None came"), round: 2)
    expect_passed_on_fillet_is_lost(cast)
  })
}

test "a passed-on cut that an earlier release saved as lost is shown the same"
    with scenarios, test_tabs {
  play_on(:after_a_passed_on_loss, expect_passed_on_fillet_is_lost)
}

fn expect_passed_on_fillet_is_lost(cast: Cast) {
  // Setting up wrote eight lines, and handing back wrote the ninth.
  expect record_lines(cast.bo, after: 9) == [
    "Ann: Confirmed East's passed-on delivery from harvest 1 with 1 prized cut lost: "
      + "portion 1, Fillet, of 4.0 kg (“None came”).",
  ]
  expect cast.line() == ["West", "East", "North"] and prized_cuts(cast) == [1, 0, 0]
  expect cast.bo.open_tab("/").texts(css(".rotation li"))[1] == "2 East 1 cut lost None yet"
  expect given_back(cast, 1) == [lost_fillet]
  expect cast.bo.send(Server.deliveries.to_village(east)).map(it => it.lost_cuts) == [[1], []]
  expect cast.bo.send(Server.deliveries.to_village(north))[0].lost_cuts.is_empty()
}

test "pausing a village doesn't hide its lost cuts" with scenarios, test_tabs {
  play(() => {
    cast = set_up()
    lose_liver(cast, cast.offer([liver(2)]))
    cast.pause(north)
    expect shown_line(cast) == ["East", "West", "North Paused 1 cut lost"]
  })
}

// ## Through the page

test "a representative gives 0 kg and then corrects it, and every member's line follows"
    with scenarios, test_tabs {
  play(() => {
    cast = with_a_fillet_on_its_way()
    (season, tab) = (cast.bo.open_tab("/"), cast.nora.open_tab("/villages/1"))
    tab.click("Not as sent from harvest 2")
    tab.type("Kilograms of portion 1", "0")
    tab.type("What happened?", missing)
    tab.click("Confirm delivery")
    wait(2s)
    expect tab.texts(css(".delivery li"))[..2] == [lost_fillet, "2 Neck 6.0 kg"]
    expect tab.texts(css(".stats > div"))[2] == "Prized cuts 1 Number 1 in the line"
    expect season.texts(css(".rotation li"))[0] == "North 1 cut lost Last: Liver, 1 Mar 2027"
    expect season.texts(css(".shares tbody tr"))[1] == "North 10 8.0 kg 0.0 kg 0.80 kg 1"
    tab.resize(320, 800)
    expect not tab.overflows_horizontally(css("html, .delivery"))

    tab.click("Change the weights from harvest 2")
    tab.type("Kilograms of portion 1", "4")
    tab.click("Save correction")
    wait(2s)
    expect not tab.is_visible("Turn given back")
    expect season.texts(css(".rotation li"))[1] == "2 North Last: Fillet, 1 Mar 2027"
  })
}
