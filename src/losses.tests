// Members can see a village losing prized cuts, in the record and in the line. The numbered cases
// are the owner's.
import calls { Edit, Seen }
import test_tabs { css }
import server/scenarios
import ./conservancy { Cast, east, liver, north, report, ribs, set_up, west }
import ./deliveries
import ./drafts { NewPortions }
import ./main { play }
import ./older_data { play_on }
import ./record { record_lines, record_size }

const missing = "It wasn't on the truck."

// Gives the line for prized cuts as a member reads it, without the places and the last cuts.
fn shown_line(cast: Cast) -> List<Text> {
  tab = cast.bo.open_tab("/")
  rows = tab.texts(css(".rotation li > div"))
  tab.close()
  rows.map(it => it.replace(" None yet", "")).map(it => Text(it.cut_text(" Last: ").0))
}

fn lose_liver(cast: Cast, harvest_number: Int) {
  cast.confirm(harvest_number, north, report([(1, 0)], missing))
}

fn north_lost(harvest_number: Int) -> Text {
  "Nora: Confirmed North's delivery from harvest {harvest_number} with 1 prized cut lost: "
    + "portion 1, Liver, of 2.0 kg (“{missing}”)."
}

test "case 3: each lost cut is in the record, and the line counts those that are still lost"
    with scenarios, test_tabs {
  play(() => {
    cast = set_up()
    _ = cast.offer([liver(2), liver(2), liver(2)])
    before = record_size(cast.bo)
    for _ in 0..3 { lose_liver(cast, cast.offer([liver(2)])) }
    expect record_lines(cast.bo, after: before) == [north_lost(2), north_lost(3), north_lost(4)]

    expect shown_line(cast) == ["North 3 cuts lost", "East", "West"]

    found = Edit.of(report([(1, 0)], missing), report([(1, 2)]))
    _ = cast.nora.send(Server.deliveries.correct(4, north, found))
    expect record_size(cast.bo) == before + 4
    expect shown_line(cast) == ["East", "West", "North 2 cuts lost"]
    cast.start_dry_season()
    expect shown_line(cast) == ["East", "West", "North 2 cuts lost"]
  })
}

test "case 4: so is one that's confirmed late, but a short cut or missing ribs aren't"
    with scenarios, test_tabs {
  play(() => {
    cast = set_up()
    _ = cast.offer([liver(2)])
    cast.start_dry_season()
    before = record_size(cast.bo)
    lose_liver(cast, 1)
    expect record_lines(cast.bo, after: before) == [north_lost(1)]
    expect shown_line(cast) == ["East", "West", "North 1 cut lost"]

    _ = cast.offer([liver(2), ribs(10)])
    cast.confirm(2, east, report([(1, 0.1)], missing))
    cast.confirm(2, west, report([(2, 0)], missing))
    expect record_size(cast.bo) == before + 1
    expect shown_line(cast) == ["West", "North 1 cut lost", "East"]
  })
}

test "case 6: cuts that an earlier release saved as lost are counted, and get no new line"
    with scenarios, test_tabs {
  play_on(:before_losses_shown, cast => {
    expect shown_line(cast) == ["North 3 cuts lost", "East", "West"]
    cast.confirm(1, north, report([(1, 2)]))
    expect record_size(cast.bo) == 11  // That release wrote them all.
  })
}

test "one line names all the cuts that a delivery lost, even if it was passed on"
    with scenarios, test_tabs {
  play(() => {
    cast = set_up()
    for id in [east, west] { cast.pause(id) }
    tongue = NewPortions { cut: "Tongue", weight: 3, is_prized: true }
    _ = cast.offer([liver(2), tongue, liver(1), ribs(9)])
    cast.hand_back(1, north)
    cast.resume(east)
    _ = cast.pass_on(1)
    before = record_size(cast.bo)
    cast.confirm(1, east, report([(2, 0), (1, 2), (3, 0), (4, 0)], missing), round: 2)
    expect record_lines(cast.bo, after: before) == [
      "Ann: Confirmed East's passed-on delivery from harvest 1 with 2 prized cuts lost: "
        + "portion 2, Tongue, of 3.0 kg; portion 3, Liver, of 1.0 kg (“{missing}”).",
    ]
  })
}

test "pausing a village doesn't hide its lost cuts" with scenarios, test_tabs {
  play(() => {
    cast = set_up()
    lose_liver(cast, cast.offer([liver(2)]))
    cast.pause(north)
    expect shown_line(cast) == ["East", "West", "North Paused 1 cut lost"]
  })
}
