import calls { Seen }
import test_tabs { BrowserTab, css }
import server/scenarios
import ./account { signed_in }
import ./conservancy { Cast, east, liver, north, report, ribs, set_up, west }
import ./main { play }
import ./people { invited }
import ./state { Name }
import ./villages { Details }

// The figures that this leaves were worked out by hand.
//
//   Village   Households   Harvest 1           Harvest 2   In all   Each
//   North     10           4, confirmed        24          28       2.80
//   East      20           32, but 22 came                 22       1.10
//   West      40           60                              60       1.50
pub fn after_two_harvests() -> Cast {
  cast = set_up(households: [10, 20, 40])
  _ = cast.offer([liver(4), liver(2), ribs(60), ribs(30)])
  cast.confirm(1, north, report([(1, 4)]))
  cast.confirm(1, east, report([(2, 2), (4, 20)], "Some had spoiled."))
  _ = cast.offer([ribs(24)])
  cast
}

test "a season that has ended keeps its figures when the villages change" with scenarios {
  play(() => {
    cast = after_two_harvests()
    at_end = cast.figures()
    expect at_end.spread == Spread { least: 1.10, average: 1.57, most: 2.80, evenness: 39 }
    cast.start_dry_season()
    cast.change_village(north, it => { it.households = 99 })
    cast.pause(west)
    _ = cast.add_village("South")
    _ = cast.offer([ribs(50)])

    later = cast.figures(1)
    expect (later.shares, later.spread, later.steps) == (at_end.shares, at_end.spread, at_end.steps)
    expect later.rotation.is_empty()
    expect cast.figures().shares.sum(it => it.kg) == 50
  })
}

test "a paused village keeps its figures and its part in the spread, but is left out of the line"
    with scenarios {
  play(() => {
    cast = after_two_harvests()
    cast.pause(east)
    now = cast.figures()
    expect now.shares.map(it => (it.id, it.kg.units)) == [(east, 220), (west, 600), (north, 280)]
    expect now.spread == Spread { least: 1.10, average: 1.57, most: 2.80, evenness: 39 }
    expect now.steps.last()?.spread == now.spread
    expect now.rotation.map(it => it.village) == ["West", "North"]
  })
}

test "a season that doesn't exist is refused" with scenarios {
  play(() => {
    expect set_up().ann.send(Server.overview.of_season(each(0, 2))) fails e
      and e.message == "There's no such season."
  })
}

test "evenness is 100 only if the villages are level" {
  standing = Standing { village_id: 1, households: 10, kg: 1_000 }
  expect evenness(standing, Standing { ..standing, households: 30, kg: 3_000 }) == 100
  expect evenness(standing, Standing { ..standing, kg: 1_000.1 }) == 99
  expect evenness(Standing { ..standing, kg: 0 }, Standing { ..standing, kg: 0 }) is none
}

// ## Through the page

test "a member reads the season's figures, bars, line and table" with scenarios, test_tabs {
  play(() => {
    tab = after_two_harvests().nora.open_tab("/")
    expect tab.is_visible("North has 1 delivery for you to confirm.")
    expect tab.texts(css(".stats > div")) == [
      "Meat shared 110.0 kg 84.0 kg not confirmed",
      "Even share 1.57 kg Each, for 70 households",
      "How even 39% Least 1.10, most 2.80 kg",
      "Next prized cut West First in line",
    ]
    expect tab.texts(css(".bars li")) == ["East 1.10 kg", "West 1.50 kg", "North 2.80 kg"]
    expect tab.texts(css(".rotation div"))
      == ["West None yet", "North Last: Liver, 1 Mar 2027", "East Last: Liver, 1 Mar 2027"]
    expect tab.texts(css(".shares tbody tr")) == [
      "East 20 22.0 kg 0.0 kg 1.10 kg 1",
      "North 10 28.0 kg 24.0 kg 2.80 kg 1",
      "West 40 60.0 kg 60.0 kg 1.50 kg 0",
    ]
  })
}

test "the drawings are to scale" with scenarios, test_tabs {
  play(() => {
    tab = after_two_harvests().ann.open_tab("/")
    track = tab.bounding_boxes(css(".track"))[0]
    percents =
      tab.bounding_boxes(css(".track .bar")).map(box => (100.0 * box.width / track.width).round())
    expect percents == [39.0, 54.0, 100.0]
    expect tab.attribute(css("li:last-child .awaited"), "style") == "width: 85.7%;"
    expect tab.attribute(css("li:last-child .even"), "style") == "left: 56.1%;"

    // The top is 3 kg. The band goes from 0.40–1.50 kg to 1.10–2.80, and the line from 1.23 to
    // 1.57.
    expect tab.texts(css(".y-axis span")) == ["3 kg", "0"]
    expect tab.attribute(css("polygon.band"), "points") == "0.0,50.0 100.0,6.7 100.0,63.3 0.0,86.7"
    expect tab.attribute(css("polyline.even"), "points") == "0.0,59.0 100.0,47.7"
    expect tab.texts(css(".x-axis span")) == ["Harvest 1: 26% even", "Harvest 2: 39% even"]
  })
}

test "a new conservancy is told what to do, and a new season starts from nothing"
    with scenarios, test_tabs {
  play(() => {
    tab = signed_in("admin").open_tab("/")
    expect tab.is_visible("Set up your conservancy")
    _ = set_up(households: [10, 20, 40])
    tab.reload()
    expect tab.texts(css(".bars li")) == ["West 0.00 kg", "East 0.00 kg", "North 0.00 kg"]
    expect not tab.is_visible("How even") and not tab.is_visible("Harvest by harvest")
  })
}

const nothing_shared = "Nothing was shared in this season."

test "a season that ended before there was a village says that nothing was shared"
    with scenarios, test_tabs {
  play(() => {
    chair = signed_in("admin")
    chair.send(Server.seasons.start(Seen.of(0), "2026"))
    chair.send(Server.seasons.start(Seen.of(1), "2027"))
    _ = chair.send(Server.villages.add(Details { name: "North", households: 40 }))
    for reader in [copy chair, invited("Ann").0] {
      expect reader.open_tab("/?season=1").texts(css("main > :not(header)")) == [nothing_shared]
    }
  })
}

type SetUpStep = add_village | start_season

// This tries every order of up to three steps, and then reads each season's screen.
test "a screen only speaks of setting up while that would give it something to show"
    with scenarios, test_tabs {
  set_time_limit(5m)
  steps = List.filled_by(each(0..=3), _ => each(SetUpStep.add_village, :start_season))
  play(() => {
    (chair, ann) = (signed_in("admin"), invited("Ann").0)
    var has_villages: List<Bool> = []  // This has one for each season.
    for i, step in steps {
      name = Name.of("Name {i}") else panic("it's short")
      if step is :add_village {
        _ = chair.send(Server.villages.add(Details { name, households: 5 }))
      } else {
        chair.send(Server.seasons.start(Seen.of(has_villages.size), name))
        has_villages.push(false)
      }

      if not has_villages.is_empty() {
        has_villages[has_villages.size - 1] = steps[..=i].has(:add_village)
      }
    }

    for reader in [chair, ann] {
      tab = reader.open_tab("/")
      expect speaks_of_setting_up(tab) == (has_villages.last() != true)
      for i, has_figures in has_villages {
        tab.visit("/?season={i + 1}")
        has_ended = i + 1 < has_villages.size
        expect tab.is_visible("Village by village") == has_figures
        expect speaks_of_setting_up(tab) == (not has_figures and not has_ended)
        expect tab.is_visible(nothing_shared) == (not has_figures and has_ended)
      }
    }
  })
}

fn speaks_of_setting_up(tab: BrowserTab) -> Bool {
  tab.is_visible("Set up your conservancy") or tab.has_text(css("main"), "until the committee has")
}

test "a village's own screen has its figures and its place in the line" with scenarios, test_tabs {
  play(() => {
    expect after_two_harvests().nora.open_tab("/villages/2").texts(css(".stats > div")) == [
      "Meat this season 22.0 kg",
      "Per household 1.10 kg An even share is 1.57 kg",
      "Prized cuts 1 Number 3 in the line",
    ]
  })
}

test "a paused village is marked in the table and on its bar, and is part of the even share"
    with scenarios, test_tabs {
  play(() => {
    cast = after_two_harvests()
    cast.pause(east)
    tab = cast.nora.open_tab("/")
    expect tab.is_visible("Each, for 70 households") and tab.is_visible("110.0 kg")
    expect tab.texts(css(".bars li")) == ["East Paused 1.10 kg", "West 1.50 kg", "North 2.80 kg"]
    expect tab.has_text(css("section:has(.bars)"), "A paused village is offered nothing.")
    expect tab.texts(css(".shares tbody tr"))[0] == "East Paused 20 22.0 kg 0.0 kg 1.10 kg 1"
  })
}

test "the season doesn't promise the next ordinary portion to the village at the top"
    with scenarios, test_tabs {
  play(() => {
    cast = set_up(households: [10, 20, 40])
    _ = cast.offer([ribs(80), ribs(30), ribs(10)])  // North has 1 each, East 1.5 and West 2.
    tab = cast.nora.open_tab("/")
    expect tab.texts(css(".bars .name"))[0] == "North"
    expect cast.proposed([liver(6), ribs(9)]) == ["North", "East"]
    expect tab.texts(css("section:has(.bars) hgroup p")) == [
      "Each ordinary portion goes to the village with the least, counting any prized cuts from the same harvest.",
    ]
  })
}
