// Turns at prized cuts, and making up those that a paused village missed.
import calls { Seen }
import test_tabs { css, wait }
import server/scenarios { kill, start }
import ./conservancy { Cast, east, liver, north, set_up, west }
import ./harvests
import ./main { play }
import ./older_data { play_on }
import ./overview
import ./seasons
import ./villages { Details }

// North, East and West have each been offered one prized cut.
fn after_one_round() -> Cast {
  cast = set_up()
  expect offer_cuts(cast, 3) == "North East West"
  cast
}

// Returns the villages that they went to, in order, with a * for each cut that makes up a turn.
fn offer_cuts(cast: Cast, count: Int, per_harvest: Int? = none) -> Text {
  var names = List<Text>()
  while names.size < count {
    number = cast.offer(List.filled(per_harvest else count, liver(2)))
    names += cast.chair.send(Server.harvests.one(number)).offers
      .map(it => if it.makes_up_turn { "{it.village}*" } else { it.village })
  }

  names.join(" ")
}

fn pause(cast: Cast, id: Int) {
  cast.change_village(id, it => { it.is_paused = true })
}

fn resume(cast: Cast, id: Int) {
  cast.change_village(id, it => { it.is_paused = false })
}

// Gives each village that the line shows as owed, and how many turns.
fn owed(cast: Cast) -> List<(Text, Int)> {
  season = cast.chair.send(Server.overview.of_season(none)) else panic("it has started")
  (season.rotation + season.paused_in_line)
    .filter(it => it.owed > 0)
    .map(it => (it.village, it.owed))
}

type Meanwhile = nothing | new_season | restart

test "a resumed village makes up its turns, even in a new season or after a restart"
    with scenarios {
  (meanwhile, per_harvest) = (each(Meanwhile.nothing, :new_season, :restart), each(1, 5))
  play(() => {
    cast = after_one_round()
    pause(cast, north)
    expect offer_cuts(cast, 4) == "East West East West"
    match meanwhile {
      :nothing => {}
      :new_season => cast.chair.send(Server.seasons.start(Seen.of(1), "Dry season"))
      :restart => {
        kill()
        start([])
      }
    }

    expect owed(cast) == [("North", 1)]
    resume(cast, north)
    expect offer_cuts(cast, 5, per_harvest: per_harvest) == "North* North East West North"
  })
}

test "two resumed villages take their missed turns by turns" with scenarios {
  play(() => {
    cast = after_one_round()
    for id in [north, west] { pause(cast, id) }
    expect offer_cuts(cast, 4) == "East East East East"
    for id in [north, west] { resume(cast, id) }
    expect offer_cuts(cast, 9) == "North* West* North* West* North* West* North West East"
  })
}

test "a new village goes ahead of one that's owed, and has no turns to make up" with scenarios {
  play(() => {
    cast = after_one_round()
    pause(cast, north)
    expect offer_cuts(cast, 4) == "East West East West"
    south = cast.chair.send(Server.villages.add(Details { name: "South", households: 5 }))
    if each(false, true) {
      cast.change_village(south, it => { it.households = 6 })
    }

    expect owed(cast) == [("North", 1)]
    resume(cast, north)
    expect offer_cuts(cast, 7) == "South North* North East West South North"
  })
}

test "one of six villages that's paused for seven of fifteen animals ends level" with scenarios {
  play(() => {
    cast = after_one_round()
    _ = cast.chair.send(Server.villages.add(Details { name: "South", households: 5 }))
    _ = cast.chair.send(Server.villages.add(Details { name: "Hill", households: 5 }))
    _ = cast.chair.send(Server.villages.add(Details { name: "River", households: 5 }))
    expect offer_cuts(cast, 3) == "South Hill River"
    pause(cast, east)
    meanwhile = offer_cuts(cast, 14, per_harvest: 2)
    resume(cast, east)
    all = "{meanwhile} {offer_cuts(cast, 16, per_harvest: 2)}"
    for name in ["North", "East", "West", "South", "Hill", "River"] {
      expect all.words().list().count(it => it.starts_with(name)) == 5
    }
  })
}

// ## Data from before turns were counted

test "villages that were already saved start level, and keep their order" with scenarios {
  play_on(:before_turns, cast => {
    expect cast.ann.send(Server.harvests.one(2)).offers.map(it => it.village)
      == ["East", "West", "East", "West"]
    expect owed(cast).is_empty()
    expect offer_cuts(cast, 5) == "North East West North East"
  })
}

test "among villages that were already saved, a new one goes first, and a new pause is made up"
    with scenarios {
  play_on(:before_turns, cast => {
    _ = cast.chair.send(Server.villages.add(Details { name: "South", households: 5 }))
    pause(cast, north)
    expect offer_cuts(cast, 6) == "South East West South East West"
    kill()
    start([])
    resume(cast, north)
    expect offer_cuts(cast, 3) == "North* North South"
  })
}

// ## Through the page

test "the line shows what a village is owed, while it's paused and once it's back"
    with scenarios, test_tabs {
  play(() => {
    cast = after_one_round()
    (tab, last) = (cast.ann.open_tab("/"), "Last: Liver, 1 Mar 2027")
    pause(cast, north)
    _ = offer_cuts(cast, 2)
    wait(2s)
    expect tab.texts(css(".rotation li")) == ["East {last}", "2 West {last}"]

    _ = offer_cuts(cast, 2)
    wait(2s)
    expect tab.texts(css(".rotation li"))
      == ["East {last}", "2 West {last}", "North Paused {last} Owed 1 turn"]
    expect tab.texts(css(".stats .name")) == ["East"]

    _ = offer_cuts(cast, 1)
    resume(cast, north)
    wait(2s)
    expect tab.texts(css(".rotation li"))
      == ["North {last} Owed 2 turns", "2 West {last}", "3 East {last}"]
  })
}

test "a proposal says which cut makes up a missed turn, and so does its harvest"
    with scenarios, test_tabs {
  play(() => {
    cast = after_one_round()
    pause(cast, north)
    _ = offer_cuts(cast, 4)
    resume(cast, north)
    tab = cast.ranger.open_tab("/harvests/drafts/{cast.enter([liver(3), liver(2), liver(1)])}")
    decided: List<Text> = [
      "1 Liver Prized 3.0 kg North Makes up a missed turn",
      "2 Liver Prized 2.0 kg North Its turn",
      "3 Liver Prized 1.0 kg East Its turn",
    ]
    expect tab.texts(css(".offers tbody tr")) == decided
    tab.click("Offer to the villages")
    tab.click("Offer")
    expect cast.ann.open_tab("/harvests/3").texts(css(".offers tbody tr")) == decided
  })
}
