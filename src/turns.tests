// Turns at prized cuts, and making up those that a paused village missed.
import calls { Seen }
import test_tabs { css, wait }
import server/scenarios
import ./conservancy { Cast, east, liver, north, set_up, west }
import ./harvests
import ./main { play, restart }
import ./older_data { play_on }
import ./state { Name }

// North, East and West have each been offered one prized cut.
fn after_one_round() -> Cast {
  cast = set_up()
  expect cast.offer_cuts(3) == "North East West"
  cast
}

// This is `offer_cuts`, for several harvests in a row.
fn offer_harvests(cast: Cast, harvests: Size, cuts_each: Size) -> Text {
  List.filled_by(harvests, _ => cast.offer_cuts(cuts_each)).join(" ")
}

type Meanwhile = nothing | new_season | restart

test "a resumed village makes up its turns, even in a new season or after a restart"
    with scenarios {
  (meanwhile, per_harvest) = (each(Meanwhile.nothing, :new_season, :restart), each(1, 5))
  play(() => {
    cast = after_one_round()
    cast.pause(north)
    expect cast.offer_cuts(4) == "East West East West"
    match meanwhile {
      :nothing => {}
      :new_season => cast.start_dry_season()
      :restart => restart()
    }

    expect cast.owed() == [("North", 1)]
    cast.resume(north)
    expect offer_harvests(cast, 5 / per_harvest, per_harvest) == "North* North East West North"
  })
}

test "two resumed villages take their missed turns by turns" with scenarios {
  play(() => {
    cast = after_one_round()
    for id in [north, west] { cast.pause(id) }
    expect cast.offer_cuts(4) == "East East East East"
    for id in [north, west] { cast.resume(id) }
    expect cast.offer_cuts(9) == "North* West* North* West* North* West* North West East"
  })
}

test "a new village goes ahead of one that's owed, and has no turns to make up" with scenarios {
  play(() => {
    cast = after_one_round()
    cast.pause(north)
    expect cast.offer_cuts(4) == "East West East West"
    south = cast.add_village("South")
    if each(false, true) {
      cast.change_village(south, it => { it.households = 6 })
    }

    expect cast.owed() == [("North", 1)]
    cast.resume(north)
    expect cast.offer_cuts(7) == "South North* North East West South North"
  })
}

test "one of six villages that's paused for seven of fifteen animals ends level" with scenarios {
  play(() => {
    cast = after_one_round()
    names: List<Name> = ["South", "Hill", "River"]
    for name in names { _ = cast.add_village(name) }
    expect cast.offer_cuts(3) == "South Hill River"
    cast.pause(east)
    meanwhile = offer_harvests(cast, 7, 2)
    cast.resume(east)
    all = "{meanwhile} {offer_harvests(cast, 8, 2)}"
    for name in ["North", "East", "West", "South", "Hill", "River"] {
      expect all.words().list().count(it => it.starts_with(name)) == 5
    }
  })
}

// ## Data from before turns were counted

test "villages that were already saved start level, and keep their order" with scenarios {
  play_on(:before_turns, cast => {
    expect cast.ann.send(Server.harvests.one(2)).offers.map(it => it.village)
      == ["East", "West", "East", "West"]
    expect cast.owed().is_empty()
    expect cast.offer_cuts(5) == "North East West North East"
  })
}

test "among villages that were already saved, a new one goes first, and a new pause is made up"
    with scenarios {
  play_on(:before_turns, cast => {
    _ = cast.add_village("South")
    cast.pause(north)
    expect cast.offer_cuts(6) == "South East West South East West"
    restart()
    cast.resume(north)
    expect cast.offer_cuts(3) == "North* North South"
  })
}

// ## Through the page

test "the line shows what a village is owed, while it's paused and once it's back"
    with scenarios, test_tabs {
  play(() => {
    cast = after_one_round()
    (tab, last) = (cast.ann.open_tab("/"), "Last: Liver, 1 Mar 2027")
    cast.pause(north)
    _ = cast.offer_cuts(2)
    wait(2s)
    expect tab.texts(css(".rotation li")) == ["East {last}", "2 West {last}"]

    _ = cast.offer_cuts(2)
    wait(2s)
    expect tab.texts(css(".rotation li"))
      == ["East {last}", "2 West {last}", "North Paused {last} Owed 1 turn"]
    expect tab.texts(css(".stats .name")) == ["East"]

    _ = cast.offer_cuts(1)
    cast.resume(north)
    wait(2s)
    expect tab.texts(css(".rotation li"))
      == ["North {last} Owed 2 turns", "2 West {last}", "3 East {last}"]
  })
}

test "a proposal says which cut makes up a missed turn, and so does its harvest"
    with scenarios, test_tabs {
  play(() => {
    cast = after_one_round()
    cast.pause(north)
    _ = cast.offer_cuts(4)
    cast.resume(north)
    tab = cast.ranger.open_tab("/harvests/drafts/{cast.enter([liver(3), liver(2), liver(1)])}")
    decided: List<Text> = [
      "1 Liver Prized 3.0 kg North Makes up a missed turn",
      "2 Liver Prized 2.0 kg North Its turn",
      "3 Liver Prized 1.0 kg East Its turn",
    ]
    expect tab.texts(css(".offers tbody tr")) == decided
    tab.click("Offer to the villages")
    tab.click("Offer")
    expect cast.ann.open_tab("/harvests/3").texts(css(".offers tbody tr")) == decided
  })
}
