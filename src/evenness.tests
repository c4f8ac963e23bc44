// How even a season is when a village is paused.
import calls { Seen }
import test_tabs { BrowserTab, css }
import server/scenarios
import ./conservancy { Cast, after_one_harvest, east, north, report, ribs, set_up }
import ./drafts { NewPortions }
import ./harvests
import ./main { play }
import ./older_data { play_on }
import ./overview { Spread }

const rump = NewPortions { cut: "Rump", weight: 20 }

// Gives the even share, and how even the season is.
fn shown_spread(tab: BrowserTab) -> List<Text> { tab.texts(css(".stats > div"))[1..3].list() }

test "a paused village counts in a season in which it was offered meat, and in no other"
    with scenarios, test_tabs {
  play(() => {
    cast = set_up()
    _ = cast.offer([rump, ribs(10), NewPortions { cut: "Neck", weight: 10 }])
    cast.confirm(1, north, report([(2, 0)], "None came."))
    tab = cast.bo.open_tab("/")
    uneven: List<Text> = [
      "Even share 0.75 kg Each, for 40 households",
      "How even 0% Least 0.00, most 1.00 kg",
    ]
    expect shown_spread(tab) == uneven

    cast.pause(north)
    tab.reload()
    expect shown_spread(tab) == uneven
    expect tab.texts(css(".bars li")) == ["North Paused 0.00 kg", "West 1.00 kg", "East 1.00 kg"]
    expect cast.bo.send(Server.harvests.one(cast.offer([ribs(10)]))).offers[0].village == "West"
    tab.reload()
    expect_wet_season(tab)

    cast.start_dry_season()
    _ = cast.offer([rump, ribs(10)])
    expect_both_seasons(cast)
  })
}

fn expect_wet_season(tab: BrowserTab) {
  expect shown_spread(tab)
    == ["Even share 1.00 kg Each, for 40 households", "How even 0% Least 0.00, most 1.50 kg"]
  expect tab.texts(css(".bars li")) == ["North Paused 0.00 kg", "East 1.00 kg", "West 1.50 kg"]
  expect tab.texts(css(".x-axis span")) == ["Harvest 1: 0% even", "Harvest 2: 0% even"]
}

fn expect_both_seasons(cast: Cast) {
  expect_wet_season(cast.bo.open_tab("/?season=1"))
  tab = cast.bo.open_tab("/")
  expect shown_spread(tab)
    == ["Even share 1.00 kg Each, for 30 households", "How even 100% Least 1.00, most 1.00 kg"]
  expect tab.texts(css(".bars li")) == ["West 1.00 kg", "East 1.00 kg"]
}

test "a paused village also counts in a season that an earlier release ended"
    with scenarios, test_tabs {
  play_on(:before_paused_counted, expect_both_seasons)
}

test "a new village counts at once, and no longer does if it's paused before it's offered meat"
    with scenarios, test_tabs {
  play(() => {
    cast = after_one_harvest()
    south = cast.add_village("South")
    tab = cast.bo.open_tab("/villages/{south}")
    expect tab.is_visible("5 households · No representative yet")
      and tab.is_visible("Number 3 in the line")
    tab.visit("/")
    expect shown_spread(tab)
      == ["Even share 1.78 kg Each, for 45 households", "How even 0% Least 0.00, most 2.00 kg"]

    cast.pause(south)
    tab.reload()
    expect shown_spread(tab)
      == ["Even share 2.00 kg Each, for 40 households", "How even 100% Least 2.00, most 2.00 kg"]
    expect tab.texts(css(".shares tbody tr"))[2] == "South Paused 5 0.0 kg 0.0 kg 0.00 kg 0"
    expect tab.texts(css(".bars li")) == ["West 2.00 kg", "North 2.00 kg", "East 2.00 kg"]
    expect tab.count(css(".rotation li")) == 3 and not tab.has_text(css(".rotation"), "South")
  })
}

test "a village counts even if all that it was offered was passed on to it and handed back"
    with scenarios {
  play(() => {
    cast = set_up()
    _ = cast.offer([rump, ribs(10)])
    cast.hand_back(1, north)
    expect cast.pass_on(1) == ["Ribs to East"]
    cast.hand_back(1, east)
    for id in [north, east] { cast.pause(id) }
    expect cast.figures().spread == Spread { least: 0, average: 0.50, most: 1, evenness: 0 }
  })
}
