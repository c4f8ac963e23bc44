// How the screens fit a phone and a desk, with a season of a realistic size, and what their
// searches find.
import calls { Seen }
import test_tabs { css, wait }
import unicode
import server/scenarios
import ./conservancy { oryx, ribs, set_up }
import ./deliveries
import ./drafts { NewPortions }
import ./harvests
import ./main { play }
import ./offers
import ./state { Animals, HarvestDetails }
import ./whole_season { enter_hunt, play_season }

test "the headings of what each village gets can be read whole" with scenarios, test_tabs {
  play(() => {
    ranger = play_season().ranger
    tab = ranger.open_tab("/harvests/drafts/{enter_hunt(ranger, 5, "2 oryx", 2)}")
    for width in [1280, 390] {
      tab.resize(width, 800)
      expect tab.texts(css(".outcomes th")) == ["Village", "Gets (kg)", "Per household"]
      expect not tab.overflows_horizontally(css(".outcomes, .outcomes th span"))
    }
  })
}

test "no screen cuts off a table's heading, or is wider than the window" with scenarios, test_tabs {
  set_time_limit(5m)
  play(() => {
    people = play_season()
    draft: Text = "/harvests/drafts/{enter_hunt(people.ranger, 5, "2 oryx", 2)}"
    village_id = people.chair.send(Server.harvests.one(6)).deliveries[0].village_id
    people.chair.send(Server.deliveries.hand_back(6, village_id, "x".repeat(300)))
    tab = people.chair.open_tab("/")
    var cut_off = List<(Text, Int)>()
    for address in [
      "/",
      "/harvests",
      "/harvests/1",
      "/harvests/6",
      "/harvests/waiting/6",
      draft,
      "/villages",
      "/record",
      "/people",
    ] {
      tab.visit(address)
      for width in [1280, 1120, 768, 390, 360, 320] {
        tab.resize(width, 800)
        if tab.overflows_horizontally(
          css("html, .outcomes, th:not(:has(*)), th span:not(.sr-only)")
        ) {
          cut_off.push((copy address, width))
        }
      }
    }

    expect cut_off == []
  })
}

test "on a phone or a tablet, Offer stays in view and covers nothing for good"
    with scenarios, test_tabs {
  (width, height) = each((390, 800), (320, 568), (800, 1000))
  play(() => {
    cast = set_up()
    tab = cast.ranger.open_tab(
      "/harvests/drafts/{cast.enter([NewPortions { ..ribs(9), count: 40 }])}"
    )
    tab.resize(width, height)
    for distance in [0.0, 700.0, 100_000.0] {
      tab.scroll_by(css(".shell > header .brand"), 0.0, distance)
      wait(1s)
      offer = tab.bounding_box("Offer to the villages")
      expect 0.0 <= offer.y and offer.y + offer.height <= F64(height)
      expect not offer.overlaps(tab.bounding_box(css("nav")))
    }

    last_row = tab.bounding_box(css(".outcomes tbody tr", showing: "West"))
    expect last_row.y >= 0.0
      and last_row.y + last_row.height <= tab.bounding_box("Offer to the villages").y
    tab.click("Offer to the villages")
    tab.click("Offer")
    expect tab.address() == "/harvests/1"
  })
}

// These are all the tables that have a search.
test "a row is found by its title as it reads, and by each word of that, in any case"
    with scenarios, test_tabs {
  set_time_limit(5m)
  address = each("/harvests", "/people", "/record")
  play(() => {
    cast = set_up()
    animals: List<Animals> = ["2 oryx, 1 Kudu", "Gemsbök (ǃNamib)"]
    for it in animals {
      id = cast.ranger.send(Server.drafts.start(HarvestDetails { ..oryx(), animals: it }))
      cast.ranger.send(Server.drafts.add_portions(id, ribs(9)))
      _ = cast.ranger.send(
        Server.offers.make(Seen.of(cast.ranger.send(Server.offers.proposal(id)).plan))
      )
    }

    (tab, titles) = (cast.chair.open_tab(address), css("tbody td:first-child"))
    rows = tab.texts(titles)
    expect rows.size >= 2
    for title in rows[..2] {
      for words in [title[..]] + title.words().list() {
        tab.type("Search", unicode.upper(words))
        wait(1s)
        expect tab.texts(titles).has(title)
      }
    }
  })
}
