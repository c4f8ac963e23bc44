import calls { Seen }
import test_tabs { BrowserTab, css, wait }
import server/scenarios
import ./conservancy { after_one_harvest, east, liver, north, report, ribs, set_up, west }
import ./main { play }
import ./waiting
import ./deliveries

test "a ranger sees where each portion goes and why, and offers them" with scenarios, test_tabs {
  play(() => {
    cast = set_up(households: [10, 20, 40])
    _ = cast.offer([ribs(40), ribs(30), ribs(12)])  // North has 1.2 each, East 1.5 and West 1.
    tab = cast.ranger.open_tab("/harvests/drafts/{cast.enter([ribs(5), ribs(30)])}")
    tab.type("Cut", "Liver")
    tab.type("Kilograms each", "2.5")
    tab.click("Prized cut")
    tab.click("Add")

    decided: List<Text> = [
      "3 Liver Prized 2.5 kg North Its turn",
      "2 Ribs 30.0 kg West Had least, at 1.00 kg each",
      "1 Ribs 5.0 kg North Had least, at 1.45 kg each",
    ]
    expect tab.texts(css(".offers tbody tr")) == decided
    expect tab.texts(css(".outcomes tbody tr"))
      == ["North 7.5 1.20 → 1.95", "East 0.0 1.50 → 1.50", "West 30.0 1.00 → 1.75"]

    tab.click("Offer to the villages")
    expect tab.is_visible("Offer 3 portions, 37.5 kg in all?")
    tab.click("Offer")
    expect tab.address() == "/harvests/2"

    home = cast.ann.open_tab("/harvests")
    expect home.texts(css("tbody tr")) == [
      "Harvest 2: Oryx 1 Mar 2027 Wet season 37.5 kg 1 2 to confirm",
      "Harvest 1: Oryx 1 Mar 2027 Wet season 82.0 kg 0 3 to confirm",
    ]
    expect not home.is_visible("New harvest")
    home.click("Harvest 2: Oryx")
    expect home.texts(css(".offers tbody tr")) == decided
  })
}

test "a ranger is stopped once if another harvest has changed the proposal"
    with scenarios, test_tabs {
  play(() => {
    cast = set_up()
    tab = cast.ranger.open_tab("/harvests/drafts/{cast.enter([liver(2)])}")
    tab.click("Offer to the villages")
    _ = cast.offer([liver(3)])
    wait(2s)
    tab.click("Offer")
    expect tab.has_text(css("body"), "changed since")
    expect tab.texts(css(".offers tbody tr")) == ["1 Liver Prized 2.0 kg East Its turn"]
    tab.click("Offer to the villages")
    tab.click("Offer")
    expect tab.address() == "/harvests/2"
  })
}

test "an offer whose reply is lost is made once" with scenarios, test_tabs {
  play(() => {
    cast = set_up()
    tab = cast.ranger.open_tab("/harvests/drafts/{cast.enter([liver(2)])}")
    tab.click("Offer to the villages")
    tab.set_network(:lost_reply(1), only: "/_calls/offers/make")
    tab.click("Offer")
    wait(30s)
    expect tab.address() == "/harvests/1" and cast.ann.send(Server.harvests.list()).size == 1
  })
}

test "the list counts the deliveries that are still to be confirmed" with scenarios, test_tabs {
  play(() => {
    cast = set_up(households: [10, 20, 40])
    _ = cast.offer([liver(2)])
    _ = cast.offer([ribs(500), ribs(400), ribs(300.5)])
    cast.confirm(1, north, report([(1, 2)]))
    cast.confirm(2, north, report([(3, 300.5)]))
    expect cast.bo.open_tab("/harvests").texts(css("tbody tr")) == [
      "Harvest 2: Oryx 1 Mar 2027 Wet season 1,200.5 kg 0 2 to confirm",
      "Harvest 1: Oryx 1 Mar 2027 Wet season 2.0 kg 1 All confirmed",
    ]
  })
}

test "the list says that some was handed back, unless a delivery is still to be confirmed"
    with scenarios, test_tabs {
  play(() => {
    cast = after_one_harvest()
    cast.hand_back(1, north)
    cast.confirm(1, east, report([(4, 20)]))
    cast.confirm(1, west, report([(5, 40)]))
    (tab, harvest) =
      (cast.bo.open_tab("/harvests"), "Harvest 1: Oryx 1 Mar 2027 Wet season 80.0 kg 1")
    expect tab.texts(css("tbody tr")) == ["{harvest} Some handed back"]

    expect cast.pass_on(1) == ["Fillet to East", "Ribs to West", "Neck to East"]
    tab.reload()
    expect tab.texts(css("tbody tr")) == ["{harvest} 2 to confirm"]

    cast.confirm(1, east, report([(1, 4), (3, 6)]), round: 2)
    cast.confirm(1, west, report([(2, 10)]), round: 2)
    tab.reload()
    expect tab.texts(css("tbody tr")) == ["{harvest} Some handed back"]
  })
}

test "a harvest's page says where each portion goes now, and then how that came about"
    with scenarios, test_tabs {
  play(() => {
    cast = after_one_harvest()
    cast.hand_back(1, north)
    wait(1h)
    _ = cast.pass_on(1)
    cast.hand_back(1, east)
    cast.chair.send(Server.waiting.write_off(1, [3], "It spoiled"))

    tab = cast.ranger.open_tab("/harvests/1")
    expect tab.texts(css("section:not(.move) .offers tbody tr"))[0]
      == "1 Fillet Prized 4.0 kg North Its turn"
    expect tab.texts(css(".move hgroup")) == [
      "Handed back from North By Nora on 1 Mar 2027 at 11:00: “The river is up”",
      "Passed on By Rudi on 1 Mar 2027 at 12:00",
      "Handed back from East By Ann on 1 Mar 2027 at 12:00: “The river is up”",
      "Written off By Committee on 1 Mar 2027 at 12:00: “It spoiled”",
    ]
    expect tab.texts(css(".move :is(li, tbody tr)")) == [
      "1 Fillet Prized 4.0 kg",
      "2 Ribs 10.0 kg",
      "3 Neck 6.0 kg",
      "1 Fillet Prized 4.0 kg East Its turn",
      "2 Ribs 10.0 kg West Had least, at 2.00 kg each",
      "3 Neck 6.0 kg East Had least, at 2.40 kg each",
      "1 Fillet Prized 4.0 kg",
      "3 Neck 6.0 kg",
      "3 Neck 6.0 kg",
    ]

    for (width, is_printing) in [(1280, false), (320, false), (720, true)] {
      tab.resize(width, 800)
      tab.set_printing(is_printing)
      expect not tab.overflows_horizontally(css("html"))
        and not tab.has_text(css("main"), "Goes to")
      expect tab.texts(css(".cards > article")) == [
        "East Not confirmed 4 Shoulder 20.0 kg Total 20.0 kg",
        "West Not confirmed 5 Hindquarter 40.0 kg Total 40.0 kg",
        "West Passed on Not confirmed 2 Ribs 10.0 kg Total 10.0 kg",
        "Waiting No village yet. Don't deliver these. 1 Fillet Prized 4.0 kg",
        "Written off Don't deliver these. 3 Neck 6.0 kg",
      ]
    }
  })
}

test "a harvest's page says why a cut went to a village that was left out"
    with scenarios, test_tabs {
  play(() => {
    cast = after_one_harvest()
    _ = cast.offer([liver(2), ribs(10)])
    for village_id in [east, west] { cast.hand_back(2, village_id) }
    _ = cast.pass_on(2)
    cast.hand_back(2, north)
    expect cast.bo.open_tab("/harvests/2").texts(css(".move tbody tr")) == [
      "1 Liver Prized 2.0 kg West Its first prized cut comes before another's second",
      "2 Ribs 10.0 kg North Had least, at 2.00 kg each",
    ]
  })
}

test "each passing on names the villages that had handed back by then, once each"
    with scenarios, test_tabs {
  play(() => {
    cast = after_one_harvest()
    cast.hand_back(1, east)
    expect cast.pass_on(1) == ["Shoulder to West"]
    cast.hand_back(1, west)
    cast.bo.send(Server.deliveries.hand_back(1, west, "The river is up"))
    _ = cast.pass_on(1)
    cast.start_dry_season()
    cast.change_village(west, it => { it.name = "Far West" })
    expect cast.ann.open_tab("/harvests/1").texts(css(".move .left-out")) == [
      "Left out for handing back some of this harvest: East.",
      "Left out for handing back some of this harvest: East, West.",
    ]
  })
}

// ## Searching the list

// Gives the titles of the rows that are found.
fn search(tab: BrowserTab, words: Str) -> List<Text> {
  tab.type("Search", words)
  wait(1s)
  tab.texts(css("tbody .row-link"))
}

test "a harvest is found by its title, or by any words from it" with scenarios, test_tabs {
  play(() => {
    cast = set_up()
    for _ in 0..12 { _ = cast.offer([ribs(10)]) }
    tab = cast.bo.open_tab("/harvests")
    for words in ["Harvest 7", "harvest 7", "Harvest 7: Oryx", "7"] {
      expect search(tab, words) == ["Harvest 7: Oryx"]
    }

    for words in ["harvest", "oryx", "wet"] { expect search(tab, words).size == 12 }
    for words in ["Harvest 13", "Harvest 7: Kudu"] { expect search(tab, words).is_empty() }
    expect search(tab, "Harvest 1").has("Harvest 1: Oryx")
  })
}
