import test_tabs { css, wait }
import server/scenarios
import ./conservancy { liver, report, ribs, set_up }
import ./main { play }

test "a ranger sees where each portion goes and why, and offers them" with scenarios, test_tabs {
  play(() => {
    cast = set_up()
    _ = cast.offer([ribs(40), ribs(30), ribs(12)])  // East has 1.2 each, West 1.5 and North 1.
    tab = cast.ranger.open_tab("/harvests/drafts/{cast.enter([ribs(5), ribs(30)])}")
    tab.type("Cut", "Liver")
    tab.type("Kilograms each", "2.5")
    tab.click("Prized cut")
    tab.click("Add")

    decided: List<Text> = [
      "3 Liver Prized 2.5 kg East Its turn",
      "2 Ribs 30.0 kg North Had least, at 1.00 kg each",
      "1 Ribs 5.0 kg East Had least, at 1.45 kg each",
    ]
    expect tab.texts(css(".offers tbody tr")) == decided
    expect tab.texts(css(".outcomes tbody tr"))
      == ["East 7.5 1.20 → 1.95", "West 0.0 1.50 → 1.50", "North 30.0 1.00 → 1.75"]

    tab.click("Offer to the villages")
    expect tab.is_visible("Offer 3 portions, 37.5 kg in all?")
    tab.click("Offer")
    expect tab.address() == "/harvests/2"

    home = cast.ann.open_tab("/harvests")
    expect home.texts(css("tbody tr")) == [
      "Harvest 2: Oryx 1 Mar 2027 Wet season 37.5 kg 1 2 to confirm",
      "Harvest 1: Oryx 1 Mar 2027 Wet season 82.0 kg 0 3 to confirm",
    ]
    expect not home.is_visible("New harvest")
    home.click("Harvest 2: Oryx")
    expect home.texts(css(".offers tbody tr")) == decided
  })
}

test "a ranger is stopped once if another harvest has changed the proposal"
    with scenarios, test_tabs {
  play(() => {
    cast = set_up()
    tab = cast.ranger.open_tab("/harvests/drafts/{cast.enter([liver(2)])}")
    tab.click("Offer to the villages")
    _ = cast.offer([liver(3)])
    wait(2s)
    tab.click("Offer")
    expect tab.has_text(css("body"), "changed since")
    expect tab.texts(css(".offers tbody tr")) == ["1 Liver Prized 2.0 kg West Its turn"]
    tab.click("Offer to the villages")
    tab.click("Offer")
    expect tab.address() == "/harvests/2"
  })
}

test "an offer whose reply is lost is made once" with scenarios, test_tabs {
  play(() => {
    cast = set_up()
    tab = cast.ranger.open_tab("/harvests/drafts/{cast.enter([liver(2)])}")
    tab.click("Offer to the villages")
    tab.set_network(:lost_reply(1), only: "/_calls/offers/make")
    tab.click("Offer")
    wait(30s)
    expect tab.address() == "/harvests/1" and cast.ann.send(Server.harvests.list()).size == 1
  })
}

test "the list counts the deliveries that are still to be confirmed" with scenarios, test_tabs {
  play(() => {
    cast = set_up()
    _ = cast.offer([liver(2)])
    _ = cast.offer([ribs(500), ribs(400), ribs(300.5)])
    cast.ann.send(Server.deliveries.confirm(1, 1, report([(1, 2)])))
    cast.ann.send(Server.deliveries.confirm(2, 1, report([(3, 300.5)])))
    expect cast.bo.open_tab("/harvests").texts(css("tbody tr")) == [
      "Harvest 2: Oryx 1 Mar 2027 Wet season 1,200.5 kg 0 2 to confirm",
      "Harvest 1: Oryx 1 Mar 2027 Wet season 2.0 kg 1 All confirmed",
    ]
  })
}
