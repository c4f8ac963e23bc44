import calls { Seen }
import test_tabs { css, wait }
import server/scenarios
import ./conservancy { after_one_harvest, east, north, report, ribs }
import ./main { play }
import ./passing_on { hand_back_everywhere }
import ./seasons
import ./villages { Details }
import ./deliveries

// ## Writing off

test "a ranger writes off any portions that wait, and they count for no village" with scenarios {
  play(() => {
    cast = after_one_harvest()
    cast.hand_back(1, north)
    expect (cast.figures().waiting_kg, cast.figures().written_off_kg) == (20, 0)
    cast.ranger.send(Server.waiting.write_off(1, [3, 1, 3], "It spoiled"))
    expect (cast.figures().waiting_kg, cast.figures().written_off_kg) == (10, 10)
    expect cast.kilograms() == [0, 20, 40] and cast.line() == ["East", "West", "North"]
    entry = copy cast.bo.send(Server.record.list()).rows[0]
    expect (entry.author, entry.text)
      == ("Rudi", "Wrote off meat from harvest 1: portions 1, 3, of 10.0 kg (“It spoiled”).")
  })
}

test "nothing is written off unless all that was chosen is waiting" with scenarios {
  play(() => {
    cast = after_one_harvest()
    cast.hand_back(1, north)
    cast.chair.send(Server.waiting.write_off(1, [1], "It spoiled"))
    for number in [1, 4, 9] {
      expect cast.ranger.send(Server.waiting.write_off(1, [2, number], "Lost")) fails e
        and e.message.starts_with("Portion {number} isn't waiting.")
    }

    expect cast.ranger.send(Server.waiting.write_off(1, [], "Lost")) fails e
      and e.message == "Choose at least one portion."
    expect cast.nora.send(Server.waiting.write_off(1, [2], "Lost")) fails e and e.kind is :forbidden
    expect cast.figures().written_off_kg == 4
  })
}

test "a new season can't start while a portion waits, and says from which harvests" with scenarios {
  play(() => {
    cast = after_one_harvest()
    cast.hand_back(1, north)
    cast.hand_back(cast.offer([ribs(9)]), north)
    starting = Server.seasons.start(Seen.of(1), "Dry season")
    expect cast.chair.send(starting) fails e
      and e.message.starts_with("Meat from harvest 1 and harvest 2 is still waiting.")
    cast.ranger.send(Server.waiting.write_off(1, [1, 2, 3], "It spoiled"))
    expect cast.chair.send(starting) fails e
      and e.message.starts_with("Meat from harvest 2 is still waiting.")
    cast.ranger.send(Server.waiting.write_off(2, [1], "It spoiled"))
    cast.chair.send(starting)
    expect cast.figures().written_off_kg == 0 and cast.figures(1).written_off_kg == 29
    expect cast.bo.send(Server.deliveries.to_village(north)).is_empty()
  })
}

// ## Through the page

test "the season shows what's waiting and written off, when there's any" with scenarios, test_tabs {
  play(() => {
    cast = after_one_harvest()
    cast.hand_back(1, north)
    tab = cast.ann.open_tab("/")
    (shared, even) =
      ("Meat shared 60.0 kg 60.0 kg not confirmed", "Even share 1.50 kg Each, for 40 households")
    expect tab.texts(css(".stats > div"))[..3] == [shared, "Waiting 20.0 kg To be passed on", even]
    cast.ranger.send(Server.waiting.write_off(1, [1, 2, 3], "It spoiled"))
    tab.reload()
    expect tab.texts(css(".stats > div"))[..3]
      == [shared, "Written off 20.0 kg For no village", even]
  })
}

test "a ranger finds what waits, sees where it would go, and passes it on"
    with scenarios, test_tabs {
  play(() => {
    cast = after_one_harvest()
    cast.hand_back(1, north)
    expect cast.ann.open_tab("/harvests").count(css(".waiting")) == 0
    tab = cast.ranger.open_tab("/harvests")
    expect tab.texts(css("main > header + .waiting li"))
      == ["1 Fillet Prized 4.0 kg", "2 Ribs 10.0 kg", "3 Neck 6.0 kg"]
    tab.click("Pass on or write off from harvest 1")
    expect tab.is_visible("Left out for handing back some of this harvest: North.")
    expect tab.texts(css(".offers tbody tr")) == [
      "1 Fillet Prized 4.0 kg East Its turn",
      "2 Ribs 10.0 kg West Had least, at 2.00 kg each",
      "3 Neck 6.0 kg East Had least, at 2.40 kg each",
    ]
    expect tab.texts(css(".outcomes tbody tr"))
      == ["North 0.0 0.00 → 0.00", "East 10.0 2.00 → 3.00", "West 10.0 2.00 → 2.50"]

    tab.click("Pass on")
    expect tab.is_visible("Pass on 3 portions, 20.0 kg in all?")
    tab.set_network(each(:ok, :lost_reply(1)), only: "/_calls/waiting/pass_on")
    tab.click("Offer")
    wait(30s)
    expect tab.address() == "/harvests/1" and cast.kilograms() == [0, 30, 50]
    tab.visit("/harvests")
    expect tab.count(css(".waiting")) == 0
  })
}

test "passing on and offering each ask first, and then show the harvest" with scenarios, test_tabs {
  play(() => {
    cast = after_one_harvest()
    cast.hand_back(1, north)
    tab = cast.ranger.open_tab("/harvests/waiting/1")
    tab.click("Pass on")
    expect tab.is_visible("Pass on 3 portions, 20.0 kg in all?")
    expect tab.is_visible("An offer can't be changed or taken back.")
    tab.click("Offer")
    expect tab.address() == "/harvests/1"
    expect tab.is_visible("Passed on. The villages can now see what's coming.")

    tab.visit("/harvests/drafts/{cast.enter([ribs(10)])}")
    tab.click("Offer to the villages")
    expect tab.is_visible("Offer 1 portion, 10.0 kg in all?")
    expect tab.is_visible("Check the weights first. An offer can't be changed or taken back.")
    tab.click("Offer")
    expect tab.address() == "/harvests/2"
    expect tab.is_visible("Offered. The villages can now see what's coming.")
  })
}

test "a ranger is stopped if the proposal has changed, or another has offered it"
    with scenarios, test_tabs {
  play(() => {
    cast = after_one_harvest()
    cast.hand_back(1, north)
    tab = cast.ranger.open_tab("/harvests/waiting/1")
    tab.click("Pass on")
    cast.confirm(1, east, report([(4, 14)], "Some had spoiled."))
    wait(2s)
    tab.click("Offer")
    expect tab.has_text(css("body"), "changed since") and cast.figures().waiting_kg == 20

    other = cast.chair.open_tab("/harvests/waiting/1")
    other.click("Pass on")
    tab.click("Pass on")
    tab.click("Offer")
    wait(2s)
    expect other.is_visible("Nothing from this harvest is waiting.")
    expect other.has_text(css("body"), "This page changed before you could answer")
    expect cast.kilograms() == [0, 28, 46]
  })
}

test "a representative's two deliveries from one harvest have their own buttons"
    with scenarios, test_tabs {
  play(() => {
    cast = after_one_harvest()
    cast.hand_back(1, north)
    _ = cast.pass_on(1)
    (tab, passed_on) = (cast.ann.open_tab("/villages/2"), "harvest 1, passed on with portion 1")
    expect tab.texts(css("nav .count")) == ["2"]
    match each(0..3) {
      0 => tab.click("It all arrived from {passed_on}")
      1 => {
        tab.click("Not as sent from {passed_on}")
        tab.type("Kilograms of portion 3", "5")
        tab.type("What happened?", "We weighed it.")
        tab.click("Confirm delivery")
        tab.click("Change the weights from {passed_on}")
        tab.type("Kilograms of portion 3", "4")
        tab.click("Save correction")
        expect cast.kilograms()[1] == 28
      }
      else => {
        tab.click("Hand back East's delivery from {passed_on}")
        tab.type("Why?", "We have no room")
        tab.click("Hand it back")
        expect cast.kilograms()[1] == 20
      }
    }

    expect tab.texts(css(".to-confirm li")) == ["4 Shoulder 20.0 kg", "Total 20.0 kg"]
  })
}

test "with no village left, the screen says why, and a ranger writes the meat off"
    with scenarios, test_tabs {
  play(() => {
    cast = after_one_harvest()
    hand_back_everywhere(cast)
    _ = cast.chair.send(Server.villages.add(Details {
      name: "South",
      households: 5,
      is_paused: true,
    }))

    tab = cast.ranger.open_tab("/harvests/waiting/1")
    expect tab.texts(css(".left-out")) == [
      "There's no proposal, since every village is left out. Left out for handing back some of this harvest: North, East, West. Paused: South.",
    ]
    expect not tab.is_visible("Pass on")

    tab.click("Write off")
    expect tab.is_visible("They'll count for no village. This can't be undone.")
    tab.type("Why?", "It spoiled")
    tab.click("Write them off")
    expect tab.is_visible("Choose at least one portion.")
    tab.click("Portion 1, Fillet")
    tab.click("Portion 3, Neck")
    tab.set_network(each(:ok, :lost_reply(1)), only: "/_calls/waiting/write_off")
    tab.click("Write them off")
    wait(30s)
    expect tab.is_visible("Nothing from this harvest is waiting.")
      and tab.count(css("dialog[open]")) == 0
    expect cast.figures().written_off_kg == 10
  })
}
