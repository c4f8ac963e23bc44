// Handing back a delivery that a village can't take.
import calls { Edit, Seen }
import tasks
import test_tabs { css, wait }
import server/scenarios
import ./conservancy { after_one_harvest, east, north, report, ribs, west }
import ./deliveries
import ./main { play }
import ./people { invited }
import ./record
import ./account
import ./shown_deliveries { Status }

test "a delivery that's handed back counts as nothing, but its prized cut stays counted"
    with scenarios {
  play(() => {
    cast = after_one_harvest()
    cast.hand_back(1, north)
    expect cast.kilograms() == [0, 20, 40] and cast.line() == ["East", "West", "North"]
    share = copy cast.figures().shares[0]
    expect (share.name, share.awaited_kg, share.prized_cuts) == ("North", 0, 1)
    expect cast.nora.send(Server.account.me()).village?.awaited == 0
    expect cast.proposed([ribs(12), ribs(8)]) == ["North", "North"]
  })
}

test "only its own representative or the committee hands a delivery back, with a reason"
    with scenarios {
  play(() => {
    cast = after_one_harvest()
    handing_back = Server.deliveries.hand_back(1, north, "Nobody is home")
    for other in [copy cast.ranger, copy cast.ann, invited("Cy").0] {
      expect other.send(handing_back) fails e and e.kind is :forbidden
    }

    for reason in ["", " ", "x".repeat(301)] {
      body = `{"harvest_number": 1, "village_id": 1, "reason": "` + reason + `"}`
      expect cast.nora.with_header("idempotency-key", "k{reason.size}")
        .post("/_calls/deliveries/hand_back", body)
        .contains("Say why, in up to 300 characters.")
    }

    expect cast.status(north) is :awaited
    cast.chair.send(handing_back)
    expect cast.status(north) is :handed_back
    entry = copy cast.bo.send(Server.record.list()).rows[0]
    expect entry.author == "Committee"
    expect entry.text
      == "Handed back North's delivery from harvest 1: portions 1, 2, 3, of 20.0 kg (“Nobody is home”)."
  })
}

test "a delivery is confirmed or handed back, once, and never both" with scenarios {
  play(() => {
    cast = after_one_harvest()
    cast.hand_back(1, north)
    arrived = report([(1, 4), (2, 10), (3, 6)])
    refusal = "This delivery has been handed back."
    expect cast.nora.send(Server.deliveries.confirm(1, north, arrived)) fails e
      and e.message == refusal
    expect cast.hand_back(1, north) fails e and e.message == refusal
    expect cast.nora.send(Server.deliveries.correct(1, north, Edit.of(arrived, arrived))) fails e
      and e.kind is :invalid

    cast.confirm(1, east, report([(4, 20)]))
    for person in [copy cast.ann, copy cast.chair] {
      expect person.send(Server.deliveries.hand_back(1, east, "Too late")) fails e
        and e.message == "This delivery has already been confirmed."
    }

    expect cast.hand_back(cast.offer([ribs(1)]), west) fails e
      and e.message == "That harvest had nothing for West."
  })
}

test "if a delivery is confirmed and handed back at once, just one succeeds" with scenarios {
  simulate(only: [], () => play(() => {
    cast = after_one_harvest()
    replies = tasks.map_index(2, i => if i == 0 {
      cast.bo.post_call(Server.deliveries.confirm(1, west, report([(5, 40)])))
    } else {
      cast.chair.post_call(Server.deliveries.hand_back(1, west, "Nobody is home"))
    })

    refused = replies.map(it => it.contains("This delivery has"))
    expect refused[0] != refused[1]
    expect cast.status(west) == if refused[0] { Status.handed_back } else { Status.arrived }
  }))
}

test "a delivery can't be handed back once its season has ended" with scenarios {
  play(() => {
    cast = after_one_harvest()
    cast.start_dry_season()
    expect not cast.bo.send(Server.deliveries.to_village(west))[0].may_hand_back
    expect cast.hand_back(1, west) fails e
      and e.message == "That season has ended, so this can no longer be handed back."
  })
}

// ## Through the page

const hand_back_button = "Hand back North's delivery from harvest 1"

test "a representative is asked first, and has to say why" with scenarios, test_tabs {
  play(() => {
    cast = after_one_harvest()
    tab = cast.nora.open_tab("/villages/1")
    tab.click(hand_back_button)
    expect tab.texts(css("dialog .alert")) == [
      "North gives up 3 portions, 20.0 kg in all, from harvest 1. This can't be undone. A prized cut still uses its turn.",
    ]
    tab.click("Cancel")
    tab.click(hand_back_button)
    tab.click("Hand it back")
    expect tab.is_visible("Say why, in up to 300 characters.") and cast.status(north) is :awaited

    tab.type("Why?", "The river is up")
    tab.click("Hand it back")
    expect tab.texts(css("section h2")) == ["Wet season", "Handed back this season"]
    expect tab.texts(css(".signature")) == ["“The river is up” Handed back by Nora on 1 Mar 2027"]
    expect tab.count(css(".delivery button, dialog[open], nav .count")) == 0
  })
}

test "the committee hands a delivery back, and no screen calls it confirmed"
    with scenarios, test_tabs {
  play(() => {
    cast = after_one_harvest()
    cast.confirm(1, east, report([(4, 20)]))
    cast.confirm(1, west, report([(5, 40)]))
    for other in [copy cast.ranger, copy cast.ann] {
      expect not other.open_tab("/harvests/1").is_visible(hand_back_button)
    }

    tab = cast.chair.open_tab("/harvests/1")
    tab.click(hand_back_button)
    tab.type("Why?", "Nobody is home")
    tab.set_network(each(:ok, :lost_reply(1)), only: "/_calls/deliveries/hand_back")
    tab.click("Hand it back")
    wait(30s)
    expect tab.has_text(css(".move"), "By Committee")
    expect tab.texts(css(".delivery h2")) == ["East", "West"]
    expect not tab.has_text(css("body"), "has been handed back")
    for address in ["/villages/1", "/harvests"] {
      tab.visit(address)
      expect not tab.screen().lower_ascii().contains("confirmed")
    }
  })
}
