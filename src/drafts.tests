import tasks
import test_tabs { css, role }
import server/scenarios { move_clock }
import ./account { sign_in_by_form, signed_in }
import ./conservancy { liver, oryx, ribs, set_up }
import ./harvests
import ./main { play }
import ./offers
import ./older_data { play_on }
import ./villages { Details }

test "a ranger enters a harvest, puts right a mistake, and deletes it" with scenarios, test_tabs {
  play(() => {
    tab = set_up().ranger.open_tab("/harvests")
    tab.click("New harvest")
    expect tab.value("Date") == "2027-03-01"
    tab.type("Animals", "2 oryx")
    tab.type("Permit number", "P-17")
    tab.click("Enter the portions")

    tab.type("Cut", "sho")
    tab.click(role(:option, "Shoulder"))
    tab.type("Kilograms each", "0")
    tab.click("Add")
    expect tab.is_visible("Enter a weight from 0.1 to 500 kg.")
    tab.type("Kilograms each", "12.5")
    tab.type("How many", "3")
    tab.click("Add")
    expect tab.value("Cut") == "" and tab.value("How many") == "1"
    tab.click("Remove portion 2")
    tab.click("Edit")
    tab.type("Animals", "1 oryx")
    tab.click("Save")

    tab.click("Harvests")
    expect tab.texts(css(".drafts li")) == ["1 oryx 1 Mar 2027 · Rudi 2 portions, 25.0 kg"]
    tab.click("1 oryx")
    tab.click("Delete")
    tab.click("Delete harvest")
    expect tab.address() == "/harvests" and not tab.is_visible("Not offered yet")
  })
}

test "a harvest needs villages and a season" with scenarios {
  play(() => {
    chair = signed_in("admin")
    expect chair.send(Server.drafts.start(oryx())) fails e
      and e.message == "The committee has to add the villages first."
    _ = chair.send(Server.villages.add(Details { name: "East", households: 10 }))
    expect chair.send(Server.drafts.start(oryx())) fails e
      and e.message == "The committee has to start a season first."
  })
}

test "a harvest may be dated in the past, but not after today in Namibia" with scenarios {
  play(() => {
    ranger = set_up().ranger
    id = ranger.send(Server.drafts.start(oryx("2027-02-20")))
    expect ranger.send(Server.drafts.start(oryx("2027-03-02"))) fails e
      and e.message == "That day hasn't come yet."
    expect ranger.send(
      Server.drafts.update(id, Edit.of(oryx("2027-02-20"), oryx("2027-03-02")))
    ) fails e and e.message == "That day hasn't come yet."
    move_clock(14h)
    _ = ranger.send(Server.drafts.start(oryx("2027-03-02")))
  })
}

const too_early = "That's more than 180 days ago. Check the date, and its year."

test "a harvest may be dated 180 days ago and no earlier, but a saved date stays" with scenarios {
  play(() => {
    move_clock(24h * -52)  // That's 8 January 2027.
    ranger = set_up().ranger
    earliest = oryx("2026-07-12")
    id = ranger.send(Server.drafts.start(earliest))
    for date in ["2026-07-11", "2026-01-07", "0027-01-07"] {
      expect ranger.send(Server.drafts.start(oryx(date))) fails e and e.message == too_early
      expect ranger.send(Server.drafts.update(id, Edit.of(earliest, oryx(date)))) fails e
        and e.message == too_early
    }

    move_clock(24h)
    expect ranger.send(Server.drafts.start(earliest)) fails e and e.message == too_early
    corrected = HarvestDetails { ..earliest, permit: "P-18" }
    expect ranger.send(Server.drafts.update(id, Edit.of(earliest, corrected))) == corrected
    ranger.send(Server.drafts.add_portions(id, ribs(9)))
    number = ranger.send(Server.offers.make(Seen.of(ranger.send(Server.offers.proposal(id)).plan)))
    expect ranger.send(Server.harvests.one(number)).details == corrected
  })
}

test "both harvest forms refuse a mistyped year beside the date" with scenarios, test_tabs {
  is_new = each(true, false)
  play(() => {
    cast = set_up()
    tab = cast.ranger.open_tab(
      if is_new { "/harvests" } else { "/harvests/drafts/{cast.enter([])}" }
    )
    tab.click(if is_new { "New harvest" } else { "Edit" })
    tab.type("Animals", "2 oryx")
    tab.type("Date", "2026-02-28")
    tab.type("Permit number", "P-17")
    tab.click(if is_new { "Enter the portions" } else { "Save" })
    expect tab.texts(css("dialog form > div:has([type=date])")) == ["Date {too_early}"]
  })
}

test "a draft that an earlier release dated in the year 27 can be corrected and offered"
    with scenarios {
  play_on(:before_turns, cast => {
    ListedDraft { id, details, .. } = copy cast.ranger.send(Server.drafts.list())[0]
    corrected = HarvestDetails { ..details, permit: "P-19" }
    _ = cast.ranger.send(Server.drafts.update(id, Edit.of(details, corrected)))
    plan = cast.ranger.send(Server.offers.proposal(id)).plan
    number = cast.ranger.send(Server.offers.make(Seen.of(plan)))
    expect "{cast.ranger.send(Server.harvests.one(number)).details.date}" == "0027-01-07"
  })
}

test "a harvest takes 200 portions and no more" with scenarios {
  play(() => {
    cast = set_up()
    id = cast.enter([NewPortions { ..ribs(500), count: 199 }, liver(1)])
    expect cast.ranger.send(Server.drafts.add_portions(id, ribs(1))) fails e
      and e.message.starts_with("A harvest holds up to 200 portions.")
  })
}

test "two people can add portions at once, and none is lost" with scenarios {
  simulate(only: [], () => play(() => {
    cast = set_up()
    (id, both) = (cast.enter([]), [copy cast.ranger, copy cast.chair])
    _ = tasks.map_index(4, i => both[i % 2].post_call(Server.drafts.add_portions(id, ribs(5))))
    expect cast.ranger.send(Server.drafts.one(id)).portions.map(it => it.number) == [1, 2, 3, 4]
  }))
}

test "a late Remove can't take a newer portion, since numbers aren't used again" with scenarios {
  play(() => {
    cast = set_up()
    id = cast.enter([ribs(5), ribs(6)])
    cast.ranger.send(Server.drafts.remove_portion(id, 2))
    cast.ranger.send(Server.drafts.add_portions(id, ribs(7)))
    cast.chair.send(Server.drafts.remove_portion(id, 2))
    expect cast.ranger.send(Server.drafts.one(id)).portions.map(it => it.number) == [1, 3]
  })
}

test "a harvest isn't deleted if someone has added to it unseen" with scenarios {
  play(() => {
    cast = set_up()
    id = cast.enter([])
    seen = cast.chair.send(Server.drafts.one(id))
    cast.ranger.send(Server.drafts.add_portions(id, ribs(5)))
    expect cast.chair.send(Server.drafts.delete(Seen.of(seen))) fails e
      and e.message.contains("changed since you saw it")
  })
}

test "a weight can be typed with the comma on an Afrikaans phone's keypad"
    with scenarios, test_tabs {
  play(() => {
    cast = set_up()
    tab = test_tabs.open_blank_tab()
    tab.set_language("af-NA")
    tab.visit("/harvests/drafts/{cast.enter([])}")
    sign_in_by_form(tab, "rudi", "a-password")
    tab.type("Cut", "Ribs")
    tab.type("Kilograms each", "12,5")
    tab.click("Add")
    expect tab.is_visible("12.5 kg")
  })
}
