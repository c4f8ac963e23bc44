import calls { Seen }
import test_tabs { css, role, wait }
import server/scenarios
import ./account { joined, signed_in }
import ./conservancy { report, ribs, set_up }
import ./deliveries
import ./main { play }
import ./record { record_size }
import ./seasons
import ./people { id_of, invited, seen_as }

const east = Details { name: "East", households: 10 }

test "the committee adds a village, and a member sees it at once" with scenarios, test_tabs {
  play(() => {
    (office, home) =
      (signed_in("admin").open_tab("/villages"), invited("Ann").0.open_tab("/villages"))
    expect home.is_visible("The committee hasn't added a village yet.")
    office.click("Add a village")
    office.type("Name", "Omatendeka")
    office.type("Households", "0")
    office.click("Add village")
    expect office.is_visible("Enter from 1 to 10,000 households.")
    office.type("Households", "40")
    office.type("Representative", "an")
    office.click(role(:option, "Ann (ann@example.com)"))
    office.click("Add village")
    wait(2s)
    expect home.texts(css("tbody td")) == ["Omatendeka", "40", "Ann"]
    expect home.is_visible("40 households in 1 village")
    expect not home.is_visible("Add a village") and not home.is_visible("Edit Omatendeka")
  })
}

test "a member reads each of the committee's changes in the record" with scenarios, test_tabs {
  play(() => {
    (admin, (ann, ann_id)) = (signed_in("admin"), invited("Ann"))
    _ = admin.send(Server.villages.add(Details { ..east, representative_id: ann_id }))
    _ = admin.send(Server.villages.add(Details { ..east, name: "West" }))
    office = admin.open_tab("/villages")
    office.click("Edit East")
    office.type("Name", "Far East")
    office.type("Households", "12")
    office.type("Representative", "")
    office.press("tab")  // The list of members covers the switch while it's open.
    office.click("Pause, and offer it no meat for now")
    office.click("Save")
    expect office.texts(css("tbody td"))[..4] == ["Far East Paused", "12", "Nobody yet", "Edit"]
    expect ann.open_tab("/record").texts(css("tbody td")) == [
      "Renamed East to Far East. Changed Far East from 10 to 12 households. "
        + "Ann no longer represents Far East. Paused Far East.",
      "Committee",
      "1 Mar 2027",
      "Added West, with 10 households.",
      "Committee",
      "1 Mar 2027",
      "Added East, with 10 households. Appointed Ann to represent East.",
      "Committee",
      "1 Mar 2027",
      "Invited Ann to be a member.",
      "Committee",
      "1 Mar 2027",
    ]
  })
}

test "a village can't be added twice, however it's typed" with scenarios {
  play(() => {
    admin = signed_in("admin")
    _ = admin.send(Server.villages.add(east))
    expect admin.send(Server.villages.add(Details { ..east, name: " east " })) fails e
      and e.message == "There's already a village called East."
  })
}

test "a village can't be added twice with an extra space between its words" with scenarios {
  play(() => {
    admin = signed_in("admin")
    _ = admin.send(Server.villages.add(Details { ..east, name: "Far East" }))
    expect admin.send(Server.villages.add(Details { ..east, name: "Far  East" })) fails e
      and e.message == "There's already a village called Far East."
  })
}

// What can slip into a name, from a keypad or a pasted message, without showing on a screen.
table Unseen       | text: Str {
  space            | " "
  tab              | "\t"
  no_break_space   | "\u{a0}"
  zero_width_space | "\u{200b}"
  direction_mark   | "\u{200e}"
  soft_hyphen      | "\u{ad}"
}

type Slips = List<Unseen> where it.size <= 3

fn text_of(slips: [Unseen]) -> Text { slips.map(it => Text(it.text)).join("") }

test "no two villages, and no two seasons, have names that look the same" (
  before: Slips,
  between: Slips,
  after: Slips,
  is_no_break: Bool,
) with scenarios {
  set_time_limit(2m)
  gap = if is_no_break { "\u{a0}" } else { " " }
  alike = Name.of("{text_of(before)}far{gap}{text_of(between)}EAST{text_of(after)}")
    else panic("it's short")
  play(() => {
    (admin, other) = (signed_in("admin"), Details { ..east, name: "Fareast" })
    _ = admin.send(Server.villages.add(Details { ..east, name: "Far East" }))
    id = admin.send(Server.villages.add(other))
    taken = "There's already a village called Far East."
    twin = Details { ..east, name: alike }
    expect admin.send(Server.villages.add(twin)) fails e and e.message == taken
    expect admin.send(Server.villages.update(id, Edit.of(other, twin))) fails e
      and e.message == taken

    admin.send(Server.seasons.start(Seen.of(0), "Far East"))
    expect admin.send(Server.seasons.start(Seen.of(1), alike)) fails e
      and e.message == "There's already a season with that name."
  })
}

test "an edit from an old screen doesn't undo a newer one" with scenarios {
  play(() => {
    admin = signed_in("admin")
    id = admin.send(Server.villages.add(east))
    _ = admin.send(Server.villages.update(id, Edit.of(east, Details { ..east, households: 12 })))
    renaming = Edit.of(east, Details { ..east, name: "Far East" })
    expect admin.send(Server.villages.update(id, renaming)) fails _
    expect admin.send(Server.villages.list())[0].details == Details { ..east, households: 12 }
  })
}

test "a representative has to be a member who has no other village" with scenarios {
  play(() => {
    (admin, (_, ann_id), _) = (signed_in("admin"), invited("Ann"), joined("bo"))
    _ = admin.send(Server.villages.add(Details { ..east, representative_id: ann_id }))
    west = Details { ..east, name: "West" }
    expect admin.send(Server.villages.add(Details { ..west, representative_id: ann_id })) fails e
      and e.message == "Ann already represents East."
    for id in [id_of(admin, "bo"), "nobody"] {
      expect admin.send(Server.villages.add(Details { ..west, representative_id: id })) fails e
        and e.message == "Choose someone who has been let in."
    }
  })
}

const not_yourself =
  "You can't appoint yourself. Another of the committee has to make this appointment."

test "one of the committee only represents a village if another appoints them" with scenarios {
  play(() => {
    (cast, (ada, ada_id), (ben, _)) =
      (set_up(), invited("Ada", :committee), invited("Ben", :committee))
    cast.change_village(3, it => { it.representative_id = none })
    west = Details { name: "West", households: 20 }
    hers = Details { ..west, representative_id: ada_id }
    (listed, lines) = (ada.send(Server.villages.list()), record_size(ada))
    expect ada.send(Server.villages.add(Details { ..hers, name: "South" })) fails e
      and e.message == not_yourself
    expect ada.send(Server.villages.update(3, Edit.of(west, hers))) fails e
      and e.message == not_yourself
    expect ada.send(Server.villages.list()) == listed
    expect record_size(ada) == lines

    _ = ben.send(Server.villages.update(3, Edit.of(west, hers)))
    ada.send(Server.deliveries.confirm(cast.offer([ribs(9)]), 3, report([(1, 9)])))
    larger = Details { ..hers, households: 21 }
    expect ada.send(Server.villages.update(3, Edit.of(hers, larger))) == larger
    vacant = Details { ..larger, representative_id: none }
    expect ada.send(Server.villages.update(3, Edit.of(larger, vacant))) == vacant
    expect ada.send(Server.villages.update(3, Edit.of(vacant, larger))) fails e
      and e.message == not_yourself

    // Nor does it help to say that she saw herself there.
    expect ada.send(Server.villages.update(3, Edit.of(larger, hers))) fails _
    expect ada.send(Server.villages.one(3)).details == vacant
  })
}

test "both village forms say beside the field that another has to appoint you"
    with scenarios, test_tabs {
  (opener, accept) = each(("Add a village", "Add village"), ("Edit West", "Save"))
  play(() => {
    office = set_up().chair.open_tab("/villages")
    office.click(opener)
    office.type("Name", "South")
    office.type("Households", "5")
    office.type("Representative", "admin")
    office.click(role(:option, "Committee (admin@example.com)"))
    office.click(accept)
    expect office.has_text(css("dialog form > div:has([role=combobox])"), not_yourself)
  })
}

test "disabling a representative leaves their village without one" with scenarios {
  play(() => {
    (admin, (_, ann_id)) = (signed_in("admin"), invited("Ann"))
    _ = admin.send(Server.villages.add(Details { ..east, representative_id: ann_id }))
    admin.send(Server.people.set_disabled(ann_id, seen_as(:member), true))
    expect admin.send(Server.villages.list())[0].representative is none
    expect admin.send(Server.record.list()).rows[0].text == "Ann no longer represents East."

    appointing = Edit.of(east, Details { ..east, representative_id: ann_id })
    expect admin.send(Server.villages.update(1, appointing)) fails e
      and e.message == "Choose someone who has been let in."
  })
}

test "the record says when a village starts out paused, and when it's resumed" with scenarios {
  play(() => {
    (admin, paused) = (signed_in("admin"), Details { ..east, name: "West", is_paused: true })
    _ = admin.send(Server.villages.add(east))
    id = admin.send(Server.villages.add(paused))
    _ = admin.send(Server.villages.update(id, Edit.of(paused, Details {
      ..paused,
      is_paused: false,
    })))

    expect admin.send(Server.record.list()).rows[..2].map(it => it.text)
      == ["Resumed West.", "Added West, with 10 households. Paused West."]
  })
}

test "the last village that shares can't be paused" with scenarios {
  play(() => {
    admin = signed_in("admin")
    id = admin.send(Server.villages.add(east))
    pausing = Edit.of(east, Details { ..east, is_paused: true })
    expect admin.send(Server.villages.update(id, pausing)) fails e
      and e.message.ends_with("the last village can't be paused.")
  })
}
