import test_tabs { css }
import server/scenarios { anonymous }
import server/two_worlds
import ./account { joined }
import ./conservancy { liver, north, set_up }
import ./main { play }

const without_phone = Profile { name: "Nora", phone: none }

fn giving(phone: Phone) -> Edit<Profile> {
  Edit.of(without_phone, Profile { ..without_phone, phone })
}

test "a ranger can call a representative who has given a number" with scenarios, test_tabs {
  play(() => {
    cast = set_up()
    _ = cast.offer([liver(2)])
    own = cast.nora.open_tab("/account")
    own.type("Phone number", "ask my son")
    own.click("Save")
    expect own.is_visible("Enter a phone number, such as 081 234 5678.")
    own.type("Phone number", "081 555 0101")
    own.click("Save")

    truck = cast.ranger.open_tab("/harvests/1")
    expect truck.attribute("Call Nora on 081 555 0101", "href") == "tel:0815550101"
    expect not cast.bo.open_tab("/harvests/1").has_text(css("main"), "081")

    own.type("Phone number", "+264 (81) 555-0101")
    own.click("Save")
    truck.reload()
    expect truck.attribute(css(".delivery > a"), "href") == "tel:+264815550101"

    own.type("Phone number", "")
    own.click("Save")
    truck.reload()
    expect not truck.has_text(css("main"), "081")
  })
}

test "other members can't tell what a representative's number is" with scenarios {
  set_time_limit(5m)
  two_worlds.run(play, worlds => {
    cast = set_up()
    _ = cast.offer([liver(2)])
    _ = worlds.secretly_either(
      owner: cast.nora,
      outsiders: [copy cast.bo, joined("new"), anonymous()],
      () => cast.nora.post_call(Server.profile.update(giving("081 555 0101"))),
      () => cast.nora.post_call(Server.profile.update(giving("081 555 0202"))),
    )
  })
}

test "once someone stops representing a village, nobody can tell that they gave a number"
    with scenarios {
  set_time_limit(5m)
  two_worlds.run(play, worlds => {
    cast = set_up()
    _ = cast.offer([liver(2)])
    _ = worlds.secretly(
      owner: cast.nora,
      outsiders: [copy cast.ranger, copy cast.chair],
      () => cast.nora.post_call(Server.profile.update(giving("081 555 0101"))),
    )
    cast.change_village(north, it => { it.representative_id = none })
  })
}

test "a member's new name goes in the record" with scenarios {
  play(() => {
    cast = set_up()
    _ = cast.nora.send(Server.profile.update(Edit.of(without_phone, Profile {
      name: "Bo",
      phone: none,
    })))

    expect cast.bo.send(Server.record.list()).rows[0].text == "Changed their name from Nora to Bo."
  })
}
