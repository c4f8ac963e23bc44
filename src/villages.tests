import test_tabs { css, wait }
import server/scenarios
import ./account { signed_in }
import ./main { play }
import ./people { invited }

test "the committee adds a village, and a member sees it at once" with scenarios, test_tabs {
  play(() => {
    (office, home) = (signed_in("admin").open_tab("/"), invited("ann").0.open_tab("/"))
    office.type("Name", "Omatendeka")
    office.type("Households", "0")
    office.click("Add village")
    expect office.is_visible("Enter from 1 to 10,000 households.")
    office.type("Households", "40")
    office.click("Add village")
    wait(2s)
    expect home.texts(css("main li")) == ["Omatendeka: 40 households"]
    expect not home.is_visible("Add village")
  })
}

test "a village can't be added twice, however it's typed" with scenarios {
  play(() => {
    admin = signed_in("admin")
    _ = admin.send(Server.villages.add(Details { name: "Omatendeka", households: 40 }))
    expect admin.send(Server.villages.add(Details { name: " omatendeka ", households: 9 })) fails e
      and e.message == "There's already a village called Omatendeka."
  })
}
