// Offer stops while a portion has been typed but not added.
import test_tabs { BrowserTab, css, role, wait }
import server/scenarios
import ./conservancy { ribs, set_up }
import ./drafts { NewPortions }
import ./harvests
import ./main { play }

const offer = "Offer to the villages"
const warning = "A portion hasn't been added. Press Add, or empty the cut and the kilograms."

fn is_asking(tab: BrowserTab) -> Bool { tab.count(css("dialog[open]")) > 0 }

// Whether all of it is between the bar at the top and Offer.
fn is_in_view(tab: BrowserTab, target: Str) -> Bool {
  (top, box) = (tab.bounding_box(css(".shell > header .brand")), tab.bounding_box(target))
  max(0.0, top.y + top.height) <= box.y and box.y + box.height <= tab.bounding_box(offer).y
}

test "Offer stops for a portion that's typed, until it's added or emptied"
    with scenarios, test_tabs {
  ((cut, kg), is_added) = (each(("Liver", "3"), ("Liver", ""), ("", "3")), each(true, false))
  play(() => {
    cast = set_up()
    tab = cast.ranger.open_tab("/harvests/drafts/{cast.enter([ribs(10)])}")
    tab.resize(390, 800)
    tab.type("Cut", cut)
    tab.type("Kilograms each", kg)
    tab.click("Prized cut")
    tab.click(offer)
    expect not is_asking(tab) and cast.bo.send(Server.harvests.list()).is_empty()
    expect tab.value("Cut") == cut and tab.value("Kilograms each") == kg
    expect tab.is_checked("Prized cut") and tab.is_visible(warning)

    tab.type("Cut", if is_added { "Liver" } else { "" })
    tab.type("Kilograms each", if is_added { "3" } else { "" })
    if is_added { tab.click("Add") }
    expect not tab.is_visible(warning)
    tab.click(offer)
    expect tab.is_visible(
      if is_added {
        "Offer 2 portions, 13.0 kg in all?"
      } else {
        "Offer 1 portion, 10.0 kg in all?"
      }
    )
    tab.click("Offer")
    expect tab.address() == "/harvests/1"
  })
}

test "on a wide screen, the message has a row to itself" with scenarios, test_tabs {
  play(() => {
    cast = set_up()
    tab = cast.ranger.open_tab("/harvests/drafts/{cast.enter([ribs(10)])}")
    tab.resize(1280, 800)
    tab.type("Kilograms each", "3")
    tab.click(offer)
    message = tab.bounding_box(role(:alert))
    expect message.y + message.height <= tab.bounding_box("Cut").y
  })
}

test "each press brings the form and its message into view, from the end of a long harvest"
    with scenarios, test_tabs {
  (width, height) = each((390, 800), (320, 568), (800, 1000))
  play(() => {
    cast = set_up()
    tab = cast.ranger.open_tab(
      "/harvests/drafts/{cast.enter([NewPortions { ..ribs(9), count: 40 }])}"
    )
    tab.resize(width, height)
    tab.type("Cut", "Liver")
    tab.type("Kilograms each", "3")
    for _ in 0..2 {
      tab.scroll_by(css(".shell > header .brand"), 0.0, 100_000.0)
      wait(1s)
      expect not is_in_view(tab, "Cut")
      tab.click(offer)
      wait(1s)
      expect not is_asking(tab)
      for target in [role(:alert), "Cut", "Kilograms each", "Add"] {
        expect is_in_view(tab, target)
      }
    }
  })
}

type Typed = nothing | spaces | fitting | unfitting

fn Typed.text(self, fitting: Str) -> Text {
  match self {
    :nothing => ""
    :spaces => " \u{a0}"
    :fitting => fitting
    :unfitting => "x".repeat(41)
  }
}

type Step =
  | cut(Typed)
  | pick_cut
  | kilograms(Typed)
  | count
  | tick
  | add
  | reload
  | leave_and_return

type Steps = List<Step> where it.size <= 5  // Each is played in a browser.

fn follow(tab: BrowserTab, step: Step) {
  match step {
    :cut(typed) => tab.type("Cut", typed.text("Oxtail"))
    :pick_cut => {
      tab.type("Cut", "liv")
      tab.click(role(:option, "Liver"))
    }
    :kilograms(typed) => tab.type("Kilograms each", typed.text("3"))
    :count => tab.type("How many", "2")
    :tick => tab.click("Prized cut")
    :add => tab.click("Add")
    :reload => tab.reload()
    :leave_and_return => {
      tab.click("Villages")
      tab.back()
    }
  }

  tab.focus("Add")  // This closes the list of cuts, which may be covering the other fields.
}

// This goes by what the fields show, however that got there.
fn expect_offer_drops_nothing(tab: BrowserTab, has_portions: Bool) {
  typed = (tab.value("Cut"), tab.value("Kilograms each"))
  is_unadded = not (typed.0.is_blank() and typed.1.is_blank())
  expect tab.is_disabled(offer) == not (has_portions or is_unadded)
  if tab.is_disabled(offer) { return }
  tab.click(offer)
  expect is_asking(tab) == not is_unadded and tab.is_visible(warning) == is_unadded
  if is_asking(tab) { tab.click("Cancel") }
  expect (tab.value("Cut"), tab.value("Kilograms each")) == typed
}

test "whatever is done with the form, Offer asks only if its cut and kilograms are blank" (
  has_ribs: Bool,
  steps: Steps,
) with scenarios, test_tabs {
  set_time_limit(5m)
  play(() => {
    cast = set_up()
    id = cast.enter(if has_ribs { [ribs(10)] } else { [] })
    tab = cast.ranger.open_tab("/harvests/drafts/{id}")
    for step in steps {
      follow(tab, step)
      expect_offer_drops_nothing(
        tab,
        not cast.ranger.send(Server.drafts.one(id)).portions.is_empty(),
      )
    }
  })
}

test "typing that comes back after a reload or Back stops Offer too" with scenarios, test_tabs {
  (typing, leaving): (Step, Step) =
    (each(Step.cut(:fitting), :kilograms(:fitting)), each(Step.reload, :leave_and_return))
  play(() => {
    cast = set_up()
    tab = cast.ranger.open_tab("/harvests/drafts/{cast.enter([ribs(10)])}")
    for step in [typing, leaving] { follow(tab, step) }
    expect tab.value("Cut") != "" or tab.value("Kilograms each") != ""
    expect_offer_drops_nothing(tab, true)
  })
}
