// The example in README.md, step by step, as a newcomer would follow it.
import test_tabs { BrowserTab, css, open_tab, role }
import server/scenarios { checkpoint }
import ./account { mailed_code, sign_in_by_form }
import ./main { play }

const villages: List<(Text, Text, Text)> = [
  ("North", "10", "Nora"), ("East", "10", "Ann"), ("West", "20", "Bo"),
]

const portions: List<(Text, Text)> = [
  ("Fillet", "4"), ("Ribs", "10"), ("Neck", "6"), ("Shoulder", "20"), ("Hindquarter", "40"),
]

fn email_of(name: Str) -> Text { "{name.lower_ascii()}@example.com" }

// Returns the link in their mail.
fn invite(tab: BrowserTab, name: Str) -> Text {
  since = checkpoint()
  tab.click("Invite someone")
  tab.type("Their name", name)
  tab.type("Their email", email_of(name))
  tab.click("Invite")
  "/reset#{mailed_code(name, since)}"
}

fn add_village(tab: BrowserTab, name: Str, households: Str, person: Str) {
  tab.click("Add a village")
  tab.type("Name", name)
  tab.type("Households", households)
  tab.type("Representative", person)
  tab.click(role(:option, "{person} ({email_of(person)})"))
  tab.click("Add village")
}

fn enter_harvest(tab: BrowserTab) {
  tab.click("New harvest")
  tab.type("Animals", "Oryx")
  tab.type("Permit number", "P-17")
  tab.click("Enter the portions")
  for (cut, kilograms) in portions {
    tab.type("Cut", cut)
    tab.type("Kilograms each", kilograms)
    if cut == "Fillet" { tab.click("Prized cut") }
    tab.click("Add")
  }
}

fn open_deliveries(tab: BrowserTab, name: Str, link: Str) {
  tab.visit(link)
  tab.type("Password", "a-password")
  tab.click("Set password")
  tab.click("Sign in with it")
  sign_in_by_form(tab, name.lower_ascii(), "a-password")
  tab.click(css("nav a:has(.count)"))
}

test "the example in README.md goes as it says" with scenarios, test_tabs {
  set_time_limit(2m)
  play(() => {
    tab = open_tab("/")
    sign_in_by_form(tab, "admin", "a-password")
    tab.click("People")
    links = villages.map(((_, _, person)) => invite(tab, person))
    tab.click("Villages")
    for (name, households, person) in villages { add_village(tab, name, households, person) }
    for label in ["Meat Shares", "Start a season", "Start season", "Harvests"] { tab.click(label) }

    enter_harvest(tab)
    expect tab.texts(css(".offers tbody tr")) == [
      "1 Fillet Prized 4.0 kg North Its turn",
      "5 Hindquarter 40.0 kg West Had least, at 0.00 kg each",
      "4 Shoulder 20.0 kg East Had least, at 0.00 kg each",
      "2 Ribs 10.0 kg North Had least, at 0.40 kg each",
      "3 Neck 6.0 kg North Had least, at 1.40 kg each",
    ]
    for label in ["Offer to the villages", "Offer", "Meat Shares"] { tab.click(label) }
    expect tab.texts(css(".stats > div"))[..3] == [
      "Meat shared 80.0 kg 80.0 kg not confirmed",
      "Even share 2.00 kg Each, for 40 households",
      "How even 100% Least 2.00, most 2.00 kg",
    ]

    for i, name in ["Nora", "Ann"] {
      open_deliveries(tab, name, links[i])
      tab.click("It all arrived from harvest 1")
    }

    open_deliveries(tab, "Bo", links[2])
    tab.click("Not as sent from harvest 1")
    tab.type("Kilograms of portion 5", "37.5")
    tab.type("What happened?", "Some had spoiled.")
    tab.click("Confirm delivery")
    expect tab.is_visible("2.5 kg short")

    tab.click("Meat Shares")
    expect tab.texts(css(".stats > div")) == [
      "Meat shared 77.5 kg Nothing to confirm",
      "Even share 1.94 kg Each, for 40 households",
      "How even 93% Least 1.88, most 2.00 kg",
      "Next prized cut East First in line",
    ]
    expect tab.texts(css(".bars li")) == ["West 1.88 kg", "North 2.00 kg", "East 2.00 kg"]
  })
}
