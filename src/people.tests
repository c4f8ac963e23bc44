import test_tabs { BrowserTab, css, wait }
import server/scenarios { TestClient, anonymous, checkpoint }
import ./account { joined, mailed_code, signed_in }
import ./main { play }
import ./people
import ./record { record_lines, record_size }
import ./reset
import ./roles { Role }
import ./villages

// Returns someone whom the admin has invited, and their account's id.
pub fn invited(name: Str, role: Role = :member) -> (TestClient, Text) {
  (admin, since) = (signed_in("admin"), checkpoint())
  admin.send(Server.people.invite(name, "{name.lower_ascii()}@example.com", role))
  anonymous().send(Server.reset.set_password(mailed_code(name, since), "a-password"))
  (signed_in(name), id_of(admin, name))
}

pub fn id_of(staff: TestClient, name: Str) -> Text {
  everyone = staff.send(Server.people.list())
  copy (everyone.first_where(it => it.email == "{name.lower_ascii()}@example.com")
    else panic("not listed")).id
}

// An account that had this role, and wasn't disabled.
pub fn seen_as(role: Role) -> Seen<Admission> { Seen.of(Admission { role }) }

test "the committee invites someone, demotes them, and disables them" with scenarios, test_tabs {
  play(() => {
    (office, since) = (signed_in("admin").open_tab("/account"), checkpoint())
    office.click("People")
    office.click("Invite someone")
    office.type("Their name", "ann")
    office.type("Their email", "ann@example.com")
    office.type("Their role", "Committee")
    office.click("Invite")
    anonymous().send(Server.reset.set_password(mailed_code("ann", since), "a-password"))

    ann = signed_in("ann")
    expect ann.send(Server.people.list()).size == 2
    office.click("Change ann@example.com")
    office.click("Make member")
    expect ann.send(Server.people.list()) fails e and e.kind is :forbidden
    office.click("Change ann@example.com")
    office.click("Disable")
    expect office.texts(css("tbody tr"))
      == ["ann ann@example.com Member Disabled", "Committee admin@example.com Committee"]
    expect ann.send(Server.people.list()) fails e and e.kind is :signed_out
  })
}

test "someone who joins sees nothing until the committee lets them in" with scenarios, test_tabs {
  play(() => {
    (ann, admin) = (joined("ann"), signed_in("admin"))
    tab = ann.open_tab("/")
    expect tab.is_visible("You've joined. Now ask the committee to let you in.")
    admin.open_tab("/people").click("Let in ann@example.com")
    tab.click("Try again")
    expect tab.is_visible("No season yet") and not tab.is_visible("Start a season")
  })
}

test "a ranger can't invite anyone, give a role or disable anyone" with scenarios {
  play(() => {
    ((ann, _), (_, bo_id)) = (invited("ann", :ranger), invited("bo"))
    inviting = Server.people.invite("cy", "cy@example.com", :member)
    expect ann.send(inviting) fails e and e.kind is :forbidden
    expect ann.send(Server.people.set_role(bo_id, seen_as(:member), :ranger)) fails e
      and e.kind is :forbidden
    expect ann.send(Server.people.set_disabled(bo_id, seen_as(:member), true)) fails e
      and e.kind is :forbidden
  })
}

test "one of the committee can disable another, even the first, but not themselves" with scenarios {
  play(() => {
    ((ann, ann_id), first) = (invited("ann", :committee), signed_in("admin"))
    ann.send(Server.people.set_disabled(id_of(ann, "admin"), seen_as(:committee), true))
    expect first.send(Server.people.list()) fails e and e.kind is :signed_out
    expect ann.send(Server.people.set_disabled(ann_id, seen_as(:committee), true)) fails e
      and e.kind is :forbidden
  })
}

test "a late Let in doesn't demote someone, and nobody is sent back to wait" with scenarios {
  play(() => {
    (admin, (_, id)) = (signed_in("admin"), invited("ann", :ranger))
    expect admin.send(Server.people.set_role(id, seen_as(:waiting), :member)) fails e
      and e.message.contains("changed since you saw it")
    expect admin.send(Server.people.set_role(id, seen_as(:ranger), :waiting)) fails e
      and e.message == "To keep someone out, disable their account."
  })
}

test "a late Turn away doesn't shut out someone who has since been let in and appointed"
    with scenarios, test_tabs {
  play(() => {
    (admin, _) = (signed_in("admin"), joined("ann"))
    (slow, other) = (admin.open_tab("/people"), admin.open_tab("/people"))
    slow.set_network(:late_request(5s), only: "/_calls/people/set_disabled")
    slow.click("Turn away ann@example.com")
    other.click("Let in ann@example.com")
    east = villages.Details { name: "East", households: 9, representative_id: id_of(admin, "ann") }
    _ = admin.send(Server.villages.add(east))
    wait(10s)
    expect admin.send(Server.villages.one(1)).representative == "ann"
    expect slow.has_text(css("body"), "changed since you saw it")
  })
}

test "withdrawing an invitation also ends its appointment" with scenarios {
  play(() => {
    admin = signed_in("admin")
    admin.send(Server.people.invite("Ann", "ann@example.com", :member))
    id = id_of(admin, "ann")
    _ = admin.send(Server.villages.add(villages.Details {
      name: "East",
      households: 9,
      representative_id: id,
    }))

    admin.send(Server.people.withdraw(id, seen_as(:member)))
    expect admin.send(Server.record.list()).rows[0].text == "Ann no longer represents East."
  })
}

test "inviting a representative again under another name goes in the record" with scenarios {
  play(() => {
    admin = signed_in("admin")
    admin.send(Server.people.invite("Ann", "ann@example.com", :member))
    east = villages.Details { name: "East", households: 9, representative_id: id_of(admin, "ann") }
    _ = admin.send(Server.villages.add(east))
    admin.send(Server.people.invite("Ann", "ann@example.com", :member))
    admin.send(Server.people.invite("Zed", "ann@example.com", :member))
    expect admin.send(Server.villages.one(1)).representative == "Zed"
    expect admin.send(Server.record.list()).rows.map(it => it.text) == [
      "Invited Ann again, under the name Zed.",
      "Invited Ann again.",
      "Added East, with 9 households. Appointed Ann to represent East.",
      "Invited Ann to be a member.",
    ]
  })
}

// ## The record

test "a member reads who let someone in, promoted, disabled and enabled them"
    with scenarios, test_tabs {
  play(() => {
    ((ann, _), (bo, _), _, _) =
      (invited("Ann", :committee), invited("Bo"), joined("cleo"), joined("dan"))
    office = ann.open_tab("/people")
    office.click("Let in cleo@example.com")
    office.click("Turn away dan@example.com")
    for decision in ["Make ranger", "Disable", "Enable"] {
      office.click("Change cleo@example.com")
      office.click(decision)
    }

    expect bo.open_tab("/record").texts(css("tbody tr")) == [
      "Enabled cleo, a ranger. Ann 1 Mar 2027",
      "Disabled cleo, a ranger. Ann 1 Mar 2027",
      "Changed cleo from a member to a ranger. Ann 1 Mar 2027",
      "Let cleo in as a member. Ann 1 Mar 2027",
      "Invited Bo to be a member. Committee 1 Mar 2027",
      "Invited Ann to be one of the committee. Committee 1 Mar 2027",
    ]
  })
}

test "the record has a role that a second invitation gives, and its withdrawal" with scenarios {
  play(() => {
    admin = signed_in("admin")
    admin.send(Server.people.invite("Ann", "ann@example.com", :member))
    admin.send(Server.people.invite("Ann", "ann@example.com", :committee))
    admin.send(Server.people.withdraw(id_of(admin, "ann"), seen_as(:committee)))
    expect record_lines(admin) == [
      "Committee: Invited Ann to be a member.",
      "Committee: Invited Ann again. Changed Ann from a member to one of the committee.",
      "Committee: Withdrew Ann's invitation to be one of the committee.",
    ]
  })
}

test "someone who was turned away is only in the record once they're given a role" with scenarios {
  play(() => {
    (admin, _) = (signed_in("admin"), joined("dan"))
    (id, turned_away) =
      (id_of(admin, "dan"), Seen.of(Admission { role: :waiting, is_disabled: true }))
    admin.send(Server.people.set_disabled(id, seen_as(:waiting), true))
    admin.send(Server.people.set_disabled(id, turned_away, false))
    admin.send(Server.people.set_disabled(id, seen_as(:waiting), true))
    expect record_lines(admin).is_empty()
    admin.send(Server.people.set_role(id, turned_away, :ranger))
    expect record_lines(admin)
      == ["Committee: Let dan in as a ranger, with their account still disabled."]
  })
}

type Subject = asked | absent | accepted | stranger
type Act = invite(Role) | give(Role) | disable | enable | withdraw

fn listing(admin: TestClient, subject: Subject) -> Person? {
  admin.send(Server.people.list()).first_where(it => it.email == "{subject.name}@example.com")
}

// Returns whether the server took it.
fn try_act(admin: TestClient, subject: Subject, act: Act) -> Bool {
  person = listing(admin, subject)
  id = copy person?.id else "nobody"
  seen = Seen.of(Admission {
    role: person?.role else :waiting,
    is_disabled: person?.is_disabled == true,
  })

  reply = match act {
    :invite(role) =>
      admin.post_call(Server.people.invite(subject.name, "{subject.name}@example.com", role))
    :give(role) => admin.post_call(Server.people.set_role(id, seen, role))
    :disable => admin.post_call(Server.people.set_disabled(id, seen, true))
    :enable => admin.post_call(Server.people.set_disabled(id, seen, false))
    :withdraw => admin.post_call(Server.people.withdraw(id, seen))
  }

  expect reply.status() < 500
  reply.status() < 300
}

test "whatever the committee does to an account is recorded, unless they were never let in" (
  steps: List<(Subject, Act)>,
) with scenarios {
  set_time_limit(2m)
  play(() => {
    (admin, _, _) = (signed_in("admin"), joined("asked"), invited("accepted"))
    admin.send(Server.people.invite("absent", "absent@example.com", :member))
    for (subject, act) in steps {
      (was, lines) = (listing(admin, subject), record_size(admin))
      is_invitation = try_act(admin, subject, act) and act is :invite(_)
      (now, found) = (listing(admin, subject), admin.send(Server.record.list()))
      is_news = (is_invitation or now != was) and now?.role != :waiting
      expect found.total == lines + if is_news { 1 } else { 0 }
      if is_news {
        newest = found.rows[0]
        expect newest.author == "Committee" and newest.text.contains(subject.name)
        expect not newest.text.has('@')
      }
    }
  })
}

// ## Two of the committee at once

type Stage = waiting | invited | member | disabled

// These are the decisions that the screen offers about Ann. Giving a role stands for all of them.
table decisions(stage: Stage) -> List<Text> {
  :waiting  => ["Let in", "Turn away"]
  :invited  => ["Make ranger", "Disable", "Withdraw invitation"]
  :member   => ["Make ranger", "Disable"]
  :disabled => ["Make ranger", "Enable"]
}

fn decide(tab: BrowserTab, stage: Stage, decision: Str) {
  if stage is :waiting { return tab.click("{decision} ann@example.com") }
  tab.click("Change ann@example.com")
  tab.click(decision)
}

test "a decision about someone does nothing if another has overtaken it" with scenarios, test_tabs {
  set_time_limit(5m)
  stage: Stage = each(:waiting, :invited, :member, :disabled)
  choices = decisions(stage)
  (late, first) = (each(0..choices.size), each(0..choices.size))
  if late == first { return }
  play(() => {
    admin = signed_in("admin")
    match stage {
      :waiting => _ = joined("ann")
      :invited => admin.send(Server.people.invite("ann", "ann@example.com", :member))
      :member | :disabled => _ = invited("ann")
    }

    other = admin.open_tab("/people")
    if stage is :disabled { decide(other, :member, "Disable") }
    slow = admin.open_tab("/people")
    slow.set_network(:late_request(5s))
    decide(slow, stage, choices[late])
    decide(other, stage, choices[first])
    decided = admin.send(Server.people.list())
    wait(10s)
    expect admin.send(Server.people.list()) == decided
  })
}
