// An invitation ends with its sender's place on the committee.
import calls { Seen }
import tasks
import test_tabs { css }
import extra/data_table { Query }
import server/scenarios { TestClient, anonymous, checkpoint }
import ./account { mailed_code, signed_in }
import ./conservancy { set_up }
import ./main { play, restart }
import ./older_data { play_on }
import ./people { Admission, id_of, invited, seen_as }
import ./record { record_lines, record_size }
import ./reset
import ./roles { Role }
import ./state { UserName }
import ./villages { Details }

// Returns the code in their link.
fn send_invitation(sender: TestClient, name: UserName, role: Role) -> Text {
  since = checkpoint()
  sender.send(Server.people.invite(name, "{name.lower_ascii()}@example.com", role))
  mailed_code(name, since)
}

// Returns whether the link worked.
fn accept(code: Str) -> Bool {
  anonymous().send(Server.reset.set_password(code, "a-password")) catch e {
    expect e.code == "bad-link"
    return false
  }

  true
}

// ## When a sender leaves

test "the invitations of someone who leaves the committee are withdrawn for good"
    with scenarios, test_tabs {
  (is_disabled, restarts) = (each(true, false), each(false, true))
  play(() => {
    ((ben, _), (cara, cara_id)) = (invited("Ben", :committee), invited("Cara", :committee))
    dans = send_invitation(cara, "Dan", :committee)
    _ = send_invitation(cara, "Eve", :ranger)
    expect accept(send_invitation(cara, "Fay", :member))
    (eves, guss) = (send_invitation(ben, "Eve", :ranger), send_invitation(ben, "Gus", :member))
    if restarts { restart() }

    before = record_size(ben)
    office = ben.open_tab("/people")
    office.click("Change cara@example.com")
    office.click(if is_disabled { "Disable" } else { "Make ranger" })
    expect not accept(dans)
    expect office.texts(css("tbody td:first-child"))
      == ["Ben", "Cara", "Committee", "Eve", "Fay", "Gus"]
    expect record_lines(signed_in("Fay"), after: before) == [
      if is_disabled {
        "Ben: Disabled Cara, one of the committee."
      } else {
        "Ben: Changed Cara from one of the committee to a ranger."
      },
      "Ben: Withdrew Dan's invitation to be one of the committee.",
    ]
    expect accept(eves) and accept(guss)

    if is_disabled {
      seen = Seen.of(Admission { role: :committee, is_disabled })
      ben.send(Server.people.set_disabled(cara_id, seen, false))
    } else {
      ben.send(Server.people.set_role(cara_id, seen_as(:ranger), :committee))
    }

    expect not accept(dans)
  })
}

test "a sender's leaving ends the invited person's appointment, and frees their address"
    with scenarios {
  play(() => {
    _ = set_up()
    ((ben, _), (cara, cara_id)) = (invited("Ben", :committee), invited("Cara", :committee))
    _ = send_invitation(cara, "Dan", :member)
    details = Details { name: "South", households: 5, representative_id: id_of(cara, "Dan") }
    south = cara.send(Server.villages.add(details))
    before = record_size(ben)
    ben.send(Server.people.set_disabled(cara_id, seen_as(:committee), true))
    expect ben.send(Server.villages.one(south)).representative is none
    expect record_lines(ben, after: before) == [
      "Ben: Disabled Cara, one of the committee.",
      "Ben: Withdrew Dan's invitation to be a member.",
      "Ben: Dan no longer represents South.",
    ]
    expect accept(send_invitation(ben, "Dan", :member))
  })
}

test "an invitation that an earlier release saved stays, unless it has been sent again"
    with scenarios {
  play_on(:before_losses_shown, cast => {
    since = checkpoint()
    anonymous().send(Server.reset.send_link("cara@example.com"))
    expect accept(mailed_code("Cara", since))
    _ = send_invitation(signed_in("Cara"), "Eve", :member)
    decide(cast.chair, "Cara", :disable)
    expect cast.chair.send(Server.people.list()).filter(it => it.is_invited).map(it => it.name)
      == ["Dan"]
  })
}

// ## Any run of invitations and decisions

type Sender = ben | cara
type Guest = dan | eve
type Given = Role where it is not :waiting
type Decision = give(Given) | disable | enable

type Step =
  | invite(Sender, Guest, Given)
  | accept(Guest)
  | withdraw(Guest)
  | about_sender(Sender, Decision)
  | about_guest(Guest, Decision)
  | restart

type Steps = List<Step> where it.size <= 12  // Each may sign someone in, which is slow.

// An invitation that hasn't been accepted. Disabling its guest ends the link, but it stays listed.
data Open { sender: Sender, code: Text, has_link: Bool = true }

data Model { open: Map<Guest, Open> = Map(), accepted: List<Guest> = [], ended: List<Text> = [] }

fn Model.end(edit self, guest: Guest) {
  if @open.swap_remove(guest) is some(invitation) { @ended.push(invitation.code) }
}

fn account_of(admin: TestClient, name: Str) -> (Text, Admission)? {
  person = try admin.send(Server.people.list()).first_where(it => it.name == name)
  (person.id, Admission { role: person.role, is_disabled: person.is_disabled })
}

fn is_on_committee(admin: TestClient, sender: Sender) -> Bool {
  account_of(admin, sender.name)?.1 == Admission { role: :committee }
}

fn decide(admin: TestClient, name: Str, decision: Decision) {
  (id, admission) = account_of(admin, name) else return
  seen = Seen.of(admission)
  match decision {
    :give(role) => admin.send(Server.people.set_role(id, seen, role))
    :disable => admin.send(Server.people.set_disabled(id, seen, true))
    :enable => admin.send(Server.people.set_disabled(id, seen, false))
  }
}

fn Model.follow(edit self, admin: TestClient, step: Step) {
  match step {
    :invite(sender, guest, role) => {
      is_taken = @accepted.has(guest) or account_of(admin, guest.name)?.1.is_disabled == true
      if is_taken or not is_on_committee(admin, sender) { return }
      @end(guest)
      @open[guest] = Open {
        sender,
        code: send_invitation(signed_in(sender.name), guest.name, role),
      }
    }
    :accept(guest) => {
      invitation = copy @open.get(guest) else return
      expect accept(invitation.code) == invitation.has_link
      if not invitation.has_link { return }
      @open.retain((it, _) => it != guest)
      @accepted.push(guest)
    }
    :withdraw(guest) => {
      if not @open.has(guest) { return }
      (id, admission) = account_of(admin, guest.name) else panic("they're invited")
      admin.send(Server.people.withdraw(id, Seen.of(admission)))
      @end(guest)
    }
    :about_sender(sender, decision) => {
      decide(admin, sender.name, decision)
      if is_on_committee(admin, sender) { return }
      for guest in Guest.all {
        if @open.get(guest)?.sender == sender { @end(guest) }
      }
    }
    :about_guest(guest, decision) => {
      decide(admin, guest.name, decision)
      if decision is :disable and edit @open.get(guest) is some(it) { it.has_link = false }
    }
    :restart => restart()
  }
}

fn withdrawals(admin: TestClient) -> Int {
  admin.send(Server.record.list(Query { search: "withdrew" })).total
}

test "a link works only while whoever sent it last has stayed on the committee" (
  first: (Given, Given),
  steps: Steps,
  last: (Sender, Decision),
) with scenarios {
  set_time_limit(5m)
  opening: List<Step> = [:invite(:cara, :dan, first.0), :invite(:cara, :eve, first.1)]
  play(() => {
    (admin, _, _) = (signed_in("admin"), invited("ben", :committee), invited("cara", :committee))
    var model = Model {}
    for step in opening + steps + [:about_sender(last.0, last.1)] {
      (known, lines) = (model.open.size + model.accepted.size, withdrawals(admin))
      model.follow(admin, step)
      guests = admin.send(Server.people.list()).filter(it => Guest.from_name(it.name) is not none)
      expect guests.map(it => (it.name, it.is_invited)).sorted()
        == (
          model.open.keys().map(it => (Text(it.name), true))
            + model.accepted.map(it => (Text(it.name), false))
        ).sorted()
      expect withdrawals(admin) == lines + max(0, known - guests.size)
    }

    for code in model.ended { expect not accept(code) }
    for guest in Guest.all { model.follow(admin, :accept(guest)) }
  })
}

test "an invitation that's sent just as its sender leaves is refused or withdrawn" with scenarios {
  decision: Decision = each(:disable, :give(:member))
  simulate(only: [], () => play(() => {
    (admin, (cara, _)) = (signed_in("admin"), invited("cara", :committee))
    _ = tasks.map_index(2, i => match i {
      0 => _ = cara.post_call(Server.people.invite("dan", "dan@example.com", :committee))
      else => decide(admin, "cara", decision)
    })

    expect account_of(admin, "dan") is none
  }))
}
