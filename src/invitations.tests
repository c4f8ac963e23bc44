// An invitation ends with its sender's place on the committee. The numbered cases are the owner's.
import calls { Seen }
import test_tabs { css }
import server/scenarios { TestClient, anonymous, checkpoint, kill, start }
import ./account { mailed_code, signed_in }
import ./flood { before_any_harvest }
import ./main { play }
import ./people { Admission, id_of, invited, seen_as }
import ./record
import ./reset
import ./roles { Role }
import ./state { UserName }
import ./villages { Details }

// Returns the code in their link.
fn send_invitation(sender: TestClient, name: UserName, role: Role) -> Text {
  since = checkpoint()
  sender.send(Server.people.invite(name, "{name.lower_ascii()}@example.com", role))
  mailed_code(name, since)
}

// Returns whether the link worked.
fn accept(code: Str) -> Bool {
  anonymous().send(Server.reset.set_password(code, "a-password")) catch e {
    expect e.code == "bad-link"
    return false
  }

  true
}

// Gives the newest of the record's lines with their authors, oldest first.
fn last_lines(reader: TestClient, count: Size) -> List<Text> {
  reader.send(Server.record.list()).rows[..count].reversed().map(it => "{it.author}: {it.text}")
}

// ## The owner's cases

test "case 1: the invitations of someone who leaves the committee are withdrawn for good"
    with scenarios, test_tabs {
  (is_disabled, restarts) = (each(true, false), each(false, true))
  play(() => {
    ((ben, _), (cara, cara_id)) = (invited("Ben", :committee), invited("Cara", :committee))
    dans = send_invitation(cara, "Dan", :committee)
    _ = send_invitation(cara, "Eve", :ranger)
    expect accept(send_invitation(cara, "Fay", :member))
    (eves, guss) = (send_invitation(ben, "Eve", :ranger), send_invitation(ben, "Gus", :member))
    if restarts {
      kill()
      start([])
    }

    office = ben.open_tab("/people")
    office.click("Change cara@example.com")
    office.click(if is_disabled { "Disable" } else { "Make ranger" })
    expect not accept(dans)
    expect office.texts(css("tbody td:first-child"))
      == ["Ben", "Cara", "Committee", "Eve", "Fay", "Gus"]
    expect last_lines(signed_in("Fay"), 2) == [
      if is_disabled {
        "Ben: Disabled Cara, one of the committee."
      } else {
        "Ben: Changed Cara from one of the committee to a ranger."
      },
      "Ben: Withdrew Dan's invitation to be one of the committee.",
    ]
    expect accept(eves) and accept(guss)

    if is_disabled {
      seen = Seen.of(Admission { role: :committee, is_disabled })
      ben.send(Server.people.set_disabled(cara_id, seen, false))
    } else {
      ben.send(Server.people.set_role(cara_id, seen_as(:ranger), :committee))
    }

    expect not accept(dans)
  })
}

test "case 2: that ends the invited person's appointment, and frees their address" with scenarios {
  play(() => {
    _ = before_any_harvest()
    ((ben, _), (cara, cara_id)) = (invited("Ben", :committee), invited("Cara", :committee))
    _ = send_invitation(cara, "Dan", :member)
    details = Details { name: "South", households: 5, representative_id: id_of(cara, "Dan") }
    south = cara.send(Server.villages.add(details))
    ben.send(Server.people.set_disabled(cara_id, seen_as(:committee), true))
    expect ben.send(Server.villages.one(south)).representative is none
    expect last_lines(ben, 2)
      == ["Ben: Withdrew Dan's invitation to be a member.", "Ben: Dan no longer represents South."]
    expect accept(send_invitation(ben, "Dan", :member))
  })
}
