// An invitation adds someone's account, which is theirs once they've used its link. Until then it
// can be withdrawn, by hand or because its sender has left the committee. people.stet has the
// calls.
import server/backend { Staff, Tx }
import server/members { Member }
import server/password_reset
import ./access
import ./people_record { has_new_line }
import ./roles { Role }
import ./state { database, State, UserName, Village }
import ./villages

pub data Invitation { name: UserName, email: Text, role: Role }

pub Invitation is backend.Change {
  fn save(self, staff: Staff, edit db: State, edit tx: Tx) {
    claim if succeeds { has_new_line(old db, db) }

    access.check_can_give(@role)
    member = password_reset.invite(edit tx, @email, members.as_staff(staff), database)
    members.set_role(edit tx, member.id, @role.rank(), members.as_staff(staff), database)

    people_record.write_invitation(edit db, tx, member, @name, @role)
    db.names.put(member.id, @name)
    db.inviters.put(member.id, tx.user_id)
  }
}

// Removes someone who hasn't accepted, which ends their link and frees their address.
pub fn remove_invitee(staff: Staff, edit db: State, edit tx: Tx, invitee: Member) {
  claim if succeeds {
    has_new_line(old db, db) and only_removes_invitees(old db, db, tx.user_id)
  }

  id = invitee.id
  members.withdraw_invitation(edit tx, id, members.as_staff(staff), database)
  people_record.write_withdrawal(edit db, tx, invitee)
  villages.dismiss_representative(edit db, tx, id)
  db.names.remove(id)
  db.inviters.remove(id)
}

// Ends the open invitations of someone who has left the committee. Otherwise they could come back
// by another address of theirs.
pub fn end_with_sender(staff: Staff, edit db: State, edit tx: Tx, sender_id: Str) {
  for (id, inviter_id) in db.inviters.all().to_list() {
    invariant only_removes_invitees(old db, db, tx.user_id)
    invariant has_new_line(old db, db)
      or (identical(db, old db) and tx.members.get(sender_id) == (old tx).members.get(sender_id))

    if inviter_id == sender_id and tx.members.get(id) is some(invitee) and invitee.invited {
      remove_invitee(staff, edit db, edit tx, invitee)
    }
  }
}

// All that removing invitees does to the rows, which shows that any number of removals keep the
// store's rules.
spec fn only_removes_invitees(before: State, after: State, author_id: Str) -> Bool {
  State { names, inviters, villages: after_villages, record: lines, .. } = after
  identical(after, State { ..before, names, inviters, villages: after_villages, record: lines })
    and (every id: Text {
      names.row(id) is none or names.row(id) == before.names.row(id)
    })
    and (every id: Text {
      inviters.row(id) is none or inviters.row(id) == before.inviters.row(id)
    })
    and after_villages.count_in(:all) == before.villages.count_in(:all)
    and (every id: Int {
      was = before.villages.row(id)
      after_villages.row(id) == was
        or after_villages.row(id) == was.map(it => Village { ..it, representative_id: none })
    })
    and every number: Int {
      was = before.record.row(number)
      identical(lines.row(number), was)
        or (was is none and lines.row(number)?.author_id == author_id)
    }
}
