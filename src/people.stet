// What the committee does to other people's accounts, including each other's. Nobody can change
// their own, so one of them is always left. Each change goes in the record, by name and role.
//
// Nothing here sets a password or an address, since whoever can do that can sign in as anyone, and
// read what's private to them. People choose their own passwords, by a link that's mailed to them.
import calls { Seen }
import fields
import server/backend { After, Staff, Tx }
import server/members { Member }
import server/password_reset
import ./access
import ./account
import ./account { UserName }
import ./account_mail
import ./record
import ./roles
import ./roles { Role }
import ./state { database, State, Village }
import ./villages

// If the role went to whoever joined first, a stranger could take over a new server. If none of the
// committee can sign in, a new ADMIN_EMAIL adds another, who can then disable the old ones.
pub fn add_first_admin() {
  members.add_admin_from_env_with(
    "ADMIN_EMAIL",
    "ADMIN_PASSWORD",
    database,
    Role.committee.rank(),
    (draft, admin) => { draft.state.names.insert(admin.id, "Committee") },
  )
}

pub data Person {
  key id: Text,
  name: Text,
  email: Text,
  role: Role,
  is_invited: Bool,
  is_disabled: Bool,
  may_change: Bool,
}

pub Person is fields.Fields

export query list(staff: Staff) -> List<Person> {
  database.members().list().items.map(member => listed(staff, member))
}

// Those whom the committee may appoint to represent a village.
export query candidates(staff: Staff) -> List<Person> {
  database.members().list().items.filter(access.may_represent).map(member => listed(staff, member))
}

fn listed(staff: Staff, member: Member) -> Person {
  Person {
    id: member.id,
    name: account.name_of(database.state(), member.id),
    email: member.name,
    role: roles.with_rank(member.role),
    is_invited: member.invited,
    is_disabled: member.disabled,
    may_change: member.id != staff.id,
  }
}

// Adds a member, and mails them a link. Until they've used it, inviting them again sends a new one.
// Checking the mail settings needs a port, which a transaction can't use. So this returns `After`,
// and Invitation's `save` is the transaction.
export mutation invite(_: Staff, name: UserName, email: Text, role: Role) -> After<Invitation, ()> {
  account_mail.check_can_send()
  After(Invitation { name, email, role })
}

data Invitation { name: UserName, email: Text, role: Role }

Invitation is backend.Change {
  fn save(self, staff: Staff, edit db: State, edit tx: Tx) {
    claim if succeeds { has_new_line(old db, db) }

    check_can_give(@role)
    member = password_reset.invite(edit tx, @email, members.as_staff(staff), database)
    members.set_role(edit tx, member.id, @role.rank(), members.as_staff(staff), database)

    record.write(edit db, tx, describe_invitation(db, member, self))
    db.names.put(member.id, @name)
    db.inviters.put(member.id, tx.user_id)
  }
}

// ## Decisions about someone

// How an account stood when one of the committee decided about it. Each decision takes this, so
// that a late one can't undo another's.
pub data Admission { role: Role, is_disabled: Bool = false }

fn admission_of(member: Member) -> Admission {
  Admission { role: roles.with_rank(member.role), is_disabled: member.disabled }
}

// Returns the account as it stands.
fn check_unchanged(tx: Tx, id: Str, seen: Seen<Admission>) -> Member {
  member = tx.members.get(id) else fail calls.not_found("That account has been removed.")
  seen.check_unchanged(admission_of(member))
  member
}

export mutation withdraw(
  staff: Staff,
  edit db: State,
  edit tx: Tx,
  id: Text,
  seen: Seen<Admission>,
) {
  claim if succeeds { has_new_line(old db, db) }

  withdraw_invitation(staff, edit db, edit tx, check_unchanged(tx, id, seen))
}

// Removes someone who hasn't accepted, which ends their link and frees their address.
fn withdraw_invitation(staff: Staff, edit db: State, edit tx: Tx, invitee: Member) {
  claim if succeeds { has_new_line(old db, db) }

  id = invitee.id
  members.withdraw_invitation(edit tx, id, members.as_staff(staff), database)
  (name, role) = (account.name_of(db, id), roles.with_rank(invitee.role))
  record.write(edit db, tx, "Withdrew {name}'s invitation to be {title(role)}.")
  villages.dismiss_representative(edit db, tx, id)
  db.names.remove(id)
  db.inviters.remove(id)
}

// Otherwise someone who has left the committee could come back by another address of theirs.
fn withdraw_invitations_from(staff: Staff, edit db: State, edit tx: Tx, sender_id: Str) {
  for (id, inviter_id) in db.inviters.all().to_list() {
    invariant only_withdraws(old db, db, tx.user_id)
    invariant has_new_line(old db, db)
      or (identical(db, old db) and tx.members.get(sender_id) == (old tx).members.get(sender_id))

    if inviter_id == sender_id and tx.members.get(id) is some(invitee) and invitee.invited {
      withdraw_invitation(staff, edit db, edit tx, invitee)
    }
  }
}

// All that withdrawals do to the rows, which shows that any number of them keep the store's rules.
spec fn only_withdraws(before: State, after: State, author_id: Str) -> Bool {
  State { names, inviters, villages: places, record: lines, .. } = after
  identical(after, State { ..before, names, inviters, villages: places, record: lines })
    and (every id: Text {
      names.row(id) is none or names.row(id) == before.names.row(id)
    })
    and (every id: Text {
      inviters.row(id) is none or inviters.row(id) == before.inviters.row(id)
    })
    and places.count_in(:all) == before.villages.count_in(:all)
    and (every id: Int {
      was = before.villages.row(id)
      places.row(id) == was
        or places.row(id) == was.map(it => Village { ..it, representative_id: none })
    })
    and every number: Int {
      was = before.record.row(number)
      identical(lines.row(number), was)
        or (was is none and lines.row(number)?.author_id == author_id)
    }
}

// Giving someone a role is also how they're let in.
export mutation set_role(
  staff: Staff,
  edit db: State,
  edit tx: Tx,
  id: Text,
  seen: Seen<Admission>,
  role: Role,
) {
  claim if succeeds {
    is_on_record((old tx).members.get(id), tx.members.get(id), old db, db)
  }

  check_can_give(role)
  was = check_unchanged(tx, id, seen)
  members.set_role(edit tx, id, role.rank(), members.as_staff(staff), database)
  record_change(edit db, tx, id, was)
  if role is not :committee { withdraw_invitations_from(staff, edit db, edit tx, id) }
}

fn check_can_give(role: Role) {
  if role is :waiting {
    fail calls.invalid("To keep someone out, disable their account.")
  }
}

// For someone who has left. They're signed out and can't sign in, and their rows stay.
export mutation set_disabled(
  staff: Staff,
  edit db: State,
  edit tx: Tx,
  id: Text,
  seen: Seen<Admission>,
  is_disabled: Bool,
) {
  claim if succeeds {
    is_on_record((old tx).members.get(id), tx.members.get(id), old db, db)
  }

  was = check_unchanged(tx, id, seen)
  if is_disabled {
    members.disable(edit tx, id, members.as_staff(staff), database)
  } else {
    members.enable(edit tx, id, members.as_staff(staff), database)
  }

  record_change(edit db, tx, id, was)
  if is_disabled {
    villages.dismiss_representative(edit db, tx, id)
    withdraw_invitations_from(staff, edit db, edit tx, id)
  }
}

// ## What the record says

spec fn has_new_line(before: State, after: State) -> Bool {
  after.record.count_in(:all) > before.record.count_in(:all)
}

// A change to an account's role or access adds a line, unless it still has no role.
spec fn is_on_record(was: Member?, now: Member?, before: State, after: State) -> Bool {
  (was?.role == now?.role and was?.disabled == now?.disabled)
    or now?.role == Role.waiting.rank()
    or has_new_line(before, after)
}

// Members aren't told of someone who only asked to join.
fn record_change(edit db: State, tx: Tx, id: Str, was: Member) {
  now = tx.members.get(id) else panic("only a withdrawal removes an account")
  is_same = now.role == was.role and now.disabled == was.disabled
  if is_same or now.role == Role.waiting.rank() { return }
  record.write(
    edit db,
    tx,
    describe_change(account.name_of(db, id), admission_of(was), admission_of(now)),
  )
}

// Each decision changes either the role or the access.
fn describe_change(name: Str, was: Admission, now: Admission) -> Text {
  role = title(now.role)
  if now.is_disabled != was.is_disabled {
    return if now.is_disabled { "Disabled {name}, {role}." } else { "Enabled {name}, {role}." }
  }

  if was.role is not :waiting { return "Changed {name} from {title(was.role)} to {role}." }
  if now.is_disabled {
    return "Let {name} in as {role}, with their account still disabled."
  }

  "Let {name} in as {role}."
}

// `member` is their account as it was before this invitation's role was given.
fn describe_invitation(db: State, member: Member, invitation: Invitation) -> Text {
  Invitation { name, role, email: _ } = invitation
  earlier = db.names.get(member.id) else return "Invited {name} to be {title(role)}."

  // They may already have been appointed under the earlier name.
  var text: Text = if earlier == name {
    "Invited {name} again."
  } else {
    "Invited {earlier} again, under the name {name}."
  }

  was = admission_of(member)
  if role != was.role {
    text += " {describe_change(name, was, Admission { ..was, role })}"
  }

  text
}

table title(role: Role) -> Str {
  :waiting   => "someone who is waiting"
  :member    => "a member"
  :ranger    => "a ranger"
  :committee => "one of the committee"
}
