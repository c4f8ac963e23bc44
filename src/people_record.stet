// What the record says about people. It gives their names and roles, and never an email address.
import server/backend { Tx }
import server/members { Member }
import ./account
import ./record
import ./roles { Role }
import ./state { State }

pub spec fn has_new_line(before: State, after: State) -> Bool {
  after.record.count_in(:all) > before.record.count_in(:all)
}

// A change to an account's role or access adds a line, unless it still has no role.
pub spec fn has_change(was: Member?, now: Member?, before: State, after: State) -> Bool {
  (was?.role == now?.role and was?.disabled == now?.disabled)
    or now?.role == Role.waiting.rank()
    or has_new_line(before, after)
}

// Each decision changes either the role or the access. Members aren't told of someone who only
// asked to join.
pub fn write_change(edit db: State, tx: Tx, id: Str, was: Member) {
  now = tx.members.get(id) else panic("only a withdrawal removes an account")
  is_same = now.role == was.role and now.disabled == was.disabled
  if is_same or now.role == Role.waiting.rank() { return }
  (name, role) = (account.name_of(db, id), roles.with_rank(now.role))
  text = if now.disabled == was.disabled {
    describe_new_role(name, was, role)
  } else {
    describe_new_access(name, role, now.disabled)
  }

  record.write(edit db, tx, text)
}

// `was` is their account before this invitation's role was given.
pub fn write_invitation(edit db: State, tx: Tx, was: Member, name: Str, role: Role) {
  record.write(edit db, tx, describe_invitation(db, was, name, role))
}

pub fn write_withdrawal(edit db: State, tx: Tx, invitee: Member) {
  (name, role) = (account.name_of(db, invitee.id), roles.with_rank(invitee.role))
  record.write(edit db, tx, "Withdrew {name}'s invitation to be {title(role)}.")
}

fn describe_new_access(name: Str, role: Role, is_disabled: Bool) -> Text {
  "{if is_disabled { "Disabled" } else { "Enabled" }} {name}, {title(role)}."
}

fn describe_new_role(name: Str, was: Member, role: Role) -> Text {
  (earlier, given) = (roles.with_rank(was.role), title(role))
  if earlier is not :waiting { return "Changed {name} from {title(earlier)} to {given}." }
  if was.disabled {
    return "Let {name} in as {given}, with their account still disabled."
  }

  "Let {name} in as {given}."
}

fn describe_invitation(db: State, was: Member, name: Str, role: Role) -> Text {
  earlier = db.names.get(was.id) else return "Invited {name} to be {title(role)}."

  // They may already have been appointed under the earlier name.
  var text: Text = if earlier == name {
    "Invited {name} again."
  } else {
    "Invited {earlier} again, under the name {name}."
  }

  if role != roles.with_rank(was.role) { text += " {describe_new_role(name, was, role)}" }
  text
}

table title(role: Role) -> Str {
  :waiting   => "someone who is waiting"
  :member    => "a member"
  :ranger    => "a ranger"
  :committee => "one of the committee"
}
