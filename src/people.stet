// What the committee does to other people's accounts, including each other's. Nobody can change
// their own, so one of them is always left. Each change goes in the record, by name and role.
//
// Nothing here sets a password or an address, since whoever can do that can sign in as anyone, and
// read what's private to them. People choose their own passwords, by a link that's mailed to them.
import calls { Seen }
import fields
import server/backend { After, Staff, Tx }
import server/members { Member }
import ./access
import ./account
import ./account { UserName }
import ./account_mail
import ./invitations { Invitation }
import ./people_record
import ./roles
import ./roles { Role }
import ./state { database, State }
import ./villages

// If the role went to whoever joined first, a stranger could take over a new server. If none of the
// committee can sign in, a new ADMIN_EMAIL adds another, who can then disable the old ones.
pub fn add_first_admin() {
  members.add_admin_from_env_with(
    "ADMIN_EMAIL",
    "ADMIN_PASSWORD",
    database,
    Role.committee.rank(),
    (draft, admin) => { draft.state.names.insert(admin.id, "Committee") },
  )
}

pub data Person {
  key id: Text,
  name: Text,
  email: Text,
  role: Role,
  is_invited: Bool,
  is_disabled: Bool,
  may_change: Bool,
}

pub Person is fields.Fields

export query list(staff: Staff) -> List<Person> {
  database.members().list().items.map(member => listed(staff, member))
}

// Those whom the committee may appoint to represent a village.
export query candidates(staff: Staff) -> List<Person> {
  database.members().list().items.filter(access.may_represent).map(member => listed(staff, member))
}

fn listed(staff: Staff, member: Member) -> Person {
  Person {
    id: member.id,
    name: account.name_of(database.state(), member.id),
    email: member.name,
    role: roles.with_rank(member.role),
    is_invited: member.invited,
    is_disabled: member.disabled,
    may_change: member.id != staff.id,
  }
}

// Adds a member, and mails them a link. Until they've used it, inviting them again sends a new one.
// Checking the mail settings needs a port, which a transaction can't use. So this returns `After`,
// and Invitation's `save` is the transaction.
export mutation invite(_: Staff, name: UserName, email: Text, role: Role) -> After<Invitation, ()> {
  account_mail.check_can_send()
  After(Invitation { name, email, role })
}

// ## Decisions about someone

// How an account stood when one of the committee decided about it. Each decision takes this, so
// that a late one can't undo another's.
pub data Admission { role: Role, is_disabled: Bool = false }

fn admission_of(member: Member) -> Admission {
  Admission { role: roles.with_rank(member.role), is_disabled: member.disabled }
}

// Returns the account as it stands.
fn check_unchanged(tx: Tx, id: Str, seen: Seen<Admission>) -> Member {
  member = tx.members.get(id) else fail calls.not_found("That account has been removed.")
  seen.check_unchanged(admission_of(member))
  member
}

// Withdraws the invitation of someone who has yet to accept it.
export mutation withdraw(
  staff: Staff,
  edit db: State,
  edit tx: Tx,
  id: Text,
  seen: Seen<Admission>,
) {
  claim if succeeds { people_record.has_new_line(old db, db) }

  invitations.remove_invitee(staff, edit db, edit tx, check_unchanged(tx, id, seen))
}

// Giving someone a role is also how they're let in.
export mutation set_role(
  staff: Staff,
  edit db: State,
  edit tx: Tx,
  id: Text,
  seen: Seen<Admission>,
  role: Role,
) {
  claim if succeeds {
    people_record.has_change((old tx).members.get(id), tx.members.get(id), old db, db)
  }

  access.check_can_give(role)
  was = check_unchanged(tx, id, seen)
  members.set_role(edit tx, id, role.rank(), members.as_staff(staff), database)
  people_record.write_change(edit db, tx, id, was)
  if role is not :committee { invitations.end_with_sender(staff, edit db, edit tx, id) }
}

// For someone who has left. They're signed out and can't sign in, and their rows stay.
export mutation set_disabled(
  staff: Staff,
  edit db: State,
  edit tx: Tx,
  id: Text,
  seen: Seen<Admission>,
  is_disabled: Bool,
) {
  claim if succeeds {
    people_record.has_change((old tx).members.get(id), tx.members.get(id), old db, db)
  }

  was = check_unchanged(tx, id, seen)
  if is_disabled {
    members.disable(edit tx, id, members.as_staff(staff), database)
  } else {
    members.enable(edit tx, id, members.as_staff(staff), database)
  }

  people_record.write_change(edit db, tx, id, was)
  if is_disabled {
    villages.dismiss_representative(edit db, tx, id)
    invitations.end_with_sender(staff, edit db, edit tx, id)
  }
}
