// Who may see and do what. Queries and mutations get their rows from these functions, and don't
// test the user themselves. An export that's only for the committee takes `Staff`.
import calls
import server/backend { User }
import server/members
import server/private_rows
import ./roles { Role }
import ./sharing { Portion }
import ./state { DeliveryKey, DraftHarvest, Entry, Harvest, Phone, Season, State, Village }
import ./whereabouts

pub fn is_member(user: User) -> Bool { user.role >= Role.member.rank() }
pub fn is_ranger(user: User) -> Bool { user.role >= Role.ranger.rank() }
pub fn is_committee(user: User) -> Bool { user.role >= Role.committee.rank() }

pub fn may_represent(person: members.Member) -> Bool {
  person.role >= Role.member.rank() and not person.disabled
}

pub fn check_can_give(role: Role) {
  if role is :waiting {
    fail calls.invalid("To keep someone out, disable their account.")
  }
}

fn check_member(user: User) {
  if not is_member(user) {
    fail calls.forbidden("You've joined. Now ask the committee to let you in.")
  }
}

// Returns none if the person has given no number, or if the user may not see it.
pub fn phone(db: State, user: User, person_id: Str) -> Phone? {
  claim if result is not none {
    person_id == user.id
      or (user.role >= Role.ranger.rank()
        and any id: Int { db.villages.row(id)?.representative_id == person_id })
  }

  is_representative = db.villages.all().values().any(it => it.representative_id == person_id)
  if person_id != user.id and not (is_ranger(user) and is_representative) { return none }
  stored = try db.phones.get(person_id)
  copy stored.read(private_rows.read_as(person_id))
}

// ## What every member may see

pub fn villages(db: State, user: User) -> List<(Int, Village)> {
  check_member(user)
  db.villages.all().to_list()
}

pub fn village(db: State, user: User, id: Int) -> Village {
  check_member(user)
  db.villages.get(id) else fail calls.not_found("There's no such village.")
}

pub fn seasons(db: State, user: User) -> List<(Int, Season)> {
  check_member(user)
  db.seasons.all().to_list()
}

// With no number, this gives the current season, or none if the first hasn't started.
pub fn season(db: State, user: User, number: Int?) -> (Int, Season)? {
  check_member(user)
  if number is none and db.current_season() == 0 { return none }
  asked = number else db.current_season()
  (asked, db.seasons.get(asked) else fail calls.not_found("There's no such season."))
}

pub fn harvests(db: State, user: User) -> List<(Int, Harvest)> {
  check_member(user)
  db.harvests.all().to_list()
}

pub fn harvest(db: State, user: User, number: Int) -> Harvest {
  check_member(user)
  db.harvests.get(number) else fail calls.not_found("There's no such harvest.")
}

pub fn record(db: State, user: User) -> List<(Int, Entry)> {
  check_member(user)
  db.record.all().to_list()
}

// ## What a representative may do

pub fn represents(user: User, recipient: Village) -> Bool { recipient.representative_id == user.id }

pub fn own_village(db: State, user: User) -> (Int, Village)? {
  db.villages.find(it => it.representative, user.id)
}

// Returns the portions that were sent.
pub fn delivery_to_confirm(db: State, user: User, key: DeliveryKey) -> List<Portion> {
  recipient = village(db, user, key.village_id)
  if not represents(user, recipient) {
    fail calls.forbidden("Only {recipient.name}'s own representative can confirm its delivery.")
  }

  delivery(db, user, key)
}

pub fn may_hand_back(user: User, recipient: Village) -> Bool {
  represents(user, recipient) or is_committee(user)
}

pub fn delivery_to_hand_back(db: State, user: User, key: DeliveryKey) -> List<Portion> {
  recipient = village(db, user, key.village_id)
  if not may_hand_back(user, recipient) {
    fail calls.forbidden(
      "Only {recipient.name}'s own representative or the committee can hand back its delivery."
    )
  }

  delivery(db, user, key)
}

fn delivery(db: State, user: User, key: DeliveryKey) -> List<Portion> {
  moves = whereabouts.moves_of(db, key.harvest_number)
  portions = whereabouts.portions_in(harvest(db, user, key.harvest_number), moves, key)
  if portions.is_empty() {
    fail calls.not_found("That harvest had nothing for {db.village(key.village_id).name}.")
  }

  portions
}

// ## What rangers and the committee may see and change

pub fn check_ranger(user: User) {
  if not is_ranger(user) {
    fail calls.forbidden("Only a ranger can enter or offer a harvest.")
  }
}

pub fn drafts(db: State, user: User) -> List<(Text, DraftHarvest)> {
  check_ranger(user)
  db.drafts.all().to_list()
}

pub fn draft(db: State, user: User, id: Str) -> DraftHarvest {
  check_ranger(user)
  db.drafts.get(id) else fail calls.not_found("That harvest has already been offered or deleted.")
}

pub fn check_may_pass_on(user: User) {
  if not is_ranger(user) {
    fail calls.forbidden("Only a ranger can pass on or write off what was handed back.")
  }
}

pub fn harvest_to_pass_on(db: State, user: User, number: Int) -> Harvest {
  check_may_pass_on(user)
  harvest(db, user, number)
}
