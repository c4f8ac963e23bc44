// What the server saves. Rows are held in memory, and each change is synced to a log on disk before
// the reply is sent. rules.stet has the rules that every change has to follow.
part invariants
part rules

import time
import server/members
import server/private_rows { Private }
import server/saved_state
import server/store
import ../share/measures { ArrivedWeight, Households, Kg, max_portions }
import ./history
import ./roles { Role }
import ./sharing { Offer, Portion }

// A form shows the message that follows each `where`.
pub type UserName = Text
  where not it.is_blank() and it.char_count() <= 100, "Enter a name of up to 100 characters."

pub type Phone = Text
  where it.size <= 24
      and it.bytes.count(c => c.is_digit()) >= 6
      and it.bytes.all(c => c is '0'..='9' | ' ' | '+' | '-' | '(' | ')'),
    "Enter a phone number, such as 081 234 5678."

pub type Name = Text
  where not it.is_blank() and it.char_count() <= 40, "Enter a name of up to 40 characters."

// A village that's paused is offered nothing. Its count of turns at prized cuts begins at
// `starting_turns`, so that it isn't owed those from before it was added.
pub data Village {
  name: Name,
  households: Households,
  representative_id: Text? = none,
  is_paused: Bool = false,
  starting_turns: Int = 0,
}

pub data VillageIndexes { representative: store.Index<Text> }

pub VillageIndexes is store.Indexes<Int, Village> {
  fn add_keys(edit self, _id: Int, village: Village) {
    if village.representative_id is some(person_id) { @representative.add_unique(person_id) }
  }
}

pub data Season { name: Name, started_at: Moment, ending: Ending? = none }

// A season keeps the villages as they last were, so later changes don't move its figures.
pub data Ending { at: Moment, villages: List<(Int, Village)> }

pub type Animals = Text
  where not it.is_blank() and it.char_count() <= 60,
    "Say what was harvested, in up to 60 characters."

pub type Permit = Text
  where not it.is_blank() and it.char_count() <= 40,
    "Enter the permit's number, in up to 40 characters."

pub data HarvestDetails { animals: Animals, date: time.Date, permit: Permit }

// A harvest that's still being entered. `last_number` is the last one given to a portion.
pub data DraftHarvest {
  details: HarvestDetails,
  ranger_id: Text,
  portions: List<Portion> = [],
  last_number: Int = 0,
} where portions.size <= max_portions

// A harvest that has been offered. Its offers are in the order that they were decided.
// `counts_turns` is only false if it was saved before turns were counted, which is how the villages
// of that time all start level.
pub data Harvest {
  season: Int,
  draft_id: Text,
  details: HarvestDetails,
  ranger_id: Text,
  offered_at: Moment,
  offers: List<Offer>,
  counts_turns: Bool = false,
}

pub data HarvestIndexes { season: store.Index<Int> }

pub HarvestIndexes is store.Indexes<Int, Harvest> {
  fn add_keys(edit self, _number: Int, harvest: Harvest) { @season.add(harvest.season) }
}

pub type Note = Text where it.char_count() <= 300, "Keep this to 300 characters."

// Tells a delivery from every other. `move_number` is that of the move that passed it on, or else
// `first_offers`. Calls and their answers name it `round`.
pub data DeliveryKey { harvest_number: Int, village_id: Int, move_number: Int }

pub DeliveryKey is Ordered

pub const first_offers = 0  // No move has this number.

pub fn DeliveryKey.was_passed_on(self) -> Bool { @move_number != first_offers }

// This is a DeliveryKey as it's saved. To save the record itself would take an upgrade of the data.
pub type ReceiptKey = (Int, Int, Int)

pub fn DeliveryKey.receipt_key(self) -> ReceiptKey { (@harvest_number, @village_id, @move_number) }

fn delivery_of(key: ReceiptKey) -> DeliveryKey {
  (harvest_number, village_id, move_number) = key
  DeliveryKey { harvest_number, village_id, move_number }
}

// A representative's confirmation. `arrived` has a weight for each of the delivery's portions, in
// the order that they were offered.
pub data Receipt { arrived: List<ArrivedWeight>, note: Note, representative_id: Text, at: Moment }

pub fn Receipt.kg(self) -> Kg { @arrived.sum(weight => weight) }

// One offer of a prized cut, which is worked out from the rows and isn't saved. `line` is its index
// in its receipt's `arrived`. `is_counted` is only false if it's from before turns were counted.
pub data PrizedCut { portion: Portion, delivery: DeliveryKey, line: Int, is_counted: Bool }

pub type Reason = Text
  where not it.is_blank() and it.char_count() <= 300, "Say why, in up to 300 characters."

// Something that became of a harvest's portions after they were offered. `newest_harvest` is the
// last one that had been offered by then, which puts a passed-on cut's turn among the others.
pub data Move {
  harvest_number: Int,
  kind: MoveKind,
  author_id: Text,
  at: Moment,
  newest_harvest: Int,
}

pub type MoveKind =
  | handed_back(village_id: Int, move_number: Int, reason: Reason)
  | passed_on(offers: List<Offer>)
  | written_off(portions: List<Portion>, reason: Reason)

pub fn Move.offers(self) -> [Offer] {
  if @kind is :passed_on(offers) { offers } else { [] }
}

pub data MoveIndexes { harvest: store.Index<Int> }

pub MoveIndexes is store.Indexes<Int, Move> {
  fn add_keys(edit self, _number: Int, move: Move) { @harvest.add(move.harvest_number) }
}

// One line of the record of changes.
pub data Entry { at: Moment, author_id: Text, text: Text }

pub type State {
  // By user id. Others are shown these, and not email addresses.
  pub names: store.Table<Text, UserName> = store.Table(),
  pub phones: store.Table<Text, Private<Phone>> = store.Table(),

  // The id of whoever last invited them. Invitations from before that was saved have no row.
  pub inviters: store.Table<Text, Text> = store.Table(),

  // These are numbered from 1 as they're added.
  pub villages: store.Table<Int, Village, store.InMemory, VillageIndexes> = store.Table(),
  pub seasons: store.Table<Int, Season> = store.Table(),
  pub harvests: store.Table<Int, Harvest, store.InMemory, HarvestIndexes> = store.Table(),
  pub moves: store.Table<Int, Move, store.InMemory, MoveIndexes> = store.Table(),
  pub record: store.Table<Int, Entry> = store.Table(),

  pub drafts: store.Table<Text, DraftHarvest> = store.Table(),  // by id
  pub receipts: store.Table<ReceiptKey, Receipt> = store.Table(),
}

pub State is store.Tables { receipts as store.key_version(2, by: of_first_offers) }

// Receipts were saved by harvest and village until meat could be passed on.
fn of_first_offers(key: (Int, Int)) -> ReceiptKey? { (key.0, key.1, first_offers) }

// The newest season is the one that's open. This is 0 until the first has started.
pub fn State.current_season(self) -> Int { @seasons.size() }

// These two are for an id that came from a saved row.
pub fn State.village(self, id: Int) -> Village {
  @villages.get(id) else panic("a village is never removed")
}

pub fn State.season(self, number: Int) -> Season {
  @seasons.get(number) else panic("a season is never removed")
}

// A season that has ended goes by the names that its villages ended with.
pub fn State.village_name(self, season: Int, id: Int) -> Name {
  ending = @season(season).ending else return @village(id).name
  (_, village) = ending.villages.first_where(it => it.0 == id)
    else panic("a season ends with all of its villages")
  village.name
}

pub const database = saved_state.Database<State>.new()

// Users sign in with an email address that they've shown is theirs. Their session is in a cookie.
pub const store_options: saved_state.Options = saved_state.Options {
  members: members.Options {
    token_transport: :cookie,
    names: :confirmed_emails,
    // This lets the rest of the committee remove one of them who leaves.
    top_role: Role.committee.rank(),
  },
}

pub State is saved_state.Stored {
  keeps_members = true
  keeps_jobs = true
  staff_role = Role.committee.rank()

  // This runs after every change, whichever mutation or sign-up made it. If a rule is broken,
  // nothing is saved.
  fn rules(before: State, after: State, edit tx: saved_state.Tx) {
    // A new table won't compile until it's listed here, as a reminder to give it a rule.
    State {
      names,
      phones: _,
      inviters: _,
      villages: _,
      seasons: _,
      harvests: _,
      moves: _,
      record: _,
      drafts: _,
      receipts: _,
    } = after

    // One proved rule has to be written here, or the prover doesn't carry the others' proofs out to
    // the mutations.
    is_own_name = names.all_changes(before.names, (id, _, _) => id == tx.user_id)
    kept_names = tx.keeps_rule(
      "only the committee can set someone else's name",
      is_own_name or is_committee(tx),
    )
    proved require kept_names

    guard_phones(before, after, edit tx)
    guard_inviters(before, after, edit tx)
    guard_villages(before, after, edit tx)
    guard_seasons(before, after, edit tx)
    guard_harvests(before, after, edit tx)
    guard_receipts(before, after, edit tx)
    guard_moves(before, after, edit tx)
    guard_hand_backs(before, after, edit tx)
    guard_waiting(before, after, edit tx)
    guard_appointments(before, after, edit tx)
    guard_record(before, after, edit tx)
    is_in_time = is_offered_in_time(before, after)
    tx.guard_rule("a season that has ended takes no more harvests", is_in_time)

    // These never run, and are proved of every change. Only the tests that break a rule on purpose
    // skip them. A new State is valid, so by the first of them, so is every later one.
    if not tx.skips_proof {
      proved require if before.is_valid() { after.is_valid() }
      proved require if before.is_valid() { is_in_time }
      proved require if before.is_valid() { history.is_fair_change(before, after) }
      proved require history.loses_none_unseen(before, after)
    }
  }

  fn invariants(before: State, after: State, edit checks: saved_state.Checks) {
    check_rows(after, edit checks)

    // Whatever rows a release starts with, they're valid if they pass.
    proved require if before.is_valid() and checks.have_passed() { after.is_valid() }
  }
}
