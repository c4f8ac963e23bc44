// The rules that every change has to follow, whichever mutation makes it. Each is tested before the
// change is saved. One that's followed by `proved require` is also proved for every mutation.
// invariants.stet has the rules about the rows as a whole.
part of state

import server/saved_state { Tx }
import ../share/namibia
import ./ledger
import ./whereabouts

fn is_committee(tx: Tx) -> Bool { tx.role >= Role.committee.rank() }
fn is_ranger(tx: Tx) -> Bool { tx.role >= Role.ranger.rank() }

fn guard_phones(before: State, after: State, edit tx: Tx) {
  is_own = after.phones.all_changes(before.phones, (id, _, phone) => {
    id == tx.user_id and (phone is none or phone?.owner == id)
  })

  kept_is_own = tx.keeps_rule("nobody sets someone else's phone number", is_own)
  proved require kept_is_own
}

fn guard_inviters(before: State, after: State, edit tx: Tx) {
  is_own = after.inviters.all_changes(before.inviters, (_, _, inviter_id) => {
    is_committee(tx) and (inviter_id is none or inviter_id == tx.user_id)
  })

  kept_is_own = tx.keeps_rule("only the committee invites, each in their own name", is_own)
  proved require kept_is_own
}

fn guard_villages(before: State, after: State, edit tx: Tx) {
  by_committee = after.villages.all_changes(before.villages, (_, _, _) => is_committee(tx))
  kept_by_committee = tx.keeps_rule("only the committee changes a village", by_committee)
  proved require kept_by_committee

  none_removed = after.villages.all_changes(before.villages, (_, _, village) => village is not none)
  kept_none_removed = tx.keeps_rule("a village is never removed", none_removed)
  proved require kept_none_removed
}

fn guard_seasons(before: State, after: State, edit tx: Tx) {
  by_committee = after.seasons.all_changes(before.seasons, (_, _, _) => is_committee(tx))
  kept_by_committee = tx.keeps_rule("only the committee changes a season", by_committee)
  proved require kept_by_committee

  past_is_fixed = after.seasons.all_old_rows(before.seasons, season => season.ending is none)
  kept_past_is_fixed = tx.keeps_rule("a season that has ended never changes", past_is_fixed)
  proved require kept_past_is_fixed

  none_removed = after.seasons.all_changes(before.seasons, (_, _, season) => season is not none)
  kept_none_removed = tx.keeps_rule("a season is never removed", none_removed)
  proved require kept_none_removed

  ends_truly = after.seasons.all_changes(before.seasons, (_, _, season) => {
    ending = season?.ending else return true
    ending.villages == before.villages.all().to_list()
  })

  kept_ends_truly = tx.keeps_rule("a season ends with the villages as they were", ends_truly)
  proved require kept_ends_truly
}

fn guard_harvests(before: State, after: State, edit tx: Tx) {
  by_ranger = after.drafts.all_changes(before.drafts, (_, _, _) => is_ranger(tx))
  kept_by_ranger = tx.keeps_rule("only a ranger enters a harvest", by_ranger)
  proved require kept_by_ranger

  is_recent = after.drafts.all_new_values(
    before.drafts,
    draft => draft.details.date,
    date => {
      0 <= namibia.date(tx.now).day_number() - date.day_number() <= 180
    },
  )

  kept_is_recent =
    tx.keeps_rule("a date that's entered is today or in the 180 days before", is_recent)
  proved require kept_is_recent

  is_final = after.harvests.all_old_rows(before.harvests, _ => false)
  kept_is_final = tx.keeps_rule("an offer is never changed or taken back", is_final)
  proved require kept_is_final

  // Only one harvest can have the next number, so two can't be shared by the same standings.
  is_next = after.harvests.all_changes(before.harvests, (number, _, harvest) => {
    number == before.harvests.size() + 1
      and harvest?.season == before.current_season()
      and harvest?.ranger_id == tx.user_id
      and is_ranger(tx)
  })

  kept_is_next = tx.keeps_rule("a ranger offers one harvest at a time, in the open season", is_next)
  proved require kept_is_next

  as_proposed = after.harvests.all_new_values(
    before.harvests,
    harvest => (harvest.draft_id, harvest.offers),
    ((draft_id, offers)) => {
      draft = before.drafts.get(draft_id) else return false
      not after.drafts.has(draft_id)
        and offers == sharing.propose(ledger.current(before), draft.portions)
    },
  )
  kept_as_proposed = tx.keeps_rule("a draft is offered once, just as it was proposed", as_proposed)
  proved require kept_as_proposed

  as_entered = after.harvests.all_new_values(
    before.harvests,
    harvest => (harvest.draft_id, harvest.details),
    ((draft_id, details)) => before.drafts.get(draft_id)?.details == details,
  )
  kept_as_entered =
    tx.keeps_rule("a harvest keeps its draft's animals, date and permit", as_entered)
  proved require kept_as_entered
}

// This one's proof needs a valid state, so `State.rules` guards and proves it.
fn is_offered_in_time(before: State, after: State) -> Bool {
  after.harvests.all_new_values(
    before.harvests,
    harvest => harvest.season,
    number => after.seasons.get(number) is some(season) and season.ending is none,
  )
}

fn portions_in(db: State, key: DeliveryKey) -> List<Portion> {
  harvest = db.harvests.get(key.harvest_number) else return []
  whereabouts.portions_in(harvest, whereabouts.moves_of(db, key.harvest_number), key)
}

fn is_handed_back(db: State, key: DeliveryKey) -> Bool {
  whereabouts.is_handed_back(whereabouts.moves_of(db, key.harvest_number), key)
}

fn waiting_from(db: State, number: Int) -> List<Portion> {
  harvest = db.harvests.get(number) else return []
  whereabouts.waiting(number, harvest, whereabouts.moves_of(db, number))
}

fn guard_receipts(before: State, after: State, edit tx: Tx) {
  by_representative = after.receipts.all_changes(before.receipts, (key, _, receipt) => {
    before.villages.get(delivery_of(key).village_id) is some(village)
      and village.representative_id == tx.user_id
      and receipt?.representative_id == tx.user_id
  })

  kept_by_representative =
    tx.keeps_rule("only a village's own representative confirms its delivery", by_representative)
  proved require kept_by_representative

  is_complete = after.receipts.all_changes(before.receipts, (key, _, receipt) => {
    sent = portions_in(before, delivery_of(key))
    not sent.is_empty() and receipt?.arrived.size == sent.size
  })

  kept_is_complete = tx.keeps_rule("a confirmation has a weight for each portion", is_complete)
  proved require kept_is_complete

  corrected_openly = after.receipts.all_changes(before.receipts, (key, old_receipt, _) => {
    is_open =
      before.harvests.get(delivery_of(key).harvest_number)?.season == before.current_season()
    old_receipt is none or (is_open and after.record.size() > before.record.size())
  })

  kept_corrected_openly =
    tx.keeps_rule("a correction is recorded, and comes before the season ends", corrected_openly)
  proved require kept_corrected_openly
}

fn guard_moves(before: State, after: State, edit tx: Tx) {
  is_final = after.moves.all_old_rows(before.moves, _ => false)
  kept_is_final = tx.keeps_rule("a move is never changed or taken back", is_final)
  proved require kept_is_final

  is_next = after.moves.all_changes(before.moves, (number, _, new_move) => {
    new_move is some(move)
      and number == before.moves.size() + 1
      and move.newest_harvest == after.harvests.size()
      and after.harvests.size() == before.harvests.size()
      and move.author_id == tx.user_id
      and before.harvests.get(move.harvest_number)?.season == after.current_season()
  })

  kept_is_next =
    tx.keeps_rule("moves come one at a time, in one's own name and the open season", is_next)
  proved require kept_is_next

  has_new_entry = after.record.size() > before.record.size()
  is_recorded = after.moves.all_changes(before.moves, (_, _, move) => {
    move?.kind is some(:passed_on(_)) or has_new_entry
  })

  kept_is_recorded = tx.keeps_rule("each handing back and writing off is recorded", is_recorded)
  proved require kept_is_recorded
}

fn guard_hand_backs(before: State, after: State, edit tx: Tx) {
  by_its_own = after.moves.all_changes(before.moves, (_, _, move) => {
    some(:handed_back(village_id, _, _)) = move?.kind else return true
    is_committee(tx) or before.villages.get(village_id)?.representative_id == tx.user_id
  })

  kept_by_its_own =
    tx.keeps_rule("only its own representative or the committee hands a delivery back", by_its_own)
  proved require kept_by_its_own

  was_awaited = after.moves.all_changes(before.moves, (_, _, move) => {
    some(Move { harvest_number, kind: :handed_back(village_id, move_number, _), .. }) =
      move else return true
    key = DeliveryKey { harvest_number, village_id, move_number }
    not portions_in(before, key).is_empty()
      and not is_handed_back(before, key)
      and not after.receipts.has((harvest_number, village_id, move_number))
  })

  kept_was_awaited = tx.keeps_rule("only a delivery that's awaited is handed back", was_awaited)
  proved require kept_was_awaited

  // By the rule above, one that has already been confirmed wasn't handed back.
  is_still_theirs = after.receipts.all_changes(before.receipts, (key, old_receipt, _) => {
    old_receipt is not none or not is_handed_back(before, delivery_of(key))
  })

  kept_is_still_theirs =
    tx.keeps_rule("a delivery that was handed back is never confirmed", is_still_theirs)
  proved require kept_is_still_theirs
}

fn guard_waiting(before: State, after: State, edit tx: Tx) {
  by_ranger = after.moves.all_changes(before.moves, (_, _, move) => {
    move?.kind is some(:handed_back(_, _, _)) or is_ranger(tx)
  })

  kept_by_ranger = tx.keeps_rule("only a ranger passes on or writes off", by_ranger)
  proved require kept_by_ranger

  was_waiting = after.moves.all_changes(before.moves, (_, _, move) => {
    some(Move { harvest_number: number, kind: :written_off(portions, _), .. }) =
      move else return true
    waiting = waiting_from(before, number)
    portions.all(it => waiting.has(it))
  })

  kept_was_waiting = tx.keeps_rule("only a portion that's waiting is written off", was_waiting)
  proved require kept_was_waiting

  as_proposed = after.moves.all_changes(before.moves, (_, _, move) => {
    some(Move { harvest_number: number, kind: :passed_on(offers), .. }) = move else return true
    current = ledger.for_passing_on(before, number)
    current.has_a_taker() and offers == sharing.propose(current, waiting_from(before, number))
  })

  kept_as_proposed = tx.keeps_rule("what waits is passed on just as it was proposed", as_proposed)
  proved require kept_as_proposed

  none_left =
    after.seasons.all_changes(before.seasons, (_, _, _) => ledger.with_waiting(before).is_empty())
  kept_none_left = tx.keeps_rule("no season starts while a portion waits", none_left)
  proved require kept_none_left
}

fn guard_appointments(before: State, after: State, edit tx: Tx) {
  by_another = after.villages.all_new_values(
    before.villages,
    village => village.representative_id,
    id => id != tx.user_id,
  )
  kept_by_another = tx.keeps_rule("nobody appoints themselves", by_another)
  proved require kept_by_another
}

fn guard_record(before: State, after: State, edit tx: Tx) {
  has_new_entry = after.record.size() > before.record.size()
  is_recorded = after.villages.all_changes(before.villages, (_, _, _) => has_new_entry)
    and after.seasons.all_changes(before.seasons, (_, _, _) => has_new_entry)
  kept_is_recorded = tx.keeps_rule("every change to a village or a season is recorded", is_recorded)
  proved require kept_is_recorded

  // The record shows people's current names. Someone who is still waiting isn't in it.
  is_renamed_openly = after.names.all_changes(before.names, (id, old_name, new_name) => {
    is_waiting = id == tx.user_id and tx.role < Role.member.rank()
    old_name is none or new_name is none or old_name == new_name or is_waiting or has_new_entry
  })

  kept_is_renamed_openly = tx.keeps_rule("a member's new name is recorded", is_renamed_openly)
  proved require kept_is_renamed_openly

  only_grows = after.record.all_changes(before.record, (_, old_entry, new_entry) => {
    old_entry is none and new_entry?.author_id == tx.user_id
  })

  kept_only_grows = tx.keeps_rule("the record is only added to, in one's own name", only_grows)
  proved require kept_only_grows
}
