// Carries a proposal's fairness, which is about a ledger, over to the rows that it's saved among.
part of history

import ../fairness

// `after` has one more harvest than `before`, and that one is fair by a true ledger.
pub proof fn proposal_is_fair_change(
  before: State,
  after: State,
  ledger: Ledger,
  number: Int,
  harvest: Harvest,
) {
  require number == before.harvests.count_in(:all) + 1
  require identical(after.harvests.row(number), some(harvest))
  require every other: Int {
    other == number or identical(after.harvests.row(other), before.harvests.row(other))
  }

  require is_true_ledger(before, harvest.season, ledger)
    and fairness.is_fair(ledger, harvest.offers)
  require has_its_drafts_portions(before, harvest)
  claim if before.is_valid() { is_fair_change(before, after) }

  if not before.is_valid() { return }

  // The new harvest comes last in the table, so its turns come after all the others.
  spec joined = before.harvests.entries() + [(number, harvest)]

  same_members_sorted(after.harvests.entries(), joined, (a, b) => a.0 < b.0)
  prove turns(after) == turns(before) + turns_in(harvest.offers)  // That's what the rest needs.

  fair_by_turns(before, after, harvest.season, ledger, harvest.offers)
  fair_by_weight(before, ledger, harvest)
}

proof fn fair_by_weight(db: State, ledger: Ledger, harvest: Harvest) {
  require is_true_ledger(db, harvest.season, ledger) and fairness.is_fair(ledger, harvest.offers)
  claim goes_by_true_weights(db, harvest)
}

proof fn fair_by_turns(before: State, after: State, season: Int, ledger: Ledger, offers: [Offer]) {
  require is_true_ledger(before, season, ledger) and fairness.is_fair(ledger, offers)
  require turns(after) == turns(before) + turns_in(offers)
  claim keeps_rotation(before, after)

  each_turn_has_waited(ledger, offers)
}

proof fn each_turn_has_waited(ledger: Ledger, offers: [Offer]) {
  require fairness.is_fair(ledger, offers)

  spec all = fairness.turns_after(ledger, offers)
  claim every next in ledger.turns.size..all.size {
    fairness.has_waited(all[next], ledger.standings, all[..next])
  }

  if offers.size > 0 { each_turn_has_waited(ledger, offers[..offers.size - 1]) }
}
