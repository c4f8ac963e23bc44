// Carries a proposal's fairness, which is about a ledger, over to the rows that it's saved among.
part of history

import ../fairness

// `after` has one more harvest than `before`, and that one is fair by a true ledger.
pub proof fn proposal_is_fair_change(
  before: State,
  after: State,
  ledger: Ledger,
  number: Int,
  harvest: Harvest,
) {
  require number == before.harvests.count_in(:all) + 1
  require identical(after.harvests.row(number), some(harvest))
  require every other: Int {
    other == number or identical(after.harvests.row(other), before.harvests.row(other))
  }

  require identical(after.villages, before.villages)
  require is_true_ledger(before, harvest.season, ledger)
    and fairness.is_fair(ledger, harvest.offers)
  require has_its_drafts_portions(before, harvest) and harvest.counts_turns
  claim if before.is_valid() { is_fair_change(before, after) }

  if not before.is_valid() { return }

  // The new harvest comes last in the table, so its turns come after all the others.
  spec joined = before.harvests.entries() + [(number, harvest)]

  same_members_sorted(after.harvests.entries(), joined, (a, b) => a.0 < b.0)
  prove turns(after) == turns(before) + turns_in(harvest.offers)

  fair_by_turns(before, ledger, harvest)
  fair_by_weight(before, ledger, harvest)
}

proof fn fair_by_weight(db: State, ledger: Ledger, harvest: Harvest) {
  require is_true_ledger(db, harvest.season, ledger) and fairness.is_fair(ledger, harvest.offers)
  claim goes_by_true_weights(db, harvest)
}

proof fn fair_by_turns(db: State, ledger: Ledger, harvest: Harvest) {
  require is_true_ledger(db, harvest.season, ledger) and fairness.is_fair(ledger, harvest.offers)
  require harvest.counts_turns
  claim goes_by_turns(db, harvest)
}
