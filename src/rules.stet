// The rules that every change has to follow, whichever mutation makes it. Each is tested before the
// change is saved. One that's followed by `proved require` is also proved for every mutation.
part of state

import server/saved_state { Tx }

fn is_committee(tx: Tx) -> Bool { tx.role >= Role.committee.rank() }

fn guard_villages(before: State, after: State, edit tx: Tx) {
  by_committee = after.villages.all_changes(before.villages, (_, _, _) => is_committee(tx))
  kept_by_committee = tx.keeps_rule("only the committee changes a village", by_committee)
  proved require kept_by_committee

  none_removed = after.villages.all_changes(before.villages, (_, _, village) => village is not none)
  kept_none_removed = tx.keeps_rule("a village is never removed", none_removed)
  proved require kept_none_removed
}
