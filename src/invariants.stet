// What's true of the saved rows as a whole. `check_rows` tests it after each change, and on the
// rows that a new release starts with. state.stet proves that every mutation keeps it.
part of state

import server/saved_state { Checks }

// Other proofs start from this.
pub spec fn State.is_valid(self) -> Bool {
  @some_village_shares() or (@villages.count_in(:all) == 0 and @drafts.count_in(:all) == 0)
}

pub spec fn State.some_village_shares(self) -> Bool {
  any id: Int { @villages.row(id)?.is_paused == false }
}

pub proof fn new_state_is_valid() { claim State {}.is_valid() }

fn State.has_sharing_village(self) -> Bool {
  claim result == @some_village_shares()

  @villages.all().values().any(village => not village.is_paused)
}

fn check_rows(after: State, edit checks: Checks) {
  claim if checks.have_passed() { after.is_valid() }

  some_shares = after.has_sharing_village()
  checks.guard_rule("some village always shares", some_shares or after.villages.size() == 0)
  checks.guard_rule("a draft has a village to go to", some_shares or after.drafts.size() == 0)
}
