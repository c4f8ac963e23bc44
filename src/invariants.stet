// What's true of the saved rows as a whole. `check_rows` tests it after each change, and on the
// rows that a new release starts with. state.stet proves that every mutation keeps it.
part of state

import server/saved_state { Checks }

// Other proofs start from this.
pub spec fn State.is_valid(self) -> Bool {
  (@some_village_shares() or (@villages.count_in(:all) == 0 and @drafts.count_in(:all) == 0))
    and @only_newest_season_is_open()
    and (@seasons.count_in(:all) > 0 or @drafts.count_in(:all) == 0)
    and @next_harvest_is_last()
    and @newest_harvest_is_there()
    and @moves_are_in_order()
}

// The order of the harvests' numbers is the order in which their prized cuts took turns.
spec fn State.next_harvest_is_last(self) -> Bool {
  every number: Int {
    @harvests.row(number) is none or number <= @harvests.count_in(:all)
  }
}

spec fn State.newest_harvest_is_there(self) -> Bool {
  newest = @harvests.count_in(:all)
  every number: Int {
    number != newest or newest == 0 or @harvests.row(number) is not none
  }
}

// The moves' numbers give their order too, and each says which harvest it came after.
spec fn State.moves_are_in_order(self) -> Bool {
  every number: Int {
    if @moves.row(number) is some(move) {
      1 <= number <= @moves.count_in(:all)
        and @harvests.row(move.harvest_number) is not none
        and @harvests.row(move.newest_harvest) is not none
    }
  }
}

spec fn State.only_newest_season_is_open(self) -> Bool {
  newest = @seasons.count_in(:all)
  every number: Int {
    match @seasons.row(number) {
      some(season) => 1 <= number <= newest and (season.ending is none) == (number == newest)
      none => number != newest or newest == 0
    }
  }
}

pub spec fn State.some_village_shares(self) -> Bool {
  any id: Int { @villages.row(id)?.is_paused == false }
}

pub proof fn new_state_is_valid() { claim State {}.is_valid() }

fn State.has_sharing_village(self) -> Bool {
  claim result == @some_village_shares()

  @villages.all().values().any(village => not village.is_paused)
}

fn State.has_one_open_season(self) -> Bool {
  claim if result { @only_newest_season_is_open() }

  newest = @seasons.size()
  (newest == 0 or @seasons.has(newest)) and @seasons.all().to_list().all(((number, season)) => {
    1 <= number <= newest and (season.ending is none) == (number == newest)
  })
}

fn State.has_moves_in_order(self) -> Bool {
  claim if result { @moves_are_in_order() }

  @moves.all().to_list().all(((number, move)) => {
    1 <= number <= @moves.size()
      and @harvests.has(move.harvest_number)
      and @harvests.has(move.newest_harvest)
  })
}

fn check_rows(after: State, edit checks: Checks) {
  claim if checks.have_passed() { after.is_valid() }

  some_shares = after.has_sharing_village()
  checks.guard_rule("some village always shares", some_shares or after.villages.size() == 0)
  checks.guard_rule("a draft has a village to go to", some_shares or after.drafts.size() == 0)
  checks.guard_rule("the newest season is open, and no other is", after.has_one_open_season())
  checks.guard_rule(
    "a draft has a season to go in",
    after.seasons.size() > 0 or after.drafts.size() == 0,
  )

  ahead = after.harvests.all().after(after.harvests.size()).keys()
  checks.guard_rule("no harvest is numbered ahead of its turn", ahead.is_empty())
  checks.guard_rule(
    "the newest harvest's number is how many there are",
    after.harvests.size() == 0 or after.harvests.has(after.harvests.size()),
  )
  checks.guard_rule(
    "moves are numbered in order, and their harvests exist",
    after.has_moves_in_order(),
  )
}
