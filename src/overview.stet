// How evenly a season has gone, which every member may see.
import fields
import server/backend { User }
import ../share/measures { Kg, KgPerHousehold, per_household }
import ./access
import ./history
import ./ledger
import ./rotation { Place }
import ./seasons { ListedSeason }
import ./sharing { Standing }
import ./state { Harvest, State, Village }
import ./whereabouts

// One village's season. `kg` includes what's still awaited, and `prized_cuts` leaves out lost ones.
// It's compared with the others unless it's paused and has been offered nothing in this season.
pub data Share {
  key id: Int,
  name: Text,
  is_paused: Bool,
  is_compared: Bool,
  households: Int,
  kg: Kg,
  awaited_kg: Kg,
  per_household: KgPerHousehold,
  prized_cuts: Int,
}

pub Share is fields.Fields

// Kilograms per household, among the villages that are compared. `evenness` is the least as a
// percentage of the most, and is none until there's some meat to compare.
pub data Spread {
  least: KgPerHousehold,
  average: KgPerHousehold,
  most: KgPerHousehold,
  evenness: Int?,
}

pub data Step { key harvest_number: Int, spread: Spread }

pub data Overview {
  season: ListedSeason,
  shares: List<Share>,  // The village with the least per household is first.
  waiting_kg: Kg,       // This and the next are in no village's share.
  written_off_kg: Kg,
  spread: Spread?,
  steps: List<Step>,      // This has the spread after each harvest.
  rotation: List<Place>,  // This and the next are empty for a season that has ended.
  paused_in_line: List<Place>,
}

// With no number, this gives the current season, or none if the first hasn't started.
export query of_season(user: User, db: State, number: Int?) -> Overview? {
  // A season that has ended is shown with the villages that it ended with.
  spec asked = number else db.seasons.size()
  spec its_villages = db.seasons.row(asked)?.ending?.villages else db.villages.entries()
  claim if succeeds and result is some(overview) {
    overview.season.number == asked and are_true(db, asked, its_villages, overview.shares)
  }

  claim if succeeds and result is some(overview) {
    rotation.has_true_losses(db, overview.rotation)
      and rotation.has_true_losses(db, overview.paused_in_line)
  }

  (season_number, season) = try access.season(db, user, number)
  villages = season.ending?.villages else access.villages(db, user)
  harvests = ledger.harvests_in(db, season_number)
  shares = shares_of(db, season_number, villages, harvests)
  compared = villages.filter(((id, _)) => shares.any(it => it.id == id and it.is_compared))
  (in_line, paused_in_line) = if season.ending is none { rotation.places(db) } else { ([], []) }
  Overview {
    season: seasons.listed(season_number, season),
    shares,
    waiting_kg: harvests.sum(((it, harvest)) => {
      whereabouts.waiting(it, harvest, whereabouts.moves_of(db, it)).sum(portion => portion.weight)
    }),
    written_off_kg: harvests.sum(((it, _)) => {
      whereabouts.written_off(whereabouts.moves_of(db, it)).sum(portion => portion.weight)
    }),
    spread: spread(ledger.standings(db, compared, harvests)),
    steps: steps(db, compared, harvests),
    rotation: in_line,
    paused_in_line,
  }
}

// Each of these villages is shown once, with its households and its true weight for the season.
spec fn are_true(db: State, season: Int, villages: [(Int, Village)], shares: [Share]) -> Bool {
  is_permutation(
    shares.map(share => (share.id, share.households)),
    villages.map(((id, village)) => (id, Int(village.households))),
  )
    and every share in shares {
      share.kg.units == history.season_weight(db, season, share.id)
    }
}

fn shares_of(
  db: State,
  season: Int,
  villages: [(Int, Village)],
  harvests: [(Int, Harvest)],
) -> List<Share> {
  proved require identical(
    harvests,
    db.harvests.entries().filter(((_, harvest)) => harvest.season == season),
  )
  claim are_true(db, season, villages, result)

  standings = ledger.standings(db, villages, harvests)
  by_need = sharing.least_first(standings)
  counts = Counts {
    offered: villages_offered(db, harvests),
    awaited_kg: awaited_kg_by_village(db, harvests),
    prized_cuts: prized_cuts_by_village(db, harvests),
  }

  shares = by_need.map(standing => share(villages, counts, standing))
  prove every it in standings {
    it.kg.units == history.season_weight(db, season, it.village_id)
  }

  prove every it in by_need {
    it.kg.units == history.season_weight(db, season, it.village_id)
  }

  prove identical(
    shares.map(share => (share.id, share.households)),
    by_need.map(it => (it.village_id, Int(it.households))),
  )
  proof permutation_map(by_need, standings, it => (it.village_id, Int(it.households)))
  shares
}

// These go by the villages' ids. A village with nothing to count is missing.
data Counts { offered: Set<Int>, awaited_kg: Map<Int, Kg>, prized_cuts: Map<Int, Int> }

fn share(villages: [(Int, Village)], counts: Counts, standing: Standing) -> Share {
  claim (result.id, result.households, result.kg)
    == (standing.village_id, standing.households, standing.kg)

  Standing { village_id: id, households, kg } = standing
  (_, village) = villages.first_where(it => it.0 == id) else panic("it's one of those villages")
  Share {
    id,
    name: village.name,
    is_paused: village.is_paused,
    is_compared: counts.offered.has(id) or not village.is_paused,
    households,
    kg,
    awaited_kg: counts.awaited_kg.get(id) else 0,
    per_household: per_household(kg, households),
    prized_cuts: counts.prized_cuts.get(id) else 0,
  }
}

fn villages_offered(db: State, harvests: [(Int, Harvest)]) -> Set<Int> {
  var offered = Set<Int>()
  for (number, harvest) in harvests {
    moves = whereabouts.moves_of(db, number)
    for key in whereabouts.deliveries(number, harvest, moves) { offered.add(key.village_id) }
  }

  offered
}

fn awaited_kg_by_village(db: State, harvests: [(Int, Harvest)]) -> Map<Int, Kg> {
  var totals = Map<Int, Kg>()
  for (number, harvest) in harvests {
    moves = whereabouts.moves_of(db, number)
    for key in whereabouts.awaited(db, number, harvest, moves) {
      portions = whereabouts.portions_in(harvest, moves, key)
      totals.get_or_insert(key.village_id, 0) += portions.sum(it => it.weight)
    }
  }

  totals
}

fn prized_cuts_by_village(db: State, harvests: [(Int, Harvest)]) -> Map<Int, Int> {
  var counts = Map<Int, Int>()
  for (number, harvest) in harvests {
    for cut in ledger.cuts_of(number, harvest, whereabouts.moves_of(db, number)) {
      if not ledger.is_lost(db, cut) { counts.get_or_insert(cut.delivery.village_id, 0) += 1 }
    }
  }

  counts
}

fn spread(standings: [Standing]) -> Spread? {
  by_need = sharing.least_first(standings)
  (least, most) = (try by_need.first(), try by_need.last())
  Spread {
    least: per_household(least.kg, least.households),
    average: per_household(standings.sum(it => it.kg), standings.sum(it => Int(it.households))),
    most: per_household(most.kg, most.households),
    evenness: evenness(least, most),
  }
}

// This rounds down, so that 100 means exactly even.
fn evenness(least: Standing, most: Standing) -> Int? {
  if most.kg == 0 { return none }
  100 * least.kg.units * most.households / (most.kg.units * least.households)
}

fn steps(db: State, villages: [(Int, Village)], harvests: [(Int, Harvest)]) -> List<Step> {
  var standings = ledger.standings(db, villages, []), so_far = List<Step>()
  for (number, harvest) in harvests {
    for edit standing in standings {
      standing.kg += ledger.counted_kg(db, number, harvest, standing.village_id)
    }

    if spread(standings) is some(now) { so_far.push(Step { harvest_number: number, spread: now }) }
  }

  so_far
}
