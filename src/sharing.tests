fn plain(weight: Weight) -> Portion { Portion { number: 0, cut: "Ribs", weight, is_prized: false } }
fn prized(weight: Weight) -> Portion { Portion { ..plain(weight), is_prized: true } }

// Villages 1, 2 and so on, with these households and kilograms.
fn ledger_of(villages: [(Households, Kg)], turns: List<Int> = []) -> Ledger {
  var standings = List<Standing>()
  for i, village in villages {
    standings.push(Standing { village_id: i + 1, households: village.0, kg: village.1 })
  }

  counts = Map.of(turns, id => (id, Int(turns.count(it => it == id))))
  Ledger { standings, offered: turns, turns, counts }
}

fn villages_for(ledger: Ledger, portions: [Portion]) -> List<Int> {
  propose(ledger, portions).map(offer => offer.to.village_id)
}

test "portions go heaviest first to the least per household, and not the least in all" {
  // These start with 2, 1 and 3 kg per household.
  offers = propose(ledger_of([(10, 20), (40, 40), (5, 15)]), [plain(5), plain(60), plain(12)])
  expect offers.map(it => it.portion.weight.units) == [600, 120, 50]
  expect offers.map(it => it.to.village_id) == [2, 1, 2]
  expect offers.map(it => it.to.kg.units) == [400, 200, 1000]
}

test "a tie goes to the larger village, and then to the one that was added first" {
  ledger = ledger_of([(10, 0), (30, 0), (30, 0)])
  expect villages_for(ledger, [plain(9), plain(9), plain(9)]) == [2, 3, 1]
}

test "portions of one weight keep the order that they were entered in" {
  portions = [Portion { ..plain(9), number: 1 }, Portion { ..plain(9), number: 2 }]
  expect propose(ledger_of([(1, 0)]), portions).map(it => it.portion.number) == [1, 2]
}

test "a difference too small to show still decides" {
  expect villages_for(ledger_of([(10_000, 10_000.1), (9_999, 9_999)]), [plain(1)]) == [2]
}

test "prized cuts take turns, whatever the villages have had by weight" {
  ledger = ledger_of([(1, 900), (50, 0), (50, 0)])
  expect villages_for(ledger, [prized(1), prized(4), prized(3), prized(2)]) == [1, 2, 3, 1]
}

test "the rotation goes on from earlier harvests, and a newcomer goes first" {
  ledger = ledger_of([(9, 0), (9, 0), (9, 0), (9, 0)], turns: [1, 2, 3, 1])
  expect ledger.rotation().map(it => it.village_id) == [4, 2, 3, 1]
  expect villages_for(ledger, [prized(2), prized(2)]) == [4, 2]
}

test "the fewest turns go first, then the longest wait, but not before a village with no cut" {
  var ledger = ledger_of([(9, 0), (9, 0), (9, 0), (9, 0)], turns: [2, 3, 2, 3, 3, 2, 1])
  ledger.counts[4] = 2
  expect ledger.rotation().map(it => it.village_id) == [4, 1, 3, 2]
  expect villages_for(ledger, List.filled(7, prized(2))) == [4, 1, 1, 3, 2, 4, 1]
}

test "a prized cut's weight counts when the other portions are shared" {
  expect villages_for(ledger_of([(10, 0), (10, 0)]), [plain(20), prized(3)]) == [1, 2]
}

test "a lone village gets everything, and an empty harvest offers nothing" {
  expect villages_for(ledger_of([(3, 0)]), [prized(1), prized(1), plain(500)]) == [1, 1, 1]
  expect villages_for(ledger_of([(3, 0)]), []).is_empty()
}

test "villages that start level stay within one portion of each other" (
  first: Households,
  others: List<Households>,
  weights: List<Weight>,
) {
  ledger = ledger_of(([first] + others).map(households => (households, Kg.units(0))))
  offers = propose(ledger, weights.map(plain))
  heaviest = weights.max() else return
  for ahead in ledger.standings {
    for behind in ledger.standings {
      without_one = kg_for(ahead, offers) - heaviest
      expect without_one * behind.households <= kg_for(behind, offers) * ahead.households
    }
  }
}

fn kg_for(village: Standing, offers: [Offer]) -> Kg {
  offers.filter(it => it.to.village_id == village.village_id).sum(it => it.portion.weight)
}

test "over any run of harvests, no village is two prized cuts ahead of another" (
  harvests: List<List<Portion>>,
) {
  var ledger = ledger_of([(3, 0), (70, 0), (12, 0), (12, 0)])
  for portions in harvests {
    for offer in propose(ledger, portions) { ledger.record(offer.to.village_id, offer.portion) }
    counts = [1, 2, 3, 4].map(id => ledger.turns.count(it => it == id))
    expect counts.all(a => counts.all(b => a - b <= 1))
  }
}

type UpToThree = Int where 1 <= it <= 3
type Step = add_village | offer_cuts(UpToThree)

// The `earlier` cuts were offered before turns were counted.
test "if nobody is paused, cuts go round a plain queue that newcomers join at the front" (
  earlier: List<UpToThree>,
  steps: List<Step>,
) {
  var ledger = ledger_of([(9, 0), (9, 0), (9, 0)])
  ledger.offered = earlier.map(id => Int(id))
  ledger.turns = ledger.offered
  for step in steps {
    :offer_cuts(count) = step else {
      village_id = ledger.standings.size + 1
      ledger.counts[village_id] = turns_due(ledger.counts)
      ledger.standings.push(Standing { village_id, households: 9, kg: 0 })
      continue
    }

    for _ in 0..count {
      queue = ledger.standings
        .map(it => it.village_id)
        .sorted_by(id => ledger.turns.find_last(id) else -1)
      expect villages_for(ledger, [prized(2)]) == [queue[0]]
      ledger.record(queue[0], prized(2))
    }
  }
}

// ## Leaving villages out

test "a village that's left out gets nothing, and keeps its place in the line" {
  ledger = Ledger { ..ledger_of([(9, 0), (9, 50), (9, 40)], turns: [1, 2, 3]), left_out: [1] }
  expect villages_for(ledger, [prized(2), prized(2), prized(2), plain(9)]) == [2, 3, 2, 3]
  expect ledger.rotation().map(it => it.village_id) == [1, 2, 3]
}

test "those left out get their first cuts, in the order they were added, before anyone's second" {
  ledger = Ledger { ..ledger_of(List.filled(5, (9, 0)), turns: [1, 3]), left_out: [4, 2, 1] }
  expect villages_for(ledger, List.filled(5, prized(2)) + [plain(1)]) == [5, 2, 4, 3, 5, 3]
}

// ## Lost cuts

// There are four villages, and `turns` is what's left of `offered` without the lost cuts.
fn after_losses(offered: List<Int>, turns: List<Int>) -> Ledger {
  Ledger { ..ledger_of(List.filled(4, (10, 0)), turns: turns), offered }
}

test "a village whose only cut was lost waits for those that have been offered none" {
  ledger = after_losses([1, 2], [2])
  expect villages_for(ledger, List.filled(5, prized(2))) == [3, 4, 1, 2, 3]
}

test "villages whose only cuts were lost have waited longest, but go by their turns first" {
  var ledger = after_losses([1, 4, 3, 2], [1])
  ledger.counts[1] = 0  // Its cut was from before turns were counted.
  ledger.counts[2] = 1  // It was added later, with that start.
  expect ledger.rotation().map(it => it.village_id) == [3, 4, 1, 2]
}

test "a lost cut doesn't let in a village that's left out, or let another have a second first" {
  ledger = Ledger { ..after_losses([1, 2, 3], [3]), left_out: [1, 4] }
  expect villages_for(ledger, List.filled(3, prized(2))) == [4, 2, 3]
}

// ## The rules refuse unfair offers

fn offer(portion: Portion, village_id: Int, kg: Kg) -> Offer {
  Offer { portion, to: Standing { village_id, households: 10, kg } }
}

test "a second prized cut is unfair while another village waits" {
  ledger = ledger_of([(10, 0), (10, 0)])
  claim fairness.is_fair(ledger, [offer(prized(2), 1, 0), offer(prized(2), 2, 0)])
  claim not fairness.is_fair(ledger, [offer(prized(2), 1, 0), offer(prized(2), 1, 2)])
  claim not fairness.is_fair(Ledger { ..ledger, offered: [2, 1], turns: [2, 1] }, [
    offer(prized(2), 1, 0),
  ])
}

test "a prized cut is unfair while another village has had fewer turns, or has never had one" {
  ledger = ledger_of([(10, 0), (10, 0)], turns: [1, 1, 2])
  claim fairness.is_fair(ledger, [offer(prized(2), 2, 0), offer(prized(2), 1, 0)])
  claim not fairness.is_fair(ledger, [offer(prized(2), 1, 0)])
  claim not fairness.is_fair(ledger, [offer(prized(2), 2, 0), offer(prized(2), 2, 2)])

  var with_newcomer = ledger_of([(10, 0), (10, 0)], turns: [1])
  with_newcomer.counts[2] = 5
  claim fairness.is_fair(with_newcomer, [offer(prized(2), 2, 0)])
  claim not fairness.is_fair(with_newcomer, [offer(prized(2), 1, 0)])
}

test "a lost cut is still a village's first, but its wait doesn't run from it" {
  (ledger, next) = each(
    (after_losses([1, 2, 3], [2, 3]), 4),
    (after_losses([1, 2, 3, 4, 1, 2], [1, 2, 3, 4, 1]), 2),
  )
  id = each(1..=4)
  claim fairness.is_fair(ledger, [offer(prized(2), id, 0)]) == (id == next)
}

test "a portion is unfair if it skips the least, jumps a heavier one, or misstates a village" {
  ledger = ledger_of([(10, 0), (10, 1)])
  claim fairness.is_fair(ledger, [offer(plain(8), 1, 0), offer(plain(5), 2, 1)])
  claim not fairness.is_fair(ledger, [offer(plain(8), 2, 1)])
  claim not fairness.is_fair(ledger, [offer(plain(5), 1, 0), offer(plain(8), 2, 1)])
  claim not fairness.is_fair(ledger, [offer(plain(8), 2, 0)])
  claim not fairness.is_fair(ledger, [offer(plain(8), 3, 0)])
}

test "an offer to a village that's left out is unfair, unless it stops another's second cut" {
  (turns, next) = each((List<Int>(), 2), ([1], 2), ([2], 1), ([1, 2], 2))
  ledger = Ledger { ..ledger_of([(10, 0), (10, 1)], turns: turns), left_out: [1] }
  to = ledger.standings[each(0, 1)]
  claim fairness.is_fair(ledger, [Offer { portion: prized(2), to }]) == (to.village_id == next)
  claim fairness.is_fair(ledger, [Offer { portion: plain(2), to }]) == (to.village_id == 2)
}
