// Decides which village is offered each portion. It works on plain values, and fairness.stet has
// the rules that its answers are proved to follow.
import fields
import ../share/measures { Households, Kg, Weight }
import ./fairness
import ./state { Name }

// `number` tells a portion from the others in its harvest, and can be written on its bag.
pub data Portion { key number: Int, cut: Name, weight: Weight, is_prized: Bool }

pub Portion is fields.Fields

// How much a village has had this season.
pub data Standing { village_id: Int, households: Households, kg: Kg }

// All that the next offer depends on.
pub data Ledger {
  standings: List<Standing>,  // These are the villages that share, in the order they were added.
  turns: List<Int>,  // This has the village of every prized cut ever offered, oldest first.
}

// `to` is how the village stood just before the offer, which lets anyone check it later.
pub data Offer { portion: Portion, to: Standing }

// Prized cuts go first, so that the other portions can even out their weight.
pub fn propose(ledger: Ledger, portions: [Portion]) -> List<Offer> {
  require not ledger.standings.is_empty()
  claim fairness.is_fair(ledger, result)

  // No meat goes missing, and none is promised twice.
  claim is_permutation(result.map(offer => offer.portion), portions)

  var running = copy ledger, offers = List<Offer>()
  in_order = portions.sorted_by(it => (not it.is_prized, -it.weight.units))
  for done, portion in in_order {
    invariant offers.map(offer => offer.portion) == in_order[..done]
    invariant every i, village in ledger.standings {
      fairness.stands_at(village, offers, running.standings[i])
    }

    invariant running.turns == fairness.turns_after(ledger, offers)
    invariant fairness.is_fair(ledger, offers)

    to = if portion.is_prized { running.next_in_turn() } else { running.least_per_household() }
    offers.push(Offer { portion, to })
    running.record(to.village_id, portion)
  }

  offers
}

fn Ledger.record(edit self, village_id: Int, portion: Portion) {
  if portion.is_prized { @turns.push(village_id) }
  for edit standing in @standings {
    if standing.village_id == village_id { standing.kg += portion.weight }
  }
}

// ## Prized cuts

// The villages in the order that they'll be offered prized cuts.
pub fn Ledger.rotation(self) -> List<Standing> {
  @standings.sorted_by(standing => last_turn(@turns, standing.village_id))
}

fn Ledger.next_in_turn(self) -> Standing {
  require not @standings.is_empty()
  claim @standings.has(result) and fairness.has_waited(result.village_id, @standings, @turns)

  @rotation()[0]
}

// A village that has never had a turn has waited longer than any that has.
fn last_turn(turns: [Int], village_id: Int) -> Int { turns.find_last(village_id) else -1 }

// ## Other portions

pub fn least_first(standings: [Standing]) -> List<Standing> {
  var sorted = standings.list()
  sorted.sort_with((a, b) => a.goes_before(b))
  sorted
}

fn Ledger.least_per_household(self) -> Standing {
  require not @standings.is_empty()
  claim @standings.has(result) and every other in @standings { has_no_more(result, other) }

  var least = @standings[0]
  for seen, standing in @standings {
    // `least` has the least of those seen so far.
    invariant @standings.has(least)
      and every other in @standings[..seen] { has_no_more(least, other) }

    if standing.goes_before(least) { least = standing }
  }

  least
}

spec fn has_no_more(village: Standing, other: Standing) -> Bool {
  village.kg.units * other.households <= other.kg.units * village.households
}

// Multiplying across compares the two exactly, where dividing would round. In a tie the larger
// village goes first, since the same portion puts it less far ahead.
fn Standing.goes_before(self, other: Standing) -> Bool {
  (mine, theirs) = (@kg.units * other.households, other.kg.units * @households)
  mine < theirs or (mine == theirs and @households > other.households)
}
