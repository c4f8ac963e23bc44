// Decides which village is offered each portion. It works on plain values, and fairness.stet has
// the rules that its answers are proved to follow.
import fields
import ../share/measures { Households, Kg, Weight }
import ./fairness
import ./state { Name }

// `number` tells a portion from the others in its harvest, and can be written on its bag.
pub data Portion { key number: Int, cut: Name, weight: Weight, is_prized: Bool }

pub Portion is fields.Fields

// How much a village has had this season.
pub data Standing { village_id: Int, households: Households, kg: Kg }

// All that the next offer depends on.
pub data Ledger {
  standings: List<Standing>,  // These are the villages that share, in the order they were added.
  offered: List<Int>,  // This has the village of every prized cut ever offered, oldest first.
  turns: List<Int>,  // This is the same, without the cuts that were lost.
  counts: Map<Int, Int>,  // This has each village's count of turns, even if it's paused.
  left_out: List<Int> = [],  // These have handed back some of the harvest that's being passed on.
}

pub fn Ledger.has_a_taker(self) -> Bool { @standings.any(it => not @left_out.has(it.village_id)) }

// `to` is how the village stood just before the offer, which lets anyone check it later.
// `makes_up_turn` is for a prized cut to a village that was owed one.
pub data Offer { portion: Portion, to: Standing, makes_up_turn: Bool = false }

// Prized cuts go first, so that the other portions can even out their weight.
pub fn propose(ledger: Ledger, portions: [Portion]) -> List<Offer> {
  require ledger.has_a_taker()
  claim fairness.is_fair(ledger, result)

  // No meat goes missing, and none is promised twice.
  claim is_permutation(result.map(offer => offer.portion), portions)

  var running = copy ledger, offers = List<Offer>()
  in_order = portions.sorted_by(it => (not it.is_prized, -it.weight.units))
  for done, portion in in_order {
    invariant offers.map(offer => offer.portion) == in_order[..done]
    invariant every i, village in ledger.standings {
      fairness.stands_at(village, offers, running.standings[i])
    }

    invariant running.left_out == ledger.left_out
    invariant running.offered == fairness.offered_after(ledger, offers)
    invariant running.turns == fairness.turns_after(ledger, offers)
    invariant fairness.are_counts_after(ledger, offers, running.counts)
    invariant fairness.is_fair(ledger, offers)

    to = if portion.is_prized { running.next_in_turn() } else { running.least_per_household() }
    prove if portion.is_prized { fairness.has_the_turn(ledger, offers, to.village_id) }
    makes_up_turn = portion.is_prized and running.turns_owed(to.village_id) > 0
    offers.push(Offer { portion, to, makes_up_turn })
    running.record(to.village_id, portion)
  }

  offers
}

fn Ledger.record(edit self, village_id: Int, portion: Portion) {
  if portion.is_prized {
    @offered.push(village_id)
    @turns.push(village_id)
    @counts.get_or_insert(village_id, 0) += 1
  }

  for edit standing in @standings {
    if standing.village_id == village_id { standing.kg += portion.weight }
  }
}

// ## Prized cuts

// The villages in the order that they'll next be offered a prized cut.
pub fn Ledger.rotation(self) -> List<Standing> {
  @standings.sorted_by(standing => @place_in_line(standing.village_id))
}

// Those that have never been offered a cut are first. The rest go by their turns, and then by their
// wait, which is longest for a village whose cuts were all lost.
fn Ledger.place_in_line(self, village_id: Int) -> (Bool, Int, Int) {
  if @offered.find_last(village_id) is none { return (false, 0, 0) }
  (true, @count_of(village_id), @turns.find_last(village_id) else -1)
}

fn Ledger.count_of(self, village_id: Int) -> Int { @counts.get(village_id) else 0 }

fn Ledger.next_in_turn(self) -> Standing {
  require @has_a_taker()
  claim @standings.has(result) and every other in @standings {
    fairness.may_have_it_before(
      @offered,
      @turns,
      @left_out,
      (result.village_id, @count_of(result.village_id)),
      (other.village_id, @count_of(other.village_id)),
    )
  }

  line = @rotation()
  next = line.first_where(it => not @left_out.has(it.village_id)) else panic("there's a taker")

  // Nobody has a second cut before a village has its first, even if that one is left out.
  if @offered.has(next.village_id) and not @offered.has(line[0].village_id) {
    line[0]
  } else {
    next
  }
}

// How many turns every village should have by now. That's one below the highest count, since the
// rest may still be waiting for that last turn.
pub fn turns_due(counts: Map<Int, Int>) -> Int { max(0, (counts.values().max() else 0) - 1) }

pub fn Ledger.turns_owed(self, village_id: Int) -> Int {
  max(0, turns_due(@counts) - @count_of(village_id))
}

// ## Other portions

pub fn least_first(standings: [Standing]) -> List<Standing> {
  var sorted = standings.list()
  sorted.sort_with((a, b) => a.goes_before(b))
  sorted
}

fn Ledger.least_per_household(self) -> Standing {
  require @has_a_taker()
  claim @standings.has(result) and not @left_out.has(result.village_id)
  claim every other in @standings {
    @left_out.has(other.village_id) or has_no_more(result, other)
  }

  takers = @standings.filter(it => not @left_out.has(it.village_id))
  var least = takers[0]
  for seen, standing in takers {
    // `least` has the least of those seen so far.
    invariant takers.has(least) and every other in takers[..seen] { has_no_more(least, other) }

    if standing.goes_before(least) { least = standing }
  }

  least
}

spec fn has_no_more(village: Standing, other: Standing) -> Bool {
  village.kg.units * other.households <= other.kg.units * village.households
}

// Multiplying across compares the two exactly, where dividing would round. In a tie the larger
// village goes first, since the same portion puts it less far ahead.
fn Standing.goes_before(self, other: Standing) -> Bool {
  (mine, theirs) = (@kg.units * other.households, other.kg.units * @households)
  mine < theirs or (mine == theirs and @households > other.households)
}
