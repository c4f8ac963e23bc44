// What a ranger is shown before they offer a harvest, or pass on what's waiting from one.
import calls { Seen }
import fields
import ../share/measures { Kg, KgPerHousehold, per_household }
import ./sharing { Ledger, Offer, Portion, Standing }
import ./state { State }

// The plan is the part that the ranger agrees to, which their page sends back.
pub data Proposal<Plan> { plan: Plan, offers: List<ShownOffer>, outcomes: List<Outcome> }

// `had` is what the village had just before this portion. `was_left_out` is for a village's first
// prized cut, which it gets even if it has handed back some of that harvest.
pub data ShownOffer {
  portion: Portion,
  village: Text,
  had: KgPerHousehold,
  makes_up_turn: Bool,
  was_left_out: Bool,
}

pub ShownOffer is fields.Fields

// What a proposal comes to for one village.
pub data Outcome {
  key village_id: Int,
  village: Text,
  kg: Kg,
  before: KgPerHousehold,
  after: KgPerHousehold,
}

pub Outcome is fields.Fields

// `current` is the ledger that the offers were worked out from.
pub fn of<Plan>(db: State, current: Ledger, offers: [Offer], take plan: Plan) -> Proposal<Plan> {
  Proposal {
    plan,
    offers: offers.map(it => shown(db, db.current_season(), it, left_out: current.left_out)),
    outcomes: current.standings.map(standing => outcome(db, standing, offers)),
  }
}

// Gives each portion with its village's id.
pub fn destinations(offers: [Offer]) -> List<(Portion, Int)> {
  offers.map(offer => (offer.portion, offer.to.village_id))
}

pub fn check_unchanged<Plan: Equal>(seen: Seen<Plan>, plan: Plan) {
  seen.check_unchanged(
    plan,
    message: "The proposal has changed since you saw it. Look it over, and offer it again.",
  )
}

pub fn shown(db: State, season: Int, offer: Offer, left_out: [Int] = []) -> ShownOffer {
  ShownOffer {
    portion: offer.portion,
    village: db.village_name(season, offer.to.village_id),
    had: per_household(offer.to.kg, offer.to.households),
    makes_up_turn: offer.makes_up_turn,
    was_left_out: left_out.has(offer.to.village_id),
  }
}

fn outcome(db: State, standing: Standing, offers: [Offer]) -> Outcome {
  Standing { village_id, households, kg: kg_before } = standing
  kg = offers.filter(offer => offer.to.village_id == village_id).sum(offer => offer.portion.weight)
  Outcome {
    village_id,
    village: db.village(village_id).name,
    kg,
    before: per_household(kg_before, households),
    after: per_household(kg_before + kg, households),
  }
}
