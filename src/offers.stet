// The proposal for a draft, and offering it to the villages.
import calls { Seen }
import fields
import server/backend { Tx, User }
import ../share/measures { Kg, KgPerHousehold, per_household }
import ./access
import ./history
import ./ledger
import ./sharing { Offer, Portion, Standing }
import ./state { DraftHarvest, Harvest, HarvestDetails, State }

// What a ranger agrees to by offering. It leaves out the villages' totals, which may move without
// changing where anything goes.
pub data Plan {
  key draft_id: Text,
  details: HarvestDetails,
  season: Int,
  destinations: List<(Portion, Int)>,
}

// `had` is what the village had just before this portion. `was_left_out` is for a village's first
// prized cut, which it gets even if it has handed back some of that harvest.
pub data ShownOffer {
  portion: Portion,
  village: Text,
  had: KgPerHousehold,
  makes_up_turn: Bool,
  was_left_out: Bool,
}

pub ShownOffer is fields.Fields

// What a proposal comes to for one village.
pub data Outcome {
  key village_id: Int,
  village: Text,
  kg: Kg,
  before: KgPerHousehold,
  after: KgPerHousehold,
}

pub Outcome is fields.Fields

pub data Proposal { plan: Plan, offers: List<ShownOffer>, outcomes: List<Outcome> }

export query proposal(user: User, db: State, draft_id: Text) -> Proposal {
  draft = access.draft(db, user, draft_id)
  current = ledger.current(db)
  offers = sharing.propose(current, draft.portions)
  Proposal {
    plan: plan_of(db, draft_id, draft, offers),
    offers: offers.map(it => shown(db, db.current_season(), it)),
    outcomes: current.standings.map(standing => outcome(db, standing, offers)),
  }
}

// The server works the offers out again, so nothing that the browser sends can choose a village.
// Returns the harvest's number.
export mutation make(user: User, edit db: State, edit tx: Tx, seen: Seen<Plan>) -> Int {
  claim if succeeds and (old db).is_valid() { history.is_fair_change(old db, db) }

  // What's saved is the plan that the ranger saw.
  claim if succeeds {
    db.harvests.row(result) is some(offered)
      and (offered.draft_id, offered.details, offered.season)
        == (seen.value.draft_id, seen.value.details, seen.value.season)
      and offered.offers.map(it => (it.portion, it.to.village_id)) == seen.value.destinations
  }

  draft_id = seen.value.draft_id
  draft = access.draft(db, user, draft_id)
  if draft.portions.is_empty() { fail calls.invalid("Add at least one portion first.") }
  current = ledger.current(db)
  offers = sharing.propose(current, draft.portions)
  seen.check_unchanged(
    plan_of(db, draft_id, draft, offers),
    message: "The proposal has changed since you saw it. Look it over, and offer it again.",
  )

  number = db.harvests.size() + 1
  harvest = Harvest {
    season: db.current_season(),
    draft_id,
    details: draft.details,
    ranger_id: user.id,
    offered_at: tx.now,
    offers,
    counts_turns: true,
  }

  spec saved = harvest
  db.harvests.insert(number, harvest)
  db.drafts.remove(draft_id)
  proof history.proposal_is_fair_change(old db, db, current, number, saved)
  number
}

fn plan_of(db: State, draft_id: Str, draft: DraftHarvest, offers: [Offer]) -> Plan {
  Plan {
    draft_id,
    details: draft.details,
    season: db.current_season(),
    destinations: offers.map(offer => (offer.portion, offer.to.village_id)),
  }
}

pub fn shown(db: State, season: Int, offer: Offer, left_out: [Int] = []) -> ShownOffer {
  ShownOffer {
    portion: offer.portion,
    village: db.village_name(season, offer.to.village_id),
    had: per_household(offer.to.kg, offer.to.households),
    makes_up_turn: offer.makes_up_turn,
    was_left_out: left_out.has(offer.to.village_id),
  }
}

pub fn outcome(db: State, standing: Standing, offers: [Offer]) -> Outcome {
  Standing { village_id, households, kg: kg_before } = standing
  kg = offers.filter(offer => offer.to.village_id == village_id).sum(offer => offer.portion.weight)
  Outcome {
    village_id,
    village: db.village(village_id).name,
    kg,
    before: per_household(kg_before, households),
    after: per_household(kg_before + kg, households),
  }
}
