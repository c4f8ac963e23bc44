// The proposal for a draft, and offering it to the villages.
import calls { Seen }
import server/backend { Tx, User }
import ./access
import ./history
import ./ledger
import ./proposals { Proposal }
import ./sharing { Offer, Portion }
import ./state { DraftHarvest, Harvest, HarvestDetails, State }

// What a ranger agrees to by offering. It leaves out the villages' totals, which may move without
// changing where anything goes.
pub data Plan {
  key draft_id: Text,
  details: HarvestDetails,
  season: Int,
  destinations: List<(Portion, Int)>,
}

export query proposal(user: User, db: State, draft_id: Text) -> Proposal<Plan> {
  draft = access.draft(db, user, draft_id)
  current = ledger.current(db)
  offers = sharing.propose(current, draft.portions)
  proposals.of(db, current, offers, plan_of(db, draft_id, draft, offers))
}

// The server works the offers out again, so nothing that the browser sends can choose a village.
// Returns the harvest's number.
export mutation make(user: User, edit db: State, edit tx: Tx, seen: Seen<Plan>) -> Int {
  claim if succeeds and (old db).is_valid() { history.is_fair_change(old db, db) }

  // What's saved is the plan that the ranger saw.
  claim if succeeds {
    db.harvests.row(result) is some(offered)
      and (offered.draft_id, offered.details, offered.season)
        == (seen.value.draft_id, seen.value.details, seen.value.season)
      and offered.offers.map(it => (it.portion, it.to.village_id)) == seen.value.destinations
  }

  draft_id = seen.value.draft_id
  draft = access.draft(db, user, draft_id)
  if draft.portions.is_empty() { fail calls.invalid("Add at least one portion first.") }
  current = ledger.current(db)
  offers = sharing.propose(current, draft.portions)
  proposals.check_unchanged(seen, plan_of(db, draft_id, draft, offers))

  number = db.harvests.size() + 1
  harvest = Harvest {
    season: db.current_season(),
    draft_id,
    details: draft.details,
    ranger_id: user.id,
    offered_at: tx.now,
    offers,
    counts_turns: true,
  }

  spec saved = harvest
  db.harvests.insert(number, harvest)
  db.drafts.remove(draft_id)
  proof history.proposal_is_fair_change(old db, db, current, number, saved)
  number
}

fn plan_of(db: State, draft_id: Str, draft: DraftHarvest, offers: [Offer]) -> Plan {
  Plan {
    draft_id,
    details: draft.details,
    season: db.current_season(),
    destinations: proposals.destinations(offers),
  }
}
