// Harvests that rangers are still entering. Nothing here counts until it's offered.
import calls { Edit, Seen }
import time
import server/backend { Tx, User }
import ../share/measures { Kg, PortionCount, Weight, max_portions }
import ../share/namibia
import ./access
import ./account
import ./sharing { Portion }
import ./state { DraftHarvest, HarvestDetails, Name, State }

pub data ListedDraft { key id: Text, details: HarvestDetails, ranger: Text, portions: Int, kg: Kg }

export query list(user: User, db: State) -> List<ListedDraft> {
  access.drafts(db, user).map(((id, draft)) => ListedDraft {
    id,
    details: draft.details,
    ranger: account.name_of(db, draft.ranger_id),
    portions: draft.portions.size,
    kg: draft.portions.sum(portion => portion.weight),
  })
}

// A draft as a ranger saw it.
pub data ShownDraft { key id: Text, details: HarvestDetails, portions: List<Portion> }

export query one(user: User, db: State, id: Text) -> ShownDraft {
  shown(id, access.draft(db, user, id))
}

fn shown(id: Str, draft: DraftHarvest) -> ShownDraft {
  ShownDraft { id, details: draft.details, portions: draft.portions }
}

export mutation start(user: User, edit db: State, edit tx: Tx, details: HarvestDetails) -> Text {
  access.check_ranger(user)
  check_ready(db)
  check_date(details.date, tx.now)
  id = tx.new_id()
  db.drafts.insert(id, DraftHarvest { details, ranger_id: user.id })
  id
}

// Once these are true they stay true, so every draft can be shared out.
fn check_ready(db: State) {
  if db.villages.size() == 0 {
    fail calls.invalid("The committee has to add the villages first.")
  }

  if db.current_season() == 0 {
    fail calls.invalid("The committee has to start a season first.")
  }
}

const max_days_ago = 180  // A date that's any earlier has most likely been mistyped.

fn check_date(date: time.Date, now: Moment) {
  days_ago = namibia.date(now).day_number() - date.day_number()
  if days_ago < 0 {
    fail calls.invalid("That day hasn't come yet.", field: "date")
  }

  if days_ago > max_days_ago {
    fail calls.invalid(
      "That's more than {max_days_ago} days ago. Check the date, and its year.",
      field: "date",
    )
  }
}

export mutation update(
  user: User,
  edit db: State,
  edit tx: Tx,
  id: Text,
  change: Edit<HarvestDetails>,
) -> HarvestDetails {
  draft = access.draft(db, user, id)
  details = change.over(draft.details)
  if details.date != draft.details.date { check_date(details.date, tx.now) }
  db.drafts.put(id, DraftHarvest { ..draft, details })
  details
}

export mutation delete(user: User, edit db: State, seen: Seen<ShownDraft>) {
  id = seen.value.id
  seen.check_unchanged(shown(id, access.draft(db, user, id)))
  db.drafts.remove(id)
}

// Several portions that are alike. `weight` is for each of them.
pub data NewPortions { cut: Name, weight: Weight, count: PortionCount = 1, is_prized: Bool = false }

export mutation add_portions(user: User, edit db: State, id: Text, new: NewPortions) {
  var draft = access.draft(db, user, id)
  if draft.portions.size + new.count > max_portions {
    fail calls.invalid("A harvest holds up to {max_portions} portions. Start another for the rest.")
  }

  for _ in 0..new.count {
    draft.last_number += 1
    draft.portions.push(Portion {
      number: draft.last_number,
      cut: new.cut,
      weight: new.weight,
      is_prized: new.is_prized,
    })
  }

  db.drafts.put(id, draft)
}

// A portion is never edited and its number is never used again, so the number says what was seen.
export mutation remove_portion(user: User, edit db: State, id: Text, number: Int) {
  var draft = access.draft(db, user, id)
  draft.portions.retain(portion => portion.number != number)
  db.drafts.put(id, draft)
}
