// What a ranger is asked before they offer meat or pass it on, and what they're shown afterward.
import router
import widgets/dialog
import widgets/toasts
import ../../src/sharing { Portion }
import ./words

pub table Kind | verb: Str | done: Str   | advice: Str {
  first_offer  | "Offer"   | "Offered"   | "Check the weights first. "
  passing_on   | "Pass on" | "Passed on" | ""
}

// Returns whether they agreed.
pub fn confirm(kind: Kind, destinations: [(Portion, Int)]) -> Bool {
  count = words.portions(destinations.size)
  weight = words.kg(destinations.sum(((portion, _)) => portion.weight))
  await dialog.confirm(
    "{kind.verb} {count}, {weight} in all?",
    detail: "{kind.advice}An offer can't be changed or taken back.",
    accept: "Offer",
  )
}

pub fn show_harvest(kind: Kind, number: Int) {
  router.replace("/harvests/{number}")
  toasts.show("{kind.done}. The villages can now see what's coming.", kind: :success)
}
