// Where each portion of a harvest goes, and why, in the order that they were decided.
import icons { Icon }
import extra/data_table
import ../../src/proposals { ShownOffer }
import ../../src/sharing { Portion }
import ./words

// `is_past` is for offers that may no longer stand, so that nobody loads a truck by them.
pub view OfferTable(
  offers: List<ShownOffer>,
  may_remove: Bool = false,
  is_past: Bool = false,
  on.remove: Int,
) {
  live columns = [
    data_table.column("portion.cut", "Portion", width: 178),
    data_table.column("portion.weight", "Weight", width: 98, numeric: true),
    data_table.column("village", if is_past { "Offered to" } else { "Goes to" }, width: 186),
    data_table.column("why", "Why", width: 210, has_data: false),
    data_table.actions_column("Remove"),
  ].filter(column => may_remove or not column.is_actions)
  live table =
    data_table.table(offers, offer => "{offer.portion.number}", @columns, is_paged: false)

  <data_table.Table
    table={@table}
    label="Portions"
    class="offers"
    empty="Add a portion, and you'll see where it goes."
  >
    view cell(offer, field) {
      match field {
        "portion.cut" => <PortionName portion={offer.portion}/>
        "portion.weight" => "{words.kg(offer.portion.weight)}"
        "village" => "{offer.village}"
        "why" => <span class="muted">{reason(offer)}</span>
        else => <RemoveButton
          number={offer.portion.number}
          on.press={on.remove(offer.portion.number)}
        />
      }
    }
  </data_table.Table>
}

fn reason(offer: ShownOffer) -> Text {
  if offer.was_left_out { return "Its first prized cut comes before another's second" }
  if offer.makes_up_turn { return "Makes up a missed turn" }
  if offer.portion.is_prized { "Its turn" } else { "Had least, at {words.share(offer.had)} each" }
}

view RemoveButton(number: Int, on.press) {
  <button class="ghost icon small" aria-label="Remove portion {number}" on.click={await on.press()}>
    <Icon name={icons.x}/>
  </button>
}

pub view PortionList(portions: [Portion]) {
  <ul class="list portions">
    for portion in portions {
      <li>
        <div><PortionName portion={portion}/></div>
        <span class="number">" {words.kg(portion.weight)}"</span>
      </li>
    }
  </ul>
}

pub view PortionName(portion: Portion) {
  <span class="portion">
    <span class="tag">{portion.number}</span>
    " {portion.cut} "
    if portion.is_prized {
      <span class="badge prized"><Icon name={icons.star}/>"Prized"</span>
    }
  </span>
}
