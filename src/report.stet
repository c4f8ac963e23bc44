// A season as a spreadsheet, for the annual meeting or the permit's return.
import csv
import server/backend { User }
import ./access
import ./ledger
import ./sharing { Portion }
import ./shown_deliveries { Delivery }
import ./state { Harvest, State }
import ./whereabouts

// Whatever people type is in a column of words, so that a spreadsheet won't take it for a date.
const columns: List<(Text, csv.ColumnFormat)> = [
  ("Harvest", :general),
  ("Date", :general),
  ("Animals", :words),
  ("Permit", :words),
  ("Village", :words),
  ("Portion", :general),
  ("Cut", :words),
  ("Prized", :general),
  ("Kg offered", :general),
  ("Kg arrived", :general),
  ("Confirmed by", :words),
  ("Note", :words),
  ("Status", :general),
  ("Handed back by", :words),
]

// There's a row for each portion, so that the weights can be added up in any way.
export query spreadsheet(user: User, db: State, season: Int) -> Text {
  _ = access.season(db, user, season)
  var sheet = csv.Writer.for_people(',', columns.map(((_, format)) => format))
  sheet.write_row(columns.map(((heading, _)) => heading))
  for (number, harvest) in ledger.harvests_in(db, season) {
    all = shown_deliveries.of_harvest(db, user, number, harvest)
    handed_back = all.filter(it => it.status is :handed_back).sorted_by(it => it.round)
    for (portion, now) in all_whereabouts(db, number, harvest, all) {
      villages = handed_back.filter(it => it.portions.has(portion)).map(it => it.village)
      sheet.write_row(row(number, harvest, portion, now, villages))
    }
  }

  "\u{feff}{sheet.take_text()}"  // Excel needs that mark to read letters such as ǃ and ê.
}

// Where a portion is now, in the words of its row.
data Whereabouts {
  status: Text,
  village: Text = "",
  arrived: Text = "",
  representative: Text = "",
  note: Text = "",
}

fn all_whereabouts(
  db: State,
  number: Int,
  harvest: Harvest,
  all: [Delivery],
) -> List<(Portion, Whereabouts)> {
  moves = whereabouts.moves_of(db, number)
  held = all.flat_map(delivery => {
    if delivery.status is :handed_back { return [] }
    List.filled_by(delivery.portions.size, i => (delivery.portions[i], whereabouts_in(delivery, i)))
  })

  held
    + whereabouts.waiting(number, harvest, moves).map(it => (it, Whereabouts { status: "Waiting" }))
    + whereabouts.written_off(moves).map(it => (it, Whereabouts { status: "Written off" }))
}

fn whereabouts_in(delivery: Delivery, index: Int) -> Whereabouts {
  confirmation = delivery.confirmation
    else return Whereabouts { status: "Awaited", village: delivery.village }
  Whereabouts {
    status: "Confirmed",
    village: delivery.village,
    arrived: "{confirmation.report.lines[index].arrived}",
    representative: confirmation.representative,
    note: confirmation.report.note,
  }
}

fn row(
  number: Int,
  harvest: Harvest,
  portion: Portion,
  now: Whereabouts,
  handed_back_by: [Text],
) -> List<Text> {
  [
    "{number}",
    "{harvest.details.date}",
    harvest.details.animals,
    harvest.details.permit,
    now.village,
    "{portion.number}",
    portion.cut,
    if portion.is_prized { "Yes" } else { "No" },
    "{portion.weight}",
    now.arrived,
    now.representative,
    now.note,
    now.status,
    handed_back_by.join(", "),
  ]
}
