// A season as a spreadsheet, for the annual meeting or the permit's return.
import csv
import server/backend { User }
import ./access
import ./deliveries { Delivery }
import ./ledger
import ./state { Harvest, State }

// Whatever people type is in a column of words, so that a spreadsheet won't take it for a date.
const columns: List<(Text, csv.ColumnFormat)> = [
  ("Harvest", :general),
  ("Date", :general),
  ("Animals", :words),
  ("Permit", :words),
  ("Village", :words),
  ("Portion", :general),
  ("Cut", :words),
  ("Prized", :general),
  ("Kg offered", :general),
  ("Kg arrived", :general),
  ("Confirmed by", :words),
  ("Note", :words),
]

// There's a row for each portion, so that the weights can be added up in any way.
export query spreadsheet(user: User, db: State, season: Int) -> Text {
  _ = access.season(db, user, season)
  var sheet = csv.Writer.for_people(',', columns.map(((_, format)) => format))
  sheet.write_row(columns.map(((heading, _)) => heading))
  for (number, harvest) in ledger.harvests_in(db, season) {
    for delivery in deliveries.of_harvest(db, user, number, harvest) {
      for i in 0..delivery.portions.size { sheet.write_row(row(harvest, delivery, i)) }
    }
  }

  "\u{feff}{sheet.take_text()}"  // Excel needs that mark to read letters such as ǃ and ê.
}

fn row(harvest: Harvest, delivery: Delivery, index: Int) -> List<Text> {
  (portion, confirmation) = (delivery.portions[index], delivery.confirmation)
  [
    "{delivery.harvest_number}",
    "{delivery.date}",
    delivery.animals,
    harvest.details.permit,
    delivery.village,
    "{portion.number}",
    portion.cut,
    if portion.is_prized { "Yes" } else { "No" },
    "{portion.weight}",
    confirmation.map(it => "{it.report.lines[index].arrived}") else "",
    confirmation?.representative else "",
    confirmation?.report.note else "",
  ]
}
