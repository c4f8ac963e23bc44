// What a representative says arrived, and the receipt that it's saved as.
import calls
import server/backend { Tx }
import ../share/measures { ArrivedWeight }
import ./sharing { Portion }
import ./state { Note, Receipt }

// This has a line for each portion, in the delivery's order.
pub data Report { lines: List<Line>, note: Note = "" }
pub data Line { key number: Int, arrived: ArrivedWeight }

pub fn receipt_for(tx: Tx, portions: [Portion], report: Report) -> Receipt {
  if report.lines.map(it => it.number) != portions.map(it => it.number) {
    fail calls.invalid("Give a weight for each portion in this delivery.")
  }

  arrived = report.lines.map(line => line.arrived)
  if report.note.is_blank() and not is_as_sent(portions, arrived) {
    fail calls.invalid("Say what happened, since this isn't what was sent.", field: "note")
  }

  Receipt { arrived, note: report.note, representative_id: tx.user_id, at: tx.now }
}

pub fn is_as_sent(portions: [Portion], arrived: [ArrivedWeight]) -> Bool {
  arrived.map(weight => weight.units) == portions.map(portion => portion.weight.units)
}

pub fn report_of(portions: [Portion], receipt: Receipt) -> Report {
  lines = List.filled_by(portions.size, i => Line {
    number: portions[i].number,
    arrived: receipt.arrived[i],
  })

  Report { lines, note: receipt.note }
}
