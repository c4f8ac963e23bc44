// What a proposal comes to for each village.
import extra/data_table
import ../../src/proposals { Outcome }

pub view OutcomeTable(outcomes: List<Outcome>) {
  live columns = [
    data_table.column("village", "Village"),
    data_table.column("kg", "Gets (kg)", numeric: true),
    data_table.column("after", "Per household", numeric: true),
  ]
  live table = data_table.table(outcomes, it => "{it.village_id}", @columns, is_paged: false)

  <data_table.Table table={@table} label="What each village gets" class="outcomes" cards={false}>
    view cell(outcome, field) {
      match field {
        "village" => "{outcome.village}"
        "kg" => "{outcome.kg}"
        else => {
          <span class="muted">"{outcome.before} → "</span>
          "{outcome.after}"
        }
      }
    }
  </data_table.Table>
}
