// The record of changes, which every member may read.
import extra/data_table { DataTable }
import ../../src/record
import ./layout { Shell }
import ./words

view RecordScreen() at "/record" in Shell {
  live entries = await Server.record.list()
  live columns = [
    data_table.column("text", "Change", sortable: false),
    data_table.column("author", "By", filter: true),
    data_table.column("at", "When", searchable: false),
  ]
  live table = data_table.table(@entries, entry => "{entry.number}", @columns)

  <title>"Record"</title>
  <header>
    <hgroup>
      <h1>"Record"</h1>
      <p>"Who changed what, newest first. Nobody can edit it."</p>
    </hgroup>
  </header>
  <DataTable table={@table} label="Record" class="record" empty="Nothing has been changed yet.">
    view cell(entry, field) {
      if field == "at" { {words.moment(entry.at)} } else { {@table.cell_text(entry, field)} }
    }
  </DataTable>
}
