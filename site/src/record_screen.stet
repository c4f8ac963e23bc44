// The record of changes, which every member may read.
import extra/data_table { DataTable, FilterOption, Query }
import ../../src/record
import ./layout { Shell }
import ./words

view RecordScreen(
  edit search: Text = "",
  edit filter: Text = "",
  edit sort: Text = "",
  edit page: Int = 1,
  edit page_size: Int = 25,
) at "/record" in Shell {
  live query = Query {
    search: @search,
    filter: @filter,
    sort: @sort,
    page: @page,
    page_size: @page_size,
  }

  live found = await Server.record.list(Query {
    search: @search,
    filter: @filter,
    sort: @sort,
    page: @page,
    page_size: @page_size,
  })

  live authors = await Server.record.authors()
  live options = @authors.map(name => FilterOption { value: name, label: name })
  live columns = [
    data_table.column("text", "Change", sortable: false),
    data_table.column("author", "By", filter: true, options: @options),
    data_table.column("at", "When", searchable: false),
  ]
  live table = data_table.table(
    @found.rows,
    entry => "{entry.number}",
    @columns,
    @query,
    default_sort: "-at",
    server_total: @found.total,
    is_loading: @found.query != @query,
    on.query: (@search, @filter, @sort, @page, @page_size) = value.parts(),
  )

  <title>"Record"</title>
  <header>
    <hgroup>
      <h1>"Record"</h1>
      <p>"Who changed what, newest first. Nobody can edit it."</p>
    </hgroup>
  </header>
  <DataTable table={@table} label="Record" class="record" empty="Nothing has been changed yet.">
    view cell(entry, field) {
      if field == "at" { {words.moment(entry.at)} } else { {@table.cell_text(entry, field)} }
    }
  </DataTable>
}
