// The list of harvests.
import icons { Icon }
import extra/data_table { DataTable }
import ../../src/account
import ../../src/drafts
import ../../src/harvests { ListedHarvest }
import ../../src/waiting
import ./harvest_dialogs { NewHarvestDialog }
import ./layout { Shell }
import ./offer_table { PortionList }
import ./words

view HarvestsScreen() at "/harvests" in Shell {
  live me = await Server.account.me()
  live all = await Server.harvests.list()
  var is_starting = false

  <title>"Harvests"</title>
  <header>
    <h1>"Harvests"</h1>
    if @me.is_ranger {
      <button class="primary" on.click={@is_starting = true}>
        <Icon name={icons.plus}/>"New harvest"
      </button>
    }
  </header>
  if @me.is_ranger { <Waiting/> <Drafts/> }
  <HarvestTable rows={@all}/>
  if @is_starting { <NewHarvestDialog on.close={@is_starting = false}/> }
}

view Waiting() {
  live found = Server.waiting.list()

  for harvest in @found else [] {
    <div class="card stack waiting">
      <h2>"Waiting from harvest {harvest.harvest_number}: {harvest.details.animals}"</h2>
      <PortionList portions={harvest.portions}/>
      <div class="row">
        <a
          class="button"
          href="/harvests/waiting/{harvest.harvest_number}"
          aria-label="Pass on or write off from harvest {harvest.harvest_number}"
        >
          "Pass on or write off"
        </a>
      </div>
    </div>
  }
}

view Drafts() {
  live found = Server.drafts.list()

  if @found is some(all) and not all.is_empty() {
    <div class="card stack drafts">
      <h2>"Not offered yet"</h2>
      <ul class="list">
        for draft in all {
          <li>
            <div>
              <a href="/harvests/drafts/{draft.id}">{draft.details.animals}</a>
              <small>"{words.date(draft.details.date)} · {draft.ranger}"</small>
            </div>
            "{words.portions(draft.portions)}, {words.kg(draft.kg)}"
          </li>
        }
      </ul>
    </div>
  }
}

view HarvestTable(rows: List<ListedHarvest>) {
  live columns = [
    data_table.column("animals", "Harvest", also_shows: ["number", "title"]),
    data_table.column("date", "Date", searchable: false),
    data_table.column("season", "Season", filter: true),
    data_table.column("kg", "Offered", numeric: true),
    data_table.column("prized_cuts", "Prized cuts", numeric: true),
    data_table.column("awaited", "Deliveries", searchable: false),
  ]
  live table = data_table.table(rows, harvest => "{harvest.number}", @columns)

  <DataTable table={@table} label="Harvests" empty="No harvest has been offered yet.">
    view cell(harvest, field) {
      match field {
        "animals" => <a class="row-link" href="/harvests/{harvest.number}">{harvest.title}</a>
        "date" => "{words.date(harvest.date)}"
        "kg" => "{words.kg(harvest.kg)}"
        "awaited" => <Progress harvest={harvest}/>
        else => "{@table.cell_text(harvest, field)}"
      }
    }
  </DataTable>
}

view Progress(harvest: ListedHarvest) {
  if harvest.awaited > 0 {
    <span class="status warning">"{harvest.awaited} to confirm"</span>
  } else if harvest.has_moved {
    <span class="status">"Some handed back"</span>
  } else {
    <span class="status success">"All confirmed"</span>
  }
}
