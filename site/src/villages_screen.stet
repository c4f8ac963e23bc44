// The list of villages, where the committee also adds and changes them.
import icons { Icon }
import extra/data_table
import ../../src/account
import ../../src/villages { ListedVillage }
import ./layout { Shell }
import ./village_dialogs { EditVillageDialog, NewVillageDialog }
import ./words

view VillagesScreen() at "/villages" in Shell {
  live me = await Server.account.me()
  live all = await Server.villages.list()
  live households = @all.sum(village => Int(village.details.households))
  var is_adding = false
  var editing_id: Int? = none

  <title>"Villages"</title>
  <header>
    <hgroup>
      <h1>"Villages"</h1>
      <p>"{words.households(@households)} in {@all.size.with_noun("village", "villages")}"</p>
    </hgroup>
    if @me.is_committee {
      <button class="primary" on.click={@is_adding = true}>
        <Icon name={icons.plus}/>"Add a village"
      </button>
    }
  </header>
  <VillageTable rows={@all} may_edit={@me.is_committee} on.change={@editing_id = value}/>
  if @is_adding { <NewVillageDialog on.close={@is_adding = false}/> }
  if @all.first_where(it => it.id == @editing_id) is some(village) {
    <EditVillageDialog village={village} on.close={@editing_id = none}/>
  }
}

view VillageTable(rows: List<ListedVillage>, may_edit: Bool, on.change: Int) {
  live columns = [
    data_table.column("details.name", "Village"),
    data_table.column("details.households", "Households", numeric: true),
    data_table.column("representative", "Representative"),
    data_table.actions_column("Edit", width: 80),
  ].filter(column => may_edit or not column.is_actions)
  live table = data_table.table(rows, village => "{village.id}", @columns, is_paged: false)

  <data_table.Table
    table={@table}
    label="Villages"
    empty="The committee hasn't added a village yet."
  >
    view cell(village, field) {
      match field {
        "details.name" => {
          <a href="/villages/{village.id}">{village.details.name}</a>
          if village.details.is_paused { " " <span class="badge">"Paused"</span> }
        }
        "representative" if village.representative is none => <span class="status warning">
          "Nobody yet"
        </span>
        "actions" => <button
          class="small"
          aria-label="Edit {village.details.name}"
          on.click={on.change(village.id)}
        >
          "Edit"
        </button>
        else => "{@table.cell_text(village, field)}"
      }
    }
  </data_table.Table>
}
