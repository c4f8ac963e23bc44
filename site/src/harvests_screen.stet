// The list of harvests.
import icons { Icon }
import ../../src/account
import ../../src/drafts
import ./harvest_dialogs { NewHarvestDialog }
import ./layout { Shell }
import ./words

view HarvestsScreen() at "/harvests" in Shell {
  live me = await Server.account.me()
  var is_starting = false

  <title>"Harvests"</title>
  <header>
    <h1>"Harvests"</h1>
    if @me.is_ranger {
      <button class="primary" on.click={@is_starting = true}>
        <Icon name={icons.plus}/>"New harvest"
      </button>
    }
  </header>
  if @me.is_ranger { <Drafts/> }
  if @is_starting { <NewHarvestDialog on.close={@is_starting = false}/> }
}

view Drafts() {
  live found = Server.drafts.list()

  if @found is some(all) and not all.is_empty() {
    <div class="card stack drafts">
      <h2>"Not offered yet"</h2>
      <ul class="list">
        for draft in all {
          <li>
            <div>
              <a href="/harvests/drafts/{draft.id}">{draft.details.animals}</a>
              <small>"{words.date(draft.details.date)} · {draft.ranger}"</small>
            </div>
            "{words.portions(draft.portions)}, {words.kg(draft.kg)}"
          </li>
        }
      </ul>
    </div>
  }
}
