// Where a ranger enters a harvest's portions.
import calls
import router
import widgets/dialog
import ../../src/drafts { ShownDraft }
import ./harvest_dialogs { EditHarvestDialog }
import ./layout { Shell }
import ./portion_form { PortionForm }
import ./words

view DraftScreen(id: Text) at "/harvests/drafts/{id}" in Shell {
  live draft = await Server.drafts.one(id)

  <title>{@draft.details.animals}</title>
  <DraftHeader draft={@draft}/>
  <PortionForm draft_id={id}/>
  <ul class="list">
    for portion in @draft.portions {
      <li>
        <p>"{portion.number}. {portion.cut}, {words.kg(portion.weight)}"</p>
        <button
          aria-label="Remove portion {portion.number}"
          on.click={await Server.drafts.remove_portion(id, portion.number)}
        >
          "Remove"
        </button>
      </li>
    }
  </ul>
}

view DraftHeader(draft: ShownDraft) {
  live decision = calls.deciding_on(draft)
  var is_editing = false

  <header>
    <hgroup>
      <h1>{draft.details.animals} " " <span class="badge">"Not offered yet"</span></h1>
      <p>"{words.date(draft.details.date)} · Permit {draft.details.permit}"</p>
    </hgroup>
    <button class="ghost" on.click={@is_editing = true}>"Edit"</button>
    <button
      class="ghost"
      on.click={
        if await dialog.confirm(
          "Delete this harvest?",
          accept: "Delete harvest",
          is_destructive: true,
        ) {
          await Server.drafts.delete(@decision.seen)
          router.replace("/harvests")
        }
      }
    >
      "Delete"
    </button>
  </header>
  if @is_editing {
    <EditHarvestDialog harvest={draft} on.close={@is_editing = false}/>
  }
}
