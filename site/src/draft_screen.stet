// Where a ranger enters a harvest's portions, sees where they would go, and offers them.
import calls
import router
import widgets/dialog
import ../../src/drafts { ShownDraft }
import ../../src/offers { Plan }
import ./harvest_dialogs { EditHarvestDialog }
import ./layout { Shell }
import ./offer_table { OfferTable }
import ./offering
import ./outcome_table { OutcomeTable }
import ./portion_form { PortionForm, Unadded }
import ./words

view DraftScreen(id: Text) at "/harvests/drafts/{id}" in Shell {
  live draft = await Server.drafts.one(id)
  live proposal = await Server.offers.proposal(id)
  var unadded = Unadded.nothing

  <title>{@draft.details.animals}</title>
  <DraftHeader draft={@draft}/>
  <PortionForm draft_id={id} unadded={edit @unadded}/>
  <div class="columns with-aside">
    <section>
      <h2>"Proposal"</h2>
      <OfferTable
        offers={@proposal.offers}
        may_remove={true}
        on.remove={await Server.drafts.remove_portion(id, value)}
      />
    </section>
    <section>
      <h2>"What each village gets"</h2>
      <OutcomeTable outcomes={@proposal.outcomes}/>
      <div class="offer"><OfferButton plan={@proposal.plan} unadded={edit @unadded}/></div>
    </section>
  </div>
}

view DraftHeader(draft: ShownDraft) {
  live decision = calls.deciding_on(draft)
  var is_editing = false

  <header>
    <hgroup>
      <h1>{draft.details.animals} " " <span class="badge">"Not offered yet"</span></h1>
      <p>"{words.date(draft.details.date)} · Permit {draft.details.permit}"</p>
    </hgroup>
    <div class="row">
      <button class="ghost" on.click={@is_editing = true}>"Edit"</button>
      <button
        class="ghost"
        on.click={
          if await dialog.confirm(
            "Delete this harvest?",
            accept: "Delete harvest",
            is_destructive: true,
          ) {
            await Server.drafts.delete(@decision.seen)
            router.replace("/harvests")
          }
        }
      >
        "Delete"
      </button>
    </div>
  </header>
  if @is_editing {
    <EditHarvestDialog harvest={draft} on.close={@is_editing = false}/>
  }
}

view OfferButton(plan: Plan, edit unadded: Unadded) {
  live decision = calls.deciding_on(plan)

  <button
    class="primary"
    disabled={plan.destinations.is_empty() and @unadded is :nothing}
    on.click={
      if @unadded is not :nothing {
        @unadded = :stopped_offer
        Window.scroll_to("portion")
        return
      }

      if await offering.confirm(:first_offer, plan.destinations) {
        number = await Server.offers.make(@decision.seen)
        offering.show_harvest(:first_offer, number)
      }
    }
  >
    "Offer to the villages"
  </button>
}
