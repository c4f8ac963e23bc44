// Where a ranger passes on or writes off what was handed back from one harvest.
import calls
import widgets/dialog { Dialog }
import ../../src/sharing { Portion }
import ../../src/waiting { Plan, ShownWaiting }
import ./layout { DialogButtons, ReasonField, Shell }
import ./offer_table { OfferTable, PortionList, PortionName }
import ./offering
import ./outcome_table { OutcomeTable }
import ./words

view WaitingScreen(number: Int) at "/harvests/waiting/{number}" in Shell {
  live shown = await Server.waiting.one(number)
  var is_writing_off = false

  <title>"Waiting from harvest {number}"</title>
  <header>
    <hgroup>
      <h1>"Waiting from harvest {number}"</h1>
      <p>
        <a href="/harvests/{number}">{@shown.details.animals}</a>
        " · {words.date(@shown.details.date)}"
      </p>
    </hgroup>
    <div class="row">
      if not @shown.portions.is_empty() {
        <button on.click={@is_writing_off = true}>"Write off"</button>
      }
      if @shown.proposal is some(proposal) { <PassOnButton plan={proposal.plan}/> }
    </div>
  </header>
  if @shown.portions.is_empty() {
    <p class="empty">"Nothing from this harvest is waiting."</p>
  } else if @shown.proposal is some(proposal) {
    <p class="alert left-out">{who_is_left_out(@shown)}</p>
    <div class="columns with-aside">
      <section><h2>"Proposal"</h2><OfferTable offers={proposal.offers}/></section>
      <section>
        <h2>"What each village gets"</h2>
        <OutcomeTable outcomes={proposal.outcomes}/>
      </section>
    </div>
  } else {
    <p class="alert warning left-out">
      "There's no proposal, since every village is left out. {who_is_left_out(@shown)}"
    </p>
    <PortionList portions={@shown.portions}/>
  }
  if @is_writing_off {
    <WriteOffDialog number={number} portions={@shown.portions} on.close={@is_writing_off = false}/>
  }
}

fn who_is_left_out(shown: ShownWaiting) -> Text {
  handed_back = words.left_out(shown.handed_back_by)
  if shown.paused.is_empty() {
    handed_back
  } else {
    "{handed_back} Paused: {shown.paused.join(", ")}."
  }
}

view PassOnButton(plan: Plan) {
  live decision = calls.deciding_on(plan)

  <button
    class="primary"
    on.click={
      if await offering.confirm(:passing_on, plan.destinations) {
        await Server.waiting.pass_on(@decision.seen)
        offering.show_harvest(:passing_on, plan.harvest_number)
      }
    }
  >
    "Pass on"
  </button>
}

view WriteOffDialog(number: Int, portions: List<Portion>, on.close) {
  <Dialog aria-label="Write off these portions?" on.close={on.close()}>
    // allow(unchecked-edit): Every box starts unticked, and nothing that's saved is replaced.
    <form
      on.submit={
        await Server.waiting.write_off(number, form)
        on.close()
      }
    >
      <h2>"Write off these portions?"</h2>
      <p class="alert warning">"They'll count for no village. This can't be undone."</p>
      <fieldset name="numbers">
        for portion in portions {
          <label>
            <input
              type="checkbox"
              name="numbers"
              value="{portion.number}"
              aria-label="Portion {portion.number}, {portion.cut}"
            />
            <span><PortionName portion={portion}/>" {words.kg(portion.weight)}"</span>
          </label>
        }
      </fieldset>
      <ReasonField/>
      <DialogButtons accept="Write them off" on.cancel={on.close()}/>
    </form>
  </Dialog>
}
