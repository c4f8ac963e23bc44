// A representative's forms for saying how much of each portion arrived.
import editing { Draft }
import widgets/dialog { Dialog }
import ../../src/arrivals { Report }
import ../../src/deliveries
import ../../src/shown_deliveries { Delivery }
import ./layout { DialogButtons }
import ./offer_table { PortionName }
import ./words

pub view DifferenceDialog(delivery: Delivery, as_sent: Report, on.close) {
  var draft = Draft<Report>.blank().preset((edit report) => report.set(as_sent))

  <Dialog aria-label="What arrived?" on.close={on.close()}>
    <form
      edits={edit @draft}
      key={(delivery.harvest_number, delivery.round)}
      on.submit={
        await Server.deliveries.confirm(
          delivery.harvest_number,
          delivery.village_id,
          form,
          round: delivery.round,
        )
      }
    >
      <h2>"What arrived?"</h2>
      <ReportFields delivery={delivery} report={edit @draft}/>
      <DialogButtons accept="Confirm delivery" on.cancel={on.close()}/>
    </form>
  </Dialog>
}

pub view CorrectionDialog(delivery: Delivery, saved: Report, on.close) {
  var draft = Draft.of(saved)

  <Dialog aria-label="Correct what arrived" on.close={on.close()}>
    <form
      edits={edit @draft}
      key={(delivery.harvest_number, delivery.round)}
      on.submit={
        await Server.deliveries.correct(
          delivery.harvest_number,
          delivery.village_id,
          form,
          round: delivery.round,
        )
        on.close()
      }
    >
      <h2>"Correct what arrived"</h2>
      <ReportFields delivery={delivery} report={edit @draft}/>
      <DialogButtons accept="Save correction" on.cancel={on.close()}/>
    </form>
  </Dialog>
}

view ReportFields(delivery: Delivery, edit report: Draft<Report>) {
  <p class="muted">"Give each weight in kilograms, and 0 for a portion that never came."</p>
  for i, portion in delivery.portions key portion.number {
    <div class="report-line">
      <div>
        <PortionName portion={portion}/>
        <small class="muted">"{words.kg(portion.weight)} was sent"</small>
      </div>
      <input
        aria-label="Kilograms of portion {portion.number}"
        inputmode="decimal"
        required
        value={edit @report.lines[i].arrived}
      />
    </div>
  }
  <div>
    <label>"What happened?" <textarea value={edit @report.note}></textarea></label>
    <small class="muted">"Every member can read this."</small>
  </div>
}
