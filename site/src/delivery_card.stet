// One village's part of one harvest, with the buttons that confirm it or hand it back.
import icons { Icon }
import widgets/dialog { Dialog }
import widgets/toasts
import ../../share/measures { Kg }
import ../../src/arrivals { Line, Report }
import ../../src/deliveries
import ../../src/sharing { Portion }
import ../../src/shown_deliveries { Contact, Delivery, Status }
import ./layout { DialogButtons, ReasonField }
import ./offer_table { PortionName }
import ./report_dialogs { CorrectionDialog, DifferenceDialog }
import ./words

// `children` is the card's heading.
pub view DeliveryCard(delivery: Delivery, children: view()) {
  <article class="card stack delivery" class.to-confirm={delivery.may_confirm}>
    <header class="row">
      <hgroup>
        children()
        if delivery.round > 0 { <p>"Passed on"</p> }
      </hgroup>
      <span class="badge end {tone(delivery.status)}">{status_text(delivery)}</span>
    </header>
    <ul>
      for i, portion in delivery.portions key portion.number {
        <PortionLine
          portion={portion}
          line={delivery.confirmation?.report.lines[i]}
          is_lost={delivery.lost_cuts.has(portion.number)}
        />
      }
      <li class="total">
        <span>"Total "</span>
        <Weights sent={delivery.kg} arrived={delivery.confirmation?.kg}/>
      </li>
    </ul>
    if delivery.confirmation is some(confirmation) {
      <Signature
        note={confirmation.report.note}
        signed="Confirmed by {confirmation.representative}"
        at={confirmation.at}
      />
    }
    if delivery.handing_back is some(it) {
      <Signature note={it.reason} signed="Handed back by {it.author}" at={it.at}/>
    }
    if delivery.contact is some(contact) { <CallLink contact={contact}/> }
    if delivery.may_confirm { <ConfirmButtons delivery={delivery}/> }
    if delivery.may_hand_back { <HandBackButton delivery={delivery}/> }
    if delivery.may_correct and delivery.confirmation is some(confirmation) {
      <CorrectButton delivery={delivery} report={confirmation.report}/>
    }
  </article>
}

// A village can have several deliveries from one harvest, but no two with the same portion.
fn source(delivery: Delivery) -> Text {
  harvest: Text = "harvest {delivery.harvest_number}"
  if delivery.round == 0 { return harvest }
  "{harvest}, passed on with portion {delivery.portions[0].number}"
}

table tone(status: Status) -> Literal {
  :awaited             => "awaited"
  :arrived             => "success"
  :different or :short => "warning"
  :missing             => "danger"
  :handed_back         => "warning"
}

fn status_text(delivery: Delivery) -> Text {
  match delivery.status {
    :awaited => "Not confirmed"
    :arrived => "Arrived"
    :different => "Not as sent"
    :short => "{words.kg(delivery.kg - (delivery.confirmation?.kg else 0))} short"
    :missing => "Never arrived"
    :handed_back => "Handed back"
  }
}

view PortionLine(portion: Portion, line: Line?, is_lost: Bool) {
  <li>
    <span class="cut">
      <PortionName portion={portion}/>
      if is_lost { <span class="badge">"Turn given back"</span> }
    </span>
    <Weights sent={portion.weight} arrived={line?.arrived}/>
  </li>
}

view Weights(sent: Kg, arrived: Kg?) {
  <span class="number">
    if arrived is some(kg) and kg != sent { <del>{words.kg(sent)}</del> " " }
    {words.kg(arrived else sent)}
  </span>
}

view Signature(note: Str, signed: Str, at: Moment) {
  <div class="signature">
    if not note.is_blank() { <p>"“{note}”"</p> }
    <small class="muted">"{signed} on {words.moment(at)}"</small>
  </div>
}

view CallLink(contact: Contact) {
  <a href={dialing(contact.phone)}>"Call {contact.name} on {contact.phone}"</a>
}

fn dialing(phone: Str) -> Href {
  has_plus = phone.bytes.first_where(c => c.is_digit() or c == '+') == '+'

  // In +264 (0)81, the 0 is for callers who leave out the country's code.
  has_country = has_plus or digits_in(phone).starts_with("00")
  digits = if has_country { digits_in(phone.replace("(0)", "")) } else { digits_in(phone) }

  // A plus that's put in a link's hole gets escaped, and some phones won't dial that.
  if has_plus { "tel:+{digits}" } else { "tel:{digits}" }
}

fn digits_in(phone: Str) -> Text { phone.bytes.filter(c => c.is_digit()).utf8_lossy() }

view ConfirmButtons(delivery: Delivery) {
  live as_sent = Report {
    lines: delivery.portions.map(it => Line { number: it.number, arrived: it.weight }),
  }

  var is_reporting = false

  <div class="row buttons">
    <button
      class="primary"
      aria-label="It all arrived from {source(delivery)}"
      on.click={
        await Server.deliveries.confirm(
          delivery.harvest_number,
          delivery.village_id,
          @as_sent,
          round: delivery.round,
        )
        toasts.show("Thank you. The delivery is confirmed.", kind: :success)
      }
    >
      <Icon name={icons.check}/>"It all arrived"
    </button>
    <button aria-label="Not as sent from {source(delivery)}" on.click={@is_reporting = true}>
      "Not as sent"
    </button>
  </div>
  if @is_reporting {
    <DifferenceDialog delivery={delivery} as_sent={@as_sent} on.close={@is_reporting = false}/>
  }
}

view CorrectButton(delivery: Delivery, report: Report) {
  var is_correcting = false

  <div class="row buttons">
    <button
      class="small"
      aria-label="Change the weights from {source(delivery)}"
      on.click={@is_correcting = true}
    >
      "Change the weights"
    </button>
  </div>
  if @is_correcting {
    <CorrectionDialog delivery={delivery} saved={report} on.close={@is_correcting = false}/>
  }
}

view HandBackButton(delivery: Delivery) {
  var is_asking = false

  <div class="row buttons">
    <button
      class="small"
      aria-label="Hand back {delivery.village}'s delivery from {source(delivery)}"
      on.click={@is_asking = true}
    >
      <Icon name={icons.undo_2}/>"Hand back"
    </button>
  </div>
  if @is_asking {
    <HandBackDialog delivery={delivery} on.close={@is_asking = false}/>
  }
}

view HandBackDialog(delivery: Delivery, on.close) {
  <Dialog aria-label="Hand back this delivery?" on.close={on.close()}>
    <form
      on.submit={
        await Server.deliveries.hand_back(
          delivery.harvest_number,
          delivery.village_id,
          form,
          round: delivery.round,
        )
        toasts.show("Handed back. A ranger can now pass it on.", kind: :success)
      }
    >
      <h2>"Hand back this delivery?"</h2>
      <p class="alert warning">
        "{delivery.village} gives up {words.portions(delivery.portions.size)}, "
        "{words.kg(delivery.kg)} in all, from harvest {delivery.harvest_number}. "
        "This can't be undone."
        if delivery.portions.any(it => it.is_prized) { " A prized cut still uses its turn." }
      </p>
      <ReasonField/>
      <DialogButtons accept="Hand it back" on.cancel={on.close()}/>
    </form>
  </Dialog>
}
