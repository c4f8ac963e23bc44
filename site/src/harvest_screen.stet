// One harvest that has been offered. Printed, it's the list that the truck is loaded by.
import icons { Icon }
import ../../share/titles
import ../../src/harvests { ShownMove }
import ../../src/sharing { Portion }
import ./delivery_card { DeliveryCard }
import ./layout { Shell }
import ./offer_table { OfferTable, PortionList }
import ./words

view HarvestScreen(number: Int) at "/harvests/{number}" in Shell {
  live harvest = await Server.harvests.one(number)
  live details = @harvest.details
  live not_handed_back = @harvest.deliveries.filter(it => it.status is not :handed_back)
  live has_moved = not @harvest.moves.is_empty()

  <title>"Harvest {number}"</title>
  <header>
    <hgroup>
      <h1>{titles.harvest(number, @details.animals)}</h1>
      <p>
        "{words.date(@details.date)} · Permit {@details.permit} · "
        "Offered by {@harvest.ranger} on {words.moment(@harvest.offered_at)}"
      </p>
    </hgroup>
    <button class="print" on.click={Window.print()}><Icon name={icons.printer}/>"Print"</button>
  </header>
  if @has_moved { <h2>"Where it goes now"</h2> }
  <div class="cards">
    for delivery in @not_handed_back key (delivery.village_id, delivery.round) {
      <DeliveryCard delivery={delivery}>
        <h2><a href="/villages/{delivery.village_id}">{delivery.village}</a></h2>
      </DeliveryCard>
    }
    <WithNoVillage
      title="Waiting"
      hint="No village yet. Don't deliver these."
      portions={@harvest.waiting}
    />
    <WithNoVillage title="Written off" hint="Don't deliver these." portions={@harvest.written_off}/>
  </div>
  <section>
    <h2>
      if @has_moved { "How it was first decided" } else { "How it was decided" }
    </h2>
    <OfferTable offers={@harvest.offers} is_past={@has_moved}/>
  </section>
  for move in @harvest.moves { <MoveSection move={move}/> }
}

view WithNoVillage(title: Str, hint: Str, portions: [Portion]) {
  if portions.is_empty() { return }
  <article class="card stack no-village">
    <hgroup><h2>{title}</h2><p>{hint}</p></hgroup>
    <PortionList portions={portions}/>
  </article>
}

view MoveSection(move: ShownMove) {
  live signed = "By {move.author} on {words.date_and_time(move.at)}"

  <section class="move">
    match move.kind {
      :handed_back(village, portions, reason) => {
        <hgroup><h2>"Handed back from {village}"</h2><p>"{@signed}: “{reason}”"</p></hgroup>
        <PortionList portions={portions}/>
      }
      :passed_on(offers, left_out) => {
        <hgroup><h2>"Passed on"</h2><p>{@signed}</p></hgroup>
        <p class="left-out">{words.left_out(left_out)}</p>
        <OfferTable offers={offers} is_past={true}/>
      }
      :written_off(portions, reason) => {
        <hgroup><h2>"Written off"</h2><p>"{@signed}: “{reason}”"</p></hgroup>
        <PortionList portions={portions}/>
      }
    }
  </section>
}
