// One harvest that has been offered. Printed, it's the list that the truck is loaded by.
import icons { Icon }
import ../../src/harvests
import ./delivery_card { DeliveryCard }
import ./layout { Shell }
import ./offer_table { OfferTable }
import ./words

view HarvestScreen(number: Int) at "/harvests/{number}" in Shell {
  live harvest = await Server.harvests.one(number)
  live details = @harvest.details

  <title>"Harvest {number}"</title>
  <header>
    <hgroup>
      <h1>"Harvest {number}: {@details.animals}"</h1>
      <p>
        "{words.date(@details.date)} · Permit {@details.permit} · "
        "Offered by {@harvest.ranger} on {words.moment(@harvest.offered_at)}"
      </p>
    </hgroup>
    <button class="print" on.click={Window.print()}><Icon name={icons.printer}/>"Print"</button>
  </header>
  <div class="cards">
    for delivery in @harvest.deliveries key (delivery.village_id, delivery.round) {
      <DeliveryCard delivery={delivery}>
        <h2><a href="/villages/{delivery.village_id}">{delivery.village}</a></h2>
      </DeliveryCard>
    }
  </div>
  <section>
    <h2>"How it was decided"</h2>
    <OfferTable offers={@harvest.offers}/>
  </section>
}
