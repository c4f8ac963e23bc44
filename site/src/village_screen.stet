// One village's deliveries. This is where its representative confirms them.
import ../../share/titles
import ../../src/deliveries
import ../../src/overview { Overview }
import ../../src/shown_deliveries { Delivery }
import ../../src/villages { ListedVillage }
import ./delivery_card { DeliveryCard }
import ./layout { Shell }
import ./words

view VillageScreen(id: Int) at "/villages/{id}" in Shell {
  live village = await Server.villages.one(id)
  live all = await Server.deliveries.to_village(id)
  live season = await Server.overview.of_season(none)

  <title>{@village.details.name}</title>
  <header>
    <hgroup>
      <h1>
        {@village.details.name}
        if @village.details.is_paused { " " <span class="badge">"Paused"</span> }
      </h1>
      <p>{summary(@village)}</p>
    </hgroup>
  </header>
  if @all.is_empty() {
    <p class="empty">"No meat has been offered to this village yet this season."</p>
  }
  <Deliveries title="To be confirmed" listed={@all.filter(it => it.status is :awaited)}/>
  if @season is some(current) { <VillageFigures id={id} current={current}/> }
  <Deliveries
    title="Confirmed this season"
    listed={@all.filter(it => it.confirmation is not none)}
  />
  <Deliveries
    title="Handed back this season"
    listed={@all.filter(it => it.status is :handed_back)}
  />
}

fn summary(village: ListedVillage) -> Text {
  households = words.households(village.details.households)
  name = village.representative else return "{households} · No representative yet"
  "{households} · Represented by {name}"
}

view VillageFigures(id: Int, current: Overview) {
  share = current.shares.first_where(it => it.id == id) else return

  <section>
    <h2>{current.season.name}</h2>
    <dl class="stats">
      <div><dt>"Meat this season"</dt><dd>{words.kg(share.kg)}</dd></div>
      <div>
        <dt>"Per household"</dt>
        <dd>{words.share(share.per_household)}</dd>
        if current.spread is some(spread) {
          <dd>"An even share is {words.share(spread.average)}"</dd>
        }
      </div>
      <div>
        <dt>"Prized cuts"</dt>
        <dd>"{share.prized_cuts}"</dd>
        if current.rotation.find_where(it => it.village_id == id) is some(ahead) {
          <dd>"Number {ahead + 1} in the line"</dd>
        }
      </div>
    </dl>
  </section>
}

view Deliveries(title: Str, listed: [Delivery]) {
  if listed.is_empty() { return }
  <section>
    <h2>{title}</h2>
    <div class="cards">
      for delivery in listed key (delivery.harvest_number, delivery.round) {
        <DeliveryCard delivery={delivery}>
          <h3>
            <a href="/harvests/{delivery.harvest_number}">
              {titles.harvest(delivery.harvest_number, delivery.animals)}
            </a>
          </h3>
          <p>{words.date(delivery.date)}</p>
        </DeliveryCard>
      }
    </div>
  </section>
}
