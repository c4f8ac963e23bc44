// The first screen, which shows how evenly a season has gone.
import icons { Icon }
import extra/data_table
import ../../share/measures { KgPerHousehold }
import ../../src/account { MyVillage }
import ../../src/overview { Overview, Share, Spread }
import ../../src/report
import ../../src/rotation { Place }
import ../../src/seasons { ListedSeason }
import ./layout { Shell }
import ./season_header { SeasonHeader }
import ./share_bars { ShareBars }
import ./spread_chart { SpreadChart }
import ./words

// With no `season` in the address, this shows the current one.
view SeasonScreen(season: Int? = none) at "/" in Shell {
  live me = await Server.account.me()
  live all = await Server.seasons.list()
  live found = await Server.overview.of_season(season)

  <SeasonHeader shown={@found?.season} all={@all} may_start={@me.is_committee}/>
  if @me.village is some(village) and village.awaited > 0 { <Reminder village={village}/> }
  if @found is some(shown) and shown.spread is some(spread) {
    <Figures shown={shown} spread={spread}/>
    <Charts shown={shown} average={spread.average}/>
    <section>
      <header>
        <h2>"Village by village"</h2>
        <DownloadButton season={shown.season}/>
      </header>
      <ShareTable shares={shown.shares}/>
    </section>
  } else if @found?.season.ended_at is not none {
    <p class="empty">"Nothing was shared in this season."</p>
  } else if @me.is_committee {
    <FirstSteps/>
  } else {
    <p class="empty">
      "There's nothing to show until the committee has added the villages and started a season."
    </p>
  }
}

view Reminder(village: MyVillage) {
  <div class="alert primary row reminder">
    <p>
      "{village.name} has {village.awaited.with_noun("delivery", "deliveries")} for you to confirm."
    </p>
    <a class="button primary end" href="/villages/{village.id}">"Say what arrived"</a>
  </div>
}

view FirstSteps() {
  <div class="card stack first-steps">
    <h2>"Set up your conservancy"</h2>
    <ol>
      <li>
        <a href="/people">"Invite people"</a>
        ", or let in those who have joined, and say who the rangers are."
      </li>
      <li>
        <a href="/villages">"Add the villages"</a>
        ", each with its households and its representative."
      </li>
      <li>"Start a season. Rangers can then enter harvests, and the shares show here."</li>
    </ol>
  </div>
}

view Figures(shown: Overview, spread: Spread) {
  live awaited = shown.shares.sum(share => share.awaited_kg)
  live households = shown.shares.filter(share => share.is_compared).sum(share => share.households)

  <dl class="stats">
    <div>
      <dt>"Meat shared"</dt>
      <dd>{words.kg(shown.shares.sum(share => share.kg))}</dd>
      <dd>
        if @awaited == 0 { "Nothing to confirm" } else { "{words.kg(@awaited)} not confirmed" }
      </dd>
    </div>
    if shown.waiting_kg > 0 {
      <div>
        <dt>"Waiting"</dt><dd>{words.kg(shown.waiting_kg)}</dd><dd>"To be passed on"</dd>
      </div>
    }
    if shown.written_off_kg > 0 {
      <div>
        <dt>"Written off"</dt><dd>{words.kg(shown.written_off_kg)}</dd><dd>"For no village"</dd>
      </div>
    }
    <div>
      <dt>"Even share"</dt>
      <dd>{words.share(spread.average)}</dd>
      <dd>"Each, for {words.households(@households)}"</dd>
    </div>
    if spread.evenness is some(percent) {
      <div>
        <dt>"How even"</dt>
        <dd>"{percent}%"</dd>
        <dd>"Least {spread.least}, most {words.share(spread.most)}"</dd>
      </div>
    }
    if shown.rotation.first() is some(place) {
      <div>
        <dt>"Next prized cut"</dt><dd class="name">{place.village}</dd><dd>"First in line"</dd>
      </div>
    }
  </dl>
}

view Charts(shown: Overview, average: KgPerHousehold) {
  live compared = shown.shares.filter(share => share.is_compared)

  <div class="columns" class.with-aside={not shown.rotation.is_empty()}>
    <section>
      <hgroup>
        <h2>"Kilograms per household"</h2>
        if shown.season.ended_at is none {
          <p>
            "Each ordinary portion goes to the village with the least, "
            "counting any prized cuts from the same harvest."
            if @compared.any(share => share.is_paused) { " A paused village is offered nothing." }
          </p>
        }
      </hgroup>
      <ShareBars shares={@compared} average={average}/>
    </section>
    if not shown.rotation.is_empty() {
      <Rotation places={shown.rotation} paused={shown.paused_in_line}/>
    }
  </div>
  if shown.steps.size > 1 {
    <section>
      <hgroup>
        <h2>"Harvest by harvest"</h2>
        <p>"The narrower the band, the more evenly the meat has been shared."</p>
      </hgroup>
      <SpreadChart steps={shown.steps}/>
    </section>
  }
}

view Rotation(places: [Place], paused: [Place]) {
  <section>
    <hgroup>
      <h2>"The line for prized cuts"</h2>
      <p>"Villages that were never offered one go first, then those with the fewest turns."</p>
    </hgroup>
    <ol class="list rotation">
      for i, place in places key place.village_id {
        <li>
          <span class="place">
            if i == 0 { <Icon name={icons.star} aria-label="Next"/> } else { "{i + 1}" }
          </span>
          <PlaceDetails place={place}/>
        </li>
      }
      for place in paused {
        <li>
          <span class="place"><Icon name={icons.pause}/></span>
          <PlaceDetails place={place} is_paused={true}/>
        </li>
      }
    </ol>
  </section>
}

view PlaceDetails(place: Place, is_paused: Bool = false) {
  <div>
    {place.village}
    if is_paused { " " <span class="badge">"Paused"</span> }
    if place.lost > 0 {
      " "
      <span class="badge danger">"{place.lost.with_noun("cut", "cuts")} lost"</span>
    }
    <small>
      if place.last is some(last) {
        "Last: {last.cut}, {words.date(last.date)}"
      } else {
        "None yet"
      }
    </small>
  </div>
  if place.owed > 0 {
    <span class="badge warning">"Owed {place.owed.with_noun("turn", "turns")}"</span>
  }
}

view DownloadButton(season: ListedSeason) {
  <button
    class="small"
    on.click={
      text = await Server.report.spreadsheet(season.number)
      Files.download(Files.from_bytes("{season.name}.csv", "text/csv", text))
    }
  >
    <Icon name={icons.download}/>"Download"
  </button>
}

view ShareTable(shares: List<Share>) {
  live columns = [
    data_table.column("name", "Village"),
    data_table.column("households", "Households", numeric: true),
    data_table.column("kg", "Meat", numeric: true),
    data_table.column("awaited_kg", "Not confirmed", numeric: true),
    data_table.column("per_household", "Per household", numeric: true),
    data_table.column("prized_cuts", "Prized cuts", numeric: true),
  ]
  live table =
    data_table.table(shares, share => "{share.id}", @columns, default_sort: "name", is_paged: false)

  <data_table.Table table={@table} label="Village by village" class="shares">
    view cell(share, field) {
      match field {
        "name" => {
          <a class="row-link" href="/villages/{share.id}">{share.name}</a>
          if share.is_paused { " " <span class="badge">"Paused"</span> }
        }
        "kg" => "{words.kg(share.kg)}"
        "awaited_kg" => "{words.kg(share.awaited_kg)}"
        "per_household" => "{words.share(share.per_household)}"
        else => "{@table.cell_text(share, field)}"
      }
    }
  </data_table.Table>
}
