// A season's name and dates, the menu of other seasons, and the committee's way to start a new one.
import calls
import icons { Icon }
import router
import widgets/dialog { Dialog }
import widgets/menus { Menu, MenuLink }
import ../../share/namibia
import ../../src/seasons { ListedSeason }
import ./layout { DialogButtons, Field }
import ./words

pub view SeasonHeader(shown: ListedSeason?, all: [ListedSeason], may_start: Bool) {
  var is_starting = false

  <title>{shown?.name else "Meat Shares"}</title>
  <header>
    <hgroup>
      <h1>{shown?.name else "No season yet"}</h1>
      if shown is some(season) { <p>{dates(season)}</p> }
    </hgroup>
    <div class="row">
      if all.size > 1 { <SeasonMenu all={all}/> }
      if may_start {
        <button on.click={@is_starting = true}>"Start a season"</button>
      }
    </div>
  </header>
  if @is_starting {
    <NewSeasonDialog current={all.first()} on.close={@is_starting = false}/>
  }
}

fn dates(season: ListedSeason) -> Text {
  start = words.moment(season.started_at)
  if season.ended_at is some(end) { "{start} to {words.moment(end)}" } else { "Since {start}" }
}

view SeasonMenu(all: [ListedSeason]) {
  <Menu>
    view label() { "Seasons" <Icon name={icons.chevron_down}/> }
    for season in all {
      <MenuLink href="/?season={season.number}">{season.name}</MenuLink>
    }
  </Menu>
}

view NewSeasonDialog(current: ListedSeason?, on.close) {
  live decision = calls.deciding_on(current?.number else 0)
  var year = namibia.date(Clock.now()).year

  <Dialog aria-label="New season" on.close={on.close()}>
    <form
      on.submit={
        await Server.seasons.start(@decision.seen, form)
        router.push("/")
        on.close()
      }
    >
      <h2>"New season"</h2>
      if current is some(season) {
        <p class="alert warning">
          "This ends {season.name} for good. Every village starts again from 0 kg, "
          "and the line for prized cuts carries on."
        </p>
      }
      <Field label="Name" name="name" value="{@year} season" required autocomplete="off"/>
      <DialogButtons accept="Start season" on.cancel={on.close()}/>
    </form>
  </Dialog>
}
