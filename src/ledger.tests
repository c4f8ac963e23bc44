// The proofs start from a Ledger, so this checks the step before them. It plays generated seasons
// through the server, and compares each offer and total with a model that keeps a plain queue.
import calls { Seen }
import server/scenarios
import ../share/measures { ArrivedWeight, Weight }
import ./conservancy { Cast, liver, report, ribs, set_up }
import ./deliveries
import ./main { play }
import ./overview
import ./harvests
import ./seasons
import ./state { Name }

type Place = Int where 0 <= it <= 2          // This is a village's id, less one.
type FewHouseholds = Int where 1 <= it <= 5  // Small numbers make ties likely.

type Step =
  | offer(prized: Weight?, first: Weight, second: Weight)
  | lose_a_delivery(is_east: Bool)
  | recount(Place, FewHouseholds)
  | pause_or_resume_north
  | start_season

data Model {
  households: List<Int> = [10, 20, 40],
  tenths: List<Int> = [0, 0, 0],
  queue: List<Place> = [0, 1, 2],
  is_north_paused: Bool = false,
  season: Int = 1,
  season_of_harvest: List<Int> = [],
}

fn Model.shares(self, place: Int) -> Bool { place != 2 or not @is_north_paused }

fn Model.give_prized(edit self, weight: Weight) -> Int {
  place = @queue.remove(@queue.find_where(it => @shares(it)) else panic("two always share"))
  @queue.push(place)
  @tenths[place] += weight.units
  place
}

// 120 is a multiple of every count of households here, so the division is exact.
fn Model.give(edit self, weight: Weight) -> Int {
  places = [0, 1, 2].filter(it => @shares(it))
  place = places.sorted_by(it => (@tenths[it] * 120 / @households[it], -@households[it]))[0]
  @tenths[place] += weight.units
  place
}

fn Model.offer(edit self, cast: Cast, prized: Weight?, first: Weight, second: Weight) {
  var portions = [ribs(first), ribs(second)].list(), places = List<Int>()
  if prized is some(weight) {
    portions.push(liver(weight))
    places.push(@give_prized(weight))
  }

  places.push(@give(max(first, second)))
  places.push(@give(min(first, second)))
  @season_of_harvest.push(@season)
  harvest = cast.ann.send(Server.harvests.one(cast.offer(portions)))
  expect harvest.offers.map(it => it.village)
    == places.map(it => Text(["East", "West", "North"][it]))
}

// The oldest delivery that's awaited is lost, and it may be from an earlier season.
fn Model.lose_a_delivery(edit self, cast: Cast, is_east: Bool) {
  (place, representative) = if is_east { (0, copy cast.ann) } else { (1, copy cast.bo) }
  listed = representative.send(Server.deliveries.to_village(place + 1))
  lost = listed.last_where(it => it.may_confirm) else return
  nothing: ArrivedWeight = 0
  none_came = report(lost.portions.map(it => (it.number, nothing)), "It never came.")
  representative.send(Server.deliveries.confirm(lost.harvest_number, place + 1, none_came))
  if @season_of_harvest[lost.harvest_number - 1] == @season { @tenths[place] -= lost.kg.units }
}

fn Model.follow(edit self, cast: Cast, step: Step) {
  match step {
    :offer(prized, first, second) => @offer(cast, prized, first, second)
    :lose_a_delivery(is_east) => @lose_a_delivery(cast, is_east)
    :recount(place, households) => {
      cast.change_village(place + 1, village => { village.households = households })
      @households[place] = households
    }
    :pause_or_resume_north => {
      cast.change_village(3, north => { north.is_paused = not north.is_paused })
      @is_north_paused = not @is_north_paused
    }
    :start_season => {
      cast.chair.send(
        Server.seasons.start(Seen.of(@season), Name.of("After {@season}") else panic("it's short"))
      )
      @season += 1
      @tenths = [0, 0, 0]
    }
  }
}

test "the server shares any run of seasons as a plain model does" (steps: List<Step>)
    with scenarios {
  set_time_limit(5m)
  play(() => {
    cast = set_up()
    var model = Model {}
    for step in steps {
      model.follow(cast, step)
      season = cast.bo.send(Server.overview.of_season(none)) else panic("one has started")
      expect season.shares.sorted_by(it => it.id).map(it => it.kg.units) == model.tenths
      expect season.rotation.map(it => it.village_id - 1)
        == model.queue.filter(it => model.shares(it))
    }
  })
}
