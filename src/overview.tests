import calls { Seen }
import server/scenarios
import ./conservancy { Cast, liver, report, ribs, set_up }
import ./main { play }
import ./villages { Details }
import ./deliveries

// The figures that this leaves were worked out by hand.
//
//   Village   Households   Harvest 1           Harvest 2   In all   Each
//   East      10           4, confirmed        24          28       2.80
//   West      20           32, but 22 came                 22       1.10
//   North     40           60                              60       1.50
pub fn after_two_harvests() -> Cast {
  cast = set_up()
  _ = cast.offer([liver(4), liver(2), ribs(60), ribs(30)])
  cast.ann.send(Server.deliveries.confirm(1, 1, report([(1, 4)])))
  cast.bo.send(Server.deliveries.confirm(1, 2, report([(2, 2), (4, 20)], "Some had spoiled.")))
  _ = cast.offer([ribs(24)])
  cast
}

fn overview(cast: Cast, season: Int? = none) -> Overview {
  cast.bo.send(Server.overview.of_season(season)) else panic("a season has started")
}

test "a season that has ended keeps its figures when the villages change" with scenarios {
  play(() => {
    cast = after_two_harvests()
    at_end = overview(cast)
    expect at_end.spread == Spread { least: 1.10, average: 1.57, most: 2.80, evenness: 39 }
    cast.chair.send(Server.seasons.start(Seen.of(1), "Dry season"))
    cast.change_village(1, east => { east.households = 99 })
    cast.change_village(3, north => { north.is_paused = true })
    _ = cast.chair.send(Server.villages.add(Details { name: "South", households: 5 }))
    _ = cast.offer([ribs(50)])

    later = overview(cast, 1)
    expect (later.shares, later.spread, later.steps) == (at_end.shares, at_end.spread, at_end.steps)
    expect later.rotation.is_empty()
    expect overview(cast).shares.sum(it => it.kg) == 50
  })
}

test "a paused village keeps its figures, but is left out of the spread and the line"
    with scenarios {
  play(() => {
    cast = after_two_harvests()
    cast.change_village(2, west => { west.is_paused = true })
    now = overview(cast)
    expect now.shares.map(it => (it.id, it.kg.units)) == [(2, 220), (3, 600), (1, 280)]
    expect now.spread == Spread { least: 1.50, average: 1.76, most: 2.80, evenness: 53 }
    expect now.rotation.map(it => it.village) == ["North", "East"]
  })
}

test "a season that doesn't exist is refused" with scenarios {
  play(() => {
    expect set_up().bo.send(Server.overview.of_season(each(0, 2))) fails e
      and e.message == "There's no such season."
  })
}

test "evenness is 100 only if the villages are level" {
  standing = Standing { village_id: 1, households: 10, kg: 1_000 }
  expect evenness(standing, Standing { ..standing, households: 30, kg: 3_000 }) == 100
  expect evenness(standing, Standing { ..standing, kg: 1_000.1 }) == 99
  expect evenness(Standing { ..standing, kg: 0 }, Standing { ..standing, kg: 0 }) is none
}
