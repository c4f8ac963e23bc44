import tasks
import test_tabs { css }
import server/scenarios { move_clock }
import ../share/measures { Households }
import ./account { signed_in }
import ./conservancy { Cast, east, liver, north, ribs, set_up }
import ./harvests
import ./main { play }
import ./overview
import ./people { invited }
import ./report

test "starting a season ends the one before it" with scenarios, test_tabs {
  play(() => {
    tab = signed_in("admin").open_tab("/")
    tab.click("Start a season")
    tab.click("Start season")
    expect tab.texts(css("hgroup > *")) == ["2027 season", "Since 1 Mar 2027"]

    move_clock(38h)  // That's just after 1 a.m. on 3 March in Namibia, and still the 2nd in UTC.
    tab.click("Start a season")
    tab.click("Start season")
    expect tab.is_visible("There's already a season with that name.")
    tab.type("Name", "Dry season")
    tab.click("Start season")
    expect tab.texts(css("hgroup > *")) == ["Dry season", "Since 3 Mar 2027"]

    tab.click("Seasons")
    tab.click("2027 season")
    expect tab.texts(css("hgroup > *")) == ["2027 season", "1 Mar 2027 to 3 Mar 2027"]
  })
}

test "a harvest stays with its own season, and the record says which season ended" with scenarios {
  play(() => {
    cast = set_up()
    _ = cast.offer([ribs(9)])
    cast.start_dry_season()
    _ = cast.offer([liver(2)])
    expect cast.bo.send(Server.record.list()).rows[0].text
      == "Ended Wet season. Started Dry season."
    expect cast.bo.send(Server.harvests.list()).map(it => it.season) == ["Dry season", "Wet season"]
    expect cast.bo.send(Server.report.spreadsheet(1)).lines()[1..]
      == ["1,2027-03-01,Oryx,P-17,West,1,Ribs,No,9.0,,,,Awaited,"]
    expect cast.bo.send(Server.report.spreadsheet(2)).lines()[1..]
      == ["2,2027-03-01,Oryx,P-17,North,1,Liver,Yes,2.0,,,,Awaited,"]
  })
}

test "an ended season's spreadsheet has the names that its villages ended with" with scenarios {
  play(() => {
    cast = set_up()
    _ = cast.offer([liver(2), liver(1)])
    cast.start_dry_season()
    cast.change_village(north, it => { it.name = "Far North" })
    cast.change_village(east, it => { it.name = "North" })
    expect cast.bo.send(Server.report.spreadsheet(1)).lines()[1..] == [
      "1,2027-03-01,Oryx,P-17,North,1,Liver,Yes,2.0,,,,Awaited,",
      "1,2027-03-01,Oryx,P-17,East,2,Liver,Yes,1.0,,,,Awaited,",
    ]
  })
}

type VillageId = Int where 1 <= it <= 3

type Later =
  | rename(VillageId)
  | recount(VillageId, Households)
  | dismiss(VillageId)
  | pause_or_resume_north
  | add_village
  | offer
  | start_season

fn make_change(cast: Cast, change: Later, unused_name: Name) {
  match change {
    :rename(id) => cast.change_village(id, it => { it.name = copy unused_name })
    :recount(id, households) => cast.change_village(id, it => { it.households = households })
    :dismiss(id) => cast.change_village(id, it => { it.representative_id = none })
    :pause_or_resume_north => cast.change_village(north, it => { it.is_paused = not it.is_paused })
    :add_village => _ = cast.add_village(unused_name)
    :offer => _ = cast.offer([liver(1), ribs(9)])
    :start_season => {
      current = cast.chair.send(Server.seasons.list()).size
      cast.chair.send(Server.seasons.start(Seen.of(current), unused_name))
    }
  }
}

// These are the replies about the first season, to someone who has no delivery to confirm.
fn first_season(cast: Cast) -> List<Text> {
  [
    cast.ranger.post_call(Server.overview.of_season(1)).body,
    cast.ranger.post_call(Server.harvests.one(1)).body,
    cast.ranger.post_call(Server.report.spreadsheet(1)).body,
  ]
}

test "nothing that the committee or a ranger does later changes how an ended season reads" (
  changes: List<Later>,
) with scenarios {
  set_time_limit(2m)
  play(() => {
    cast = set_up()
    _ = cast.offer([liver(2), liver(1), ribs(30)])
    cast.start_dry_season()
    at_end = first_season(cast)
    for i, change in changes {
      make_change(cast, change, Name.of("Name {i}") else panic("it's short"))
    }

    expect first_season(cast) == at_end
  })
}

test "if two of the committee start a season at once, only one starts" with scenarios {
  simulate(only: [], () => play(() => {
    both = [signed_in("admin"), invited("Ann", :committee).0]
    replies = tasks.map_index(
      2,
      i => both[i].post_call(Server.seasons.start(Seen.of(0), if i == 0 { "Wet" } else { "Dry" })),
    )
    expect replies.count(it => it.contains("Someone else has just started a new season.")) == 1
    expect both[0].send(Server.seasons.list()).size == 1
  }))
}
