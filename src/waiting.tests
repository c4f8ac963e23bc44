import calls { Seen }
import test_tabs { css }
import server/scenarios
import ./conservancy { ribs }
import ./flood { after_one_harvest, figures, hand_back, kilograms, line, north, representative }
import ./main { play }
import ./seasons
import ./deliveries

// ## Writing off

test "a ranger writes off any portions that wait, and they count for no village" with scenarios {
  play(() => {
    cast = after_one_harvest()
    hand_back(1, north)
    expect (figures(cast).waiting_kg, figures(cast).written_off_kg) == (20, 0)
    cast.ranger.send(Server.waiting.write_off(1, [3, 1, 3], "It spoiled"))
    expect (figures(cast).waiting_kg, figures(cast).written_off_kg) == (10, 10)
    expect kilograms(cast) == [0, 20, 40] and line(cast) == ["East", "West", "North"]
    entry = copy cast.bo.send(Server.record.list()).rows[0]
    expect (entry.author, entry.text)
      == ("Rudi", "Wrote off meat from harvest 1: portions 1, 3, of 10.0 kg (“It spoiled”).")
  })
}

test "nothing is written off unless all that was chosen is waiting" with scenarios {
  play(() => {
    cast = after_one_harvest()
    hand_back(1, north)
    cast.chair.send(Server.waiting.write_off(1, [1], "It spoiled"))
    for number in [1, 4, 9] {
      expect cast.ranger.send(Server.waiting.write_off(1, [2, number], "Lost")) fails e
        and e.message.starts_with("Portion {number} isn't waiting.")
    }

    expect cast.ranger.send(Server.waiting.write_off(1, [], "Lost")) fails e
      and e.message == "Choose at least one portion."
    expect representative(north).send(Server.waiting.write_off(1, [2], "Lost")) fails e
      and e.kind is :forbidden
    expect figures(cast).written_off_kg == 4
  })
}

test "a new season can't start while a portion waits, and says from which harvests" with scenarios {
  play(() => {
    cast = after_one_harvest()
    hand_back(1, north)
    hand_back(cast.offer([ribs(9)]), north)
    starting = Server.seasons.start(Seen.of(1), "Dry season")
    expect cast.chair.send(starting) fails e
      and e.message.starts_with("Meat from harvest 1 and harvest 2 is still waiting.")
    cast.ranger.send(Server.waiting.write_off(1, [1, 2, 3], "It spoiled"))
    expect cast.chair.send(starting) fails e
      and e.message.starts_with("Meat from harvest 2 is still waiting.")
    cast.ranger.send(Server.waiting.write_off(2, [1], "It spoiled"))
    cast.chair.send(starting)
    expect figures(cast).written_off_kg == 0 and figures(cast, 1).written_off_kg == 29
    expect cast.bo.send(Server.deliveries.to_village(north)).is_empty()
  })
}

// ## Through the page

test "the season shows what's waiting and written off, when there's any" with scenarios, test_tabs {
  play(() => {
    cast = after_one_harvest()
    hand_back(1, north)
    tab = cast.ann.open_tab("/")
    (shared, even) =
      ("Meat shared 60.0 kg 60.0 kg not confirmed", "Even share 1.50 kg Each, for 40 households")
    expect tab.texts(css(".stats > div"))[..3] == [shared, "Waiting 20.0 kg To be passed on", even]
    cast.ranger.send(Server.waiting.write_off(1, [1, 2, 3], "It spoiled"))
    tab.reload()
    expect tab.texts(css(".stats > div"))[..3]
      == [shared, "Written off 20.0 kg For no village", even]
  })
}
