// How the screens fit a phone and a desk, with a season of a realistic size.
import test_tabs { css }
import server/scenarios
import ./main { play }
import ./whole_season { enter_hunt, play_season }

test "the headings of what each village gets can be read whole" with scenarios, test_tabs {
  play(() => {
    ranger = play_season().ranger
    tab = ranger.open_tab("/harvests/drafts/{enter_hunt(ranger, 5, "2 oryx", 2)}")
    for width in [1280, 390] {
      tab.resize(width, 800)
      expect tab.texts(css(".outcomes th")) == ["Village", "Gets (kg)", "Per household"]
      expect not tab.overflows_horizontally(css(".outcomes, .outcomes th, .outcomes th *"))
    }
  })
}
