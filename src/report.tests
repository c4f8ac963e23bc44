import test_tabs
import server/scenarios
import ./main { play }
import ./overview { after_two_harvests }

test "a member downloads a row for each portion of a season" with scenarios, test_tabs {
  play(() => {
    tab = after_two_harvests().ann.open_tab("/")
    tab.click("Download")
    file = copy tab.downloads()[0]
    expect file.name == "Wet season.csv"
    expect file.text().lines()[1..] == [
      "1,2027-03-01,Oryx,P-17,East,1,Liver,Yes,4.0,4.0,Ann,",
      "1,2027-03-01,Oryx,P-17,West,2,Liver,Yes,2.0,2.0,Bo,Some had spoiled.",
      "1,2027-03-01,Oryx,P-17,West,4,Ribs,No,30.0,20.0,Bo,Some had spoiled.",
      "1,2027-03-01,Oryx,P-17,North,3,Ribs,No,60.0,,,",
      "2,2027-03-01,Oryx,P-17,East,1,Ribs,No,24.0,,,",
    ]
  })
}
