import test_tabs
import server/scenarios
import ./conservancy { liver, set_up }
import ./drafts { NewPortions }
import ./main { play }
import ./overview { after_two_harvests }

test "a member downloads a row for each portion of a season" with scenarios, test_tabs {
  play(() => {
    tab = after_two_harvests().ann.open_tab("/")
    tab.click("Download")
    file = copy tab.downloads()[0]
    expect file.name == "Wet season.csv"
    expect file.text()
      .lines()[0]
      .ends_with(
        "Harvest,Date,Animals,Permit,Village,Portion,Cut,Prized,Kg offered,Kg arrived,Confirmed by,Note"
      )
    expect file.text().lines()[1..] == [
      "1,2027-03-01,Oryx,P-17,East,1,Liver,Yes,4.0,4.0,Ann,",
      "1,2027-03-01,Oryx,P-17,West,2,Liver,Yes,2.0,2.0,Bo,Some had spoiled.",
      "1,2027-03-01,Oryx,P-17,West,4,Ribs,No,30.0,20.0,Bo,Some had spoiled.",
      "1,2027-03-01,Oryx,P-17,North,3,Ribs,No,60.0,,,",
      "2,2027-03-01,Oryx,P-17,East,1,Ribs,No,24.0,,,",
    ]
  })
}

test "a cut or a note that looks like a date is marked as text" with scenarios {
  play(() => {
    cast = set_up()
    _ = cast.offer([NewPortions { ..liver(2), cut: "1/2" }])
    cast.ann.send(Server.deliveries.confirm(1, 1, conservancy.report([(1, 1)], "3-4")))
    expect cast.bo.send(Server.report.spreadsheet(1)).lines()[1]
      == `"1","2027-03-01","Oryx","P-17","East","1","'1/2","Yes","2.0","1.0","Ann","'3-4"`
  })
}
