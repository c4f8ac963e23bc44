import test_tabs
import server/scenarios
import ./conservancy { Cast, after_one_harvest, east, liver, north, set_up }
import ./drafts { NewPortions }
import ./main { play }
import ./overview { after_two_harvests }
import ./passing_on { hand_back_everywhere }
import ./waiting

test "a member downloads a row for each portion of a season" with scenarios, test_tabs {
  play(() => {
    tab = after_two_harvests().nora.open_tab("/")
    tab.click("Download")
    file = copy tab.downloads()[0]
    expect file.name == "Wet season.csv"
    expect file.text()
      .lines()[0]
      .ends_with(
        "Harvest,Date,Animals,Permit,Village,Portion,Cut,Prized,Kg offered,Kg arrived,Confirmed by,Note,Status,Handed back by"
      )
    expect file.text().lines()[1..] == [
      "1,2027-03-01,Oryx,P-17,North,1,Liver,Yes,4.0,4.0,Nora,,Confirmed,",
      "1,2027-03-01,Oryx,P-17,East,2,Liver,Yes,2.0,2.0,Ann,Some had spoiled.,Confirmed,",
      "1,2027-03-01,Oryx,P-17,East,4,Ribs,No,30.0,20.0,Ann,Some had spoiled.,Confirmed,",
      "1,2027-03-01,Oryx,P-17,West,3,Ribs,No,60.0,,,,Awaited,",
      "2,2027-03-01,Oryx,P-17,North,1,Ribs,No,24.0,,,,Awaited,",
    ]
  })
}

test "a cut or a note that looks like a date is marked as text" with scenarios {
  play(() => {
    cast = set_up()
    _ = cast.offer([NewPortions { ..liver(2), cut: "1/2" }])
    cast.confirm(1, north, conservancy.report([(1, 1)], "3-4"))
    expect cast.ann.send(Server.report.spreadsheet(1)).lines()[1]
      == `"1","2027-03-01","Oryx","P-17","North","1","'1/2","Yes","2.0","1.0","Nora","'3-4","Confirmed",""`
  })
}

// Gives the first season's rows, from the village on.
fn rows(cast: Cast) -> List<Text> {
  cast.bo.send(Server.report.spreadsheet(1))
    .lines()[1..]
    .map(line => Text(line.cut_text("P-17,").1 else line))
}

test "a portion has one row, with the village that has it now" with scenarios {
  play(() => {
    cast = after_one_harvest()
    cast.hand_back(1, north)
    expect rows(cast)[2..] == [
      ",1,Fillet,Yes,4.0,,,,Waiting,North",
      ",2,Ribs,No,10.0,,,,Waiting,North",
      ",3,Neck,No,6.0,,,,Waiting,North",
    ]
    _ = cast.pass_on(1)
    cast.confirm(1, east, conservancy.report([(4, 20)]))
    expect rows(cast) == [
      "East,4,Shoulder,No,20.0,20.0,Ann,,Confirmed,",
      "East,1,Fillet,Yes,4.0,,,,Awaited,North",
      "East,3,Neck,No,6.0,,,,Awaited,North",
      "West,5,Hindquarter,No,40.0,,,,Awaited,",
      "West,2,Ribs,No,10.0,,,,Awaited,North",
    ]
  })
}

test "a portion that's written off has no village, and says who handed it back" with scenarios {
  play(() => {
    cast = after_one_harvest()
    hand_back_everywhere(cast)
    cast.ranger.send(Server.waiting.write_off(1, [1, 3], "It spoiled"))
    expect rows(cast)[3..] == [
      `,1,Fillet,Yes,4.0,,,,Written off,"North, East, West"`,
      `,3,Neck,No,6.0,,,,Written off,"North, East, West"`,
    ]
  })
}
