import calls { Edit }
import test_tabs { css, role, wait }
import server/scenarios { TestClient }
import ./conservancy { Cast, east, liver, report, set_up }
import ./main { play }
import ./profile { Profile }
import ./deliveries

pub fn record_size(reader: TestClient) -> Int { reader.send(Server.record.list()).total }

// Gives each line with its author, oldest first. `after` is how many to skip.
pub fn record_lines(reader: TestClient, after: Int = 0) -> List<Text> {
  found = reader.send(Server.record.list())
  found.rows[..found.total - after].reversed().map(it => "{it.author}: {it.text}")
}

// This leaves Ann's name as it was, and adds twice as many lines.
fn rename_and_back(ann: TestClient, times: Int) {
  (own, other) = (Profile { name: "Ann", phone: none }, Profile { name: "Zoë", phone: none })
  for _ in 0..times {
    _ = ann.send(Server.profile.update(Edit.of(own, other)))
    _ = ann.send(Server.profile.update(Edit.of(other, own)))
  }
}

test "one member can't make the record too large for the others to open" with scenarios {
  play(() => {
    cast = set_up()
    rename_and_back(cast.ann, 100)
    expect cast.bo.post_call(Server.record.list()).body.size < 5_000
  })
}

test "a line that's buried can be found by its page, its words or its author"
    with scenarios, test_tabs {
  play(() => {
    cast = set_up()
    rename_and_back(cast.ann, 13)
    tab = cast.bo.open_tab("/record")
    lines = css("tbody td:first-child")
    (newest, oldest) = ("Changed their name from Zoë to Ann.", "Invited Nora to be a member.")
    expect tab.count(lines) == 25 and tab.texts(lines)[0] == newest
    tab.click("Next page")
    expect tab.count(lines) == 9 and tab.texts(lines)[8] == oldest

    tab.type("Search", "east COMMITTEE")
    wait(1s)
    expect tab.texts(lines) == ["Added East, with 10 households. Appointed Ann to represent East."]
    tab.type("Search", "")
    wait(1s)
    tab.click("When")
    expect tab.texts(lines)[0] == oldest
    tab.click("By")
    expect tab.texts(lines)[0] == "Changed their name from Ann to Zoë."

    tab.click("Filter by By")
    tab.click(role(:checkbox, "Committee"))
    expect tab.texts(css("tbody td:nth-child(2)")) == List.filled(8, Text("Committee"))
  })
}

test "a search of the record has up to 4,000 bytes, with its filter and order" with scenarios {
  play(() => {
    (bo, longest) = (set_up().bo, "east ".repeat(800))
    expect bo.send(Server.record.list(Query { search: longest })).total == 1
    for query in [
      Query { search: longest + "e" },
      Query { search: "e", filter: longest },
      Query { search: "e", sort: longest },
    ] {
      expect bo.send(Server.record.list(query)) fails e and e.message == "That search is too long."
    }
  })
}

// These are all that someone who isn't a ranger or on the committee can save again and again.
fn repeat_changes(ann: TestClient, times: Int) {
  rename_and_back(ann, times)
  (whole, short) = (report([(2, 2)]), report([(2, 1)], "Short."))
  for _ in 0..times {
    _ = ann.send(Server.deliveries.correct(1, east, Edit.of(whole, short)))
    _ = ann.send(Server.deliveries.correct(1, east, Edit.of(short, whole)))
  }
}

fn reply_sizes(cast: Cast) -> List<Int> {
  queries: List<(Text, Text)> = [
    ("account/me", "\{}"),
    ("deliveries/to_village", `{"village_id":2}`),
    ("harvests/list", "\{}"),
    ("harvests/one", `{"number":1}`),
    ("overview/of_season", "\{}"),
    ("record/authors", "\{}"),
    ("record/list", "\{}"),
    ("report/spreadsheet", `{"season":1}`),
    ("seasons/list", "\{}"),
    ("villages/list", "\{}"),
  ]

  queries.map(((name, body)) => {
    reply = cast.bo.post("/_calls/{name}", body)
    expect reply.status() == 200
    Int(reply.body.size)
  })
}

test "nothing that a member can repeat makes the other members' screens keep growing"
    with scenarios {
  play(() => {
    cast = set_up()
    cast.confirm(cast.offer([liver(2), liver(2)]), east, report([(2, 2)]))
    repeat_changes(cast.ann, 30)
    before = reply_sizes(cast)
    repeat_changes(cast.ann, 30)

    // A time may be written with a few more digits, but a line of the record takes over 100 bytes.
    for i, size in reply_sizes(cast) { expect size < before[i] + 100 }
  })
}
