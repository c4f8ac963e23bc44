import calls { Edit }
import server/scenarios { TestClient }
import ./conservancy { set_up }
import ./main { play }
import ./profile { Profile }

// This leaves Ann's name as it was, and adds twice as many lines.
fn rename_and_back(ann: TestClient, times: Int) {
  (own, other) = (Profile { name: "Ann", phone: none }, Profile { name: "Zoë", phone: none })
  for _ in 0..times {
    _ = ann.send(Server.profile.update(Edit.of(own, other)))
    _ = ann.send(Server.profile.update(Edit.of(other, own)))
  }
}

test "one member can't make the record too large for the others to open" with scenarios {
  play(() => {
    cast = set_up()
    rename_and_back(cast.ann, 100)
    expect cast.bo.post_call(Server.record.list()).body.size < 5_000
  })
}
