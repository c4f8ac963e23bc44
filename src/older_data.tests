// Data that earlier releases saved, for scenes to start on. Each folder in test/older_data is a
// real server's DATA, from which only the zeros that padded a log have been cut. All of them have
// North, East and West, as conservancy.tests does.
import server/scenarios { anonymous, checkpoint }
import ./account { mailed_code, signed_in }
import ./conservancy { Cast, after_one_harvest }
import ./harvests
import ./main { play, play_with }
import ./people { invited }
import ./reset

// Each case is the name of a folder. Its comment ends with the commit whose server saved it.
pub type OlderData =
  // Each village was offered a prized cut. North was paused, harvest 2's four went to East, West,
  // East and West, and North was resumed. There's also a draft of one kudu, which is dated in the
  // year 27. No village has a representative. (a3079d7)
  | before_turns
  // This is `after_one_harvest`, from before anything could be handed back. (a1fe12c)
  | before_moves
  // East went on to confirm its shoulder at 14 kg. (a1fe12c)
  | before_moves_confirmed
  // This is `with_a_fillet_on_its_way` in lost_cuts.tests, and North has confirmed that fillet at
  // 0 kg. (4bfd3c6)
  | before_lost_cuts
  // Each village was offered a liver, and North confirmed three more at 0 kg. Then Cara joined the
  // committee, and invited Dan and Eve. (5d35b4b)
  | before_losses_shown
  // These are the two seasons that evenness.tests plays, with North paused. (5d35b4b)
  | before_paused_counted
  // After `after_one_harvest`, North handed back, and East confirmed its shoulder and the fillet
  // that was passed on to it at 0 kg. (7ee87b7)
  | after_a_passed_on_loss

const saved_files = embed "../test/older_data/"

pub fn play_on(older: OlderData, scene: fn(Cast)) {
  var paths = List<Text>(), contents = List<[u8]>()
  for (path, bytes) in saved_files {
    paths.push("data/{path.strip_prefix("{older.name}/") else continue}")
    contents.push(bytes)
  }

  play_with(List.filled_by(paths.size, i => (paths[i][..], contents[i])), () => {
    if older is :before_turns { invite_everyone() } else { reset_passwords() }
    scene(Cast {
      chair: signed_in("admin"),
      ranger: signed_in("Rudi"),
      nora: signed_in("Nora"),
      ann: signed_in("Ann"),
      bo: signed_in("Bo"),
    })
  })
}

fn invite_everyone() {
  for name in ["Nora", "Ann", "Bo"] { _ = invited(name) }
  _ = invited("Rudi", :ranger)
}

// A scene can't check a password that a real server hashed.
fn reset_passwords() {
  for name in ["admin", "rudi", "nora", "ann", "bo"] {
    since = checkpoint()
    anonymous().send(Server.reset.send_link("{name}@example.com"))
    anonymous().send(Server.reset.set_password(mailed_code(name, since), "a-password"))
  }
}

fn expect_first_harvest(cast: Cast) {
  expect cast.bo.send(Server.harvests.one(1)).offers.map(it => (it.portion.number, it.village))
    == [(1, "North"), (5, "West"), (4, "East"), (2, "North"), (3, "North")]
  expect cast.kilograms() == [20, 20, 40] and cast.line() == ["East", "West", "North"]
}

test "a harvest that an earlier release saved is the same as a new one" with scenarios {
  if each(true, false) {
    play_on(:before_moves, expect_first_harvest)
  } else {
    play(() => expect_first_harvest(after_one_harvest()))
  }
}

test "a confirmation that an earlier release saved still counts" with scenarios {
  play_on(:before_moves_confirmed, cast => {
    expect cast.kilograms() == [20, 14, 40]
    expect cast.bo.send(Server.harvests.one(1)).deliveries.map(it => it.status)
      == [:awaited, :short, :awaited]
  })
}
