// These tests answer lines over a real store, on a fake disk that can run out of room.
import random
import system { FakeDisk, FakeEnv }
import tasks
import server/saved_state
import server/saved_state_disk
import ./delivery { Delivery }
import ./door
import ./playing
import ./random_play { families }
import ./recount

with Fs, Disk, FileInfo, FileControl = FakeDisk.new(), Env = FakeEnv {}

const unsaved = "! That couldn't be saved, so it didn't happen."

fn arrive(family: Name) {
  _ = door.found(family, "key") catch _ { panic("{family} wasn't founded") }
}

fn send(family: Name, line: Str) -> Text {
  var parts = List<Text>()
  _ = answer(family, line, (part, _) => parts.push(part))
  parts.join("\n")
}

test "a dormant starter can be revived when the disk has no room left" {
  with saved_state.Store = saved_state_disk.open_in(database, "data") {
    arrive("ann")
    for line in ["divide mother flakes", "dry flakes"] { _ = send("ann", line) }
    _ = tasks.sleep(24h)
    Disk.free_bytes = 0
    if each(false, true) { expect send("ann", "divide mother spare") == unsaved }
    expect send("ann", "revive").ends_with("mother wakes, just as you left it.")
    expect send("ann", "look mother").starts_with("mother: lively")
    expect send("ann", "revive flakes").ends_with("flakes is bubbling.")
  }
}

type Revival = all | mother | flakes | spare
type Revivals = List<Revival> where it.size <= 6

// The store's reserve is small, so a `revive` that has nothing to wake mustn't use it up.
test "on a full disk, a revive is saved exactly when it has a jar to wake" (
  revivals: Revivals,
  is_away: Bool,
) {
  with saved_state.Store = saved_state_disk.open_in(database, "data") {
    arrive("ann")
    for line in ["divide mother flakes", "dry flakes", "divide mother spare"] {
      _ = send("ann", line)
    }

    if is_away { _ = tasks.sleep(24h) }
    Disk.free_bytes = 0
    expect send("ann", "feed spare").starts_with("!")
    for revival in revivals {
      asleep = sleeping_jars("ann")
      woken =
        asleep.filter(name => if revival is :all { name != "flakes" } else { name == revival.name })
      reply = send("ann", if revival is :all { "revive" } else { "revive {revival.name}" })
      expect (reply == unsaved) == woken.is_empty()
      expect sleeping_jars("ann") == asleep.filter(name => not woken.has(name))
    }
  }
}

fn sleeping_jars(family: Name) -> List<Name> {
  jars = database.state().household(family, Clock.now()).jars
  jars.filter(jar => jar.condition is not :lively).map(jar => jar.name)
}

test "a quay that can't be read isn't shown as empty, and the kitchen still works" {
  with saved_state.Store = saved_state_disk.open_in(database, "data") {
    arrive("ann")
    for line in ["divide mother spare", "leave spare"] { _ = send("ann", line) }
  }

  var opened = saved_state_disk.open_in(database, "data")
  opened.fail_reads("\u{1}")  // This byte is in the key of parcel 1.
  with saved_state.Store = edit opened {
    expect send("ann", "quay") == "! That couldn't be read. Try again soon."
    expect send("ann", "feed mother").starts_with("You feed mother")
  }
}

test "a large tree that can't be read to its end says so on its last line" {
  var tree = ""
  with saved_state.Store = saved_state_disk.open_in(database, "data") {
    for family in families { arrive(family) }
    for number in 1..=70 {
      for line in ["divide mother pinch 1", "give pinch to bo"] { _ = send("ann", line) }
      for line in ["take {number} pinch", "blend pinch into mother"] { _ = send("bo", line) }
    }

    tree = send("bo", "tree mother")
    expect playing.main_branches_in(tree).size == 71
  }

  var opened = saved_state_disk.open_in(database, "data")
  opened.fail_reads("\u{46}")  // This byte is in the key of gift 70, which is in the second part.
  with saved_state.Store = edit opened {
    (first_part, last_line) = send("bo", "tree mother").cut_last('\n')
    expect playing.main_branches_in(first_part).size == 60 and tree.starts_with(first_part)
    expect last_line == some("! That couldn't be read. Try again soon.")
  }
}

test "whatever is played between power failures, the ledger agrees with a recount" (seed: u64) {
  set_time_limit(120s)
  var rng = random.new(seed)
  for start in 0..4 {
    with saved_state.Store = saved_state_disk.open_in(database, "data") {
      if start == 0 {
        for family in families { arrive(family) }
      }

      for _ in 0..75 {
        var game = playing.Game { world: copy database.state().value }
        turn = random_play.next_turn(edit game, edit rng)
        _ = send(turn.family, turn.line)
        store.read_state(database.state(), world => recount.expect_true_ledger(world))
      }
    }

    Disk.restart(rng.below(256))
  }
}

// ## Waking the connections that wait for letters

// A connection that's waiting for a line holds this watch, and runs whenever it's due.
fn watch_mailbox(family: Name) -> saved_state.Watch {
  Delivery { family, seen: database.state().mailbox(family).received }.watch()
}

test "leaving a gift wakes its receiver, and nobody else" {
  with saved_state.Store = saved_state_disk.open_in(database, "data") {
    for family in families { arrive(family) }
    _ = send("ann", "divide mother spare")
    bos = watch_mailbox("bo")
    cys = watch_mailbox("cy")
    _ = send("ann", "give spare to bo")
    expect bos.is_due() and not cys.is_due()
  }
}

test "whatever is played, a command wakes just the families that it writes to" (seed: u64) {
  var rng = random.new(seed)
  with saved_state.Store = saved_state_disk.open_in(database, "data") {
    for family in families { arrive(family) }
    for _ in 0..100 {
      var game = playing.Game { world: copy database.state().value }
      turn = random_play.next_turn(edit game, edit rng)
      family = families[rng.below(families.size)]
      post = watch_mailbox(family)
      _ = send(turn.family, turn.line)
      expect post.is_due() == (database.state().mailbox(family) != game.world.mailbox(family))
    }
  }
}
