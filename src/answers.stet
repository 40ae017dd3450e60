// Answers a signed-in player's line from the store. A change is confirmed only once it's on disk.
import error
import server/marks
import server/rules
import server/slots
import server/store
import ./commands
import ./guide
import ./household { Household }
import ./names { Name }
import ./protocol { Command }
import ./queries { Reply }
import ./refusal { Refusal }
import ./trouble
import ./voyage { Weather }
import ./world { World, database }

// How many lines are worked on at once. Each may hold a megabyte, and the rest wait with none. The
// commands share their waits for the disk, so there are more of those.
const max_queries = 4
const max_commands = 32

pub type Presence = staying | leaving

// Gives `send` each part of the reply, and whether it's the last. A part of a large tree is drawn
// only once the one before has been sent.
pub fn answer<E>(family: Name, line: Str, send: fn(take Text, Bool) fails E) -> Presence {
  claim never uses Household.opens_with

  var (part, presence) = first_part(family, line) catch refusal {
    (Reply { text: trouble.refused(refusal) }, Presence.staying)
  }

  while part.rest is some(rest) {
    send(take part.text, false)
    part = read_world((world, _) => queries.draw_part(world, rest))
  }

  send(take part.text, true)
  presence
}

fn first_part(family: Name, line: Str) -> (Reply, Presence) {
  match protocol.parse(line) {
    :query(query) => (read_world((world, now) => queries.run(world, family, query, now)), :staying)
    :command(command) => (Reply { text: change_world(family, command) }, :staying)
    :quit => (Reply { text: guide.farewell }, :leaving)
  }
}

fn read_world<E: Copy>(look: pure fn(World, Moment) -> Reply fails E allowing marks.Rows) -> Reply {
  in_turn("queries", max_queries, () => {
    now = Clock.now()
    store.read_state(database.state(), world => look(world, now))
  }) catch error.Error(failure) {
    Reply { text: trouble.unread(failure) }
  }
}

fn change_world(family: Name, command: Command) -> Text {
  weather = Weather.all[Random.below(Weather.all.size)]
  in_turn("commands", max_commands, () => {
    database.change(rules.no_caller(), (world, tx) => {
      // The store keeps a small reserve of disk and memory, and it goes to waking jars.
      if commands.wakes_a_jar(world, family, command, tx.now) { tx.allow_when_full() }
      commands.run(edit world, family, command, tx.now, weather)
    })
  }) catch error.Error(failure) {
    trouble.unsaved(failure)
  }
}

// Waits until fewer than `at_once` of a queue's calls are running, and then does the work.
fn in_turn<R, E>(queue: Str, at_once: Int, work: fn() -> R fails E | error.Error) -> R
    fails E | error.Error {
  slots.run_when_free(queue, () => at_once, forever, work)
    else fail error.new(503, code: "canceled")
}
