// Handles one connection. A change is confirmed only once it's on disk.
import error
import net
import server/listener
import server/rules
import server/slots
import server/store
import ./commands
import ./delivery { Delivery }
import ./door
import ./guide
import ./household { Household }
import ./names { Name }
import ./protocol { Query }
import ./queries { Reply }
import ./refusal { Refusal }
import ./trouble
import ./voyage { Weather }
import ./wire
import ./world { World, database }

const connections = slots.Limit { name: "connections", max_per_key: 8 }

// How many lines are worked on at once. Each may hold a megabyte, and the rest wait with none. The
// commands share their waits for the disk, so there are more of those.
const max_queries = 4
const max_commands = 32

pub const options: listener.Options = listener.Options {
  idle_timeout: 5m,
  request_read_timeout: wire.time_to_finish_line,
  shutdown_timeout: 4s,
  files_per_connection: 0,

  // A flood grows a connection's buffer to 64 KB, and it holds a line and a reply beside that. In
  // 256 MB this leaves 1,024 places, for players, visitors and connections that are closing.
  memory_per_connection: 128 << 10,
  evict_when_full: :any_idle,  // This is for visitors. A player's connection turns it off.
}

pub fn handle_connection(edit connection: listener.Connection) {
  // A connection only acts for, and sees the kitchen of, a family that it founded or had the key
  // of.
  claim before commands.run(_, family, _, _, _) {
    World.is_key_of(_, family, _) returned true or door.found(family) returned _
  }

  claim before queries.run(_, family, _, _) {
    World.is_key_of(_, family, _) returned true or door.found(family) returned _
  }

  claim before door.welcome_back(family) { World.is_key_of(_, family, _) returned true }

  (family, greeting) = door.sign_in(edit connection) else return

  // The place is freed however the connection ends.
  had_place = slots.try_run(connections, family, () => play(edit connection, family, greeting))
  if had_place is none {
    wire.reply(edit connection, trouble.refused(:too_many_connections(connections.max_per_key)))
  }
}

fn play(edit connection: listener.Connection, family: Name, greeting: Str) {
  connection.evict_when_full = :never
  connection.idle_timeout = 1h
  wire.reply(edit connection, greeting)
  var letters = delivery.send_missed(edit connection, family)
  loop {
    line = next_line(edit connection, edit letters)

    // A household's connections take turns, so only one can hold a reply that isn't being read.
    is_staying = slots.run_when_free("family {family}", () => 1, forever, () => {
      serve_line(edit connection, family, line)
    })

    if is_staying != some(true) { return }
  }
}

// Returns false if the player is leaving.
fn serve_line(edit connection: listener.Connection, family: Name, line: Str) -> Bool {
  answer = answer_player(family, line) catch e {
    match e {
      Refusal(refusal) => Reply { text: trouble.refused(refusal) }
      error.Error(failure) => Reply { text: trouble.unsaved(failure) }
    }
  }

  is_staying = answer is not none
  reply_in_parts(edit connection, answer else Reply { text: guide.farewell })
  is_staying
}

// Each part is drawn only once the last has been sent.
fn reply_in_parts(edit connection: listener.Connection, take part: Reply) {
  while part.rest is some(rest) {
    part.text.add("\n")
    connection.send(part.text)
    connection.flush()
    part = in_turn("queries", max_queries, () => {
      store.read_state(database.state(), world => queries.draw_part(world, rest))
    }) catch failure {
      Reply { text: trouble.unread(failure) }
    }
  }

  wire.reply(edit connection, part.text)
}

// Waits for the player's next line, and meanwhile sends them each letter that comes.
fn next_line(edit connection: listener.Connection, edit letters: Delivery) -> Text {
  var reader = wire.LineReader(connection.idle_timeout)
  loop {
    letters.send_new(edit connection)
    next_letter = letters.watch() catch _ { fail listener.EndReason.aborted }
    if reader.read_until(edit connection, next_letter) is some(line) { return line }
  }
}

// Returns none if the player is leaving.
fn answer_player(family: Name, line: Str) -> Reply? {
  claim never uses Household.opens_with

  match protocol.parse(line) {
    :query(query) => answer_query(family, query)
    :command(command) => {
      weather = Weather.all[Random.below(Weather.all.size)]
      text = in_turn(
        "commands",
        max_commands,
        () => database.change(rules.no_caller(), (world, tx) => {
          // The store keeps a small reserve of disk and memory, and it goes to waking jars.
          if commands.wakes_a_jar(world, family, command, tx.now) { tx.allow_when_full() }
          commands.run(edit world, family, command, tx.now, weather)
        }),
      )

      Reply { text }
    }
    :quit => none
  }
}

fn answer_query(family: Name, query: Query) -> Reply {
  in_turn("queries", max_queries, () => {
    now = Clock.now()
    store.read_state(database.state(), world => queries.run(world, family, query, now))
  }) catch error.Error(failure) {
    Reply { text: trouble.unread(failure) }
  }
}

// Waits until fewer than `at_once` of a queue's calls are running, and then does the work.
fn in_turn<R, E>(queue: Str, at_once: Int, work: fn() -> R fails E | error.Error) -> R
    fails E | error.Error {
  slots.run_when_free(queue, () => at_once, forever, work)
    else fail error.new(503, code: "canceled")
}

pub fn send_goodbye(socket: net.Conn, reason: listener.EndReason) {
  if trouble.goodbye(reason) is some(message) { _ = Net.write(socket, "{message}\n\n") }
}
