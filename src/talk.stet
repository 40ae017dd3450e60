// Handles one connection, from signing in to leaving.
import net
import server/listener
import server/slots
import ./answers
import ./commands
import ./delivery { Delivery }
import ./door
import ./names { Name }
import ./queries
import ./trouble
import ./wire
import ./world { World }

const connections = slots.Limit { name: "connections", max_per_key: 8 }

pub const options: listener.Options = listener.Options {
  idle_timeout: 5m,
  request_read_timeout: wire.time_to_finish_line,
  shutdown_timeout: 4s,
  files_per_connection: 0,

  // A flood grows a connection's buffer to 64 KB, and it holds a line and a reply beside that. In
  // 256 MB this leaves 1,024 places, for players, visitors and connections that are closing.
  memory_per_connection: 128 << 10,
  evict_when_full: :any_idle,  // This is for visitors. A player's connection turns it off.
}

pub fn handle_connection(edit connection: listener.Connection) {
  // A connection only acts for, and sees the kitchen of, a family that it founded or had the key
  // of.
  claim before commands.run(_, family, _, _, _) {
    World.is_key_of(_, family, _) returned true or door.found(family) returned _
  }

  claim before queries.run(_, family, _, _) {
    World.is_key_of(_, family, _) returned true or door.found(family) returned _
  }

  claim before door.welcome_back(family) { World.is_key_of(_, family, _) returned true }

  (family, greeting) = door.sign_in(edit connection) else return

  // The place is freed however the connection ends.
  had_place = slots.try_run(connections, family, () => play(edit connection, family, greeting))
  if had_place is none {
    wire.reply(edit connection, trouble.refused(:too_many_connections(connections.max_per_key)))
  }
}

fn play(edit connection: listener.Connection, family: Name, greeting: Str) {
  connection.evict_when_full = :never
  connection.idle_timeout = 1h
  wire.reply(edit connection, greeting)
  var letters = delivery.send_missed(edit connection, family)
  loop {
    line = next_line(edit connection, edit letters)

    // A household's connections take turns, so only one can hold a reply that isn't being read.
    presence = slots.run_when_free("family {family}", () => 1, forever, () => {
      answers.answer(family, line, (part, is_last) => wire.reply(edit connection, part, is_last))
    }) else return  // The task was canceled.

    if presence is :leaving { return }
  }
}

// Waits for the player's next line, and meanwhile sends them each letter that comes.
fn next_line(edit connection: listener.Connection, edit letters: Delivery) -> Text {
  var reader = wire.LineReader(connection.idle_timeout)
  loop {
    letters.send_new(edit connection)
    next_letter = letters.watch() catch _ { fail listener.EndReason.aborted }
    if reader.read_until(edit connection, next_letter) is some(line) { return line }
  }
}

pub fn send_goodbye(socket: net.Conn, reason: listener.EndReason) {
  if trouble.goodbye(reason) is some(message) { _ = Net.write(socket, "{message}\n\n") }
}
