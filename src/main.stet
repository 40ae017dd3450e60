// traveling-starter --listen HOST:PORT [--data DIR]
//
// Serves The Traveling Starter to players with a plain line-by-line client.
import cli
import net
import system
import tasks
import server/listener
import server/saved_state
import server/saved_state_disk
import ./answers
import ./commands
import ./door
import ./old_worlds/upgrade
import ./talk
import ./world { database }

// Once it's been upgraded, the world changes only by a player's command, or by a household's being
// founded.
claim never uses saved_state.Database.change except [answers.change_world, door.found, upgrade.run]

claim never uses world.World.save except [commands.run]

data Options is cli.Cli {
  listen: net.Address,  // where players connect
  data: cli.File?,      // the folder that holds the world (data by default)
}

fn main() {
  system.private_file_modes()
  options = cli.read<Options>("traveling-starter")
  folder: Path = options.data?.path() else "data"
  with saved_state.Store = saved_state_disk.open_in(database, folder, saved_state.Options {}) {
    database.upkeep().run(() => {
      upgrade.run()
      listen(options.listen)
    })
  }
}

fn listen(address: net.Address) {
  has_listened = listener.serve(
    address.host,
    address.port,
    talk.options,
    port => Console.line("listening on {address.line_with_port(port)}"),
    connection => talk.handle_connection(edit connection),
    talk.send_goodbye,
  )
  if not has_listened { tasks.quit(1) }
}
