// traveling-starter --listen HOST:PORT [--data DIR]
//
// Serves The Traveling Starter to players with a plain line-by-line client.
import cli
import net
import system
import tasks
import server/listener
import server/saved_state
import ./talk
import ./world { database }

data Options is cli.Cli {
  listen: net.Address,  // where players connect
  data: cli.File?,      // the folder that holds the world (data by default)
}

fn main() {
  system.private_file_modes()
  options = cli.read<Options>("traveling-starter")
  folder: Path = options.data?.path() else "data"
  with saved_state.Store = database.open_in(folder, saved_state.Options {}) {
    database.upkeep().run(() => listen(options.listen))
  }
}

fn listen(address: net.Address) {
  has_listened = listener.serve(
    address.host,
    address.port,
    talk.options,
    port => Console.line("listening on {address.line_with_port(port)}"),
    connection => talk.handle_connection(edit connection),
    talk.send_goodbye,
  )
  if not has_listened { tasks.quit(1) }
}
