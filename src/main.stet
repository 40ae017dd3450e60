// traveling-starter --listen HOST:PORT [--data DIR]
//
// Serves The Traveling Starter to players with a plain line-by-line client.
import cli
import net
import system
import tasks
import server/listener
import server/rules
import server/saved_state
import server/saved_state_disk
import server/store
import ./commands
import ./talk
import ./world { database }

// Once its old gifts are tagged and in the ledger, the world changes only by a player's command, or
// by a household's being founded.
claim never uses saved_state.Database.change except [
  talk.answer_player,
  talk.found,
  tag_old_gifts,
  complete_ledger,
]

claim never uses world.World.save except [commands.run]

data Options is cli.Cli {
  listen: net.Address,  // where players connect
  data: cli.File?,      // the folder that holds the world (data by default)
}

fn main() {
  system.private_file_modes()
  options = cli.read<Options>("traveling-starter")
  folder: Path = options.data?.path() else "data"
  with saved_state.Store = saved_state_disk.open_in(database, folder, saved_state.Options {}) {
    database.upkeep().run(() => {
      tag_old_gifts()
      complete_ledger()
      listen(options.listen)
    })
  }
}

// An ordinary start writes nothing here, so it works on a full disk.
fn tag_old_gifts() {
  loop {
    numbers = store.read_state(database.state(), world => world.quays.untagged_gifts(500))
    if numbers.is_empty() { return }
    database.change(rules.no_caller(), (world, _) => world.quays.add_tags(numbers))
  }
}

// Only an old world's first start writes here. The ledger is small, so it may use the reserve.
fn complete_ledger() {
  while not database.state().quays.is_ledger_complete() {
    database.change(rules.no_caller(), (world, tx) => {
      tx.allow_when_full()
      world.quays.extend_ledger(500)
    })
  }
}

fn listen(address: net.Address) {
  has_listened = listener.serve(
    address.host,
    address.port,
    talk.options,
    port => Console.line("listening on {address.line_with_port(port)}"),
    connection => talk.handle_connection(edit connection),
    talk.send_goodbye,
  )
  if not has_listened { tasks.quit(1) }
}
