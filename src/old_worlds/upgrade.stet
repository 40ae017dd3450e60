// Gives an old world what it lacks, at its first start. None of the game's rules are in this
// folder.
//
// A world that lacks        Needs
// gifts kept on disk        nothing here, as the store moves them when it opens
// a tag for each gift       tag_gifts
// the ledger                complete_ledger
// the gift counter's row    nothing, as Quays.first_number has its count
// numbers on its letters    nothing, as Letter.number is then 0
//
// Each step goes on from where a crash stopped it, and writes nothing if there's nothing to do, so
// an ordinary start works on a full disk. test/old_worlds_open.py tries them on real saved worlds.
import server/rules
import server/store
import ../world { database }

const batch_size = 500

pub fn run() {
  tag_gifts()
  complete_ledger()
}

fn tag_gifts() {
  loop {
    numbers = store.read_state(database.state(), world => world.quays.untagged_gifts(batch_size))
    if numbers.is_empty() { return }
    database.change(rules.no_caller(), (world, _) => world.quays.add_tags(numbers))
  }
}

// The ledger is small, so it may use the store's reserve.
fn complete_ledger() {
  while not database.state().quays.is_ledger_complete() {
    database.change(rules.no_caller(), (world, tx) => {
      tx.allow_when_full()
      world.quays.extend_ledger(batch_size)
    })
  }
}
