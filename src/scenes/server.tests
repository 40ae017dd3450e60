// Helpers for scenes, which run the real main on a simulated network, disk and clock.
import server/marks
import server/rules
import server/saved_state
import server/saved_state_disk
import server/scenarios { write_bytes }
import ../main
import ../playing { Game }
import ../world { database }

const settings = ["--listen", "127.0.0.1:8090"]

pub fn with_server(scene: fn()) { scenarios.run(main.main, settings: settings, scene) }

// The games in playing.tests that a scene can begin with. A function can't be passed in place of
// these, as it would read the test's store and not the server's.
pub type Prepared = before_a_feast | with_whey

pub fn with_game(prepared: Prepared, scene: fn()) {
  scenarios.run(() => {
    save_if_empty(prepared) catch _ { return 1 }
    main.main()
  }, settings: settings, scene)
}

// This runs again at each restart, and then leaves the world as it is.
fn save_if_empty(prepared: Prepared) {
  with saved_state.Store = saved_state_disk.open_in(database, "data") {
    if database.state().households.size() > 0 { return }
    database.change(rules.no_caller(), (world, tx) => {
      empty = Game { world: copy world, now: tx.now }
      game = match prepared {
        :before_a_feast => playing.game_before_a_feast(empty)
        :with_whey => playing.game_with_whey(empty)
      }

      world = game.world
    })
  }
}

// Sends a line on the named connection, which stays open, and returns what comes back.
pub fn send(connection: Str, line: Str) -> Text {
  write_bytes(connection, "{line}\n", 10s).bytes().utf8_lossy().trim_end()
}

pub fn receive(connection: Str) -> Text {
  write_bytes(connection, "", 1s).bytes().utf8_lossy().trim_end()
}

pub fn connect(connection: Str) {
  expect receive(connection).starts_with("THE TRAVELING STARTER")
}

// Founds a household on a connection named after it, and returns the line to come back with.
pub fn found(family: Str) -> Text {
  connect(family)
  reply = send(family, "new {family}")
  way_back_in(reply) else panic("no key in {reply}")
}

pub fn way_back_in(reply: Str) -> Text? {
  line = try reply.lines().first_where(line => line.starts_with("  return "))
  line
}

pub fn come_back(connection: Str, way_back: Str) {
  connect(connection)
  expect send(connection, way_back).starts_with("Welcome back")
}

// Returns the size of each jar that a reply lists.
pub fn cell_counts(reply: Str) -> List<Int> {
  reply.lines().filter_map(line => {
    (before, after) = line.cut_text(" cells")
    _ = try after
    (try before.words().last()).replace(",", "").to_int()
  })
}
