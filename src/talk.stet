// Handles one connection. A change is confirmed only once it's on disk.
import codec
import error
import net
import sha256
import tasks
import server/listener
import server/rate
import server/rules
import server/slots
import server/store
import ./commands
import ./home
import ./household { Household }
import ./kitchen
import ./mailbox
import ./names { Name, the_family }
import ./protocol { Query }
import ./queries { Reply }
import ./refusal { Refusal }
import ./tasting
import ./voyage { Weather }
import ./world { World, database }

const max_line_size = 1_024
const time_to_finish_line = 5m
const foundings = rate.Rate { name: "foundings", n: 100, per: 1h, burst: 100 }
const connections = slots.Limit { name: "connections", max_per_key: 8 }

// How many lines are worked on at once. Each may hold a megabyte, and the rest wait with none. The
// commands share their waits for the disk, so there are more of those.
const max_queries = 4
const max_commands = 32

pub const options: listener.Options = listener.Options {
  idle_timeout: 5m,
  request_read_timeout: time_to_finish_line,
  shutdown_timeout: 4s,
  files_per_connection: 0,

  // A flood grows a connection's buffer to 64 KB, and it holds a line and a reply beside that. In
  // 256 MB this leaves 1,024 places, for players, visitors and connections that are closing.
  memory_per_connection: 128 << 10,
  evict_when_full: :any_idle,  // This is for visitors. A player's connection turns it off.
}

const farewell = "Fair winds."

const welcome = """
  THE TRAVELING STARTER
  You left home with one jar of flour and water, and the memory of a loaf.
    new FAMILY           step ashore as a new household
    return FAMILY KEY    come back to your kitchen
    quit
  """

pub fn handle_connection(edit connection: listener.Connection) {
  // A connection only acts for, and sees the kitchen of, a family that it founded or had the key
  // of.
  claim before commands.run(_, family, _, _, _) {
    World.is_key_of(_, family, _) returned true or found(family) returned _
  }

  claim before queries.run(_, family, _, _) {
    World.is_key_of(_, family, _) returned true or found(family) returned _
  }

  claim before welcome_back(family) { World.is_key_of(_, family, _) returned true }

  (family, greeting) = sign_in(edit connection) else return

  // The place is freed however the connection ends.
  had_place = slots.try_run(connections, family, () => play(edit connection, family, greeting))
  if had_place is none {
    reply(edit connection, report_refusal(:too_many_connections(connections.max_per_key)))
  }
}

fn play(edit connection: listener.Connection, family: Name, greeting: Str) {
  connection.evict_when_full = :never
  connection.idle_timeout = 1h
  reply(edit connection, greeting)
  var letters_seen = send_missed_letters(edit connection, family)
  loop {
    line = next_line(edit connection, family, edit letters_seen)

    // A household's connections take turns, so only one can hold a reply that isn't being read.
    is_staying = slots.run_when_free("family {family}", () => 1, forever, () => {
      serve_line(edit connection, family, line)
    })

    if is_staying != some(true) { return }
  }
}

// Returns false if the player is leaving.
fn serve_line(edit connection: listener.Connection, family: Name, line: Str) -> Bool {
  answer = answer_player(family, line) catch e {
    match e {
      Refusal(refusal) => Reply { text: report_refusal(refusal) }
      error.Error(failure) => Reply { text: report_unsaved(failure) }
    }
  }

  is_staying = answer is not none
  reply_in_parts(edit connection, answer else Reply { text: farewell })
  is_staying
}

// Each part is drawn only once the last has been sent.
fn reply_in_parts(edit connection: listener.Connection, take part: Reply) {
  while part.rest is some(rest) {
    part.text.add("\n")
    connection.send(part.text)
    connection.flush()
    part = in_turn("queries", max_queries, () => {
      store.read_state(database.state(), world => queries.draw_part(world, rest))
    }) catch failure {
      Reply { text: report_unread(failure) }
    }
  }

  reply(edit connection, part.text)
}

// Sends the letters that came since the family's last change, and returns how many it has ever had.
fn send_missed_letters(edit connection: listener.Connection, family: Name) -> Int {
  letters = database.state().mailbox(family)
  last_active = database.state().household(family, Clock.now()).last_active
  send_letters(edit connection, letters.since(last_active))
  letters.received
}

fn send_letters(edit connection: listener.Connection, letters: [mailbox.Letter]) {
  if not letters.is_empty() { reply(edit connection, mailbox.show(letters)) }
}

// Waits for the player's next line, and meanwhile sends them each letter that comes. An unfinished
// line is kept here, as the listener hangs up on those in its buffers when a crowd has filled them.
fn next_line(edit connection: listener.Connection, family: Name, edit letters_seen: Int) -> Text {
  var arrived = List<u8>(), deadline = Clock.monotonic() + connection.idle_timeout
  loop {
    letters = database.state().mailbox(family)
    send_letters(edit connection, letters.after(letters_seen))
    letters_seen = letters.received

    post = database.watch(world => world.mailbox(family).received > letters.received) catch _ {
      fail listener.EndReason.aborted
    }

    connection.mark_idle()
    match connection.wait_for_input_or(
      post.key,
      deadline - Clock.monotonic(),
      () => post.is_due(),
    ) {
      :condition_met => {}
      :timed_out => fail listener.EndReason.idle
      :input => {
        if arrived.is_empty() { deadline = Clock.monotonic() + time_to_finish_line }
        if continue_line(edit connection, edit arrived) is some(line) { return line }
      }
    }
  }
}

// Moves the input that's waiting to `arrived`, as far as the end of a line. Returns that line, if
// it's now complete.
fn continue_line(edit connection: listener.Connection, edit arrived: List<u8>) -> Text? {
  if connection.buffered_size() == 0 { connection.fill_buffer() }
  arrived.append(connection.read_some(connection.buffered().find_or_end('\n') + 1))
  (before_end, after_end) = arrived.cut('\n')
  line = before_end.strip_suffix("\r") else before_end
  if line.size > max_line_size { fail listener.EndReason.too_long }
  if after_end is none { none } else { line.utf8_lossy() }
}

// Returns none if the player is leaving.
fn answer_player(family: Name, line: Str) -> Reply? {
  claim never uses Household.opens_with

  match protocol.parse(line) {
    :query(query) => answer_query(family, query)
    :command(command) => {
      weather = Weather.all[Random.below(Weather.all.size)]
      text = in_turn(
        "commands",
        max_commands,
        () => database.change(rules.no_caller(), (world, tx) => {
          // The store keeps a small reserve of disk and memory, and it goes to waking jars.
          if commands.wakes_a_jar(world, family, command, tx.now) { tx.allow_when_full() }
          commands.run(edit world, family, command, tx.now, weather)
        }),
      )

      Reply { text }
    }
    :quit => none
  }
}

fn answer_query(family: Name, query: Query) -> Reply {
  in_turn("queries", max_queries, () => {
    now = Clock.now()
    store.read_state(database.state(), world => queries.run(world, family, query, now))
  }) catch error.Error(failure) {
    Reply { text: report_unread(failure) }
  }
}

// Waits until fewer than `at_once` of a queue's calls are running, and then does the work.
fn in_turn<R, E>(queue: Str, at_once: Int, work: fn() -> R fails E | error.Error) -> R
    fails E | error.Error {
  slots.run_when_free(queue, () => at_once, forever, work)
    else fail error.new(503, code: "canceled")
}

// Returns the visitor's family and the greeting to send, or none if the connection should end.
fn sign_in(edit connection: listener.Connection) -> (Name, Text)? {
  reply(edit connection, welcome)
  loop {
    connection.mark_idle()
    line = connection.read_line(max_line_size).utf8_lossy()
    (text, door) = answer_visitor(line, connection.source()) catch refusal {
      (report_refusal(refusal), Door.shut)
    }

    if door is :open(family) { return (family, text) }
    reply(edit connection, text)
    if door is :turned_away { return none }
  }
}

type Door = open(family: Name) | shut | turned_away

fn answer_visitor(line: Str, address: u64) -> (Text, Door) {
  match protocol.parse_arrival(line) {
    :help => (welcome, :shut)
    :quit => (farewell, :turned_away)
    :found(family) => {
      if not rate.spend(foundings, "{address}", 1) { fail Refusal.founding_too_fast }
      key = codec.hex(Random.bytes(16))
      greeting = found(family, key) catch error.Error(failure) {
        advice = "Try again, and if the name is taken, use:\n  return {family} {key}"
        return (report_unsaved(failure, advice), :shut)
      }

      (greeting, :open(family))
    }
    :come_back(family, key) if database.state().is_key_of(family, key) =>
      (welcome_back(family), :open(family))
    :come_back(..) => ("! That key doesn't fit that family's door.", :turned_away)
  }
}

fn found(family: Name, key: Str) -> Text {
  claim if succeeds { World.found(_, family, _) returned _ }

  key_hash = sha256.sha256(key)
  recipe = home.recipes[Random.below(home.recipes.size)]
  memory = database.change(rules.no_caller(), (world, tx) => {
    household = Household(family, key_hash, recipe, tx.now)
    world.found(family, household)
    tasting.memory(household)
  })

  """
    You step ashore in Bellhaven with one jar, which is labeled mother.
    {memory}
    Keep this line. It's the only way back to your kitchen:
      return {family} {key}
    To begin, try: bake mother, then strains, ports and help
    """
}

fn welcome_back(family: Name) -> Text {
  household = database.state().household(family, Clock.now())
  "Welcome back to the kitchen of {the_family(family)}.\n{kitchen.look(household)}"
}

fn report_refusal(refusal: Refusal) -> Text { "! {refusal.explain()}" }

fn report_unread(failure: error.Error) -> Text {
  Log.line("can't read the world: {failure}")
  "! That couldn't be read. Try again soon."
}

// `advice` is for a change that may have been saved after all.
fn report_unsaved(failure: error.Error, advice: Str = "Look before you try it again.") -> Text {
  Log.line("can't save a change: {failure}")
  if failure.had_no_effect() { return "! That couldn't be saved, so it didn't happen." }
  "! That may not have been saved. {advice}"
}

// An empty line marks the end of each reply. It's flushed, since the next line may already be here
// and wait for the disk.
fn reply(edit connection: listener.Connection, take text: Text) {
  text.add("\n\n")
  connection.send(text)
  connection.flush()
}

pub fn send_goodbye(socket: net.Conn, reason: listener.EndReason) {
  message = match reason {
    :full => "! The harbor is full. Try again soon."
    :draining => "! The harbor is closing for now. Your jars will keep."
    :idle => "! You've been quiet for a while, so goodbye. Your jars will keep."
    :too_long => "! That line was too long."
    :stopped(_) | :closed | :aborted => return
  }

  _ = Net.write(socket, "{message}\n\n")
}
