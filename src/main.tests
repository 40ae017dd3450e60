// These tests run the real main on a simulated network, disk and clock.
import codec
import random
import sha256
import tasks
import server/scenarios {
  close, day, move_clock, power_loss, set_disk_fault, start, wait, write_bytes,
}
import ./names { Name }
import ./playing { Game }

with scenarios

fn with_server(scenario: fn()) {
  scenarios.run(main, settings: ["--listen", "127.0.0.1:8090"], scenario)
}

// Sends a line on the named connection, which stays open, and returns what comes back.
fn send(connection: Str, line: Str) -> Text {
  write_bytes(connection, "{line}\n", 10s).bytes().utf8_lossy().trim_end()
}

fn receive(connection: Str) -> Text {
  write_bytes(connection, "", 1s).bytes().utf8_lossy().trim_end()
}

fn connect(connection: Str) {
  expect receive(connection).starts_with("THE TRAVELING STARTER")
}

// Founds a household on a connection named after it, and returns the line to come back with.
fn found(family: Str) -> Text {
  connect(family)
  reply = send(family, "new {family}")
  way_back_in(reply) else panic("no key in {reply}")
}

fn way_back_in(reply: Str) -> Text? {
  line = try reply.lines().first_where(line => line.starts_with("  return "))
  line
}

fn come_back(connection: Str, way_back: Str) {
  connect(connection)
  expect send(connection, way_back).starts_with("Welcome back")
}

test "a household survives a power failure, and only its own key opens it" {
  with_server(() => {
    (anns_key, bos_key) = (found("ann"), found("bo"))
    power_loss()
    start([])

    for line in [bos_key.replace(" bo ", " ann "), anns_key.replace(" ann ", " cy ")] {
      connect(line)
      refused = write_bytes(line, "{line}\n{anns_key}\n", 1s)
      expect refused.bytes() == "! That key doesn't fit that family's door.\n\n"
      expect refused.is_closed()
    }

    connect("again")
    expect send("again", anns_key).starts_with("Welcome back to the kitchen of the Ann family.")
  })
}

test "a visitor can read the welcome again or leave, but can't play before signing in" {
  with_server(() => {
    _ = found("ann")
    connect("visitor")
    for line in ["look", "toss mother", "return ann"] {
      expect send("visitor", line) == "! That isn't a command here. Try: help"
    }

    expect send("visitor", "new ann") == "! There's already a household of the Ann family."
    expect send("visitor", "help").starts_with("THE TRAVELING STARTER")
    last = write_bytes("visitor", "quit\nlook\n", 1s)
    expect last.bytes() == "Fair winds.\n\n" and last.is_closed()
  })
}

test "nothing that's merely like a key opens the door, not even the hash that's saved" {
  with_server(() => {
    key = found("ann").last_bytes(32)
    for guess in [key[..31], key[1..], "{key}0", codec.hex(sha256.sha256(key))] {
      connect(guess)
      expect send(guess, "return ann {guess}") == "! That key doesn't fit that family's door."
    }

    connect("again")
    expect send("again", "return ann {key}").starts_with("Welcome back")
  })
}

test "when several visitors want the same name at once, one gets it" {
  with_server(() => {
    for i in 0..3 { connect("visitor-{i}") }
    replies = simulate(only: [], () => tasks.map_index(3, i => send("visitor-{i}", "NEW Ann")))
    expect replies.count(reply => reply.contains("return ann ")) == 1
    expect replies.count(reply => reply == "! There's already a household of the Ann family.") == 2
  })
}

test "a visitor is told about a typo or a full disk, and can try again" {
  with_server(() => {
    connect("visitor")
    expect send("visitor", "nwe ann") == "! That isn't a command here. Try: help"
    expect send("visitor", "new 9lives").starts_with("! A name is")
    set_disk_fault(:full)
    expect send("visitor", "new ann") == "! That couldn't be saved, so it didn't happen."
    set_disk_fault(:ok)
    expect send("visitor", "new ann\r").contains("return ann ")
  })
}

test "a new family's key isn't held back behind the commands that were sent with it" {
  with_server(() => {
    connect("ann")
    set_disk_fault(:slow(2s))
    reply = write_bytes("ann", "new ann\n{"feed mother\n".repeat(20)}", 20s).bytes().utf8_lossy()
    power_loss()
    set_disk_fault(:ok)
    start([])

    expect reply.contains("  return ann ")
    come_back("later", way_back_in(reply) else panic("no key in {reply}"))
  })
}

test "a visitor whose household may have been saved is given its key" {
  with_server(() => {
    connect("ann")
    set_disk_fault(:error)
    reply = send("ann", "new ann")
    expect reply.starts_with("! That may not have been saved.")
    expect way_back_in(reply) is not none
  })
}

test "one address can found a hundred households, and a hundred more in an hour" {
  with_server(() => {
    for hour in 0..2 {
      for i in 0..100 {
        _ = found("family-{hour}-{i}")
        close("family-{hour}-{i}")
      }

      connect("late")
      expect send("late", "new late").starts_with("! Many households have come from your address")
      close("late")
      wait(1h)
    }
  })
}

test "a player reads the almanac, survives a typo, and leaves" {
  with_server(() => {
    _ = found("ann")
    expect send("ann", "prots") == "! That isn't a command here. Try: help"
    expect send("ann", "  Ports ").starts_with("The ports, from north to south:")
    last = write_bytes("ann", "quit\nports\n", 1s)
    expect last.bytes() == "Fair winds.\n\n" and last.is_closed()
  })
}

test "a starter goes dormant while the server is down, and revives" {
  with_server(() => {
    way_back = found("ann")
    _ = send("ann", "feed mother 3")
    left = send("ann", "look")
    power_loss()
    move_clock(day * 400)
    start([])

    connect("later")
    expect send("later", way_back).contains("mother  dormant")
    expect send("later", "revive").ends_with("mother wakes, just as you left it.")
    expect send("later", "look") == left
  })
}

test "when several players reach for a gift at once, and its giver too, one gets it" {
  with_server(() => {
    families = ["ann", "bo", "cy"]
    for family in families { _ = found(family) }
    _ = send("ann", "divide mother spare")
    _ = send("ann", "leave spare")
    replies = simulate(only: [], () => tasks.map(families, family => send(family, "take 1")))

    // The giver may get a letter too, before or after the reply.
    refusal = "! There's no gift 1 waiting for you."
    expect replies.count(reply => reply.lines().has(refusal)) == 2
    expect families.count(family => send(family, "look").contains("gift-1")) == 1
  })
}

// A change whose connection was lost may still be on its way to the disk. Changes are saved in
// order, so once this one is confirmed, the world holds still from one reply to the next.
fn wait_for_earlier_changes(connection: Str) {
  expect send(connection, "revive").starts_with("No jar is dormant.")
}

// `leave` sends the line that leaves Ann's spare jar, and returns the reply.
fn expect_jar_in_one_place(leave: fn() -> Text) {
  way_back = found("ann")
  _ = send("ann", "divide mother spare")
  reply = leave()

  come_back("later", way_back)
  wait_for_earlier_changes("later")
  is_on_shelf = send("later", "look").contains("spare  ")
  is_on_quay = send("later", "quay").contains("spare, lively, 3,000 cells")
  expect is_on_shelf != is_on_quay
  expect is_on_quay or not reply.starts_with("You leave")
}

// This runs many times, with a crash, a power loss or a bad disk at each step of saving.
test "whatever fails, a gift is on the shelf or on the quay, and a confirmed one stays given" {
  with_server(() => expect_jar_in_one_place(() => simulate(() => send("ann", "leave spare"))))
}

test "a gift is in one place if its connection is lost while a slow disk saves it" {
  with_server(() => expect_jar_in_one_place(() => {
    set_disk_fault(:slow(700ms))
    reply = write_bytes("ann", "leave spare\n", 100ms).bytes().utf8_lossy()
    close("ann")
    set_disk_fault(:ok)
    reply
  }))
}

// Taking changes a shelf, the quay, the gift records and the giver's mailbox.
test "whatever fails, a gift is collected entirely or not at all, and a confirmed one stays" {
  with_server(() => {
    (anns_key, bos_key) = (found("ann"), found("bo"))
    _ = send("ann", "divide mother spare")
    _ = send("ann", "give spare to bo Hello")
    _ = receive("bo")
    reply = simulate(() => send("bo", "take 1 anns"))
    was_announced = receive("ann").contains("collected your gift 1")

    come_back("ann-later", anns_key)
    come_back("bo-later", bos_key)
    wait_for_earlier_changes("bo-later")
    is_collected = send("bo-later", "look").contains("anns  ")
    expect is_collected or not (reply.starts_with("You unwrap") or was_announced)
    expect not (is_collected and reply.contains("it didn't happen"))
    expect send("bo-later", "quay").contains("spare, lively, 3,000 cells") != is_collected
    expect send("bo-later", "tree 1").starts_with("Gift 1, from the Ann family") == is_collected
    expect send("ann-later", "letters").contains("collected your gift 1") == is_collected

    // Trying again never brings a second jar or a second letter, and the outcome is on disk.
    expect send("bo-later", "take 1 anns").starts_with("You unwrap") != is_collected
    power_loss()
    start([])
    come_back("ann-last", anns_key)
    come_back("bo-last", bos_key)
    expect send("bo-last", "look anns").starts_with("anns: lively, 3,000 cells")
    expect send("bo-last", "quay") == "There's nothing on the quay but rope and gulls."
    expect send("ann-last", "letters").count("collected your gift 1") == 1
  })
}

test "a gift's number isn't used again, even if it was taken back before a crash" {
  with_server(() => {
    way_back = found("ann")
    for line in ["divide mother spare", "leave spare", "take 1 spare"] { _ = send("ann", line) }
    power_loss()
    start([])
    come_back("later", way_back)
    expect send("later", "leave spare").ends_with("as gift 2.")
  })
}

test "letters come at once to a player who is there, and wait for one who isn't" {
  with_server(() => {
    _ = found("ann")
    way_back = found("bo")
    for line in ["divide mother a", "divide mother b", "give a to bo Hello"] {
      _ = send("ann", line)
    }

    expect receive("bo") == "* The Ann family left gift 1 for you in Bellhaven. \"Hello\""
    expect send("bo", "take 1").starts_with("You unwrap")
    expect receive("ann") == "* The Bo family collected your gift 1."

    _ = send("bo", "quit")
    _ = send("ann", "give b to bo")
    connect("later")
    expect send("later", way_back)
      .ends_with(" more\n\n* The Ann family left gift 2 for you in Bellhaven.")
    expect send("later", "letters").lines().map(line => line.starts_with("* "))
      == [false, true, true]
  })
}

fn took_back(giver: Str, number: Int) -> Text {
  "* The {giver} family took back gift {number}. To see what's waiting: quay"
}

test "gifts that are taken back leave one letter for each giver, and bury no other" {
  with_server(() => {
    (anns_key, bos_key, cys_key) = (found("ann"), found("bo"), found("cy"))
    for line in ["divide mother spare", "give spare to bo Meet me at noon"] {
      _ = send("ann", line)
    }

    _ = send("cy", "divide mother x")
    for number in 2..=21 {
      _ = (send("cy", "give x to bo"), send("cy", "take {number} x"))
    }

    _ = receive("bo")
    letters = """
      * The Ann family left gift 1 for you in Bellhaven. "Meet me at noon"
      * The Cy family took back gift 21. To see what's waiting: quay
      """
    expect send("bo", "letters") == "Your latest letters:\n{letters}"

    scenarios.kill()
    start([])
    come_back("ann-2", anns_key)
    come_back("cy-2", cys_key)
    connect("bo-2")
    expect send("bo-2", bos_key).ends_with(" more\n\n{letters}")
    expect send("bo-2", "letters") == "Your latest letters:\n{letters}"

    _ = send("ann-2", "take 1")
    expect receive("bo-2") == "* The Ann family took back gift 1. To see what's waiting: quay"
    expect send("cy-2", "leave x").ends_with("as gift 22.")
    expect send("cy-2", "take 22 x").starts_with("You take back")
    expect ["ann-2", "bo-2", "cy-2"].all(connection => receive(connection).is_empty())
    expect send("bo-2", "letters")
      == "Your latest letters:\n{took_back("Cy", 21)}\n{took_back("Ann", 1)}"
    expect ["ann-2", "cy-2"].all(connection => send(connection, "letters") == "No letters yet.")
  })
}

// What Bo should be told, from the rules' own words. `is_new` means since his last change.
type Post { text: Text, announces: Int? = none, taken_back_by: Text? = none, is_new: Bool = true }

type Waiting { number: Int, giver: Text, is_for_bo: Bool }

test "whatever is given, collected and taken back, Bo's letters are true and each comes once" (
  seed: u64,
) {
  set_time_limit(120s)
  with_server(() => {
    way_back = found("bo")
    for giver in ["Ann", "Cy", "Di"] { _ = (found(giver), send(giver, "feed mother")) }

    var rng = random.new(seed), posts = List<Post>(), waiting = List<Waiting>()
    for number in 1..=40 {
      giver = ["Ann", "Cy", "Di"][rng.below(3)]
      is_for_bo = rng.chance(0.9)
      _ = send(giver, "divide mother x 1")
      expect send(giver, if is_for_bo { "give x to bo" } else { "leave x" })
        .contains("as gift {number}.")
      waiting.push(Waiting { number, giver, is_for_bo })
      if is_for_bo {
        text = "* The {giver} family left gift {number} for you in Bellhaven."
        expect_post(edit posts, Post { text, announces: number })
      }

      while waiting.size == 8 or (not waiting.is_empty() and rng.chance(0.45)) {
        gift = waiting.remove(rng.below(waiting.size))
        taker = if rng.chance(0.5) { "bo" } else { gift.giver }
        expect send(taker, "take {gift.number} x").starts_with("You ")
        _ = send(taker, "toss x")
        if taker == "bo" {
          for edit post in posts { post.is_new = false }
          _ = receive(gift.giver)
        } else if gift.is_for_bo {
          posts.retain(it => it.announces != some(gift.number) and it.taken_back_by != some(taker))
          expect_post(edit posts, Post {
            text: took_back(taker, gift.number),
            taken_back_by: taker,
          })
        }
      }

      // Another connection is sent just the letters since his last change.
      connect("again")
      expect send("again", way_back).lines().filter(line => line.starts_with("* ")).join("\n")
        == posts.filter(it => it.is_new).map(it => it.text).join("\n")
      close("again")
      expect send("bo", "letters").lines()[1..].join("\n") == posts.map(it => it.text).join("\n")
    }
  })
}

fn expect_post(edit posts: List<Post>, take post: Post) {
  expect receive("bo") == post.text
  posts.push(post)
  if posts.size > 20 { _ = posts.remove(0) }
}

// ## Several connections to one household

// Founds Ann's household with two jars of 3,000 cells, and sends it each line from a connection of
// its own, all at once. Returns the replies.
fn race_for_ann(lines: [Str]) -> List<Text> {
  way_back = found("ann")
  _ = send("ann", "divide mother spare")
  for at in 0..lines.size { come_back("ann-{at}", way_back) }
  simulate(only: [], () => tasks.map_index(lines.size, at => send("ann-{at}", lines[at])))
}

// Returns the size of each jar that a reply lists.
fn cell_counts(reply: Str) -> List<Int> {
  reply.lines().filter_map(line => {
    (before, after) = line.cut_text(" cells")
    _ = try after
    (try before.words().last()).replace(",", "").to_int()
  })
}

test "when several connections change one shelf at once, none of the changes is lost" {
  with_server(() => {
    replies = race_for_ann(["divide mother a", "divide mother b", "feed spare", "dry spare"])
    expect replies[..2].all(reply => reply.starts_with("You spoon 50% of mother"))
    expect replies[3].starts_with("You spread spare")

    shelf = send("ann", "look")
    is_fed = replies[2].starts_with("You feed spare")
    expect is_fed or replies[2] == "! spare is dried. First: revive spare"
    expect shelf.starts_with(if is_fed { "Day 3," } else { "Day 2," })

    [mother, spare, first, second] = cell_counts(shelf) else panic("{shelf}")
    expect (mother, first, second) == (751, 1_500, 749) and (spare > 3_000) == is_fed
  })
}

test "two connections can't each part with one of the last two jars that have the heirloom" {
  with_server(() => {
    replies = race_for_ann(["toss mother", each("toss spare", "leave spare")])
    expect replies.count(reply => reply.starts_with("You ")) == 1
    expect replies.count(reply => reply.contains(" has the last of your ")) == 1
    expect cell_counts(send("ann", "look")) == [3_000]
  })
}

test "a jar that several connections blend and give at once goes to just one place" {
  with_server(() => {
    replies = race_for_ann(["blend spare into mother", "leave spare", "leave spare"])
    expect replies.count(reply => reply == "! You have no jar called spare.") == 2
    (shelf, quay) = (cell_counts(send("ann", "look")), cell_counts(send("ann", "quay")))
    if replies[0].starts_with("You stir") {
      expect shelf == [6_000] and quay.is_empty()
    } else {
      // The quay lists the parcel as free to anyone, and again as left by Ann.
      expect shelf == [3_000] and quay == [3_000, 3_000]
    }
  })
}

fn expect_no_place(connection: Str, way_back: Str) {
  connect(connection)
  refused = write_bytes(connection, "{way_back}\nlook\n", 1s)
  expect refused.bytes() == "! Your family already has 8 connections. Close one, and try again.\n\n"
  expect refused.is_closed()
}

test "a household has eight connections at once, and a ninth is refused" {
  with_server(() => {
    (anns_key, bos_key) = (found("ann"), found("bo"))
    for at in 1..8 { come_back("bo-{at}", bos_key) }
    expect_no_place("ninth", bos_key)
    connect("guess")
    expect send("guess", "return bo guess") == "! That key doesn't fit that family's door."
    expect send("bo", "look").starts_with("Day 1,")
    for at in 1..8 { expect send("bo-{at}", "look").starts_with("Day 1,") }
    come_back("ann-too", anns_key)

    expect send("bo", "quit") == "Fair winds."
    close("bo-1")
    for at in 8..10 { come_back("bo-{at}", bos_key) }
    expect_no_place("third", bos_key)

    scenarios.kill()
    start([])
    for at in 0..8 { come_back("later-{at}", bos_key) }
    expect_no_place("ninth-later", bos_key)
  })
}

type Ending = quit | hang_up | hang_up_while_saving | half_line | long_line | silence | not_reading

fn end_connection(connection: Str, ending: Ending) {
  match ending {
    :quit => _ = send(connection, "quit")
    :hang_up => close(connection)
    :hang_up_while_saving => {
      set_disk_fault(:slow(700ms))
      _ = write_bytes(connection, "feed mother\n", 100ms)
      close(connection)
      set_disk_fault(:ok)
    }
    :half_line => _ = write_bytes(connection, "loo", 1s)
    :long_line => _ = send(connection, "x".repeat(2_000))
    :silence => {}
    :not_reading => _ = write_bytes(connection, "help\n".repeat(1_000), 0s)
  }
}

test "however a connection ends, it frees its own place and no other" {
  with_server(() => {
    way_back = found("ann")
    end_connection("ann", each(Ending.all))
    wait(30m, jumps: 30)
    for at in 0..7 { come_back("ann-{at}", way_back) }
    wait(31m, jumps: 30)
    come_back("last", way_back)
    expect_no_place("ninth", way_back)
  })
}

test "each of a household's connections gets its letters" {
  with_server(() => {
    come_back("ann-too", found("ann"))
    _ = found("bo")
    for line in ["divide mother spare", "give spare to ann"] { _ = send("bo", line) }
    for connection in ["ann", "ann-too"] {
      expect receive(connection) == "* The Bo family left gift 1 for you in Bellhaven."
    }
  })
}

test "while a slow disk saves many families' commands, another's queries don't wait" {
  with_server(() => {
    for i in 0..=40 { _ = found("family-{i}") }
    set_disk_fault(:slow(2s))
    for i in 0..40 { _ = write_bytes("family-{i}", "feed mother\n", 1ms) }
    expect write_bytes("family-40", "look\n", 100ms).bytes().starts_with("Day 1, Bellhaven.")

    wait(1m)
    for i in 0..40 { expect receive("family-{i}").starts_with("You feed mother") }
  })
}

// ## Feasts

// Ann and Bo have each come home, and have two jars that would win here. Cy gave the saltlark.
fn prepare_feast(edit game: Game) {
  for family in ["ann", "bo", "cy"] {
    game.found(Name(family), playing.usual_recipe, sha256.sha256("key"))
  }

  for at, family in [Name("ann"), Name("bo")] {
    _ = game.come_home(family)
    game.stock("cy", "salt", [(:saltlark, 3_500)])
    game.play("cy", ["give salt to {family}"])
    game.stock(family, "fair", [(:dewbell, 3_500), (:bellows, 3_000)])
    game.play(family, ["take {at + 1} salt", "blend salt into fair", "divide fair twin"])
  }
}

type Start = before_a_feast | with_whey

fn save_once(start_at: Start) {
  with saved_state.Store = saved_state_disk.open_in(database, "data") {
    if not database.state().households.has("ann") {
      database.change(rules.no_caller(), (world, tx) => {
        var game = Game { world: copy world, now: tx.now }
        match start_at {
          :before_a_feast => prepare_feast(edit game)
          :with_whey => prepare_whey(edit game)
        }

        world = game.world
      })
    }
  }
}

fn main_before_a_feast() -> u8 {
  save_once(:before_a_feast) catch _ { return 1 }
  main()
}

fn with_feast(scenario: fn()) {
  scenarios.run(main_before_a_feast, settings: ["--listen", "127.0.0.1:8090"], scenario)
}

test "ribbons, thanks and wishes survive a power failure" {
  with_feast(() => {
    come_back("ann", "return ann key")
    for line in ["serve fair", "wish vixen"] { _ = send("ann", line) }
    queries = ["feasts", "honors", "wishes"]
    replies = queries.map(line => send("ann", line))
    expect replies[1].contains("Cy            0       1") and replies[2].contains("for vixen.")
    power_loss()
    start([])
    come_back("later", "return ann key")
    expect queries.map(line => send("later", line)) == replies
  })
}

test "whatever fails, a win takes the jar and gives the ribbon and the thanks, or does nothing" {
  with_feast(() => {
    come_back("ann", "return ann key")
    reply = simulate(() => send("ann", "serve fair"))

    come_back("later", "return ann key")
    wait_for_earlier_changes("later")
    has_won = send("later", "feasts").contains("day 3")
    expect has_won or not reply.contains("keeps your jar")
    expect not (has_won and reply.contains("it didn't happen"))
    expect send("later", "look").contains("fair  ") != has_won
    expect send("later", "honors").contains("Cy") == has_won

    // Trying again never brings a second ribbon, thanks or letter.
    expect send("later", "serve twin").contains("keeps your jar") != has_won
    come_back("cy", "return cy key")
    expect send("cy", "honors").ends_with("You have 0 ribbons and 1 thanks.")
    expect send("cy", "letters").count("won Bellhaven's ribbon") == 1
  })
}

test "when two families each serve two jars at once, each wins once, and no thanks is lost" {
  with_feast(() => {
    for at in 0..4 {
      come_back("baker-{at}", "return {["ann", "bo"][at / 2]} key")
    }

    replies = simulate(only: [], () => {
      tasks.map_index(4, at => send("baker-{at}", ["serve fair", "serve twin"][at % 2]))
    })

    for pair in replies.chunks(2) {
      expect pair.count(reply => reply.contains("keeps your jar")) == 1
      expect pair.count(reply => reply == "! You already have Bellhaven's ribbon.") == 1
    }

    come_back("cy", "return cy key")
    expect send("cy", "honors").ends_with("You have 0 ribbons and 2 thanks.")
  })
}

// ## Skimming

fn prepare_whey(edit game: Game) {
  game.found("ann", playing.usual_recipe, sha256.sha256("key"))
  while game.household("ann").day < 20 { game.play("ann", ["bake mother"]) }
  game.stock("ann", "whey", [(:dewbell, 7_997), (:milkmaid, 1_917), (:ashwhisker, 85)])
}

fn main_with_whey() -> u8 {
  save_once(:with_whey) catch _ { return 1 }
  main()
}

fn with_whey(scenario: fn()) {
  scenarios.run(main_with_whey, settings: ["--listen", "127.0.0.1:8090"], scenario)
}

test "a skimmed jar and its day survive a power failure" {
  with_whey(() => {
    come_back("ann", "return ann key")
    reply = send("ann", "skim whey")
    power_loss()
    start([])
    come_back("later", "return ann key")
    expect reply == "You skim the dewbell off whey.\n{send("later", "look whey")}"
    shelf = send("later", "look")
    expect shelf.starts_with("Day 21,") and cell_counts(shelf) == [6_000, 2_002]
  })
}

test "two connections can't each skim the heirloom off one of the last two jars that have it" {
  with_server(() => {
    replies = race_for_ann(["skim mother", "skim spare"])
    expect replies.count(reply => reply.starts_with("You skim ")) == 1
    expect replies.count(reply => reply.contains(" has the last of your ")) == 1
    shelf = send("ann", "look")
    expect shelf.starts_with("Day 2,") and cell_counts(shelf).sorted() == [1_500, 3_000]
  })
}

// ## Limits on a connection

// Expects the server to stay silent for nearly this long, and then to say goodbye and hang up.
fn expect_goodbye_after(connection: Str, silence: Duration) {
  wait(silence - 10s)
  early = write_bytes(connection, "", 1s)
  expect early.bytes().is_empty() and not early.is_closed()

  last = write_bytes(connection, "", 20s)
  expect last.bytes() == "! You've been quiet for a while, so goodbye. Your jars will keep.\n\n"
  expect last.is_closed()
}

test "a visitor may be silent for five minutes, counted from their last line" {
  with_server(() => {
    connect("visitor")
    if each(false, true) {
      wait(4m)
      expect send("visitor", "help").starts_with("THE TRAVELING STARTER")
    }

    expect_goodbye_after("visitor", 5m)
  })
}

test "a player may be silent for an hour, counted from their last line, and can then come back" {
  with_server(() => {
    way_back = found("ann")
    shelf = send("ann", "look")
    if each(false, true) {
      wait(59m)
      expect send("ann", "look") == shelf
    }

    expect_goodbye_after("ann", 1h)
    come_back("later", way_back)
    expect send("later", "look") == shelf
    expect_goodbye_after("later", 1h)
  })
}

test "a letter doesn't put off a silent player's goodbye" {
  with_server(() => {
    _ = (found("bo"), found("ann"))
    wait(40m)
    for line in ["divide mother spare", "give spare to ann"] { _ = send("bo", line) }
    expect receive("ann").starts_with("* The Bo family left gift 1")
    expect_goodbye_after("ann", 20m)
  })
}

test "a player has five minutes to finish a line that they've begun" {
  with_server(() => {
    _ = found("ann")
    _ = write_bytes("ann", "loo", 1s)
    expect_goodbye_after("ann", 5m)
  })
}

test "a line's five minutes begin with its first byte, whatever comes or is sent meanwhile" {
  with_server(() => {
    _ = (found("bo"), found("ann"))
    wait(58m)
    _ = (send("bo", "divide mother spare"), write_bytes("ann", "l", 100ms))
    wait(3m)
    _ = (write_bytes("ann", "oo", 100ms), send("bo", "give spare to ann"))
    expect receive("ann").starts_with("* The Bo family left gift 1")
    expect_goodbye_after("ann", 2m)
  })
}

test "lines are answered alike wherever the network splits them" {
  with_server(() => {
    _ = found("ann")
    expected = "{send("ann", "look")}\n\n{send("ann", "home")}\n\n{send("ann", "")}\n\n"
    lines = "{"look".pad_end(1_024)}\r\nhome\n\n"
    split = each(1, 1_024, 1_025, 1_026, 1_028, 1_031)
    replies = [lines[..split], lines[split..]].map(part => write_bytes("ann", part, 1s).bytes())
    expect concat([replies[0], replies[1]]) == expected
  })
}

test "a player is told when the server shuts down" {
  with_server(() => {
    _ = found("ann")
    scenarios.send_sigterm()
    expect receive("ann") == "! The harbor is closing for now. Your jars will keep."
  })
}

test "a line may have 1,024 bytes, and a longer one closes the connection" {
  with_server(() => {
    if each(false, true) { _ = found("ann") } else { connect("ann") }
    expect not send("ann", "help".pad_end(1_024)).starts_with("!")
    last = write_bytes("ann", "{"help".pad_end(1_025)}\n", 5s)
    expect last.bytes() == "! That line was too long.\n\n" and last.is_closed()
  })
}

test "the server starts on a full disk, and shows a kitchen" {
  with_server(() => {
    way_back = found("ann")
    power_loss()
    move_clock(day * 2)
    set_disk_fault(:full)
    start([])
    come_back("later", way_back)
    expect send("later", "look").contains("mother  dormant")
  })
}
