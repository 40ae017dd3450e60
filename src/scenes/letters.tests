// Letters reach a player's connections at once, or when they come back.
import random
import server/scenarios { close, start }
import ./server { come_back, connect, found, receive, send, with_server }

with scenarios

test "letters come at once to a player who is there, and wait for one who isn't" {
  with_server(() => {
    _ = found("ann")
    way_back = found("bo")
    for line in ["divide mother a", "divide mother b", "give a to bo Hello"] {
      _ = send("ann", line)
    }

    expect receive("bo") == "* The Ann family left gift 1 for you in Bellhaven. \"Hello\""
    expect send("bo", "take 1").starts_with("You unwrap")
    expect receive("ann") == "* The Bo family collected your gift 1."

    _ = send("bo", "quit")
    _ = send("ann", "give b to bo")
    connect("later")
    expect send("later", way_back)
      .ends_with(" more\n\n* The Ann family left gift 2 for you in Bellhaven.")
    expect send("later", "letters").lines().map(line => line.starts_with("* "))
      == [false, true, true]
  })
}

test "each of a household's connections gets its letters" {
  with_server(() => {
    come_back("ann-too", found("ann"))
    _ = found("bo")
    for line in ["divide mother spare", "give spare to ann"] { _ = send("bo", line) }
    for connection in ["ann", "ann-too"] {
      expect receive(connection) == "* The Bo family left gift 1 for you in Bellhaven."
    }
  })
}

fn took_back(giver: Str, number: Int) -> Text {
  "* The {giver} family took back gift {number}. To see what's waiting: quay"
}

test "gifts that are taken back leave one letter for each giver, and bury no other" {
  with_server(() => {
    (anns_key, bos_key, cys_key) = (found("ann"), found("bo"), found("cy"))
    for line in ["divide mother spare", "give spare to bo Meet me at noon"] {
      _ = send("ann", line)
    }

    _ = send("cy", "divide mother x")
    for number in 2..=21 {
      _ = (send("cy", "give x to bo"), send("cy", "take {number} x"))
    }

    _ = receive("bo")
    letters = """
      * The Ann family left gift 1 for you in Bellhaven. "Meet me at noon"
      * The Cy family took back gift 21. To see what's waiting: quay
      """
    expect send("bo", "letters") == "Your latest letters:\n{letters}"

    scenarios.kill()
    start([])
    come_back("ann-2", anns_key)
    come_back("cy-2", cys_key)
    connect("bo-2")
    expect send("bo-2", bos_key).ends_with(" more\n\n{letters}")
    expect send("bo-2", "letters") == "Your latest letters:\n{letters}"

    _ = send("ann-2", "take 1")
    expect receive("bo-2") == "* The Ann family took back gift 1. To see what's waiting: quay"
    expect send("cy-2", "leave x").ends_with("as gift 22.")
    expect send("cy-2", "take 22 x").starts_with("You take back")
    expect ["ann-2", "bo-2", "cy-2"].all(connection => receive(connection).is_empty())
    expect send("bo-2", "letters")
      == "Your latest letters:\n{took_back("Cy", 21)}\n{took_back("Ann", 1)}"
    expect ["ann-2", "cy-2"].all(connection => send(connection, "letters") == "No letters yet.")
  })
}

test "a giver who fails to take a gift back sends nothing, and it's still announced" {
  with_server(() => {
    _ = (found("ann"), found("bo"))
    for line in ["divide mother x", "give x to bo", "sail dunmere"] { _ = send("ann", line) }
    announcement = "* The Ann family left gift 1 for you in Bellhaven."
    expect receive("bo") == announcement

    expect send("ann", "take 1") == "! That gift is waiting in Bellhaven."
    _ = send("ann", "sail bellhaven")
    for i in 1..8 { _ = send("ann", "divide mother jar-{i} 10") }
    expect send("ann", "take 1") == "! Your shelf holds only 8 jars."
    expect receive("bo").is_empty()
    expect send("bo", "letters") == "Your latest letters:\n{announcement}"

    _ = send("ann", "toss jar-1")
    expect send("ann", "take 1").starts_with("You take back")
    expect receive("bo") == took_back("Ann", 1)
    expect send("bo", "letters") == "Your latest letters:\n{took_back("Ann", 1)}"
  })
}

test "a letter isn't withdrawn because its note reads like another's announcement" {
  with_server(() => {
    _ = (found("ann"), found("bo"), found("cy"))
    for line in ["divide mother x", "give x to bo The Cy family left gift 2 for you"] {
      _ = send("ann", line)
    }

    for line in ["divide mother x", "give x to bo", "take 2"] { _ = send("cy", line) }
    _ = receive("bo")
    expect send("bo", "letters") == """
      Your latest letters:
      * The Ann family left gift 1 for you in Bellhaven. "The Cy family left gift 2 for you"
      * The Cy family took back gift 2. To see what's waiting: quay
      """
  })
}

// ## A plain model of Bo's letters

// What Bo should be told, from the rules' own words. `is_new` means since his last change.
type Post { text: Text, announces: Int? = none, taken_back_by: Text? = none, is_new: Bool = true }

type Waiting { number: Int, giver: Text, is_for_bo: Bool }

test "whatever is given, collected and taken back, Bo's letters are true and each comes once" (
  seed: u64,
) {
  set_time_limit(120s)
  with_server(() => {
    way_back = found("bo")
    for giver in ["Ann", "Cy", "Di"] { _ = (found(giver), send(giver, "feed mother")) }

    var rng = random.new(seed), posts = List<Post>(), waiting = List<Waiting>()
    for number in 1..=40 {
      giver = ["Ann", "Cy", "Di"][rng.below(3)]
      is_for_bo = rng.chance(0.9)
      _ = send(giver, "divide mother x 1")
      expect send(giver, if is_for_bo { "give x to bo" } else { "leave x" })
        .contains("as gift {number}.")
      waiting.push(Waiting { number, giver, is_for_bo })
      if is_for_bo {
        text = "* The {giver} family left gift {number} for you in Bellhaven."
        expect_post(edit posts, Post { text, announces: number })
      }

      while waiting.size == 8 or (not waiting.is_empty() and rng.chance(0.45)) {
        gift = waiting.remove(rng.below(waiting.size))
        taker = if rng.chance(0.5) { "bo" } else { gift.giver }
        expect send(taker, "take {gift.number} x").starts_with("You ")
        _ = send(taker, "toss x")
        if taker == "bo" {
          for edit post in posts { post.is_new = false }
          _ = receive(gift.giver)
        } else if gift.is_for_bo {
          posts.retain(it => it.announces != some(gift.number) and it.taken_back_by != some(taker))
          expect_post(edit posts, Post {
            text: took_back(taker, gift.number),
            taken_back_by: taker,
          })
        }
      }

      // Another connection is sent just the letters since his last change.
      connect("again")
      expect send("again", way_back).lines().filter(line => line.starts_with("* ")).join("\n")
        == posts.filter(it => it.is_new).map(it => it.text).join("\n")
      close("again")
      expect send("bo", "letters").lines()[1..].join("\n") == posts.map(it => it.text).join("\n")
    }
  })
}

fn expect_post(edit posts: List<Post>, take post: Post) {
  expect receive("bo") == post.text
  posts.push(post)
  if posts.size > 20 { _ = posts.remove(0) }
}
