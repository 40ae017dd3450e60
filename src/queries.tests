// Each test plays one game in two worlds that differ only in a secret, and compares every reply
// that a player who mustn't know it could get.
import random
import ./guide
import ./household { KeyHash }
import ./playing { Game }
import ./random_play { families }

const turns_in_a_game = 200

// Every command that works without arguments, and those that name a jar or a recent gift. Taking
// the words from the help means that a new command is tried too.
fn Game.probes(self, family: Name) -> List<Text> {
  var lines = guide.help().lines().map(form => "{form.trim().cut(' ').0}")
  for jar in @household(family).jars { lines.append(["look {jar.name}", "tree {jar.name}"]) }
  for number in 1..=@world.quays.next_number() {
    lines.append(["tree {number}", "take {number}", "quay before {number}"])
  }

  lines
}

// Returns the reply that a line would get, and leaves the game as it is.
fn Game.reply_to(self, family: Name, line: Str) -> Text {
  var trial = copy self
  trial.send(family, line)
}

fn expect_same_view(first: Game, second: Game, family: Name) {
  for line in first.probes(family) {
    expect first.reply_to(family, line) == second.reply_to(family, line)
  }
}

test "no reply to any player depends on a household's key" (seed: u64, key_hashes: [KeyHash; 3]) {
  set_time_limit(120s)
  var rng = random.new(seed), same_rng = random.new(seed)
  var first = random_play.new_game(edit rng)
  var second = random_play.new_game(edit same_rng, key_hashes)
  for count in 1..=turns_in_a_game {
    turn = random_play.next_turn(edit first, edit rng)
    (second.now, second.weather) = (first.now, first.weather)
    expect first.send(turn.family, turn.line) == second.send(turn.family, turn.line)
    if count % 50 == 0 {
      for family in families { expect_same_view(first, second, family) }
    }
  }
}

// Ann leaves gift 1 for Bo, in the port that everyone is in.
fn Game.with_gift_for_bo(self, note: Str) -> Game {
  var game = copy self
  game.play("ann", ["divide mother secret", "give secret to bo {note}"])
  game
}

test "no reply to others depends on a gift's note until the gift is collected" (
  seed: u64,
  note: names.Note,
) {
  set_time_limit(120s)
  var rng = random.new(seed)
  start = random_play.new_game(edit rng)
  var first = start.with_gift_for_bo(note), second = start.with_gift_for_bo("The flour is rye")
  expect_same_view(first, second, "cy")
  for count in 1..=turns_in_a_game {
    turn = random_play.next_turn(edit first, edit rng)
    if turn.family == "bo" and turn.line.starts_with("take 1 ") { continue }

    // Ann may take it back, and then it's never told.
    (second.now, second.weather) = (first.now, first.weather)
    replies = (first.send(turn.family, turn.line), second.send(turn.family, turn.line))
    if turn.family == "cy" { expect replies.0 == replies.1 }
    if count % 20 == 0 { expect_same_view(first, second, "cy") }
  }
}

test "a note is shown to its giver and its receiver, and once it's collected, to anyone" {
  var game = playing.new_game(families).with_gift_for_bo("The flour is rye")
  for (family, line) in [("ann", "quay"), ("bo", "quay"), ("bo", "letters"), ("bo", "take 1")] {
    expect game.send(Name(family), line).contains("The flour is rye")
  }

  expect game.send("bo", "tree gift-1").contains("The flour is rye")
  expect game.send("cy", "tree 1").contains("The flour is rye")
}

test "however a gift is addressed, its giver is warned exactly if others will read their words" {
  address = each("to bo", "bo", "to the bo family", "To The BO Family")
  words = each("", "  ", "zzz", "family zzz", "to zzz")
  var game = playing.new_game(families)
  game.play("ann", ["divide mother spare"])
  reply = game.send("ann", "give spare {address} {words}")
  game.play("bo", ["take 1"])
  is_public = game.probes("cy").any(line => game.reply_to("cy", line).contains("zzz"))
  expect reply.ends_with("\nOnce it's collected, anyone can read your note.") == is_public
}

// Every reply that can show a note to its giver, its receiver or a third family.
fn replies_about_gift(note: Str) -> List<Text> {
  var game = playing.new_game(families).with_gift_for_bo(note), replies = List<Text>()
  for _ in ["waiting", "collected"] {
    for family in families {
      replies.append(game.probes(family).map(line => game.reply_to(family, line)))
    }

    _ = game.send("bo", "take 1")
  }

  replies
}

type WordSize = Int where 1 <= it <= 15
type WordSizes = List<WordSize> where it.size <= 6

test "a note stays inside one line of any reply that shows it" (word_sizes: WordSizes) {
  note = (["Dear"] + word_sizes.map(size => "x".repeat(size))).join(" ")
  expected = replies_about_gift("Hello").map(reply => reply.replace("\"Hello\"", "\"{note}\""))
  expect replies_about_gift(note) == expected
}
