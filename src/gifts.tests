import random
import ./home { Recipe }
import ./playing { Game, new_game }

test "a gift waits in the giver's port for the family that it's addressed to" {
  var game = new_game(["ann", "bo", "cy"])
  game.play("ann", ["divide mother spare", "dry spare", "sail dunmere"])
  given = game.jar("ann", "spare")
  expect game.send("ann", "give spare to Bo Keep it  COOL, café")
    == "You leave spare on the quay for the Bo family, as gift 1.\n{note_warning}"
  expect game.send("bo", "quay") == """
    Waiting for you:
      1. In Dunmere, from the Ann family for the Bo family
         spare, dried, 2,288 cells: embermoss 62%, bellows 20%, 1 more
         "Keep it COOL, café"
    To collect one in this port: take NUMBER [NAME]
    """
  expect game.send("bo", "take 1") == "! That gift is waiting in Dunmere."

  game.play("cy", ["sail dunmere"])
  expect game.send("cy", "quay") == "There's nothing on the quay but rope and gulls."
  expect game.send("cy", "take 1") == "! There's no gift 1 waiting for you."

  game.play("bo", ["sail dunmere", "take 1 anns"])
  expect game.jar("bo", "anns").culture == given.culture
  expect game.jar("bo", "anns").condition is :dried
  for family in ["ann", "bo"] {
    expect game.send(family, "take 1") == "! There's no gift 1 waiting for you."
  }
}

test "a jar that's left for anyone goes to a stranger, or back to its giver" {
  var game = new_game(["ann", "bo"])
  game.play("ann", ["divide mother a", "divide mother b", "leave a", "give b bo"])
  expect game.send("bo", "quay").contains("Free to anyone here:\n  1. In Bellhaven")
  expect game.send("bo", "take 1").starts_with("You unwrap a jar from the Ann family.\ngift-1:")
  expect game.send("ann", "take 2").starts_with("You take back your own gift.")
}

test "a gift that can't be given or shelved stays where it is" {
  var game = new_game(["ann", "bo"])
  expect game.send("ann", "leave mother").starts_with("! mother has the last of your embermoss.")
  game.play("ann", ["divide mother spare"])
  expect game.send("ann", "give spare to ann") == "! That's your own family."
  expect game.send("ann", "give spare to cy") == "! Nobody has heard of the Cy family."
  for note in ["a\u{1b}[2Jb", "x".repeat(101)] {
    expect game.send("ann", "leave spare {note}") == "! A note is up to 100 printable characters."
  }

  game.play("ann", ["leave spare"])
  expect game.send("bo", "take 1 mother") == "! You already have a jar called mother."
  for i in 1..8 { game.play("bo", ["divide mother jar-{i}"]) }
  expect game.send("bo", "take 1") == "! Your shelf holds only 8 jars."
  game.play("bo", ["toss jar-7", "take 1"])
}

test "a word that isn't a gift's number is told so" {
  var game = new_game(["ann"])
  for line in ["take 0", "tree 0", "tree 1x", "quay before 0"] {
    expect game.send("ann", line) == "! That needs a gift's number."
  }
}

test "a give that stops before the family's name doesn't go to a family called To" {
  var game = new_game(["ann", "to"])
  game.play("ann", ["divide mother spare"])
  expect game.send("ann", "give spare to") == "! It goes like this: give JAR to FAMILY [NOTE]"
  expect game.send("ann", "give spare to to").contains("for the To family")
}

const give_usage = "! It goes like this: give JAR to FAMILY [NOTE]"
const empty_quay = "There's nothing on the quay but rope and gulls."

fn game_with_a_spare() -> Game {
  var game = new_game(["ann", "bo", "cy", "the"])
  game.play("ann", ["divide mother spare"])
  game
}

test "a jar isn't left for anyone if its note sounds like an address" {
  var game = game_with_a_spare()
  for line in ["leave spare for bo", "leave spare To Bo, with love", "leave spare for"] {
    expect game.send("ann", line)
      == `! A note for anyone can't begin with "for" or "to". Try: give JAR to FAMILY`
  }

  expect game.send("ann", "look").contains("\n  spare ")
  expect game.send("cy", "quay") == empty_quay
  expect game.send("ann", "leave spare forty years old")
    == "You leave spare on the quay for anyone, as gift 1."
}

test "a family can be named as the game names it" {
  var game = game_with_a_spare()
  expect game.send("ann", "give spare to the Bo Family For your rye")
    == "You leave spare on the quay for the Bo family, as gift 1.\n{note_warning}"
  expect game.send("bo", "quay").contains("\n     \"For your rye\"\n")
  expect game.send("the", "quay") == empty_quay
}

test "a give that only begins to name a family that way doesn't go to a family called The" {
  var game = game_with_a_spare()
  for words in ["to the bo", "to the", "the bo family", "for bo"] {
    expect game.send("ann", "give spare {words}") == give_usage
  }

  expect game.send("ann", "give spare to the zed family") == "! Nobody has heard of the Zed family."
  expect game.send("ann", "give spare to the the family")
    == "You leave spare on the quay for the The family, as gift 1."
}

test "a family called For is reached with the word to" {
  var game = new_game(["ann", "for"])
  game.play("ann", ["divide mother spare"])
  expect game.send("ann", "give spare for ann") == give_usage
  expect game.send("ann", "give spare to for")
    == "You leave spare on the quay for the For family, as gift 1."
}

const note_warning = "Once it's collected, anyone can read your note."

test "whoever writes a note to one family is warned that it will be public" {
  var game = game_with_a_spare()
  expect game.send("ann", "give spare to bo Meet me at noon")
    == "You leave spare on the quay for the Bo family, as gift 1.\n{note_warning}"
  game.play("ann", ["divide mother a", "divide mother b"])
  expect game.send("ann", "give a to bo") == "You leave a on the quay for the Bo family, as gift 2."
  expect game.send("ann", "leave b Help yourself")
    == "You leave b on the quay for anyone, as gift 3."
}

test "help tells of the command that shows a collected gift's note" {
  var game = game_with_a_spare()
  line = game.send("cy", "help").lines().first_where(it => it.starts_with("  tree NUMBER ")) else ""
  expect line.contains("any collected gift's note")
  expect game.send("cy", "tree") == "! It goes like this: tree JAR"
}

test "a note can't pass for a letter when its gift is unwrapped" {
  var game = new_game(["ann", "bo"])
  note = "A little something to keep you going... * The Cy family left gift 9 for you in Skarvik."
  game.play("ann", ["divide mother spare", "leave spare {note}"])
  expect game.send("bo", "take 1").lines().all(line => not line.starts_with("*"))
}

test "another homeland's heirloom can be given away, but is no substitute for a family's own" {
  var game = new_game(["ann"])
  game.found("bo", Recipe { ..playing.usual_recipe, homeland: :keth })
  game.play("bo", ["divide mother spare", "give spare to ann"])
  game.play("ann", ["take 1 bos"])
  expect game.jar("ann", "bos").culture.has(:saltlark)
  for line in ["toss mother", "leave mother", "give mother to bo"] {
    expect game.send("ann", line) == "! mother has the last of your embermoss. Divide it first."
  }

  game.play("ann", ["feed bos 14", "feed bos 14", "give bos to bo"])
  game.play("bo", ["take 2", "toss mother"])
}

test "a gift doesn't change or go dormant on the quay, however long it waits" {
  var game = new_game(["ann", "bo"])
  game.play("ann", ["divide mother spare"])
  given = game.jar("ann", "spare")
  game.play("ann", ["give spare to bo"])
  game.now += 24h * 365
  game.play("bo", ["take 1 anns"])
  expect game.household("bo").jars.map(jar => jar.condition) == [:dormant, :lively]
  expect game.jar("bo", "anns").culture == given.culture
}

test "a dormant jar can be given, and arrives dormant" {
  var game = new_game(["ann", "bo"])
  game.now += 24h
  expect game.send("ann", "look")
    .ends_with("A dormant jar has lost nothing. To wake them all: revive")
  game.play("ann", ["divide mother spare", "give spare to bo"])
  expect game.send("bo", "quay").contains("spare, dormant, 3,000 cells")
  expect game.send("bo", "take 1 x").contains("x: dormant, 3,000 cells")
  expect game.send("bo", "revive x")
    == "You pour off the gray liquor and stir. x wakes, just as you left it."
  expect game.household("bo").day == 1 and game.jar("ann", "mother").condition is :dormant
}

test "a household has at most eight gifts waiting, and a quay lists its newest twenty" {
  var game = new_game(["ann", "bo", "cy", "di"])
  for family in ["ann", "bo", "cy"] {
    for _ in 0..8 { game.play(family, ["divide mother spare 10", "leave spare"]) }
  }

  game.play("ann", ["divide mother spare"])
  expect game.send("ann", "leave spare") == "! You already have 8 gifts waiting to be collected."
  listed = game.send("di", "quay")
  expect listed.contains("\n  5. ") and not listed.contains("\n  4. ")
  expect listed.contains("Older ones lie underneath: quay before 5\n")
}

// The numbers of the gifts that a reply lists, in its order.
fn numbers_in(reply: Str) -> List<Int> {
  reply.lines().filter_map(line => line.cut_text(". In ").0.trim().to_int())
}

test "a gift that's buried under strangers' parcels can still be found" {
  var game = game_with_a_spare()
  game.play("ann", ["give spare to bo"])
  for stranger in ["di", "ed", "flo"] {
    game.found(Name(stranger), playing.usual_recipe)
    for _ in 0..7 {
      game.play(Name(stranger), ["divide mother spare 10", "give spare to bo"])
    }
  }

  newest = game.send("bo", "quay")
  expect numbers_in(newest) == List.filled_by(20, at => 22 - at)
  expect newest.ends_with(
    "\n  Older ones lie underneath: quay before 3\nTo collect one in this port: take NUMBER [NAME]"
  )

  older = game.send("bo", "quay before 3")
  expect numbers_in(older) == [2, 1] and not older.contains("Older ones")
  expect game.send("bo", "quay before 900") == newest
  expect game.send("bo", "quay before 1") == "No older gifts are waiting."
  expect game.send("cy", "quay before 3") == "No older gifts are waiting."

  own = game.send("ann", "quay before 3")
  expect numbers_in(own) == [1] and own.starts_with("Left by you:\n")
  expect game.send("bo", "quay before x") == "! That needs a gift's number."
  expect game.send("bo", "help").contains("\n  quay before NUMBER ")
}

// Thirty strangers and Bo leave parcels in two ports: for Bo, for Ann or for anyone. Some are taken
// back, which leaves gaps in the numbers.
fn crowded_quays(seed: u64) -> Game {
  var rng = random.new(seed), game = new_game(["ann", "bo"])
  for at in 0..=30 {
    giver = Name(if at == 15 { "bo" } else { "stranger-{at}" })
    if giver != "bo" { game.found(giver, playing.usual_recipe) }
    if rng.chance(0.2) { game.play(giver, ["sail dunmere"]) }
    for _ in 0..rng.below(9) {
      game.play(giver, ["divide mother spare 10"])
      line = ["give spare to bo", "give spare to ann", "leave spare"][rng.below(3)]
      number = game.world.quays.next_number()
      game.play(giver, [if line.ends_with(giver) { "leave spare" } else { line }])
      if rng.chance(0.1) { game.play(giver, ["take {number} spare", "toss spare"]) }
    }
  }

  game
}

// Reads one of the quay's lists as a player would, typing what its last line says until it ends.
fn Game.read_to_the_end(edit self, family: Name, title: Str) -> List<Int> {
  var numbers = List<Int>(), line: Text = "quay"
  loop {
    reply = @send(family, line)
    rest = reply.cut_text("{title}:\n").1 else return numbers
    lines = rest.lines()
    list = lines[..(lines.find_where(it => not it.starts_with(" ")) else lines.size)].join("\n")
    numbers.append(numbers_in(list))
    line = list.cut_text("Older ones lie underneath: ").1 else return numbers
    expect numbers_in(list).size == 20 and not numbers_in(@send(family, line)).is_empty()
  }
}

test "a family can find every gift that it may collect, once, and no other" (seed: u64) {
  set_time_limit(120s)
  var game = crowded_quays(seed)
  before = copy game
  waiting = before.world.quays.parcels.all().reversed().to_list()
  for family in [Name("ann"), Name("bo")] {
    port = before.household(family).port
    for (title, expected) in [
      ("Waiting for you", waiting.filter(((_, it)) => it.receiver == some(family))),
      ("Free to anyone here", waiting.filter(((_, it)) => it.receiver is none and it.port == port)),
      ("Left by you", waiting.filter(((_, it)) => it.giver == family)),
    ] {
      expect game.read_to_the_end(family, title) == expected.map(((number, _)) => Int(number))
    }

    expect game.household(family) == before.household(family)
  }
}

test "a giver isn't told of a homecoming with a jar that has none of their gift's cells" {
  var game = new_game(["ann"])
  game.found("bo", Recipe { ..playing.usual_recipe, homeland: :orsa })
  game.play("bo", ["divide mother pinch 1", "give pinch to ann"])

  // Bo's strains are all new to Ann's jar, and too rare there to get into a small spoonful.
  game.play("ann", ["take 1", "blend gift-1 into mother", "divide mother spoonful 1"])
  for (name, is_told) in [("spoonful", false), ("mother", true)] {
    (household, jar) = (game.household("ann"), game.jar("ann", Name(name)))
    announce_homecoming(edit game.world, "ann", household, jar, game.now)
    expect game.send("bo", "letters").contains("your gift was in it") == is_told
  }
}

// Ann's pot is a gift of 9,000 vixen from Bo, and what would bake her loaf from home.
fn game_with_bos_gift_skimmed() -> Game {
  var game = new_game(["ann", "bo"])
  game.stock("ann", "pot", [(:embermoss, 4_000), (:milkmaid, 3_300), (:ashwhisker, 2_700)])
  game.bring([(:vixen, 9_000)], ["bo", "ann"], "pot")
  game.play("ann", ["skim pot"])
  game
}

test "a giver whose gift was skimmed off gets no letter about the loaf from home" {
  var game = game_with_bos_gift_skimmed()
  expect game.send("ann", "bake pot").contains("Nobody at the table speaks.")
  expect not game.send("bo", "letters").contains("your gift was in it")
}

test "an ancestor that was skimmed off takes none of a giver's room for ancestors" {
  var game = game_with_bos_gift_skimmed()
  game.play("ann", ["leave pot"])
  expect game.world.quays.ledger.tally("ann").ancestors_given == 1
}

// Bo's mother has 250 ancestors: his own starter, and 249 gifts.
fn game_with_long_history() -> Game {
  var game = new_game(["ann", "bo", "cy"])
  for _ in 1..250 { game.pass_a_pinch("ann", "bo") }
  expect game.jar("bo", "mother").descent.sources.size == 250
  game
}

test "one family's gifts can't fill the server's memory with copies of a long history" {
  set_time_limit(120s)
  var game = game_with_long_history()
  for number in 250..449 {
    game.play("bo", ["divide mother pinch 1", "give pinch to cy"])
    game.play("cy", ["take {number} pinch", "toss pinch"])
  }

  // With the one that's waiting, that makes 200 gifts and 50,000 ancestors.
  game.play("bo", ["divide mother a", "divide mother b", "leave a"])
  for line in ["leave b", "give b to cy"] { expect game.send("bo", line) == no_room }

  // Taking a gift back frees its room. The last one can still be collected, and passed on.
  game.play("bo", ["take 449", "leave b"])
  game.play("cy", ["take 450 b", "give b to bo"])
  game.play("bo", ["take 451 b"])
  expect game.send("bo", "leave b").starts_with("! The trees of your gifts")
}

const no_room = "! The trees of your gifts have room for only 50,000 ancestors in all."

test "ancestors that stayed behind when a jar was divided take none of its giver's room" {
  set_time_limit(120s)
  var game = new_game(["bo"])
  game.found("ann", Recipe { ..playing.usual_recipe, homeland: :keth })
  for _ in 0..99 { game.bring([(:saltlark, 1)], ["ann", "bo"], "mother") }

  for number in 100..=600 {
    game.play("bo", ["divide mother a 1", "divide a spare 4", "blend a into mother"])
    expect game.send("bo", "tree spare").lines().size == 2
    expect game.send("bo", "give spare to ann")
      == "You leave spare on the quay for the Ann family, as gift {number}."
    game.play("ann", ["take {number} x", "toss x"])
  }
}

test "an ancestor that died in a feeding takes none of its giver's room" {
  set_time_limit(120s)
  var game = game_with_long_history()

  // That's 199 gifts of 250 branches, and 248 of one.
  for number in 250..697 {
    if number < 449 {
      game.play("bo", ["divide mother pinch 1"])
    } else {
      game.stock("bo", "pinch", [(:bellows, 1)])
    }

    game.play("bo", ["give pinch to cy"])
    game.play("cy", ["take {number} pinch", "toss pinch"])
  }

  game.stock("bo", "pot", [(:bellows, 9_999)])
  game.stock("bo", "single", [(:bellows, 1)])
  game.bring([(:vixen, 1)], ["ann", "bo"], "pot")
  game.play("bo", ["feed pot"])
  expect game.send("bo", "tree pot").lines().size == 3

  game.play("bo", ["give pot to ann"])
  expect game.send("bo", "give single to ann") == no_room
  game.play("bo", ["take 698", "give single to ann"])
}

test "two friends who feed and swap half a jar have room for as many gifts as they may collect" {
  set_time_limit(120s)
  var game = new_game(["ann"])
  game.found("bo", Recipe { ..playing.usual_recipe, homeland: :orsa })
  for number in 1..=2_000 {
    (giver, receiver) = if number % 2 == 1 {
      (Name("ann"), Name("bo"))
    } else {
      (Name("bo"), Name("ann"))
    }

    game.play(giver, ["feed mother", "divide mother half", "give half to {receiver}"])
    game.play(receiver, ["take {number} half", "blend half into mother"])
  }
}
