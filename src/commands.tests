import ./home { Recipe }
import ./playing { Game, game_on_day, game_with_whey, new_game }

test "a household lands in Bellhaven with one jar" {
  var game = new_game(["ann"])
  expect game.send("ann", "look") == """
    Day 1, Bellhaven. It's 18 C, and the flour is wheat.
    Trunks crowd the quay, and nobody here was born here.
      mother  lively  6,000 cells  embermoss 50%, bellows 25%, 1 more
    """
  expect game.send("ann", "look mother") == """
    mother: lively, 6,000 cells
      embermoss  3,000  50%  ##########
      bellows    1,500  25%  #####
      tawnycap   1,500  25%  #####
    """
}

test "feeding takes a day each time, and says what changed" {
  var game = new_game(["ann", "bo"])
  expect game.send("ann", "feed mother 3").starts_with("""
    You feed mother on wheat for 3 days. The flour brings milkmaid. Bellows gains
    ground.
    """)
  game.play("bo", ["feed mother", "feed mother", "feed mother"])
  expect game.jar("ann", "mother").culture == game.jar("bo", "mother").culture
  expect game.household("ann").day == 4
}

test "a feeding says when it changes little, and when a strain dies out" {
  var game = new_game(["ann"])
  game.play("ann", ["feed mother 14"])
  expect game.send("ann", "feed mother")
    .starts_with("You feed mother on wheat for 1 day. The balance hardly shifts.")
  expect game.send("ann", "feed mother 14").starts_with("""
    You feed mother on wheat for 14 days. The balance hardly shifts. That's the
    last of the tawnycap.
    mother: lively, 10,000 cells
    """)
}

test "a bad request to feed is told why" {
  var game = new_game(["ann"])
  expect game.send("ann", "feed aunt") == "! You have no jar called aunt."
  expect game.send("ann", "feed") == "! It goes like this: feed JAR [DAYS]"
  days = each("0", "15", "-1", "x", "99999999999999999999")
  expect game.send("ann", "feed mother {days}") == "! That needs a number from 1 to 14."
}

test "dividing an odd count leaves the spare cell behind, and blending undoes it" {
  var game = new_game(["ann"])
  game.play("ann", ["feed mother"])
  whole = game.jar("ann", "mother").culture
  game.play("ann", ["divide mother small 1%", "divide mother half"])
  expect game.jar("ann", "small").culture.count(:bellows) == whole.count(:bellows) / 100
  expect game.jar("ann", "half").culture.total() < game.jar("ann", "mother").culture.total()

  game.play("ann", ["blend mother into small", "blend half small", "rename small mother"])
  expect game.household("ann").jars.map(jar => jar.culture) == [whole]
}

test "each small change to the shelf says what was done" {
  var game = new_game(["ann"])
  expect game.send("ann", "revive mother") == "mother is already bubbling."
  game.play("ann", ["divide mother spare 10"])
  expect game.send("ann", "spoon 50% of spare into mother")
    .starts_with("You stir 50% of spare into mother.\nmother: lively, 5,700 cells\n")
  expect game.send("ann", "rename spare crumb") == "You scratch out spare, and write crumb."
  expect game.send("ann", "toss crumb")
    == "You tip crumb off the quay, and the gulls take an interest."
}

test "a bad request about the shelf is told why" {
  var game = new_game(["ann"])
  game.play("ann", ["divide mother pinch 1"])
  for (line, refusal) in [
    ("divide mother pinch", "You already have a jar called pinch."),
    ("rename mother pinch", "You already have a jar called pinch."),
    ("divide mother all 100", "That needs a number from 1 to 99."),
    ("divide pinch speck 1", "There's too little in pinch to spoon that out. Feed it first."),
    ("blend mother into mother", "A jar can't be poured into itself."),
    ("blend aunt into mother", "You have no jar called aunt."),
  ] {
    expect game.send("ann", line) == "! {refusal}"
  }

  for i in 2..8 { game.play("ann", ["divide mother jar-{i}"]) }
  expect game.send("ann", "divide mother ninth") == "! Your shelf holds only 8 jars."
}

test "a jar holds ten feedings, and no more" {
  var game = new_game(["ann"])
  game.play("ann", ["divide mother crock", "feed crock"])
  for _ in 0..9 {
    game.play("ann", ["divide mother more", "feed more", "feed mother", "blend more crock"])
  }

  expect game.send("ann", "blend mother crock") == "! That would make crock overflow."
}

test "any jar can be tossed but the last with the heirloom" {
  var game = new_game(["ann"])
  game.play("ann", ["feed mother 14", "divide mother wild 1", "divide mother spare", "toss spare"])
  expect not game.jar("ann", "wild").culture.has(:embermoss)
  expect game.send("ann", "toss mother") == last_cell
  game.play("ann", ["toss wild"])
}

const last_cell = "! mother has the last cell of your embermoss. To grow more: divide mother NEW 99, then feed mother"

test "a family that's down to one cell of its heirloom is told how to grow more" {
  var game = new_game(["ann", "bo"])
  game.stock("ann", "pot", [(:embermoss, 3_000), (:milkmaid, 1_500), (:bellows, 1_500)])
  game.play("ann", ["toss mother", "rename pot mother"])
  divide_first = "! mother has the last of your embermoss. Divide it first."
  expect game.send("ann", "toss mother") == divide_first

  game.play("ann", ["feed mother 14"])
  expect game.jar("ann", "mother").culture.count(:embermoss) == 1
  for line in ["toss mother", "leave mother", "give mother to bo"] {
    expect game.send("ann", line) == last_cell
  }

  game.play("ann", ["divide mother x 99", "feed mother"])
  expect game.jar("ann", "mother").culture.count(:embermoss) == 39
  expect game.send("ann", "toss mother") == divide_first
  game.play("ann", ["divide mother y", "toss mother"])
}

// Does what a refusal over the heirloom in pot says to do, and tosses what it spoons out to grow
// more.
fn Game.follow(edit self, refusal: Str) {
  if refusal.ends_with("Divide it first.") { return @play("ann", ["divide pot spare"]) }
  steps = refusal.cut_text("To grow more: ").1 else panic("there's no advice in {refusal}")
  for step in steps.split_text(", then ") { @play("ann", [step.replace("NEW", "waste")]) }
  @play("ann", ["toss waste"])
}

test "a player who does as a refusal says can part with any last jar, in any port" {
  set_time_limit(120s)
  homeland = each(home.Homeland.all)
  var game = new_game(["ann", "bo"], Recipe { ..playing.usual_recipe, homeland })
  _ = game.send("ann", "sail {each(Port.all).name}")
  (cells, others) = (each(1, 2, 3), each(2, 10_000, 99_997))
  game.stock("ann", "pot", [
    (homeland.heirloom, cells),
    (each(Strain.monsoon, :ashwhisker), others),
  ])
  game.play("ann", ["toss mother"])
  line = each("toss pot", "leave pot", "give pot to bo")

  // A single cell has to be grown before it can be divided, and twice over in the fullest jars.
  for _ in 0..(if cells > 1 { 1 } else if others <= 10_000 { 2 } else { 3 }) {
    reply = game.send("ann", line)
    if not reply.starts_with("!") { return }
    game.follow(reply)
  }

  game.play("ann", [line])
}

test "drying favors the heirloom, and flakes have to be soaked before they're used" {
  var game = new_game(["ann"])
  game.play("ann", ["divide mother wet", "dry mother"])
  flakes = game.jar("ann", "mother").culture
  expect flakes.strains().map(strain => flakes.count(strain)) == [1_425, 450, 413]
  for line in ["feed mother", "dry mother", "blend wet mother", "blend mother wet"] {
    expect game.send("ann", line) == "! mother is dried. First: revive mother"
  }

  game.play("ann", ["divide mother pinch", "revive", "revive mother", "revive mother"])
  expect game.jar("ann", "pinch").condition is :dried
  expect game.jar("ann", "mother").condition is :lively and game.household("ann").day == 3
}

test "after any absence the jars are dormant, and reviving them restores everything" {
  var game = new_game(["ann"])
  game.play("ann", ["divide mother flakes", "dry flakes", "divide mother spare", "feed mother"])
  left = game.household("ann")
  game.now += each(24h, 24h * 365 * 1_000)
  expect game.household("ann").jars.map(jar => jar.condition) == [:dormant, :dried, :dormant]
  expect game.send("ann", "feed mother") == "! mother is dormant. First: revive mother"

  game.play("ann", ["revive spare"])
  expect game.jar("ann", "mother").condition is :dormant
  game.play("ann", ["revive"])
  expect game.household("ann").jars == left.jars and game.household("ann").day == left.day
}

test "a player who keeps coming back isn't absent, even if the clock is set back" {
  var game = new_game(["ann"])
  for step in [24h - 1ms, 24h - 1ms, -1_000h] {
    game.now += step
    game.play("ann", ["feed mother"])
  }
}

test "a voyage changes lively jars and spares dried ones" {
  var game = new_game(["ann"])
  game.play("ann", ["divide mother flakes", "dry flakes"])
  flakes = game.jar("ann", "flakes")
  game.weather = :gale
  expect game.send("ann", "sail to Skarvik").starts_with("""
    You board the Second Chance for Skarvik. A north gale drives icy water through
    the deck seams. For 4 days the hold stays near 7 C. Of mother, 73% pulls
    through, and tawnycap loses ground.
    Day 6, Skarvik.
    """)
  expect game.jar("ann", "flakes") == flakes

  game.play("ann", ["feed mother"])
  expect game.jar("ann", "mother").culture.has(:ashwhisker)
}

test "no ship goes home, or to the port that it's in" {
  var game = new_game(["ann"])
  expect game.send("ann", "sail ulmark") == "! No ship goes there. Try: ports"
  expect game.send("ann", "sail bellhaven") == "! You're already in Bellhaven."
}

test "a bake gives tasting notes, and is remembered" {
  var game = new_game(["ann"])
  expect game.send("ann", "bake mother") == """
    You bake with mother. The loaf is tall and full of glossy holes, and tastes of
    birch smoke, toasted hazelnuts and green apple sharpness.
             loaf  home
      rise     65    34  #######++++++
      tang     25    29  #####.
      cream     5    35  #......
      fruit    17    12  ##+
      malt     27     8  ##+++
      smoke    32    49  ######....
    It's 29% like home. Somebody's bread, but not yours. It wants more cream and
    less rise.
    """
  expect game.send("ann", "home").ends_with("Your nearest so far was 29%.")
  expect game.household("ann").day == 2

  game.play("ann", ["dry mother"])
  expect game.send("ann", "bake mother") == "! mother is dried. First: revive mother"
}

test "the family's reaction to a loaf changes at 30%, 55% and 75% like home" {
  (bellows, verdict) = each(
    (2_600, "It's 75% like home. The smell brings your mother to the kitchen door."),
    (2_700, "It's 74% like home. Your father stops chewing for a moment, and then goes on."),
    (6_300, "It's 55% like home. Your father stops chewing for a moment, and then goes on."),
    (6_400, "It's 54% like home. The children eat it happily. They don't remember."),
    (15_000, "It's 30% like home. The children eat it happily. They don't remember."),
    (15_100, "It's 29% like home. Somebody's bread, but not yours."),
  )
  var game = new_game(["ann"])
  game.stock("ann", "pot", [
    (:embermoss, 4_000),
    (:milkmaid, 3_500),
    (:ashwhisker, 2_500),
    (:bellows, bellows),
  ])
  expect game.send("ann", "bake pot").replace("\n", " ").contains(verdict)
}

test "who shows where each household is, and what it longs for" {
  var game = new_game(["ann", "bo"])
  game.now += 24h
  game.play("bo", ["revive", "bake mother", "sail zafira"])
  expect game.send("ann", "who") == """
    Households, the latest to be active first:
      family  port       heirloom   longs for           nearest
      Bo      Zafira     embermoss  smoke, cream, tang      29%
      Ann     Bellhaven  embermoss  smoke, cream, tang        -  away
    """
}

test "who lists only the twenty households that were active last" {
  var game = new_game([])
  for i in 1..=21 {
    game.now += 1s
    game.found(Name("family-{i}"), playing.usual_recipe)
  }

  rows = game.send("family-1", "who").lines()[2..].map(row => "{row.trim().cut(' ').0}")
  expect rows == List.filled_by(20, at => "Family-{21 - at}")
}

test "spooning is dividing and then blending, with no need for a spare jar" {
  var game = new_game(["ann", "bo"])
  for family in ["ann", "bo"] { game.play(family, ["divide mother dough", "feed dough"]) }
  game.play("ann", ["spoon 15% of mother into dough"])
  game.play("bo", ["divide mother spare 15", "blend spare into dough"])
  expect game.household("ann").jars.map(it => it.culture)
    == game.household("bo").jars.map(it => it.culture)

  expect game.send("ann", "spoon 5 dough into dough") == "! A jar can't be poured into itself."
  game.play("ann", ["dry mother"])
  expect game.send("ann", "spoon 5 mother into dough") == "! mother is dried. First: revive mother"
}

// ## Skimming

fn Game.cells(self, jar: Name) -> List<(Strain, Int)> {
  culture = @jar("ann", jar).culture
  culture.strains().map(strain => (strain, Int(culture.count(strain))))
}

fn Game.expect_refusal(edit self, line: Str, refusal: Str) {
  before = @household("ann")
  expect @send("ann", line) == "! {refusal}"
  expect @household("ann") == before
}

test "each skim takes a day and the commonest strain, until only one is left" {
  var game = game_with_whey()
  mother = game.jar("ann", "mother")
  expect game.send("ann", "skim whey") == """
    You skim the dewbell off whey.
    whey: lively, 2,002 cells
      milkmaid    1,917  96%  ###################
      ashwhisker     85   4%  #
    """
  expect game.household("ann").day == 21

  reply = game.send("ann", "Skim Whey")
  expect reply == "You skim the milkmaid off whey.\n{game.send("ann", "look whey")}"
  expect game.cells("whey") == [(:ashwhisker, 85)] and game.household("ann").day == 22

  game.expect_refusal("skim whey", "whey is all ashwhisker, so there'd be nothing left.")
  expect game.jar("ann", "mother") == mother
}

test "of strains with equally many cells, the one that's listed first is skimmed" {
  (vixen, gone, kept) = each((1_500, "milkmaid", Strain.vixen), (1_501, "vixen", Strain.milkmaid))
  var game = game_on_day(20)
  mother = game.jar("ann", "mother")
  game.stock("ann", "even", [(:vixen, vixen), (:milkmaid, 1_500), (:bellows, 1_499)])
  expect game.send("ann", "skim even")
    .starts_with("You skim the {gone} off even.\neven: lively, 2,999 cells\n")
  expect game.cells("even") == [(kept, 1_500), (:bellows, 1_499)]
  expect game.jar("ann", "mother") == mother
}

test "a jar with one cell of every strain is skimmed in the order that strains lists them" {
  var game = game_on_day(20)
  game.stock("ann", "all", Strain.all.map(strain => (strain, 1)))
  rows = game.send("ann", "strains").lines()[2..11].map(row => "{row.trim().cut(' ').0}")
  for name in rows {
    expect game.send("ann", "skim all").starts_with("You skim the {name.trim_suffix("*")} off all.")
  }

  game.expect_refusal("skim all", "all is all saltlark, so there'd be nothing left.")
}

test "a bad request to skim is told why" {
  var game = game_with_whey()
  game.expect_refusal("skim nope", "You have no jar called nope.")
  for line in ["skim", "skim whey dewbell"] {
    game.expect_refusal(line, "It goes like this: skim JAR")
  }

  game.stock("ann", "plain", [(:vixen, 100)])
  game.now += 24h
  for jar in ["whey", "plain"] {
    game.expect_refusal("skim {jar}", "{jar} is dormant. First: revive {jar}")
  }

  game.play("ann", ["revive", "dry whey"])
  game.expect_refusal("skim whey", "whey is dried. First: revive whey")
}

const last_dewbell = "mother has the last of your dewbell. Divide it first."

test "the last of a family's heirloom can't be skimmed off until the jar is divided" {
  var game = game_on_day(20)
  expect game.cells("mother") == [(:dewbell, 3_000), (:bellows, 1_500), (:tawnycap, 1_500)]
  game.expect_refusal("skim mother", last_dewbell)
  game.play("ann", ["divide mother spare", "dry spare", "skim mother"])
  expect game.cells("mother") == [(:bellows, 750), (:tawnycap, 750)]
}

test "an heirloom that's waiting on the quay doesn't let the last on the shelf be skimmed" {
  var game = game_on_day(20)
  game.play("ann", ["divide mother spare", "leave spare"])
  game.expect_refusal("skim mother", last_dewbell)
}

test "any other strain can be skimmed off the last jar with the heirloom, even another heirloom" {
  var game = game_on_day(20)
  game.stock("ann", "pot", [(:saltlark, 900), (:vixen, 500), (:dewbell, 1)])
  game.play("ann", ["toss mother", "skim pot", "skim pot"])
  expect game.cells("pot") == [(:dewbell, 1)]
  game.expect_refusal("skim pot", "pot is all dewbell, so there'd be nothing left.")
}

test "the last cell of an heirloom can't be skimmed off, even where it ties for the commonest" {
  var game = game_on_day(20)
  game.stock("ann", "pot", [(:dewbell, 1), (:saltlark, 1)])
  game.play("ann", ["toss mother"])
  game.expect_refusal(
    "skim pot",
    "pot has the last cell of your dewbell. To grow more: divide pot NEW 99, then feed pot",
  )
}
