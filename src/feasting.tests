import random { Rng }
import ./almanac { Strain }
import ./home
import ./mailbox
import ./playing { Game, game_on_day, new_game }

test "feasts lists each port's heirlooms and loaf, but not its wild strain" {
  var game = new_game(["ann"])
  expect game.send("ann", "feasts") == """
    The feast loaves, from north to south. Each takes one wild strain too.
      port       heirlooms             rise  tang  cream  fruit  malt  smoke  ribbon
      Skarvik    honeyveil, saltlark     40    27     21     21    44     40  -
      Dunmere    embermoss, dewbell      24    41     51     31     3     21  -
      Bellhaven  dewbell, saltlark       37    42     34     24    24     10  -
      Castalla   embermoss, honeyveil    57    17     13     31    47     24  -
      Zafira     embermoss, saltlark     24    72     10     13    21     34  -
      Marabel    dewbell, honeyveil      43    20     31     72    17      0  -
    To bake for this port's feast: serve JAR
    """
}

test "a family hears of the feasts at its homecoming, and in home from then on" {
  hint = "\nThe ports have feasts of their own. Try: feasts"
  var game = new_game(["ann"])
  for line in ["bake mother", "home"] { expect not game.send("ann", line).contains("feasts") }
  expect game.come_home("ann").ends_with(hint)
  expect game.send("ann", "home").ends_with("You baked it again on day 3.{hint}")
  expect not game.send("ann", "bake mother").contains("feasts")
}

// Ann's heirloom is dewbell. She has baked her loaf from home, and is in Bellhaven on day 50.
fn game_with_fair(dewbell: Int, saltlark: Int, bellows: Int) -> Game {
  var game = game_on_day(49)
  _ = game.come_home("ann")
  game.stock("ann", "fair", [(:dewbell, dewbell), (:saltlark, saltlark), (:bellows, bellows)])
  game
}

test "a feast loaf wins the port's ribbon once, and the port keeps the jar" {
  var game = game_with_fair(3_500, 3_500, 3_000)
  who = game.send("ann", "who")
  expect game.send("ann", "serve fair") == """
    You bake with fair. The loaf is springy and even, and tastes of green apple
    sharpness, fresh buttermilk and a breath of pear.
             loaf  feast
      rise     37     37  #######
      tang     42     42  ########
      cream    34     34  #######
      fruit    24     24  #####
      malt     24     24  #####
      smoke    10     10  ##
    It's 100% like the feast loaf. Bellhaven keeps your jar, and gives you its ribbon, on day 51.
    """
  expect game.send("ann", "look fair") == "! You have no jar called fair."
  expect game.world.quays.parcels.size() == 0
  expect game.send("ann", "feasts").contains(" 24     10  day 51\n")
  expect not game.send("bo", "feasts").contains("day")
  expect game.send("ann", "who") == who and not who.contains("100%")
  expect game.send("ann", "serve mother") == "! You already have Bellhaven's ribbon."
}

test "a loaf that's just 90% like the feast loaf wins" {
  var game = game_with_fair(3_240, 3_240, 3_520)
  lines = game.send("ann", "serve fair").lines().map(line => "{line}")
  expect lines[3..9].map(line => line.words().list()[1]).join(" ") == "41 38 32 22 22 9"
  expect lines[9].starts_with("It's 90% like the feast loaf. Bellhaven keeps your jar")
}

test "a loaf that falls short takes a day, and changes nothing else" {
  (heirlooms, bellows, notes) = each(
    (3_200, 3_600, "\nIt's 89% like the feast loaf. It wants more tang and less rise."),
    (2_000, 6_000, "\nIt's 52% like the feast loaf."),
    (350, 300, "\nIt's 87% like the feast loaf."),
  )
  var game = game_with_fair(heirlooms, 0, bellows)
  game.bring([(:saltlark, heirlooms)], ["bo", "ann"], "fair")
  before = copy game
  reply = game.send("ann", "serve fair")
  expect reply.contains(notes)
  expect (reply.contains("too thin") and reply.contains("rise     18")) == (bellows == 300)

  ann = game.household("ann")
  expect ann.day == 51 and ann.jars == before.household("ann").jars
  expect ann.best_likeness == before.household("ann").best_likeness
  expect game.world.honors.standings.size() == 0
  expect game.world.mailbox("bo") == before.world.mailbox("bo")
}

const too_few_heirlooms =
  "! Bellhaven's feast needs a jar that's at least a fifth dewbell and a fifth saltlark."

test "a jar that's one cell short of a fifth of either heirloom is refused" {
  (dewbell, saltlark) = each((2_000, 1_999), (1_999, 2_000))
  var game = game_with_fair(dewbell, saltlark, 6_001)
  expect game.send("ann", "serve fair") == too_few_heirlooms
}

test "the last of a family's heirloom can't be served, even in a jar that wouldn't win" {
  var game = game_with_fair(3_500, 3_500, each(3_000, 9_000))
  game.play("ann", ["toss mother"])
  expect game.send("ann", "serve fair") == "! fair has the last of your dewbell. Divide it first."
}

test "the last cell of a family's heirloom can't be served" {
  var game = game_with_fair(1, 2, 2)
  game.play("ann", ["toss mother"])
  expect game.send("ann", "serve fair")
    == "! fair has the last cell of your dewbell. To grow more: divide fair NEW 99, then feed fair"
}

test "serve gives the first of its refusals that applies" {
  var game = game_with_fair(2_000, 1_999, 6_001)
  for line in ["serve mother", "serve aunt"] {
    expect game.send("bo", line) == "! First bake your own loaf from home."
  }

  game.play("ann", ["toss mother"])
  expect game.send("ann", "serve fair") == too_few_heirlooms
  game.now += 24h
  expect game.send("ann", "serve fair") == "! fair is dormant. First: revive fair"
  expect game.send("ann", "serve aunt") == "! You have no jar called aunt."

  game.stock("ann", "best", [(:dewbell, 3_500), (:saltlark, 3_500), (:bellows, 3_000)])
  game.play("ann", ["revive best", "serve best"])
  for line in ["serve fair", "serve aunt"] {
    expect game.send("ann", line) == "! You already have Bellhaven's ribbon."
  }
}

// ## Thanks

fn game_with_four_givers() -> Game {
  var game = game_with_fair(3_500, 0, 3_000)
  for _ in 0..2 { game.bring([(:saltlark, 480)], ["bo", "ann"], "fair") }
  game.bring([(:saltlark, 940)], ["cy", "ann"], "fair")
  game.bring([(:saltlark, 1_600)], ["ed", "di", "ann"], "fair")
  game
}

test "a win thanks each family whose own gifts are a tenth of the jar, and doesn't wake them" {
  var game = game_with_four_givers()
  game.now += 24h
  before = copy game
  game.play("ann", ["revive", "serve fair"])

  letter = "* The Ann family won Bellhaven's ribbon, and your gift was in it."
  for (name, thanks) in [("bo", 1), ("cy", 0), ("di", 1), ("ed", 0)] {
    family = Name(name)
    seen = before.world.mailbox(family).received
    expect mailbox.show(game.world.mailbox(family).after(seen)) == letter.repeat(thanks)
    expect game.world.honors.of(family).thanks == thanks
    expect game.world.households.get(family) == before.world.households.get(family)
  }

  expect game.send("ann", "who").count("  away") == 4
  expect game.send("ann", "honors") == """
    Honors from the feasts, the greatest first:
      family  ribbons  thanks
      Ann           1       0
      Bo            0       1
      Di            0       1
    You have 1 ribbon and 0 thanks.
    """
  expect game.send("cy", "honors").ends_with("\nYou have 0 ribbons and 0 thanks.")
}

test "a giver is thanked just when the tree shows their one gift as 10%" {
  cells = each(948..=952)
  var game = game_with_fair(3_500, 3_500 - cells, 3_000)
  game.bring([(:saltlark, cells)], ["bo", "ann"], "fair")
  expect game.send("ann", "tree fair").contains(" 10% gift 1") == (cells >= 950)
  game.play("ann", ["serve fair"])
  expect game.world.honors.of("bo").thanks == if cells >= 950 { 1 } else { 0 }
}

test "a gift of one cell earns a letter about a homecoming, but nothing for a win" {
  var game = new_game(["bo"])
  game.found("ann", home.Recipe { ..playing.usual_recipe, homeland: :lowen })
  game.stock("ann", "pot", [(:dewbell, 4_000), (:milkmaid, 3_500), (:ashwhisker, 2_500)])
  game.stock("ann", "fair", [(:dewbell, 3_500), (:saltlark, 3_500), (:bellows, 3_000)])
  for jar in [Name("pot"), Name("fair")] { game.bring([(:bellows, 1)], ["bo", "ann"], jar) }

  game.play("ann", ["bake pot"])
  letters = game.send("bo", "letters")
  expect letters.ends_with(
    "\n* The Ann family baked their morning plait at last, and your gift was in it."
  )
  expect game.send("bo", "honors") == "No family has won a ribbon yet."

  expect game.send("ann", "tree fair").contains("<1% gift 2")
  expect game.send("ann", "serve fair").contains("gives you its ribbon")
  expect game.send("bo", "letters") == letters
  expect game.send("bo", "honors").ends_with("You have 0 ribbons and 0 thanks.")
}

test "a family isn't thanked for its own cells, whether it took them back or was given them" {
  var game = game_with_fair(3_500, 0, 3_000)
  game.bring([(:saltlark, 3_500)], ["ann", "bo", "ann"], "fair")
  game.play("ann", ["leave fair", "take 3 fair", "serve fair"])
  expect game.world.honors.of("ann").thanks == 0 and game.world.honors.of("bo").thanks == 1
}

test "a giver whose gift was skimmed off the winning jar isn't thanked" {
  var game = game_on_day(19)
  _ = game.come_home("ann")
  mother = game.jar("ann", "mother")
  game.stock("ann", "fair", [(:dewbell, 3_500)])
  game.stock("ann", "dough", [(:bellows, 3_000)], from: :flour(:wheat))
  game.bring([(:saltlark, 3_500)], ["di", "ann"], "fair")
  game.bring([(:vixen, 5_000)], ["bo", "ann"], "fair")
  game.play("ann", ["blend dough into fair", "skim fair"])
  expect game.send("ann", "serve fair").ends_with(
    "It's 100% like the feast loaf. Bellhaven keeps your jar, and gives you its ribbon, on day 22."
  )

  letter = "* The Ann family won Bellhaven's ribbon, and your gift was in it."
  for (family, thanks) in [(Name("di"), 1), (Name("bo"), 0)] {
    expect game.world.honors.of(family).thanks == thanks
    expect game.send(family, "letters").count(letter) == thanks
  }

  expect game.jar("ann", "mother") == mother
}

// ## A plain model of the honors

const bakers: List<Name> = ["al", "ann", "ann-marie", "b"]

// Each port's two heirlooms and its wild strain, from north to south.
const menus: [[Strain; 3]; 6] = [
  [:honeyveil, :saltlark, :ashwhisker],
  [:embermoss, :dewbell, :milkmaid],
  [:dewbell, :saltlark, :bellows],
  [:embermoss, :honeyveil, :tawnycap],
  [:embermoss, :saltlark, :vixen],
  [:dewbell, :honeyveil, :monsoon],
]

data Win { family: Name, port: Port, day: Int, thanked: List<Name> }

// Cells that go into a jar, as a gift unless they're the baker's own.
data Helping { giver: Name, strain: Strain, cells: Int }

// The total is odd. A tree keeps shares in billionths, so it may round exactly 9.5% either way.
fn draw_helpings(edit rng: Rng, menu: [Strain; 3]) -> List<Helping> {
  List.filled_by(9, at => Helping {
    giver: bakers[rng.below(bakers.size)],
    strain: menu[at % 3],
    cells: 2 * rng.between(200, 900) + 1,
  })
}

fn earns_ribbon(helpings: [Helping], menu: [Strain; 3]) -> Bool {
  cells = menu.map(strain => helpings.filter(it => it.strain == strain).sum(it => it.cells))
  difference = Quality.all.sum(quality => {
    strengths = menu.map(strain => strain.strength(quality))
    baked = 10 * [0, 1, 2].sum(at => cells[at] * strengths[at]) / cells.sum()
    (baked - (35 * strengths[0] + 35 * strengths[1] + 30 * strengths[2]) / 10).abs()
  })

  cells[..2].all(count => 5 * count >= cells.sum()) and difference <= 15
}

// A share of 9.5% rounds up.
fn earns_thanks(helpings: [Helping], giver: Name) -> Bool {
  given = helpings.filter(it => it.giver == giver).sum(it => it.cells)
  1_000 * given >= 95 * helpings.sum(it => it.cells)
}

fn expected_honors(wins: [Win]) -> List<Text> {
  bakers
    .map(family => {
      days = wins.filter(win => win.family == family).map(win => win.day)
      (-days.size, -wins.count(win => win.thanked.has(family)), days.last() else 0, family)
    })
    .filter(((ribbons, thanks, _, _)) => ribbons != 0 or thanks != 0)
    .sorted()
    .map(((ribbons, thanks, _, family)) => "{capitalized(family)} {-ribbons} {-thanks}")
}

test "whatever is served, the honors are those that a list of the wins gives" (seed: u64) {
  set_time_limit(120s)
  var rng = random.new(seed), game = new_game(bakers), wins = List<Win>()
  for family in bakers { _ = game.come_home(family) }
  while wins.size < 8 {
    (family, port) = (bakers[rng.below(bakers.size)], Port.all[rng.below(6)])
    for traveler in bakers { _ = game.send(traveler, "sail {port.name}") }
    helpings = draw_helpings(edit rng, menus[Int(port)])
    for helping in helpings {
      route: List<Name> = if helping.giver == family { [family] } else { [helping.giver, family] }
      game.bring([(helping.strain, helping.cells)], route, "fair", is_addressed: false)
    }

    before = copy game
    is_win = earns_ribbon(helpings, menus[Int(port)])
      and not wins.any(win => win.family == family and win.port == port)
    thanked = bakers.filter(giver => is_win and giver != family and earns_thanks(helpings, giver))
    if is_win {
      wins.push(Win { family, port, day: game.household(family).day + 1, thanked })
    }

    expect game.send(family, "serve fair").contains("gives you its ribbon") == is_win
    expect game.send(family, "toss fair").starts_with("!") == is_win
    rows = game.send(family, "honors").lines().map(line => line.words().list().join(" "))
    expect rows.filter(it => it[it.size - 1].is_digit()) == expected_honors(wins)
    for giver in bakers {
      letters = game.world.mailbox(giver).received - before.world.mailbox(giver).received
      expect letters == thanked.count(it => it == giver)
    }
  }
}
