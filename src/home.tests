// A baker who knows the recipe plays alone, by the ordinary commands, to show that it can be done.
import ./almanac { Port }
import ./names { Name }
import ./playing { Game, new_game }

// Takes a dried jar to the port that suits a strain, feeds it there, and dries it again.
fn Game.cultivate(edit self, jar: Name, strain: Strain) {
  port = Port.all.first_where(it => it.flour == strain.flour) else panic("no port has its flour")
  if @household("ann").port != port { @play("ann", ["sail {port.name}"]) }
  @play("ann", ["revive {jar}"])
  for _ in 0..if strain.is_heirloom() { 6 } else { 2 } { @play("ann", ["feed {jar} 14"]) }
  @play("ann", ["dry {jar}"])
}

// Judges a blend of these percentages of the cultures.
fn likeness_of(cultures: [Culture], portions: [Int], wanted: Loaf) -> Int {
  blend = Culture.of(strain => [0, 1, 2].sum(at => cultures[at].count(strain) * portions[at] / 100))
  loaf.bake(blend else panic("it's empty")).likeness(wanted)
}

// Adjusts one portion at a time, for as long as that helps.
fn best_portions(cultures: [Culture], wanted: Loaf) -> List<Int> {
  var best: List<Int> = [50, 50, 50], best_likeness = 0
  loop {
    likeness_before = best_likeness
    for at in 0..3 {
      for portion in 3..=99 by 4 {
        var portions = copy best
        portions[at] = portion
        likeness = likeness_of(cultures, portions, wanted)
        if likeness > best_likeness { (best, best_likeness) = (portions, likeness) }
      }
    }

    if best_likeness == likeness_before { return best }
  }
}

// Starves the heirloom down to its last cell, which is as far astray as a player can go. It also
// means that a spoonful has none, so the heirloom can't crowd out a wild strain that shares its
// port.
fn Game.go_astray(edit self, heirloom: Strain) {
  port = if heirloom.warmth < 20 { "marabel" } else { "skarvik" }
  @play("ann", ["sail {port}", "feed mother 14", "feed mother 14"])
  expect @jar("ann", "mother").culture.count(heirloom) == 1
}

// Returns the tasting notes.
fn Game.recover(edit self, recipe: Recipe) -> Text {
  @play("ann", ["divide mother major", "divide major minor"])
  @play("ann", ["dry mother", "dry major", "dry minor"])
  @cultivate("mother", recipe.homeland.heirloom)
  @cultivate("major", recipe.major)
  @cultivate("minor", recipe.minor)

  jars: List<Name> = ["mother", "major", "minor"]
  portions = best_portions(jars.map(jar => @jar("ann", jar).culture), recipe.loaf())
  for at, jar in jars {
    @play("ann", ["revive {jar}", "divide {jar} part-{at} {portions[at]}"])
  }

  @play("ann", ["blend part-1 into part-0", "blend part-2 into part-0"])
  @send("ann", "bake part-0")
}

test "every family can recover its loaf alone, even from the last cell of its heirloom" {
  recipe = recipes[each(0..120)]
  var game = new_game(["ann"], recipe)
  game.go_astray(recipe.homeland.heirloom)
  expect game.recover(recipe).contains("Nobody at the table speaks.")

  day = game.household("ann").day
  expect game.send("ann", "bake part-0").contains("It's gone by noon.")
  expect game.send("ann", "home")
    .ends_with("You baked it again on day {day}.\nThe ports have feasts of their own. Try: feasts")
}

test "a family hears, once, that its gift helped to bake another's loaf" {
  var game = new_game(["ann", "bo", "cy"])
  expect game.send("cy", "homecomings") == "No family has baked its loaf from home yet."
  game.go_astray(:embermoss)
  _ = game.recover(playing.usual_recipe)
  game.play("ann", ["divide part-0 spare", "leave spare"])
  game.play("bo", ["sail {game.household("ann").port.name}", "take 1", "bake mother"])
  expect not game.send("ann", "letters").contains("at last")

  game.play("bo", ["bake gift-1", "bake gift-1"])
  expect game.send("ann", "letters") == """
    Your latest letters:
    * The Bo family collected your gift 1.
    * The Bo family baked their hearthround at last, and your gift was in it.
    """
  expect game.send("cy", "letters") == "No letters yet."

  // With Ann's help, Bo got there far sooner than she did.
  expect game.send("cy", "homecomings") == """
    Loaves that were found again, the soonest first:
      day 7    Bo   the hearthround of the Ulmark fells
      day {game.household("ann").day}  Ann  the hearthround of the Ulmark fells
    """
}

test "homecomings lists only twenty families" {
  var game = new_game(["ann"])
  game.go_astray(:embermoss)
  _ = game.recover(playing.usual_recipe)
  game.play("ann", ["leave part-0"])
  for number in 1..=20 {
    family = Name("family-{number}")
    game.found(family, playing.usual_recipe)
    game.play(family, ["sail {game.household("ann").port.name}", "take {number} loan"])
    game.play(family, ["bake loan", "leave loan"])
  }

  // Ann took the longest.
  listed = game.send("ann", "homecomings")
  expect listed.count(" Family-") == 20 and not listed.contains("Ann")
}
