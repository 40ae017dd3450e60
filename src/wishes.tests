import random
import ./home
import ./playing { Game, new_game }

const no_wishes = "Nobody else wishes for a strain that you have."

test "a wish is seen by those who have the strain, with the port that its family is in now" {
  var game = new_game(["ann", "bo", "cy"])
  game.stock("bo", "salt", [(:saltlark, 100)])
  game.play("bo", ["dry salt"])
  expect game.send("ann", "wish Saltlark") == "You put up a wish for saltlark."
  expect game.send("ann", "wish rye") == "! There's no such strain. Try: strains"
  expect game.send("ann", "wishes") == "You wish for saltlark.\n{no_wishes}"
  expect game.household("ann").day == 1
  expect game.send("cy", "wishes") == no_wishes
  expect game.send("bo", "wishes") == """
    Wishes that you could grant, the newest first:
      family  port       strain
      Ann     Bellhaven  saltlark
    """

  game.play("ann", ["sail zafira"])
  expect game.send("bo", "wishes").ends_with("\n  Ann     Zafira  saltlark")
}

test "a wish can be withdrawn, whether or not there is one" {
  var game = new_game(["ann", "bo"])
  if each(false, true) { game.play("ann", ["wish bellows"]) }
  expect game.send("ann", "wish nothing") == "You wish for nothing."
  for family in ["ann", "bo"] { expect game.send(family, "wishes") == no_wishes }
}

test "a wish ends only when its family collects another's gift that has the strain" {
  var game = new_game(["ann", "bo"])
  for family in ["ann", "bo"] {
    game.stock(family, "salt", [(:saltlark, 1), (:vixen, 9_999)])
    game.play(family, ["wish saltlark"])
  }

  game.play("ann", ["leave salt", "take 1"])
  game.play("bo", ["divide mother plain", "give plain to ann"])
  game.play("ann", ["take 2"])
  game.play("bo", [each("give salt to ann", "leave salt")])
  expect game.send("ann", "take 3 mother") == "! You already have a jar called mother."
  expect game.send("ann", "wishes").starts_with("You wish for saltlark.\n")

  game.play("ann", ["take 3"])
  expect game.send("ann", "wishes").starts_with("Wishes that you could grant")
  expect game.send("bo", "wishes") == "You wish for saltlark.\n{no_wishes}"
}

// The family and the strain in each row of a family's `wishes`.
fn Game.listed_wishes(edit self, family: Name) -> List<(Name, Strain)> {
  @send(family, "wishes").lower_ascii().lines().filter_map(line => {
    [wisher, "bellhaven", strain] = line.words().list() else return none
    (Name(wisher), try Strain.from_name(strain))
  })
}

test "wishes agrees with a plain list, however they're replaced and withdrawn" (seed: u64) {
  var rng = random.new(seed), game = Game {}, newest_first = List<(Name, Strain)>()
  families = List.filled_by(60, at => Name("family-{at}"))
  for family in families { game.found(family, home.recipes[rng.below(120)]) }

  // With few strains to choose from, one of them can fill the list.
  strains = Strain.all[rng.below(10)..]
  for _ in 0..150 {
    family = families[rng.below(60)]
    newest_first.retain(((wisher, _)) => wisher != family)
    if rng.chance(0.1) {
      game.play(family, ["wish nothing"])
    } else {
      strain = strains[rng.below(strains.size)]
      game.play(family, ["wish {strain.name}"])
      newest_first.insert(0, (family, strain))
    }

    mother = game.jar(family, "mother").culture
    expected = newest_first.filter(((wisher, strain)) => wisher != family and mother.has(strain))
    expect game.listed_wishes(family) == expected.first_items(20)
  }
}

test "wishes does no work for the older wishes, or those for strains that the family lacks" {
  var game = new_game(["ann"])
  for i in 0..20 { game.found(Name("shown-{i}"), playing.usual_recipe) }
  costs = [0, 10_000].map(hidden => {
    var crowded = copy game
    for i in 0..hidden { crowded.world.wishes.put_up(Name("older-{i}"), :bellows) }
    for i in 0..20 { crowded.world.wishes.put_up(Name("shown-{i}"), :bellows) }
    for i in 0..hidden { crowded.world.wishes.put_up(Name("newer-{i}"), :saltlark) }
    crowded.cost_of("ann", :wishes)
  })

  expect costs[1] < 2 * costs[0]
}
