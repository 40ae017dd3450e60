import ./gifts
import ./playing { main_branches_in, new_game }

test "a tree follows a gift back through each family that passed it on" {
  var game = new_game(["ann", "bo", "cy"])
  game.play("ann", ["divide mother spare", "give spare to bo For the road"])
  game.play("bo", [
    "take 1",
    "blend gift-1 into mother",
    "divide mother spare 50",
    "give spare to cy",
  ])
  game.play("cy", ["take 2", "blend gift-2 into mother"])

  // Cy has 6,000 cells of his own and 4,500 from Bo, a third of which were Ann's.
  expect game.send("cy", "tree mother") == """
    What lives in mother came from:
    |-- 57% the Cy family's starter from home (embermoss, bellows, tawnycap)
    `-- 43% gift 2, from the Bo family in Bellhaven
        |-- 29% the Bo family's starter from home (embermoss, bellows, tawnycap)
        `-- 14% gift 1, from the Ann family in Bellhaven
            | "For the road"
            `-- 14% the Ann family's starter from home (embermoss, bellows, tawnycap)
    """
  expect game.send("ann", "tree mother").lines().size == 2
}

test "anyone can read a collected gift's note and tree by its number" {
  var game = new_game(["ann", "bo", "cy"])
  game.play("ann", ["divide mother spare", "give spare to bo For the road"])
  expect game.send("cy", "tree 1") == "! No gift 1 has changed hands."

  game.play("bo", ["take 1"])
  expect game.send("cy", "tree 1") == """
    Gift 1, from the Ann family to the Bo family, came from:
    | "For the road"
    `-- 100% the Ann family's starter from home (embermoss, bellows, tawnycap)
    """
}

test "a gift leaves the tree when its strains die out" {
  var game = new_game(["ann", "bo"])
  game.play("ann", ["feed mother 14", "divide mother wild 1", "give wild to bo"])
  game.play("bo", ["take 1", "blend gift-1 into mother", "sail skarvik", "feed mother"])
  expect game.send("bo", "tree mother").contains("gift 1, from the Ann family")

  game.play("bo", ["feed mother 14"])
  expect game.send("bo", "tree mother") == """
    What lives in mother came from:
    |-- 81% the Bo family's starter from home (embermoss)
    `-- 19% rye flour (ashwhisker, vixen)
    """
}

test "a fading gift is in the tree for as long as its giver would hear of a homecoming" {
  var game = new_game(["ann", "bo"])
  game.play("ann", ["feed mother 14", "divide mother wild 1", "give wild to bo"])

  // Rice keeps a trace of bellows in the jar, and less of that comes from the gift each day.
  game.play("bo", ["take 1", "blend gift-1 into mother", "sail marabel"])
  for _ in 0..30 {
    game.play("bo", ["feed mother"])
    var baked = copy game
    gifts.announce_homecoming(
      edit baked.world,
      "bo",
      game.household("bo"),
      game.jar("bo", "mother"),
      game.now,
    )
    expect game.send("bo", "tree mother").contains("gift 1,")
      == baked.send("ann", "letters").contains("your gift was in it")
  }

  expect not game.send("bo", "tree mother").contains("gift 1,")
}

test "a gift that's taken back isn't part of any tree" {
  var game = new_game(["ann"])
  game.play("ann", ["divide mother spare", "leave spare", "take 1"])
  expect game.send("ann", "tree gift-1").contains("`-- 100% the Ann family's starter")
  expect game.send("ann", "tree 1") == "! No gift 1 has changed hands."
}

test "a gift's own ancestors are drawn only if the tree then has at most sixty branches" {
  var game = new_game(["ann", "bo", "cy"])
  gifts = each(58, 59)
  for _ in 0..gifts { game.pass_a_pinch("ann", "bo") }
  game.play("bo", ["divide mother spare", "give spare to cy"])
  game.play("cy", ["take {gifts + 1} bos"])

  // Bo's starter is a branch too, and so is the gift to Cy.
  drawn = game.send("cy", "tree bos")
  if gifts == 58 {
    expect drawn.count("% ") == 60
  } else {
    expect drawn.count("% ") == 1 and drawn.ends_with("`-- for what came before: tree 60")
  }
}

test "a jar that's passed to and fro has a long tree, read in parts, until the quota stops it" {
  var game = new_game(["ann", "bo"])
  game.play("ann", ["divide mother ball"])
  for round in 0..1_000 {
    game.play("ann", ["give ball to bo"])
    game.play("bo", ["take {2 * round + 1} ball", "give ball to ann"])
    game.play("ann", ["take {2 * round + 2} ball"])
  }

  expect game.send("ann", "tree ball").ends_with("`-- for what came before: tree 1995")
  expect game.send("bo", "tree 1995").starts_with("""
    Gift 1995, from the Ann family to the Bo family, came from:
    `-- 100% gift 1994, from the Bo family in Bellhaven
    """)

  game.play("ann", ["give ball to bo"])
  expect game.send("bo", "take 2001") == "! Your family tree has room for only 1,000 gifts."
  game.play("ann", ["take 2001"])
}

test "a tree is drawn sixty main branches at a time, and its parts join up" {
  var game = new_game(["ann", "bo"])
  gifts = each(59, 60, 119, 120)
  for _ in 0..gifts { game.pass_a_pinch("ann", "bo", "🍞".repeat(100)) }

  var left: Drawing? = of_jar(game.jar("bo", "mother")), sizes = List<Int>()
  while left is some(drawing) {
    (text, rest) = drawing.next_part(game.world.quays)
    sizes.push(text.count("% "))
    left = rest
  }

  expect sizes == List.filled(gifts + 1, 0).chunks(60).map(chunk => chunk.size)

  // Only the very last branch closes the trunk.
  drawn = game.send("bo", "tree mother")
  expect drawn.count("\n|-- ") == gifts and drawn.count("\n`-- ") == 1
  expect drawn.count("\n|   | \"🍞") == gifts - 1 and drawn.lines().size == 3 * gifts + 2
}

// ## Skimming

test "a gift that's skimmed off leaves the tree, and isn't credited when its strain comes back" {
  var game = new_game(["ann", "bo", "cy", "di", "ed"])
  mother = game.jar("ann", "mother")
  game.bring([(:saltlark, 6_000)], ["bo", "ann"], "pot")
  game.bring([(:bellows, 3_000)], ["cy", "ann"], "pot")
  game.bring([(:milkmaid, 1_000)], ["di", "ann"], "pot")
  game.play("ann", ["skim pot"])
  expect main_branches_in(game.send("ann", "tree pot")) == [
    "75% gift 2, from the Cy family in Bellhaven",
    "25% gift 3, from the Di family in Bellhaven",
  ]
  expect not game.send("ann", "tree pot").contains("Bo")

  game.bring([(:saltlark, 6_000)], ["ed", "ann"], "pot")
  expect main_branches_in(game.send("ann", "tree pot")) == [
    "60% gift 4, from the Ed family in Bellhaven",
    "30% gift 2, from the Cy family in Bellhaven",
    "10% gift 3, from the Di family in Bellhaven",
  ]
  expect not game.send("ann", "tree pot").contains("Bo")
  expect game.jar("ann", "mother") == mother
}

test "a gift that's partly skimmed off is credited with the rest, even once flour brings it back" {
  var game = new_game(["ann", "bo"])
  game.bring([(:bellows, 6_000), (:saltlark, 2_000)], ["bo", "ann"], "pot")
  as_given = game.send("ann", "tree 1")
  game.play("ann", ["skim pot", "feed pot"])
  expect game.send("ann", "tree pot") == """
    What lives in pot came from:
    |-- 92% gift 1, from the Bo family in Bellhaven
    |   `-- 92% the Bo family's starter from home (saltlark)
    `-- 8% wheat flour (bellows, milkmaid)
    """
  expect game.send("ann", "tree 1") == as_given
}
