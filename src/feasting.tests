import ./playing { new_game }

test "feasts lists each port's heirlooms and loaf, but not its wild strain" {
  var game = new_game(["ann"])
  expect game.send("ann", "feasts") == """
    The feast loaves, from north to south. Each takes one wild strain too.
      port       heirlooms             rise  tang  cream  fruit  malt  smoke
      Skarvik    honeyveil, saltlark     40    27     21     21    44     40
      Dunmere    embermoss, dewbell      24    41     51     31     3     21
      Bellhaven  dewbell, saltlark       37    42     34     24    24     10
      Castalla   embermoss, honeyveil    57    17     13     31    47     24
      Zafira     embermoss, saltlark     24    72     10     13    21     34
      Marabel    dewbell, honeyveil      43    20     31     72    17      0
    """
}

test "a family hears of the feasts at its homecoming, and in home from then on" {
  hint = "\nThe ports have feasts of their own. Try: feasts"
  var game = new_game(["ann"])
  for line in ["bake mother", "home"] { expect not game.send("ann", line).contains("feasts") }
  expect game.come_home("ann").ends_with(hint)
  expect game.send("ann", "home").ends_with("You baked it again on day 3.{hint}")
  expect not game.send("ann", "bake mother").contains("feasts")
}
