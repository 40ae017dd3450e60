import ./playing { new_game }

test "a household lands in Bellhaven with one jar" {
  var game = new_game(["ann"])
  expect game.send("ann", "look") == """
    Day 1, Bellhaven. It's 18 C, and the flour is wheat.
    Trunks crowd the quay, and nobody here was born here.
      mother  6,000 cells  embermoss 50%, bellows 25%, 1 more
    """
  expect game.send("ann", "look mother") == """
    mother: 6,000 cells
      embermoss  3,000  50%  ##########
      bellows    1,500  25%  #####
      tawnycap   1,500  25%  #####
    """
}

test "feeding takes a day each time, and says what changed" {
  var game = new_game(["ann", "bo"])
  expect game.send("ann", "feed mother 3").starts_with("""
    You feed mother on wheat for 3 days. Bellows gains ground. Milkmaid moves in
    from the flour.
    """)
  game.play("bo", ["feed mother", "feed mother", "feed mother"])
  expect game.jar("ann", "mother").culture == game.jar("bo", "mother").culture
  expect game.world.household("ann").day == 4
}

test "a bad request to feed is told why" {
  var game = new_game(["ann"])
  expect game.send("ann", "feed aunt") == "! You have no jar called aunt."
  expect game.send("ann", "feed") == "! It goes like this: feed JAR [DAYS]"
  days = each("0", "15", "-1", "x", "99999999999999999999")
  expect game.send("ann", "feed mother {days}") == "! That needs a number from 1 to 14."
}
