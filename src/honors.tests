import ./playing { new_game }

test "the store lets a family gain honors, but not lose them" {
  var game = new_game(["ann"])
  game.world.honors.award("ann", :zafira, 51)
  expect game.would_save((edit world) => world.honors.award("ann", :dunmere, 60))
  expect not game.would_save((edit world) => world.honors.award("ann", :zafira, 60))
  expect not game.would_save((edit world) => world.honors.standings.put("ann", Standing {}))
  expect not game.would_save((edit world) => world.honors.standings.remove("ann"))
}
