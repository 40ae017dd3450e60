import ./playing { new_game }

test "the store lets a family gain honors, but not lose them" {
  var game = new_game(["ann"])
  game.world.honors.award("ann", :zafira, 51)
  game.world.honors.thank("ann")
  expect game.would_save((edit world) => world.honors.thank("ann"))
  expect game.would_save((edit world) => world.honors.award("ann", :dunmere, 60))
  expect not game.would_save((edit world) => world.honors.award("ann", :zafira, 60))
  standing = game.world.honors.of("ann")
  for lesser in [Standing { ..standing, ribbons: Map() }, Standing { ..standing, thanks: 0 }] {
    expect not game.would_save((edit world) => world.honors.standings.put("ann", lesser))
  }

  expect not game.would_save((edit world) => world.honors.standings.remove("ann"))
}
