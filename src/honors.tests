import ./playing { Game, new_game }

test "the store lets a family gain honors, but not lose them" {
  var game = new_game(["ann"])
  game.world.honors.award("ann", :zafira, 51)
  game.world.honors.thank("ann")
  expect game.would_save((edit world) => world.honors.thank("ann"))
  expect game.would_save((edit world) => world.honors.award("ann", :dunmere, 60))
  expect not game.would_save((edit world) => world.honors.award("ann", :zafira, 60))
  standing = game.world.honors.of("ann")
  for lesser in [Standing { ..standing, ribbons: Map() }, Standing { ..standing, thanks: 0 }] {
    expect not game.would_save((edit world) => world.honors.standings.put("ann", lesser))
  }

  expect not game.would_save((edit world) => world.honors.standings.remove("ann"))
}

fn Game.honor(edit self, family: Name, ribbon_days: [Int], thanks: Int) {
  for at, day in ribbon_days { @world.honors.award(family, Port.all[at], day) }
  for _ in 0..thanks { @world.honors.thank(family) }
}

fn families_in(reply: Str) -> List<Text> {
  lines = reply.lines()
  lines[2..lines.size - 1].map(line => "{line.trim().cut(' ').0}")
}

test "honors ranks by ribbons, then thanks, then the day of the latest ribbon, then name" {
  var game = new_game(["ann"])
  expect game.send("ann", "honors") == "No family has won a ribbon yet."
  game.honor("ann", [51, 90], 0)
  game.honor("cy", [60, 80], 0)
  game.honor("bo", [70, 80], 0)
  game.honor("di", [200, 300], 1)
  game.honor("ed", [], 5)
  expect families_in(game.send("ann", "honors")) == ["Di", "Bo", "Cy", "Ann", "Ed"]
}

test "honors lists twenty families, and tells one that's further down what it has" {
  var game = new_game(["family-1"])
  for i in 1..=21 { game.honor(Name("family-{i}"), [], i) }
  reply = game.send("family-1", "honors")
  expect families_in(reply) == List.filled_by(20, at => "Family-{21 - at}")
  expect reply.ends_with("\nYou have 0 ribbons and 1 thanks.")
}

test "honors does no work for the families that it doesn't show" {
  var game = new_game(["ann"])
  for i in 0..20 { game.honor(Name("early-{i}"), [50], 0) }
  alone = game.cost_of("ann", :honors)
  for i in 0..20_000 { game.honor(Name("late-{i}"), [50], 0) }
  expect game.cost_of("ann", :honors) < 2 * alone
}
