import random
import ../playing { new_game }
import ../random_play
import ../recount

test "gifts that were saved without tags get the ones that collecting gives them now" {
  var game = new_game(["ann", "bo"])
  game.play("ann", ["divide mother a", "divide mother b", "give a to bo", "give b to bo"])
  game.play("ann", ["divide mother c", "leave c One", "divide mother d", "leave d Two"])
  game.play("bo", ["take 1", "take 4", "take 3"])
  var quays = Quays { ..game.world.quays, tags: store.Table() }
  most = each(1..=4)
  for _ in 0..3 { quays.add_tags(quays.untagged_gifts(most)) }
  expect quays.untagged_gifts(most).is_empty()
  expect quays.tags.all().to_list() == game.world.quays.tags.all().to_list()
  expect quays.tags.all().keys() == [1, 3, 4]
}

test "quays that were saved without a ledger get a true one, in batches of any size" (seed: u64) {
  var rng = random.new(seed)
  var game = random_play.new_game(edit rng)
  for _ in 0..400 {
    turn = random_play.next_turn(edit game, edit rng)
    _ = game.send(turn.family, turn.line)
  }

  game.world.quays.ledger = Ledger.new()
  while not game.world.quays.is_ledger_complete() {
    game.world.quays.extend_ledger(rng.between(1, 6))
  }

  recount.expect_true_ledger(game.world)
}
