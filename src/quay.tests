// These break the store's rules on purpose, so that it's noticed if one is weakened.
import random
import ./playing { Game, new_game }
import ./random_play
import ./recount

// Gift 1 has been collected, and parcel 2 is still waiting.
fn game_with_gifts() -> Game {
  var game = new_game(["ann", "bo"])
  game.play("ann", ["divide mother a", "divide mother b", "give a to bo", "give b to bo"])
  game.play("bo", ["take 1"])
  game
}

test "the store lets a parcel leave the quay, but not change there" {
  game = game_with_gifts()
  expect game.would_save((edit world) => world.quays.parcels.remove(2))
  expect not game.would_save((edit world) => {
    _ = world.quays.parcels.update(2, (edit parcel) => parcel.receiver = none)
  })
}

test "the store lets a gift be recorded, but not rewritten or forgotten" {
  game = game_with_gifts()
  other = Gift { ..game.world.quays.gift(1), giver: "cy" }
  expect game.would_save((edit world) => world.quays.gifts.put(2, other))
  expect not game.would_save((edit world) => world.quays.gifts.put(1, other))
  expect not game.would_save((edit world) => world.quays.gifts.remove(1))
  expect not game.would_save((edit world) => world.quays.tags.put(1, other.tag()))
  expect not game.would_save((edit world) => world.quays.tags.remove(1))
}

test "gifts that were saved without tags get the ones that collecting gives them now" {
  var game = game_with_gifts()
  game.play("ann", ["divide mother c", "leave c One", "divide mother d", "leave d Two"])
  game.play("bo", ["take 4", "take 3"])
  var quays = Quays { ..game.world.quays, tags: store.Table() }
  most = each(1..=4)
  for _ in 0..3 { quays.add_tags(quays.untagged_gifts(most)) }
  expect quays.untagged_gifts(most).is_empty()
  expect quays.tags.all().to_list() == game.world.quays.tags.all().to_list()
  expect quays.tags.all().keys() == [1, 3, 4]
}

test "the store refuses a parcel whose ancestors don't fit in its giver's room" {
  game = game_with_gifts()
  parcel = game.world.quays.parcels.get(2) else panic("it's waiting")

  // Each of these has one ancestor, and so do the two that Ann has given.
  count = each(49_998, 49_999)
  expect game.would_save((edit world) => {
    for _ in 0..count { _ = world.quays.add_parcel(parcel) }
  }) == (count == 49_998)
}

test "quays that were saved without a ledger get a true one, in batches of any size" (seed: u64) {
  var rng = random.new(seed)
  var game = random_play.new_game(edit rng)
  for _ in 0..400 {
    turn = random_play.next_turn(edit game, edit rng)
    _ = game.send(turn.family, turn.line)
  }

  game.world.quays.ledger = Ledger.new()
  while not game.world.quays.is_ledger_complete() {
    game.world.quays.extend_ledger(rng.between(1, 6))
  }

  recount.expect_true_ledger(game.world)
}
