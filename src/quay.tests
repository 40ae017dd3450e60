// These break the store's rules on purpose, so that it's noticed if one is weakened.
import ./playing { Game, new_game }

// Gift 1 has been collected, and parcel 2 is still waiting.
fn game_with_gifts() -> Game {
  var game = new_game(["ann", "bo"])
  game.play("ann", ["divide mother a", "divide mother b", "give a to bo", "give b to bo"])
  game.play("bo", ["take 1"])
  game
}

test "the store lets a parcel leave the quay, but not change there" {
  game = game_with_gifts()
  expect game.would_save((edit world) => world.quays.parcels.remove(2))
  expect not game.would_save((edit world) => {
    _ = world.quays.parcels.update(2, (edit parcel) => parcel.receiver = none)
  })
}

test "the store lets a gift be recorded, but not rewritten or forgotten" {
  game = game_with_gifts()
  other = Gift { ..game.world.quays.gift(1), giver: "cy" }
  expect game.would_save((edit world) => world.quays.gifts.put(2, other))
  expect not game.would_save((edit world) => world.quays.gifts.put(1, other))
  expect not game.would_save((edit world) => world.quays.gifts.remove(1))
  expect not game.would_save((edit world) => world.quays.tags.put(1, other.tag()))
  expect not game.would_save((edit world) => world.quays.tags.remove(1))
}

test "the store refuses a parcel whose ancestors don't fit in its giver's room" {
  game = game_with_gifts()
  parcel = game.world.quays.parcels.get(2) else panic("it's waiting")

  // Each of these has one ancestor, and so do the two that Ann has given.
  count = each(49_998, 49_999)
  expect game.would_save((edit world) => {
    for _ in 0..count { _ = world.quays.add_parcel(parcel) }
  }) == (count == 49_998)
}
