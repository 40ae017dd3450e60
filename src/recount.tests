// Checks the ledger against the parcels and gifts themselves.
import ./world { World }

pub fn expect_true_ledger(world: World) {
  (parcels, collected) = (world.quays.parcels.all().values(), world.quays.gifts.all().values())
  for family in world.households.all().keys() {
    given = parcels.filter(it => it.giver == family).map(it => it.jar)
      + collected.filter(it => it.giver == family).map(it => it.jar)
    tally = world.quays.ledger.tally(family)
    expect tally.ancestors_given == given.sum(jar => jar.descent.sources.size)
    expect tally.gifts_received == collected.count(it => it.receiver == family)
  }

  expect world.quays.ledger.labels.all().keys() == world.quays.parcels.all().keys()
  expect world.quays.ledger.labels.all().values().map(it => (it.giver, it.receiver, it.port))
    == parcels.map(it => (it.giver, it.receiver, it.port))
}
