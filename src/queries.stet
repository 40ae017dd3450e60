// The requests that only read.
import ./gifts
import ./guide
import ./kitchen
import ./names { Name }
import ./protocol { Query }
import ./tasting
import ./world { World }

// Returns the reply.
pub fn run(world: World, family: Name, query: Query, now: Moment) -> Text {
  household = world.household(family, now)
  match query {
    :help => guide.help()
    :ports => guide.ports(household.port)
    :strains => guide.strains()
    :home => tasting.memory(household)
    :quay => gifts.listing(world, family, household)
    :look => kitchen.look(household)
    :look_at(name) => kitchen.census(household.jar(name))
  }
}
