// The requests that only read.
import ./feasting
import ./gifts
import ./guide
import ./kitchen
import ./mailbox
import ./names { Name }
import ./neighbors
import ./protocol { Query }
import ./tasting
import ./tree
import ./world { World }

// If there's a `rest`, then `text` is only the next few lines of a large tree.
pub data Reply { text: Text, rest: tree.Drawing? = none }

pub fn run(world: World, family: Name, query: Query, now: Moment) -> Reply {
  household = world.household(family, now)
  text = match query {
    :help => guide.help()
    :ports => guide.ports(household.port)
    :strains => guide.strains()
    :home => tasting.memory(household)
    :quay(before) => gifts.listing(world, family, household, before)
    :tree_of_jar(name) => return draw_part(world, tree.of_jar(household.jar(name)))
    :tree_of_gift(number) => return draw_part(world, tree.of_gift(world.quays, number))
    :letters => {
      letters = world.mailbox(family).latest
      if letters.is_empty() {
        "No letters yet."
      } else {
        "Your latest letters:\n{mailbox.show(letters)}"
      }
    }
    :who => neighbors.who(world, now)
    :homecomings => neighbors.homecomings(world)
    :feasts => feasting.listing(world.honors.of(family))
    :honors => neighbors.honors(world, family)
    :wishes => neighbors.wishes(world, family, household)
    :look => kitchen.look(household)
    :look_at(name) => kitchen.census(household.jar(name))
  }

  Reply { text }
}

pub fn draw_part(world: World, drawing: tree.Drawing) -> Reply {
  (text, rest) = drawing.next_part(world.quays)
  Reply { text, rest }
}
