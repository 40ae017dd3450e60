// The requests that change the world. Each edits a draft, which is discarded if it's refused.
import ./household { Household }
import ./kitchen
import ./layout { paragraph }
import ./names { Name }
import ./protocol { Command, FeedingDays }
import ./world { World }

// Returns the reply.
pub fn run(edit world: World, family: Name, command: Command) -> Text {
  var household = world.household(family)
  reply = match command {
    :feed(name, days) => feed(edit household, name, days)
    :divide(name, new_name, portion) => {
      household.divide(name, new_name, portion)
      "You spoon {portion}% of {name} into {new_name}.\n{kitchen.shelf(household)}"
    }
    :blend(name, poured) => {
      household.blend(name, poured)
      "You stir {poured} into {name}.\n{kitchen.census(household.jar(name))}"
    }
    :rename(name, new_name) => {
      household.rename(name, new_name)
      "You scratch out {name}, and write {new_name}."
    }
    :toss(name) => {
      _ = household.part_with(name)
      "You tip {name} off the quay, and the gulls take an interest."
    }
  }

  world.save(family, household)
  reply
}

fn feed(edit household: Household, name: Name, days: FeedingDays) -> Text {
  before = household.jar(name)
  for _ in 0..days { household.feed(name) }
  after = household.jar(name)
  story = "You feed {name} on {household.port.flour.name} for {days.with_noun("day", "days")}."
  "{paragraph("{story} {kitchen.changes(before.culture, after.culture)}")}\n{kitchen.census(after)}"
}
