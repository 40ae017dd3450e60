// The requests that change the world. Each edits a draft, which is discarded if it's refused.
import ./almanac { Port, Strain }
import ./feasting
import ./gifts
import ./household { Household }
import ./kitchen
import ./layout { paragraph }
import ./names { Name, capitalized }
import ./promises
import ./protocol { Command, FeedingDays }
import ./tasting
import ./voyage { Weather }
import ./world { World }

// Returns the reply. `weather` is what a voyage would meet if it began now. The claims say what's
// saved, in the terms of promises.stet.
pub fn run(
  edit world: World,
  family: Name,
  command: Command,
  now: Moment,
  weather: Weather,
) -> Text {
  // Every command. The 24 hours begin again with each, so what's woken stays awake.
  claim world.households.differs_only_at(old world.households, family)
  claim if succeeds { world.households.row(family)?.last_active == some(now) }
  claim if succeeds {
    promises.spares_other_jars(world, old world, family, command)
  }

  // A strain in a jar was there before, or came from what the command put in.
  claim if succeeds {
    every jar: Name {
      every strain: Strain {
        if world.in_jar(family, jar, strain) > 0 {
          (old world).in_jar(family, jar, strain) > 0
            or promises.brings(old world, family, command, jar, strain)
        }
      }
    }
  }

  // Dividing, blending, spooning and renaming.
  claim if succeeds and command is :divide(..) | :blend(..) | :spoon(..) {
    every strain: Strain {
      world.on_shelf(family, strain) == (old world).on_shelf(family, strain)
    }
  }

  claim if succeeds and promises.pouring(command) is some((from, to, portion)) {
    promises.has_poured(world, old world, family, from, to, portion)
  }

  // Skimming, drying and voyages.
  claim if succeeds and command is :skim(name) {
    promises.has_skimmed(world, old world, family, name)
  }

  claim if succeeds and command is :dry(_) | :sail(_) {
    promises.wipes_out_no_strain(world, old world, family)
  }

  // Reviving, which is never refused, however long it has been.
  claim if command is :revive(name) and (old world).households.row(family) is some(before) {
    succeeds == before.jars.any(jar => jar.name == name)
  }

  claim if succeeds and command is :revive(name) {
    world.jar(family, name)?.condition == some(:lively)
  }

  claim if command is :revive_dormant and (old world).households.row(family) is not none {
    succeeds and promises.has_woken_dormant_jars(world, old world, family)
  }

  // Gifts. No other command touches a parcel, or the record of a gift.
  claim if command is not :give(..) | :collect(..) { identical(world.quays, old world.quays) }
  claim if succeeds and command is :give(..) | :collect(..) {
    promises.keeps_cells_of_gifts(world, old world, family)
  }

  claim if succeeds and command is :give(name, receiver, note) {
    promises.has_given(world, old world, family, name, receiver, note)
  }

  claim if succeeds and command is :collect(number, name) {
    promises.has_collected(world, old world, family, number, name)
  }

  // Honors. Nothing takes a ribbon or thanks away, and nothing but serving gives one.
  claim if succeeds { world.honors.keeps_all_of(old world.honors) }
  claim if command is not :serve(_) { identical(world.honors, old world.honors) }
  claim if succeeds and command is :serve(name) {
    (old world).households.row(family) is some(before)
      and feasting.has_judged(world, old world, family, before, name)
  }

  var household = world.household(family, now)
  household.mark_active(now)
  reply = match command {
    :feed(name, days) => feed(edit household, name, days)
    :divide(name, new_name, portion) => {
      household.divide(name, new_name, portion)
      "You spoon {portion}% of {name} into {new_name}.\n{kitchen.shelf(household)}"
    }
    :blend(name, poured) => {
      household.blend(name, poured)
      "You stir {poured} into {name}.\n{kitchen.census(household.jar(name))}"
    }
    :spoon(name, source, portion) => {
      household.spoon(name, source, portion)
      "You stir {portion}% of {source} into {name}.\n{kitchen.census(household.jar(name))}"
    }
    :rename(name, new_name) => {
      household.rename(name, new_name)
      "You scratch out {name}, and write {new_name}."
    }
    :skim(name) => {
      strain = household.skim(name)
      "You skim the {strain.name} off {name}.\n{kitchen.census(household.jar(name))}"
    }
    :dry(name) => dry(edit household, name)
    :revive(name) => revive(edit household, name)
    :revive_dormant => revive_dormant(edit household)
    :sail(to) => sail(edit household, to, weather)
    :bake(name) => {
      bake = household.bake(name)
      jar = household.jar(name)
      if bake.is_homecoming {
        gifts.announce_homecoming(edit world, family, household, jar, now)
      }

      tasting.notes(household, jar, bake)
    }
    :serve(name) => feasting.serve(edit world, edit household, family, name, now)
    :give(name, receiver, note) =>
      gifts.give(edit world, edit household, family, name, receiver, note, now)
    :collect(number, name) => gifts.collect(edit world, edit household, family, number, name, now)
    :toss(name) => {
      _ = household.part_with(name)
      "You tip {name} off the quay, and the gulls take an interest."
    }
    :wish(strain) => {
      world.wishes.put_up(family, strain)
      "You put up a wish for {strain.name}."
    }
    :withdraw_wish => {
      world.wishes.withdraw(family)
      "You wish for nothing."
    }
  }

  world.save(family, household)
  reply
}

pub fn wakes_a_jar(world: World, family: Name, command: Command, now: Moment) -> Bool {
  match command {
    :revive(name) => world.household(family, now).jars
      .any(jar => jar.name == name and jar.condition is not :lively)
    :revive_dormant => world.household(family, now).jars.any(jar => jar.condition is :dormant)
    else => false
  }
}

// ## Commands with longer replies
// Their claims add no rule. They carry those in household.stet past the code that writes the reply,
// as steps in the proof of `run`.

fn feed(edit household: Household, name: Name, days: FeedingDays) -> Text {
  claim household.has_fed(old household, name)

  before = household.jar(name)
  for _ in 0..days { household.feed(name) }
  story = "You feed {name} on {household.port.flour.name} for {days.with_noun("day", "days")}."
  kitchen.outcome(story, before, household.jar(name))
}

fn dry(edit household: Household, name: Name) -> Text {
  claim household.no_jar_gained_a_strain(old household)
  claim household.no_jar_lost_a_strain(old household)
  claim household.differs_only_at(old household, name)

  before = household.jar(name)
  household.dry(name)
  kitchen.outcome(
    "You spread {name} on a cloth, and it dries to flakes.",
    before,
    household.jar(name),
  )
}

fn revive(edit household: Household, name: Name) -> Text {
  claim succeeds == ((old household).labeled(name) is not none)
  claim if succeeds { household.has_revived(old household, name) }

  condition = household.jar(name).condition
  household.revive(name)
  match condition {
    :lively => "{name} is already bubbling."
    :dormant => "You pour off the gray liquor and stir. {name} wakes, just as you left it."
    :dried => "You soak the flakes overnight, and by morning {name} is bubbling."
  }
}

fn revive_dormant(edit household: Household) -> Text {
  claim succeeds and every name: Name {
    household.labeled(name) == (old household).labeled(name).map(jar => jar.awake())
  }

  dormant = household.jars.filter(jar => jar.condition is :dormant)
  if dormant.is_empty() { return "No jar is dormant. To wake a dried one, name it." }
  var replies = List<Text>()
  for done, jar in dormant {
    invariant every name: Name {
      left = (old household).labeled(name)
      household.labeled(name)
        == if dormant[..done].any(it => it.name == name) {
          left.map(it => it.awake())
        } else {
          left
        }
    }

    replies.push(revive(edit household, jar.name))
  }

  replies.join("\n")
}

fn sail(edit household: Household, to: Port, weather: Weather) -> Text {
  claim household.no_jar_gained_a_strain(old household)
  claim household.no_jar_lost_a_strain(old household)

  before = copy household.jars
  voyage = household.sail(to, weather)
  var story = [
    "You board the {voyage.ship()} for {capitalized(to.name)}.",
    weather.story,
    "For {voyage.days()} days the hold stays near {voyage.warmth()} C.",
  ].join(" ")
  for at, jar in household.jars {
    if jar.condition is :lively {
      story.add(" Of {jar.name}, {kitchen.hardship(before[at].culture, jar.culture)}")
    }
  }

  "{paragraph(story)}\n{kitchen.look(household)}"
}
