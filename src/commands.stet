// The requests that change the world. Each edits a draft, which is discarded if it's refused.
import ./almanac { Port, Strain }
import ./feasting
import ./gifts
import ./household { Household }
import ./kitchen
import ./layout { paragraph }
import ./names { Name, capitalized }
import ./protocol { Command, FeedingDays }
import ./quay { Parcel }
import ./tasting
import ./voyage { Weather }
import ./world { World }

// Returns the reply. `weather` is what a voyage would meet if it began now.
pub fn run(
  edit world: World,
  family: Name,
  command: Command,
  now: Moment,
  weather: Weather,
) -> Text {
  // A player's command never changes another household.
  claim world.households.differs_only_at(old world.households, family)

  // What's saved after dividing or blending has exactly as much of every strain as before.
  claim if succeeds and command is :divide(..) | :blend(..) | :spoon(..) {
    every strain: Strain {
      world.on_shelf(family, strain) == (old world).on_shelf(family, strain)
    }
  }

  // Those cells go from the one jar that's named to the other, and no third jar gains or loses any.
  // Renaming a jar moves all of its cells to the new name.
  claim if succeeds and pouring(command) is some((from, to, portion)) {
    every jar: Name {
      every strain: Strain {
        moved = (old world).in_jar(family, from, strain) * portion / 100
        world.in_jar(family, jar, strain) - (old world).in_jar(family, jar, strain)
          == if jar == to { moved } else if jar == from { -moved } else { 0 }
      }
    }
  }

  // Skimming takes all of one jar's commonest strain, and a day. The jar stays lively with every
  // cell of the other strains, and no other jar changes at all.
  claim if succeeds and command is :skim(name) {
    (old world).households.row(family) is some(before)
      and world.households.row(family) is some(after)
      and after.has_skimmed(before, name)
  }

  // Reviving a jar is never refused, however long it has been.
  claim if command is :revive(name) and (old world).households.row(family) is some(before) {
    succeeds == before.jars.any(jar => jar.name == name)
  }

  claim if succeeds and command is :revive(name) {
    world.jar(family, name)?.condition == some(:lively)
  }

  // Nor is a plain `revive`, after which every jar is lively but those that had been dried.
  claim if command is :revive_dormant and (old world).households.row(family) is not none {
    succeeds and every name: Name {
      if (old world).jar(family, name) is some(left) {
        world.jar(family, name)?.condition == some(left.awake().condition)
      }
    }
  }

  // What's woken stays awake, since the 24 hours begin again with every command.
  claim if succeeds { world.households.row(family)?.last_active == some(now) }

  // Drying and voyages never wipe out a strain in any jar.
  claim if succeeds and command is :dry(_) | :sail(_) {
    every jar: Name {
      every strain: Strain {
        if (old world).in_jar(family, jar, strain) > 0 { world.in_jar(family, jar, strain) > 0 }
      }
    }
  }

  // A command leaves every cell of a jar that it isn't about. Reviving and baking leave them all.
  claim if succeeds {
    every name: Name {
      if not may_change_cells(command, name) {
        world.jar(family, name)?.culture == (old world).jar(family, name)?.culture
      }
    }
  }

  // A strain in a jar was there before, or came from what the command put in.
  claim if succeeds {
    every jar: Name {
      every strain: Strain {
        if world.in_jar(family, jar, strain) > 0 {
          (old world).in_jar(family, jar, strain) > 0
            or brings(old world, family, command, jar, strain)
        }
      }
    }
  }

  // Giving and collecting save as many cells in all, on the shelf and the quays, as there were.
  claim if succeeds and command is :give(..) | :collect(..) {
    every strain: Strain {
      world.on_shelf(family, strain) + world.quays.total(strain)
        == (old world).on_shelf(family, strain) + (old world).quays.total(strain)
    }
  }

  // Giving adds one parcel, which holds the jar that left the shelf. No gift is recorded yet.
  claim if succeeds and command is :give(name, receiver, note) {
    (old world).households.row(family) is some(before)
      and world.quays.parcels.row((old world).quays.next_number()) is some(parcel)
      and world.quays.has_added(old world.quays, Parcel {
        jar: parcel.jar,
        giver: family,
        receiver,
        port: before.port,
        note,
      })
      and before.labeled(name)?.culture == some(parcel.jar.culture)
      and world.jar(family, name) is none
  }

  // Collecting takes one parcel off the quay that the household is at, and only one that's meant
  // for it. The jar arrives as it was left.
  claim if succeeds and command is :collect(number, name) {
    (old world).quays.parcels.row(number) is some(parcel)
      and (old world).households.row(family) is some(before)
      and world.quays.has_handed_over(old world.quays, number, family, before.port)
      and every jar: Name {
        if gifts.is_shelved_as(jar, number, name) {
          (old world).jar(family, jar) is none
            and world.jar(family, jar) is some(arrived)
            and arrived.culture == parcel.jar.culture
            and arrived.condition == parcel.jar.condition
        }
      }
  }

  // No other command touches a parcel, or the record of a gift.
  claim if command is not :give(..) | :collect(..) { identical(world.quays, old world.quays) }

  // A jar that's served wins this port's ribbon exactly when it earns it, and then each of its main
  // givers is thanked once. Nothing else gives or takes a ribbon or thanks.
  claim if succeeds and command is :serve(name) {
    (old world).households.row(family) is some(before)
      and feasting.has_judged(world, old world, family, before, name)
  }

  claim if command is not :serve(_) { identical(world.honors, old world.honors) }
  claim if succeeds { world.honors.keeps_all_of(old world.honors) }

  var household = world.household(family, now)
  household.mark_active(now)
  reply = match command {
    :feed(name, days) => feed(edit household, name, days)
    :divide(name, new_name, portion) => {
      household.divide(name, new_name, portion)
      "You spoon {portion}% of {name} into {new_name}.\n{kitchen.shelf(household)}"
    }
    :blend(name, poured) => {
      household.blend(name, poured)
      "You stir {poured} into {name}.\n{kitchen.census(household.jar(name))}"
    }
    :spoon(name, source, portion) => {
      household.spoon(name, source, portion)
      "You stir {portion}% of {source} into {name}.\n{kitchen.census(household.jar(name))}"
    }
    :rename(name, new_name) => {
      household.rename(name, new_name)
      "You scratch out {name}, and write {new_name}."
    }
    :skim(name) => {
      strain = household.skim(name)
      "You skim the {strain.name} off {name}.\n{kitchen.census(household.jar(name))}"
    }
    :dry(name) => dry(edit household, name)
    :revive(name) => revive(edit household, name)
    :revive_dormant => revive_dormant(edit household)
    :sail(to) => sail(edit household, to, weather)
    :bake(name) => {
      bake = household.bake(name)
      jar = household.jar(name)
      if bake.is_homecoming {
        gifts.announce_homecoming(edit world, family, household, jar, now)
      }

      tasting.notes(household, jar, bake)
    }
    :serve(name) => feasting.serve(edit world, edit household, family, name, now)
    :give(name, receiver, note) =>
      gifts.give(edit world, edit household, family, name, receiver, note, now)
    :collect(number, name) => gifts.collect(edit world, edit household, family, number, name, now)
    :toss(name) => {
      _ = household.part_with(name)
      "You tip {name} off the quay, and the gulls take an interest."
    }
    :wish(strain) => {
      world.wishes.put_up(family, strain)
      "You put up a wish for {strain.name}."
    }
    :withdraw_wish => {
      world.wishes.withdraw(family)
      "You wish for nothing."
    }
  }

  world.save(family, household)
  reply
}

pub fn wakes_a_jar(world: World, family: Name, command: Command, now: Moment) -> Bool {
  match command {
    :revive(name) => world.household(family, now).jars
      .any(jar => jar.name == name and jar.condition is not :lively)
    :revive_dormant => world.household(family, now).jars.any(jar => jar.condition is :dormant)
    else => false
  }
}

// Which jar a command pours from, which it pours into, and how many percent.
spec fn pouring(command: Command) -> (Name, Name, Int)? {
  match command {
    :divide(jar, new_jar, portion) => (jar, new_jar, portion)
    :blend(jar, poured) => (poured, jar, 100)
    :rename(jar, new_name) => (jar, new_name, 100)
    :spoon(jar, source, portion) => (source, jar, portion)
    else => none
  }
}

spec fn may_change_cells(command: Command, name: Name) -> Bool {
  match command {
    :feed(jar, _) | :skim(jar) | :dry(jar) | :toss(jar) | :serve(jar) | :give(jar, _, _) =>
      name == jar
    :divide(jar, other, _) | :blend(jar, other) | :spoon(jar, other, _) | :rename(jar, other) =>
      name == jar or name == other
    :collect(number, chosen_name) => gifts.is_shelved_as(name, number, chosen_name)
    :sail(_) => true
    :revive(_) | :revive_dormant | :bake(_) | :wish(_) | :withdraw_wish => false
  }
}

// Whether a command puts something that has this strain into this jar.
spec fn brings(world: World, family: Name, command: Command, jar: Name, strain: Strain) -> Bool {
  match command {
    :feed(fed, _) => jar == fed
      and world.households.row(family) is some(household)
      and household.port.flour.carries(strain)
    :divide(from, to, _) | :blend(to, from) | :spoon(to, from, _) | :rename(from, to) =>
      jar == to and world.in_jar(family, from, strain) > 0
    :collect(number, name) => gifts.is_shelved_as(jar, number, name)
      and world.quays.parcels.row(number) is some(parcel)
      and parcel.jar.culture.has(strain)
    :dry(_) | :revive(_) | :revive_dormant | :sail(_) | :bake(_) | :give(..) | :toss(_) => false
    :skim(_) | :serve(_) | :wish(_) | :withdraw_wish => false
  }
}

fn feed(edit household: Household, name: Name, days: FeedingDays) -> Text {
  claim household.has_fed(old household, name)

  before = household.jar(name)
  for _ in 0..days { household.feed(name) }
  story = "You feed {name} on {household.port.flour.name} for {days.with_noun("day", "days")}."
  kitchen.outcome(story, before, household.jar(name))
}

fn dry(edit household: Household, name: Name) -> Text {
  claim household.no_jar_gained_a_strain(old household)
  claim household.no_jar_lost_a_strain(old household)
  claim household.differs_only_at(old household, name)

  before = household.jar(name)
  household.dry(name)
  kitchen.outcome(
    "You spread {name} on a cloth, and it dries to flakes.",
    before,
    household.jar(name),
  )
}

fn revive(edit household: Household, name: Name) -> Text {
  claim household.no_jar_gained_a_strain(old household)
  claim succeeds == ((old household).labeled(name) is not none)
  claim if succeeds { household.has_revived(old household, name) }

  condition = household.jar(name).condition
  household.revive(name)
  match condition {
    :lively => "{name} is already bubbling."
    :dormant => "You pour off the gray liquor and stir. {name} wakes, just as you left it."
    :dried => "You soak the flakes overnight, and by morning {name} is bubbling."
  }
}

fn revive_dormant(edit household: Household) -> Text {
  claim household.no_jar_gained_a_strain(old household)
  claim succeeds and every name: Name {
    household.labeled(name) == (old household).labeled(name).map(jar => jar.awake())
  }

  dormant = household.jars.filter(jar => jar.condition is :dormant)
  if dormant.is_empty() { return "No jar is dormant. To wake a dried one, name it." }
  var replies = List<Text>()
  for done, jar in dormant {
    invariant every name: Name {
      left = (old household).labeled(name)
      household.labeled(name)
        == if dormant[..done].any(it => it.name == name) {
          left.map(it => it.awake())
        } else {
          left
        }
    }

    replies.push(revive(edit household, jar.name))
  }

  replies.join("\n")
}

fn sail(edit household: Household, to: Port, weather: Weather) -> Text {
  claim household.no_jar_gained_a_strain(old household)
  claim household.no_jar_lost_a_strain(old household)

  before = copy household.jars
  voyage = household.sail(to, weather)
  var story = [
    "You board the {voyage.ship()} for {capitalized(to.name)}.",
    weather.story,
    "For {voyage.days()} days the hold stays near {voyage.warmth()} C.",
  ].join(" ")
  for at, jar in household.jars {
    if jar.condition is :lively {
      story.add(" Of {jar.name}, {kitchen.hardship(before[at].culture, jar.culture)}")
    }
  }

  "{paragraph(story)}\n{kitchen.look(household)}"
}
