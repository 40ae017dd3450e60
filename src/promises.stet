// What the claims on commands.run promise a player. Each function compares the `world` that a
// family's command saves with the one from `before`. None of this is built into the server.
import ./almanac { Strain }
import ./gifts
import ./names { Name, Note }
import ./protocol { Command }
import ./quay { GiftNumber, Parcel }
import ./world { World }

// ## Every command

// A command leaves every cell of a jar that it isn't about. Reviving and baking leave them all.
pub spec fn spares_other_jars(world: World, before: World, family: Name, command: Command) -> Bool {
  every name: Name {
    if not may_change_cells(command, name) {
      world.jar(family, name)?.culture == before.jar(family, name)?.culture
    }
  }
}

spec fn may_change_cells(command: Command, name: Name) -> Bool {
  match command {
    :feed(jar, _) | :skim(jar) | :dry(jar) | :toss(jar) | :serve(jar) | :give(jar, _, _) =>
      name == jar
    :divide(jar, other, _) | :blend(jar, other) | :spoon(jar, other, _) | :rename(jar, other) =>
      name == jar or name == other
    :collect(number, chosen_name) => gifts.is_shelved_as(name, number, chosen_name)
    :sail(_) => true
    :revive(_) | :revive_dormant | :bake(_) | :wish(_) | :withdraw_wish => false
  }
}

// Whether a command puts something that has this strain into this jar.
pub spec fn brings(
  world: World,
  family: Name,
  command: Command,
  jar: Name,
  strain: Strain,
) -> Bool {
  match command {
    :feed(fed, _) => jar == fed
      and world.households.row(family) is some(household)
      and household.port.flour.carries(strain)
    :divide(from, to, _) | :blend(to, from) | :spoon(to, from, _) | :rename(from, to) =>
      jar == to and world.in_jar(family, from, strain) > 0
    :collect(number, name) => gifts.is_shelved_as(jar, number, name)
      and world.quays.parcels.row(number) is some(parcel)
      and parcel.jar.culture.has(strain)
    :dry(_) | :revive(_) | :revive_dormant | :sail(_) | :bake(_) | :give(..) | :toss(_) => false
    :skim(_) | :serve(_) | :wish(_) | :withdraw_wish => false
  }
}

// ## The kitchen

// Which jar a command pours from, which it pours into, and how many percent.
pub spec fn pouring(command: Command) -> (Name, Name, Int)? {
  match command {
    :divide(jar, new_jar, portion) => (jar, new_jar, portion)
    :blend(jar, poured) => (poured, jar, 100)
    :rename(jar, new_name) => (jar, new_name, 100)
    :spoon(jar, source, portion) => (source, jar, portion)
    else => none
  }
}

// The asked share of each strain goes from the one jar to the other, and no third jar gains or
// loses any.
pub spec fn has_poured(
  world: World,
  before: World,
  family: Name,
  from: Name,
  to: Name,
  portion: Int,
) -> Bool {
  every jar: Name {
    every strain: Strain {
      moved = before.in_jar(family, from, strain) * portion / 100
      world.in_jar(family, jar, strain) - before.in_jar(family, jar, strain)
        == if jar == to { moved } else if jar == from { -moved } else { 0 }
    }
  }
}

// Skimming takes all of one jar's commonest strain, and a day. The jar stays lively with every cell
// of the other strains, and no other jar changes at all.
pub spec fn has_skimmed(world: World, before: World, family: Name, name: Name) -> Bool {
  before.households.row(family) is some(was)
    and world.households.row(family) is some(household)
    and household.has_skimmed(was, name)
}

pub spec fn wipes_out_no_strain(world: World, before: World, family: Name) -> Bool {
  every jar: Name {
    every strain: Strain {
      if before.in_jar(family, jar, strain) > 0 { world.in_jar(family, jar, strain) > 0 }
    }
  }
}

// Every jar is lively but those that had been dried.
pub spec fn has_woken_dormant_jars(world: World, before: World, family: Name) -> Bool {
  every name: Name {
    if before.jar(family, name) is some(left) {
      world.jar(family, name)?.condition == some(left.awake().condition)
    }
  }
}

// ## Gifts

// The shelf and the quays have between them as many cells of each strain as they had.
pub spec fn keeps_cells_of_gifts(world: World, before: World, family: Name) -> Bool {
  every strain: Strain {
    world.on_shelf(family, strain) + world.quays.total(strain)
      == before.on_shelf(family, strain) + before.quays.total(strain)
  }
}

// Giving adds one parcel, in the giver's port, which has the cells of the jar that left the shelf.
pub spec fn has_given(
  world: World,
  before: World,
  family: Name,
  name: Name,
  receiver: Name?,
  note: Note,
) -> Bool {
  household = before.households.row(family) else return false
  jar = world.quays.parcels.row(before.quays.next_number())?.jar else return false
  world.quays.has_added(before.quays, Parcel {
    jar,
    giver: family,
    receiver,
    port: household.port,
    note,
  })
    and before.jar(family, name)?.culture == some(jar.culture)
    and world.jar(family, name) is none
}

// Collecting takes one parcel off the quay that the household is at, and only one that's meant for
// it. The jar arrives as it was left.
pub spec fn has_collected(
  world: World,
  before: World,
  family: Name,
  number: GiftNumber,
  chosen_name: Name?,
) -> Bool {
  household = before.households.row(family) else return false
  parcel = before.quays.parcels.row(number) else return false
  world.quays.has_handed_over(before.quays, number, family, household.port) and every name: Name {
    if gifts.is_shelved_as(name, number, chosen_name) {
      before.jar(family, name) is none
        and world.jar(family, name) is some(arrived)
        and arrived.culture == parcel.jar.culture
        and arrived.condition == parcel.jar.condition
    }
  }
}
