// The ports' feasts, as a player sees them and bakes for them.
import ./almanac { Port }
import ./feast
import ./flavor { Quality }
import ./honors { Standing }
import ./household { Household }
import ./jar { Jar }
import ./layout { columns, row }
import ./mailbox { News }
import ./names { Name, capitalized }
import ./refusal { Refusal }
import ./tasting
import ./thanks
import ./world { World }

pub fn listing(standing: Standing) -> Text {
  qualities = Quality.all.map(quality => "{quality.name}")
  var rows: List<List<Text>> = [row(["port", "heirlooms"]) + qualities + row(["ribbon"])]
  for port in Port.all {
    dish = feast.of(port)
    heirlooms = "{dish.first.name}, {dish.second.name}"
    levels = Quality.all.map(quality => "{dish.loaf().level(quality)}")
    ribbon = if standing.ribbons.get(port) is some(day) { "day {day}" } else { "-" }
    rows.push(row([capitalized(port.name), heirlooms]) + levels + row([ribbon]))
  }

  """
    The feast loaves, from north to south. Each takes one wild strain too.
    {columns(rows, [:left, :left, :right, :right, :right, :right, :right, :right])}
    To bake for this port's feast: serve JAR
    """
}

pub fn serve(
  edit world: World,
  edit household: Household,
  family: Name,
  name: Name,
  now: Moment,
) -> Text {
  claim if succeeds { has_judged(world, old world, family, old household, name) }

  // These say less than the claims that they follow from, and are steps in the proof of
  // commands.run.
  claim household.no_jar_gained_a_strain(old household)
  claim household.differs_only_at(old household, name)
  claim if succeeds { world.honors.keeps_all_of(old world.honors) }

  port = household.port
  if household.recovered_on is none { fail Refusal.no_homecoming }
  if world.honors.of(family).ribbons.has(port) { fail Refusal.has_ribbon(port) }

  serving = household.serve(name)
  if serving.wins() {
    world.honors.award(family, port, household.day)
    thank_givers(edit world, serving.jar, :ribbon_won(family, port), now)
  }

  tasting.feast_notes(household, serving)
}

// Whether the honors are those of `before`, and exactly what a family earned by serving this jar.
pub spec fn has_judged(
  world: World,
  before: World,
  family: Name,
  household: Household,
  name: Name,
) -> Bool {
  jar = household.labeled(name) else return false
  is_win = feast.earns_ribbon(jar.culture, household.port)
  household.recovered_on is not none
    and before.honors.of(family).ribbons.get(household.port) is none
    and every other: Name {
      every port: Port {
        world.honors.of(other).ribbons.get(port)
          == if is_win and other == family and port == household.port {
            some(household.day + 1)
          } else {
            before.honors.of(other).ribbons.get(port)
          }
      }
    }
    and every giver: Name {
      is_thanked = is_win and thanks.is_main_giver(before.quays, jar, giver)
      world.honors.of(giver).thanks
        == before.honors.of(giver).thanks + if is_thanked { 1 } else { 0 }
    }
}

fn thank_givers(edit world: World, jar: Jar, news: News, now: Moment) {
  claim world.honors.keeps_all_of(old world.honors)
  claim every giver: Name {
    (standing, earlier) = (world.honors.of(giver), (old world).honors.of(giver))
    is_thanked = thanks.is_main_giver(world.quays, jar, giver)
    identical(standing.ribbons, earlier.ribbons)
      and standing.thanks == earlier.thanks + if is_thanked { 1 } else { 0 }
  }

  givers = thanks.main_givers(world.quays, jar)
  for giver in givers {
    invariant every other: Name {
      (standing, earlier) = (world.honors.of(other), (old world).honors.of(other))
      is_done = givers.has(other) and not _rest.has(other)
      identical(standing.ribbons, earlier.ribbons)
        and standing.thanks == earlier.thanks + if is_done { 1 } else { 0 }
    }

    world.honors.thank(giver)
    world.write_to(giver, news, now)
  }
}
