// The ports' feasts, as a player sees them and bakes for them.
import ./almanac { Port }
import ./feast
import ./flavor { Quality }
import ./honors { Standing }
import ./household { Household }
import ./layout { columns, row }
import ./names { Name, capitalized, the_family }
import ./refusal { Refusal }
import ./tasting
import ./tree
import ./world { World }
import ./jar { Jar }

// A giver is thanked for a win if their gifts are at least this much of the jar.
const thanked_percent = 10

pub fn listing(standing: Standing) -> Text {
  qualities = Quality.all.map(quality => "{quality.name}")
  var rows: List<List<Text>> = [row(["port", "heirlooms"]) + qualities + row(["ribbon"])]
  for port in Port.all {
    dish = feast.of(port)
    heirlooms = "{dish.first.name}, {dish.second.name}"
    levels = Quality.all.map(quality => "{dish.loaf().level(quality)}")
    ribbon = if standing.ribbons.get(port) is some(day) { "day {day}" } else { "-" }
    rows.push(row([capitalized(port.name), heirlooms]) + levels + row([ribbon]))
  }

  """
    The feast loaves, from north to south. Each takes one wild strain too.
    {columns(rows, [:left, :left, :right, :right, :right, :right, :right, :right])}
    To bake for this port's feast: serve JAR
    """
}

pub fn serve(
  edit world: World,
  edit household: Household,
  family: Name,
  name: Name,
  now: Moment,
) -> Text {
  port = household.port
  if household.recovered_on is none { fail Refusal.no_homecoming }
  if world.honors.of(family).ribbons.has(port) { fail Refusal.has_ribbon(port) }

  serving = household.serve(name)
  if serving.wins() {
    world.honors.award(family, port, household.day)
    win = "{capitalized(the_family(family))} won {capitalized(port.name)}'s ribbon"
    thank_givers(edit world, serving.jar, "{win}, and your gift was in it.", now)
  }

  tasting.feast_notes(household, serving)
}

fn thank_givers(edit world: World, jar: Jar, news: Str, now: Moment) {
  for giver in tree.main_givers(world.quays, jar, thanked_percent) {
    world.honors.thank(giver)
    world.write_to(giver, news, now)
  }
}
