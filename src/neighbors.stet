// Shows a player the other households.
import ./almanac { Port, Strain }
import ./household { Household }
import ./layout { columns, row }
import ./names { Name, capitalized }
import ./tasting
import ./world { World }

const max_listed = 20

// Lists the households that were active most recently, with what would be a useful gift for each.
pub fn who(world: World, now: Moment) -> Text {
  var rows: List<List<Text>> = [["family", "port", "heirloom", "longs for", "nearest", ""]]
  for entry in world.households.all_by(it => it.last_active).reversed().limit(max_listed) {
    household = entry.value()
    rows.push([
      capitalized(entry.key()),
      capitalized(household.port.name),
      household.recipe.homeland.heirloom.name,
      tasting.main_tastes(household.recipe.loaf()).map(quality => "{quality.name}").join(", "),
      if household.best_likeness is some(best) { "{best}%" } else { "-" },
      if household.is_absent(now) { "away" } else { "" },
    ])
  }

  "Households, the latest to be active first:\n{columns(rows, [:left, :left, :left, :left, :right])}"
}

// Lists the households that recovered their loaves in the fewest days.
pub fn homecomings(world: World) -> Text {
  rows = world.households.all_by(it => it.recovered_on).limit(max_listed).map(entry => {
    household = entry.value()
    day = household.recovered_on else panic("only those who have recovered it are in the index")
    homeland = household.recipe.homeland
    row(["day {day}", capitalized(entry.key()), "the {homeland.loaf} of {homeland.place}"])
  })

  if rows.is_empty() { return "No family has baked its loaf from home yet." }
  "Loaves that were found again, the soonest first:\n{columns(rows)}"
}

// Lists the families that have done best at the feasts, and then what this one has earned.
pub fn honors(world: World, family: Name) -> Text {
  rows = world.honors.standings.all_by(it => it.rank).limit(max_listed).map(entry => {
    standing = entry.value()
    row([capitalized(entry.key()), "{standing.ribbons.size}", "{standing.thanks}"])
  })

  if rows.is_empty() { return "No family has won a ribbon yet." }
  own = world.honors.of(family)
  """
    Honors from the feasts, the greatest first:
    {columns([row(["family", "ribbons", "thanks"])] + rows, [:left, :right, :right])}
    You have {own.ribbons.size.with_noun("ribbon", "ribbons")} and {own.thanks} thanks.
    """
}

// Shows a family its own wish, and the newest that it could grant.
pub fn wishes(world: World, family: Name, household: Household) -> Text {
  shelved = Strain.all.filter(strain => household.jars.any(jar => jar.culture.has(strain)))
  rows = world.wishes.newest(family, shelved, max_listed).map(((wisher, wish)) => {
    port = world.households.read(wisher, it => it.port) else panic("a household is never removed")
    row([capitalized(wisher), capitalized(port.name), wish.strain.name])
  })

  own = if world.wishes.of(family) is some(strain) { "You wish for {strain.name}.\n" } else { "" }
  if rows.is_empty() { return "{own}Nobody else wishes for a strain that you have." }
  """
    {own}Wishes that you could grant, the newest first:
    {columns([row(["family", "port", "strain"])] + rows)}
    """
}
