// Puts loaves into words.
import ./feast
import ./flavor { Quality }
import ./household { Bake, Household, Serving }
import ./layout { bar, columns, in_words, paragraph, row }
import ./loaf { Loaf, home_likeness, vigorous_size }
import ./jar { Jar }
import ./names { capitalized }

const feast_hint = "The ports have feasts of their own. Try: feasts"

// The family's memory of the loaf from home.
pub fn memory(household: Household) -> Text {
  homeland = household.recipe.homeland
  remembered = household.recipe.loaf()
  story = [
    "In {homeland.place}, your grandmother baked a {homeland.loaf}.",
    "It was {crumb(remembered)}, and tasted of {tastes(remembered)}.",
    "Her {homeland.heirloom.name} survived the crossing, but its two wild companions didn't.",
  ].join(" ")
  rows =
    Quality.all.map(it => row([it.name, "{remembered.level(it)}", bar(remembered.level(it), 100)]))
  "{paragraph(story)}\n{columns(rows, [:left, :right])}\n{progress(household)}"
}

fn progress(household: Household) -> Text {
  if household.recovered_on is some(day) { return "You baked it again on day {day}.\n{feast_hint}" }
  goal = "Bake a loaf that's {home_likeness}% like it."
  best = household.best_likeness else return goal
  "{goal} Your nearest so far was {best}%."
}

pub fn notes(household: Household, jar: Jar, bake: Bake) -> Text {
  text = """
    {comparison(jar, bake.loaf, "home", household.recipe.loaf())}
    {paragraph("It's {bake.likeness}% like home. {verdict(household, bake)}")}
    """
  if bake.is_homecoming { "{text}\n{feast_hint}" } else { text }
}

pub fn feast_notes(household: Household, serving: Serving) -> Text {
  port = household.port
  goal = feast.of(port).loaf()
  outcome = if serving.wins() {
    "{capitalized(port.name)} keeps your jar, and gives you its ribbon, on day {household.day}."
  } else {
    advice(serving.loaf, goal)
  }

  """
    {comparison(serving.jar, serving.loaf, "feast", goal)}
    It's {serving.likeness}% like the feast loaf. {outcome}
    """
}

// Describes the loaf that a jar baked, and sets it beside the one that it was meant to be.
fn comparison(jar: Jar, baked: Loaf, goal_name: Str, goal: Loaf) -> Text {
  var story = "You bake with {jar.name}. The loaf is {crumb(baked)}, and tastes of {tastes(baked)}."
  if jar.culture.total() < vigorous_size {
    story.add(" The starter was too thin to lift it fully.")
  }

  var rows: List<List<Text>> = [["", "loaf", goal_name]]
  for quality in Quality.all {
    (level, wanted) = (baked.level(quality), goal.level(quality))
    rows.push([quality.name, "{level}", "{wanted}", gauge(level, wanted)])
  }

  "{paragraph(story)}\n{columns(rows, [:left, :right, :right])}"
}

// A bar in which `+` is what a loaf has too much of, and `.` is what it lacks.
fn gauge(level: Int, wanted: Int) -> Text {
  shared = bar(min(level, wanted), 100)
  shared.pad_end(bar(max(level, wanted), 100).size, if level > wanted { '+' } else { '.' })
}

fn crumb(loaf: Loaf) -> Str {
  match loaf.level(:rise) {
    0..=14 => "as flat as a roof slate"
    15..=34 => Quality.rise.faint
    35..=59 => Quality.rise.clear
    else => Quality.rise.strong
  }
}

// Returns up to three tastes that are strong enough to notice, the strongest first.
pub fn main_tastes(loaf: Loaf) -> List<Quality> {
  noticed = Quality.all.filter(quality => quality is not :rise and loaf.level(quality) >= 10)
  copy noticed.sorted_by(quality => -loaf.level(quality)).first_items(3)
}

fn tastes(loaf: Loaf) -> Text {
  words = main_tastes(loaf).map(quality => {
    match loaf.level(quality) {
      0..=24 => "{quality.faint}"
      25..=49 => "{quality.clear}"
      else => "{quality.strong}"
    }
  })

  if words.is_empty() { "little but flour" } else { in_words(words) }
}

fn verdict(household: Household, bake: Bake) -> Text {
  homeland = household.recipe.homeland
  if bake.is_homecoming {
    return [
      "Nobody at the table speaks. This is the {homeland.loaf}, and for as long as it lasts you",
      "are in {homeland.place}. You've found it again, on day {household.day}.",
    ].join(" ")
  }

  if bake.likeness >= home_likeness { return "The {homeland.loaf} again. It's gone by noon." }
  "{reaction(bake.likeness)} {advice(bake.loaf, household.recipe.loaf())}"
}

table reaction(likeness: Int) -> Str {
  0..=29  => "Somebody's bread, but not yours."
  30..=54 => "The children eat it happily. They don't remember."
  55..=74 => "Your father stops chewing for a moment, and then goes on."
  else    => "The smell brings your mother to the kitchen door."
}

// Names the worst lack and the worst excess, if they're enough to notice.
fn advice(loaf: Loaf, remembered: Loaf) -> Text {
  by_excess = Quality.all.sorted_by(quality => loaf.level(quality) - remembered.level(quality))
  (lacking, excessive) = (by_excess[0], by_excess[by_excess.size - 1])
  var wants = List<Text>()
  if remembered.level(lacking) - loaf.level(lacking) >= 3 { wants.push("more {lacking.name}") }
  if loaf.level(excessive) - remembered.level(excessive) >= 3 {
    wants.push("less {excessive.name}")
  }

  "It wants {in_words(wants)}."
}

expect gauge(30, 50) == "######...." and gauge(50, 30) == "######++++"

test "any loaf that isn't the one from home gets some advice" (loaf: Loaf, remembered: Loaf) {
  expect loaf.likeness(remembered) >= home_likeness or advice(loaf, remembered) != "It wants ."
}
