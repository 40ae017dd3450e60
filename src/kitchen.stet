// Describes a household's jars.
import ./almanac { Strain }
import ./culture { Culture }
import ./household { Household }
import ./jar { Jar }
import ./layout { bar, columns, in_words, paragraph, percent, row }
import ./names { capitalized }

const noticeable_shift = 10  // In thousandths of a jar.

pub fn look(household: Household) -> Text {
  port = household.port
  """
    Day {household.day}, {capitalized(port.name)}. It's {port.warmth} C, and the flour is {port.flour.name}.
    {port.scene}
    {shelf(household)}
    """
}

pub fn shelf(household: Household) -> Text {
  rows = household.jars.map(jar => row([
    jar.name,
    jar.condition.name,
    cells(jar.culture),
    summary(jar.culture),
  ]))
  listing = columns(rows, [:left, :left, :right])
  if household.jars.any(jar => jar.condition is :dormant) {
    "{listing}\nA dormant jar has lost nothing. To wake them all: revive"
  } else {
    listing
  }
}

pub fn cells(culture: Culture) -> Text { "{culture.total().with_commas()} cells" }

// Names the two commonest strains, and counts the rest.
pub fn summary(culture: Culture) -> Text {
  strains = culture.strains()
  named = strains.first_items(2)
    .map(strain => "{strain.name} {percent(culture.count(strain), culture.total())}")
    .join(", ")
  if strains.size > 2 { "{named}, {strains.size - 2} more" } else { named }
}

pub fn census(jar: Jar) -> Text {
  total = jar.culture.total()
  rows = jar.culture.strains().map(strain => {
    count = jar.culture.count(strain)
    row([strain.name, count.with_commas(), percent(count, total), bar(count, total)])
  })

  "{jar.name}: {jar.condition.name}, {cells(jar.culture)}\n{columns(rows, [:left, :right, :right])}"
}

// Tells what was done to a jar, and what came of it.
pub fn outcome(story: Str, before: Jar, after: Jar) -> Text {
  "{paragraph("{story} {changes(before.culture, after.culture)}")}\n{census(after)}"
}

// Says what became of a culture's strains, in a sentence or a few.
fn changes(before: Culture, after: Culture) -> Text {
  var sentences = List<Text>()
  arrived = after.strains().filter(strain => not before.has(strain))
  if not arrived.is_empty() { sentences.push("The flour brings {names_of(arrived)}.") }

  winner = after.strains().max_by(strain => share(after, strain) - share(before, strain))
    else panic("a culture isn't empty")
  has_shifted = share(after, winner) - share(before, winner) >= noticeable_shift
  sentences.push(
    if has_shifted {
      "{capitalized(winner.name)} gains ground."
    } else {
      "The balance hardly shifts."
    }
  )

  lost = before.strains().filter(strain => not after.has(strain))
  if not lost.is_empty() { sentences.push("That's the last of the {names_of(lost)}.") }
  sentences.join(" ")
}

fn names_of(strains: [Strain]) -> Text { in_words(strains.map(strain => "{strain.name}")) }

// Says how a culture came through a voyage.
pub fn hardship(before: Culture, after: Culture) -> Text {
  survivors = "{percent(after.total(), before.total())} pulls through"
  loser = before.strains().min_by(strain => share(after, strain) - share(before, strain))
    else panic("a culture isn't empty")
  if share(before, loser) - share(after, loser) < noticeable_shift { return "{survivors}." }
  "{survivors}, and {loser.name} loses ground."
}

// In thousandths.
fn share(culture: Culture, strain: Strain) -> Int {
  1_000 * culture.count(strain) / culture.total()
}
