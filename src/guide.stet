// The pages that are the same for every player.
import ./almanac { Port, Strain }
import ./flavor { Quality }
import ./layout { columns, row }
import ./names { capitalized }
import ./voyage

pub const farewell = "Fair winds."

// Each command's form, and what it does.
const commands: [(Str, Str); _] = [
  ("look [JAR]", "see your shelf, or what lives in one jar"),
  ("home", "remember the loaf that you're trying to bake"),
  ("ports", "each port's warmth and flour"),
  ("strains", "what each strain likes, and how it tastes"),
  ("bake JAR", "bake a loaf, and taste how near it comes"),
  ("feed JAR [DAYS]", "feed it the local flour, and its wild strains"),
  ("divide JAR NEW [PERCENT]", "spoon half of it, or that much, into a new jar"),
  ("blend JAR into OTHER", "pour all of one jar into another"),
  ("spoon N% of JAR into OTHER", "blend in only part of a jar"),
  ("skim JAR", "throw out every cell of its commonest strain"),
  ("dry JAR", "dry it to flakes, which keep; frail strains suffer"),
  ("revive [JAR]", "wake one jar, or all the dormant ones"),
  ("rename JAR NEW", "change a jar's label"),
  ("toss JAR", "throw a jar away"),
  ("sail PORT", "take ship; the voyage is hard on lively jars"),
  ("who", "see the other households, and what they long for"),
  ("wish STRAIN", "ask everyone for a strain; to stop: wish nothing"),
  ("wishes", "see your wish, and those that you could grant"),
  ("give JAR to FAMILY [NOTE]", "leave a jar on this port's quay for a family"),
  ("leave JAR [NOTE]", "leave a jar on the quay for anyone"),
  ("quay", "see the gifts that are waiting"),
  ("quay before NUMBER", "see the older ones, which have lower numbers"),
  ("take NUMBER [NAME]", "collect a gift, or take back your own"),
  ("tree JAR", "see whose gifts live on in a jar"),
  ("tree NUMBER", "show any collected gift's note, and its tree"),
  ("letters", "reread your latest news"),
  ("homecomings", "see who has found their loaf again"),
  ("feasts", "see what each port bakes for its feast"),
  ("serve JAR", "bake for this port's feast; it keeps a winning jar"),
  ("honors", "see who has the most ribbons and thanks"),
  ("help", "this list"),
  ("quit", "leave; your jars will keep"),
]

pub fn help() -> Text {
  "Commands:\n{columns(commands.map(((form, meaning)) => row([form, meaning])))}"
}

// Returns the form of the first command that begins with these words.
pub fn usage(words: Str) -> Text? {
  (form, _) = try commands.first_where(((form, _)) => "{form} ".starts_with("{words} "))
  form
}

pub fn ports(here: Port) -> Text {
  var rows: List<List<Text>> = [["port", "voyage", "warmth", "flour", "which carries"]]
  for port in Port.all {
    rows.push([
      capitalized(port.name),
      if port == here { "here" } else { "{voyage.distance(here, port)} days" },
      "{port.warmth} C",
      port.flour.name,
      "{port.flour.plenty.name}, and a trace of {port.flour.stray.name}",
    ])
  }

  "The ports, from north to south:\n{columns(rows, [:left, :right, :right])}"
}

pub fn strains() -> Text {
  var rows: List<List<Text>> = [["strain", "kind", "likes", "dries", "gives"]]
  for strain in Strain.all {
    rows.push([
      if strain.is_heirloom() { "{strain.name}*" } else { strain.name },
      strain.kind.name,
      "{"{strain.warmth}".pad_start(2)} C, {strain.flour.name}",
      "{strain.hardiness}%",
      main_qualities(strain),
    ])
  }

  """
    The strains. "Dries" is how much of each survives drying.
    {columns(rows)}
    * An heirloom. It lives in no flour, only in family jars.
    """
}

fn main_qualities(strain: Strain) -> Text {
  strong = Quality.all.filter(quality => strain.strength(quality) >= 3)
  strong
    .sorted_by(quality => -strain.strength(quality))
    .map(quality => "{quality.name} {strain.strength(quality)}")
    .join(", ")
}

expect ports(:bellhaven)
  .contains("\n  Skarvik    4 days     8 C  rye     ashwhisker, and a trace of vixen\n")

expect strains().contains("\n  ashwhisker  yeast       5 C, rye     50%    smoke 10, rise 4\n")
expect help().lines().all(line => line.size <= 80)
