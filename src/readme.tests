// Plays the example in README.md.
import ./home
import ./playing { new_game }
import ./voyage { Weather }

const readme: Str = embed "../README.md"

test "the first game in README.md can be played by every family, in any weather" {
  section = readme.cut_text("## A first game").1 else panic("the section has gone")
  lines = section.cut_text("\n## ").0.lines().filter_map(line => line.strip_prefix("    "))
  expect lines.has("bake mother")

  var game = new_game(["okafor"], home.recipes[each(0..120)])
  game.weather = each(Weather.all)
  game.play("okafor", lines)
}
