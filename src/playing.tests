// Helpers for tests that play the game without a network or a disk.
import sim
import server/saved_state
import ./almanac { Strain }
import ./commands
import ./culture { Cells, Culture }
import ./descent { Ancestor }
import ./home { Recipe }
import ./household { Household, KeyHash }
import ./jar { Jar }
import ./names { Name }
import ./protocol
import ./queries
import ./voyage { Weather }
import ./world { World }

pub data Game { world: World = World.new(), now: Moment = Moment.epoch(), weather: Weather = :fair }

// These families land with embermoss 3,000, bellows 1,500 and tawnycap 1,500.
pub const usual_recipe = Recipe { homeland: :ulmark, major: :milkmaid, minor: :ashwhisker }

pub fn new_game(families: [Name], recipe: Recipe = usual_recipe) -> Game {
  var game = Game {}
  for family in families { game.found(family, recipe) }
  game
}

pub fn Game.found(edit self, family: Name, recipe: Recipe, key_hash: KeyHash = [0; 32]) {
  @world.found(family, Household(family, key_hash, recipe, @now)) catch e { panic("{e.explain()}") }
}

// Handles a line as talk.stet does, and returns the reply.
pub fn Game.send(edit self, family: Name, line: Str) -> Text {
  var draft = copy @world
  reply = @answer(edit draft, family, line) catch refusal { return "! {refusal.explain()}" }
  @world = draft
  reply
}

fn Game.answer(self, edit draft: World, family: Name, line: Str) -> Text {
  match protocol.parse(line) {
    :query(query) => whole_text(draft, queries.run(draft, family, query, @now))
    :command(command) => commands.run(edit draft, family, command, @now, @weather)
    :quit => ""
  }
}

fn whole_text(world: World, take part: queries.Reply) -> Text {
  var text = copy part.text
  while part.rest is some(rest) {
    part = rest.draw_part(world)
    text.add(part.text)
  }

  text
}

// Sends lines that mustn't be refused.
pub fn Game.play(edit self, family: Name, lines: [Str]) {
  for line in lines { expect not @send(family, line).starts_with("!") }
}

// Work takes no time in a test, so the memory that a query asks for stands in for its speed.
pub fn Game.cost_of(self, family: Name, query: protocol.Query) -> Int {
  sim.bytes_allocated(() => {
    _ = queries.run(@world, family, query, @now) catch e { panic("{e.explain()}") }
  })
}

pub fn Game.household(self, family: Name) -> Household { @world.household(family, @now) }

pub fn Game.jar(self, family: Name, name: Name) -> Jar {
  @household(family).jar(name) catch e { panic("{e.explain()}") }
}

// Puts a jar with exactly these cells on a family's shelf. Unless they're `from` another ancestor,
// it's as if the family had brought them from home.
pub fn Game.stock(
  edit self,
  family: Name,
  name: Name,
  cells: [(Strain, Int)],
  from: Ancestor? = none,
) {
  counts = Map.of_pairs(cells)
  mix = Culture.of(strain => Cells(counts.get(strain) else 0)) else panic("it's empty")
  var household = @household(family)
  household.shelve(Jar(name, mix, from else :starter(family)), name) catch e {
    panic("{e.explain()}")
  }

  @world.save(family, household)
}

// Has a family bake a loaf that's near enough to the one from home, and returns the reply.
pub fn Game.come_home(edit self, family: Name) -> Text {
  Recipe { homeland, major, minor } = @household(family).recipe
  @stock(family, "home", [(homeland.heirloom, 4_000), (major, 3_300), (minor, 2_700)])
  reply = @send(family, "bake home")
  @play(family, ["toss home"])
  reply
}

// Returns whether the store's rules would let this change be saved.
pub fn Game.would_save(self, change: fn(edit World)) -> Bool {
  var after = copy @world, tx = saved_state.fake_tx("", @now)
  change(edit after)
  saved_state.run_rules(@world, after, edit tx)
  tx.broken_rule is none
}
