// Helpers for tests that play the game without a network or a disk.
import sha256
import sim
import server/saved_state
import ./almanac { Strain }
import ./commands
import ./culture { Cells, Culture }
import ./descent { Ancestor }
import ./home { Recipe }
import ./household { Household, KeyHash }
import ./jar { Jar }
import ./names { Name }
import ./protocol
import ./queries
import ./voyage { Weather }
import ./world { World }

pub data Game { world: World = World.new(), now: Moment = Moment.epoch(), weather: Weather = :fair }

// These families land with embermoss 3,000, bellows 1,500 and tawnycap 1,500.
pub const usual_recipe = Recipe { homeland: :ulmark, major: :milkmaid, minor: :ashwhisker }

pub fn new_game(families: [Name], recipe: Recipe = usual_recipe, empty: Game = Game {}) -> Game {
  var game = copy empty
  for family in families { game.found(family, recipe) }
  game
}

// ## Prepared games
// Each begins from `empty`, so that a scene can prepare the world that its server has opened.

// Five families are in Bellhaven, and Ann has reached this day. Her mother has 3,000 dewbell, 1,500
// bellows and 1,500 tawnycap.
pub fn game_on_day(day: Int, empty: Game = Game {}) -> Game {
  var game = new_game(["bo", "cy", "di", "ed"], empty: empty)
  game.found("ann", Recipe { homeland: :lowen, major: :milkmaid, minor: :monsoon })
  while game.household("ann").day < day { game.play("ann", ["bake mother"]) }
  game
}

pub fn game_with_whey(empty: Game = Game {}) -> Game {
  var game = game_on_day(20, empty)
  game.stock("ann", "whey", [(:dewbell, 7_997), (:milkmaid, 1_917), (:ashwhisker, 85)])
  game
}

// Ann and Bo have each come home, and have two jars that would win here. Cy gave the saltlark.
pub fn game_before_a_feast(empty: Game) -> Game {
  var game = new_game(["ann", "bo", "cy"], empty: empty)
  for family in [Name("ann"), Name("bo")] {
    _ = game.come_home(family)
    game.stock(family, "fair", [(:dewbell, 3_500), (:bellows, 3_000)])
    game.bring([(:saltlark, 3_500)], ["cy", family], "fair")
    game.play(family, ["divide fair twin"])
  }

  game
}

// ## Playing

// Unless a test chooses another, every family's key is the word "key".
pub const usual_key_hash: KeyHash = sha256.sha256("key")

pub fn Game.found(edit self, family: Name, recipe: Recipe, key_hash: KeyHash = usual_key_hash) {
  @world.found(family, Household(family, key_hash, recipe, @now)) catch e { panic("{e.explain()}") }
}

// Handles a line as the server does, and returns the reply.
pub fn Game.send(edit self, family: Name, line: Str) -> Text {
  var draft = copy @world
  reply = @answer(edit draft, family, line) catch refusal { return "! {refusal.explain()}" }
  @world = draft
  reply
}

fn Game.answer(self, edit draft: World, family: Name, line: Str) -> Text {
  match protocol.parse(line) {
    :query(query) => whole_text(draft, queries.run(draft, family, query, @now))
    :command(command) => commands.run(edit draft, family, command, @now, @weather)
    :quit => ""
  }
}

fn whole_text(world: World, take part: queries.Reply) -> Text {
  var text = copy part.text
  while part.rest is some(rest) {
    part = queries.draw_part(world, rest)
    text.add("\n{part.text}")
  }

  text
}

// Sends lines that mustn't be refused.
pub fn Game.play(edit self, family: Name, lines: [Str]) {
  for line in lines { expect not @send(family, line).starts_with("!") }
}

// Work takes no time in a test, so the memory that a query asks for stands in for its speed.
pub fn Game.cost_of(self, family: Name, query: protocol.Query) -> Int {
  sim.bytes_allocated(() => {
    _ = queries.run(@world, family, query, @now) catch e { panic("{e.explain()}") }
  })
}

pub fn Game.household(self, family: Name) -> Household { @world.household(family, @now) }

pub fn Game.jar(self, family: Name, name: Name) -> Jar {
  @household(family).jar(name) catch e { panic("{e.explain()}") }
}

// Puts a jar with exactly these cells on a family's shelf. Unless they're `from` another ancestor,
// it's as if the family had brought them from home.
pub fn Game.stock(
  edit self,
  family: Name,
  name: Name,
  cells: [(Strain, Int)],
  from: Ancestor? = none,
) {
  counts = Map.of_pairs(cells)
  mix = Culture.of(strain => Cells(counts.get(strain) else 0)) else panic("it's empty")
  var household = @household(family)
  household.shelve(Jar(name, mix, from else :starter(family)), name) catch e {
    panic("{e.explain()}")
  }

  @world.save(family, household)
}

// Has one family give a jar to another, which shelves it under the same name. Unless it
// `is_addressed`, it's left for anyone.
pub fn Game.pass(
  edit self,
  jar: Name,
  giver: Name,
  receiver: Name,
  note: Str = "",
  is_addressed: Bool = true,
) {
  number = @world.quays.next_number()
  @play(giver, [
    if is_addressed { "give {jar} to {receiver} {note}" } else { "leave {jar} {note}" },
  ])
  @play(receiver, ["take {number} {jar}"])
}

// Adds one gift to the receiver's mother, which is a hundredth of the giver's.
pub fn Game.pass_a_pinch(edit self, giver: Name, receiver: Name, note: Str = "") {
  @play(giver, ["divide mother pinch 1"])
  @pass("pinch", giver, receiver, note)
  @play(receiver, ["blend pinch into mother"])
}

// Stocks the first family on a route with these cells, and passes them along it. The last family
// blends them into a jar, or starts that jar with them.
pub fn Game.bring(
  edit self,
  cells: [(Strain, Int)],
  route: [Name],
  jar: Name,
  is_addressed: Bool = true,
) {
  @stock(route[0], "part", cells)
  for at in 1..route.size {
    @pass("part", route[at - 1], route[at], is_addressed: is_addressed)
  }

  owner = route[route.size - 1]
  has_jar = @household(owner).jars.any(it => it.name == jar)
  @play(owner, [if has_jar { "blend part into {jar}" } else { "rename part {jar}" }])
}

// Returns what each main branch says in the text of a tree.
pub fn main_branches_in(tree: Str) -> List<Text> {
  tree.lines().filter_map(line => {
    branch = try (line.strip_prefix("|-- ") else line.strip_prefix("`-- "))
    "{branch}"
  })
}

// Has a family bake a loaf that's near enough to the one from home, and returns the reply.
pub fn Game.come_home(edit self, family: Name) -> Text {
  Recipe { homeland, major, minor } = @household(family).recipe
  @stock(family, "home", [(homeland.heirloom, 4_000), (major, 3_300), (minor, 2_700)])
  reply = @send(family, "bake home")
  @play(family, ["toss home"])
  reply
}

// Returns whether the store's rules would let this change be saved.
pub fn Game.would_save(self, change: fn(edit World)) -> Bool {
  var after = copy @world, tx = saved_state.fake_tx("", @now)
  change(edit after)
  saved_state.run_rules(@world, after, edit tx)
  tx.broken_rule is none
}
