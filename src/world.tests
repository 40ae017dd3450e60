// Three families play at random, and the rules are checked after every command.
import random
import sha256
import ./almanac { Flour, Strain }
import ./descent { Descent, whole }
import ./guide
import ./home
import ./playing { Game, main_branches_in, new_game }
import ./random_play { Act, Turn, families }

// Each jar on a shelf or a quay, with the family whose kitchen it was last in.
fn Game.all_jars(self) -> List<(Name, Jar)> {
  shelved = families.flat_map(family => @household(family).jars.map(jar => (family, jar)))
  shelved + @world.quays.parcels.all().values().map(parcel => (parcel.giver, parcel.jar))
}

fn Game.total(self, strain: Strain) -> Int {
  @all_jars().sum(((_, jar)) => jar.culture.count(strain))
}

// Whether each line of a strain's descent ends at something that really had it: the owner's own
// starter, a flour, or a gift that the owner collected.
fn Game.accounts_for(self, owner: Name, descent: Descent, strain: Strain) -> Bool {
  sources = descent.sources.filter(source => source.share(strain) > 0)
  whole - 10_000 <= sources.sum(source => source.share(strain)) <= whole
    and sources.all(source => match source.ancestor {
      :starter(family) =>
        family == owner and @household(family).recipe.after_the_crossing().has(strain)
      :flour(flour) => flour.carries(strain)
      :gift(number) => {
        gift = @world.quays.gift(number)
        gift.receiver == owner and gift.jar.culture.has(strain)
      }
    })
}

fn Game.check_step(self, before: Game, turn: Turn) {
  flour = before.household(turn.family).port.flour
  for strain in Strain.all {
    (total, total_before) = (@total(strain), before.total(strain))
    match turn.act {
      :feed => expect total == 0 or total_before > 0 or flour.carries(strain)
      :skim | :dry | :sail | :toss => expect total <= total_before
      else => expect total == total_before
    }
  }

  for (owner, jar) in @all_jars() {
    expect jar.culture.strains().all(strain => @accounts_for(owner, jar.descent, strain))
  }

  if turn.act is :skim {
    @check_skim(before, turn.family, Name(turn.line.trim_prefix("skim ")))
  }

  names = @household(turn.family).jars.map(jar => jar.name)
  expect Set.of(names).size == names.size
}

// The jar has lost the top row of its census, and kept the rest with their ancestors.
fn Game.check_skim(self, before: Game, family: Name, name: Name) {
  for (owner, jar) in before.all_jars() {
    expect @all_jars().has((owner, jar)) or (owner == family and jar.name == name)
  }

  (was, jar) = (before.jar(family, name), @jar(family, name))
  expect jar.culture.strains() == was.culture.strains()[1..]
  for strain in jar.culture.strains() {
    expect jar.culture.count(strain) == was.culture.count(strain)
    expect jar.descent.sources.filter(it => it.share(strain) > 0)
      == was.descent.sources.filter(it => it.share(strain) > 0)
  }

  expect jar.descent.sources.all(source => source.lives_on_in(jar.culture))
}

// A tree has a main branch for each ancestor that lives on, and no gift in it comes from nowhere.
fn Game.check_tree(edit self, family: Name, jar: Jar) {
  tree = @send(family, "tree {jar.name}")
  lines = tree.lines()
  expect lines[0] == "What lives in {jar.name} came from:"
  expect main_branches_in(tree).size
    == jar.descent.sources.count(source => source.lives_on_in(jar.culture))

  for at, line in lines {
    if line.contains("% gift ") {
      expect indent_of(lines.get(at + 1) else "") > indent_of(line)
    }
  }
}

fn indent_of(line: Str) -> Int { line.cut_text("-- ").0.size }

const turns_in_a_game = 1_000

test "whatever three families do, cells are conserved and every strain has an ancestor" (
  seed: u64,
) {
  set_time_limit(120s)
  var rng = random.new(seed)
  var game = random_play.new_game(edit rng)
  for _ in 0..turns_in_a_game {
    turn = random_play.next_turn(edit game, edit rng)
    before = copy game
    if game.send(turn.family, turn.line).starts_with("!") { continue }
    game.check_step(before, turn)
    for jar in game.household(turn.family).jars { game.check_tree(turn.family, jar) }
  }
}

test "a family's gifts take as much of its room as their trees have main branches" (seed: u64) {
  set_time_limit(120s)
  var rng = random.new(seed)
  var game = random_play.new_game(edit rng), given = Map<Int, (Name, Int)>()
  for _ in 0..turns_in_a_game {
    Turn { family, act, line } = random_play.next_turn(edit game, edit rng)
    subject = line.words().get(1) else ""
    tree = if act is :give | :leave { game.send(family, "tree {subject}") } else { "" }
    number = game.world.quays.next_number()
    reply = game.send(family, line)
    if reply.starts_with("You leave") { given[number] = (family, main_branches_in(tree).size) }
    if reply.starts_with("You take back") { _ = given.swap_remove(subject.to_int() else 0) }
    for giver in families {
      expect game.world.quays.ledger.tally(giver).ancestors_given
        == given.values().filter(it => it.0 == giver).sum(it => it.1)
    }
  }
}

// A refused command is skipped above, so that test would pass if play never got anywhere.
test "random play does every act, feeds every flour, and takes every heirloom abroad" {
  var acts = Set<Act>(), flours = Set<Flour>(), abroad = Set<Strain>(), gifts = 0
  for seed in 0..10 {
    var rng = random.new(seed)
    var game = random_play.new_game(edit rng)
    for _ in 0..turns_in_a_game {
      turn = random_play.next_turn(edit game, edit rng)
      if game.send(turn.family, turn.line).starts_with("!") { continue }
      household = game.household(turn.family)
      acts.add(turn.act)
      if turn.act is :feed { flours.add(household.port.flour) }
      for strain in household.jars.flat_map(jar => jar.culture.strains()) {
        if strain.is_heirloom() and strain != household.recipe.homeland.heirloom {
          abroad.add(strain)
        }
      }
    }

    gifts += game.world.quays.gifts.size()
  }

  expect acts.size == Act.all.size and flours.size == 6 and abroad.size == 4
  expect gifts >= 100
}

test "no line at all can make a command panic, or put an empty line inside a reply" (
  command: u8,
  rest: Text,
) {
  var game = new_game(families)
  forms = guide.help().lines()
  word = forms[Int(command) % forms.size].trim().cut(' ').0
  for line in ["{rest}", "{word} {rest}", "{word} mother {rest}"] {
    expect game.send("ann", line).lines().all(it => not it.is_empty())
  }
}

test "a key opens a door only if every bit of its hash is the one that's saved" {
  key = "00112233445566778899aabbccddeeff"
  var game = Game {}, near_miss = sha256.sha256(key)
  game.found("ann", playing.usual_recipe, near_miss)
  near_miss[each(0..32)] ^= u8(1) << each(0..8)
  game.found("bo", playing.usual_recipe, near_miss)
  expect game.world.is_key_of("ann", key) and not game.world.is_key_of("bo", key)
}

test "the store refuses to remove a household, or to give it another key or recipe" {
  game = new_game(["ann"])
  (key_hash, recipe) = (playing.usual_key_hash, playing.usual_recipe)
  for (household, is_allowed) in [
    (Household("ann", key_hash, recipe, game.now + 1h), true),
    (Household("ann", [1; 32], recipe, game.now), false),
    (Household("ann", key_hash, home.Recipe { ..recipe, homeland: :keth }, game.now), false),
  ] {
    expect game.would_save((edit world) => world.save("ann", household)) == is_allowed
  }

  expect not game.would_save((edit world) => world.households.remove("ann"))
}

test "the world holds 100,000 households" {
  set_time_limit(120s)
  var game = new_game(["ann"])
  household = game.household("ann")
  for i in 1..100_000 { game.world.found(Name("family-{i}"), household) }
  expect game.world.found("bo", household) fails :world_full
  game.play("ann", ["feed mother"])
}
