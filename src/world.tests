// Three families play at random, and the rules are checked after every command.
import sim
import ./almanac { Port, Strain }
import ./descent { Descent, whole }
import ./guide
import ./home
import ./jar { Jar }
import ./playing { Game, new_game }
import ./voyage { Weather }

const families: List<Name> = ["ann", "bo", "cy"]
const jar_names = ["mother", "a", "b"]

type Act =
  | feed
  | divide
  | blend
  | spoon
  | dry
  | revive
  | sail
  | bake
  | toss
  | give
  | leave
  | collect
  | be_away

fn line_for(act: Act, game: Game) -> Text {
  (jar, other) = (jar_names[Sim.below(3)], jar_names[Sim.below(3)])
  match act {
    :feed => "feed {jar} {1 + Sim.below(14)}"
    :divide => "divide {jar} {other} {1 + Sim.below(99)}"
    :blend => "blend {jar} into {other}"
    :spoon => "spoon {1 + Sim.below(99)}% of {jar} into {other}"
    :dry | :revive | :bake | :toss | :leave => "{act.name} {jar}"
    :sail => "sail {Port.all[1 + Sim.below(2)].name}"
    :give => "give {jar} to {families[Sim.below(3)]}"
    :collect => {
      waiting = game.world.quays.parcels.all().keys()
      "take {if waiting.is_empty() { 1 } else { waiting[Sim.below(waiting.size)] }} {jar}"
    }
    :be_away => "revive"
  }
}

fn Game.all_jars(self) -> List<Jar> {
  shelved = families.flat_map(family => @household(family).jars)
  shelved + @world.quays.parcels.all().values().map(parcel => parcel.jar)
}

fn Game.total(self, strain: Strain) -> Int { @all_jars().sum(jar => jar.culture.count(strain)) }

// Whether each line of a strain's descent ends at a starter or a flour that really had it.
fn Game.accounts_for(self, descent: Descent, strain: Strain) -> Bool {
  sources = descent.sources.filter(source => source.share(strain) > 0)
  whole - 10_000 <= sources.sum(source => source.share(strain)) <= whole
    and sources.all(source => match source.ancestor {
      :starter(family) => @household(family).recipe.after_the_crossing().has(strain)
      :flour(flour) => flour.carries(strain)
      :gift(number) => @world.quays.gift(number).jar.culture.has(strain)
    })
}

fn Game.check_step(self, before: Game, family: Name, act: Act) {
  flour = before.household(family).port.flour
  for strain in Strain.all {
    (total, total_before) = (@total(strain), before.total(strain))
    match act {
      :feed => expect total == 0 or total_before > 0 or flour.carries(strain)
      :dry | :sail | :toss => expect total <= total_before
      else => expect total == total_before
    }
  }

  for jar in @all_jars() {
    expect jar.culture.strains().all(strain => @accounts_for(jar.descent, strain))
  }

  names = @household(family).jars.map(jar => jar.name)
  expect Set.of(names).size == names.size
}

test "whatever three families do, cells are conserved and every strain has an ancestor" {
  set_time_limit(120s)
  simulate(only: [], () => {
    var game = new_game(families, home.recipes[Sim.below(home.recipes.size)])
    for _ in 0..1_000 {
      (family, act) = (families[Sim.below(3)], Act.all[Sim.below(Act.all.size)])
      if act is :be_away and Sim.below(5) == 0 { game.now += 24h }
      game.weather = Weather.all[Sim.below(Weather.all.size)]
      before = copy game
      if game.send(family, line_for(act, game)).starts_with("!") { continue }
      game.check_step(before, family, act)
      for jar in game.household(family).jars { game.play(family, ["tree {jar.name}"]) }
    }
  })
}

test "no line at all can make a command panic, or put an empty line inside a reply" (
  command: u8,
  rest: Text,
) {
  var game = new_game(families)
  forms = guide.help().lines()
  word = forms[Int(command) % forms.size].trim().cut(' ').0
  for line in ["{rest}", "{word} {rest}", "{word} mother {rest}"] {
    expect game.send("ann", line).lines().all(it => not it.is_empty())
  }
}

test "the store refuses to remove a household, or to give it another key or recipe" {
  game = new_game(["ann"])
  (key_hash, recipe) = ([u8(0); 32], playing.usual_recipe)
  for (household, is_allowed) in [
    (Household("ann", key_hash, recipe, game.now + 1h), true),
    (Household("ann", [1; 32], recipe, game.now), false),
    (Household("ann", key_hash, home.Recipe { ..recipe, homeland: :keth }, game.now), false),
  ] {
    expect game.would_save((edit world) => world.save("ann", household)) == is_allowed
  }

  expect not game.would_save((edit world) => world.households.remove("ann"))
}
