// Makes up games in which three families, each with a recipe of its own, play at random.
import random { Rng }
import ./almanac { Port, Strain }
import ./home
import ./household { KeyHash }
import ./names { Name }
import ./playing { Game }
import ./voyage { Weather }

pub const families: List<Name> = ["ann", "bo", "cy"]
const jar_names: List<Name> = ["mother", "a", "b", "c"]

pub type Act =
  | feed
  | divide
  | blend
  | spoon
  | rename
  | skim
  | dry
  | revive
  | sail
  | bake
  | toss
  | give
  | leave
  | collect
  | wish
  | be_away

pub data Turn { family: Name, act: Act, line: Text }

pub fn new_game(edit rng: Rng, key_hashes: [KeyHash; 3] = [[0; 32]; 3]) -> Game {
  var game = Game {}
  for at, family in families {
    game.found(family, pick(edit rng, home.recipes), key_hashes[at])
  }

  game
}

// Chooses the next command, and its time and weather. It may be one that's refused.
pub fn next_turn(edit game: Game, edit rng: Rng) -> Turn {
  (family, act) = (pick(edit rng, families), pick(edit rng, Act.all))
  if act is :be_away and rng.below(5) == 0 { game.now += 24h }
  game.weather = pick(edit rng, Weather.all)
  Turn { family, act, line: line_for(act, game, family, edit rng) }
}

fn line_for(act: Act, game: Game, family: Name, edit rng: Rng) -> Text {
  // `jar` is usually on the shelf, and `other` often isn't.
  shelved = game.household(family).jars.map(jar => jar.name)
  jar = pick(edit rng, if rng.chance(0.9) { shelved } else { jar_names })
  other = pick(edit rng, jar_names)
  waiting = game.world.quays.parcels.all().to_list()
  match act {
    :feed => "feed {jar} {rng.between(1, 14)}"
    :divide => "divide {jar} {other} {rng.between(1, 99)}"
    :blend => "blend {jar} into {other}"
    :spoon => "spoon {rng.between(1, 99)}% of {jar} into {other}"
    :rename => "rename {jar} {other}"
    :skim | :dry | :revive | :bake | :toss | :leave => "{act.name} {jar}"
    :sail => {
      // With six ports, few gifts would be collected unless some voyages made for one.
      ports = if waiting.is_empty() or rng.chance(0.3) {
        copy Port.all[..]
      } else {
        waiting.map(((_, parcel)) => parcel.port)
      }

      "sail {pick(edit rng, ports).name}"
    }
    :give => "give {jar} to {pick(edit rng, families)}"
    :collect => {
      here = waiting.filter(((_, parcel)) => parcel.port == game.household(family).port)
      "take {rng.choice(if here.is_empty() { waiting } else { here })?.0 else 1} {other}"
    }
    :wish => "wish {pick(edit rng, Strain.all).name}"
    :be_away => "revive"
  }
}

fn pick<T: Copy>(edit rng: Rng, choices: [T]) -> T {
  rng.choice(choices) else panic("there's nothing to choose from")
}
