// One player's household, and the rules for changing it. Other modules can't write its fields.
import server/store
import ./almanac { Port, Strain }
import ./home { Recipe }
import ./jar { Jar }
import ./names { Name }
import ./refusal { Refusal }

// The SHA-256 of the key that a player returns with. The key itself is never saved.
pub type KeyHash = [u8; 32]

pub type Household {
  pub readonly key_hash: KeyHash,
  pub readonly recipe: Recipe,
  pub readonly jars: List<Jar>,
  pub readonly port: Port = :bellhaven,
  pub readonly day: Int = 1,  // Each household has its own calendar.
}
  // A family never loses its heirloom.
  claim @jars.any(jar => jar.culture.has(@recipe.homeland.heirloom))

pub Household is store.Row

pub fn Household.new(key_hash: KeyHash, recipe: Recipe) -> Household {
  Household { key_hash, recipe, jars: [Jar("mother", recipe.after_the_crossing())] }
}

pub fn Household.jar(self, name: Name) -> Jar { @jars[@position(name)] }

fn Household.position(self, name: Name) -> Size {
  @jars.find_where(jar => jar.name == name) else fail Refusal.no_such_jar(name)
}

// Feeds a jar on the local flour, which takes a day.
pub fn Household.feed(edit self, name: Name) {
  // No jar gains a strain, apart from those that the local flour brings to the jar that's fed.
  claim @jars.size == old @jars.size
  claim every at, jar in @jars {
    every strain: Strain {
      if jar.culture.has(strain) and not (old @jars)[at].culture.has(strain) {
        jar.name == name and @port.flour.carries(strain)
      }
    }
  }

  at = @position(name)
  @jars[at].feed(@port)
  @day += 1
}
