// One player's household, and the rules for changing it. Other modules can't write its fields.
import sha256
import server/store
import ./almanac { Port, Strain }
import ./culture { Portion }
import ./feast { ribbon_likeness }
import ./home { Recipe }
import ./jar { Jar }
import ./loaf { Likeness, Loaf, home_likeness }
import ./names { Name }
import ./refusal { Refusal }
import ./voyage { Voyage, Weather }

pub const shelf_size = 8
const absence = 24h  // After this long with nobody in the kitchen, its jars go dormant.

// The SHA-256 of the key that a player returns with. The key itself is never saved.
pub type KeyHash = [u8; 32]

pub type Household {
  key_hash: KeyHash,  // This is private, so that no reply can be made from it.
  pub readonly recipe: Recipe,
  pub readonly jars: List<Jar>,
  pub readonly last_active: Moment,
  pub readonly port: Port = :bellhaven,
  pub readonly day: Int = 1,  // Each household has its own calendar.
  pub readonly best_likeness: Likeness? = none,
  pub readonly recovered_on: Int? = none,  // The day on which it first baked the loaf from home.
}
  // A family never loses its heirloom.
  claim @jars.any(jar => jar.culture.has(@recipe.homeland.heirloom))

  // No two jars have the same name, so each one can be reached by its own.
  // allow(slow-guard): a shelf holds only a few jars.
  claim every at, jar in @jars {
    every earlier in 0..at { @jars[earlier].name != jar.name }
  }

pub Household is store.Row

pub fn Household.new(family: Name, key_hash: KeyHash, recipe: Recipe, now: Moment) -> Household {
  mother = Jar("mother", recipe.after_the_crossing(), :starter(family))
  Household { key_hash, recipe, jars: [mother], last_active: now }
}

pub fn Household.opens_with(self, key: Str) -> Bool { @key_hash == sha256.sha256(key) }

pub fn Household.has_same_key_as(self, other: Household) -> Bool { @key_hash == other.key_hash }

pub fn Household.jar(self, name: Name) -> Jar { @jars[@position(name)] }

fn Household.position(self, name: Name) -> Size {
  @jars.find_where(jar => jar.name == name) else fail Refusal.no_such_jar(name)
}

fn Household.check_name_is_free(self, name: Name) {
  if @jars.any(jar => jar.name == name) { fail Refusal.jar_exists(name) }
}

fn Household.check_room_for(self, name: Name) {
  @check_name_is_free(name)
  if @jars.size >= shelf_size { fail Refusal.shelf_full(shelf_size) }
}

// ## The shelf

pub fn Household.divide(edit self, name: Name, new_name: Name, portion: Portion) {
  claim if succeeds { @has_moved(old self, name, new_name, portion) } else { @jars == old @jars }
  claim if succeeds { @names() == (old self).names() + [new_name] }
  claim every strain: Strain { @total(strain) == (old self).total(strain) }

  at = @position(name)
  @check_room_for(new_name)
  child = @jars[at].divide(new_name, portion)
  @jars.push(child)
}

// Empties the jar called `poured` into the one called `name`.
pub fn Household.blend(edit self, name: Name, poured: Name) {
  claim if succeeds { @has_moved(old self, poured, name, 100) } else { @jars == old @jars }
  claim if succeeds { @jars.size == old @jars.size - 1 }
  claim every strain: Strain { @total(strain) == (old self).total(strain) }

  (at, poured_at) = (@position(name), @position(poured))
  if at == poured_at { fail Refusal.same_jar }
  other = copy @jars[poured_at]
  @jars[at].blend(other)
  _ = @jars.remove(poured_at)
}

// Moves part of the jar called `source` into the one called `name`.
pub fn Household.spoon(edit self, name: Name, source: Name, portion: Portion) {
  claim if succeeds { @has_moved(old self, source, name, portion) } else { @jars == old @jars }
  claim every strain: Strain { @total(strain) == (old self).total(strain) }

  (at, source_at) = (@position(name), @position(source))
  if at == source_at { fail Refusal.same_jar }
  var jars = copy @jars
  spoonful = jars[source_at].divide(source, portion)
  jars[at].blend(spoonful)
  @jars = jars
}

pub fn Household.rename(edit self, name: Name, new_name: Name) {
  claim if succeeds { @has_moved(old self, name, new_name, 100) } else { @jars == old @jars }

  at = @position(name)
  @check_name_is_free(new_name)
  @jars[at].name = new_name
}

// Adds a jar that has come from elsewhere.
pub fn Household.shelve(edit self, take jar: Jar, name: Name) {
  claim if succeeds { @has_shelved(old self, name, old jar) } else { @jars == old @jars }

  @check_room_for(name)
  jar.name = name
  @jars.push(jar)
}

// Takes a jar off the shelf for good, unless it has the last of the family's heirloom.
pub fn Household.part_with(edit self, name: Name) -> Jar {
  claim if succeeds { @has_parted_with(old self, name) } else { @jars == old @jars }
  claim if succeeds { (old self).labeled(name) == some(result) }

  jar = @jar(name)
  @jars = @jars_without(name)
  jar
}

// Fails if the other jars have none of the family's heirloom.
fn Household.jars_without(self, name: Name) -> List<Jar> {
  var rest = copy @jars
  _ = rest.remove(@position(name))
  @check_heirloom_is_in(rest, name)
  rest
}

// `jars` is what the shelf would hold after a change to the jar called `changed`.
fn Household.check_heirloom_is_in(self, jars: [Jar], changed: Name) {
  heirloom = @recipe.homeland.heirloom
  if jars.any(it => it.culture.has(heirloom)) { return }

  // A single cell stays behind in any division.
  if @jar(changed).culture.count(heirloom) == 1 { fail Refusal.last_cell(changed, heirloom) }
  fail Refusal.last_heirloom(changed, heirloom)
}

// ## Tending

// Feeds a jar on the local flour, which takes a day.
pub fn Household.feed(edit self, name: Name) {
  claim @has_fed(old self, name) and @names() == (old self).names()

  at = @position(name)
  @jars[at].feed(@port)
  @day += 1
}

// Skims off a jar's commonest strain, unless that's the last of the family's heirloom. It takes a
// day, and returns the strain.
pub fn Household.skim(edit self, name: Name) -> Strain {
  claim if succeeds { @has_skimmed(old self, name) } else { @jars == old @jars }

  var jars = copy @jars
  strain = jars[@position(name)].skim()
  @check_heirloom_is_in(jars, name)
  @jars = jars
  @day += 1
  strain
}

// Dries a jar to flakes, which takes a day.
pub fn Household.dry(edit self, name: Name) {
  claim @no_jar_gained_a_strain(old self) and @no_jar_lost_a_strain(old self)
  claim @differs_only_at(old self, name) and @names() == (old self).names()

  at = @position(name)
  @jars[at].dry()
  @day += 1
}

// Soaking flakes takes a day. Waking a dormant jar takes none, so being away costs nothing.
pub fn Household.revive(edit self, name: Name) {
  // Any jar on the shelf can be revived, whatever its condition and wherever it is.
  claim succeeds == ((old self).labeled(name) is not none)
  claim if succeeds { @has_revived(old self, name) } else { @jars == old @jars }
  claim @names() == (old self).names()

  at = @position(name)
  if @jars[at].condition is :dried { @day += 1 }
  @jars[at].revive()
}

pub fn Household.sail(edit self, to: Port, weather: Weather) -> Voyage {
  claim @no_jar_gained_a_strain(old self) and @no_jar_lost_a_strain(old self)
  claim @names() == (old self).names()

  // The sea doesn't touch a jar that's dried or dormant.
  claim every name: Name {
    if (old self).labeled(name) is some(jar) and jar.condition is not :lively {
      @labeled(name) == some(jar)
    }
  }

  if to == @port { fail Refusal.already_there(to) }
  voyage = Voyage { from: @port, to, weather }
  @jars = @jars.map(jar => jar.after(voyage))
  @port = to
  @day += voyage.days()
  voyage
}

// ## Baking

// `is_homecoming` is true the first time that a family bakes its loaf from home.
pub data Bake { loaf: Loaf, likeness: Likeness, is_homecoming: Bool }

// Baking takes a day, and too little of the starter to count.
pub fn Household.bake(edit self, name: Name) -> Bake {
  claim @jars == old @jars

  jar = @jar(name)
  jar.check_is_lively()
  baked = loaf.bake(jar.culture)
  likeness = baked.likeness(@recipe.loaf())
  is_homecoming = likeness >= home_likeness and @recovered_on is none
  @day += 1
  @best_likeness = max(@best_likeness else 0, likeness)
  if is_homecoming { @recovered_on = @day }
  Bake { loaf: baked, likeness, is_homecoming }
}

// `likeness` is to the port's feast loaf.
pub data Serving { jar: Jar, loaf: Loaf, likeness: Likeness }

pub fn Serving.wins(self) -> Bool { @likeness >= ribbon_likeness }

// Bakes for this port's feast, which takes a day. The port keeps a jar that wins.
pub fn Household.serve(edit self, name: Name) -> Serving {
  claim @differs_only_at(old self, name)
  claim if fails { @jars == old @jars }
  claim if succeeds {
    (old self).labeled(name) == some(result.jar)
      and result.wins() == feast.earns_ribbon(result.jar.culture, @port)
      and @labeled(name) == if result.wins() { none } else { some(result.jar) }
      and @day == old @day + 1
  }

  jar = @jar(name)
  jar.check_is_lively()
  dish = feast.of(@port)
  if not dish.accepts(jar.culture) { fail Refusal.short_of_heirlooms(@port) }
  rest = @jars_without(name)

  baked = loaf.bake(jar.culture)
  serving = Serving { jar, loaf: baked, likeness: baked.likeness(dish.loaf()) }
  @day += 1
  if serving.wins() { @jars = rest }
  serving
}

// ## Absence

pub fn Household.is_absent(self, now: Moment) -> Bool { now - @last_active >= absence }

// Brings a saved household up to the present. No timer is needed, as nothing else happens with
// time.
pub fn Household.catch_up(edit self, now: Moment) {
  // However long it's been, no jar and no cell is lost.
  claim @names() == (old self).names() and @day == old @day
  claim every strain: Strain { @total(strain) == (old self).total(strain) }
  claim every name: Name {
    @labeled(name).map(jar => jar.awake()) == (old self).labeled(name).map(jar => jar.awake())
  }

  claim if now - old @last_active >= 24h {
    every jar in @jars { jar.condition is not :lively }
  } else {
    @jars == old @jars
  }

  if not @is_absent(now) { return }
  @jars = @jars.map(jar => jar.at_rest())
}

pub fn Household.mark_active(edit self, now: Moment) { @last_active = now }

// ## The terms that claims are written in

// The jar that has this name on it.
pub spec fn Household.labeled(self, name: Name) -> Jar? {
  if @jars.find_where(jar => jar.name == name) is some(at) { @jars[at] } else { none }
}

// How many cells of a strain there are in one jar. It's 0 if there's no such jar.
pub spec fn Household.in_jar(self, name: Name, strain: Strain) -> Int {
  if @labeled(name) is some(jar) { jar.culture.count(strain) } else { 0 }
}

// How many cells of a strain there are on the whole shelf.
pub spec fn Household.total(self, strain: Strain) -> Int {
  @jars.sum(jar => jar.culture.count(strain))
}

// The jars' names, in their order on the shelf. Every other claim finds a jar by its name.
spec fn Household.names(self) -> [Name] { @jars.map(jar => jar.name) }

pub spec fn Household.no_jar_gained_a_strain(self, before: Household) -> Bool {
  every name: Name {
    every strain: Strain {
      if @in_jar(name, strain) > 0 { before.in_jar(name, strain) > 0 }
    }
  }
}

pub spec fn Household.no_jar_lost_a_strain(self, before: Household) -> Bool {
  before.no_jar_gained_a_strain(self)
}

// Whether every jar is as it was, apart from the one that has this name.
pub spec fn Household.differs_only_at(self, before: Household, name: Name) -> Bool {
  every other: Name {
    if other != name { @labeled(other) == before.labeled(other) }
  }
}

// Whether this is `before`, with `portion` percent of each strain moved from one jar to another.
// A cell that can't be shared stays behind, and every other jar is untouched.
pub spec fn Household.has_moved(
  self,
  before: Household,
  from: Name,
  to: Name,
  portion: Int,
) -> Bool {
  from != to
    and every strain: Strain {
      moved = before.in_jar(from, strain) * portion / 100
      @in_jar(from, strain) == before.in_jar(from, strain) - moved
        and @in_jar(to, strain) == before.in_jar(to, strain) + moved
    }
    and every other: Name {
      if other != from and other != to { @labeled(other) == before.labeled(other) }
    }
}

// Whether this is `before` and one more jar, unchanged, under a name that was free.
pub spec fn Household.has_shelved(self, before: Household, name: Name, jar: Jar) -> Bool {
  @differs_only_at(before, name)
    and before.labeled(name) is none
    and @labeled(name) is some(shelved)
    and shelved.culture == jar.culture
    and shelved.condition == jar.condition
}

// Whether this is `before`, less the jar that had this name.
pub spec fn Household.has_parted_with(self, before: Household, name: Name) -> Bool {
  @differs_only_at(before, name) and @labeled(name) is none
}

// Whether this is `before`, but for one jar, which has gained no strain that the local flour lacks.
pub spec fn Household.has_fed(self, before: Household, name: Name) -> Bool {
  @differs_only_at(before, name) and every strain: Strain {
    if @in_jar(name, strain) > 0 {
      before.in_jar(name, strain) > 0 or before.port.flour.carries(strain)
    }
  }
}

// Whether this is `before` a day later, but for one lively jar's having lost its commonest strain.
pub spec fn Household.has_skimmed(self, before: Household, name: Name) -> Bool {
  @differs_only_at(before, name)
    and @day == before.day + 1
    and before.labeled(name) is some(was)
    and @labeled(name) is some(jar)
    and was.condition is :lively
    and jar.condition is :lively
    and every strain: Strain {
      jar.culture.count(strain)
        == if was.culture.is_led_by(strain) { 0 } else { was.culture.count(strain) }
    }
}

// Whether this is `before`, but for one jar's being lively.
pub spec fn Household.has_revived(self, before: Household, name: Name) -> Bool {
  @differs_only_at(before, name)
    and before.labeled(name) is some(jar)
    and @labeled(name) == some(jar.as_lively())
}
