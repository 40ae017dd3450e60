// One jar of starter.
import server/store
import ./almanac { Port, Strain }
import ./branch { Branch }
import ./culture { Culture, Portion }
import ./descent { Ancestor, Descent }
import ./names { Name }
import ./quay { GiftNumber }
import ./refusal { Refusal }
import ./voyage { Voyage }

// Only a lively jar can be fed, blended, dried or baked with. The others keep indefinitely.
pub type Condition = lively | dormant | dried

pub type Jar {
  pub name: Name,
  pub readonly culture: Culture,
  pub readonly descent: Descent,
  pub readonly condition: Condition = :lively,
}

pub Jar is store.Row

// Makes a jar whose cells all come from one ancestor.
pub fn Jar.new(name: Name, culture: Culture, ancestor: Ancestor) -> Jar {
  Jar { name, culture, descent: descent.wholly_from(ancestor) }
}

// Returns the jar as another family receives it. Its earlier descent stays with the gift's record.
pub fn Jar.as_gift(self, number: GiftNumber) -> Jar {
  Jar { ..self, descent: descent.wholly_from(:gift(number)) }
}

pub fn Jar.main_branches(self) -> List<Branch> { branch.main_branches(@descent, @culture) }

// Returns the jar without the ancestors of which nothing is left, which its tree doesn't show.
pub fn Jar.pruned(self) -> Jar {
  claim result.name == @name and result.culture == @culture and result.condition == @condition
  claim result.descent.sources == @descent.sources.filter(it => it.lives_on_in(@culture))
  claim result.descent.sources.size == @main_branches().size

  Jar { ..self, descent: @descent.living_in(@culture) }
}

pub fn Jar.check_is_lively(self) {
  if @condition is not :lively { fail Refusal.not_lively(@name, @condition) }
}

pub fn Jar.feed(edit self, port: Port) {
  @check_is_lively()
  @descent = @descent.fed(@culture, port.flour)
  @culture = @culture.fed(port)
}

// Spoons part of this jar into a new one, and returns that.
pub fn Jar.divide(edit self, name: Name, portion: Portion) -> Jar {
  (kept, spooned) = @culture.divided(portion) else fail Refusal.too_little(@name)
  @culture = kept
  Jar { ..self, name, culture: spooned }
}

pub fn Jar.blend(edit self, other: Jar) {
  @check_is_lively()
  other.check_is_lively()
  blend = @culture.blended(other.culture) else fail Refusal.would_overflow(@name)
  @descent = @descent.blended(@culture, other.descent, other.culture)
  @culture = blend
}

// Throws out every cell of the commonest strain, and returns that strain.
pub fn Jar.skim(edit self) -> Strain {
  @check_is_lively()
  strain = @culture.commonest()
  @culture = @culture.without(strain) else fail Refusal.single_strain(@name, strain)
  @descent = @descent.living_in(@culture)
  strain
}

pub fn Jar.dry(edit self) {
  @check_is_lively()
  @culture = @culture.thinned(strain => strain.hardiness)
  @condition = :dried
}

pub fn Jar.after(self, voyage: Voyage) -> Jar {
  if @condition is not :lively { return self }
  Jar { ..self, culture: @culture.thinned(strain => voyage.survival(strain)) }
}

// Returns the jar as it is when nobody tends it.
pub fn Jar.at_rest(self) -> Jar {
  if @condition is :lively { Jar { ..self, condition: :dormant } } else { self }
}

// The jar as it should be once its owner is back: no longer dormant, and otherwise the same.
pub spec fn Jar.awake(self) -> Jar {
  if @condition is :dormant { Jar { ..self, condition: :lively } } else { self }
}

pub spec fn Jar.as_lively(self) -> Jar { Jar { ..self, condition: :lively } }

pub fn Jar.revive(edit self) { @condition = :lively }
