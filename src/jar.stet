// One jar of starter.
import server/store
import ./almanac { Port }
import ./culture { Culture, Portion }
import ./names { Name }
import ./refusal { Refusal }

pub type Jar { pub name: Name, pub readonly culture: Culture }

pub Jar is store.Row

pub fn Jar.new(name: Name, culture: Culture) -> Jar { Jar { name, culture } }

pub fn Jar.feed(edit self, port: Port) { @culture = @culture.fed(port) }

// Spoons part of this jar into a new one, and returns that.
pub fn Jar.divide(edit self, name: Name, portion: Portion) -> Jar {
  (kept, spooned) = @culture.divided(portion) else fail Refusal.too_little(@name)
  @culture = kept
  Jar { ..self, name, culture: spooned }
}

pub fn Jar.blend(edit self, other: Jar) {
  @culture = @culture.blended(other.culture) else fail Refusal.would_overflow(@name)
}
