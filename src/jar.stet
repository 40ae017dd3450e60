// One jar of starter.
import server/store
import ./almanac { Port }
import ./culture { Culture }
import ./names { Name }

pub type Jar { pub name: Name, pub readonly culture: Culture }

pub Jar is store.Row

pub fn Jar.new(name: Name, culture: Culture) -> Jar { Jar { name, culture } }

pub fn Jar.feed(edit self, port: Port) { @culture = @culture.fed(port) }
