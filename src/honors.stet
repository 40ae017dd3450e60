// What families have earned at the ports' feasts. It's kept apart from their households, so that
// one family's win never changes another's.
import server/store
import ./almanac { Port }
import ./names { Name }

// `ribbons` has the day on which each port's was won, by the family's own calendar.
pub data Standing { ribbons: Map<Port, Int> = Map(), thanks: Int = 0 }

// Whether it still has every ribbon that it had earlier, with the same day, and as many thanks.
pub fn Standing.keeps_all_of(self, earlier: Standing) -> Bool {
  earlier.ribbons.all((port, day) => @ribbons.get(port) == some(day)) and @thanks >= earlier.thanks
}

// Families with the same rank are in the order of their names.
pub data StandingIndexes { rank: store.Index<(Int, Int, Int)> }

pub StandingIndexes is store.Indexes<Name, Standing> {
  fn add_keys(edit self, _family: Name, standing: Standing) {
    latest_day = standing.ribbons.values().max() else 0
    @rank.add((-standing.ribbons.size, -standing.thanks, latest_day))
  }
}

pub type Honors {
  // A family has a row only once it has earned something.
  pub readonly standings: store.Table<Name, Standing, store.InMemory, StandingIndexes> =
    store.Table(),
}

pub Honors is store.Tables

pub fn Honors.new() -> Honors { Honors {} }

pub fn Honors.of(self, family: Name) -> Standing { @standings.get(family) else Standing {} }

pub spec fn Honors.keeps_all_of(self, before: Honors) -> Bool {
  every family: Name {
    if before.standings.row(family) is some(earlier) {
      @standings.row(family) is some(later) and later.keeps_all_of(earlier)
    }
  }
}

pub fn Honors.award(edit self, family: Name, port: Port, day: Int) {
  var standing = @of(family)
  standing.ribbons[port] = day
  @standings.put(family, standing)
}

pub fn Honors.thank(edit self, family: Name) {
  var standing = @of(family)
  standing.thanks += 1
  @standings.put(family, standing)
}
