// The living contents of a jar, and how they change.
import server/store
import ./almanac { Flour, Percent, Port, Strain }

pub const fed_size = 10_000   // How many cells a feeding grows a culture to, before rounding.
pub const capacity = 100_000  // How many cells a jar holds.

pub type Cells = Int where 0 <= it <= capacity

// The counts are saved in the order of Strain's cases, so don't reorder those.
pub type Culture { cells: [Cells; 10] }
  claim @cells.sum() > 0

pub Culture is store.Row

// Returns none if there isn't a single cell.
pub fn Culture.of(count: pure fn(Strain) -> Cells) -> Culture? {
  cells = per_strain(count)
  if cells.sum() > 0 { Culture { cells } } else { none }
}

pub fn per_strain<T: Plain>(value: pure fn(Strain) -> T) -> [T; 10] {
  var values = [value(Strain.all[0]); 10]
  for at, strain in Strain.all { values[at] = value(strain) }
  values
}

pub fn Culture.count(self, strain: Strain) -> Cells { @cells[Int(strain)] }
pub fn Culture.has(self, strain: Strain) -> Bool { @count(strain) > 0 }
pub fn Culture.total(self) -> Int { @cells.sum() }

// Returns the strains that are present, the commonest first.
pub fn Culture.strains(self) -> List<Strain> {
  Strain.all.filter(strain => @has(strain)).sorted_by(strain => -@count(strain))
}

// ## Dividing and blending

pub type Portion = Int where 1 <= it <= 99  // In percent.

// Returns what stays behind and what's spooned out, or none if there'd be nothing in the spoon. A
// cell that can't be shared stays behind.
pub fn Culture.divided(self, portion: Portion) -> (Culture, Culture)? {
  claim if result is some((kept, spooned)) {
    every strain: Strain {
      kept.count(strain) + spooned.count(strain) == @count(strain)
        and spooned.count(strain) == @count(strain) * portion / 100
    }
  }

  claim (result is none) == Strain.all.all(strain => @count(strain) * portion < 100)

  spooned = try Culture.of(strain => @count(strain) * portion / 100)
  kept = Culture { cells: per_strain(strain => Cells(@count(strain) - spooned.count(strain))) }
  (kept, spooned)
}

// Returns none if the two wouldn't fit in one jar.
pub fn Culture.blended(self, other: Culture) -> Culture? {
  claim if result is some(blend) {
    every strain: Strain { blend.count(strain) == @count(strain) + other.count(strain) }
  }

  claim (result is none) == (@total() + other.total() > capacity)

  if @total() + other.total() > capacity { return none }
  Culture { cells: per_strain(strain => Cells(@count(strain) + other.count(strain))) }
}

// ## Skimming

// Whether a strain has the most cells, and is the first in Strain's order of any that tie with it.
pub spec fn Culture.is_led_by(self, leader: Strain) -> Bool {
  every other: Strain {
    @count(other) < @count(leader)
      or (@count(other) == @count(leader) and Int(leader) <= Int(other))
  }
}

pub fn Culture.commonest(self) -> Strain {
  claim @has(result) and every strain: Strain { @is_led_by(strain) == (strain == result) }

  Strain.all.max_by(strain => @count(strain)) else panic("there are strains")
}

// Returns none if there'd be nothing left.
pub fn Culture.without(self, gone: Strain) -> Culture? {
  Culture.of(strain => if strain == gone { 0 } else { @count(strain) })
}

// ## Hardship

// Returns what's left when only some of each strain survives. Hardship never wipes one out.
pub fn Culture.thinned(self, survival: pure fn(Strain) -> Percent) -> Culture {
  claim every strain: Strain {
    result.has(strain) == @has(strain) and result.count(strain) <= @count(strain)
  }

  Culture { cells: per_strain(strain => Cells((@count(strain) * survival(strain)).ceil_div(100))) }
}

// ## Feeding

// Returns the culture after a day on a port's flour, in that port's warmth.
pub fn Culture.fed(self, port: Port) -> Culture {
  // A strain is there afterward only if it was there before, or came with the flour.
  claim every strain: Strain {
    if result.has(strain) { @has(strain) or port.flour.carries(strain) }
  }

  // The flour's strains always take hold, and an heirloom is never crowded out altogether.
  claim every strain: Strain {
    if port.flour.carries(strain) or (strain.is_heirloom() and @has(strain)) { result.has(strain) }
  }

  grown = per_strain(strain => @seed(strain, port.flour).total() * growth_rate(strain, port))
  all_grown = grown.sum()
  Culture {
    cells: per_strain(strain => {
      cells = Cells(grown[Int(strain)] * fed_size / all_grown)
      clings_on = port.flour.carries(strain) or (strain.is_heirloom() and @has(strain))
      if clings_on { max(cells, 1) } else { cells }
    }),
  }
}

// What one strain starts a feeding with. The units only matter relative to each other.
pub data Seed { from_jar: Int, from_flour: Int }

pub fn Seed.total(self) -> Int { @from_jar + @from_flour }

// Of the cells that start a feeding, 96% are the jar's and 4% are the flour's.
pub fn Culture.seed(self, strain: Strain, flour: Flour) -> Seed {
  flour_percent = if strain == flour.plenty { 3 } else if strain == flour.stray { 1 } else { 0 }
  Seed { from_jar: 96 * @count(strain), from_flour: flour_percent * @total() }
}

// A strain slows by 4% for each degree away from its favorite warmth, down to a fifth of its best,
// and grows half as fast again on its favorite flour.
fn growth_rate(strain: Strain, port: Port) -> Int {
  rate = max(100 - 4 * (strain.warmth - port.warmth).abs(), 20)
  if strain.flour == port.flour { rate * 3 / 2 } else { rate }
}
