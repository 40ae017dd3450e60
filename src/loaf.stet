// What a culture bakes into, and how near that comes to another loaf.
import ./almanac { Strain }
import ./culture { Culture }
import ./flavor { Quality }

// With fewer cells than this, a starter can't lift a loaf fully.
pub const vigorous_size = 2_000

// A loaf that's at least this like the one from home is the loaf from home.
pub const home_likeness = 90

pub type Level = Int where 0 <= it <= 100
pub type Likeness = Int where 0 <= it <= 100

pub type Loaf { levels: [Level; 6] }

// Each strain flavors the loaf in proportion to its share of the culture.
pub fn bake(culture: Culture) -> Loaf {
  var levels: [Level; 6] = [0; 6]
  for quality in Quality.all {
    strength = Strain.all.sum(strain => culture.count(strain) * strain.strength(quality))
    cells = if quality is :rise { max(culture.total(), vigorous_size) } else { culture.total() }
    levels[Int(quality)] = Level(10 * strength / cells)
  }

  Loaf { levels }
}

pub fn Loaf.level(self, quality: Quality) -> Level { @levels[Int(quality)] }

// Every three points of difference, in any quality, cost two of likeness.
pub fn Loaf.likeness(self, other: Loaf) -> Likeness {
  difference = Quality.all.sum(quality => (@level(quality) - other.level(quality)).abs())
  max(100 - (2 * difference).ceil_div(3), 0)
}

fn half_and_half(cells: culture.Cells) -> Loaf {
  mix = Culture.of(strain => if strain is :bellows | :vixen { cells } else { 0 })
  bake(mix else panic("it's empty"))
}

test "a loaf averages its strains, and a thin starter only spoils the rise" {
  expect half_and_half(1_000).levels == [50, 50, 5, 10, 5, 5]
  expect half_and_half(50_000) == half_and_half(1_000)
  expect half_and_half(500).levels == [25, 50, 5, 10, 5, 5]
  expect half_and_half(500).likeness(half_and_half(1_000)) == 83
}

test "only the same loaf is 100% alike" (a: Culture, b: Culture) {
  expect bake(a).likeness(bake(a)) == 100
  expect (bake(a).likeness(bake(b)) == 100) == (bake(a) == bake(b))
}
