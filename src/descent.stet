// Where a jar's cells came from. This is kept for each strain, since strains fare differently: a
// gift lives on for as long as the strains that it brought do.
import ./almanac { Flour, Strain }
import ./culture { Culture, per_strain }
import ./names { Name }
import ./quay { GiftNumber }

pub const whole = 1_000_000_000

pub type Share = u32 where it <= whole

// The three ways for cells to come into a kitchen. A gift has a descent of its own.
pub type Ancestor = starter(family: Name) | gift(number: GiftNumber) | flour(Flour)

// How much of each strain descends from one ancestor, in the order of Strain's cases.
pub data Source { ancestor: Ancestor, shares: [Share; 10] }

pub fn Source.share(self, strain: Strain) -> Share { @shares[Int(strain)] }

pub fn Source.lives_on_in(self, culture: Culture) -> Bool {
  Strain.all.any(strain => culture.has(strain) and @share(strain) > 0)
}

// For each strain that's in the jar, the shares add up to `whole`, less a little for rounding.
// Dividing, drying and voyages treat all of a strain's cells alike, so they don't change it.
// It may list a thousand ancestors, so the copies of a jar share it.
pub data Descent { sources: Frozen<List<Source>> }

pub fn wholly_from(ancestor: Ancestor) -> Descent {
  Descent { sources: Frozen.of([Source { ancestor, shares: [whole; 10] }]) }
}

// Returns the descent once `culture`, which has this one, has been fed.
pub fn Descent.fed(self, culture: Culture, flour: Flour) -> Descent {
  seeds = per_strain(strain => culture.seed(strain, flour))
  mix(
    self,
    per_strain(strain => seeds[Int(strain)].from_jar),
    wholly_from(:flour(flour)),
    per_strain(strain => seeds[Int(strain)].from_flour),
  )
}

pub fn Descent.blended(self, culture: Culture, other: Descent, other_culture: Culture) -> Descent {
  mix(
    self,
    per_strain(strain => Int(culture.count(strain))),
    other,
    per_strain(strain => Int(other_culture.count(strain))),
  )
}

// Drops the ancestors of which nothing is left in `culture`. The others may keep a share of a
// strain that's gone, which counts for nothing, since every share is weighed by its strain's cells.
pub fn Descent.living_in(self, culture: Culture) -> Descent {
  Descent { sources: Frozen.of(@sources.filter(source => source.lives_on_in(culture))) }
}

// Averages two descents, by how much of each strain each one supplies. An ancestor of which nothing
// is left is dropped.
fn mix(
  first: Descent,
  first_cells: [Int; 10],
  second: Descent,
  second_cells: [Int; 10],
) -> Descent {
  var weighted = Map<Ancestor, [Int; 10]>()
  add_weighted(edit weighted, first, first_cells)
  add_weighted(edit weighted, second, second_cells)

  var sources = List<Source>()
  for ancestor, weights in weighted {
    shares = per_strain(strain => {
      cells = first_cells[Int(strain)] + second_cells[Int(strain)]
      Share(if cells == 0 { 0 } else { weights[Int(strain)] / cells })
    })

    if shares.any(share => share > 0) { sources.push(Source { ancestor, shares }) }
  }

  Descent { sources: Frozen.of(sources) }
}

fn add_weighted(edit weighted: Map<Ancestor, [Int; 10]>, descent: Descent, cells: [Int; 10]) {
  for source in descent.sources {
    edit weights = weighted.get_or_insert(source.ancestor, [0; 10])
    for at, share in source.shares { weights[at] += share * cells[at] }
  }
}
