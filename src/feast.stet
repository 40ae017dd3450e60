// What each port bakes for its feast. Each takes two heirlooms, so no family can bake one alone.
import ./almanac { Port, Strain }
import ./culture { Culture }
import ./loaf { Loaf }

// A loaf that's at least this like a port's feast loaf wins its ribbon.
pub const ribbon_likeness = 90

// The player isn't told the wild strain.
pub data Feast { first: Strain, second: Strain, wild: Strain }

pub table of(port: Port) -> Feast {
  :skarvik   => Feast { first: :honeyveil, second: :saltlark, wild: :ashwhisker }
  :dunmere   => Feast { first: :embermoss, second: :dewbell, wild: :milkmaid }
  :bellhaven => Feast { first: :dewbell, second: :saltlark, wild: :bellows }
  :castalla  => Feast { first: :embermoss, second: :honeyveil, wild: :tawnycap }
  :zafira    => Feast { first: :embermoss, second: :saltlark, wild: :vixen }
  :marabel   => Feast { first: :dewbell, second: :honeyveil, wild: :monsoon }
}

claim every port: Port {
  feast = of(port)
  feast.first.is_heirloom() and feast.second.is_heirloom() and feast.first != feast.second
}

pub fn Feast.loaf(self) -> Loaf {
  starter = Culture.of(strain => {
    if strain == @first or strain == @second { return 3_500 }
    if strain == @wild { 3_000 } else { 0 }
  })

  loaf.bake(starter else panic("it has the heirlooms"))
}

// Whether each of the two heirlooms is at least a fifth of a culture.
pub fn Feast.accepts(self, culture: Culture) -> Bool {
  5 * min(culture.count(@first), culture.count(@second)) >= culture.total()
}

pub spec fn earns_ribbon(culture: Culture, port: Port) -> Bool {
  feast = of(port)
  5 * culture.count(feast.first) >= culture.total()
    and 5 * culture.count(feast.second) >= culture.total()
    and loaf.bake(culture).likeness(feast.loaf()) >= 90
}
