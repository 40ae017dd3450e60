fn culture_of(counts: [(Strain, Cells)]) -> Culture {
  Culture.of(strain => counts.first_where(it => it.0 == strain)?.1 else 0) else panic("it's empty")
}

fn Culture.fed_for(self, days: Int, port: Port) -> Culture {
  var culture = self
  for _ in 0..days { culture = culture.fed(port) }
  culture
}

test "a feeding weighs each strain by its seed and its growth" {
  // Embermoss grows as 96 * 60, bellows as 3 * 144, and milkmaid as 1 * 92.
  fed = culture_of([(:embermoss, 500)]).fed(:bellhaven)
  expect fed == culture_of([(:embermoss, 9166), (:bellows, 687), (:milkmaid, 146)])
}

test "each port's flour takes over a jar that has nothing better suited" {
  port = each(Port.all)
  start = culture_of([(if port is :marabel { :ashwhisker } else { :monsoon }, 5_000)])
  expect start.fed_for(14, port).count(port.flour.plenty) > 8_000
}

test "an heirloom thrives in the port that suits it" {
  heirloom = each(Strain.all.filter(strain => strain.is_heirloom()))
  port = Port.all.first_where(it => it.flour == heirloom.flour) else panic("no port has its flour")
  expect culture_of([(heirloom, 3_000), (:bellows, 7_000)]).fed_for(21, port).strains()[0]
    == heirloom
}

test "in the wrong port a wild strain dies out, and an heirloom clings on" {
  fed = culture_of([(:embermoss, 5_000), (:ashwhisker, 5_000)]).fed_for(30, :marabel)
  expect fed.count(:ashwhisker) == 0 and fed.count(:embermoss) == 1
}

test "a feeding fills any culture to about the same size" (culture: Culture, port: Port) {
  expect (culture.fed(port).total() - fed_size).abs() < Strain.all.size
}
