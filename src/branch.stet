// How much of a jar descends from each of its ancestors. A jar's own ancestors are its main
// branches, which decide what it costs to give, who is thanked for it and how its tree begins.
import ./almanac { Strain }
import ./culture { Culture, per_strain }
import ./descent { Ancestor, Descent, Source, whole }

// How much of the jar at the root is of one strain and came by one branch, in billionths.
pub type Part = Int where 0 <= it <= whole

pub data Branch { ancestor: Ancestor, parts: [Part; 10] }

pub fn Branch.size(self) -> Int {
  // The claims about thanks are written with this function, so it needs a claim of its own.
  claim result == Strain.all.sum(strain => @parts[Int(strain)])

  @parts.sum()
}

pub fn main_branches(descent: Descent, culture: Culture) -> List<Branch> {
  claim result.size == descent.sources.count(source => source.lives_on_in(culture))

  parts = per_strain(strain => Part(whole * culture.count(strain) / culture.total()))
  prove every strain: Strain { (parts[Int(strain)] > 0) == culture.has(strain) }

  branches_of(descent, parts)
}

// Shares out `parts` among the ancestors of which something is left, the largest first.
pub fn branches_of(descent: Descent, parts: [Part; 10]) -> List<Branch> {
  claim result.size == descent.sources.count(source => has_part(source, parts))

  descent.sources
    .map(source => branch_from(source, parts))
    .filter(branch => branch.size() > 0)
    .sorted_by(branch => -branch.size())
}

spec fn has_part(source: Source, parts: [Part; 10]) -> Bool {
  Strain.all.any(strain => parts[Int(strain)] > 0 and source.share(strain) > 0)
}

// Parts are rounded up, so that no ancestor that lives on is lost.
fn branch_from(source: Source, parts: [Part; 10]) -> Branch {
  claim (result.size() > 0) == has_part(source, parts)

  Branch {
    ancestor: source.ancestor,
    parts: per_strain(strain => Part((parts[Int(strain)] * source.share(strain)).ceil_div(whole))),
  }
}
