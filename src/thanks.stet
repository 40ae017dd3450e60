// Who is thanked when a jar wins a ribbon: its main givers, whose gifts come to a tenth of it.
import ./branch { Branch }
import ./jar { Jar }
import ./layout { rounded_percent }
import ./names { Name }
import ./quay { Quays }

const main_giver_percent = 10

// Adds up by giver the gifts that are main branches of a jar's tree, and returns the givers whose
// totals round to at least `main_giver_percent`, as a tree would show them.
pub fn main_givers(quays: Quays, jar: Jar) -> Set<Name> {
  claim every giver: Name { result.has(giver) == is_main_giver(quays, jar, giver) }

  branches = jar.main_branches()
  root_size = branches.sum(branch => branch.size())
  totals = totals_by_giver(quays, branches)
  var givers = Set<Name>()
  for giver, total in totals {
    invariant every other: Name {
      givers.has(other)
        == (not _rest.has(other)
          and totals.get(other) is some(given)
          and rounds_to_a_tenth(given, root_size))
    }

    if is_main_share(total, root_size) { givers.add(giver) }
  }

  givers
}

fn is_main_share(part: Int, root_size: Int) -> Bool {
  claim result == rounds_to_a_tenth(part, root_size)

  rounded_percent(part, root_size) >= main_giver_percent
}

fn totals_by_giver(quays: Quays, branches: [Branch]) -> Map<Name, Int> {
  claim has_totals(result, quays, branches)

  var totals = Map<Name, Int>()
  for done, branch in branches {
    invariant has_totals(totals, quays, branches[..done])

    if branch.ancestor is :gift(number) {
      totals.get_or_insert(quays.tag(number).giver, 0) += branch.size()
    }
  }

  totals
}

// ## The same rule, as the claims state it

pub spec fn is_main_giver(quays: Quays, jar: Jar, giver: Name) -> Bool {
  branches = jar.main_branches()
  branches.any(branch => is_from(branch, quays, giver))
    and rounds_to_a_tenth(given_by(quays, branches, giver), branches.sum(branch => branch.size()))
}

// A share of 9.5%, which is 19 in 200, is the least that rounds up to 10%.
spec fn rounds_to_a_tenth(part: Int, root_size: Int) -> Bool { 200 * part >= 19 * root_size }

spec fn has_totals(totals: Map<Name, Int>, quays: Quays, branches: [Branch]) -> Bool {
  every giver: Name {
    totals.has(giver) == branches.any(branch => is_from(branch, quays, giver))
      and (totals.get(giver) else 0) == given_by(quays, branches, giver)
  }
}

spec fn given_by(quays: Quays, branches: [Branch], giver: Name) -> Int {
  branches.sum(branch => if is_from(branch, quays, giver) { branch.size() } else { 0 })
}

spec fn is_from(branch: Branch, quays: Quays, giver: Name) -> Bool {
  branch.ancestor is :gift(number) and quays.tags.row(number)?.giver == some(giver)
}
