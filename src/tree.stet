// Draws a jar's family tree. Each line says how much of the jar descends from one ancestor.
import ./almanac { Strain }
import ./culture { per_strain }
import ./descent { Ancestor, Descent, Source, whole }
import ./gifts { quoted }
import ./jar { Jar }
import ./layout { percent, rounded_percent }
import ./names { Name, capitalized, the_family }
import ./queries { Reply }
import ./quay { GiftNumber, Quays }
import ./refusal { Refusal }
import ./world { World }

// A gift's own ancestors are drawn only while the tree stays this small. Otherwise the player is
// told how to see them.
const max_branches = 60
const max_depth = 6

const main_giver_percent = 10

// `parts` is how much of the jar at the root is of each strain and came by this branch.
type Branch { ancestor: Ancestor, parts: [Int; 10] }

fn Branch.size(self) -> Int { @parts.sum() }

type Drawing { text: Text, room: Int, root_size: Int }

// The main branches that have yet to be drawn. A tree can be half a megabyte, which is too much to
// hold for each player who is slow to read, so it's drawn max_branches at a time.
pub type Undrawn { branches: List<Branch>, room: Int, root_size: Int }

pub fn of_jar(world: World, jar: Jar) -> Reply {
  draw(world, "What lives in {jar.name} came from:", jar)
}

// Draws a gift as it was when it changed hands.
pub fn of_gift(world: World, number: GiftNumber) -> Reply {
  gift = world.quays.gifts.get(number) else fail Refusal.no_such_gift(number)
  title = "Gift {number}, from {the_family(gift.giver)} to {the_family(gift.receiver)}, came from:"
  draw(world, if gift.note.is_empty() { title } else { "{title}\n|{quoted(gift.note)}" }, gift.jar)
}

// Adds up by giver the gifts that are main branches of a jar's tree, and returns the givers whose
// totals round to at least `main_giver_percent`.
pub fn main_givers(quays: Quays, jar: Jar) -> Set<Name> {
  claim every giver: Name { result.has(giver) == is_main_giver(quays, jar, giver) }

  branches = main_branches(jar)
  root_size = branches.sum(branch => branch.size())
  var givers = Set<Name>()
  totals = totals_by_giver(quays, branches)
  prove root_size == branches.sum(branch => branch.parts.sum())
  for giver, total in totals {
    invariant every other: Name {
      givers.has(other)
        == (not _rest.has(other)
          and totals.get(other) is some(given)
          and 200 * given >= 19 * root_size)
    }

    if is_main_share(total, root_size) { givers.add(giver) }
  }

  givers
}

fn is_main_share(part: Int, root_size: Int) -> Bool {
  claim result == (200 * part >= 19 * root_size)

  rounded_percent(part, root_size) >= main_giver_percent
}

fn totals_by_giver(quays: Quays, branches: [Branch]) -> Map<Name, Int> {
  claim has_totals(result, quays, branches)

  var totals = Map<Name, Int>()
  for done, branch in branches {
    invariant has_totals(totals, quays, branches[..done])

    if branch.ancestor is :gift(number) {
      totals.get_or_insert(quays.tag(number).giver, 0) += branch.size()
    }
  }

  totals
}

spec fn has_totals(totals: Map<Name, Int>, quays: Quays, branches: [Branch]) -> Bool {
  every giver: Name {
    totals.has(giver) == branches.any(branch => branch.is_from(quays, giver))
      and (totals.get(giver) else 0) == given_by(quays, branches, giver)
  }
}

// A share of 9.5% rounds up.
pub spec fn is_main_giver(quays: Quays, jar: Jar, giver: Name) -> Bool {
  branches = main_branches(jar)
  branches.any(branch => branch.is_from(quays, giver))
    and 200 * given_by(quays, branches, giver) >= 19 * branches.sum(branch => branch.parts.sum())
}

spec fn given_by(quays: Quays, branches: [Branch], giver: Name) -> Int {
  branches.sum(branch => if branch.is_from(quays, giver) { branch.parts.sum() } else { 0 })
}

spec fn Branch.is_from(self, quays: Quays, giver: Name) -> Bool {
  @ancestor is :gift(number) and quays.tags.row(number)?.giver == some(giver)
}

fn draw(world: World, title: Str, jar: Jar) -> Reply {
  branches = main_branches(jar)
  root_size = branches.sum(branch => branch.size())
  Undrawn { room: max_branches - branches.size, root_size, branches }.draw_part(world, title)
}

// A gift's record never changes, so each part may be drawn from a later world than the last.
pub fn Undrawn.draw_part(self, world: World, title: Str = "") -> Reply {
  part = @branches.first_items(max_branches)
  has_more = part.size < @branches.size
  var drawing = Drawing { text: title, room: @room, root_size: @root_size }
  drawing.add(world, part, "", 1, has_more)
  rest = if has_more { Undrawn { ..self, branches: @branches[part.size..] } } else { none }
  Reply { text: drawing.text, rest }
}

pub spec fn main_branch_count(jar: Jar) -> Int { main_branches(jar).size }

fn main_branches(jar: Jar) -> List<Branch> {
  claim result.size == jar.descent.sources.count(source => source.lives_on_in(jar.culture))

  parts = per_strain(strain => whole * jar.culture.count(strain) / jar.culture.total())
  prove every strain: Strain {
    parts[Int(strain)] >= 0 and (parts[Int(strain)] > 0) == jar.culture.has(strain)
  }

  branches_of(jar.descent, parts)
}

// Returns the ancestors of which something is left, the largest first.
fn branches_of(descent: Descent, parts: [Int; 10]) -> List<Branch> {
  claim if parts.all(part => part >= 0) {
    result.size == descent.sources.count(source => has_part(source, parts))
  }

  descent.sources
    .map(source => branch_from(source, parts))
    .filter(branch => branch.size() > 0)
    .sorted_by(branch => -branch.size())
}

spec fn has_part(source: Source, parts: [Int; 10]) -> Bool {
  Strain.all.any(strain => parts[Int(strain)] > 0 and source.share(strain) > 0)
}

// Parts are rounded up, so that no ancestor that lives on is lost.
fn branch_from(source: Source, parts: [Int; 10]) -> Branch {
  claim if parts.all(part => part >= 0) { (result.parts.sum() > 0) == has_part(source, parts) }

  Branch {
    ancestor: source.ancestor,
    parts: per_strain(strain => (parts[Int(strain)] * source.share(strain)).ceil_div(whole)),
  }
}

// allow(may-not-terminate): each level adds one to `depth`, and add_gift stops at max_depth.
fn Drawing.add(
  edit self,
  world: World,
  branches: [Branch],
  indent: Str,
  depth: Int,
  has_more: Bool = false,
) {
  for at, branch in branches {
    is_last = at == branches.size - 1 and not has_more
    @text.add(
      "\n{indent}{if is_last { "`--" } else { "|--" }} {percent(branch.size(), @root_size)} "
    )
    match branch.ancestor {
      :starter(family) =>
        @text.add("{the_family(family)}'s starter from home ({strains_of(branch)})")
      :flour(flour) => @text.add("{flour.name} flour ({strains_of(branch)})")
      :gift(number) =>
        @add_gift(world, number, branch, "{indent}{if is_last { "    " } else { "|   " }}", depth)
    }
  }
}

fn Drawing.add_gift(
  edit self,
  world: World,
  number: GiftNumber,
  branch: Branch,
  indent: Str,
  depth: Int,
) {
  tag = world.quays.tag(number)
  @text.add("gift {number}, from {the_family(tag.giver)} in {capitalized(tag.port.name)}")
  if not tag.note.is_empty() { @text.add("\n{indent}|{quoted(tag.note)}") }

  // A drawing that has room has under max_branches gifts, so only that many are ever looked into.
  if depth < max_depth and @room > 0 {
    branches = branches_of(world.quays.gift(number).jar.descent, branch.parts)
    if branches.size <= @room {
      @room -= branches.size
      return @add(world, branches, indent, depth + 1)
    }
  }

  @text.add("\n{indent}`-- for what came before: tree {number}")
}

fn strains_of(branch: Branch) -> Text {
  Strain.all
    .filter(strain => branch.parts[Int(strain)] > 0)
    .sorted_by(strain => -branch.parts[Int(strain)])
    .map(strain => "{strain.name}")
    .join(", ")
}
