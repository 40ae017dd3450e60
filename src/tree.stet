// Draws a jar's family tree. Each line says how much of the jar descends from one ancestor.
import ./almanac { Strain }
import ./branch { Branch, branches_of }
import ./gifts { quoted }
import ./jar { Jar }
import ./layout { percent }
import ./names { capitalized, the_family }
import ./queries { Reply }
import ./quay { GiftNumber }
import ./refusal { Refusal }
import ./world { World }

// A gift's own ancestors are drawn only while the tree stays this small. Otherwise the player is
// told how to see them.
const max_branches = 60
const max_depth = 6

type Drawing { text: Text, room: Int, root_size: Int }

// The main branches that have yet to be drawn. A tree can be half a megabyte, which is too much to
// hold for each player who is slow to read, so it's drawn max_branches at a time.
pub type Undrawn { branches: List<Branch>, room: Int, root_size: Int }

pub fn of_jar(world: World, jar: Jar) -> Reply {
  draw(world, "What lives in {jar.name} came from:", jar)
}

// Draws a gift as it was when it changed hands.
pub fn of_gift(world: World, number: GiftNumber) -> Reply {
  gift = world.quays.gifts.get(number) else fail Refusal.no_such_gift(number)
  title = "Gift {number}, from {the_family(gift.giver)} to {the_family(gift.receiver)}, came from:"
  draw(world, if gift.note.is_empty() { title } else { "{title}\n|{quoted(gift.note)}" }, gift.jar)
}

fn draw(world: World, title: Str, jar: Jar) -> Reply {
  branches = jar.main_branches()
  root_size = branches.sum(branch => branch.size())
  Undrawn { room: max_branches - branches.size, root_size, branches }.draw_part(world, title)
}

// A gift's record never changes, so each part may be drawn from a later world than the last.
pub fn Undrawn.draw_part(self, world: World, title: Str = "") -> Reply {
  part = @branches.first_items(max_branches)
  has_more = part.size < @branches.size
  var drawing = Drawing { text: title, room: @room, root_size: @root_size }
  drawing.add(world, part, "", 1, has_more)
  rest = if has_more { Undrawn { ..self, branches: @branches[part.size..] } } else { none }
  Reply { text: drawing.text, rest }
}

// allow(may-not-terminate): each level adds one to `depth`, and add_gift stops at max_depth.
fn Drawing.add(
  edit self,
  world: World,
  branches: [Branch],
  indent: Str,
  depth: Int,
  has_more: Bool = false,
) {
  for at, branch in branches {
    is_last = at == branches.size - 1 and not has_more
    @text.add(
      "\n{indent}{if is_last { "`--" } else { "|--" }} {percent(branch.size(), @root_size)} "
    )
    match branch.ancestor {
      :starter(family) =>
        @text.add("{the_family(family)}'s starter from home ({strains_of(branch)})")
      :flour(flour) => @text.add("{flour.name} flour ({strains_of(branch)})")
      :gift(number) =>
        @add_gift(world, number, branch, "{indent}{if is_last { "    " } else { "|   " }}", depth)
    }
  }
}

fn Drawing.add_gift(
  edit self,
  world: World,
  number: GiftNumber,
  branch: Branch,
  indent: Str,
  depth: Int,
) {
  tag = world.quays.tag(number)
  @text.add("gift {number}, from {the_family(tag.giver)} in {capitalized(tag.port.name)}")
  if not tag.note.is_empty() { @text.add("\n{indent}|{quoted(tag.note)}") }

  // A drawing that has room has under max_branches gifts, so only that many are ever looked into.
  if depth < max_depth and @room > 0 {
    branches = branches_of(world.quays.gift(number).jar.descent, branch.parts)
    if branches.size <= @room {
      @room -= branches.size
      return @add(world, branches, indent, depth + 1)
    }
  }

  @text.add("\n{indent}`-- for what came before: tree {number}")
}

fn strains_of(branch: Branch) -> Text {
  Strain.all
    .filter(strain => branch.parts[Int(strain)] > 0)
    .sorted_by(strain => -branch.parts[Int(strain)])
    .map(strain => "{strain.name}")
    .join(", ")
}
