// Draws a jar's family tree. Each line says how much of the jar descends from one ancestor.
import ./almanac { Strain }
import ./branch { Branch, branches_of }
import ./jar { Jar }
import ./layout { percent }
import ./names { capitalized, quoted, the_family }
import ./quay { GiftNumber, Quays }
import ./refusal { Refusal }

// A gift's own ancestors are drawn only while the tree stays this small. Otherwise the player is
// told how to see them.
const max_branches = 60
const max_depth = 6

// A tree can be half a megabyte, which is too much to hold for each player who is slow to read. So
// it's drawn and sent in parts, each with this many of its main branches.
const branches_per_part = 60

// A tree that isn't finished. `text` is the part in hand, `undrawn` is the main branches that come
// after it, and `room` is how many more branches fit for gifts' own ancestors.
pub type Drawing { text: Text, undrawn: List<Branch>, room: Int, root_size: Int }

fn Drawing.new(title: Str, jar: Jar) -> Drawing {
  branches = jar.main_branches()
  root_size = branches.sum(branch => branch.size())
  Drawing { text: title, room: max_branches - branches.size, root_size, undrawn: branches }
}

pub fn of_jar(jar: Jar) -> Drawing { Drawing("What lives in {jar.name} came from:", jar) }

// A gift is drawn as it was when it changed hands.
pub fn of_gift(quays: Quays, number: GiftNumber) -> Drawing {
  gift = quays.gifts.get(number) else fail Refusal.no_such_gift(number)
  title = "Gift {number}, from {the_family(gift.giver)} to {the_family(gift.receiver)}, came from:"
  Drawing(if gift.note.is_empty() { title } else { "{title}\n|{quoted(gift.note)}" }, gift.jar)
}

// Returns the lines of the next part, and the rest of the tree if there's more. A gift's record
// never changes, so each part may be drawn from a later world than the last.
pub fn Drawing.next_part(self, quays: Quays) -> (Text, Drawing?) {
  branches = @undrawn.first_items(branches_per_part)
  var drawing = Drawing { ..self, undrawn: @undrawn[branches.size..] }
  drawing.add(quays, branches, "", 1)
  text = replace(edit drawing.text, "")
  (text, if drawing.undrawn.is_empty() { none } else { drawing })
}

// allow(may-not-terminate): each level adds one to `depth`, and add_gift stops at max_depth.
fn Drawing.add(edit self, quays: Quays, branches: [Branch], indent: Str, depth: Int) {
  has_more = depth == 1 and not @undrawn.is_empty()
  for at, branch in branches {
    is_last = at == branches.size - 1 and not has_more
    if not @text.is_empty() { @text.push('\n') }
    @text.add("{indent}{if is_last { "`--" } else { "|--" }} {percent(branch.size(), @root_size)} ")
    match branch.ancestor {
      :starter(family) =>
        @text.add("{the_family(family)}'s starter from home ({strains_of(branch)})")
      :flour(flour) => @text.add("{flour.name} flour ({strains_of(branch)})")
      :gift(number) =>
        @add_gift(quays, number, branch, "{indent}{if is_last { "    " } else { "|   " }}", depth)
    }
  }
}

fn Drawing.add_gift(
  edit self,
  quays: Quays,
  number: GiftNumber,
  branch: Branch,
  indent: Str,
  depth: Int,
) {
  tag = quays.tag(number)
  @text.add("gift {number}, from {the_family(tag.giver)} in {capitalized(tag.port.name)}")
  if not tag.note.is_empty() { @text.add("\n{indent}|{quoted(tag.note)}") }

  // A drawing that has room has under max_branches gifts, so only that many are ever looked into.
  if depth < max_depth and @room > 0 {
    branches = branches_of(quays.gift(number).jar.descent, branch.parts)
    if branches.size <= @room {
      @room -= branches.size
      return @add(quays, branches, indent, depth + 1)
    }
  }

  @text.add("\n{indent}`-- for what came before: tree {number}")
}

fn strains_of(branch: Branch) -> Text {
  Strain.all
    .filter(strain => branch.parts[Int(strain)] > 0)
    .sorted_by(strain => -branch.parts[Int(strain)])
    .map(strain => "{strain.name}")
    .join(", ")
}
