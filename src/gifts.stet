// The commands that pass jars between households.
import server/store
import ./household { Household }
import ./jar { Jar }
import ./kitchen
import ./ledger { LabelIndexes }
import ./mailbox { News }
import ./names { Name, Note, capitalized, quoted, the_family }
import ./quay { GiftNumber, Parcel, Quays }
import ./refusal { Refusal }
import ./world { World }

const max_listed = 20

pub fn give(
  edit world: World,
  edit household: Household,
  family: Name,
  jar: Name,
  receiver: Name?,
  note: Note,
  now: Moment,
) -> Text {
  // This covers a refusal too, which the next claim doesn't.
  claim household.no_jar_gained_a_strain(old household)
  claim if succeeds {
    (old household).labeled(jar) is some(given)
      and world.quays.has_added(old world.quays, Parcel {
        jar: given.pruned(),
        giver: family,
        receiver,
        port: old household.port,
        note,
      })
      and household.has_parted_with(old household, jar)
      and world.quays.keeps_cells(household, old world.quays, old household)
  }

  // The letter that has the note goes to nobody but the receiver.
  claim before World.write_to(_, addressee, _, _) { receiver == some(addressee) }

  if receiver is some(name) {
    if name == family { fail Refusal.gift_to_self }
    if not world.households.has(name) { fail Refusal.no_such_family(name) }
  }

  number = world.quays.leave(edit household, family, jar, receiver, note)
  if receiver is some(name) {
    world.write_to(name, :gift_left(family, number, household.port, note), now)
  }

  reply = "You leave {jar} on the quay for {addressee(receiver)}, as gift {number}."
  if receiver is none or note.is_empty() { return reply }
  "{reply}\nOnce it's collected, anyone can read your note."
}

pub fn collect(
  edit world: World,
  edit household: Household,
  family: Name,
  number: GiftNumber,
  chosen_name: Name?,
  now: Moment,
) -> Text {
  claim if succeeds {
    (old world).quays.parcels.row(number) is some(parcel)
      and world.quays.has_handed_over(old world.quays, number, family, old household.port)
      and world.quays.keeps_cells(household, old world.quays, old household)
      and every jar: Name {
        if is_shelved_as(jar, number, chosen_name) {
          household.has_shelved(old household, jar, parcel.jar)
        } else {
          household.labeled(jar) == (old household).labeled(jar)
        }
      }
  }

  // A number that's too long for a name is far beyond any gift's.
  name = chosen_name else Name.of("gift-{number}") else fail Refusal.no_such_parcel(number)
  parcel = world.quays.collect(edit household, family, number, name)
  story = if parcel.giver == family {
    if parcel.receiver is some(receiver) {
      world.write_to(receiver, :gift_taken_back(family, number), now)
    }

    "You take back your own gift."
  } else {
    world.wishes.grant(family, parcel.jar.culture)
    world.write_to(parcel.giver, :gift_collected(family, number), now)
    "You unwrap a jar from {the_family(parcel.giver)}.{quoted(parcel.note)}"
  }

  "{story}\n{kitchen.census(household.jar(name))}"
}

// Whether `jar` is the name that a collected gift gets.
pub spec fn is_shelved_as(jar: Name, number: GiftNumber, chosen_name: Name?) -> Bool {
  if chosen_name is some(chosen) { jar == chosen } else { jar == "gift-{number}" }
}

// Writes to each family whose gift is in the jar that baked a household's loaf from home, however
// little of it is left. Only a win at a feast earns thanks.
pub fn announce_homecoming(
  edit world: World,
  family: Name,
  household: Household,
  jar: Jar,
  now: Moment,
) {
  var givers = Set<Name>()
  for source in jar.descent.sources {
    if source.ancestor is :gift(number) and source.lives_on_in(jar.culture) {
      givers.add(world.quays.tag(number).giver)
    }
  }

  news = News.homecoming(family, household.recipe.homeland)
  for giver in givers { world.write_to(giver, news, now) }
}

// Lists the parcels that a family could collect, or just those whose numbers are below `before`.
pub fn listing(world: World, family: Name, household: Household, before: GiftNumber?) -> Text {
  // A parcel that's addressed to a family is shown only to them, and to its giver.
  claim before entry(_, parcel) {
    if world.quays.has_true_ledger() { parcel.is_meant_for(family) }
  }

  quays = world.quays
  sections = [
    ("Waiting for you", newest(quays, it => it.receiver, family, before)),
    ("Free to anyone here", newest(quays, it => it.free_in_port, household.port.name, before)),
    ("Left by you", newest(quays, it => it.giver, family, before)),
  ].filter_map(((title, numbers)) => section(quays, title, numbers))
  if sections.is_empty() and before is not none { return "No older gifts are waiting." }
  if sections.is_empty() { return "There's nothing on the quay but rope and gulls." }
  "{sections.join("\n")}\nTo collect one in this port: take NUMBER [NAME]"
}

// Finds one more parcel than a list has room for, which tells whether it's cut.
fn newest(
  quays: Quays,
  index: pure fn(LabelIndexes) -> store.Index<Text>,
  key: Str,
  before: GiftNumber?,
) -> List<GiftNumber> {
  labels = quays.ledger.labels
  labels.all_with_key(index, key).before(before).reversed().limit(max_listed + 1).keys()
}

// This reads the parcels one at a time, as each may have a thousand ancestors.
fn section(quays: Quays, title: Str, numbers: [GiftNumber]) -> Text? {
  if numbers.is_empty() { return none }
  var text = "{title}:"
  for number in numbers.first_items(max_listed) { text.add(entry(number, quays.parcel(number))) }

  if numbers.size > max_listed {
    text.add("\n  Older ones lie underneath: quay before {numbers[max_listed - 1]}")
  }

  text
}

fn entry(number: GiftNumber, parcel: Parcel) -> Text {
  jar = parcel.jar
  var text = "\n  {number}. In {capitalized(parcel.port.name)}, from {the_family(parcel.giver)}"
  text.add(" for {addressee(parcel.receiver)}")
  text.add(
    "\n     {jar.name}, {jar.condition.name}, {kitchen.cells(jar.culture)}: {kitchen.summary(jar.culture)}"
  )
  if not parcel.note.is_empty() { text.add("\n    {quoted(parcel.note)}") }
  text
}

fn addressee(receiver: Name?) -> Text { the_family(receiver else return "anyone") }
