// The jars that households have left on the quays as gifts. They keep there, unchanged.
// Once one is collected, its record is kept for the family trees.
part old_worlds/quay_upgrade

import server/store
import ./almanac { Port, Strain }
import ./household { Household }
import ./jar { Jar }
import ./ledger { Label, Ledger }
import ./names { Name, Note }
import ./refusal { Refusal }

pub const max_waiting = 8   // The most parcels that one household may have waiting.
const max_received = 1_000  // This bounds the number of ancestors that a jar has to list.

// Each gift keeps a copy of its jar's ancestors for good. This bounds the disk that one family's
// gifts can take.
pub const max_ancestors_given = 50_000

// Gifts are numbered from 1, in the order that they were left.
pub type GiftNumber = Int where it >= 1

// With no `receiver`, it's for whoever comes first.
pub data Parcel { jar: Jar, giver: Name, receiver: Name?, port: Port, note: Note }

pub fn Parcel.label(self) -> Label { Label { giver: @giver, receiver: @receiver, port: @port } }

// A parcel that has changed hands, with its jar as it was then.
pub data Gift { jar: Jar, giver: Name, receiver: Name, port: Port, note: Note }

// What a tree says of a gift. It's kept apart from the gift's record, so that it can be read
// without the jar, which may have a thousand ancestors.
pub data Tag { giver: Name, port: Port, note: Note }

pub fn Gift.tag(self) -> Tag { Tag { giver: @giver, port: @port, note: @note } }

pub type Quays {
  // These are on disk, since one household's rows can have 50,000 ancestors between them.
  pub readonly parcels: store.Table<GiftNumber, Parcel, store.OnDisk> = store.Table(),
  pub readonly gifts: store.Table<GiftNumber, Gift, store.OnDisk> = store.Table(),
  pub readonly tags: store.Table<GiftNumber, Tag, store.OnDisk> = store.Table(),
  pub readonly ledger: Ledger = Ledger.new(),

  // The next gift's number is a table's only row, since a change to a plain field would wake every
  // connection. Until there is one, it's `first_number`, which is 1 in a new world.
  counter: store.Table<Int, GiftNumber> = store.Table(),
  first_number: GiftNumber = 1,
}

pub Quays is store.Tables { first_number as "next_number" }

pub fn Quays.new() -> Quays { Quays {} }

pub fn Quays.next_number(self) -> GiftNumber { @counter.get(0) else @first_number }

// Whether every parcel and gift is in the ledger, as it always is once the server is listening.
pub fn Quays.is_ledger_complete(self) -> Bool { @ledger.next_entry() == @next_number() }

// Moves a jar from a household's shelf to the quay of the port that it's in.
pub fn Quays.leave(
  edit self,
  edit household: Household,
  giver: Name,
  jar_name: Name,
  receiver: Name?,
  note: Note,
) -> GiftNumber {
  // The parcel is the jar that was named, and no other jar or parcel is disturbed.
  claim if succeeds {
    result == (old self).next_number()
      and (old household).labeled(jar_name) is some(jar)
      and @has_added(old self, Parcel {
        jar: jar.pruned(),
        giver,
        receiver,
        port: old household.port,
        note,
      })
      and household.has_parted_with(old household, jar_name)
      and @keeps_cells(household, old self, old household)
  }

  // It costs its giver exactly the main branches of the jar's tree.
  claim if succeeds and (old household).labeled(jar_name) is some(jar) {
    @ledger.tally(giver).ancestors_given
        == (old @ledger).tally(giver).ancestors_given + jar.main_branches().size
      and @parcels.row(result)?.jar.descent.sources.size == some(jar.main_branches().size)
  }

  // With this parcel, the giver's ancestors are still within the limit.
  claim if succeeds and (old self).has_true_ledger() {
    @has_true_ledger() and @ancestors_given_by(giver) <= 50_000
  }

  if @ledger.labels.count_by(it => it.giver, giver) >= max_waiting {
    fail Refusal.too_many_parcels(max_waiting)
  }

  // A gift is charged for each ancestor that it keeps on disk, so it keeps only those that live on.
  jar = household.part_with(jar_name)
  number = @add_parcel(Parcel { jar: jar.pruned(), giver, receiver, port: household.port, note })

  // The total includes the new parcel. A refusal discards the whole change.
  if @ledger.tally(giver).ancestors_given > max_ancestors_given {
    fail Refusal.too_many_ancestors(max_ancestors_given)
  }

  number
}

fn Quays.add_parcel(edit self, take parcel: Parcel) -> GiftNumber {
  number = @next_number()
  @counter.put(0, number + 1)
  @ledger.advance_to(number + 1)
  @ledger.add_parcel(number, parcel)
  @parcels.insert(number, parcel)
  number
}

// The giver may always take a parcel back.
fn Parcel.may_go_to(self, family: Name) -> Bool {
  @receiver is none or @receiver == some(family) or @giver == family
}

// Moves a parcel's jar to a household's shelf, under the given name, and returns the parcel.
pub fn Quays.collect(
  edit self,
  edit household: Household,
  family: Name,
  number: GiftNumber,
  jar_name: Name,
) -> Parcel {
  // A parcel is collected once, by a family that it's meant for, and its jar arrives unchanged.
  claim if succeeds {
    (old @parcels).row(number) == some(result)
      and @has_handed_over(old self, number, family, old household.port)
      and household.has_shelved(old household, jar_name, result.jar)
      and @keeps_cells(household, old self, old household)
  }

  // Anyone else is refused just as if there were no such parcel.
  claim if (old @parcels).row(number) is some(parcel) and not parcel.is_meant_for(family) {
    fails Refusal.no_such_parcel(number)
  }

  // A parcel is never withheld from a family that it's meant for, if they have room for it.
  claim if (old @parcels).row(number) is some(parcel)
      and parcel.is_meant_for(family)
      and parcel.port == old household.port
      and old household.jars.size < 8
      and (old household).labeled(jar_name) is none
      and (old self).has_true_ledger()
      and (parcel.giver == family or (old self).gifts_received_by(family) < 1_000) {
    succeeds
  }

  claim if succeeds and (old self).has_true_ledger() { @has_true_ledger() }

  // Taking a parcel back returns what it cost, and its being collected costs nothing more.
  claim if succeeds {
    @ledger.tally(result.giver).ancestors_given
      == (old @ledger).tally(result.giver).ancestors_given
        - if result.giver == family { result.jar.descent.sources.size } else { 0 }
  }

  parcel = @parcels.get(number) else fail Refusal.no_such_parcel(number)
  if not parcel.may_go_to(family) { fail Refusal.no_such_parcel(number) }
  if parcel.port != household.port { fail Refusal.parcel_elsewhere(parcel.port) }
  if parcel.giver == family {
    household.shelve(parcel.jar, jar_name)
  } else {
    if @ledger.tally(family).gifts_received >= max_received {
      fail Refusal.too_many_gifts(max_received)
    }

    household.shelve(parcel.jar.as_gift(number), jar_name)
    Parcel { jar, giver, port, note, .. } = parcel
    gift = Gift { jar, giver, receiver: family, port, note }
    @tags.insert(number, gift.tag())
    @ledger.add_gift(gift)
    @gifts.insert(number, gift)
  }

  @ledger.remove_parcel(number, parcel)
  @parcels.remove(number)
  parcel
}

// The number has to be that of a parcel that's waiting.
pub fn Quays.parcel(self, number: GiftNumber) -> Parcel {
  @parcels.get(number) else panic("only the parcels that are waiting are listed")
}

// The number has to come from a jar's descent.
pub fn Quays.gift(self, number: GiftNumber) -> Gift {
  @gifts.get(number) else panic("a gift is never forgotten")
}

pub fn Quays.tag(self, number: GiftNumber) -> Tag {
  @tags.get(number) else panic("every gift has a tag")
}

// ## The terms that claims are written in

// How many ancestors are listed in all that a family has given, whether it's collected or waiting.
pub spec fn Quays.ancestors_given_by(self, family: Name) -> Int {
  @parcels.sum(parcel => if parcel.giver == family { parcel.jar.descent.sources.size } else { 0 })
    + @gifts.sum(gift => if gift.giver == family { gift.jar.descent.sources.size } else { 0 })
}

pub spec fn Quays.gifts_received_by(self, family: Name) -> Int {
  @gifts.sum(gift => if gift.receiver == family { 1 } else { 0 })
}

// Whether the ledger says just what a recount of the parcels and gifts themselves would.
pub spec fn Quays.has_true_ledger(self) -> Bool {
  @is_ledger_complete()
    and every family: Name {
      @ledger.tally(family).ancestors_given == @ancestors_given_by(family)
        and @ledger.tally(family).gifts_received == @gifts_received_by(family)
    }
    and every number: GiftNumber {
      @ledger.labels.row(number) == @parcels.row(number).map(parcel => parcel.label())
    }
}

pub proof fn new_quays_have_a_true_ledger() { claim Quays.new().has_true_ledger() }

// How many cells of a strain are waiting on all the quays.
pub spec fn Quays.total(self, strain: Strain) -> Int {
  @parcels.sum(parcel => parcel.jar.culture.count(strain))
}

// Whether these quays and a household's shelf have between them exactly the cells that they had.
pub spec fn Quays.keeps_cells(
  self,
  household: Household,
  quays_before: Quays,
  household_before: Household,
) -> Bool {
  every strain: Strain {
    @total(strain) + household.total(strain)
      == quays_before.total(strain) + household_before.total(strain)
  }
}

// Whether these are the quays of `before` and one more parcel, which has the next number. No gift
// is recorded yet.
pub spec fn Quays.has_added(self, before: Quays, parcel: Parcel) -> Bool {
  number = before.next_number()
  before.parcels.row(number) is none
    and @parcels.row(number) == some(parcel)
    and @parcels.differs_only_at(before.parcels, number)
    and identical(@gifts, before.gifts)
    and identical(@tags, before.tags)
}

// This says what `may_go_to` should. Keep the two apart, so that one slip can't change both.
pub spec fn Parcel.is_meant_for(self, family: Name) -> Bool {
  if @receiver is some(receiver) { family == receiver or family == @giver } else { true }
}

// Whether these are the quays of `before`, less one parcel, which was waiting in this port and was
// meant for the family that has collected it.
pub spec fn Quays.has_handed_over(
  self,
  before: Quays,
  number: GiftNumber,
  family: Name,
  port: Port,
) -> Bool {
  before.parcels.row(number) is some(parcel)
    and parcel.port == port
    and parcel.is_meant_for(family)
    and @parcels.row(number) is none
    and @parcels.differs_only_at(before.parcels, number)
    and @has_recorded(before, number, parcel, family)
}

// Whether the gifts are those of `before`, and a true record of the parcel that `family` has
// collected. One that its giver took back isn't a gift.
spec fn Quays.has_recorded(
  self,
  before: Quays,
  number: GiftNumber,
  parcel: Parcel,
  family: Name,
) -> Bool {
  if parcel.giver == family {
    return identical(@gifts, before.gifts) and identical(@tags, before.tags)
  }

  before.gifts.row(number) is none
    and @gifts.differs_only_at(before.gifts, number)
    and @gifts.row(number) is some(gift)
    and gift.jar == parcel.jar
    and gift.giver == parcel.giver
    and gift.receiver == family
    and gift.port == parcel.port
    and gift.note == parcel.note
    and @tags.differs_only_at(before.tags, number)
    and @tags.row(number) == some(Tag { giver: parcel.giver, port: parcel.port, note: parcel.note })
}
