// What the quays' rules need to know about the parcels and gifts, which are on disk. Indexes there
// could say the same, but a proof can't see into those, so this is kept beside them in memory.
import server/store
import ./almanac { Port }
import ./names { Name }
import ./quay { Gift, GiftNumber, Parcel }

// `ancestors_given` covers both a family's parcels and the gifts that were collected from it.
pub data Tally { ancestors_given: Int = 0, gifts_received: Int = 0 }

// Who left a parcel, for whom, and where.
pub data Label { giver: Name, receiver: Name?, port: Port }

pub data LabelIndexes {
  giver: store.Index<Text>,
  receiver: store.Index<Text>,
  free_in_port: store.Index<Text>,
}

pub LabelIndexes is store.Indexes<GiftNumber, Label> {
  fn add_keys(edit self, _number: GiftNumber, label: Label) {
    @giver.add(label.giver)
    match label.receiver {
      some(receiver) => @receiver.add(receiver)
      none => @free_in_port.add(label.port.name)
    }
  }
}

pub type Ledger {
  pub readonly labels: store.Table<GiftNumber, Label, store.InMemory, LabelIndexes> = store.Table(),
  pub readonly tallies: store.Table<Name, Tally> = store.Table(),

  // Its only row is `next_entry`. A change to a plain field would wake every connection.
  bookmark: store.Table<Int, GiftNumber> = store.Table(),
}

pub Ledger is store.Tables

pub fn Ledger.new() -> Ledger { Ledger {} }

// Every parcel and gift that has a lower number is in the ledger.
pub fn Ledger.next_entry(self) -> GiftNumber { @bookmark.get(0) else 1 }

pub fn Ledger.advance_to(edit self, number: GiftNumber) { @bookmark.put(0, number) }

pub fn Ledger.tally(self, family: Name) -> Tally { @tallies.get(family) else Tally {} }

pub fn Ledger.add_parcel(edit self, number: GiftNumber, parcel: Parcel) {
  @labels.put(number, parcel.label())
  @count(parcel.giver, ancestors_given: parcel.jar.descent.sources.size)
}

pub fn Ledger.remove_parcel(edit self, number: GiftNumber, parcel: Parcel) {
  @labels.remove(number)
  @count(parcel.giver, ancestors_given: -parcel.jar.descent.sources.size)
}

pub fn Ledger.add_gift(edit self, gift: Gift) {
  @count(gift.giver, ancestors_given: gift.jar.descent.sources.size)
  @count(gift.receiver, gifts_received: 1)
}

fn Ledger.count(edit self, family: Name, ancestors_given: Int = 0, gifts_received: Int = 0) {
  var tally = @tally(family)
  tally.ancestors_given += ancestors_given
  tally.gifts_received += gifts_received
  @tallies.put(family, tally)
}
