// The changes to the quays that upgrade.stet makes. They're part of quay.stet only so that they can
// write its tables.
part of quay

// Returns the first few gifts that still have no tag. It relies on their being tagged in order,
// before another gift is collected.
pub fn Quays.untagged_gifts(self, most: Int) -> List<GiftNumber> {
  last_tagged = @tags.all().reversed().limit(1).keys().first()
  @gifts.all().after(last_tagged).limit(most).keys()
}

pub fn Quays.add_tags(edit self, numbers: [GiftNumber]) {
  claim identical(@parcels, old @parcels) and identical(@gifts, old @gifts)

  claim every number: GiftNumber {
    if (old @tags).row(number) is some(tag) { @tags.row(number) == some(tag) }
  }

  for number in numbers { @tags.insert(number, @gift(number).tag()) }
}

// Enters the first few parcels and gifts that the ledger lacks. It has to be complete before
// another gift is left or collected.
pub fn Quays.extend_ledger(edit self, most: Size) {
  if @is_ledger_complete() { return }
  first = @ledger.next_entry()
  waiting = @parcels.all().from(first).limit(most + 1).keys()
  collected = @gifts.all().from(first).limit(most + 1).keys()
  end = (waiting + collected).sorted().get(most) else @next_number()

  for number in waiting.filter(it => it < end) { @ledger.add_parcel(number, @parcel(number)) }
  for number in collected.filter(it => it < end) { @ledger.add_gift(@gift(number)) }
  @ledger.advance_to(end)
}
