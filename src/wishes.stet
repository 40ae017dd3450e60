// The strains that families have asked everyone for. Each family has at most one wish.
import server/store
import ./almanac { Strain }
import ./culture { Culture }
import ./names { Name }

// Of the wishes that are up, a newer one has a higher number.
pub data Wish { strain: Strain, number: Int }

pub data WishIndexes { number: store.Index<Int>, strain: store.Index<(Text, Int)> }

pub WishIndexes is store.Indexes<Name, Wish> {
  fn add_keys(edit self, _family: Name, wish: Wish) {
    @number.add(wish.number)
    @strain.add((wish.strain.name, wish.number))
  }
}

pub type Wishes { by_family: store.Table<Name, Wish, store.InMemory, WishIndexes> = store.Table() }

pub Wishes is store.Tables

pub fn Wishes.new() -> Wishes { Wishes {} }

pub fn Wishes.of(self, family: Name) -> Strain? { @by_family.get(family)?.strain }

pub fn Wishes.put_up(edit self, family: Name, strain: Strain) {
  newest = @by_family.all_by(it => it.number).reversed().limit(1).values()
  @by_family.put(family, Wish { strain, number: (newest.first()?.number else 0) + 1 })
}

pub fn Wishes.withdraw(edit self, family: Name) { @by_family.remove(family) }

// Ends a family's wish if a gift that they've collected has the strain.
pub fn Wishes.grant(edit self, family: Name, gift: Culture) {
  if @of(family) is some(strain) and gift.has(strain) { @withdraw(family) }
}

// Returns other families' newest wishes for any of these strains, the newest first.
pub fn Wishes.newest(self, reader: Name, strains: [Strain], most: Size) -> List<(Name, Wish)> {
  // One of a strain's wishes may be the reader's own.
  var found = strains.flat_map(strain => {
    @by_family.all_by(it => it.strain).under(strain.name).reversed().limit(most + 1).to_list()
  })

  found.retain(((family, _)) => family != reader)
  found.sort_by(((_, wish)) => -wish.number)
  found.truncate(most)
  found
}
