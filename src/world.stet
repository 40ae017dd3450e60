// The saved world that all players share.
import server/saved_state
import server/store
import ./almanac { Strain }
import ./honors { Honors }
import ./household { Household }
import ./jar { Jar }
import ./mailbox { Mailbox, News }
import ./names { Name }
import ./quay { Quays, max_ancestors_given }
import ./refusal { Refusal }
import ./wishes { Wishes }

const max_households = 100_000

pub data HouseholdIndexes { last_active: store.Index<Moment>, recovered_on: store.Index<Int> }

pub HouseholdIndexes is store.Indexes<Name, Household> {
  fn add_keys(edit self, _family: Name, household: Household) {
    @last_active.add(household.last_active)
    if household.recovered_on is some(day) { @recovered_on.add(day) }
  }
}

pub type World {
  pub readonly households: store.Table<Name, Household, store.InMemory, HouseholdIndexes> =
    store.Table(max_rows: max_households),
  pub quays: Quays = Quays.new(),
  pub honors: Honors = Honors.new(),
  pub wishes: Wishes = Wishes.new(),
  mailboxes: store.Table<Name, Mailbox> = store.Table(),
}

pub World is store.Tables

pub const database = saved_state.Database<World>.new()

pub World is saved_state.Stored {
  // These cover every change, including any that's added later and isn't a player's command. Each
  // is proved, and all but the last are also checked before the change is saved.
  fn rules(before: World, after: World, edit tx: saved_state.Tx) {
    // The heirloom that a household is proved to keep is the one in its recipe.
    families_stay = after.households.all_changes(before.households, (_, was, now) => {
      earlier = was else return true
      now is some(later) and later.has_same_key_as(earlier) and later.recipe == earlier.recipe
    })

    kept_families =
      tx.keeps_rule("a household keeps its key and its recipe for good", families_stay)
    proved require kept_families

    parcels_keep = after.quays.parcels.all_changes(
      before.quays.parcels,
      (_, was, now) => was is none or now is none,
    )
    kept_parcels = tx.keeps_rule("a parcel doesn't change on the quay", parcels_keep)
    proved require kept_parcels

    trees_fit = after.quays.parcels.all_new_values(
      before.quays.parcels,
      parcel => parcel.giver,
      giver => after.quays.ledger.tally(giver).ancestors_given <= max_ancestors_given,
    )
    kept_room = tx.keeps_rule("a new parcel fits in its giver's room for ancestors", trees_fit)
    proved require kept_room

    gifts_stay = after.quays.gifts.all_old_rows(before.quays.gifts, _ => false)
      and after.quays.tags.all_old_rows(before.quays.tags, _ => false)
    kept_gifts = tx.keeps_rule("a gift's record is never changed or removed", gifts_stay)
    proved require kept_gifts

    honors_stay = after.honors.standings.all_changes(before.honors.standings, (_, was, now) => {
      earlier = was else return true
      now is some(later) and later.keeps_all_of(earlier)
    })

    kept_honors = tx.keeps_rule("a family keeps its honors for good", honors_stay)
    proved require kept_honors

    // The ledger stays true. To check that here would mean reading every gift.
    if not tx.skips_proof {
      proved require if before.quays.has_true_ledger() { after.quays.has_true_ledger() }
    }
  }
}

pub fn World.new() -> World { World {} }

pub fn World.found(edit self, family: Name, take household: Household) {
  // Founding a household never replaces one, or touches a gift.
  claim if succeeds { (old @households).row(family) is none }
  claim @households.differs_only_at(old @households, family) and identical(@quays, old @quays)

  if @households.has(family) { fail Refusal.family_exists(family) }
  if @households.size() >= max_households { fail Refusal.world_full }
  @households.insert(family, household)
}

// A key is 16 random bytes, so there's no need to slow down guesses.
pub fn World.is_key_of(self, family: Name, key: Str) -> Bool {
  claim result == (@households.row(family) is some(household) and household.opens_with(key))

  household = @households.get(family) else return false
  household.opens_with(key)
}

// Returns a household as it is now. The family has to exist, as a signed-in player's does.
pub fn World.household(self, family: Name, now: Moment) -> Household {
  var household = @households.get(family) else panic("a household is never removed")
  household.catch_up(now)
  household
}

pub spec fn World.on_shelf(self, family: Name, strain: Strain) -> Int {
  if @households.row(family) is some(household) { household.total(strain) } else { 0 }
}

// One of a family's jars, as it's saved.
pub spec fn World.jar(self, family: Name, name: Name) -> Jar? {
  if @households.row(family) is some(household) { household.labeled(name) } else { none }
}

pub spec fn World.in_jar(self, family: Name, jar: Name, strain: Strain) -> Int {
  if @households.row(family) is some(household) { household.in_jar(jar, strain) } else { 0 }
}

pub fn World.save(edit self, family: Name, take household: Household) {
  @households.put(family, household)
}

pub fn World.mailbox(self, family: Name) -> Mailbox { @mailboxes.get(family) else Mailbox {} }

pub fn World.write_to(edit self, family: Name, news: News, now: Moment) {
  var mailbox = @mailbox(family)
  mailbox.receive(news, now)
  @mailboxes.put(family, mailbox)
}
