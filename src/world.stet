// The saved world that all players share.
import server/saved_state
import server/store
import ./almanac { Strain }
import ./household { Household }
import ./jar { Jar }
import ./mailbox { Letter, Mailbox }
import ./names { Name }
import ./quay { Quays }
import ./refusal { Refusal }

const max_households = 100_000

pub data HouseholdIndexes { last_active: store.Index<Moment>, recovered_on: store.Index<Int> }

pub HouseholdIndexes is store.Indexes<Name, Household> {
  fn add_keys(edit self, _family: Name, household: Household) {
    @last_active.add(household.last_active)
    if household.recovered_on is some(day) { @recovered_on.add(day) }
  }
}

pub type World {
  pub readonly households: store.Table<Name, Household, store.InMemory, HouseholdIndexes> =
    store.Table(max_rows: max_households),
  pub quays: Quays = Quays.new(),
  mailboxes: store.Table<Name, Mailbox> = store.Table(),
}

pub World is store.Tables

pub const database = saved_state.Database<World>.new()

pub World is saved_state.Stored {
  fn rules(_before: World, _after: World, edit _tx: saved_state.Tx) {}
}

pub fn World.new() -> World { World {} }

pub fn World.found(edit self, family: Name, take household: Household) {
  if @households.has(family) { fail Refusal.family_exists(family) }
  if @households.size() >= max_households { fail Refusal.world_full }
  @households.insert(family, household)
}

// Returns a household as it is now. The family has to exist, as a signed-in player's does.
pub fn World.household(self, family: Name, now: Moment) -> Household {
  var household = @households.get(family) else panic("a household is never removed")
  household.catch_up(now)
  household
}

pub spec fn World.on_shelf(self, family: Name, strain: Strain) -> Int {
  if @households.row(family) is some(household) { household.total(strain) } else { 0 }
}

// One of a family's jars, as it's saved.
pub spec fn World.jar(self, family: Name, name: Name) -> Jar? {
  if @households.row(family) is some(household) { household.labeled(name) } else { none }
}

pub spec fn World.in_jar(self, family: Name, jar: Name, strain: Strain) -> Int {
  if @households.row(family) is some(household) { household.in_jar(jar, strain) } else { 0 }
}

pub spec fn World.shelf_has(self, family: Name, strain: Strain) -> Bool {
  @households.row(family) is some(household) and household.has(strain)
}

pub fn World.save(edit self, family: Name, take household: Household) {
  @households.put(family, household)
}

pub fn World.mailbox(self, family: Name) -> Mailbox { @mailboxes.get(family) else Mailbox {} }

pub fn World.write_to(edit self, family: Name, text: Str, now: Moment) {
  var mailbox = @mailbox(family)
  mailbox.add(Letter { text, sent: now })
  @mailboxes.put(family, mailbox)
}
