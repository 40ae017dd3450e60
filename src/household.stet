// One player's household, and the rules for changing it.
import server/store

// The SHA-256 of the key that a player returns with. The key itself is never saved.
pub type KeyHash = [u8; 32]

pub type Household { pub readonly key_hash: KeyHash }

pub Household is store.Row

pub fn Household.new(key_hash: KeyHash) -> Household { Household { key_hash } }
