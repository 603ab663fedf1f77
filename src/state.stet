// The stored data. Each change is synced to disk before its response is sent.
import error
import server/saved_state { Tx }
import server/store

pub type Name = Text where not it.is_blank() and it.size <= 200

// ## Keys

pub type Role = agent | worker

// What a support agent or a processing worker signs in with. Only the token's hash is stored. A
// revoked key keeps its row, so that its name can still be shown beside what it did.
pub data Key { name: Name, role: Role, hash: Text, is_revoked: Bool = false }

pub data KeyIndexes { hash: store.Index<Text> }

pub KeyIndexes is store.Indexes<Text, Key> {
  fn add_keys(edit self, _id: Text, key: Key) { @hash.add_unique(key.hash) }
}

pub fn State.is_active(self, key_id: Str) -> Bool {
  @keys.get(key_id) is some(key) and not key.is_revoked
}

// ## The state

pub type State { pub keys: store.Table<Text, Key, store.InMemory, KeyIndexes> = store.Table() }

pub State is store.Tables

pub const database = saved_state.Database<State>.new()

pub State is saved_state.Stored {
  // Stops a request whose key was revoked after it began. Admins' tokens aren't stored.
  fn check_caller(self, user: saved_state.AppUser, _now: Moment) {
    if user.key_hash is not none and not @is_active(user.id) {
      fail error.new(401, code: "key_revoked")
    }
  }

  fn rules(_before: State, _after: State, edit _tx: Tx) {}
}
