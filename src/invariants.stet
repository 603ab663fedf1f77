// What every change to the stored data has to satisfy, whichever route made it. `State.rules` lists
// these, and a change that breaks one isn't saved.
import ./state { State }

// A message is saved with its original, and is never removed or given to another sender.
pub fn keeps_originals(before: State, after: State) -> Bool {
  after.originals.all_old_rows(before.originals, _ => false)
    and after.messages.all_changes(before.messages, (id, was, now) => match (was, now) {
      (some(a), some(b)) => a.sender == b.sender and a.reference == b.reference
      (none, _) => after.originals.has(id)
      (some(_), none) => false
    })
}
