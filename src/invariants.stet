// What every change to the stored data has to satisfy, whichever route made it. `State.rules` lists
// these, and a change that breaks one isn't saved.
import ./state { State }

// A message is saved with its original, and is never removed or given to another sender.
pub fn keeps_originals(before: State, after: State) -> Bool {
  after.originals.all_old_rows(before.originals, _ => false)
    and after.messages.all_changes(before.messages, (id, was, now) => match (was, now) {
      (some(a), some(b)) => a.sender == b.sender and a.reference == b.reference
      (none, _) => after.originals.has(id)
      (some(_), none) => false
    })
}

// A group never changes its sender, and a message is only ever parked in a group of its own sender.
pub fn groups_by_sender(before: State, after: State) -> Bool {
  after.groups.all_changes(
    before.groups,
    (_, was, now) => was is none or was?.sender == now?.sender,
  )
    and after.messages.all_changes(before.messages, (_, _, now) => {
      message = now else return true
      :parked(group_id) = message.status
      after.groups.get(group_id)?.sender == some(message.sender)
    })
}

// Only its holder can end or renew a live claim, and nobody can claim a group for someone else.
pub fn respects_claims(before: State, after: State, user_id: Str, time: Moment) -> Bool {
  after.groups.all_changes(before.groups, (_, was, now) => {
    if was?.last_claim == now?.last_claim { return true }
    if now?.last_claim is some(made) and made.agent_id != user_id { return false }
    group = was else return true
    held = before.live_claim(group, time) else return true
    held.agent_id == user_id
  })
}

// A preview and its entries are saved together and removed together, and are never edited.
pub fn keeps_previews_fixed(before: State, after: State) -> Bool {
  after.previews.all_changes(before.previews, (_, was, now) => was is none or now is none)
    and after.entries.all_changes(before.entries, ((preview_id, _), was, now) => {
      if now is none { return not after.previews.has(preview_id) }
      was is none and not before.previews.has(preview_id)
    })
}
