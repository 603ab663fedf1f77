// One agent at a time works on a group.
import error
import server/saved_state { Tx }
import ./state { Claim, Group, State }

// A claim ends by itself, so that an agent who goes home doesn't hold up a sender's orders.
const claim_lifetime = 1h

// Claims the group for the agent who is making this change, or renews their claim.
pub fn acquire(edit state: State, tx: Tx, group_id: Str) -> Group {
  var group = error.found(state.groups.get(group_id))
  if state.live_claim(group, tx.now) is some(held) and held.agent_id != tx.user_id {
    fail error.conflict("Another agent has claimed this group.", code: "claimed")
  }

  group.last_claim = Claim { agent_id: tx.user_id, until: tx.now + claim_lifetime }
  state.groups.put(group_id, group)
  group
}

pub fn give_up(edit state: State, tx: Tx, group_id: Str) {
  var group = held_group(state, group_id, tx.user_id, tx.now)
  group.last_claim = none
  state.groups.put(group_id, group)
}

// Fails unless this agent holds the group's claim.
pub fn held_group(state: State, group_id: Str, agent_id: Str, now: Moment) -> Group {
  group = error.found(state.groups.get(group_id))
  if state.live_claim(group, now) is some(held) and held.agent_id == agent_id { return group }
  fail error.conflict("Claim this group first.", code: "not_claimed")
}
