// Taking back a wrong repair.
import error
import server/saved_state { Tx }
import ./automatic
import ./state { Message, Outcome, Recall, State }

// Parks every message whose attempt by this repair no worker has leased, and stops the repair from
// running automatically. It needs no claim, so that any agent who sees the harm can stop it.
pub fn recall(edit state: State, tx: Tx, id: Str) {
  // `State.rules` checks what is recalled. This adds that nothing which was waiting is left behind.
  claim if succeeds and (old state).recalls.row(id) is none {
    every message_id: Text {
      if is_waiting(old state, id, message_id) { is_taken_back(old state, state, id, message_id) }
    }
  }

  claim if succeeds { state.recalls.row(id) is not none }

  repair = error.found(state.repairs.get(id))
  if state.recalls.has(id) { return }

  state.recalls.insert(id, Recall { agent_id: tx.user_id, at: tx.now })
  group = state.group(repair.group_id)
  if group.last_automation?.repair_id == some(id) {
    automatic.turn_off(edit state, repair.group_id)
  }

  waiting = state.messages.all_with_key(it => it.outcome, (id, Outcome.waiting.name)).keys()
  for done, message_id in waiting {
    invariant every other: Text {
      if waiting[..done].has(other) {
        is_taken_back(old state, state, id, other)
      } else {
        identical(state.messages.row(other), (old state).messages.row(other))
      }
    }

    message = state.message(message_id)
    if message.sender != group.sender { panic("a repair only touches its sender's messages") }

    recalled = message.recalled + [message.attempts()]
    state.messages.put(message_id, Message {
      ..message,
      status: :parked(repair.group_id),
      recalled,
    })
  }
}

// ## Terms for the claims

// The repair `id` has released the message, and no worker has leased it since.
spec fn is_waiting(state: State, id: Str, message_id: Str) -> Bool {
  message = state.messages.row(message_id) else return false
  :released(offer) = message.status else return false
  offer.receipt is none and message.repair_ids.last() is some(last) and last == id
}

// The message is parked in that repair's group, its last attempt is recalled, and that's all.
spec fn is_taken_back(before: State, after: State, id: Str, message_id: Str) -> Bool {
  was = before.messages.row(message_id) else return false
  now = after.messages.row(message_id) else return false
  repair = before.repairs.row(id) else return false
  is_waiting(before, id, message_id)
    and now.status == :parked(repair.group_id)
    and now.recalled == was.recalled + [was.repair_ids.size]
    and now.repair_ids == was.repair_ids
    and now.sender == was.sender
    and now.reference == was.reference
}
