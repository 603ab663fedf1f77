// Taking back a wrong repair.
import error
import server/saved_state { Tx }
import ./automatic
import ./state { Message, Outcome, Recall, State }

// Parks every message whose attempt by this repair no worker has leased, and stops the repair from
// running automatically. It needs no claim, so that any agent who sees the harm can stop it.
pub fn recall(edit state: State, tx: Tx, id: Str) {
  repair = error.found(state.repairs.get(id))
  if state.recalls.has(id) { return }

  state.recalls.insert(id, Recall { agent_id: tx.user_id, at: tx.now })
  if state.group(repair.group_id).last_automation?.repair_id == some(id) {
    automatic.turn_off(edit state, repair.group_id)
  }

  waiting = state.messages.all_with_key(it => it.outcome, (id, Outcome.waiting.name)).keys()
  for message_id in waiting {
    message = state.message(message_id)
    recalled = message.recalled + [message.attempts()]
    state.messages.put(message_id, Message {
      ..message,
      status: :parked(repair.group_id),
      recalled,
    })
  }
}
