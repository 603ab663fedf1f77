// Sending repaired messages back to the workers.
import error
import server/saved_state { Tx }
import ./claims
import ./previews
import ./state { Attempt, Message, Offer, Repair, State, Status }

// Releases every message that passed in this preview, or else none, and returns their ids. The
// preview is used up, and becomes the repair with the same id.
pub fn release(edit state: State, tx: Tx, id: Str) -> List<Text> {
  if state.repairs.has(id) {
    fail error.conflict("This preview has been released.", code: "already_released")
  }

  preview = error.found(state.previews.get(id))
  _ = claims.held_group(state, preview.group_id, tx.user_id, tx.now)
  if preview.agent_id != tx.user_id {
    fail error.conflict("Another agent made this preview.", code: "not_your_preview")
  }

  if preview.requirements_version != state.requirements_version() { fail stale() }

  var released = List<Text>()
  for (_, message_id) in state.entries.keys_in(:under(id)) {
    entry = state.entries.get((id, message_id)) else panic("its key was just listed")
    :passed(repaired) = entry.trial else continue
    message = state.message(message_id)
    if message.sender != preview.sender { panic("a group holds one sender's messages") }
    if message.status is not :parked(_) or message.attempts() != entry.attempts { fail stale() }

    attempt = Attempt { repair_id: id, repaired, at: tx.now, is_automatic: false }
    send_back(edit state, message_id, message, attempt)
    released.push(message_id)
  }

  if released.is_empty() {
    fail error.conflict("No message passed in this preview.", code: "nothing_passed")
  }

  state.repairs.insert(id, Repair {
    group_id: preview.group_id,
    sender: preview.sender,
    agent_id: tx.user_id,
    rules: preview.rules,
    at: tx.now,
  })

  previews.discard(edit state, id)
  released
}

fn stale() -> error.Error {
  error.conflict("This preview is out of date, so make another.", code: "stale_preview")
}

pub fn send_back(edit state: State, id: Str, message: Message, take attempt: Attempt) {
  status: Status = :released(Offer { due: attempt.at })
  repair_ids = message.repair_ids + [attempt.repair_id]
  state.attempts.insert((id, repair_ids.size), attempt)
  state.messages.put(id, Message { ..message, status, repair_ids })
}
