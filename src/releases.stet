// Sending repaired messages back to the workers.
import error
import server/saved_state { Tx }
import ./claims
import ./previews
import ./state { Attempt, Message, Offer, Preview, Repair, State, Status }

// Releases every message that passed in this preview, or else none, and returns their ids. The
// preview is used up, and becomes the repair with the same id.
pub fn release(edit state: State, tx: Tx, id: Str) -> List<Text> {
  // `State.rules` checks what is sent back. This adds that nothing which passed is left behind.
  claim if succeeds {
    every message_id: Text {
      if passed_in(old state, id, message_id) {
        state.messages.row(message_id)?.status is some(:released(_))
      }
    }
  }

  if state.repairs.has(id) {
    fail error.conflict("This preview has been released.", code: "already_released")
  }

  preview = error.found(state.previews.get(id))
  _ = claims.held_group(state, preview.group_id, tx.user_id, tx.now)
  if preview.agent_id != tx.user_id {
    fail error.conflict("Another agent made this preview.", code: "not_your_preview")
  }

  if preview.requirements_version != state.requirements_version() { fail stale() }

  released = send_back_passed(edit state, id, preview, tx.now)
  if released.is_empty() {
    fail error.conflict("No message passed in this preview.", code: "nothing_passed")
  }

  state.repairs.insert(id, Repair {
    group_id: preview.group_id,
    sender: preview.sender,
    agent_id: tx.user_id,
    rules: preview.rules,
    from_original: preview.from_original,
    at: tx.now,
  })

  previews.discard(edit state, id)
  released
}

fn send_back_passed(edit state: State, id: Str, preview: Preview, now: Moment) -> List<Text> {
  claim if succeeds { only_sends_as_shown(old state, state, id, preview, now) }
  claim if succeeds {
    every message_id: Text {
      if passed_in(old state, id, message_id) {
        is_sent_as_shown(old state, state, id, preview, now, message_id)
      }
    }
  }

  var released = List<Text>()
  keys = state.entries.keys_in(:under(id))
  for done, (_, message_id) in keys {
    invariant only_sends_as_shown(old state, state, id, preview, now)
    invariant every i in 0..done {
      if passed_in(old state, id, keys[i].1) {
        is_sent_as_shown(old state, state, id, preview, now, keys[i].1)
      }
    }

    entry = state.entries.get((id, message_id)) else panic("its key was just listed")
    :passed(repaired) = entry.trial else continue
    message = state.message(message_id)
    if message.sender != preview.sender { panic("a group holds one sender's messages") }
    if message.status != :parked(preview.group_id) or message.attempts() != entry.attempts {
      fail stale()
    }

    if not preview.from_original and state.has_recalled_work(message) { fail stale() }
    if entry.version != message.starting_version(preview.from_original) {
      panic("a parked message's version only changes with a new attempt")
    }

    attempt = Attempt { repair_id: id, repaired, at: now, is_automatic: false }
    send_back(edit state, message_id, message, attempt)
    released.push(message_id)
  }

  released
}

fn stale() -> error.Error {
  error.conflict("This preview is out of date, so make another.", code: "stale_preview")
}

pub fn send_back(edit state: State, id: Str, message: Message, take attempt: Attempt) {
  status: Status = :released(Offer { due: attempt.at })
  repair_ids = message.repair_ids + [attempt.repair_id]
  state.attempts.insert((id, repair_ids.size), attempt)
  state.messages.put(id, Message { ..message, status, repair_ids })
}

// ## Terms for the claims

spec fn passed_in(state: State, id: Str, message_id: Str) -> Bool {
  state.entries.row((id, message_id)) is some(entry) and entry.trial is :passed(_)
}

// The message was parked in the preview's group, and now it's released with one more attempt, which
// is what the preview `id` showed.
spec fn is_sent_as_shown(
  before: State,
  after: State,
  id: Str,
  preview: Preview,
  time: Moment,
  message_id: Str,
) -> Bool {
  entry = before.entries.row((id, message_id)) else return false
  :passed(shown) = entry.trial else return false
  was = before.messages.row(message_id) else return false
  now = after.messages.row(message_id) else return false
  key = (message_id, entry.attempts + 1)
  attempt = after.attempts.row(key) else return false
  was.sender == preview.sender
    and was.status == :parked(preview.group_id)
    and was.repair_ids.size == entry.attempts
    and was.starting_version(preview.from_original) == entry.version
    and (preview.from_original or every at, earlier_id in was.repair_ids {
      before.recalls.row(earlier_id) is none
        or not before.still_applies(was, at, was.repair_ids.size)
    })
    and now.sender == preview.sender
    and now.reference == was.reference
    and now.recalled == was.recalled
    and now.status == :released(Offer { due: time })
    and now.repair_ids == was.repair_ids + [attempt.repair_id]
    and before.attempts.row(key) is none
    and attempt.repair_id == id
    and identical(attempt.repaired, shown)
    and not attempt.is_automatic
}

// No other message or attempt has been touched.
spec fn only_sends_as_shown(
  before: State,
  after: State,
  id: Str,
  preview: Preview,
  time: Moment,
) -> Bool {
  (every message_id: Text {
    identical(after.messages.row(message_id), before.messages.row(message_id))
      or is_sent_as_shown(before, after, id, preview, time, message_id)
  })
    and (every key: (Text, Int) {
      identical(after.attempts.row(key), before.attempts.row(key))
        or (is_sent_as_shown(before, after, id, preview, time, key.0)
          and before.entries.row((id, key.0)) is some(entry)
          and key.1 == entry.attempts + 1)
    })
}
