// Handing released messages to the workers, and recording how each attempt went.
import error
import json { Json }
import server/saved_state { Tx }
import ./automatic
import ./faults { WorkerErrors }
import ./parking
import ./state { Message, Offer, Rejection, State }

// A worker that hasn't reported by then is taken to have crashed, and the message is offered again.
const lease_time = 5m

// This is sent to the worker as it is, so that the claims below are about what they get.
pub data Lease is Json {
  message: Text,
  sender: Text,
  reference: Text,
  attempt: Int,
  body: Text,
  receipt: Text,
  until: Moment,
}

// Leases up to `limit` messages, starting with the one that has been due longest.
pub fn lease(edit state: State, edit tx: Tx, limit: Int) -> List<Lease> {
  claim every id: Text {
    differs_only_in_offer((old state).messages.row(id), state.messages.row(id))
  }

  claim every id: Text {
    is_unchanged_or_due_by(old state, state, id, tx.now + lease_time)
  }

  claim every it in result { carries_released_version(old state, it) }

  // Only an attempt that has no receipt can be recalled.
  claim every it in result { has_receipt(state, it.message) }

  // No message that's due is passed over, unless the worker has all that it asked for.
  claim result.size >= limit or every id: Text {
    if is_due(old state, id, tx.now) {
      any it in result { it.message == id }
    }
  }

  var leases = List<Lease>()
  due = state.messages.all_by(it => it.due).through(tx.now).limit(limit).keys()
  prove due.size >= limit or every id: Text {
    if is_due(state, id, tx.now) { due.has(id) }
  }

  for done, id in due {
    invariant every other: Text {
      differs_only_in_offer((old state).messages.row(other), state.messages.row(other))
    }

    invariant every other: Text {
      is_unchanged_or_due_by(old state, state, other, tx.now + lease_time)
    }

    invariant every it in leases { carries_released_version(old state, it) }
    invariant every it in leases { has_receipt(state, it.message) }
    invariant leases.size == done and every i in 0..done { leases[i].message == due[i] }

    message = state.message(id)
    if message.status is not :released(_) { panic("only released messages fall due") }
    if message.attempts() == 0 { panic("a message is only released with an attempt") }

    prove differs_only_in_offer((old state).messages.row(id), message)
    (receipt, until) = (tx.new_id(), tx.now + lease_time)
    state.messages.put(id, Message { ..message, status: :released(Offer { due: until, receipt }) })
    leases.push(Lease {
      message: id,
      sender: message.sender,
      reference: message.reference,
      attempt: message.attempts(),
      body: state.current_body(id, message),
      receipt,
      until,
    })

    prove carries_released_version(old state, leases[done])
  }

  leases
}

// The message is released, and the lease has its sender, its reference and its last attempt,
// which wasn't recalled.
spec fn carries_released_version(state: State, leased: Lease) -> Bool {
  message = state.messages.row(leased.message) else return false
  attempt = state.attempts.row((leased.message, leased.attempt)) else return false
  message.status is :released(_)
    and leased.sender == message.sender
    and leased.reference == message.reference
    and leased.attempt == message.repair_ids.size
    and not message.recalled.has(leased.attempt)
    and leased.body == attempt.repaired.body
}

spec fn has_receipt(state: State, id: Str) -> Bool {
  state.messages.row(id)?.status is some(:released(offer)) and offer.receipt is not none
}

spec fn is_due(state: State, id: Str, now: Moment) -> Bool {
  state.messages.row(id)?.status is some(:released(offer)) and offer.due <= now
}

spec fn is_unchanged_or_due_by(before: State, after: State, id: Str, time: Moment) -> Bool {
  identical(after.messages.row(id), before.messages.row(id)) or is_due(after, id, time)
}

spec fn differs_only_in_offer(before: Message?, after: Message?) -> Bool {
  was = before else return after is none
  now = after else return false
  identical(now, Message { ..was, status: now.status })
    and (was.status == now.status
      or (was.status is :released(_)
        and now.status is :released(offer)
        and offer.receipt is not none))
}

pub fn accept(edit state: State, id: Str, receipt: Str) {
  message = leased_message(state, id, receipt)

  // allow(slow-guard): it only looks through this message's recalled attempts.
  state.messages.put(id, Message { ..message, status: :accepted })
}

// Parks the message again, in the group for its new errors.
pub fn reject(edit state: State, edit tx: Tx, id: Str, receipt: Str, errors: WorkerErrors) {
  message = leased_message(state, id, receipt)
  if message.attempts() == 0 { panic("a message is only released with an attempt") }

  group_id = parking.group_for(edit state, edit tx, message.sender, errors)
  state.rejections.insert((id, message.attempts()), Rejection { errors, at: tx.now })
  state.messages.put(id, Message { ..message, status: :parked(group_id) })
  automatic.try_repair(edit state, id, tx.now)
}

// Only the latest receipt counts, so a slow worker's report can't be taken for one about a later
// attempt. It still counts after its lease has run out, until another worker takes the message.
fn leased_message(state: State, id: Str, receipt: Str) -> Message {
  message = error.found(state.messages.get(id))
  if message.status is :released(offer) and offer.receipt == some(receipt) { return message }
  fail error.conflict("That receipt has been used or replaced.", code: "stale_receipt")
}
