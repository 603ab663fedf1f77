// Handing released messages to the workers, and recording how each attempt went.
import error
import server/saved_state { Tx }
import ./automatic
import ./faults { WorkerErrors }
import ./parking
import ./state { Message, Offer, Rejection, State }

// A worker that hasn't reported by then is taken to have crashed, and the message is offered again.
const lease_time = 5m

pub data Lease { message_id: Text, receipt: Text, until: Moment }

// Leases up to `limit` messages, starting with the one that has been due longest.
pub fn lease(edit state: State, edit tx: Tx, limit: Int) -> List<Lease> {
  claim every id: Text {
    differs_only_in_offer((old state).messages.row(id), state.messages.row(id))
  }

  var leases = List<Lease>()
  for id in state.messages.all_by(it => it.due).through(tx.now).limit(limit).keys() {
    message = state.message(id)
    if message.status is not :released(_) { panic("only released messages fall due") }

    (receipt, until) = (tx.new_id(), tx.now + lease_time)
    state.messages.put(id, Message { ..message, status: :released(Offer { due: until, receipt }) })
    leases.push(Lease { message_id: id, receipt, until })
  }

  leases
}

spec fn differs_only_in_offer(before: Message?, after: Message?) -> Bool {
  was = before else return after is none
  now = after else return false
  identical(now, Message { ..was, status: now.status })
    and (was.status == now.status or (was.status is :released(_) and now.status is :released(_)))
}

pub fn accept(edit state: State, id: Str, receipt: Str) {
  message = leased_message(state, id, receipt)
  state.messages.put(id, Message { ..message, status: :accepted })
}

// Parks the message again, in the group for its new errors.
pub fn reject(edit state: State, edit tx: Tx, id: Str, receipt: Str, errors: WorkerErrors) {
  message = leased_message(state, id, receipt)
  if message.attempts() == 0 { panic("a message is only released with an attempt") }

  group_id = parking.group_for(edit state, edit tx, message.sender, errors)
  state.rejections.insert((id, message.attempts()), Rejection { errors, at: tx.now })
  state.messages.put(id, Message { ..message, status: :parked(group_id) })
  automatic.try_repair(edit state, id, tx.now)
}

// Only the latest receipt counts, so a slow worker's report can't be taken for one about a later
// attempt. It still counts after its lease has run out, until another worker takes the message.
fn leased_message(state: State, id: Str, receipt: Str) -> Message {
  message = error.found(state.messages.get(id))
  if message.status is :released(offer) and offer.receipt == some(receipt) { return message }
  fail error.conflict("That receipt has been used or replaced.", code: "stale_receipt")
}
