// Putting a rejected message in the group for its sender and fault.
import error
import json { Json }
import server/saved_state { Tx }
import ./automatic
import ./faults { WorkerErrors }
import ./state { fault_key, Group, Message, Name, Original, Rejection, State }

pub const max_original_bytes = 64 << 10

// `body` is text and not JSON, so that even a message that doesn't parse can be parked.
pub data NewMessage is Json { sender: Name, reference: Name, body: Text, errors: WorkerErrors }
pub data Parked { id: Text, is_repeat: Bool }

// Parking a message again changes nothing, so a worker can safely retry. Nor can it wipe the
// message's history that way.
pub fn park(edit state: State, edit tx: Tx, new: NewMessage) -> Parked {
  if new.body.size > max_original_bytes {
    fail error.new(413, "A message can be 64 KiB at most.", code: "message_too_large")
  }

  if state.messages.find(it => it.reference, (new.sender, new.reference)) is some((id, _)) {
    if state.original(id).body != new.body {
      fail error.conflict("Another message has that reference.", code: "reference_used")
    }

    return Parked { id, is_repeat: true }
  }

  id = tx.new_id()
  group_id = group_for(edit state, edit tx, new.sender, new.errors)
  rejection = Rejection { errors: new.errors, at: tx.now }
  state.originals.insert(id, Original { body: new.body, rejection })
  state.messages.insert(id, Message {
    sender: new.sender,
    reference: new.reference,
    status: :parked(group_id),
  })

  automatic.try_repair(edit state, id, tx.now)
  Parked { id, is_repeat: false }
}

// Returns the id of the group for these errors, which it adds if they're the first of their kind.
pub fn group_for(edit state: State, edit tx: Tx, sender: Name, errors: WorkerErrors) -> Text {
  fault = faults.fault_of(errors)
  if state.groups.find(it => it.fault, fault_key(sender, fault)) is some((id, group)) {
    if group.fault != fault { panic("no two faults have the same hash") }
    return id
  }

  id = tx.new_id()
  state.groups.insert(id, Group { sender, fault })
  id
}
