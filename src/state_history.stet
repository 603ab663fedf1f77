// What a message has been through. Its version 0 is the original, and each attempt makes the next.
// A recalled attempt keeps its number, so the current version can be less than the count of
// attempts.
part of state

// ## Versions

pub fn Message.attempts(self) -> Size { @repair_ids.size }

// The number of its last attempt that wasn't recalled, or 0 for the original.
pub fn Message.current_version(self) -> Size {
  // The rules and the routes both call this, so only these claims would notice a mistake in it.
  claim result <= @attempts() and not @recalled.has(result)
  claim every later in result + 1..=@attempts() { @recalled.has(later) }

  var number = @attempts()
  while number > 0 and @recalled.has(number) { number -= 1 }
  number
}

// The version that its next repair starts from.
pub fn Message.starting_version(self, from_original: Bool) -> Size {
  // The rules and the routes both call this, so only this claim would notice a mistake in it.
  claim if from_original { result == 0 } else { result == @current_version() }

  if from_original { 0 } else { @current_version() }
}

pub fn State.current_body(self, id: Str, message: Message) -> Text {
  @body_at(id, message.current_version())
}

pub fn State.body_at(self, id: Str, version: Size) -> Text {
  claim @saved_body(id, version) == some(result)

  if version == 0 { return @original(id).body }
  @attempts.get((id, version))?.repaired.body else panic("every attempt is recorded")
}

// The text of that version of the message, if it has one.
pub spec fn State.saved_body(self, id: Str, version: Int) -> Text? {
  if version == 0 { return @originals.row(id)?.body }
  @attempts.row((id, version))?.repaired.body
}

// Why that version of the message was turned down, if it was.
pub fn State.rejection(self, id: Str, version: Int) -> Rejection? {
  if version == 0 { @originals.get(id)?.rejection } else { @rejections.get((id, version)) }
}

// ## Outcomes

// How an attempt has gone. It's `taken` from its first lease until a worker reports.
pub type Outcome = waiting | taken | accepted | rejected | recalled

// The outcome of the attempt with that number, from 1.
pub fn Message.outcome(self, number: Int) -> Outcome {
  if @recalled.has(number) { return :recalled }
  if number < @attempts() { return :rejected }
  match @status {
    :parked(_) => :rejected
    :released(offer) => if offer.receipt is none { :waiting } else { :taken }
    :accepted => :accepted
  }
}

// A repair sends a message back once at most, since it's never repeated automatically.
pub fn Message.outcome_of(self, repair_id: Str) -> Outcome? {
  @outcome((try @repair_ids.find_where(id => id == repair_id)) + 1)
}

// ## What a version is built on

// The ids of the repairs that led from the original to the message's current version, oldest first.
pub fn State.built_on(self, message: Message) -> List<Text> {
  // The rules and the routes both call this, so only this claim would notice a mistake in it.
  claim every id: Text {
    result.has(id) == any at in 0..message.repair_ids.size {
      message.repair_ids[at] == id and @still_applies(message, at, message.repair_ids.size)
    }
  }

  var ids = List<Text>()
  for at, id in message.repair_ids {
    if message.recalled.has(at + 1) { continue }
    if @repair(id).from_original { ids.clear() }
    ids.push(id)
  }

  ids
}

// Whether its current version still has the work of a repair that's been recalled.
pub fn State.has_recalled_work(self, message: Message) -> Bool {
  claim result == any at, id in message.repair_ids {
    @recalls.row(id) is not none and @still_applies(message, at, message.repair_ids.size)
  }

  built_on = @built_on(message)
  prove every at, id in message.repair_ids {
    if @still_applies(message, at, message.repair_ids.size) { built_on.has(id) }
  }

  built_on.any(id => @recalls.has(id))
}

// The attempt at that position wasn't recalled, but every fresh start from there to `end` was.
pub spec fn State.still_applies(self, message: Message, at: Int, end: Int) -> Bool {
  not message.recalled.has(at + 1) and every later, id in message.repair_ids {
    if at < later < end and @repairs.row(id)?.from_original == some(true) {
      message.recalled.has(later + 1)
    }
  }
}
