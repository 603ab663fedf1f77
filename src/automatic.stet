// Applying a released repair to the messages that later arrive in its group, and if its agent asks,
// to those that are already there.
import error
import server/saved_state { Tx }
import ./claims
import ./releases
import ./repair_rules
import ./state { Attempt, Automation, Message, Offer, Repair, State }
import ./trials { Repaired }

// An automatic repair runs inside the change that parks or clears its message, and every other
// write waits for that. So one that could take over a tenth of a second or so is left to an agent.
const max_effort = 1 << 20

// Only a repair that was previewed and released on this very group can run unattended.
pub fn turn_on(edit state: State, tx: Tx, group_id: Str, repair_id: Str) {
  var group = claims.held_group(state, group_id, tx.user_id, tx.now)
  if state.repairs.get(repair_id)?.group_id != some(group_id) {
    fail error.conflict("That repair wasn't released on this group.", code: "wrong_repair")
  }

  if state.recalls.has(repair_id) {
    fail error.conflict("That repair has been recalled.", code: "recalled")
  }

  group.last_automation = Automation { repair_id, agent_id: tx.user_id }
  state.groups.put(group_id, group)
}

// This needs no claim, so that any agent who sees a repair doing harm can stop it.
pub fn turn_off(edit state: State, group_id: Str) {
  if not state.groups.update(group_id, group => { group.last_automation = none }) {
    fail error.not_found()
  }
}

// Sends a message that has just been parked straight back, if its group's automatic repair is new
// to it and fixes it. Otherwise it stays parked for an agent.
pub fn try_repair(edit state: State, id: Str, now: Moment) {
  message = state.message(id)
  :parked(group_id) = message.status else panic("it has just been parked")
  repair_id = state.live_automation(state.group(group_id))?.repair_id else return
  repaired = fix(state, id, message, repair_id) else return
  releases.send_back(edit state, id, message, automatic_attempt(repair_id, repaired, now))
}

fn automatic_attempt(repair_id: Str, take repaired: Repaired, now: Moment) -> Attempt {
  Attempt { repair_id, repaired, at: now, is_automatic: true }
}

// Clearing a backlog is one change, so it stops at whichever of these it reaches first. The first
// two keep it within a request's memory. The last is for the other writers, who wait meanwhile.
pub data Budget { messages: Size = 20_000, bytes: Size = 32 << 20, time: Duration = 3s }

// If it stopped early, `next` is the last message that it tried.
pub data Cleared { sent_back: Size = 0, next: Text? = none }

// Turns the repair on, and sends back each parked message that it would as an arrival. It starts
// from the group's oldest, or from the one that follows the message `after`.
pub fn clear_backlog(
  edit state: State,
  tx: Tx,
  group_id: Str,
  repair_id: Str,
  after: Text?,
  budget: Budget = Budget {},
) -> Cleared {
  turn_on(edit state, tx, group_id, repair_id)
  send_back_fixed(edit state, group_id, repair_id, after, budget, tx.now)
}

fn send_back_fixed(
  edit state: State,
  group_id: Str,
  repair_id: Str,
  after: Text?,
  budget: Budget,
  now: Moment,
) -> Cleared {
  claim only_sends_fixes(old state, state, repair_id, now)

  deadline = Clock.monotonic() + budget.time
  parked = state.messages.all_with_key(it => it.group, group_id).after(after else "")
  ids = parked.limit(budget.messages + 1).keys()
  var sent_back = 0, bytes = 0
  for done, id in ids {
    invariant only_sends_fixes(old state, state, repair_id, now)

    is_spent = done >= budget.messages or bytes >= budget.bytes or Clock.monotonic() >= deadline
    if done > 0 and is_spent { return Cleared { sent_back, next: ids[done - 1] } }

    message = state.message(id)
    repaired = fix(state, id, message, repair_id) else continue
    bytes += repaired.size() + message.repair_ids.sum(earlier_id => earlier_id.size)
    releases.send_back(edit state, id, message, automatic_attempt(repair_id, repaired, now))
    sent_back += 1
  }

  Cleared { sent_back }
}

// What its group's automatic repair makes of a parked message, or none if it has to stay parked.
fn fix(state: State, id: Str, message: Message, repair_id: Str) -> Repaired? {
  claim if result is some(repaired) { is_fix(state, id, message, repair_id, repaired) }

  repair = state.repair(repair_id)
  if message.status != :parked(repair.group_id) {
    panic("a repair is only turned on for its own group")
  }

  if repair.sender != message.sender { panic("a group holds one sender's messages") }
  if state.recalls.has(repair_id) { panic("a recall turns its repair off") }
  if not may_run(state, message, repair) { return none }

  required_fields = state.required_fields() else panic("the repair's preview needed them")
  body = state.current_body(id, message)
  if trials.effort(body, repair.rules, required_fields) > max_effort { return none }

  :passed(repaired) = trials.run(body, repair.rules, required_fields) else return none
  if repaired.changes.is_empty() { return none }  // It would only be rejected again.
  repaired
}

// Whether the message's history lets this repair run on it unattended.
fn may_run(state: State, message: Message, repair: Repair) -> Bool {
  claim if result { is_allowed_by_history(state, message, repair) }

  if repair.from_original and message.attempts() > 0 { return false }
  if state.has_recalled_work(message) { return false }

  // Any repair that it has had bars its rules, however long ago, and even if recalled or dropped.
  if message.repair_ids.any(id => repair_rules.overlap(state.repair(id).rules, repair.rules)) {
    return false
  }

  // But only these have left their mark on it, so the others' renames would lose track of a weight.
  built_on = state.built_on(message)
  not repair_rules.converts_again(built_on.flat_map(id => state.repair(id).rules), repair.rules)
}

// ## Terms for the claims

// The message is parked in the repair's group and its history allows that repair, whose rules make
// `repaired` of its current version. That passes with the fields that are required now.
spec fn is_fix(
  state: State,
  id: Str,
  message: Message,
  repair_id: Str,
  repaired: Repaired,
) -> Bool {
  repair = state.repairs.row(repair_id) else return false
  body = state.saved_body(id, message.current_version()) else return false
  required = state.requirements.row(state.requirements_version()) else return false
  message.status == :parked(repair.group_id)
    and message.sender == repair.sender
    and state.recalls.row(repair_id) is none
    and is_allowed_by_history(state, message, repair)
    and trials.passes_as(body, repair.rules, required.fields, repaired)
}

spec fn is_allowed_by_history(state: State, message: Message, repair: Repair) -> Bool {
  (not repair.from_original or message.repair_ids.is_empty())
    and every at, id in message.repair_ids {
      state.repairs.row(id) is some(earlier)
        and not repair_rules.overlap(earlier.rules, repair.rules)
        and (state.recalls.row(id) is none
          or not state.still_applies(message, at, message.repair_ids.size))
    }
}

// The message is released with one more attempt, which is that repair's automatic fix of it.
spec fn is_sent_fixed(before: State, after: State, repair_id: Str, time: Moment, id: Str) -> Bool {
  was = before.messages.row(id) else return false
  now = after.messages.row(id) else return false
  key = (id, was.repair_ids.size + 1)
  attempt = after.attempts.row(key) else return false
  is_fix(before, id, was, repair_id, attempt.repaired)
    and now.sender == was.sender
    and now.reference == was.reference
    and now.recalled == was.recalled
    and now.status == :released(Offer { due: time })
    and now.repair_ids == was.repair_ids + [attempt.repair_id]
    and before.attempts.row(key) is none
    and attempt.repair_id == repair_id
    and attempt.is_automatic
}

// No other message or attempt has been touched.
spec fn only_sends_fixes(before: State, after: State, repair_id: Str, time: Moment) -> Bool {
  (every id: Text {
    identical(after.messages.row(id), before.messages.row(id))
      or is_sent_fixed(before, after, repair_id, time, id)
  })
    and (every key: (Text, Int) {
      identical(after.attempts.row(key), before.attempts.row(key))
        or (is_sent_fixed(before, after, repair_id, time, key.0)
          and before.messages.row(key.0) is some(was)
          and key.1 == was.repair_ids.size + 1)
    })
}
