// What every change to the stored data has to satisfy, whichever route made it. `State.rules` lists
// these, and a change that breaks one isn't saved.
import ./faults
import ./repair_rules
import ./state { Attempt, Entry, State }
import ./trials

// ## Originals and groups

// A message is saved with its original, and is never removed or given to another sender.
pub fn keeps_originals(before: State, after: State) -> Bool {
  after.originals.all_old_rows(before.originals, _ => false)
    and after.messages.all_changes(before.messages, (id, was, now) => match (was, now) {
      (some(a), some(b)) => a.sender == b.sender and a.reference == b.reference
      (none, _) => after.originals.has(id)
      (some(_), none) => false
    })
}

// A group never changes its sender, and a message is only ever parked in a group of its own sender.
pub fn groups_by_sender(before: State, after: State) -> Bool {
  after.groups.all_changes(
    before.groups,
    (_, was, now) => was is none or was?.sender == now?.sender,
  )
    and after.messages.all_changes(before.messages, (_, _, now) => {
      message = now else return true
      :parked(group_id) = message.status else return true
      after.groups.get(group_id)?.sender == some(message.sender)
    })
}

// Only its holder can end or renew a live claim, and nobody can claim a group for someone else.
pub fn respects_claims(before: State, after: State, user_id: Str, time: Moment) -> Bool {
  after.groups.all_changes(before.groups, (_, was, now) => {
    if was?.last_claim == now?.last_claim { return true }
    if now?.last_claim is some(made) and made.agent_id != user_id { return false }
    group = was else return true
    held = before.live_claim(group, time) else return true
    held.agent_id == user_id
  })
}

// ## Attempts

// A message only leaves its group with a new attempt, and repairs and attempts are kept for good.
pub fn records_attempts(before: State, after: State) -> Bool {
  after.attempts.all_old_rows(before.attempts, _ => false)
    and after.repairs.all_old_rows(before.repairs, _ => false)
    and after.messages.all_changes(before.messages, (id, was, now) => {
      message = now else return true
      earlier = was?.repair_ids else []
      if message.repair_ids == earlier {
        return message.status is :parked(_) or was?.status is some(:released(_))
      }

      key = (id, earlier.size + 1)
      attempt = after.attempts.get(key) else return false
      not before.attempts.has(key) and message.repair_ids == earlier + [attempt.repair_id]
    })
}

pub fn stays_with_sender(before: State, after: State) -> Bool {
  after.attempts.all_changes(before.attempts, ((message_id, _), _, now) => {
    attempt = now else return true
    repair = after.repairs.get(attempt.repair_id) else return false
    after.messages.get(message_id)?.sender == some(repair.sender)
  })
}

// Each new attempt is its message's latest, and is offered to the workers at once.
pub fn offers_attempts(before: State, after: State, time: Moment) -> Bool {
  after.attempts.all_changes(before.attempts, ((message_id, number), _, now) => {
    attempt = now else return true
    message = after.messages.get(message_id) else return false
    :released(offer) = message.status else return false
    number == message.attempts()
      and message.repair_ids.last() == some(attempt.repair_id)
      and offer.due == time
      and offer.receipt is none
  })
}

// ## Previews and releases

// A preview and its entries are saved together and removed together, and are never edited.
pub fn keeps_previews_fixed(before: State, after: State) -> Bool {
  after.previews.all_changes(before.previews, (_, was, now) => was is none or now is none)
    and after.entries.all_changes(before.entries, ((preview_id, _), was, now) => {
      if now is none { return not after.previews.has(preview_id) }
      was is none and not before.previews.has(preview_id)
    })
}

// Unless it's automatic, each new attempt is what a saved preview showed for that message, and was
// released by the agent who made that preview and still holds the group that the message is in.
pub fn releases_as_previewed(before: State, after: State, user_id: Str, time: Moment) -> Bool {
  after.attempts.all_changes(before.attempts, ((message_id, number), _, now) => {
    attempt = now else return true
    if attempt.is_automatic { return true }

    preview = before.previews.get(attempt.repair_id) else return false
    entry = before.entries.get((attempt.repair_id, message_id)) else return false
    group = before.groups.get(preview.group_id) else return false
    message = before.messages.get(message_id) else return false
    entry.trial == :passed(attempt.repaired)
      and number == entry.attempts + 1
      and entry.version == message.starting_version(preview.from_original)
      and message.status == :parked(preview.group_id)
      and preview.agent_id == user_id
      and before.live_claim(group, time)?.agent_id == some(user_id)
  })
}

// Each list of required fields is kept under its own version, and a preview is only released under
// the version that it was checked against.
pub fn releases_under_current_fields(before: State, after: State) -> Bool {
  after.requirements.all_old_rows(before.requirements, _ => false)
    and after.attempts.all_changes(before.attempts, (_, _, now) => {
      attempt = now else return true
      attempt.is_automatic
        or before.previews.get(attempt.repair_id)?.requirements_version
          == some(after.requirements_version())
    })
}

// A repair has the rules that its preview tried, since those are what a message is then known to
// have been through. Each attempt that an agent releases is saved together with its repair.
pub fn records_repairs(before: State, after: State) -> Bool {
  after.repairs.all_changes(before.repairs, (id, _, now) => {
    repair = now else return true
    preview = before.previews.get(id) else return false
    repair.rules == preview.rules
      and repair.from_original == preview.from_original
      and repair.group_id == preview.group_id
      and repair.sender == preview.sender
  })
    and after.attempts.all_changes(before.attempts, (_, _, now) => {
      attempt = now else return true
      attempt.is_automatic
        or (after.repairs.has(attempt.repair_id) and not before.repairs.has(attempt.repair_id))
    })
}

// ## Leases and reports

// A released message stays released until it's accepted, which is final, or it's recalled, or its
// rejection is saved.
pub fn awaits_reports(before: State, after: State) -> Bool {
  after.rejections.all_old_rows(before.rejections, _ => false)
    and after.messages.all_changes(before.messages, (id, was, now) => {
      earlier = was else return true
      message = now else return true
      match earlier.status {
        :parked(_) => true
        :released(_) => message.recalled.has(earlier.attempts())
          or after.rejections.has((id, earlier.attempts()))
          or (message.status is not :parked(_) and message.attempts() == earlier.attempts())
        :accepted => false
      }
    })
}

// No change keeps a released message from the workers for more than five minutes.
pub fn offers_again_soon(before: State, after: State, time: Moment) -> Bool {
  after.messages.all_changes(before.messages, (_, _, now) => {
    some(:released(offer)) = now?.status else return true
    offer.due <= time + 5m
  })
}

// Once an attempt has been leased it always has a receipt, so it never looks as if it were waiting.
pub fn remembers_leases(before: State, after: State) -> Bool {
  after.messages.all_changes(before.messages, (_, was, now) => {
    (some(earlier), some(message)) = (was, now) else return true
    (:released(last), :released(offer)) = (earlier.status, message.status) else return true
    last.receipt is none or offer.receipt is not none or message.attempts() != earlier.attempts()
  })
}

// ## Automatic repairs

// A group keeps its fault. Only the holder of its claim turns a repair on for it, in their own
// name, and only one that was released on that group.
pub fn only_holder_turns_on(before: State, after: State, user_id: Str, time: Moment) -> Bool {
  after.groups.all_changes(before.groups, (id, was, now) => {
    changed = now else return true
    group = was else return changed.last_automation is none
    if changed.fault != group.fault { return false }
    if changed.last_automation == group.last_automation { return true }

    automation = changed.last_automation else return true
    automation.agent_id == user_id
      and before.live_claim(group, time)?.agent_id == some(user_id)
      and before.repairs.get(automation.repair_id)?.group_id == some(id)
  })
}

// An automatic attempt is of a message that has just been rejected, by the repair that's turned on
// for its sender and that fault. Such an arrival never passes through the group in what's saved.
// Or else it was parked in that repair's group, whose holder is making this change, and has the
// repair on in their own name.
pub fn only_automates_as_turned_on(
  before: State,
  after: State,
  user_id: Str,
  time: Moment,
) -> Bool {
  after.attempts.all_changes(before.attempts, ((message_id, number), _, now) => {
    attempt = now else return true
    if not attempt.is_automatic { return true }

    repair = before.repairs.get(attempt.repair_id) else return false
    group = before.groups.get(repair.group_id) else return false
    if before.messages.get(message_id)?.status is some(:parked(group_id)) {
      automation = after.groups.get(group_id)?.last_automation else return false
      return group_id == repair.group_id
        and automation.repair_id == attempt.repair_id
        and automation.agent_id == user_id
        and before.live_claim(group, time)?.agent_id == some(user_id)
    }

    rejection = after.rejection(message_id, number - 1) else return false
    before.live_automation(group)?.repair_id == some(attempt.repair_id)
      and after.messages.get(message_id)?.sender == some(group.sender)
      and faults.fault_of(rejection.errors) == group.fault
  })
}

// An automatic attempt uses a released repair, which has no rule in common with any repair that the
// message has had before.
pub fn never_repeats_a_rule(before: State, after: State) -> Bool {
  after.attempts.all_changes(before.attempts, ((message_id, _), _, now) => {
    attempt = now else return true
    if not attempt.is_automatic { return true }

    repair = before.repairs.get(attempt.repair_id) else return false
    message = before.messages.get(message_id) else return true
    message.repair_ids.all(earlier_id => {
      before.repairs.get(earlier_id) is some(earlier)
        and not repair_rules.overlap(earlier.rules, repair.rules)
    })
  })
}

// An automatic fresh start only runs on a message that has had no attempt.
pub fn drops_no_work_automatically(before: State, after: State) -> Bool {
  after.attempts.all_changes(before.attempts, ((message_id, _), _, now) => {
    attempt = now else return true
    if not attempt.is_automatic { return true }

    repair = before.repairs.get(attempt.repair_id) else return false
    message = before.messages.get(message_id) else return true
    not repair.from_original or message.attempts() == 0
  })
}

// ## Recalls

// A recall is kept for good. An attempt is only recalled along with its repair, and only if it has
// no receipt. Its message is then parked in that repair's group, with the rest of its history.
pub fn only_recalls_waiting(before: State, after: State) -> Bool {
  after.recalls.all_old_rows(before.recalls, _ => false)
    and after.messages.all_changes(before.messages, (_, was, now) => {
      message = now else return true
      earlier = was else return message.recalled.is_empty()
      if message.recalled == earlier.recalled { return true }

      :released(offer) = earlier.status else return false
      repair_id = earlier.repair_ids.last() else return false
      repair = before.repairs.get(repair_id) else return false
      offer.receipt is none
        and after.recalls.has(repair_id)
        and message.status == :parked(repair.group_id)
        and message.repair_ids == earlier.repair_ids
        and message.recalled == earlier.recalled + [earlier.attempts()]
    })
}

// An automatic attempt isn't by a recalled repair.
pub fn automates_nothing_recalled(before: State, after: State) -> Bool {
  after.attempts.all_changes(before.attempts, (_, _, now) => {
    attempt = now else return true
    not attempt.is_automatic or not after.recalls.has(attempt.repair_id)
  })
}

// No new attempt, by hand or automatic, starts from a version that's built on a recalled repair.
pub fn builds_on_nothing_recalled(before: State, after: State) -> Bool {
  after.attempts.all_changes(before.attempts, ((message_id, _), _, now) => {
    attempt = now else return true
    repair = after.repairs.get(attempt.repair_id) else return false
    message = before.messages.get(message_id) else return true
    repair.from_original or before.built_on(message).all(id => not after.recalls.has(id))
  })
}

// ## Rules that are only proved

// Checking these as the server runs would mean doing each repair twice, while other writes wait.

// Each new attempt, automatic or not, is what its repair's rules make of the message's current
// version, or of its original for a fresh start, and passes with the fields that are required now.
// `trials.run` says what that ensures.
pub spec fn sends_only_what_passes(before: State, after: State) -> Bool {
  every key: (Text, Int) {
    if before.attempts.row(key) is none and after.attempts.row(key) is some(attempt) {
      is_result_of_its_repair(before, after, key.0, attempt)
    }
  }
}

spec fn is_result_of_its_repair(before: State, after: State, id: Str, attempt: Attempt) -> Bool {
  repair = after.repairs.row(attempt.repair_id) else return false
  version = before.messages.row(id)?.starting_version(repair.from_original) else 0
  body = after.saved_body(id, version) else return false
  required = after.requirements.row(after.requirements_version()) else return false
  trials.passes_as(body, repair.rules, required.fields, attempt.repaired)
}

// That's so of a release because it's so of every message that a saved preview shows as passing.
pub spec fn has_true_previews(state: State) -> Bool {
  every key: (Text, Text) {
    if state.entries.row(key) is some(entry) { is_true_entry(state, key.0, key.1, entry) }
  }
}

pub spec fn is_true_entry(state: State, preview_id: Str, id: Str, entry: Entry) -> Bool {
  :passed(repaired) = entry.trial else return true
  body = state.saved_body(id, entry.version) else return false
  preview = state.previews.row(preview_id) else return false
  required = state.requirements.row(preview.requirements_version) else return false
  trials.passes_as(body, preview.rules, required.fields, repaired)
}

pub proof fn starts_with_true_previews() { claim has_true_previews(State {}) }
