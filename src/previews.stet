// Trying a repair on a group's messages. The results are saved, so that a release can send back
// those very bytes and never has to run the rules again.
import error
import server/saved_state { Tx }
import ./claims
import ./repair_rules { Rules }
import ./state { Entry, Preview, State }
import ./trials

// A preview stops at whichever of these it reaches first, so that it takes a few seconds at most,
// and its release is one quick change.
const max_messages = 500
const max_bytes = 2 << 20
const max_effort = 16 << 20

pub data Draft { preview: Preview, entries: List<(Text, Entry)> }

// Tries the rules on the group's oldest messages, or on those that follow the message `after`. This
// is the slow part, so it only reads.
pub fn draft(
  state: State,
  group_id: Str,
  agent_id: Str,
  rules: Rules,
  after: Text?,
  now: Moment,
) -> Draft {
  group = claims.held_group(state, group_id, agent_id, now)
  required_fields = state.required_fields()
    else fail error.conflict("An admin has to set the required fields.", code: "no_required_fields")

  var entries = List<(Text, Entry)>(), bytes = 0, effort = 0, next: Text? = none
  for row in state.messages.all_with_key(it => it.group, group_id).after(after else "") {
    if entries.size == max_messages or bytes >= max_bytes or effort >= max_effort {
      next = entries[entries.size - 1].0
      break
    }

    (id, message) = (row.key(), row.value())
    body = state.latest_body(id, message)
    trial = trials.run(body, rules, required_fields)
    bytes += body.size + trial.size()
    effort += trials.effort(body, rules, required_fields)
    entries.push((id, Entry { attempts: message.attempts(), trial }))
  }

  if entries.is_empty() {
    fail error.conflict("There are no parked messages to try this on.", code: "nothing_parked")
  }

  preview = Preview {
    group_id,
    sender: group.sender,
    agent_id,
    rules,
    requirements_version: state.requirements_version(),
    next,
  }

  Draft { preview, entries }
}

// Saves the draft in place of the group's last preview, and returns its id.
pub fn save(edit state: State, edit tx: Tx, drafted: Draft) -> Text {
  // These two are what the proof of "a preview never changes" needs.
  claim every id: Text {
    if (old state).previews.row(id) is some(was) and state.previews.row(id) is some(now) {
      identical(was, now)
    }
  }

  claim if succeeds {
    every key: (Text, Text) {
      identical(state.entries.row(key), (old state).entries.row(key))
        or (state.entries.row(key) is none and state.previews.row(key.0) is none)
        or ((old state).entries.row(key) is none and (old state).previews.row(key.0) is none)
    }
  }

  group_id = drafted.preview.group_id
  _ = claims.held_group(state, group_id, tx.user_id, tx.now)
  replaced = state.previews.find(it => it.group, group_id)

  id = tx.new_id()
  state.previews.insert(id, drafted.preview)
  if replaced is some((old_id, _)) { discard(edit state, old_id) }
  for (message_id, entry) in drafted.entries { state.entries.insert((id, message_id), entry) }
  id
}

pub fn discard(edit state: State, id: Str) {
  state.previews.remove(id)
  _ = state.entries.remove_range(:under(id))
}
