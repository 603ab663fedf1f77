// Trying a repair on a group's messages. The results are saved, so that a release can send back
// those very bytes and never has to run the rules again.
import error
import server/saved_state { Tx }
import ./claims
import ./invariants
import ./repair_rules { Rules }
import ./required { RequiredFields }
import ./state { Entry, Preview, State }
import ./trials

// A preview stops at whichever of these it reaches first, so that it takes a few seconds at most,
// and its release is one quick change.
const max_messages = 500
const max_bytes = 2 << 20
const max_effort = 16 << 20

// `body` is the version of the message that the rules were tried on.
data Tried { message_id: Text, body: Text, entry: Entry }

pub type Draft { preview: Preview, required_fields: RequiredFields, tried: List<Tried> }
  claim every it in @tried { it.is_true(@preview.rules, @required_fields) }

spec fn Tried.is_true(self, rules: Rules, required_fields: RequiredFields) -> Bool {
  :passed(repaired) = @entry.trial else return true
  trials.passes_as(@body, rules, required_fields, repaired)
}

// Tries the rules on the group's oldest messages, or on those that follow the message `after`. This
// is the slow part, so it only reads.
pub fn draft(
  state: State,
  group_id: Str,
  agent_id: Str,
  rules: Rules,
  from_original: Bool,
  after: Text?,
  now: Moment,
) -> Draft {
  group = claims.held_group(state, group_id, agent_id, now)
  required_fields = state.required_fields()
    else fail error.conflict("An admin has to set the required fields.", code: "no_required_fields")

  var tried = List<Tried>(), bytes = 0, effort = 0, next: Text? = none
  for row in state.messages.all_with_key(it => it.group, group_id).after(after else "") {
    if tried.size == max_messages or bytes >= max_bytes or effort >= max_effort {
      next = tried[tried.size - 1].message_id
      break
    }

    (id, message) = (row.key(), row.value())
    version = message.starting_version(from_original)
    body = state.body_at(id, version)
    trial = if not from_original and state.has_recalled_work(message) {
      trials.refused(:recalled_version)
    } else {
      trials.run(body, rules, required_fields)
    }

    drops = if from_original { state.built_on(message) } else { [] }
    bytes += body.size + trial.size() + drops.sum(repair_id => repair_id.size)
    effort += trials.effort(body, rules, required_fields)
    entry = Entry { attempts: message.attempts(), version, trial, drops }
    tried.push(Tried { message_id: id, body, entry })
  }

  if tried.is_empty() {
    fail error.conflict("There are no parked messages to try this on.", code: "nothing_parked")
  }

  preview = Preview {
    group_id,
    sender: group.sender,
    agent_id,
    rules,
    from_original,
    requirements_version: state.requirements_version(),
    next,
  }

  Draft { preview, required_fields, tried }
}

// Saves the draft in place of the group's last preview, and returns its id.
pub fn save(edit state: State, edit tx: Tx, drafted: Draft) -> Text {
  // These two are what the proof of "a preview never changes" needs.
  claim every id: Text {
    if (old state).previews.row(id) is some(was) and state.previews.row(id) is some(now) {
      identical(was, now)
    }
  }

  claim if succeeds {
    every key: (Text, Text) {
      identical(state.entries.row(key), (old state).entries.row(key))
        or (state.entries.row(key) is none and state.previews.row(key.0) is none)
        or ((old state).entries.row(key) is none and (old state).previews.row(key.0) is none)
    }
  }

  claim if succeeds and invariants.has_true_previews(old state) {
    invariants.has_true_previews(state)
  }

  group_id = drafted.preview.group_id
  _ = claims.held_group(state, group_id, tx.user_id, tx.now)
  drafted_for = state.requirements.get(drafted.preview.requirements_version)
  if drafted_for?.fields != some(drafted.required_fields) {
    panic("each version of the required fields is kept")
  }

  replaced = state.previews.find(it => it.group, group_id)

  id = tx.new_id()
  state.previews.insert(id, drafted.preview)
  if replaced is some((old_id, _)) { discard(edit state, old_id) }
  prove state.previews.row(id) is some(saved) and identical(saved, drafted.preview)
  for it in drafted.tried {
    invariant if invariants.has_true_previews(old state) { invariants.has_true_previews(state) }

    if state.body_at(it.message_id, it.entry.version) != it.body {
      panic("a message's versions never change")
    }

    state.entries.insert((id, it.message_id), it.entry)
  }

  id
}

pub fn discard(edit state: State, id: Str) {
  state.previews.remove(id)
  _ = state.entries.remove_range(:under(id))
}
