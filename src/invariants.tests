// The routes never break these rules, so only these tests would notice if one were weakened.
import server/saved_state
import ./faults { Cause, WorkerError }
import ./previews
import ./releases
import ./repair_rules { Rules }
import ./required { RequiredField }
import ./sample_rules { decoded, in_each, rename }
import ./state {
  Attempt, Automation, Offer, Requirements, Status, Repair, Claim, Entry, Group, Key, Message,
  Original, Preview, Recall, Rejection,
}
import ./trials { Repaired }

const now = Moment.epoch()
const offered: Status = :released(Offer { due: now })

fn original(body: Str) -> Original {
  errors: List<WorkerError> = [WorkerError { code: "bad", field: none, detail: none }]
  Original { body, rejection: Rejection { errors, at: now } }
}

// Each sender has one group, whose id is its name.
fn parked(sender: Str) -> Message { Message { sender, reference: "1", status: :parked(sender) } }

fn held_by(agent_id: Str) -> Claim { Claim { agent_id, until: now + 1h } }

fn renaming(field: Str) -> Rules { decoded([rename(field, "/b")]) }

fn preview() -> Preview {
  Preview {
    group_id: "acme",
    sender: "acme",
    agent_id: "ann",
    rules: renaming("/a"),
    requirements_version: 0,
    next: none,
  }
}

fn passed(body: Str) -> Entry {
  Entry { attempts: 0, version: 0, trial: :passed(Repaired { body, changes: [] }) }
}

fn sample_state() -> State {
  var state = State {}
  for name in ["ann", "bo"] {
    state.keys.insert(name, Key { name, role: :agent, hash: name })
  }

  fault: List<Cause> = [Cause { code: "bad", field: none }]
  state.groups.insert("acme", Group { sender: "acme", fault, last_claim: held_by("ann") })
  state.groups.insert("globex", Group { sender: "globex", fault: [] })
  state.messages.insert("m", parked("acme"))
  state.originals.insert("m", original("old"))
  state.previews.insert("p", preview())
  state.entries.insert(("p", "m"), passed("fixed"))
  state
}

// Returns whether the rules let this edit be made to the sample state.
fn is_allowed(make_edit: fn(edit State), user_id: Str = "ann") -> Bool {
  is_allowed_from(sample_state(), make_edit, user_id)
}

fn is_allowed_from(before: State, make_edit: fn(edit State), user_id: Str = "ann") -> Bool {
  broken_rule(before, make_edit, user_id) is none
}

// Returns the name of the first rule that refuses this edit.
fn broken_rule(before: State, make_edit: fn(edit State), user_id: Str = "ann") -> Text? {
  var after = copy before, tx = saved_state.fake_tx(user_id, now)
  make_edit(edit after)
  saved_state.run_rules(before, after, edit tx)
  (tx.broken_rule?.text()).map(line => copy Str(line))
}

test "an original is never changed or lost" {
  expect is_allowed(state => {
    state.messages.insert("n", parked("globex"))
    state.originals.insert("n", original("new"))
  })

  expect not is_allowed(state => state.messages.insert("n", parked("globex")))
  expect not is_allowed(state => state.originals.put("m", original("new")))
  expect not is_allowed(state => state.originals.remove("m"))
  expect not is_allowed(state => state.messages.remove("m"))
  expect not is_allowed(state => state.messages.put("m", parked("globex")))
}

test "a group holds one sender's messages" {
  expect not is_allowed(state => {
    _ = state.groups.update("globex", group => { group.sender = "acme" })
  })

  expect not is_allowed(state => state.groups.remove("globex"))
  expect not is_allowed(state => state.messages.put("m", Message {
    ..parked("acme"),
    status: :parked("globex"),
  }))
}

fn set_claim(edit state: State, group_id: Str, held: Claim?) {
  _ = state.groups.update(group_id, group => { group.last_claim = held })
}

test "nobody takes a group that another agent holds" {
  expect is_allowed(state => set_claim(edit state, "acme", none))
  expect is_allowed(state => set_claim(edit state, "globex", held_by("bo")), "bo")
  expect not is_allowed(state => set_claim(edit state, "acme", none), "bo")
  expect not is_allowed(state => set_claim(edit state, "acme", held_by("bo")), "bo")
  expect not is_allowed(state => set_claim(edit state, "globex", held_by("bo")))
}

test "a preview never changes" {
  expect is_allowed(state => previews.discard(edit state, "p"))
  expect not is_allowed(state => state.previews.put("p", Preview { ..preview(), sender: "globex" }))
  expect not is_allowed(state => state.entries.put(("p", "m"), passed("other")))
  expect not is_allowed(state => state.entries.insert(("p", "n"), passed("new")))
  expect not is_allowed(state => state.entries.remove(("p", "m")))
}

// Does what a release of the sample preview does, but with this body and this sender's repair.
fn release(edit state: State, body: Str = "fixed", sender: Str = "acme") {
  repair = Repair { group_id: "acme", sender, agent_id: "ann", rules: renaming("/a"), at: now }
  state.repairs.insert("p", repair)
  repaired = Repaired { body, changes: [] }
  state.attempts.insert(("m", 1), Attempt {
    repair_id: "p",
    repaired,
    at: now,
    is_automatic: false,
  })

  state.messages.put("m", Message { ..parked("acme"), status: offered, repair_ids: ["p"] })
  previews.discard(edit state, "p")
}

test "a release is what the claim's holder previewed, for that sender" {
  expect is_allowed(state => release(edit state))
  expect not is_allowed(state => release(edit state), "bo")
  expect not is_allowed(state => release(edit state, body: "other"))
  expect broken_rule(sample_state(), state => release(edit state, sender: "globex"))
    == "a repair only touches its sender's messages"
}

test "a claim on one group doesn't release a message that's in another" {
  var before = sample_state()
  before.groups.insert("other", Group { sender: "acme", fault: [], last_claim: held_by("bo") })
  set_status(edit before, :parked("other"))
  expect broken_rule(before, state => release(edit state)) == "a release is what its preview showed"
}

fn requiring(field: Str) -> Requirements {
  Requirements { fields: [RequiredField { each: none, field, kind: none, one_of: none }] }
}

test "a preview isn't released under other required fields than it was checked against" {
  var before = sample_state()
  before.requirements.insert(1, requiring("/a"))
  expect broken_rule(before, state => release(edit state))
    == "a release was checked against the current required fields"
  expect is_allowed_from(before, state => state.requirements.insert(2, requiring("/b")))
  expect not is_allowed_from(before, state => state.requirements.put(1, requiring("/b")))
  expect not is_allowed_from(before, state => state.requirements.remove(1))
}

test "a repair is saved with the rules that its preview tried" {
  broken = broken_rule(sample_state(), state => {
    release(edit state)
    _ = state.repairs.update("p", repair => {
      if each(true, false) { repair.rules = renaming("/c") } else { repair.from_original = true }
    })
  })

  expect broken == "a repair has its preview's rules"
}

test "a new attempt is its message's latest, and goes straight to the workers" {
  status: Status = each(:accepted, :parked("acme"), :released(Offer { due: now + 1h }))
  broken = broken_rule(sample_state(), state => {
    release(edit state)
    set_status(edit state, status)
  })

  expect broken == "each new attempt is offered to the workers"
}

test "a message only leaves its group with a new attempt" {
  unrecorded = Message {
    ..parked("acme"),
    status: offered,
    repair_ids: List.filled(each(0, 1), "p"),
  }

  expect not is_allowed(state => state.messages.put("m", unrecorded))
}

fn set_status(edit state: State, status: Status) {
  _ = state.messages.update("m", message => { message.status = status })
}

test "a released message waits for a report, and an acceptance is final" {
  var before = sample_state()
  release(edit before)
  expect is_allowed_from(before, state => set_status(edit state, :accepted))
  expect not is_allowed_from(before, state => set_status(edit state, :parked("acme")))
  expect not is_allowed_from(before, state => state.attempts.remove(("m", 1)))
  expect is_allowed_from(before, state => {
    set_status(edit state, :parked("acme"))
    state.rejections.insert(("m", 1), original("old").rejection)
  })

  set_status(edit before, :accepted)
  expect not is_allowed_from(
    before,
    state => set_status(edit state, each(offered, :parked("acme"))),
  )
}

test "a released message isn't put off for more than five minutes" {
  var before = sample_state()
  release(edit before)
  expect is_allowed_from(before, state => set_status(edit state, :released(Offer {
    due: now + 5m,
  })))

  expect not is_allowed_from(before, state => set_status(edit state, :released(Offer {
    due: now + 301s,
  })))
}

fn set_automation(edit state: State, group_id: Str, automation: Automation?) {
  _ = state.groups.update(group_id, group => { group.last_automation = automation })
}

// The sample repair has been released, and Bo has turned on a second one, "q", with these rules.
fn automated_state(rules: Rules = renaming("/c")) -> State {
  var state = sample_state()
  release(edit state)
  state.repairs.insert("q", Repair { ..state.repair("p"), rules })
  set_automation(edit state, "acme", Automation { repair_id: "q", agent_id: "bo" })
  state
}

// Does what a rejection with this code does, if the repair "q" then fixes the message.
fn fail_again(edit state: State, code: Str = "bad") {
  errors: List<WorkerError> = [WorkerError { code, field: none, detail: none }]
  state.rejections.insert(("m", 1), Rejection { errors, at: now })
  repair_automatically(edit state)
}

fn repair_automatically(edit state: State) {
  repaired = Repaired { body: "again", changes: [] }
  attempt = Attempt { repair_id: "q", repaired, at: now, is_automatic: true }
  releases.send_back(edit state, "m", state.message("m"), attempt)
}

// Returns whether the rules let a message that failed after the sample repair be repaired
// automatically with these rules.
fn may_repeat_with(rules: Rules) -> Bool {
  is_allowed_from(automated_state(rules), state => fail_again(edit state))
}

test "no rule is repeated automatically, and a message's history can't be forgotten" {
  expect may_repeat_with(renaming("/c"))
  expect not may_repeat_with(renaming("/a"))
  expect not may_repeat_with(renaming("/c") + renaming("/a"))
  expect not may_repeat_with(decoded([rename("/a", "/elsewhere")]))
  expect may_repeat_with(decoded([in_each("/parcels", rename("/a", "/b"))]))

  var before = sample_state()
  release(edit before)
  expect not is_allowed_from(before, state => {
    _ = state.messages.update("m", message => { message.repair_ids = ["q"] })
  })
}

const not_turned_on =
  "only an arrival or a holder's backlog is repaired automatically, by its group's repair"

test "an automatic repair has to be on, for the fault that the message has just arrived with" {
  var before = automated_state()
  expect broken_rule(before, state => fail_again(edit state, "other")) == not_turned_on

  match each(0..4) {
    0 => set_automation(edit before, "acme", none)
    1 => set_automation(edit before, "acme", Automation { repair_id: "p", agent_id: "bo" })
    2 => _ = before.keys.update("bo", key => { key.is_revoked = true })
    else => set_status(edit before, :parked("acme"))
  }

  expect broken_rule(before, state => fail_again(edit state)) == not_turned_on
}

// The sample message is parked again in this group. Ann holds it, and has "q" on for it.
fn backlog_state(group_id: Str = "acme") -> State {
  var state = automated_state()
  state.groups.put(group_id, state.group("acme"))
  set_automation(edit state, group_id, Automation { repair_id: "q", agent_id: "ann" })
  set_status(edit state, :parked(group_id))
  state
}

test "only its group's holder repairs a parked message automatically, with the repair on" {
  expect is_allowed_from(backlog_state(), repair_automatically)
  expect broken_rule(backlog_state(), repair_automatically, "bo") == not_turned_on
  expect broken_rule(backlog_state("other"), repair_automatically) == not_turned_on

  var before = backlog_state()
  match each(0..3) {
    0 => set_automation(edit before, "acme", none)
    1 => set_automation(edit before, "acme", Automation { repair_id: "p", agent_id: "ann" })
    else => set_claim(edit before, "acme", each(none, some(held_by("bo"))))
  }

  expect broken_rule(before, repair_automatically) == not_turned_on
}

test "only a group's holder turns on a repair, and only one of that group's" {
  var before = automated_state()
  set_claim(edit before, "globex", held_by("ann"))
  anns = Automation { repair_id: "p", agent_id: "ann" }
  bos = Automation { repair_id: "p", agent_id: "bo" }
  expect is_allowed_from(before, state => set_automation(edit state, "acme", anns))
  expect is_allowed_from(before, state => set_automation(edit state, "acme", none), "bo")
  expect not is_allowed_from(before, state => set_automation(edit state, "acme", bos))
  expect not is_allowed_from(before, state => set_automation(edit state, "acme", bos), "bo")
  expect not is_allowed_from(before, state => set_automation(edit state, "globex", anns))
  expect not is_allowed_from(before, state => {
    _ = state.groups.update("acme", group => { group.fault = [] })
  })
}

test "a release starts from the version that its preview was to start from" {
  var before = sample_state()
  before.entries.put(("p", "m"), Entry { ..passed("fixed"), version: 1 })
  expect broken_rule(before, state => release(edit state)) == "a release is what its preview showed"
}

fn mark_recalled(edit state: State, repair_id: Str) {
  state.recalls.insert(repair_id, Recall { agent_id: "bo", at: now })
}

// Does what a recall of the sample repair does to its message, but parks it in this group.
fn take_back(edit state: State, group_id: Str = "acme") {
  state.messages.put("m", Message {
    ..state.message("m"),
    status: :parked(group_id),
    recalled: [1],
  })
}

fn recall(edit state: State, group_id: Str = "acme") {
  mark_recalled(edit state, "p")
  take_back(edit state, group_id)
}

const leased: Status = :released(Offer { due: now, receipt: "r" })
const bad_recall = "only a waiting attempt is recalled, with its repair"

test "only a waiting attempt is recalled, with its repair and into that repair's group" {
  var before = sample_state()
  before.groups.insert("other", Group { sender: "acme", fault: [] })
  release(edit before)
  expect is_allowed_from(before, state => recall(edit state), "bo")
  expect broken_rule(before, state => take_back(edit state)) == bad_recall
  expect broken_rule(before, state => recall(edit state, "other")) == bad_recall

  set_status(edit before, each(leased, :parked("acme")))
  expect broken_rule(before, state => recall(edit state)) == bad_recall
}

test "a recall can't be undone" {
  var before = sample_state()
  release(edit before)
  recall(edit before)
  expect broken_rule(before, state => state.recalls.remove("p")) == bad_recall
  expect broken_rule(before, state => {
    _ = state.messages.update("m", message => { message.recalled = [] })
  }) == bad_recall
}

test "a lease is never forgotten" {
  var before = sample_state()
  release(edit before)
  expect is_allowed_from(before, state => set_status(edit state, leased))
  set_status(edit before, leased)
  expect broken_rule(before, state => set_status(edit state, offered))
    == "a lease is never forgotten"
}

test "an automatic repair isn't a recalled one" {
  var before = automated_state()
  mark_recalled(edit before, "q")
  expect broken_rule(before, state => fail_again(edit state))
    == "no automatic repair is a recalled one"
}

test "an automatic fresh start drops no work" {
  var before = automated_state()
  _ = before.repairs.update("q", repair => { repair.from_original = true })
  expect broken_rule(before, state => fail_again(edit state))
    == "an automatic fresh start drops no work"
}

const builds_on_recalled = "no attempt builds on a recalled repair"

test "no automatic attempt builds on a recalled repair" {
  var before = automated_state()
  mark_recalled(edit before, "p")
  expect broken_rule(before, state => fail_again(edit state)) == builds_on_recalled
}

test "no attempt that an agent releases builds on a recalled repair, though it may start afresh" {
  (is_recalled, from_original) = (each(false, true), each(false, true))
  var before = sample_state()
  release(edit before)
  set_status(edit before, :parked("acme"))
  before.previews.insert("q", Preview { ..preview(), from_original })
  version = if from_original { 0 } else { 1 }
  before.entries.insert(("q", "m"), Entry { ..passed("again"), attempts: 1, version })
  if is_recalled { mark_recalled(edit before, "p") }

  broken = broken_rule(before, state => {
    state.repairs.insert("q", Repair { ..state.repair("p"), from_original })
    repaired = Repaired { body: "again", changes: [] }
    attempt = Attempt { repair_id: "q", repaired, at: now, is_automatic: false }
    releases.send_back(edit state, "m", state.message("m"), attempt)
  })

  if is_recalled and not from_original {
    expect broken == builds_on_recalled
  } else {
    expect broken is none
  }
}
