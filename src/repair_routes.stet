// The routes by which an agent previews a repair, releases it, sees how it fared and recalls it.
import error
import format
import json { Json }
import server/http { Created, Reply, Request, Response }
import server/verbs { Verbs }
import ./access { Agent }
import ./diff { ChangeView }
import ./fields { Problem }
import ./message_routes { Summary }
import ./paging { Page, Paging }
import ./previews
import ./recalls
import ./releases
import ./repair_rules { Rule, Rules }
import ./state { database, Entry, Name, Outcome, State }
import ./trials { Trial }

pub fn add_routes(edit router: http.Router<Text>) {
  router.write("POST /groups/:id/previews", add_preview)
  router.read("GET /previews/:id", show_preview)
  router.write("POST /previews/:id/release", release_preview)
  router.read("GET /repairs/:id", show_repair)
  router.read("GET /repairs/:id/messages", list_messages)
  router.write("POST /repairs/:id/recall", recall_repair)
}

data ResultView is Json {
  message: Text,
  reference: Text,
  passed: Bool,
  body: Text? = none,
  changes: List<ChangeView>,
  drops: List<Text>,
  problems: List<Problem> = [],
  failed_rule: Int? = none,
}

fn result_view(message: Str, reference: Str, entry: Entry) -> ResultView {
  claim result.message == message and shows(result, entry.trial)

  changes = entry.trial.changes().map(change => change.view())
  match entry.trial {
    :passed(repaired) => ResultView {
      message,
      reference,
      passed: true,
      body: repaired.body,
      changes,
      drops: entry.drops,
    }
    :failed(failed) => ResultView {
      message,
      reference,
      passed: false,
      changes,
      drops: entry.drops,
      problems: failed.problems,
      failed_rule: failed.rule,
    }
  }
}

spec fn shows(shown: ResultView, trial: Trial) -> Bool {
  :passed(repaired) = trial else return not shown.passed
  shown.passed
    and shown.body == some(repaired.body)
    and shown.changes.size == repaired.changes.size
    and every i in 0..shown.changes.size { shown.changes[i].is_view_of(repaired.changes[i]) }
}

data PreviewView is Json {
  id: Text,
  group: Text,
  sender: Text,
  rules: List<Rule>,
  from_original: Bool,
  passed: Int,
  failed: Int,
  results: List<ResultView>,
  next: Text?,
}

// This reads the saved rows and not the draft, so what's shown is what a release will find.
fn preview_view(state: State, id: Str) -> PreviewView {
  // A release sends back the saved entries that passed, and these say that the agent sees just
  // those.
  claim if succeeds {
    every shown in result.results {
      state.entries.row((id, shown.message)) is some(entry) and shows(shown, entry.trial)
    }
  }

  claim if succeeds {
    every message_id: Text {
      if state.entries.row((id, message_id)) is not none {
        any shown in result.results { shown.message == message_id }
      }
    }
  }

  preview = error.found(state.previews.get(id))
  results = state.entries.keys_in(:under(id)).map(key => {
    entry = state.entries.get(key) else panic("its key was just listed")
    result_view(key.1, state.message(key.1).reference, entry)
  })

  passed = results.count(shown => shown.passed)
  PreviewView {
    id,
    group: preview.group_id,
    sender: preview.sender,
    rules: preview.rules,
    from_original: preview.from_original,
    passed,
    failed: results.size - passed,
    results,
    next: preview.next,
  }
}

data NewPreview is Json { rules: Rules, from_original: Bool = false, after: Name? }

fn add_preview(agent: Agent, request: Request, id: Str, new: NewPreview) -> Response {
  (agent_id, now) = (agent.caller.id, Clock.now())
  draft = database.read(request, state => {
    previews.draft(state, id, agent_id, new.rules, new.from_original, new.after, now)
  })

  database.write(request, agent.caller, (state, tx) => {
    preview_id = previews.save(edit state, edit tx, draft)
    Created(preview_view(state, preview_id)).respond()
  })
}

fn show_preview(_: Agent, request: Request, id: Str) -> PreviewView {
  database.read(request, state => preview_view(state, id))
}

data ReleaseView is Json { repair: Text, released: List<Text> }

fn release_preview(agent: Agent, request: Request, id: Str) -> Response {
  database.write(request, agent.caller, (state, tx) => {
    http.json_of(200, ReleaseView { repair: id, released: releases.release(edit state, tx, id) })
  })
}

data OutcomeCounts is Json { waiting: Int, taken: Int, accepted: Int, rejected: Int, recalled: Int }

fn count(state: State, repair_id: Str, outcome: Outcome) -> Int {
  state.messages.count_by(it => it.outcome, (repair_id, outcome.name))
}

data RepairView is Json {
  id: Text,
  group: Text,
  sender: Text,
  agent: Text,
  rules: List<Rule>,
  from_original: Bool,
  released_at: Moment,
  outcomes: OutcomeCounts,
  recalled_by: Text?,
  recalled_at: Moment?,
}

fn repair_view(state: State, id: Str) -> RepairView {
  repair = error.found(state.repairs.get(id))
  recall = state.recalls.get(id)
  RepairView {
    id,
    group: repair.group_id,
    sender: repair.sender,
    agent: state.name_of(repair.agent_id),
    rules: repair.rules,
    from_original: repair.from_original,
    released_at: repair.at,
    outcomes: OutcomeCounts {
      waiting: count(state, id, :waiting),
      taken: count(state, id, :taken),
      accepted: count(state, id, :accepted),
      rejected: count(state, id, :rejected),
      recalled: count(state, id, :recalled),
    },
    recalled_by: recall.map(it => state.name_of(it.agent_id)),
    recalled_at: recall?.at,
  }
}

fn show_repair(_: Agent, request: Request, id: Str) -> RepairView {
  database.read(request, state => repair_view(state, id))
}

fn recall_repair(agent: Agent, request: Request, id: Str) -> Response {
  database.write(request, agent.caller, (state, tx) => {
    tx.allow_when_full()  // or else the wrong orders would go on shipping
    recalls.recall(edit state, tx, id)
    http.json_of(200, repair_view(state, id))
  })
}

// `summary` is the message as it is now, and `outcome` is that of this repair's attempt.
data SentView is Json { summary: format.Flat<Summary>, outcome: Outcome }

data Filter is http.Query { outcome: Outcome? }

fn list_messages(
  _: Agent,
  request: Request,
  id: Str,
  filter: Filter,
  paging: Paging,
) -> Page<SentView> {
  database.read(request, state => {
    if not state.repairs.has(id) { fail error.not_found() }
    sent = match filter.outcome {
      none => state.messages.all_with_key(it => it.repair, id)
      some(outcome) => state.messages.all_with_key(it => it.outcome, (id, outcome.name))
    }

    Page.of(sent.page(paging.from, paging.limit, (message_id, message) => SentView {
      summary: format.Flat(message_routes.summary(message_id, message)),
      outcome: message.outcome_of(id) else panic("the index only has this repair's messages"),
    }))
  })
}
