// The routes by which workers park messages, and agents read them.
import error
import format
import json { Json }
import server/http { Request, Response }
import server/verbs { Verbs }
import ./access { Agent, Worker }
import ./diff { ChangeView }
import ./faults { WorkerError, WorkerErrors }
import ./paging { Page, Paging }
import ./parking { NewMessage }
import ./state { database, Message, Outcome }

pub fn add_routes(edit router: http.Router<Text>) {
  router.write("POST /messages", add)
  router.read("GET /messages/:id", show)
  router.read("GET /messages/:id/attempts", list_attempts)
}

pub data Summary is Json { id: Text, sender: Text, reference: Text, status: Text, group: Text? }

pub fn summary(id: Str, message: Message) -> Summary {
  (status, group) = match message.status {
    :parked(group_id) => ("parked", some(group_id))
    :released(_) => ("released", none)
    :accepted => ("accepted", none)
  }

  Summary { id, sender: message.sender, reference: message.reference, status, group }
}

fn add(worker: Worker, request: Request, new: NewMessage) -> Response {
  database.write(request, worker.caller, (state, tx) => {
    parked = parking.park(edit state, edit tx, new)
    status: u16 = if parked.is_repeat { 200 } else { 201 }
    http.json_of(status, summary(parked.id, state.message(parked.id)))
  })
}

// `body` is its current version, and `errors` is why that one was rejected, if it was.
data MessageView is Json {
  summary: format.Flat<Summary>,
  parked_at: Moment,
  original: Text,
  original_errors: List<WorkerError>,
  attempts: Int,
  body: Text,
  errors: WorkerErrors?,
}

fn show(_: Agent, request: Request, id: Str) -> MessageView {
  database.read(request, state => {
    message = error.found(state.messages.get(id))
    original = state.original(id)
    MessageView {
      summary: format.Flat(summary(id, message)),
      parked_at: original.rejection.at,
      original: original.body,
      original_errors: original.rejection.errors,
      attempts: message.attempts(),
      body: state.current_body(id, message),
      errors: state.rejection(id, message.current_version())?.errors,
    }
  })
}

data AttemptView is Json {
  number: Int,
  repair: Text,
  is_automatic: Bool,
  from_original: Bool,
  outcome: Outcome,
  released_at: Moment,
  body: Text,
  changes: List<ChangeView>,
  errors: WorkerErrors?,
}

fn list_attempts(_: Agent, request: Request, id: Str, paging: Paging) -> Page<AttemptView> {
  database.read(request, state => {
    message = error.found(state.messages.get(id))
    attempts = state.attempts.all().under(id)
    Page.of(attempts.page(paging.from, paging.limit, ((_, number), attempt) => AttemptView {
      number,
      repair: attempt.repair_id,
      is_automatic: attempt.is_automatic,
      from_original: state.repair(attempt.repair_id).from_original,
      outcome: message.outcome(number),
      released_at: attempt.at,
      body: attempt.repaired.body,
      changes: attempt.repaired.changes.map(change => change.view()),
      errors: state.rejections.get((id, number))?.errors,
    }))
  })
}
