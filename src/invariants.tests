// The routes never break these rules, so only these tests would notice if one were weakened.
import server/saved_state
import ./faults { WorkerError }
import ./state { Message, Original, Rejection }

const now = Moment.epoch()

fn original(body: Str) -> Original {
  errors: List<WorkerError> = [WorkerError { code: "bad", field: none, detail: none }]
  Original { body, rejection: Rejection { errors, at: now } }
}

fn parked(sender: Str) -> Message { Message { sender, reference: "1", status: :parked("g") } }

fn sample_state() -> State {
  var state = State {}
  state.messages.insert("m", parked("acme"))
  state.originals.insert("m", original("old"))
  state
}

// Returns whether the rules let Ann make this edit to the sample state.
fn is_allowed(make_edit: fn(edit State)) -> Bool {
  before = sample_state()
  var after = copy before, tx = saved_state.fake_tx("ann", now)
  make_edit(edit after)
  saved_state.run_rules(before, after, edit tx)
  tx.broken_rule is none
}

test "an original is never changed or lost" {
  expect is_allowed(state => {
    state.messages.insert("n", parked("globex"))
    state.originals.insert("n", original("new"))
  })

  expect not is_allowed(state => state.messages.insert("n", parked("globex")))
  expect not is_allowed(state => state.originals.put("m", original("new")))
  expect not is_allowed(state => state.originals.remove("m"))
  expect not is_allowed(state => state.messages.remove("m"))
  expect not is_allowed(state => state.messages.put("m", parked("globex")))
}
