// Trying a repair on one message. Previews and automatic repairs both come through here.
import json { Tree }
import ./diff { Change }
import ./fields { Problem, Reason }
import ./repair_rules { max_depth, max_repaired_bytes, Rule }
import ./required { RequiredField }

pub data Repaired { body: Text, changes: List<Change> }

// If a rule couldn't be carried out, `rule` is its position from 0, and `changes` has what the
// rules before it did.
pub data Failed { problems: List<Problem>, rule: Int?, changes: List<Change> }

pub type Trial = passed(Repaired) | failed(Failed)

// Applies the rules in order, and then checks the units and the required fields.
pub fn run(body: Str, rules: [Rule], required_fields: [RequiredField]) -> Trial {
  // What passes has every required field, and differs from `body` by nothing that isn't listed.
  claim if result is :passed(repaired) {
    read_message(body) is some(sent) and any message: Tree {
      repaired.body == message.json()
        and required.has_all(message, required_fields)
        and diff.shows_all(repaired.changes, "", sent, message)
    }
  }

  // Each change repeats the names on the way to it, so its pointer is what could make a result too
  // large to save, show or read back.
  claim result.changes().sum(change => change.field.size) <= 4 << 20

  before = read_message(body) else return refused(:unreadable)
  var after = copy before, ledger = repair_rules.ledger_for(rules)
  for position, rule in rules {
    var next = copy after
    rule.apply(edit next, edit ledger) catch problem {
      changes = diff.changes(before, after) else return refused(:too_large)
      return :failed(Failed { problems: [problem], rule: position, changes })
    }

    after = next
  }

  changes = diff.changes(before, after) else return refused(:too_large)
  problems = ledger.problems(after) + required.problems(after, required_fields)
  if not problems.is_empty() { return :failed(Failed { problems, rule: none, changes }) }
  :passed(Repaired { body: after.json(), changes })
}

// Roughly how much work `run` could be, as the bytes that it may go through. A million take up to a
// tenth of a second or so.
pub fn effort(body: Str, rules: [Rule], required_fields: [RequiredField]) -> Int {
  // A message may grow many times over, since any of its objects could be the item of a list.
  bytes_per_field = 8
  growth = body.count("\{") * rules.sum(rule => rule.fields_per_item()) * bytes_per_field
  size = min(body.size + growth, max_repaired_bytes)
  size * (rules.size + required_fields.count(wanted => wanted.each is not none))
}

// Returns none unless it's a JSON object that can be written back with nothing lost. A repeated
// name or half a surrogate pair can't, and would be a change that no preview shows.
fn read_message(body: Str) -> Tree? {
  claim if result is some(tree) {
    tree.json_text() == compact(json.text_to_parse(body, json.Options {}))
  }

  if json.has_lone_surrogate(body) { return none }
  tree = json.parse_with(body, json.Options { max_depth }).tree() catch _ { return none }
  if tree is :object(_) { tree } else { none }
}

// A failure of the whole message, which has no changes to show.
pub fn refused(reason: Reason) -> Trial {
  :failed(Failed { problems: [Problem { field: "", reason }], rule: none, changes: [] })
}

pub fn Trial.changes(self) -> [Change] {
  match self {
    :passed(repaired) => repaired.changes
    :failed(failed) => failed.changes
  }
}

// Roughly how many bytes it takes to store or send.
pub fn Trial.size(self) -> Int {
  match self {
    :passed(repaired) => repaired.size()
    :failed(failed) =>
      failed.problems.sum(problem => overhead + problem.field.size) + size_of(failed.changes)
  }
}

pub fn Repaired.size(self) -> Int { @body.size + size_of(@changes) }

// The bytes that a change or a problem takes besides its texts.
const overhead = 50

fn size_of(changes: [Change]) -> Int {
  changes.sum(change => {
    overhead + change.field.size + (change.before?.size else 0) + (change.after?.size else 0)
  })
}

// ## Terms for the claims

pub spec fn passes_as(
  body: Str,
  rules: [Rule],
  required_fields: [RequiredField],
  repaired: Repaired,
) -> Bool {
  run(body, rules, required_fields) returns _
    and run(body, rules, required_fields) == :passed(repaired)
}

// The same JSON without its spacing, and with its strings escaped in one way.
spec fn compact(text: [u8]) -> [u8] { json.compact_text_at(text, json.top_value_offset(text)) }
