// Finding what a repair changed. This compares the two messages and knows nothing of the rules, so
// a rule can't make a change that goes unreported.
import json { Json, RawJson, Tree }
import ./fields

// Each value is kept as its JSON. `before` is none for a field that was added, and `after` for one
// that was removed.
pub data Change { field: Text, before: Text?, after: Text? }

pub data ChangeView is Json { field: Text, before: RawJson?, after: RawJson? }

pub fn Change.view(self) -> ChangeView {
  ChangeView { field: @field, before: @before.map(raw), after: @after.map(raw) }
}

fn raw(value: Text) -> RawJson { RawJson.read_json(value) else panic("a change holds JSON") }

// The order of an object's members doesn't count.
pub fn changes(before: Tree, after: Tree) -> List<Change> {
  var found = List<Change>()
  compare("", before, after, edit found)
  found
}

fn compare(field: Str, before: Tree, after: Tree, edit found: List<Change>) {
  if before is :object(was) and after is :object(now) {
    for index, name in was.names {
      value = was.values[index]
      match after.get(name) {
        some(kept) => if kept != value {
          compare(fields.child(field, name), value, kept, edit found)
        }
        none => found.push(change(fields.child(field, name), value, none))
      }
    }

    for index, name in now.names {
      if before.get(name) is none {
        found.push(change(fields.child(field, name), none, now.values[index]))
      }
    }
  } else if before is :list(was) and after is :list(now) and was.size == now.size {
    for index, item in was { compare("{field}/{index}", item, now[index], edit found) }
  } else if before != after {
    found.push(change(field, before, after))
  }
}

fn change(field: Str, before: Tree?, after: Tree?) -> Change {
  Change { field, before: before?.json(), after: after?.json() }
}
