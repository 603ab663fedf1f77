// Finding what a repair changed. This compares the two messages and knows nothing of the rules, so
// a rule can't make a change that goes unreported.
import json { Json, RawJson, Tree }
import ./fields

// Each value is kept as its JSON. `before` is none for a field that was added, and `after` for one
// that was removed.
pub data Change { field: Text, before: Text?, after: Text? }

pub data ChangeView is Json { field: Text, before: RawJson?, after: RawJson? }

pub fn Change.view(self) -> ChangeView {
  ChangeView { field: @field, before: @before.map(raw), after: @after.map(raw) }
}

fn raw(value: Text) -> RawJson { RawJson.read_json(value) else panic("a change holds JSON") }

// The values in a list of changes are no larger than the two messages. But each pointer repeats the
// names on the way to its value, so one long name could make them thousands of times larger.
const max_pointer_bytes = 4 << 20

data TooLarge {}

type Listing { changes: List<Change> = [], pointer_bytes: Size = 0 }
  claim @pointer_bytes == @changes.sum(it => it.field.size) and @pointer_bytes <= max_pointer_bytes

fn Listing.add(edit self, field: Str, before: Tree?, after: Tree?) {
  claim (old @changes).is_prefix_of(@changes)
  claim if succeeds {
    every listed: List<Change> {
      if @changes.is_prefix_of(listed) { shows(listed, field, before, after) }
    }
  }

  if field.size > max_pointer_bytes - @pointer_bytes { fail TooLarge {} }
  @pointer_bytes += field.size
  @changes.push(Change { field, before: before?.json(), after: after?.json() })
}

// Returns none if they're too large to list. The order of an object's members doesn't count.
pub fn changes(before: Tree, after: Tree) -> List<Change>? {
  claim if result is some(listed) {
    shows_all(listed, "", before, after) and listed.sum(it => it.field.size) <= max_pointer_bytes
  }

  var found = Listing {}
  compare("", before, after, edit found) catch TooLarge {} { return none }
  found.changes
}

fn compare(field: Str, before: Tree, after: Tree, edit found: Listing) {
  // These say "whatever is added to `found` later", so that each call's part of the proof lasts.
  claim (old found).changes.is_prefix_of(found.changes)
  claim if succeeds {
    every listed: List<Change> {
      if found.changes.is_prefix_of(listed) { shows_all(listed, field, before, after) }
    }
  }

  if before is :object(was) and after is :object(now) {
    for index, name in was.names {
      invariant every listed: List<Change> {
        if found.changes.is_prefix_of(listed) {
          every i in 0..index {
            shows_member(listed, field, was.names[i], was.values[i], after)
          }
        }
      }

      value = was.values[index]
      match after.get(name) {
        some(kept) => if kept != value {
          compare(fields.child(field, name), value, kept, edit found)
        }
        none => found.add(fields.child(field, name), value, none)
      }
    }

    for index, name in now.names {
      if before.get(name) is none {
        found.add(fields.child(field, name), none, now.values[index])
      }
    }
  } else if before is :list(was) and after is :list(now) and was.size == now.size {
    for index, item in was {
      if item != now[index] { compare("{field}/{index}", item, now[index], edit found) }
    }
  } else if before != after {
    found.add(field, before, after)
  }
}

// ## Terms for the claims

pub spec fn ChangeView.is_view_of(self, change: Change) -> Bool {
  @field == change.field and is_raw(@before, change.before) and is_raw(@after, change.after)
}

spec fn is_raw(shown: RawJson?, saved: Text?) -> Bool {
  text = saved else return shown is none
  shown is not none and shown == RawJson.read_json(text)
}

// Every difference between the two values at `field`, however deep, is listed under its own pointer
// with what was there before and after.
pub spec fn shows_all(listed: [Change], field: [u8], before: Tree, after: Tree) -> Bool {
  if before == after { return true }
  match (before, after) {
    (:object(was), :object(now)) => (every i in 0..was.names.size {
      shows_member(listed, field, was.names[i], was.values[i], after)
    })
      and (every i in 0..now.names.size {
        was.names.has(now.names[i])
          or shows(listed, member(field, now.names[i]), none, now.values[i])
      })
    (:list(was), :list(now)) if was.size == now.size => every i in 0..was.size {
      shows_all(listed, field + "/" + signed_decimal(i), was[i], now[i])
    }
    else => shows(listed, field, before, after)
  }
}

spec fn shows_member(listed: [Change], field: [u8], name: Str, value: Tree, after: Tree) -> Bool {
  kept = after.get(name) else return shows(listed, member(field, name), value, none)
  shows_all(listed, member(field, name), value, kept)
}

spec fn shows(listed: [Change], field: [u8], before: Tree?, after: Tree?) -> Bool {
  any it in listed {
    it.field == field and holds(it.before, before) and holds(it.after, after)
  }
}

spec fn holds(text: Text?, value: Tree?) -> Bool {
  tree = value else return text is none
  text is some(written) and written == tree.json_text()
}

spec fn member(parent: [u8], name: [u8]) -> [u8] {
  parent + "/" + name.replace("~", "~0").replace("/", "~1")
}
