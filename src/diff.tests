fn all_changes(before: Tree, after: Tree) -> List<Change> {
  changes(before, after) else panic("these messages are small")
}

fn shown(before: Str, after: Str) -> Text {
  json.encode(all_changes(json.parse(before).tree(), json.parse(after).tree()).map(it => it.view()))
}

test shown {
  `{"a":1,"b":2}`, `{"b":2,"a":1}`      => "[]"
  `{"a":1}`, `{"a":1.0}`                => `[{"field":"/a","before":1,"after":1.0}]`
  `{"a":null}`, `{}`                    => `[{"field":"/a","before":null}]`
  `{}`, `{"a/b":{"c":1}}`               => `[{"field":"/a~1b","after":{"c":1}}]`
  `{"a":[{},{}]}`, `{"a":[{},{"b":1}]}` => `[{"field":"/a/1/b","after":1}]`
}

// Makes the changes as a reader of the preview would understand them.
fn patched(take tree: Tree, listed: [Change]) -> Tree {
  for each_change in listed {
    names = each_change.field.split('/').map(name => name.replace("~1", "/").replace("~0", "~"))
    path = names[1..].map(name => name[..])
    expect tree.edit_at(path, value => value.json()) == each_change.before
    match each_change.after {
      some(after) => expect tree.put_at(path, json.parse(after).tree())
      none => expect tree.remove_at(path) is not none
    }
  }

  tree
}

// With only two names, the two messages often overlap.
type Name = a | b
type Sample = null | flag(Bool) | list(List<Sample>) | object(List<(Name, Sample)>)

fn Sample.tree(self) -> Tree {
  match self {
    :null => :null
    :flag(flag) => :bool(flag)
    :list(items) => :list(items.map(item => item.tree()))
    :object(members) => json.from_members(members.map(((name, value)) => (name.name, value.tree())))
  }
}

test "making just the listed changes turns one message into the other" (
  first: List<(Name, Sample)>,
  second: List<(Name, Sample)>,
) {
  (before, after) = (Sample.object(first).tree(), Sample.object(second).tree())
  expect patched(before, all_changes(before, after)).root().equals(after.root())
}
