// Naming, reading and editing the fields of a message.
import json { Json, Tree }

// A JSON Pointer (RFC 6901), such as "/to/postcode". Here it only steps into objects. The fields of
// a list's items are reached by a second pointer, called `each`, so a field has only one spelling.
pub type Pointer = Text
  where it.size <= 200 and is_pointer(it), "must be a pointer of up to 200 bytes, like /to/city"

fn is_pointer(text: Str) -> Bool {
  text.starts_with("/") and text.count("~") == text.count("~0") + text.count("~1")
}

fn names_in(path: Str) -> List<Text> { path[1..].split('/').map(unescaped) }

fn unescaped(name: Str) -> Text {
  if name.has('~') { name.replace("~1", "/").replace("~0", "~") } else { name }
}

// The pointer to the member `name` of the object at `parent`.
pub fn child(parent: Str, name: Str) -> Text {
  "{parent}/{name.replace("~", "~0").replace("/", "~1")}"
}

// Why a message can't be released. `field` is "" if it's about the whole message.
pub data Problem is Json { field: Text, reason: Reason }

pub type Reason =
  | target_taken
  | wrong_type
  | too_few_parts
  | not_a_number
  | out_of_range
  | rounds_to_zero
  | missing
  | not_allowed
  | unreadable
  | too_large
  | mixed_units
  | wrong_unit
  | recalled_version

// `path` is a pointer of any length, or "" for the whole tree.
pub fn get(tree: Tree, path: Str) -> read Tree? {
  rest = path.strip_prefix("/") else return tree
  (name, _) = rest.cut('/')
  member = if name.has('~') { tree.get(unescaped(name)) } else { tree.get(name) }
  get(try member, rest[name.size..])
}

// Like `get`, but a null or a blank text counts as missing.
pub fn filled(tree: Tree, path: Str) -> read Tree? {
  value = try get(tree, path)
  match value {
    :null => none
    :text(text) if text.is_blank() => none
    else => value
  }
}

pub fn remove(edit tree: Tree, pointer: Pointer) -> Tree? {
  if get(tree, pointer) is none { return none }
  names = names_in(pointer)
  tree.remove_at(names.map(name => name[..]))
}

// The path of whatever is on the way to a field, and isn't an object.
fn obstacle(tree: Tree, pointer: Pointer) -> Str? {
  from pointer

  var parent: read Tree = tree, done = 0
  for at, byte in pointer.bytes {
    if byte != '/' { continue }
    parent = try get(parent, pointer[done..at])
    if parent is not :object(_) { return pointer[..at] }
    done = at
  }

  none
}

// Fails if the pointer runs into a list that has items. `get` finds nothing there, but the field
// may well be in one of them.
pub fn check_reachable(tree: Tree, pointer: Pointer) {
  path = obstacle(tree, pointer) else return
  if get(tree, path) is some(:list(items)) and not items.is_empty() {
    fail Problem { field: path, reason: :wrong_type }
  }
}

// A null or a blank text gives way to an object, unless it's the whole tree, as a list's item is.
fn gives_way(tree: Tree, path: Str) -> Bool { not path.is_empty() and filled(tree, path) is none }

// Sets a field, and adds any objects that are missing on the way to it. Fails if something other
// than an object is in the way.
pub fn set(edit tree: Tree, pointer: Pointer, take value: Tree) {
  if obstacle(tree, pointer) is some(path) {
    if not gives_way(tree, path) { fail Problem { field: pointer, reason: :target_taken } }
    put(edit tree, path, json.from_members([]))
  }

  put(edit tree, pointer, value)
}

// `path` is a pointer, or its first few names.
fn put(edit tree: Tree, path: Str, take value: Tree) {
  names = names_in(path)
  if not tree.put_at(names.map(name => name[..]), value) { panic("only objects are on the way") }
}

// Whether `fill` would succeed.
pub fn is_free(tree: Tree, pointer: Pointer) -> Bool {
  path = obstacle(tree, pointer) else return filled(tree, pointer) is none
  gives_way(tree, path)
}

// Like `set`, but fails rather than overwrite anything that the sender wrote.
pub fn fill(edit tree: Tree, pointer: Pointer, take value: Tree) {
  if filled(tree, pointer) is not none { fail Problem { field: pointer, reason: :target_taken } }
  set(edit tree, pointer, value)
}
