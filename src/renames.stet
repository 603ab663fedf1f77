// Following a message's fields, and what's been noted of them, through a repair's renames.
import json { Tree }
import ./fields

// A field of the message or, with `each`, of every item of that list. It's used with an `index`,
// which is the item's position, or 0 for the message. Renames can make it longer than a Pointer.
pub data Field { each: Text?, path: Text }

// Its pointer from the top of the message.
pub fn Field.pointer(self, index: Int) -> Text {
  list = @each else return @path
  "{list}/{index}{@path}"
}

// What may hold the field, by index: the message itself, or the items of its list.
pub fn Field.holders(self, message: Tree) -> List<read Tree> {
  list = @each else return [message]
  some(:list(items)) = fields.get(message, list) else return []
  var holders = List<read Tree>()
  for item in items { holders.push(item) }
  holders
}

// Where it is once `from` has been renamed. It also moves with an object or a list that holds it.
pub fn Field.renamed(self, from: Field, to: Str) -> Field {
  if @each == from.each {
    return Field { each: @each, path: moved(@path, from.path, to) }
  }

  if from.each is not none { return self }
  Field { each: @each.map(list => moved(list, from.path, to)), path: @path }
}

fn moved(path: Str, from: Str, to: Str) -> Text {
  rest = path.strip_prefix(from) else return path
  if rest.is_empty() or rest.starts_with("/") { "{to}{rest}" } else { path }
}

// ## Notes that move with their fields

// A note on each of some fields, by index.
pub type Notes<T: Plain> { by_field: Map<Field, Map<Int, T>> = Map() }

pub fn Notes.new() -> Notes<T> { Notes {} }

pub fn Notes.get(self, field: Field, index: Int) -> T? { (try @by_field.get(field)).get(index) }

pub fn Notes.has(self, field: Field, index: Int) -> Bool { @get(field, index) is not none }

pub fn Notes.fields(self) -> List<Field> { @by_field.keys() }

// The field's notes, each with its index.
pub fn Notes.on(self, field: Field) -> List<(Int, T)> {
  by_index = @by_field.get(field) else return []
  by_index.map((index, note) => (index, note))
}

pub fn Notes.put(edit self, field: Field, index: Int, note: T) {
  @by_field.get_or_insert(field, Map()).put(index, note)
}

pub fn Notes.remove(edit self, field: Field, index: Int) {
  if edit @by_field.get(field) is some(by_index) { _ = by_index.swap_remove(index) }
}

// If two fields come to share a name, the notes of the one that was first noted give way.
pub fn Notes.follow_rename(edit self, from: Field, to: Str) {
  for field, by_index in take replace(edit @by_field, Map()) {
    edit merged = @by_field.get_or_insert(field.renamed(from, to), Map())
    if merged.is_empty() {
      merged = by_index
    } else {
      for index, note in by_index { merged.put(index, note) }
    }
  }
}

// Like `follow_rename`, but the name `from` also keeps the notes that it had.
pub fn Notes.follow_rename_and_keep(edit self, from: Field, to: Str) {
  kept = copy @by_field.get(from)
  @follow_rename(from, to)
  if kept is some(by_index) { @by_field.put(from, by_index) }
}

// ## The names that fields have had

// A rename that has run, and may have found nothing. `from.each` follows later renames of its list.
data Renaming { from: Field, to: Text, has_moved_order_field: Bool }

// A later rule decides which names matter, and a rename moves all that's under its name. So this
// keeps the renames themselves, and works out each answer from them.
pub type NameHistory { renames: List<Renaming> = [] }

pub fn NameHistory.new() -> NameHistory { NameHistory {} }

// `before` is the message as the rename found it.
pub fn NameHistory.add(edit self, before: Tree, from: Field, to: Str) {
  if from.each is none {
    for edit it in @renames {
      it.from.each = it.from.each.map(list => moved(list, from.path, to))
    }
  }

  has_moved_order_field = from.each is none and fields.filled(before, from.path) is not none
  @renames.push(Renaming { from, to, has_moved_order_field })
}

// The fields that have had this name at any point in the repair, by their final names.
pub fn NameHistory.ever_called(self, name: Field) -> List<Field> {
  var found: List<Field> = [name]
  for it in @renames {
    if it.from.each != name.each { continue }
    found = found.map(field => field.renamed(it.from, it.to))
    found.push_unique(name)
  }

  found
}

// The names that one of the order's fields has had in the repair.
pub fn NameHistory.of(self, field: Field) -> List<Text> {
  var path = copy field.path, names: List<Text> = [field.path]
  for it in reverse @renames {
    if it.has_moved_order_field { path = moved(path, it.to, it.from.path) }
    names.push_unique(path)
  }

  names
}
