// The rules that repairs are made of. A rule leaves a message alone if it doesn't have the field
// that the rule reads. It fails with a Problem if it can't be carried out, or if the message's
// shape could be hiding that field.
import json { Json, Tree }
import ./fields { Pointer, Problem }
import ./measurements { Conversion, Ledger }
import ./renames { Field }
import ./units { Places, Unit }

// Every rule has a `field`. With `each`, which names a list, it's applied to each of that list's
// items, and its other pointers start from the item, except for `order_unit_field`.
pub type Rule = rename(Rename) | split(Split) | default(Default) | convert(Convert)
pub Rule is Json { tag = :member("op") }

pub type Rules = List<Rule> where 1 <= it.size <= 50

pub data Rename { each: Pointer?, field: Pointer, to: Pointer }

pub type Separator = Text where 1 <= it.size <= 20
pub type Targets = List<Pointer> where 2 <= it.size <= 10
pub data Split { each: Pointer?, field: Pointer, separator: Separator, into: Targets }

pub type ConstantText = Text where it.size <= 1_000
pub type ConstantNumber = json.Number where it.source.size <= 1_000
pub type Constant = text(ConstantText) | number(ConstantNumber) | boolean(Bool)
pub Constant is Json { tag = :untagged }

pub data Default { each: Pointer?, field: Pointer, value: Constant }

// With a `unit_field`, it only converts a value that's really in the unit `from`, and then sets
// that field to `to`. An `order_unit_field` does the same, but all of a list's items share it.
pub data Convert {
  each: Pointer?,
  field: Pointer,
  from: Unit,
  to: Unit,
  unit_field: Pointer?,
  order_unit_field: Pointer?,
  places: Places = 3,
}
  where from.quantity == to.quantity, "can't convert between a weight and a length",
    order_unit_field is none or (each is not none and unit_field is none),
    "can only have order_unit_field with each, and without unit_field"

// ## Comparing rules

type Operation = rename | split | default | convert

// What a rule does, and to which field.
data Aim { operation: Operation, each: Pointer?, field: Pointer }

fn Rule.aim(self) -> Aim {
  match self {
    :rename(rule) => Aim { operation: :rename, each: rule.each, field: rule.field }
    :split(rule) => Aim { operation: :split, each: rule.each, field: rule.field }
    :default(rule) => Aim { operation: :default, each: rule.each, field: rule.field }
    :convert(rule) => Aim { operation: :convert, each: rule.each, field: rule.field }
  }
}

// Whether two repairs have a rule in common. Rules with the same aim count as the same, or else a
// weight could be converted twice by two rules that only round differently.
pub fn overlap(first: [Rule], second: [Rule]) -> Bool {
  // The store's rule and the automatic repairs both call this, so only these would notice a slip.
  claim if first.any(rule => second.has(rule)) { result }
  claim result == any a in first {
    any b in second { is_same_rule(a, b) }
  }

  first.any(a => second.any(b => a.aim() == b.aim()))
}

// They do the same kind of thing to the same field, whatever their other settings.
spec fn is_same_rule(first: Rule, second: Rule) -> Bool {
  match (first, second) {
    (:rename(a), :rename(b)) => a.each == b.each and a.field == b.field
    (:split(a), :split(b)) => a.each == b.each and a.field == b.field
    (:default(a), :default(b)) => a.each == b.each and a.field == b.field
    (:convert(a), :convert(b)) => a.each == b.each and a.field == b.field
    else => false
  }
}

// Whether `rules` convert a measurement that the `earlier` ones did, whatever it's called by then.
pub fn converts_again(earlier: [Rule], rules: [Rule]) -> Bool {
  var converted = List<Field>()
  for rule in earlier {
    if rule is :convert(conversion) { converted.push_unique(conversion.locate(conversion.field)) }
    rule.move_fields(edit converted)
  }

  for rule in rules {
    if rule is :convert(conversion) and converted.has(conversion.locate(conversion.field)) {
      return true
    }

    rule.move_fields(edit converted)
  }

  false
}

// Gives these fields the names that they have after this rule.
fn Rule.move_fields(self, edit followed: List<Field>) {
  :rename(rule) = self else return
  from = Field { each: rule.each, path: rule.field }
  for edit field in followed { field = field.renamed(from, rule.to) }
}

// ## Applying rules

// Twice the largest original, so that a repair has room to add fields.
pub const max_repaired_bytes = 128 << 10
pub const max_depth = 100

const too_large = Problem { field: "", reason: :too_large }

// The most fields that it can add to each item of a list, counting the objects on the way to them.
pub fn Rule.fields_per_item(self) -> Int {
  if @aim().each is none { return 0 }
  match self {
    :rename(rule) => rule.to.count("/")
    :split(rule) => rule.into.sum(target => target.count("/"))
    :default(rule) => rule.field.count("/")
    :convert(rule) => rule.unit_field?.count("/") else 0
  }
}

// Starts the ledger for one message that's to go through these rules.
pub fn ledger_for(rules: [Rule]) -> Ledger {
  Ledger(rules.filter_map(rule => {
    :convert(conversion) = rule else return none
    conversion.locate_unit()
  }))
}

// `ledger` has what the repair's earlier rules did to this message.
pub fn Rule.apply(self, edit message: Tree, edit ledger: Ledger) {
  match self {
    :rename(rule) => rule.apply(edit message, edit ledger)
    :split(rule) => rule.apply(edit message, edit ledger)
    :default(rule) => rule.apply(edit message, edit ledger)
    :convert(rule) => rule.apply(edit message, edit ledger)
  }

  if not message.is_within(max_repaired_bytes, max_depth) { fail too_large }
}

// Changes each item of the list `each`, or else the message itself, whose index is 0.
fn edit_objects(edit message: Tree, each: Pointer?, change: fn(edit Tree, Int) fails Problem) {
  list = each else return change(edit message, 0)
  fields.check_reachable(message, list)
  value = fields.filled(message, list) else return
  :list(found) = value else fail Problem { field: list, reason: :wrong_type }
  var items = found, written = ""
  for index, edit item in items {
    change(edit item, index) catch problem {
      fail Problem { ..problem, field: "{list}/{index}{problem.field}" }
    }

    // Finishing a list that has outgrown the limit could take all of a request's memory.
    item.write_json(edit written)
    if written.size > max_repaired_bytes { fail too_large }
  }

  fields.set(edit message, list, :list(items))
}

// Like `edit_objects`, for a rule that does nothing to an object that lacks its `field`.
fn edit_holders(
  edit message: Tree,
  each: Pointer?,
  field: Pointer,
  change: fn(edit Tree, Int) fails Problem,
) {
  edit_objects(edit message, each, (object, index) => {
    fields.check_reachable(object, field)
    change(edit object, index)
  })
}

fn Rename.apply(self, edit message: Tree, edit ledger: Ledger) {
  ledger.note_rename(message, Field { each: @each, path: @field }, @to)
  edit_holders(edit message, @each, @field, (object, _) => @apply_to(edit object))
}

// A null or a blank text takes the new name if that's free, and otherwise stays where it is.
fn Rename.apply_to(self, edit object: Tree) {
  if not fields.is_free(object, @to) and fields.filled(object, @field) is none { return }
  value = fields.remove(edit object, @field) else return
  fields.fill(edit object, @to, value)
}

fn Split.apply(self, edit message: Tree, edit ledger: Ledger) {
  var indexes = List<Int>()
  edit_holders(edit message, @each, @field, (object, index) => {
    value = fields.filled(object, @field) else return
    @apply_to(edit object, value)
    indexes.push(index)
  })

  ledger.note_split(message, Field { each: @each, path: @field }, @into, indexes)
}

// The last target gets all that's left, so no part of the text is dropped. A run of spaces is one
// gap between words, but any other separator that's repeated has an empty part between.
fn Split.apply_to(self, edit object: Tree, value: Tree) {
  var rest = value.as_text() else fail Problem { field: @field, reason: :wrong_type }
  _ = fields.remove(edit object, @field)
  last = @into.size - 1
  is_by_spaces = @separator.bytes.all(byte => byte == ' ')
  for target in @into[..last] {
    if is_by_spaces { rest = rest.trim() }
    (part, after) = rest.cut_text(@separator)
    rest = after else fail Problem { field: @field, reason: :too_few_parts }
    fields.fill(edit object, target, json.from_text(part.trim()))
  }

  fields.fill(edit object, @into[last], json.from_text(rest.trim()))
}

fn Default.apply(self, edit message: Tree, edit ledger: Ledger) {
  var indexes = List<Int>()
  edit_objects(edit message, @each, (object, index) => {
    if fields.filled(object, @field) is not none { return }
    fields.set(edit object, @field, @value.tree())
    indexes.push(index)
  })

  ledger.note_default(message, Field { each: @each, path: @field }, indexes)
}

fn Constant.tree(self) -> Tree {
  match self {
    :text(text) => :text(text)
    :number(number) => :number(number)
    :boolean(flag) => :bool(flag)
  }
}

fn Convert.locate(self, path: Pointer) -> Field { Field { each: @each, path } }

fn Convert.locate_unit(self) -> Field? {
  if @order_unit_field is some(path) { return Field { each: none, path } }
  @locate(try @unit_field)
}

fn Convert.apply(self, edit message: Tree, edit ledger: Ledger) {
  verdicts = ledger.note_conversion(message, Conversion {
    measurement: @locate(@field),
    unit_field: @locate_unit(),
    from: @from,
    to: @to,
  })

  edit_holders(edit message, @each, @field, (object, index) => match verdicts[index] {
    :leave => {}
    :convert => @apply_to(edit object)
    :wrong_unit => fail Problem { field: @field, reason: :wrong_unit }
  })

  if @order_unit_field is some(path) and verdicts.has(:convert) {
    state_unit(edit message, path, @to)
  }
}

fn Convert.apply_to(self, edit object: Tree) {
  value = copy (fields.filled(object, @field) else panic("a missing measurement is left alone"))
  if @unit_field is some(path) { state_unit(edit object, path, @to) }
  fields.set(edit object, @field, @converted(value))
}

fn state_unit(edit object: Tree, path: Pointer, unit: Unit) {
  if fields.filled(object, path) is some(stated) and stated is not :text(_) {
    fail Problem { field: path, reason: :target_taken }
  }

  fields.set(edit object, path, json.from_text(unit.name))
}

fn Convert.converted(self, value: Tree) -> Tree {
  written = match value {
    :number(number) => number.source[..]
    :text(text) => text.trim()
    else => fail Problem { field: @field, reason: :not_a_number }
  }

  converted = units.convert(written, @from, @to, @places) catch why {
    reason: fields.Reason = match why {
      :not_a_number => :not_a_number
      :out_of_range => :out_of_range
      :rounds_to_zero => :rounds_to_zero
    }

    fail Problem { field: @field, reason }
  }

  :number(json.Number.of(converted) else panic("a conversion gives a JSON number"))
}
