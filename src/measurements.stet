// Keeping track of the unit that each measurement is really in, while a repair runs. Its unit field
// can't tell, since converting a neighbor rewrites that.
import json { Tree }
import ./fields { Pointer, Problem }
import ./units { Quantity, Unit }

// A field of the message or, with `each`, of every item of that list. It's used with an `index`,
// which is the item's position, or 0 for the message. Renames can make it longer than a Pointer.
pub data Field { each: Text?, path: Text }

// Where it is once `from` has been renamed. It also moves with an object or a list that holds it.
pub fn Field.renamed(self, from: Field, to: Str) -> Field {
  if @each == from.each {
    return Field { each: @each, path: moved(@path, from.path, to) }
  }

  if from.each is not none { return self }
  Field { each: @each.map(list => moved(list, from.path, to)), path: @path }
}

// Its pointer from the top of the message.
fn Field.pointer(self, index: Int) -> Text {
  list = @each else return @path
  "{list}/{index}{@path}"
}

fn moved(path: Str, from: Str, to: Str) -> Text {
  rest = path.strip_prefix(from) else return path
  if rest.is_empty() or rest.starts_with("/") { "{to}{rest}" } else { path }
}

// Returns none if the field is missing, or doesn't spell a unit.
fn stated_unit(object: Tree, unit_field: Field) -> Unit? {
  units.spelled(try fields.get(object, unit_field.path)?.as_text())
}

// The units of some fields, by index. A unit is none if it isn't known.
type Notes { by_field: Map<Field, Map<Int, Unit?>> = Map() }

fn Notes.get(self, field: Field, index: Int) -> Unit?? { (try @by_field.get(field)).get(index) }

fn Notes.put(edit self, field: Field, index: Int, unit: Unit?) {
  @by_field.get_or_insert(field, Map()).put(index, unit)
}

fn Notes.remove(edit self, field: Field, index: Int) {
  if edit @by_field.get(field) is some(by_index) { _ = by_index.swap_remove(index) }
}

fn Notes.follow_rename(edit self, from: Field, to: Str) {
  for field, by_index in take replace(edit @by_field, Map()) {
    edit merged = @by_field.get_or_insert(field.renamed(from, to), Map())
    if merged.is_empty() {
      merged = by_index
    } else {
      for index, unit in by_index { merged.put(index, unit) }
    }
  }
}

// A measurement and its unit field, as a conversion names them. They have to agree in the end
// wherever they've been moved to, and so does whatever has taken their names. So each conversion
// has one of these that follows renames, and one that doesn't. The unit field is in the same object
// as the measurement, or else it's the order's and the measurement is in a list.
data Named { measurement: Field, unit_field: Field, follows_renames: Bool }

// The indexes at which the measurement is found, under the unit field of this object.
fn Named.indexes_under(self, object: Tree, index: Int) -> List<Int> {
  if @measurement.each is some(list) and @unit_field.each is none {
    some(:list(items)) = fields.get(object, list) else return []
    var indexes = List<Int>()
    for at, item in items {
      if @is_in(item) { indexes.push(at) }
    }

    return indexes
  }

  if @is_in(object) { [index] } else { [] }
}

fn Named.is_in(self, object: Tree) -> Bool {
  value = fields.filled(object, @measurement.path) else return false

  // An old name may be that of an object which the field was moved into.
  @follows_renames or value is not :object(_)
}

// The items that one rule converted by the order's unit field, which gave them the unit `given`.
// `list` and `unit_field` follow renames.
data SharedUnit {
  list: Text,
  indexes: List<Int>,
  quantity: Quantity,
  given: Unit?,
  unit_field: Field,
}

// A rename that has run, and may have found nothing. `from.each` follows later renames of its list.
data Renaming { from: Field, to: Text, has_moved_order_field: Bool }

// The unit fields that disagree with a measurement, each with the first index at which it does.
type Mixed { first: Map<Field, Int> = Map() }

fn Mixed.add(edit self, unit_field: Field, index: Int) {
  edit first = @first.get_or_insert(unit_field, index)
  first = min(first, index)
}

// What a repair has done so far to one message's measurements.
pub type Ledger {
  converted: Notes = Notes {},  // The unit that each measurement was last converted to.
  assumed: Notes = Notes {},    // The unit of one that a default supplied, or that was checked.
  read_as: Notes = Notes {},    // The unit that each measurement was taken to have come in.
  given: Notes = Notes {},      // What each unit field stated before the repair rewrote it.
  written: Notes = Notes {},    // What a conversion last wrote in each of the order's unit fields.
  vacated: Notes = Notes {},    // What the message stated under a name, before a rename took it.
  supplied: Notes = Notes {},   // The texts that defaults have supplied, as units.
  named: List<Named> = [],
  lacking: Set<Text> = Set(),  // The unit fields for want of which an item wasn't converted.
  shared_units: List<SharedUnit> = [],
  renames: List<Renaming> = [],
  unit_fields: List<Field>,  // All that the repair's conversions name, even those still to run.
}

pub fn Ledger.new(take unit_fields: List<Field>) -> Ledger { Ledger { unit_fields } }

// The unit that the repair has settled on for a measurement, whatever its unit field says.
fn Ledger.known(self, measurement: Field, index: Int) -> Unit? {
  @converted.get(measurement, index) else (@assumed.get(measurement, index) else none)
}

// The unit that a measurement is really in, if that's known. `given` is its unit field's.
pub fn Ledger.unit_of(self, index: Int, measurement: Field, given: Unit?) -> Unit? {
  @known(measurement, index) else given
}

// The unit that a unit field gives to the measurements that the repair hasn't touched.
pub fn Ledger.given_unit(self, object: Tree, index: Int, unit_field: Field) -> Unit? {
  @given.get(unit_field, index) else stated_unit(object, unit_field)
}

// The unit field that the latest conversion of this measurement named.
fn Ledger.unit_field_of(self, measurement: Field) -> Field? {
  @named.last_where(it => it.measurement == measurement)?.unit_field
}

// What that field states now, if it's the order's.
pub fn Ledger.order_unit_of(self, message: Tree, measurement: Field) -> Unit? {
  unit_field = try @unit_field_of(measurement)
  if unit_field.each is none { stated_unit(message, unit_field) } else { none }
}

// ## What the rules report

pub fn Ledger.note_named(edit self, measurement: Field, unit_field: Field) {
  for follows_renames in [false, true] {
    @named.push_unique(Named { measurement, unit_field, follows_renames })
  }
}

// Call this before the field is moved.
pub fn Ledger.note_rename(edit self, message: Tree, from: Field, to: Str) {
  @converted.follow_rename(from, to)
  if @unit_fields.is_empty() { return }

  if from.each is none { @follow_order_rename(from.path, to) }
  has_moved_order_field = from.each is none and fields.filled(message, from.path) is not none
  @renames.push(Renaming { from, to, has_moved_order_field })
  @note_vacated(message, from, to)
  @assumed.follow_rename(from, to)
  @read_as.follow_rename(from, to)
  @given.follow_rename(from, to)
  @written.follow_rename(from, to)
  @supplied.follow_rename(from, to)
  for field in @supplied.by_field.keys() {
    if not @vacated.by_field.has(field) { continue }
    for index in @supplied.by_field[field].keys() { @keep_vacated_unit(index, field) }
  }

  for edit named in @named {
    if named.follows_renames {
      named.measurement = named.measurement.renamed(from, to)
      named.unit_field = named.unit_field.renamed(from, to)
    }
  }
}

fn Ledger.follow_order_rename(edit self, from: Str, to: Str) {
  for edit it in @renames {
    it.from.each = it.from.each.map(list => moved(list, from, to))
  }

  for edit it in @shared_units {
    it.list = moved(it.list, from, to)
    it.unit_field.path = moved(it.unit_field.path, from, to)
  }
}

// If the name `from` was vacated earlier, then both it and `to` now stand for that unit field.
fn Ledger.note_vacated(edit self, message: Tree, from: Field, to: Str) {
  earlier = copy @vacated.by_field.get(from)
  @vacated.follow_rename(from, to)
  if earlier is some(by_index) { @vacated.by_field.put(from, by_index) }

  held = @unit_fields.filter(it => it.each == from.each and it.path.starts_with("{from.path}/"))
  for field in held + [from] {
    list = from.each else {
      @note_vacated_in(message, 0, field)
      continue
    }

    some(:list(items)) = fields.get(message, list) else return
    for index, item in items { @note_vacated_in(item, index, field) }
  }
}

fn Ledger.note_vacated_in(edit self, object: Tree, index: Int, field: Field) {
  if fields.get(object, field.path) is none or @supplied.get(field, index) is not none { return }
  if @given_unit(object, index, field) is some(unit) { @vacated.put(field, index, unit) }
}

// A default that takes the name of the message's unit field can't change what the measurements
// came in. But a weight's unit says nothing of a length, so it can stand for other measurements.
fn Ledger.keep_vacated_unit(edit self, index: Int, field: Field) {
  some(some(was)) = @vacated.get(field, index) else return
  if @supplied.get(field, index) is some(some(unit)) and unit.quantity != was.quantity { return }
  @given.put(field, index, was)
}

// Call this before a measurement is converted by a unit field, with the unit that the field gave.
pub fn Ledger.note_read_as(edit self, index: Int, measurement: Field, given: Unit?) {
  if @known(measurement, index) is none { @read_as.put(measurement, index, given) }
}

// Call this before a conversion rewrites its unit field.
pub fn Ledger.note_rewrite(edit self, object: Tree, index: Int, unit_field: Field, to: Unit) {
  @given.put(unit_field, index, @given_unit(object, index, unit_field))
  if unit_field.each is none { @written.put(unit_field, index, to) }
}

// Call this in place of `note_rewrite`, once those items are converted by the order's unit field.
pub fn Ledger.note_shared_unit(
  edit self,
  message: Tree,
  list: Str,
  take indexes: List<Int>,
  unit_field: Field,
  to: Unit,
) {
  @shared_units.push(SharedUnit {
    list,
    indexes,
    quantity: to.quantity,
    given: @given_unit(message, 0, unit_field),
    unit_field,
  })

  @note_rewrite(message, 0, unit_field, to)
}

// Call this when a conversion leaves a measurement alone because its unit isn't known.
pub fn Ledger.note_unknown_unit(edit self, object: Tree, unit_field: Field) {
  if unit_field.each is not none and fields.filled(object, unit_field.path) is none {
    @lacking.add(unit_field.path)
  }
}

// Fails if the repair has already converted the measurement, and left it in a unit other than
// `from`. Any other unit is only what a sender or a default implied, which an agent may correct.
pub fn Ledger.note_conversion(edit self, index: Int, measurement: Field, from: Unit, to: Unit) {
  if @converted.get(measurement, index) is some(unit) and unit != from {
    fail Problem { field: measurement.path, reason: :wrong_unit }
  }

  @converted.put(measurement, index, to)
}

// Call this once the parts are in place. Those of a default count as defaults too.
pub fn Ledger.note_split(edit self, object: Tree, index: Int, whole: Field, parts: [Pointer]) {
  @assumed.remove(whole, index)
  if @supplied.get(whole, index) is none { return }

  @supplied.remove(whole, index)
  for path in parts {
    @note_supplied(object, index, Field { each: whole.each, path })
  }
}

// `order_unit` is what `order_unit_of` gave for this field, so that no item has to look it up.
pub fn Ledger.note_default(edit self, object: Tree, index: Int, field: Field, order_unit: Unit?) {
  // A blank gets no notes, since they'd pass to any value that was later put in its place.
  if @unit_fields.is_empty() or fields.filled(object, field.path) is none { return }

  @note_supplied(object, index, field)

  // A default that comes after its field's conversion is in the unit that's stated by then.
  unit_field = @unit_field_of(field) else return
  stated = if unit_field.each is none { order_unit } else { stated_unit(object, unit_field) }
  if stated is some(unit) { @assumed.put(field, index, unit) }
}

fn Ledger.note_supplied(edit self, object: Tree, index: Int, field: Field) {
  some(:text(text)) = fields.filled(object, field.path) else return
  @supplied.put(field, index, units.spelled(text))
  @keep_vacated_unit(index, field)
}

// ## Checking the result

// Returns a problem for each unit field that doesn't agree with all of its measurements. In a list,
// it's about the first such item.
pub fn Ledger.problems(take self, message: Tree) -> List<Problem> {
  var mixed = Mixed {}
  for unit_field, named in @named.group_by(it => it.unit_field) {
    if @find_mixed(message, unit_field, named) is some(index) { mixed.add(unit_field, index) }
  }

  // An item with no unit would be read as being in the order's, so that has to stay as it was.
  for path in @lacking {
    for unit_field in @ever_called(Field { each: none, path }) {
      if @has_changed(unit_field) { mixed.add(unit_field, 0) }
    }
  }

  for it in @shared_units { @check_own_units(message, it, edit mixed) }
  mixed.first.map((field, index) => Problem { field: field.pointer(index), reason: :mixed_units })
}

// The fields that have had this name at any point in the repair, by their final names.
fn Ledger.ever_called(self, name: Field) -> List<Field> {
  var found: List<Field> = [name]
  for it in @renames {
    if it.from.each != name.each { continue }
    found = found.map(field => field.renamed(it.from, it.to))
    found.push_unique(name)
  }

  found
}

// The names that one of the order's fields has had in the repair.
fn Ledger.names_of(self, field: Field) -> List<Text> {
  var path = copy field.path, names: List<Text> = [field.path]
  for it in reverse @renames {
    if it.has_moved_order_field { path = moved(path, it.to, it.from.path) }
    names.push_unique(path)
  }

  names
}

// An item that was converted by the order's unit may state one of its own, under the same name.
// That has to be the order's, both as it was sent and as it goes back.
fn Ledger.check_own_units(self, message: Tree, sharing: SharedUnit, edit mixed: Mixed) {
  some(:list(items)) = fields.get(message, sharing.list) else panic("a list is only ever renamed")
  order_unit = stated_unit(message, sharing.unit_field)
  names = @names_of(sharing.unit_field).map(path => Field { each: sharing.list, path })
  for own in Set.of(names.flat_map(name => @ever_called(name))) {
    has_shared_name = names.has(own)
    for index in sharing.indexes {
      stated = stated_unit(items[index], own) else continue
      is_default = @supplied.get(own, index) is not none
      sent = if is_default { none } else { @given_unit(items[index], index, own) }
      is_misread = sharing.given is not none and sharing.disagrees(sent, sharing.given)
      is_mislabeled = has_shared_name and sharing.disagrees(stated, order_unit)
      if is_misread or is_mislabeled { mixed.add(own, index) }
    }
  }
}

// An item's own unit only counts if it's a known one, for what was converted.
fn SharedUnit.disagrees(self, own: Unit?, order_unit: Unit?) -> Bool {
  own is some(unit) and unit.quantity == @quantity and own != order_unit
}

// Whether the conversions have left another unit in one of the order's fields than it came with.
fn Ledger.has_changed(self, unit_field: Field) -> Bool {
  @written.get(unit_field, 0) is some(unit) and @given.get(unit_field, 0) != some(unit)
}

fn Ledger.find_mixed(edit self, message: Tree, unit_field: Field, named: [Named]) -> Int? {
  list = unit_field.each else return if @is_mixed(message, 0, unit_field, named) { 0 } else { none }
  some(:list(items)) = fields.get(message, list) else return none
  for index, item in items {
    if @is_mixed(item, index, unit_field, named) { return index }
  }

  none
}

fn Ledger.is_mixed(edit self, object: Tree, index: Int, unit_field: Field, named: [Named]) -> Bool {
  stated = fields.filled(object, unit_field.path)
  given = @given_unit(object, index, unit_field)
  var found: List<Unit?> = if stated is none { [] } else { [stated_unit(object, unit_field)] }
  for it in named {
    // The unit field's old name may be unused by now, or be an object's.
    if not it.follows_renames and stated is not some(:text(_)) { continue }
    for at in it.indexes_under(object, index) {
      known = @known(it.measurement, at)
      unit = known else given
      if stated is not none or unit is not none { found.push_unique(unit) }
      if given is none { continue }

      // Every unit field that it's named with has to agree, both on what it was and on what it is.
      if known is none {
        @assumed.put(it.measurement, at, given)
        @read_as.put(it.measurement, at, given)
      } else if it.follows_renames and @read_as.get(it.measurement, at) is some(read_as) {
        if read_as != given { return true }
      }
    }
  }

  found.size > 1
}
