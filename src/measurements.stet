// Keeping track of the unit that each measurement is really in, while a repair runs. Its unit field
// can't tell, since converting a neighbor rewrites that.
import json { Tree }
import ./fields { Pointer, Problem }
import ./order_units { OrderUnits, SharedUnit }
import ./renames { Field, Notes }
import ./unit_fields { stated_unit, UnitFields }
import ./units { Unit }

// The unit that a repair has settled on for a measurement, whatever its unit field says. `read_as`
// is the unit that it came in, if a unit field gave that.
data Settled { unit: Unit, is_converted: Bool = false, read_as: Unit? = none }

// A measurement and its unit field, as a conversion names them. They have to agree in the end
// wherever they've been moved to, and so does whatever has taken their names. So each conversion
// has one of these that follows renames, and one that doesn't. The unit field is in the same object
// as the measurement, or else it's the order's and the measurement is in a list.
data Named { measurement: Field, unit_field: Field, follows_renames: Bool }

// The indexes at which the measurement is found, under the unit field of this object.
fn Named.indexes_under(self, object: Tree, index: Int) -> List<Int> {
  if @measurement.each is some(list) and @unit_field.each is none {
    some(:list(items)) = fields.get(object, list) else return []
    var indexes = List<Int>()
    for at, item in items {
      if @is_in(item) { indexes.push(at) }
    }

    return indexes
  }

  if @is_in(object) { [index] } else { [] }
}

fn Named.is_in(self, object: Tree) -> Bool {
  value = fields.filled(object, @measurement.path) else return false

  // An old name may be that of an object which the field was moved into.
  @follows_renames or value is not :object(_)
}

// What a repair has done so far to one message's measurements.
pub type Ledger {
  settled: Notes<Settled> = Notes(),
  named: List<Named> = [],
  unit_fields: UnitFields,
  order_units: OrderUnits = OrderUnits(),
}

// `named` has the unit fields of all of the repair's conversions.
pub fn Ledger.new(take named: List<Field>) -> Ledger { Ledger { unit_fields: UnitFields(named) } }

// The unit that a measurement is really in, if that's known. `given` is its unit field's.
pub fn Ledger.unit_of(self, index: Int, measurement: Field, given: Unit?) -> Unit? {
  @settled.get(measurement, index)?.unit else given
}

// The unit that a unit field gives to the measurements that the repair hasn't touched.
pub fn Ledger.given_unit(self, object: Tree, index: Int, unit_field: Field) -> Unit? {
  @unit_fields.given_unit(object, index, unit_field)
}

// The unit field that the latest conversion of this measurement named.
fn Ledger.unit_field_of(self, measurement: Field) -> Field? {
  @named.last_where(it => it.measurement == measurement)?.unit_field
}

// What that field states now, if it's the order's.
pub fn Ledger.order_unit_of(self, message: Tree, measurement: Field) -> Unit? {
  unit_field = try @unit_field_of(measurement)
  if unit_field.each is none { stated_unit(message, unit_field) } else { none }
}

// ## What the rules report

pub fn Ledger.note_named(edit self, measurement: Field, unit_field: Field) {
  for follows_renames in [false, true] {
    @named.push_unique(Named { measurement, unit_field, follows_renames })
  }
}

// Call this before the field is moved.
pub fn Ledger.note_rename(edit self, message: Tree, from: Field, to: Str) {
  @settled.follow_rename(from, to)
  if @unit_fields.is_empty() { return }

  @order_units.follow_rename(message, from, to)
  @unit_fields.follow_rename(message, from, to)
  for edit named in @named {
    if named.follows_renames {
      named.measurement = named.measurement.renamed(from, to)
      named.unit_field = named.unit_field.renamed(from, to)
    }
  }
}

// Call this before a conversion rewrites its unit field.
pub fn Ledger.note_rewrite(edit self, object: Tree, index: Int, unit_field: Field, to: Unit) {
  @unit_fields.keep(unit_field, index, @given_unit(object, index, unit_field))
  if unit_field.each is none { @order_units.add_written(unit_field, to) }
}

// Call this in place of `note_rewrite`, once those items are converted by the order's unit field.
pub fn Ledger.note_shared_unit(
  edit self,
  message: Tree,
  measurement: Field,
  take indexes: List<Int>,
  unit_field: Field,
  to: Unit,
) {
  given = @given_unit(message, 0, unit_field)
  @order_units.add_shared(SharedUnit { measurement, indexes, unit_field, given, to })
  @note_rewrite(message, 0, unit_field, to)
}

// Call this when a conversion leaves a measurement alone because its unit isn't known.
pub fn Ledger.note_unknown_unit(edit self, object: Tree, unit_field: Field) {
  if unit_field.each is not none and fields.filled(object, unit_field.path) is none {
    @order_units.add_lacking(unit_field.path)
  }
}

// Fails if the repair has already converted the measurement, and left it in a unit other than
// `from`. Any other unit is only what a sender or a default implied, which an agent may correct.
pub fn Ledger.note_conversion(
  edit self,
  index: Int,
  measurement: Field,
  given: Unit?,
  from: Unit,
  to: Unit,
) {
  settled = @settled.get(measurement, index)
  if settled is some(it) and it.is_converted and it.unit != from {
    fail Problem { field: measurement.path, reason: :wrong_unit }
  }

  read_as = if settled is some(it) { it.read_as } else { given }
  @settled.put(measurement, index, Settled { unit: to, is_converted: true, read_as })
}

// Call this once the parts are in place. Those of a default count as defaults too.
pub fn Ledger.note_split(edit self, object: Tree, index: Int, whole: Field, parts: [Pointer]) {
  @settled.remove(whole, index)
  @unit_fields.follow_split(object, index, whole, parts)
}

// `order_unit` is what `order_unit_of` gave for this field, so that no item has to look it up.
pub fn Ledger.note_default(edit self, object: Tree, index: Int, field: Field, order_unit: Unit?) {
  // A blank gets no notes, since they'd pass to any value that was later put in its place.
  if @unit_fields.is_empty() or fields.filled(object, field.path) is none { return }

  @unit_fields.add_default(object, index, field)

  // A default that comes after its field's conversion is in the unit that's stated by then.
  unit_field = @unit_field_of(field) else return
  stated = if unit_field.each is none { order_unit } else { stated_unit(object, unit_field) }
  if stated is some(unit) { @settled.put(field, index, Settled { unit }) }
}

// ## Checking the result

// Returns a problem for each unit field that doesn't agree with all of its measurements. In a list,
// it's about the first such item.
pub fn Ledger.problems(self, message: Tree) -> List<Problem> {
  var first_mixed = Map<Field, Int>()
  for (field, index) in @mixed(message) + @order_units.mixed(message, @unit_fields) {
    edit first = first_mixed.get_or_insert(field, index)
    first = min(first, index)
  }

  first_mixed.map((field, index) => Problem { field: field.pointer(index), reason: :mixed_units })
}

data Disagreement {}

// The unit fields that disagree with a measurement, each with the first index at which it does.
fn Ledger.mixed(self, message: Tree) -> List<(Field, Int)> {
  var settled = copy @settled, mixed = List<(Field, Int)>()
  for unit_field, named in @named.group_by(it => it.unit_field) {
    for index, object in unit_field.holders(message) {
      @settle_under(object, index, unit_field, named, edit settled) catch Disagreement {} {
        mixed.push((unit_field, index))
        break
      }
    }
  }

  mixed
}

// Fails unless the measurements under this unit field are all in the unit that it states. Any that
// isn't yet settled takes the unit that it gives, so its other unit fields then have to agree.
fn Ledger.settle_under(
  self,
  object: Tree,
  index: Int,
  unit_field: Field,
  named: [Named],
  edit settled: Notes<Settled>,
) {
  stated = fields.filled(object, unit_field.path)
  given = @unit_fields.given_unit(object, index, unit_field)
  var found: List<Unit?> = if stated is none { [] } else { [stated_unit(object, unit_field)] }
  for it in named {
    // The unit field's old name may be unused by now, or be an object's.
    if not it.follows_renames and stated is not some(:text(_)) { continue }
    for at in it.indexes_under(object, index) {
      known = settled.get(it.measurement, at)
      unit = known?.unit else given
      if stated is not none or unit is not none { found.push_unique(unit) }
      came_in = given else continue

      // Every unit field that it's named with has to agree, both on what it was and on what it is.
      if known is none {
        settled.put(it.measurement, at, Settled { unit: came_in, read_as: came_in })
      } else if it.follows_renames and known?.read_as is some(read_as) and read_as != came_in {
        fail Disagreement {}
      }
    }
  }

  if found.size > 1 { fail Disagreement {} }
}
