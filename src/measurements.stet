// Keeping track of the unit that each measurement is really in, while a repair runs. Its unit field
// can't tell, since converting a neighbor rewrites that.
import json { Tree }
import ./fields { Pointer, Problem }
import ./order_units { OrderUnits, SharedUnit }
import ./renames { Field, Notes }
import ./unit_fields { stated_unit, UnitFields }
import ./units { Unit }

// The unit that a repair has settled on for a measurement, whatever its unit field says. `read_as`
// is the unit that it came in, if a unit field gave that.
data Settled { unit: Unit, is_converted: Bool = false, read_as: Unit? = none }

// A measurement and its unit field, as a conversion names them. They have to agree in the end
// wherever they've been moved to, and so does whatever has taken their names. So each conversion
// has one of these that follows renames, and one that doesn't. The unit field is in the same object
// as the measurement, or else it's the order's and the measurement is in a list.
data Named { measurement: Field, unit_field: Field, follows_renames: Bool }

fn Named.follow_rename(edit self, from: Field, to: Str) {
  if not @follows_renames { return }
  @measurement = @measurement.renamed(from, to)
  @unit_field = @unit_field.renamed(from, to)
}

// The indexes at which the measurement is found, under the unit field of this object.
fn Named.indexes_under(self, object: Tree, index: Int) -> List<Int> {
  if @measurement.each is some(list) and @unit_field.each is none {
    some(:list(items)) = fields.get(object, list) else return []
    var indexes = List<Int>()
    for at, item in items {
      if @is_in(item) { indexes.push(at) }
    }

    return indexes
  }

  if @is_in(object) { [index] } else { [] }
}

fn Named.is_in(self, object: Tree) -> Bool {
  value = fields.filled(object, @measurement.path) else return false

  // An old name may be that of an object which the field was moved into.
  @follows_renames or value is not :object(_)
}

// What a repair has done so far to one message's measurements.
pub type Ledger {
  settled: Notes<Settled> = Notes(),
  named: List<Named> = [],
  unit_fields: UnitFields,
  order_units: OrderUnits = OrderUnits(),
}

// `named` has the unit fields of all of the repair's conversions.
pub fn Ledger.new(take named: List<Field>) -> Ledger { Ledger { unit_fields: UnitFields(named) } }

// ## What the rules report

// Each rule makes just one of these calls, with the message as it was `before` that rule or as it
// is `after` it.

pub fn Ledger.note_rename(edit self, before: Tree, from: Field, to: Str) {
  @settled.follow_rename(from, to)
  if @unit_fields.is_empty() { return }

  @unit_fields.follow_rename(before, from, to)
  @order_units.follow_rename(before, from, to)
  for edit it in @named { it.follow_rename(from, to) }
}

// The field `whole` was split at these indexes.
pub fn Ledger.note_split(edit self, after: Tree, whole: Field, parts: [Pointer], indexes: [Int]) {
  holders = whole.holders(after)
  for index in indexes {
    @settled.remove(whole, index)
    @unit_fields.follow_split(holders[index], index, whole, parts)
  }
}

// The field was filled at these indexes. A default that comes after its field's conversion is in
// the unit that's stated by then.
pub fn Ledger.note_default(edit self, after: Tree, field: Field, indexes: [Int]) {
  if @unit_fields.is_empty() { return }

  unit_field = @named.last_where(it => it.measurement == field)?.unit_field
  (order_field, own_field) = by_owner(unit_field)

  // If the default has filled the order's unit field itself, the order stated no unit.
  order_unit = if order_field is some(it) and it != field { stated_unit(after, it) } else { none }
  holders = field.holders(after)
  for index in indexes {
    // A blank gets no notes, since they'd pass to any value that was later put in its place.
    object = holders[index]
    if fields.filled(object, field.path) is none { continue }

    @unit_fields.add_default(object, index, field)
    stated = if own_field is some(it) { stated_unit(object, it) } else { order_unit }
    if stated is some(unit) { @settled.put(field, index, Settled { unit }) }
  }
}

pub data Conversion { measurement: Field, unit_field: Field?, from: Unit, to: Unit }

// It's `wrong_unit` if the repair has already converted the measurement, and left it in a unit
// other than `from`. Any other unit is only what a sender or a default implied, which an agent may
// correct.
pub type Verdict = leave | convert | wrong_unit

// Returns what the rule has to do with the measurement at each index.
pub fn Ledger.note_conversion(edit self, before: Tree, conversion: Conversion) -> List<Verdict> {
  Conversion { measurement, to, .. } = conversion
  if conversion.unit_field is some(unit_field) {
    for follows_renames in [false, true] {
      @named.push_unique(Named { measurement, unit_field, follows_renames })
    }
  }

  (order_field, own_field) = by_owner(conversion.unit_field)
  order_unit = if order_field is some(it) { @unit_fields.given_unit(before, 0, it) } else { none }
  var verdicts = List<Verdict>(), indexes = List<Int>()
  for index, object in measurement.holders(before) {
    verdict: Verdict = if fields.filled(object, measurement.path) is none {
      :leave
    } else if own_field is some(unit_field) {
      @settle_by_own_unit(conversion, index, object, unit_field)
    } else {
      @settle(conversion, index, order_unit)
    }

    verdicts.push(verdict)
    if verdict == :convert { indexes.push(index) }
  }

  if order_field is some(unit_field) and not indexes.is_empty() {
    @unit_fields.keep(unit_field, 0, order_unit)
    @order_units.add_conversion(SharedUnit {
      measurement,
      indexes,
      unit_field,
      given: order_unit,
      to,
    })
  }

  verdicts
}

// Returns the unit field first if it's the order's, and second if it's an item's own. The order's
// is read once for a whole list, since that can take as long as all of the items do.
fn by_owner(unit_field: Field?) -> (Field?, Field?) {
  if unit_field?.each is none { (unit_field, none) } else { (none, unit_field) }
}

// Settles the measurement in the unit `to`, if it's to be converted. `given` is its unit field's.
fn Ledger.settle(edit self, conversion: Conversion, index: Int, given: Unit?) -> Verdict {
  Conversion { measurement, unit_field, from, to } = conversion
  known = @settled.get(measurement, index)
  if (known?.unit else given) != from {
    if unit_field is not none { return :leave }
    if known is some(it) and it.is_converted { return :wrong_unit }
  }

  read_as = if known is some(it) { it.read_as } else { given }
  @settled.put(measurement, index, Settled { unit: to, is_converted: true, read_as })
  :convert
}

fn Ledger.settle_by_own_unit(
  edit self,
  conversion: Conversion,
  index: Int,
  item: Tree,
  unit_field: Field,
) -> Verdict {
  given = @unit_fields.given_unit(item, index, unit_field)
  is_unknown = given is none and not @settled.has(conversion.measurement, index)
  if is_unknown and fields.filled(item, unit_field.path) is none {
    @order_units.add_lacking(unit_field.path)
  }

  verdict = @settle(conversion, index, given)
  if verdict == :convert { @unit_fields.keep(unit_field, index, given) }
  verdict
}

// ## Checking the result

// Returns a problem for each unit field that doesn't agree with all of its measurements. In a list,
// it's about the first such item.
pub fn Ledger.problems(self, message: Tree) -> List<Problem> {
  if @named.is_empty() { return [] }

  var first_mixed = Map<Field, Int>()
  for (field, index) in @mixed(message) + @order_units.mixed(message, @unit_fields) {
    edit first = first_mixed.get_or_insert(field, index)
    first = min(first, index)
  }

  first_mixed.map((field, index) => Problem { field: field.pointer(index), reason: :mixed_units })
}

data Disagreement {}

// The unit fields that disagree with a measurement, each with the first index at which it does.
fn Ledger.mixed(self, message: Tree) -> List<(Field, Int)> {
  var settled = copy @settled, mixed = List<(Field, Int)>()
  for unit_field, named in @named.group_by(it => it.unit_field) {
    for index, object in unit_field.holders(message) {
      @settle_under(object, index, unit_field, named, edit settled) catch Disagreement {} {
        mixed.push((unit_field, index))
        break
      }
    }
  }

  mixed
}

// Fails unless the measurements under this unit field are all in the unit that it states. Any that
// isn't yet settled takes the unit that it gives, so its other unit fields then have to agree.
fn Ledger.settle_under(
  self,
  object: Tree,
  index: Int,
  unit_field: Field,
  named: [Named],
  edit settled: Notes<Settled>,
) {
  stated = fields.filled(object, unit_field.path)
  given = @unit_fields.given_unit(object, index, unit_field)
  var found: List<Unit?> = if stated is none { [] } else { [stated_unit(object, unit_field)] }
  for it in named {
    // The unit field's old name may be unused by now, or be an object's.
    if not it.follows_renames and stated is not some(:text(_)) { continue }
    for at in it.indexes_under(object, index) {
      known = settled.get(it.measurement, at)
      unit = known?.unit else given
      if stated is not none or unit is not none { found.push_unique(unit) }
      came_in = given else continue

      // Every unit field that it's named with has to agree, both on what it was and on what it is.
      if known is none {
        settled.put(it.measurement, at, Settled { unit: came_in, read_as: came_in })
      } else if it.follows_renames and known?.read_as is some(read_as) and read_as != came_in {
        fail Disagreement {}
      }
    }
  }

  if found.size > 1 { fail Disagreement {} }
}
