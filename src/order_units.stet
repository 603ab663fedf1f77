// What a repair does to the order's unit fields, and whether its lists' items still agree with
// them.
import json { Tree }
import ./renames { Field, NameHistory, Notes }
import ./unit_fields { stated_unit, UnitFields }
import ./units { Unit }

// What one rule converted by the order's unit field, which gave it the unit `given`.
pub data SharedUnit {
  measurement: Field,
  indexes: List<Int>,
  unit_field: Field,
  given: Unit?,
  to: Unit,
}

// An item's own unit only counts if it's a known one, for what was converted.
fn SharedUnit.disagrees(self, own: Unit?, order_unit: Unit?) -> Bool {
  own is some(unit) and unit.quantity == @to.quantity and own != order_unit
}

pub type OrderUnits {
  written: Notes<Unit> = Notes(),  // What a conversion last wrote in each of the order's fields.
  lacking: Set<Text> = Set(),  // The unit fields for want of which an item wasn't converted.
  shared_units: List<SharedUnit> = [],  // Just the conversions of a list's items.
  names: NameHistory = NameHistory(),
}

pub fn OrderUnits.new() -> OrderUnits { OrderUnits {} }

pub fn OrderUnits.add_conversion(edit self, take sharing: SharedUnit) {
  @written.put(sharing.unit_field, 0, sharing.to)
  if sharing.measurement.each is not none { @shared_units.push(sharing) }
}

pub fn OrderUnits.add_lacking(edit self, path: Str) { @lacking.add(path) }

// `before` is the message as the rename found it.
pub fn OrderUnits.follow_rename(edit self, before: Tree, from: Field, to: Str) {
  @names.add(before, from, to)
  @written.follow_rename(from, to)
  for edit it in @shared_units {
    it.measurement = it.measurement.renamed(from, to)
    it.unit_field = it.unit_field.renamed(from, to)
  }
}

// The unit fields by which a worker would misread an item, each with its index.
pub fn OrderUnits.mixed(self, message: Tree, unit_fields: UnitFields) -> List<(Field, Int)> {
  @changed_over_items(message, unit_fields).map(unit_field => (unit_field, 0))
    + @shared_units.flat_map(it => @mixed_own_units(message, unit_fields, it))
}

// An item with no unit would be read as being in the order's, so that has to stay as it came.
// Returns the order's fields that haven't.
fn OrderUnits.changed_over_items(self, message: Tree, unit_fields: UnitFields) -> List<Field> {
  relied_on = @lacking.keys().flat_map(path => @names.ever_called(Field { each: none, path }))
  relied_on.filter(field => {
    @written.get(field, 0) is some(unit) and unit_fields.given_unit(message, 0, field) != unit
  })
}

// An item that was converted by the order's unit may state one of its own, under the same name.
// That has to be the order's, both as it was sent and as it goes back. Returns the first item in
// which each such field isn't.
fn OrderUnits.mixed_own_units(
  self,
  message: Tree,
  unit_fields: UnitFields,
  sharing: SharedUnit,
) -> List<(Field, Int)> {
  items = sharing.measurement.holders(message)
  order_unit = stated_unit(message, sharing.unit_field)
  names = @names.of(sharing.unit_field).map(path => Field { each: sharing.measurement.each, path })
  Set.of(names.flat_map(name => @names.ever_called(name))).filter_map(own => {
    has_shared_name = names.has(own)
    first = try sharing.indexes.first_where(index => {
      stated = stated_unit(items[index], own) else return false
      sent = unit_fields.sent_unit(items[index], index, own)
      is_misread = sharing.given is not none and sharing.disagrees(sent, sharing.given)
      is_mislabeled = has_shared_name and sharing.disagrees(stated, order_unit)
      is_misread or is_mislabeled
    })

    some((own, first))
  })
}
