// The unit that each unit field gives to the measurements which a repair hasn't touched. That's not
// always what the field says, since a conversion rewrites it and a default can take its name.
import json { Tree }
import ./fields { Pointer }
import ./renames { Field, Notes }
import ./units { Unit }

// Returns none if the field is missing, or doesn't spell a unit.
pub fn stated_unit(object: Tree, unit_field: Field) -> Unit? {
  units.spelled(try fields.get(object, unit_field.path)?.as_text())
}

// In these notes, a unit is none if it isn't known.
pub type UnitFields {
  named: List<Field>,  // All that the repair's conversions name, even those still to run.
  given: Notes<Unit?> = Notes(),  // What a field gives, in place of what it says now.
  vacated: Notes<Unit> = Notes(),  // What the message stated under a name, before a rename took it.
  defaults: Notes<Unit?> = Notes(),  // What each text that a default supplied spells.
}

pub fn UnitFields.new(take named: List<Field>) -> UnitFields { UnitFields { named } }

// Whether the repair names no unit field at all.
pub fn UnitFields.is_empty(self) -> Bool { @named.is_empty() }

pub fn UnitFields.given_unit(self, object: Tree, index: Int, field: Field) -> Unit? {
  @given.get(field, index) else stated_unit(object, field)
}

// Like `given_unit`, but only for a field that the sender wrote.
pub fn UnitFields.sent_unit(self, object: Tree, index: Int, field: Field) -> Unit? {
  if @defaults.has(field, index) { none } else { @given_unit(object, index, field) }
}

// The field goes on giving this unit, whatever is written in it.
pub fn UnitFields.keep(edit self, field: Field, index: Int, given: Unit?) {
  @given.put(field, index, given)
}

// ## Renames

// `before` is the message as the rename found it.
pub fn UnitFields.follow_rename(edit self, before: Tree, from: Field, to: Str) {
  @vacate(before, from, to)
  @given.follow_rename(from, to)
  @defaults.follow_rename(from, to)

  // A default may now have a name that was vacated.
  vacated = Set.of(@vacated.fields())
  for field in @defaults.fields() {
    if not vacated.has(field) { continue }
    for (index, spelled) in @defaults.on(field) { @overrule_default(field, index, spelled) }
  }
}

// If the name `from` was vacated earlier, then both it and `to` now stand for that unit field.
fn UnitFields.vacate(edit self, before: Tree, from: Field, to: Str) {
  @vacated.follow_rename_and_keep(from, to)
  held = @named.filter(it => it.each == from.each and it.path.starts_with("{from.path}/"))
  holders = from.holders(before)
  for field in held + [from] {
    for index, object in holders {
      if fields.get(object, field.path) is none { continue }
      if @sent_unit(object, index, field) is some(unit) { @vacated.put(field, index, unit) }
    }
  }
}

// ## Defaults

// `object` has the default's value by now.
pub fn UnitFields.add_default(edit self, object: Tree, index: Int, field: Field) {
  some(:text(text)) = fields.filled(object, field.path) else return
  spelled = units.spelled(text)
  @defaults.put(field, index, spelled)
  @overrule_default(field, index, spelled)
}

// The parts of a default count as defaults too. `object` has them by now.
pub fn UnitFields.follow_split(
  edit self,
  object: Tree,
  index: Int,
  whole: Field,
  parts: [Pointer],
) {
  if not @defaults.has(whole, index) { return }

  @defaults.remove(whole, index)
  for path in parts {
    @add_default(object, index, Field { each: whole.each, path })
  }
}

// A default that takes the name of the message's unit field can't change what the measurements
// came in. But a weight's unit says nothing of a length, so it can stand for other measurements.
fn UnitFields.overrule_default(edit self, field: Field, index: Int, spelled: Unit?) {
  was = @vacated.get(field, index) else return
  if spelled is some(unit) and unit.quantity != was.quantity { return }
  @keep(field, index, was)
}
