// Tries every short sequence of edits around a parcel's own unit.
import json
import ./sample_rules { by_order_unit, convert, fill_in, in_each, Metric, rename, repaired }

type UnitName = unit | uom | old

type OwnUnitEdit =
  | convert
  | rename(UnitName, UnitName)
  | default(Metric)
  | rename_list
  | rename_order_unit

const own_unit_edits: List<OwnUnitEdit> = [
  :convert,
  :rename(:unit, :old),
  :rename(:unit, :uom),
  :rename(:uom, :unit),
  :default(:mm),
  :default(:cm),
  :rename_list,
  :rename_order_unit,
]

// An order in mm, whose one parcel was sent in `own`, and a repair that may convert it to cm.
data OwnUnitRepair {
  body: Text,
  own: Metric,
  own_names: List<UnitName>,  // Each name that the parcel's unit field has had, in order.
  stated: Map<UnitName, Metric>,
  list: Text = "/parcels",
  order_name: UnitName = :unit,
  shared_names: List<UnitName> = [],  // Once it's converted, each name of the order's unit field.
  rules: List<Text> = [],
}

// Returns false for an edit that would do nothing, or would overwrite something.
fn OwnUnitRepair.add(edit self, step: OwnUnitEdit) -> Bool {
  match step {
    :convert => {
      if not @shared_names.is_empty() { return false }
      @shared_names = [:unit, @order_name]
      @rules.push(by_order_unit(@list, convert("/size", "mm", "cm", "/{@order_name.name}")))
    }
    :rename(from, to) => {
      if @stated.has(to) { return false }
      unit = @stated.swap_remove(from) else return false
      @stated[to] = unit
      if @own_names.last() == some(from) { @own_names.push(to) }
      @rules.push(in_each(@list, rename("/{from.name}", "/{to.name}")))
    }
    :default(unit) => {
      if @stated.has(:unit) { return false }
      @stated[:unit] = unit
      @rules.push(in_each(@list, fill_in("/unit", json.quote(unit.name))))
    }
    :rename_list => {
      @rules.push(rename(@list, "{@list}_"))
      @list += "_"
    }
    :rename_order_unit => {
      if @order_name == :uom { return false }
      @order_name = :uom
      if not @shared_names.is_empty() { @shared_names.push(:uom) }
      @rules.push(rename("/unit", "/uom"))
    }
  }

  true
}

fn OwnUnitRepair.try_every_sequence(self, edits_left: Size) {
  is_misread = @own != :mm and @shared_names.any(name => @own_names.has(name))
  is_mislabeled = @shared_names.any(name => @stated.get(name) == some(:mm))
  outcome = repaired(@body, @rules)
  if is_misread or is_mislabeled {
    expect outcome.starts_with("{@list}/0/") and outcome.ends_with(": mixed_units")
  } else {
    expect outcome.contains(if @shared_names.is_empty() { `"size":25` } else { `"size":2.5` })
  }

  if edits_left == 0 { return }
  for step in own_unit_edits {
    var longer = copy self
    if longer.add(step) { longer.try_every_sequence(edits_left - 1) }
  }
}

test "in any sequence of up to six edits, a parcel fails just if it's misread or mislabeled" {
  set_time_limit(120s)
  (name, own) = (each(UnitName.unit, :uom), each(Metric.mm, :cm))
  parcel = json.object().put("size", 25).put(name.name, own.name).finish()
  body = json.object().put("unit", "mm").raw_list("parcels", [parcel]).finish()
  OwnUnitRepair {
    body,
    own,
    own_names: [name],
    stated: Map.of_pairs([(name, own)]),
  }.try_every_sequence(6)
}
