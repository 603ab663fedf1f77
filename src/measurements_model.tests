// Compares drawn repairs with a model of parcels, in which each side keeps its own unit and has no
// name to lose.
import json
import ./sample_rules { convert, in_each, Metric, rename, repaired, Side, with_sorted_names }

type Gap = missing | null | blank
data SentParcel { unit: Metric, gap: (Side, Gap)? }
data Measured { unit: Metric, zeros: Int = 0, is_converted: Bool = false }
data Parcel { stated: Metric, gap: (Side, Gap)?, sides: List<Measured> }

fn SentParcel.parcel(self) -> Parcel {
  Parcel { stated: @unit, gap: @gap, sides: Side.all.map(_ => Measured { unit: @unit }) }
}

fn Parcel.has(self, side: Side) -> Bool { @gap.map(gap => gap.0) != side }

// Returns false if the side has been converted, and would be again from some other unit.
fn Parcel.convert(edit self, side: Side, from: Metric, to: Metric, has_unit_field: Bool) -> Bool {
  was = @sides[Int(side)]
  if not @has(side) or (has_unit_field and was.unit != from) { return true }
  if was.is_converted and was.unit != from { return false }
  zeros = was.zeros + from.zeros - to.zeros
  @sides[Int(side)] = Measured { unit: to, zeros, is_converted: true }
  if has_unit_field { @stated = to }
  true
}

// A message with one parcel or a list of them, and the rules that it has been through.
data Shipment {
  parcels: List<Parcel>,
  is_list: Bool,
  holder_name: Text = "parcels",
  unit_name: Text = "unit",
  side_names: List<Text> = ["length", "width", "height"],
  named: List<Side> = [],
  rules: List<Text> = [],
  wrong_unit_at: Text? = none,
}

fn Shipment.body(self) -> Text {
  objects = @parcels.map(parcel => {
    var object = json.object().put(@unit_name, parcel.stated.name)
    for at, side in Side.all {
      value: Text = match parcel.gap {
        some((empty, :missing)) if empty == side => continue
        some((empty, :null)) if empty == side => "null"
        some((empty, :blank)) if empty == side => `" "`
        else => side.number(parcel.sides[at].zeros)
      }

      object = object.raw(@side_names[at], value)
    }

    object.finish()
  })

  held = if @is_list { "[{objects.join(",")}]" } else { objects[0] }
  json.object().raw(@holder_name, held).finish()
}

fn Shipment.pointer(self, name: Str) -> Text {
  if @is_list { "/{name}" } else { "/{@holder_name}/{name}" }
}

// The pointer that a problem gives for a field of that parcel.
fn Shipment.place(self, at: Int, name: Str) -> Text {
  if @is_list { "/{@holder_name}/{at}/{name}" } else { @pointer(name) }
}

fn Shipment.add_parcel_rule(edit self, rule: Str) {
  @rules.push(if @is_list { in_each("/{@holder_name}", rule) } else { rule })
}

fn Shipment.convert(edit self, side: Side, from: Metric, to: Metric, has_unit_field: Bool = true) {
  unit_field: Text? = if has_unit_field { @pointer(@unit_name) } else { none }
  @add_parcel_rule(convert(@pointer(@side_names[Int(side)]), from.name, to.name, unit_field))
  if has_unit_field { @named.push(side) }
  for at in 0..@parcels.size {
    if not @parcels[at].convert(side, from, to, has_unit_field) and @wrong_unit_at is none {
      @wrong_unit_at = @place(at, @side_names[Int(side)])
    }
  }
}

// Returns the new name, which begins with the old one.
fn Shipment.rename_in_parcels(edit self, name: Str) -> Text {
  @add_parcel_rule(rename(@pointer(name), @pointer("{name}_")))
  "{name}_"
}

type ParcelStep =
  | convert_all(Metric, Metric)
  | convert(Side, Metric, Metric)
  | convert_without_unit_field(Side, Metric, Metric)
  | rename_side(Side)
  | rename_unit
  | rename_holder

type ParcelSteps = List<ParcelStep> where it.size <= 8

fn Shipment.apply(edit self, step: ParcelStep) {
  match step {
    :convert_all(from, to) => for side in Side.all { @convert(side, from, to) }
    :convert(side, from, to) => @convert(side, from, to)
    :convert_without_unit_field(side, from, to) => @convert(side, from, to, has_unit_field: false)
    :rename_side(side) => @side_names[Int(side)] = @rename_in_parcels(@side_names[Int(side)])
    :rename_unit => @unit_name = @rename_in_parcels(@unit_name)
    :rename_holder => {
      @rules.push(rename("/{@holder_name}", "/{@holder_name}_"))
      @holder_name += "_"
    }
  }
}

fn Shipment.outcome(self) -> Text {
  if @wrong_unit_at is some(field) { return "{field}: wrong_unit" }
  mixed = @parcels.find_where(parcel => {
    @named.any(side => parcel.has(side) and parcel.sides[Int(side)].unit != parcel.stated)
  })

  at = mixed else return @body()
  "{@place(at, @unit_name)}: mixed_units"
}

test "repairs agree with a model of parcels" (
  first: SentParcel,
  second: SentParcel?,
  steps: ParcelSteps,
) {
  var shipment = Shipment { parcels: [first.parcel()], is_list: second is not none }
  if second is some(sent) { shipment.parcels.push(sent.parcel()) }
  body = shipment.body()
  for step in steps {
    shipment.apply(step)
    expect with_sorted_names(repaired(body, shipment.rules))
      == with_sorted_names(shipment.outcome())
  }
}
