// Tries drawn repairs on drawn orders, and checks both what a worker would read and what a model
// gives.
import json { Tree }
import ./sample_rules {
  by_order_unit, convert, in_each, Metric, rename, repaired, with_sorted_names,
}

type Load = parcels | pallets
type OwnUnit = missing | null | blank | stated(Metric)
type Items = List<OwnUnit> where it.size <= 2

// An order with a size and a unit, and two lists of items that each have a size.
data SentOrder { unit: Metric, parcels: Items, pallets: Items }

fn SentOrder.items(self, load: Load) -> Items {
  if load is :parcels { @parcels } else { @pallets }
}

fn OwnUnit.unit(self) -> Metric? {
  if self is :stated(unit) { unit } else { none }
}

// Every size starts with more zeros than a drawn repair can drop.
fn size_with(zeros: Int) -> Text { "1{"0".repeat(30 + zeros)}" }

fn item_json(size: Str, own: OwnUnit) -> Text {
  item = json.object().raw("size", size)
  match own {
    :missing => item.finish()
    :null => item.raw("unit", "null").finish()
    :blank => item.put("unit", " ").finish()
    :stated(unit) => item.put("unit", unit.name).finish()
  }
}

fn SentOrder.body(self) -> Text {
  var body = json.object().raw("size", size_with(0)).put("unit", @unit.name)
  for load in Load.all {
    body = body.raw_list(load.name, @items(load).map(own => item_json(size_with(0), own)))
  }

  body.finish()
}

// Which sizes a conversion names, and with which unit field.
type Target = total | by_own_unit(Load) | by_order_unit(Load)

type OrderStep =
  | convert(Target, Metric)
  | convert_from(Target, Metric, Metric)
  | rename_unit
  | rename(Load)

type OrderSteps = List<OrderStep> where it.size <= 8

// The rules so far, and the names that they've given the order's fields.
data OrderRepair {
  rules: List<Text> = [],
  named: List<Target> = [],
  unit_name: Text = "unit",
  list_names: List<Text> = ["parcels", "pallets"],
}

fn OrderRepair.list_name(self, load: Load) -> Str { @list_names[Int(load)] }

fn OrderRepair.convert(edit self, target: Target, from: Metric, to: Metric) {
  @named.push(target)
  by_order = convert("/size", from.name, to.name, "/{@unit_name}")
  @rules.push(match target {
    :total => by_order
    :by_own_unit(load) => in_each("/{@list_name(load)}", convert("/size", from.name, to.name))
    :by_order_unit(load) => by_order_unit("/{@list_name(load)}", by_order)
  })
}

// Returns the new name.
fn OrderRepair.rename(edit self, name: Str) -> Text {
  @rules.push(rename("/{name}", "/{name}_"))
  "{name}_"
}

// Most conversions start from the unit that the order was sent in, or few would do anything.
fn OrderRepair.add(edit self, step: OrderStep, sent: SentOrder) {
  match step {
    :convert(target, to) => @convert(target, sent.unit, to)
    :convert_from(target, from, to) => @convert(target, from, to)
    :rename_unit => @unit_name = @rename(@unit_name)
    :rename(load) => @list_names[Int(load)] = @rename(@list_names[Int(load)])
  }
}

fn unit_at(object: Tree, name: Str) -> Metric? { Metric.from_name(try object.get(name)?.as_text()) }

fn is_true_size(object: Tree, sent_in: Metric, read_in: Metric) -> Bool {
  object.get("size")?.json() == some(size_with(sent_in.zeros - read_in.zeros))
}

// A worker takes an item to be in its own unit, or else in the order's.
test "a worker reads every named size as what was sent" (sent: SentOrder, steps: OrderSteps) {
  var repair = OrderRepair {}
  for step in steps {
    repair.add(step, sent)
    passed = Tree.read_json(repaired(sent.body(), repair.rules)) else continue
    order_unit = unit_at(passed, repair.unit_name) else panic("it was sent with one")
    if repair.named.has(:total) { expect is_true_size(passed, sent.unit, order_unit) }
    for load in Load.all {
      some(:list(items)) = passed.get(repair.list_name(load)) else panic("it's a list")
      for at, own in sent.items(load) {
        is_changed = items[at].get("size")?.json() != some(size_with(0))
        if is_changed or repair.named.has(:by_own_unit(load)) {
          read_in = unit_at(items[at], "unit") else order_unit
          expect is_true_size(items[at], own.unit() else sent.unit, read_in)
        }

        if repair.named.has(:by_order_unit(load)) {
          expect is_true_size(items[at], sent.unit, order_unit)
        }
      }
    }
  }
}

// A model of an order, in which each size keeps its own unit and has no name to lose.
data Piece {
  own: OwnUnit = :missing,
  converted_to: Metric? = none,
  zeros: Int = 0,
  went_by_order: Bool = false,
}

// Returns whether it was in the unit `from`.
fn Piece.convert(edit self, given: Metric?, from: Metric, to: Metric) -> Bool {
  if (@converted_to else given) != from { return false }
  @converted_to = to
  @zeros += from.zeros - to.zeros
  true
}

data Model {
  sent: SentOrder,
  unit: Metric,
  total: Piece = Piece {},
  lists: List<List<Piece>>,
  has_skipped_an_item: Bool = false,
}

fn SentOrder.model(self) -> Model {
  Model {
    sent: self,
    unit: @unit,
    lists: Load.all.map(load => @items(load).map(own => Piece { own })),
  }
}

fn Model.convert(edit self, target: Target, from: Metric, to: Metric) {
  match target {
    :total => if @total.convert(@sent.unit, from, to) { @unit = to }
    :by_order_unit(load) => for edit piece in @lists[Int(load)] {
      if piece.convert(@sent.unit, from, to) {
        @unit = to
        piece.went_by_order = true
      }
    }
    :by_own_unit(load) => for at, edit piece in @lists[Int(load)] {
      given = @sent.items(load)[at].unit()
      if given is none and piece.converted_to is none { @has_skipped_an_item = true }
      if piece.convert(given, from, to) { piece.own = :stated(to) }
    }
  }
}

fn Model.is_mixed(self, named: [Target]) -> Bool {
  if @has_skipped_an_item and @unit != @sent.unit { return true }
  if named.has(:total) and (@total.converted_to else @sent.unit) != @unit { return true }
  for load in Load.all {
    (by_own, by_order) = (named.has(:by_own_unit(load)), named.has(:by_order_unit(load)))
    for at, piece in @lists[Int(load)] {
      given = @sent.items(load)[at].unit()
      if by_order and (piece.converted_to else @sent.unit) != @unit { return true }
      if by_own and piece.own is :stated(unit) and (piece.converted_to else given) != unit {
        return true
      }

      if by_own and by_order and given is some(unit) and unit != @sent.unit { return true }
      if piece.went_by_order {
        if given is some(unit) and unit != @sent.unit { return true }
        if piece.own is :stated(unit) and unit != @unit { return true }
      }
    }
  }

  false
}

fn Model.body(self, repair: OrderRepair) -> Text {
  var body = json.object().raw("size", size_with(@total.zeros)).put(repair.unit_name, @unit.name)
  for load in Load.all {
    items = @lists[Int(load)].map(piece => item_json(size_with(piece.zeros), piece.own))
    body = body.raw_list(repair.list_name(load), items)
  }

  body.finish()
}

test "repairs agree with a model of orders" (sent: SentOrder, steps: OrderSteps) {
  var repair = OrderRepair {}, model = sent.model()
  for step in steps {
    repair.add(step, sent)
    match step {
      :convert(target, to) => model.convert(target, sent.unit, to)
      :convert_from(target, from, to) => model.convert(target, from, to)
      :rename_unit | :rename(_) => {}
    }

    outcome = repaired(sent.body(), repair.rules)
    if model.is_mixed(repair.named) {
      expect outcome.ends_with(": mixed_units")
    } else {
      expect with_sorted_names(outcome) == with_sorted_names(model.body(repair))
    }
  }
}
