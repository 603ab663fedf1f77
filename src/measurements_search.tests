// Searches many repairs for one that passes with a size that's wrong, or was converted twice.
import json
import ./repair_rules { Rule }
import ./sample_rules {
  by_order_unit, convert, decoded, fill_in, in_parcels, Metric, rename, repaired, Side, split,
}
import ./trials

// ## Sizes that aren't what their unit says

type Name = length | width | height | unit | other | spare

type SidesEdit =
  | convert(Name, Metric, Metric)
  | convert_by_moved_unit(Name, Metric, Metric)
  | convert_by_both(Name, Metric, Metric)
  | convert_two(Metric)
  | rename(Name, Name)
  | state_unit(Name, Metric)
  | state_unit_by_split(Name, Metric)
  | fill_with_blank(Name)

type SidesEdits = List<SidesEdit> where it.size <= 8

// A repair whose rules use and reuse a few names as they like, on a message whose sides are all in
// `unit`. Each side has a first digit of its own, which tells how long it really is, wherever it
// ends up.
type SidesRepair {
  unit: Metric,
  rules: List<Rule> = [],
  unit_at: Name = :unit,  // Where the message's own unit field is by now.

  // Each conversion's measurement and unit field, by the names that it used and by their new ones.
  as_named: List<(Name, Name)> = [],
  as_moved: List<(Name, Name)> = [],
}

fn SidesRepair.sent(self) -> Text {
  var sent = json.object().put("unit", @unit.name)
  for side in Side.all { sent = sent.raw(side.name, side.number(0)) }
  sent.finish()
}

fn SidesRepair.add_rule(edit self, rule: Str) { @rules += decoded([rule]) }

fn SidesRepair.convert(edit self, name: Name, from: Metric, to: Metric, unit_field: Name = :unit) {
  @add_rule(convert("/{name.name}", from.name, to.name, "/{unit_field.name}"))
  @as_named.push((name, unit_field))
  @as_moved.push((name, unit_field))
}

// A rename says what a field is called from then on, even in a message that doesn't have it.
fn SidesRepair.rename(edit self, from: Name, to: Name) {
  if @unit_at == from { @unit_at = to }
  for edit pair in @as_moved {
    if pair.0 == from { pair.0 = to }
    if pair.1 == from { pair.1 = to }
  }

  @add_rule(rename("/{from.name}", "/{to.name}"))
}

fn SidesRepair.add(edit self, step: SidesEdit) {
  match step {
    :convert(name, from, to) => @convert(name, from, to)
    :convert_by_moved_unit(name, from, to) => @convert(name, from, to, @unit_at)
    :convert_by_both(name, from, to) => {
      @convert(name, from, to, :spare)
      @convert(name, to, to, @unit_at)
    }
    :convert_two(to) => for name in [Name.length, :width] { @convert(name, @unit, to) }
    :rename(from, to) => @rename(from, to)
    :state_unit(name, unit) => @add_rule(fill_in("/{name.name}", json.quote(unit.name)))
    :state_unit_by_split(name, unit) => {
      @add_rule(fill_in("/note", json.quote("per {unit.name}")))
      @add_rule(split("/note", " ", ["/note", "/{name.name}"]))
    }
    :fill_with_blank(name) => @add_rule(fill_in("/{name.name}", `""`))
  }
}

// Returns the message if it passes with a named measurement that isn't the size its unit says.
fn SidesRepair.wrong_result(self) -> Text? {
  :passed(passed) = trials.run(@sent(), @rules, []) else return none
  message = json.parse(passed.body).tree()
  for (name, unit_field) in @as_named + @as_moved {
    some(:number(number)) = message.get(name.name) else continue
    some(:text(written)) = message.get(unit_field.name) else continue
    if written.is_empty() { continue }
    stated = Metric.from_name(written) else panic("every other text is a unit")
    if not Side.all.any(side => number.source == side.number(@unit.zeros - stated.zeros)) {
      return "{passed.body} after {json.encode(@rules)}"
    }
  }

  none
}

test "no repair passes with a named measurement of the wrong size" (
  unit: Metric,
  edits: SidesEdits,
) {
  var repair = SidesRepair { unit }
  for step in edits {
    repair.add(step)
    expect repair.wrong_result() == none
  }
}

// Few drawn repairs move the unit field, refill its name and then convert, so these try every
// sequence.
const unit_edits: List<SidesEdit> = [
  :convert(:length, :mm, :cm),
  :convert(:length, :cm, :m),
  :convert(:width, :cm, :cm),
  :convert_by_moved_unit(:width, :mm, :cm),
  :convert_by_both(:length, :cm, :mm),
  :rename(:unit, :other),
  :rename(:unit, :spare),
  :rename(:spare, :unit),
  :state_unit(:unit, :cm),
  :state_unit(:spare, :cm),
]

// These leave a name empty, and fill it again in each way.
const refill_edits: List<SidesEdit> = [
  :convert(:length, :mm, :cm),
  :convert(:length, :cm, :m),
  :rename(:length, :other),
  :rename(:width, :length),
  :rename(:unit, :spare),
  :fill_with_blank(:length),
  :fill_with_blank(:unit),
  :state_unit(:unit, :cm),
  :state_unit_by_split(:unit, :cm),
]

fn try_every_sequence(repair: SidesRepair, choices: [SidesEdit], edits_left: Size) {
  expect repair.wrong_result() == none
  if edits_left == 0 { return }
  for step in choices {
    var longer = copy repair
    longer.add(step)
    try_every_sequence(longer, choices, edits_left - 1)
  }
}

test "no sequence of up to four edits around the unit field leaves a size wrong" {
  set_time_limit(120s)
  try_every_sequence(SidesRepair { unit: :mm }, unit_edits, 4)
}

test "no sequence of up to four edits that refill a name leaves a size wrong" {
  set_time_limit(120s)
  try_every_sequence(SidesRepair { unit: :mm }, refill_edits, 4)
}

// ## Sizes that are converted twice

// Every conversion among `choices` is from mm to cm, so a size that loses two zeros had two.
fn expect_no_second_conversion(body: Str, rules: [Text], choices: [Text], rules_left: Size) {
  outcome = repaired(body, rules)
  if outcome.starts_with("\{") { expect outcome.contains(":10") and outcome.contains(":20") }
  if rules_left == 0 { return }
  for rule in choices {
    expect_no_second_conversion(body, rules + [rule], choices, rules_left - 1)
  }
}

test "no sequence of up to four rules converts a size twice, whatever it's called by then" {
  set_time_limit(120s)
  sizes = `{"length":100,"width":200,"unit":"mm"}`
  by_unit = convert("/length", "mm")
  choices: List<Text> = [
    by_unit,
    convert("/length", "mm", unit_field: none),
    convert("/box/side", "mm", unit_field: none),
    rename("/length", "/box/side"),
    rename("/box/side", "/length"),
    rename("/width", "/length"),
  ]

  expect_no_second_conversion(sizes, [], choices, 4)
  expect_no_second_conversion(
    json.object().put("unit", "mm").raw_list("parcels", [`{}`, sizes]).finish(),
    [],
    in_parcels(choices) + [by_order_unit("/parcels", by_unit)],
    4,
  )
}
