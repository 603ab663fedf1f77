// Repairs that convert several measurements under one unit field.
import json
import server/scenarios
import ./repair_rules { Rule }
import ./required { RequiredField }
import ./sample_rules {
  by_order_unit, convert, fill_in, in_each, Metric, rename, repaired, with_id, with_sorted_names,
}
import ./scenes {
  accept_lease, automate, claim_group, Desk, lease_one, open_desk, park, preview, reject_lease,
  release_preview, release_rules, require_field, with_server,
}
import ./trials

fn three_rules(from: Str = "inch", to: Str = "cm") -> List<Text> {
  ["/length", "/width", "/height"].map(field => convert(field, from, to))
}

const in_inches = `{"length":10,"width":8,"height":4,"unit":"in"}`
const in_cm = `{"length":25.4,"width":20.32,"height":10.16,"unit":"cm"}`

test "all three sizes are converted, in any order" {
  (a, b, c) = each((0, 1, 2), (0, 2, 1), (1, 0, 2), (1, 2, 0), (2, 0, 1), (2, 1, 0))
  rules = three_rules()
  expect repaired(in_inches, [rules[a], rules[b], rules[c]]) == in_cm
}

test "one repair serves orders in several units" {
  rules = three_rules() + three_rules("mm")
  expect repaired(in_inches, rules) == in_cm
  expect repaired(`{"length":100,"width":80,"height":40,"unit":"mm"}`, rules)
    == `{"length":10,"width":8,"height":4,"unit":"cm"}`
  kept = `{"length":30,"width":20,"height":10,"unit":"cm"}`
  expect repaired(kept, rules) == kept
}

const two_sizes = `{"length":10,"width":8,"unit":"in"}`

test "a size that's missing doesn't count, but one that isn't a number fails" {
  expect repaired(two_sizes, three_rules()) == `{"length":25.4,"width":20.32,"unit":"cm"}`
  expect repaired(`{"length":10,"width":8,"height":"n/a","unit":"in"}`, three_rules())
    == "/height: not_a_number"
}

fn parcels(items: [Text]) -> Text { json.object().raw_list("parcels", items).finish() }

fn in_parcels(rules: [Text]) -> List<Text> { rules.map(rule => in_each("/parcels", rule)) }

test "each parcel is judged by itself" {
  kept = `{"length":30,"width":20,"height":10,"unit":"cm"}`
  expect repaired(parcels([in_inches, kept]), in_parcels(three_rules())) == parcels([in_cm, kept])
}

test "sizes that would end up in different units fail" {
  rules = [convert("/length"), convert("/width", each("inch", "cm"), "mm")]
  expect repaired(two_sizes, rules) == "/unit: mixed_units"
  expect repaired(parcels([two_sizes, two_sizes]), in_parcels(rules))
    == "/parcels/0/unit: mixed_units"
}

test "a converted measurement can be converted onward" {
  rules = [convert("/weight", "lb", "kg"), convert("/weight", "kg", "g")]
  expect repaired(`{"weight":10,"unit":"lb"}`, rules) == `{"weight":4536,"unit":"g"}`
}

test "a measurement isn't converted twice, even under a new name" {
  body = `{"length":10,"unit":"in"}`
  expect repaired(body, [convert("/length"), convert("/length")]) == `{"length":25.4,"unit":"cm"}`
  expect repaired(body, [convert("/length"), rename("/length", "/len"), convert("/len")])
    == `{"unit":"cm","len":25.4}`
}

const at_its_word = convert("/length", unit_field: none)

test "a conversion with no unit field can't convert a size from a unit that it has left" {
  expect repaired(`{"length":10,"unit":"in"}`, [convert("/length"), at_its_word])
    == "/length: wrong_unit"
}

test "nor under a new name, even if the repair names no unit field" {
  rules = [at_its_word, rename("/length", "/len"), convert("/len", unit_field: none)]
  expect repaired(`{"length":10}`, rules) == "/len: wrong_unit"
  expect repaired(parcels([`{"length":10}`]), in_parcels(rules)) == "/parcels/0/len: wrong_unit"
}

test "otherwise it's taken at its word" {
  onward = [convert("/weight", "lb", "kg", none), convert("/weight", "kg", "g", none)]
  expect repaired(`{"weight":10}`, onward) == `{"weight":4536}`
  expect repaired(`{"length":25.4,"width":8,"unit":"cm"}`, [convert("/width", unit_field: none)])
    == `{"length":25.4,"width":20.32,"unit":"cm"}`
}

test "so it is for a default, or for a size that takes a converted one's name" {
  height = [fill_in("/height", "4"), convert("/height", unit_field: none)]
  expect repaired(two_sizes, three_rules() + height)
    == `{"length":25.4,"width":20.32,"unit":"cm","height":10.16}`
  rules = [at_its_word, rename("/length", "/len"), rename("/width", "/length"), at_its_word]
  expect repaired(two_sizes, rules) == `{"unit":"in","len":25.4,"length":20.32}`
}

test "a preview names the rule that would convert a size twice, and it's never sent back"
    with scenarios {
  with_server(() => {
    Desk { ann, mill, .. } = open_desk()
    require_field("/id")
    body = with_id(`{"length":10,"unit":"in"}`)
    group = park(mill, "acme", "2", body, "bad_unit").text_at("group")
    _ = park(mill, "acme", "3", `{"id":2,"length":10}`, "bad_unit")
    _ = claim_group(ann, group)
    shown = preview(ann, group, "{convert("/length")},{at_its_word}")
    expect shown.json_at("results.0.problems") == `[{"field":"/length","reason":"wrong_unit"}]`
    expect shown.int_at("results.0.failed_rule") == 1

    released = release_preview(ann, shown)
    expect released.json_at("released") == json.encode([shown.text_at("results.1.message")])
    expect automate(ann, group, released.text_at("repair")).status() == 200
    expect park(mill, "acme", "4", body, "bad_unit").text_at("status") == "parked"

    renamed = [at_its_word, rename("/length", "/len"), convert("/len", unit_field: none)]
    expect preview(ann, group, renamed.join(",")).int_at("results.0.failed_rule") == 2
  })
}

test "a measurement that no rule names is left alone" {
  expect repaired(two_sizes, [convert("/length")]) == `{"length":25.4,"width":8,"unit":"cm"}`
}

test "a size that takes a converted one's name is still in the message's unit" {
  rules = [convert("/length"), rename("/length", "/len"), rename("/width", "/length")]
  expect repaired(two_sizes, rules) == "/unit: mixed_units"
  expect repaired(two_sizes, rules + [convert("/length")])
    == `{"unit":"cm","len":25.4,"length":20.32}`
}

test "sizes that are split off after a conversion are in the message's unit" {
  split = `{"op":"split","field":"/end","separator":"x","into":["/width","/height"]}`
  body = `{"length":10,"end":"8x4","unit":"in"}`
  expect repaired(body, three_rules() + [split]) == "/unit: mixed_units"
  expect repaired(body, [convert("/length"), split] + three_rules())
    == `{"length":25.4,"unit":"cm","width":20.32,"height":10.16}`
}

test "a default is converted if it comes before its field's conversion, and not if it comes after" {
  height = fill_in("/height", "4")
  expect repaired(two_sizes, [convert("/length"), height] + three_rules())
    == `{"length":25.4,"width":20.32,"unit":"cm","height":10.16}`
  expect repaired(two_sizes, three_rules() + [height])
    == `{"length":25.4,"width":20.32,"unit":"cm","height":4}`
}

test "a default is in the old unit if nothing was converted, unless the new one is required" {
  rules = three_rules() + [fill_in("/height", "4")]
  body = `{"unit":"in"}`
  expect repaired(body, rules) == `{"unit":"in","height":4}`

  wanted = json.decode<List<RequiredField>>(`[{"field":"/unit","one_of":["cm"]}]`)
  expect repaired(body, rules, wanted) == "/unit: not_allowed"
}

test "a size and its unit can both be defaults" {
  rules = three_rules() + [fill_in("/height", "4"), fill_in("/unit", `"cm"`)]
  expect repaired(`{}`, rules) == `{"height":4,"unit":"cm"}`
}

test "a default can give a message its unit, but can't mislabel a converted size" {
  inches = fill_in("/unit", `"in"`)
  expect repaired(`{"length":10,"width":8,"height":4}`, [inches] + three_rules()) == in_cm
  expect repaired(in_inches, three_rules() + [rename("/unit", "/old"), inches])
    == "/unit: mixed_units"
}

test "a default in place of the message's unit field doesn't change what its sizes are in" {
  moved = rename("/unit", "/old")
  relabeled: List<Text> = each(
    [moved, fill_in("/unit", `"cm"`)],
    [moved, fill_in("/unit", `"hands"`)],
    [fill_in("/new", `"cm"`), moved, rename("/new", "/unit")],
  )

  body = `{"length":10,"unit":"in"}`
  expect repaired(body, relabeled + [convert("/length", "cm", "mm")]) == "/unit: mixed_units"
  expect repaired(body, relabeled + [convert("/length")])
    == `{"length":25.4,"old":"in","unit":"cm"}`
  expect repaired(
    parcels([`{"length":10}`, body]),
    in_parcels(relabeled + [convert("/length", "ft")]),
  ) == "/parcels/1/unit: mixed_units"
}

test "nor does it if what holds the unit field is renamed, before or after" {
  (unit_field, renames) = each(
    ("/box/unit", [rename("/box", "/old"), rename("/old/length", "/length")]),
    ("/new/unit", [rename("/box/unit", "/old"), rename("/box", "/new")]),
  )

  length = if unit_field == "/box/unit" { "/length" } else { "/new/length" }
  rules = renames[..] + [fill_in(unit_field, `"cm"`), convert(length, "cm", "mm", unit_field)]
  expect repaired(`{"box":{"length":10,"unit":"in"}}`, rules) == "{unit_field}: mixed_units"
}

test "nor if a rename that finds nothing gives the unit field another name" {
  moved = [rename("/unit", "/old"), convert("/length"), rename("/unit", "/uom")]
  expect repaired(two_sizes, moved[..] + [fill_in("/uom", `"cm"`)]) == "/uom: mixed_units"
}

test "nor if the default moves on, back to the name that it started with" {
  rules = [
    rename("/unit", "/old"),
    convert("/length", "cm"),
    fill_in("/new", `"cm"`),
    rename("/new", "/unit"),
    rename("/unit", "/new"),
  ]

  expect repaired(two_sizes, rules) == "/new: mixed_units"
}

test "a default can replace a unit that isn't known, or one that measures something else" {
  rules = [rename("/unit", "/old"), fill_in("/unit", `"in"`), convert("/length")]
  expect repaired(`{"length":10,"unit":"inchs"}`, rules)
    == `{"length":25.4,"old":"inchs","unit":"cm"}`
  expect repaired(`{"length":10,"unit":"kg"}`, rules) == `{"length":25.4,"old":"kg","unit":"cm"}`
}

test "unit fields that share a name in turn are kept apart" {
  rules = [
    convert("/length"),
    rename("/unit", "/length_unit"),
    rename("/per", "/unit"),
    convert("/weight", "lb", "kg"),
    rename("/unit", "/weight_unit"),
  ]

  expect repaired(`{"length":10,"unit":"in","weight":10,"per":"lb"}`, rules)
    == `{"length":25.4,"weight":4.536,"length_unit":"cm","weight_unit":"kg"}`
}

test "sizes in a unit that's missing or unknown are left alone" {
  body = each(`{"length":10,"width":8}`, `{"length":10,"width":8,"unit":"hands"}`)
  expect repaired(body, three_rules()) == body
}

test "a conversion with no unit field can't leave named sizes in the wrong units" {
  length = convert("/length", unit_field: none)
  body = each(two_sizes[..], `{"length":10,"unit":"in"}`, `{"length":10,"unit":"hands"}`)
  expect repaired(body, [length] + three_rules("ft")) == "/unit: mixed_units"
  expect repaired(
    `{"length":10,"width":8}`,
    [length, convert("/width", to: "mm", unit_field: none)] + three_rules(),
  ) == "/unit: mixed_units"
}

test "converting a neighbor doesn't give a size a unit that it never had" {
  rules = [
    convert("/length", unit_field: none),
    convert("/length", "cm", "mm"),
    convert("/width", "mm", "mm"),
  ]
  expect repaired(`{"length":10,"width":8}`, rules) == "/unit: mixed_units"
}

test "a converted measurement or its unit can be moved inside itself" {
  body = `{"length":10,"unit":"in"}`
  expect repaired(body, [convert("/length"), rename("/length", "/length/value")])
    == `{"unit":"cm","length":{"value":25.4}}`
  expect repaired(body, [convert("/length"), rename("/unit", "/unit/code")])
    == `{"length":25.4,"unit":{"code":"cm"}}`
}

test "a measurement that's named with two unit fields has to agree with those that it has" {
  rules = ["inch", "mm"].flat_map(from => [
    convert("/length", from),
    convert("/length", from, unit_field: "/uom"),
  ])
  expect repaired(`{"length":10,"unit":"ft","uom":"cm"}`, rules) == "/uom: mixed_units"
  expect repaired(`{"length":10,"unit":"mm"}`, rules) == `{"length":1,"unit":"cm"}`
  expect repaired(`{"length":10,"uom":"mm"}`, rules) == `{"length":1,"uom":"cm"}`
}

test "a size that was left behind isn't excused by whatever takes its unit field's name" {
  moved = [convert("/length"), convert("/width", "mm"), rename("/unit", "/old")]
  body = `{"length":10,"width":8,"unit":"in","per":"cm"}`
  expect repaired(body, moved[..] + [rename("/per", "/unit")]) == "/old: mixed_units"
  expect repaired(body, [convert("/length"), rename("/unit", "/old"), rename("/per", "/unit")])
    == `{"length":25.4,"width":8,"old":"cm","unit":"cm"}`
}

test "converting a size by one unit field doesn't hide that the other disagreed" {
  rules = [convert("/length"), convert("/length", "cm", "mm", "/uom")]
  expect repaired(`{"length":10,"unit":"mm","uom":"cm"}`, rules) == "/unit: mixed_units"

  both = rules[..] + [convert("/length", "mm", "mm")]
  expect repaired(`{"length":10,"unit":"cm","uom":"cm"}`, both)
    == `{"length":100,"unit":"mm","uom":"mm"}`
}

test "a size doesn't inherit the unit of a default that was split" {
  split = `{"op":"split","field":"/height","separator":"x","into":["/a","/b"]}`
  rules = [
    convert("/length"),
    convert("/height"),
    fill_in("/height", `"1x2"`),
    split,
    rename("/width", "/height"),
  ]
  expect repaired(two_sizes, rules) == "/unit: mixed_units"
}

test "nor the unit of a blank default that it replaces" {
  rules = [
    convert("/length"),
    convert("/height"),
    fill_in("/height", `""`),
    rename("/width", "/height"),
  ]
  expect repaired(two_sizes, rules) == "/unit: mixed_units"
}

test "a default can't relabel sizes by being split into the unit field" {
  split = `{"op":"split","field":"/gap","separator":" ","into":["/gap","/unit"]}`
  rules = [rename("/unit", "/old"), fill_in("/gap", `"2 cm"`), split]
  body = `{"length":10,"unit":"in"}`
  expect repaired(body, rules + [convert("/length", "cm", "mm")]) == "/unit: mixed_units"
  expect repaired(body, rules + [convert("/length")])
    == `{"length":25.4,"old":"in","gap":"2","unit":"cm"}`
}

test "a conversion doesn't overwrite a unit field that isn't a text" {
  rules = [convert("/length", unit_field: none), convert("/length", "cm", "mm")]
  expect repaired(`{"length":10,"unit":{"code":1}}`, rules) == "/unit: target_taken"
}

test "a message with mixed units is shown as failing, and is never sent back" with scenarios {
  with_server(() => {
    Desk { ann, mill, .. } = open_desk()
    require_field("/id")
    group = park(mill, "acme", "2", with_id(two_sizes), "bad_unit").text_at("group")
    _ = park(mill, "acme", "3", `{"id":2,"length":10,"unit":"in"}`, "bad_unit")
    _ = claim_group(ann, group)
    shown = preview(ann, group, "{convert("/length")},{convert("/width", to: "mm")}")
    expect shown.json_at("results.0.problems") == `[{"field":"/unit","reason":"mixed_units"}]`

    released = release_preview(ann, shown)
    expect released.json_at("released") == json.encode([shown.text_at("results.1.message")])
    expect automate(ann, group, released.text_at("repair")).status() == 200
    expect park(mill, "acme", "4", with_id(two_sizes), "bad_unit").text_at("status") == "parked"
  })
}

test "a worker gets all three sizes converted, by a release or automatically" with scenarios {
  with_server(() => {
    Desk { ann, mill, .. } = open_desk()
    require_field("/id")
    group = park(mill, "acme", "2", with_id(in_inches), "bad_unit").text_at("group")
    _ = claim_group(ann, group)
    shown = preview(ann, group, three_rules().join(","))
    expect shown.text_at("results.0.body") == with_id(in_cm)
    expect shown.int_at("results.0.changes.size") == 4

    repair = release_preview(ann, shown).text_at("repair")
    leased = lease_one(mill)
    expect leased.text_at("leases.0.body") == with_id(in_cm)
    _ = accept_lease(mill, leased)

    _ = automate(ann, group, repair)
    _ = park(
      mill,
      "acme",
      "3",
      `{"id":2,"length":20,"width":10,"height":5,"unit":"IN"}`,
      "bad_unit",
    )
    expect lease_one(mill).text_at("leases.0.body")
      == `{"id":2,"length":50.8,"width":25.4,"height":12.7,"unit":"cm"}`
  })
}

test "a second repair believes the first one's unit, unless it names no unit field" with scenarios {
  with_server(() => {
    Desk { ann, mill, .. } = open_desk()
    require_field("/unit")
    body = `{"length":10,"height":4,"unit":"in"}`
    group = park(mill, "acme", "2", body, "bad_unit").text_at("group")
    _ = release_rules(ann, group, convert("/length"))
    _ = reject_lease(mill, lease_one(mill), "bad_unit")

    by_unit = preview(ann, group, convert("/height"))
    expect by_unit.text_at("results.0.body") == `{"length":25.4,"height":4,"unit":"cm"}`
    expect by_unit.int_at("passed") == 1 and by_unit.json_at("results.0.changes") == "[]"
    expect preview(ann, group, convert("/height", unit_field: none)).text_at("results.0.body")
      == `{"length":25.4,"height":10.16,"unit":"cm"}`
  })
}

// ## Drawn repairs

type Side = length | width | height

// More than any drawn repair can drop.
const spare_zeros = 30

fn Side.number(self, zeros: Int) -> Text { "{Int(self) + 1}{"0".repeat(spare_zeros + zeros)}" }

type Name = length | width | height | unit | other | spare

type Edit =
  | convert(Name, Metric, Metric)
  | convert_by_moved_unit(Name, Metric, Metric)
  | convert_by_both(Name, Metric, Metric)
  | convert_two(Metric)
  | rename(Name, Name)
  | state_unit(Name, Metric)
  | state_unit_by_split(Name, Metric)
  | fill_with_blank(Name)

type Edits = List<Edit> where it.size <= 8

// A repair whose rules use and reuse a few names as they like, on a message whose sides are all in
// `unit`. Each side has a first digit of its own, which tells how long it really is, wherever it
// ends up.
type Shuffle {
  unit: Metric,
  rules: List<Rule> = [],
  unit_at: Name = :unit,  // Where the message's own unit field is by now.

  // Each conversion's measurement and unit field, by the names that it used and by their new ones.
  as_named: List<(Name, Name)> = [],
  as_moved: List<(Name, Name)> = [],
}

fn Shuffle.sent(self) -> Text {
  var sent = json.object().put("unit", @unit.name)
  for side in Side.all { sent = sent.raw(side.name, side.number(0)) }
  sent.finish()
}

fn Shuffle.add_rule(edit self, rule: Str) { @rules.push(json.decode_strict<Rule>(rule)) }

fn Shuffle.convert(edit self, name: Name, from: Metric, to: Metric, unit_field: Name = :unit) {
  @add_rule(convert("/{name.name}", from.name, to.name, "/{unit_field.name}"))
  @as_named.push((name, unit_field))
  @as_moved.push((name, unit_field))
}

// A rename says what a field is called from then on, even in a message that doesn't have it.
fn Shuffle.rename(edit self, from: Name, to: Name) {
  if @unit_at == from { @unit_at = to }
  for edit pair in @as_moved {
    if pair.0 == from { pair.0 = to }
    if pair.1 == from { pair.1 = to }
  }

  @add_rule(rename("/{from.name}", "/{to.name}"))
}

fn Shuffle.add(edit self, step: Edit) {
  match step {
    :convert(name, from, to) => @convert(name, from, to)
    :convert_by_moved_unit(name, from, to) => @convert(name, from, to, @unit_at)
    :convert_by_both(name, from, to) => {
      @convert(name, from, to, :spare)
      @convert(name, to, to, @unit_at)
    }
    :convert_two(to) => for name in [Name.length, :width] { @convert(name, @unit, to) }
    :rename(from, to) => @rename(from, to)
    :state_unit(name, unit) => @add_rule(fill_in("/{name.name}", json.quote(unit.name)))
    :state_unit_by_split(name, unit) => {
      @add_rule(fill_in("/note", json.quote("per {unit.name}")))
      split = json.object().put("op", "split").put("field", "/note").put("separator", " ")
      @add_rule(split.raw_list("into", [`"/note"`, json.quote("/{name.name}")]).finish())
    }
    :fill_with_blank(name) => @add_rule(fill_in("/{name.name}", `""`))
  }
}

// Returns the message if it passes with a named measurement that isn't the size its unit says.
fn Shuffle.wrong_result(self) -> Text? {
  :passed(passed) = trials.run(@sent(), @rules, []) else return none
  message = json.parse(passed.body).tree()
  for (name, unit_field) in @as_named + @as_moved {
    some(:number(number)) = message.get(name.name) else continue
    some(:text(written)) = message.get(unit_field.name) else continue
    if written.is_empty() { continue }
    stated = Metric.from_name(written) else panic("every other text is a unit")
    if not Side.all.any(side => number.source == side.number(@unit.zeros - stated.zeros)) {
      return "{passed.body} after {json.encode(@rules)}"
    }
  }

  none
}

test "no repair passes with a named measurement of the wrong size" (unit: Metric, edits: Edits) {
  var shuffle = Shuffle { unit }
  for step in edits {
    shuffle.add(step)
    expect shuffle.wrong_result() == none
  }
}

// Few drawn repairs move the unit field, refill its name and then convert, so these try every
// order.
const unit_edits: List<Edit> = [
  :convert(:length, :mm, :cm),
  :convert(:length, :cm, :m),
  :convert(:width, :cm, :cm),
  :convert_by_moved_unit(:width, :mm, :cm),
  :convert_by_both(:length, :cm, :mm),
  :rename(:unit, :other),
  :rename(:unit, :spare),
  :rename(:spare, :unit),
  :state_unit(:unit, :cm),
  :state_unit(:spare, :cm),
]

// These leave a name empty, and fill it again in each way.
const refill_edits: List<Edit> = [
  :convert(:length, :mm, :cm),
  :convert(:length, :cm, :m),
  :rename(:length, :other),
  :rename(:width, :length),
  :rename(:unit, :spare),
  :fill_with_blank(:length),
  :fill_with_blank(:unit),
  :state_unit(:unit, :cm),
  :state_unit_by_split(:unit, :cm),
]

fn try_every_order(shuffle: Shuffle, choices: [Edit], edits_left: Size) {
  expect shuffle.wrong_result() == none
  if edits_left == 0 { return }
  for step in choices {
    var longer = copy shuffle
    longer.add(step)
    try_every_order(longer, choices, edits_left - 1)
  }
}

test "no order of up to four edits around the unit field leaves a size wrong" {
  set_time_limit(120s)
  try_every_order(Shuffle { unit: :mm }, unit_edits, 4)
}

test "nor does any order of up to four edits that refill a name" {
  set_time_limit(120s)
  try_every_order(Shuffle { unit: :mm }, refill_edits, 4)
}

// Every conversion among `choices` is from mm to cm, so a size that loses two zeros had two.
fn expect_no_second_conversion(body: Str, rules: [Text], choices: [Text], rules_left: Size) {
  outcome = repaired(body, rules)
  if outcome.starts_with("\{") { expect outcome.contains(":10") and outcome.contains(":20") }
  if rules_left == 0 { return }
  for rule in choices {
    expect_no_second_conversion(body, rules + [rule], choices, rules_left - 1)
  }
}

test "no order of up to four rules converts a size twice, whatever it's called by then" {
  set_time_limit(120s)
  sizes = `{"length":100,"width":200,"unit":"mm"}`
  by_unit = convert("/length", "mm")
  choices: List<Text> = [
    by_unit,
    convert("/length", "mm", unit_field: none),
    convert("/box/side", "mm", unit_field: none),
    rename("/length", "/box/side"),
    rename("/box/side", "/length"),
    rename("/width", "/length"),
  ]

  expect_no_second_conversion(sizes, [], choices, 4)
  expect_no_second_conversion(
    `{"unit":"mm",` + parcels([`{}`, sizes])[1..],
    [],
    in_parcels(choices) + [by_order_unit("/parcels", by_unit)],
    4,
  )
}

// A model of one parcel, in which each side keeps its own unit and has no name to lose.
type Gap = missing | null | blank
data Sent { unit: Metric, gap: (Side, Gap)? }
data Measured { unit: Metric, zeros: Int = 0, is_converted: Bool = false }
data Parcel { stated: Metric, gap: (Side, Gap)?, sides: List<Measured> }

fn Sent.parcel(self) -> Parcel {
  Parcel { stated: @unit, gap: @gap, sides: Side.all.map(_ => Measured { unit: @unit }) }
}

fn Parcel.has(self, side: Side) -> Bool { @gap.map(gap => gap.0) != side }

// Returns false if the side has been converted, and would be again from some other unit.
fn Parcel.convert(edit self, side: Side, from: Metric, to: Metric, has_unit_field: Bool) -> Bool {
  was = @sides[Int(side)]
  if not @has(side) or (has_unit_field and was.unit != from) { return true }
  if was.is_converted and was.unit != from { return false }
  zeros = was.zeros + from.zeros - to.zeros
  @sides[Int(side)] = Measured { unit: to, zeros, is_converted: true }
  if has_unit_field { @stated = to }
  true
}

// A message with one parcel or a list of them, and the rules that it has been through.
data Shipment {
  parcels: List<Parcel>,
  is_list: Bool,
  holder_name: Text = "parcels",
  unit_name: Text = "unit",
  side_names: List<Text> = ["length", "width", "height"],
  named: List<Side> = [],
  rules: List<Text> = [],
  wrong_unit_at: Text? = none,
}

fn Shipment.body(self) -> Text {
  objects = @parcels.map(parcel => {
    var object = json.object().put(@unit_name, parcel.stated.name)
    for at, side in Side.all {
      value: Text = match parcel.gap {
        some((empty, :missing)) if empty == side => continue
        some((empty, :null)) if empty == side => "null"
        some((empty, :blank)) if empty == side => `" "`
        else => side.number(parcel.sides[at].zeros)
      }

      object = object.raw(@side_names[at], value)
    }

    object.finish()
  })

  held = if @is_list { "[{objects.join(",")}]" } else { objects[0] }
  json.object().raw(@holder_name, held).finish()
}

fn Shipment.pointer(self, name: Str) -> Text {
  if @is_list { "/{name}" } else { "/{@holder_name}/{name}" }
}

// The pointer that a problem gives for a field of that parcel.
fn Shipment.place(self, at: Int, name: Str) -> Text {
  if @is_list { "/{@holder_name}/{at}/{name}" } else { @pointer(name) }
}

fn Shipment.add_parcel_rule(edit self, rule: Str) {
  @rules.push(if @is_list { in_each("/{@holder_name}", rule) } else { rule })
}

fn Shipment.convert(edit self, side: Side, from: Metric, to: Metric, has_unit_field: Bool = true) {
  unit_field: Text? = if has_unit_field { @pointer(@unit_name) } else { none }
  @add_parcel_rule(convert(@pointer(@side_names[Int(side)]), from.name, to.name, unit_field))
  if has_unit_field { @named.push(side) }
  for at in 0..@parcels.size {
    if not @parcels[at].convert(side, from, to, has_unit_field) and @wrong_unit_at is none {
      @wrong_unit_at = @place(at, @side_names[Int(side)])
    }
  }
}

// Returns the new name, which begins with the old one.
fn Shipment.rename_in_parcels(edit self, name: Str) -> Text {
  @add_parcel_rule(rename(@pointer(name), @pointer("{name}_")))
  "{name}_"
}

type Step =
  | convert_all(Metric, Metric)
  | convert(Side, Metric, Metric)
  | convert_without_unit_field(Side, Metric, Metric)
  | rename_side(Side)
  | rename_unit
  | rename_holder

type Steps = List<Step> where it.size <= 8

fn Shipment.apply(edit self, step: Step) {
  match step {
    :convert_all(from, to) => for side in Side.all { @convert(side, from, to) }
    :convert(side, from, to) => @convert(side, from, to)
    :convert_without_unit_field(side, from, to) => @convert(side, from, to, has_unit_field: false)
    :rename_side(side) => @side_names[Int(side)] = @rename_in_parcels(@side_names[Int(side)])
    :rename_unit => @unit_name = @rename_in_parcels(@unit_name)
    :rename_holder => {
      @rules.push(rename("/{@holder_name}", "/{@holder_name}_"))
      @holder_name += "_"
    }
  }
}

fn Shipment.outcome(self) -> Text {
  if @wrong_unit_at is some(field) { return "{field}: wrong_unit" }
  mixed = @parcels.find_where(parcel => {
    @named.any(side => parcel.has(side) and parcel.sides[Int(side)].unit != parcel.stated)
  })

  at = mixed else return @body()
  "{@place(at, @unit_name)}: mixed_units"
}

test "repairs agree with a model of parcels" (first: Sent, second: Sent?, steps: Steps) {
  var shipment = Shipment { parcels: [first.parcel()], is_list: second is not none }
  if second is some(sent) { shipment.parcels.push(sent.parcel()) }
  body = shipment.body()
  for step in steps {
    shipment.apply(step)
    expect with_sorted_names(repaired(body, shipment.rules))
      == with_sorted_names(shipment.outcome())
  }
}
