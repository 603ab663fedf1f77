// Repairs of orders that state one unit for themselves and their parcels.
import server/scenarios { Reply, kill, start }
import ./sample_rules { by_order_unit, convert, fill_in, in_each, rename, repaired, split, with_id }
import ./scenes {
  accept_lease, admin, automate, claim_group, clear_group, Desk, lease_one, open_desk, park,
  preview, reject_lease, release_preview, release_rules, require_field, with_server,
}

const order = `{"weight":30,"unit":"lb","parcels":[{"weight":10},{"weight":20}]}`
const total_rule = convert("/weight", "lb", "kg")
const own_unit_rule = in_each("/parcels", total_rule)
const parcel_rule = by_order_unit("/parcels", total_rule)
const in_kg = `{"weight":13.608,"unit":"kg","parcels":[{"weight":4.536},{"weight":9.072}]}`

// ## Rules that name the order's unit

test "the total and the parcels share the order's unit, whichever comes first" {
  rules = each([total_rule, parcel_rule], [parcel_rule, total_rule])
  expect repaired(order, rules) == in_kg
  kept = order.replace("lb", "kg")
  expect repaired(kept, rules) == kept
}

test "the order's unit is only rewritten if a parcel is converted" {
  expect repaired(`{"unit":"LBS","parcels":[{"weight":10},{},{"weight":"20"}]}`, [parcel_rule])
    == `{"unit":"kg","parcels":[{"weight":4.536},{},{"weight":9.072}]}`
  kept = each(`{"unit":"lb","parcels":[]}`, `{"parcels":[{"weight":10}]}`, `{"unit":"lb"}`)
  expect repaired(kept, [parcel_rule]) == kept
}

test "parcels can't end up in another unit than the total" {
  to_grams = by_order_unit("/parcels", convert("/weight", each("lb", "kg"), "g"))
  expect repaired(order, [total_rule, to_grams]) == "/unit: mixed_units"
}

test "the order's unit field can be renamed between its conversions" {
  by_new_name = by_order_unit("/parcels", convert("/weight", "lb", "kg", "/weight_unit"))
  expect repaired(order, [total_rule, rename("/unit", "/weight_unit"), by_new_name])
    == `{"weight":13.608,"parcels":[{"weight":4.536},{"weight":9.072}],"weight_unit":"kg"}`
}

test "a default can give the order a unit, but can't overrule the one that it has" {
  expect repaired(`{"parcels":[{"weight":10}]}`, [fill_in("/unit", `"lb"`), parcel_rule])
    == `{"parcels":[{"weight":4.536}],"unit":"kg"}`

  relabeled = [rename("/unit", "/old"), fill_in("/unit", `"oz"`)]
  body = `{"unit":"lb","parcels":[{"weight":10}]}`
  expect repaired(body, relabeled[..] + [parcel_rule])
    == `{"parcels":[{"weight":4.536}],"old":"lb","unit":"kg"}`
  expect repaired(body, relabeled[..] + [by_order_unit("/parcels", convert("/weight", "oz", "kg"))])
    == "/unit: mixed_units"
}

test "a parcel's default is converted if it comes first, and is otherwise in the unit by then" {
  weight = in_each("/parcels", fill_in("/weight", "20"))
  body = order.replace(`{"weight":20}`, `{}`)
  expect repaired(body, [total_rule, weight, parcel_rule]) == in_kg
  expect repaired(body, [parcel_rule, weight, total_rule]) == in_kg.replace("9.072", "20")
  expect repaired(with_parcel(`{}`), [parcel_rule, weight, total_rule]) == "/unit: mixed_units"
}

test "a list that takes a converted one's name is still in the order's old unit" {
  rules = [parcel_rule, rename("/parcels", "/boxes"), rename("/pallets", "/parcels")]
  body = `{"unit":"lb","parcels":[{"weight":10}],"pallets":[{"weight":20}]}`
  expect repaired(body, rules) == "/unit: mixed_units"
  expect repaired(body, rules[..] + [parcel_rule])
    == `{"unit":"kg","boxes":[{"weight":4.536}],"parcels":[{"weight":9.072}]}`
}

test "a problem is on the parcel or on the order, wherever its field is" {
  expect repaired(with_parcel(`{"weight":"n/a"}`), [parcel_rule])
    == "/parcels/0/weight: not_a_number"
  rules = [
    in_each("/parcels", convert("/weight", "oz", "lb", none)),
    by_order_unit("/parcels", convert("/weight", "lb", "kg", "/parcels")),
  ]

  expect repaired(order, rules) == "/parcels: target_taken"
}

test "order_unit_field is refused without each, or with unit_field" with scenarios {
  rule =
    each(parcel_rule.replace(`"each":"/parcels",`, ""), `{"unit_field":"/unit",` + parcel_rule[1..])

  with_server(() => {
    Desk { ann, group, .. } = open_desk()
    refusal = preview(ann, group, rule)
    expect refusal.status() == 400 and refusal.contains("can only have order_unit_field with each")
  })
}

test "a worker gets the parcels converted, by a release or automatically, once" with scenarios {
  with_server(() => {
    Desk { ann, mill, .. } = open_desk()
    require_field("/id")
    group = park(mill, "acme", "2", with_id(order), "bad_unit").text_at("group")
    _ = park(mill, "acme", "3", with_id(order.replace("lb", "kg")), "bad_unit")
    _ = claim_group(ann, group)
    shown = preview(ann, group, "{total_rule},{parcel_rule}")
    expect shown.int_at("passed") == 2
    expect shown.int_at("results.0.changes.size") == 4
    expect shown.int_at("results.1.changes.size") == 0

    repair = release_preview(ann, shown).text_at("repair")
    for body in [in_kg[..], order.replace("lb", "kg")] {
      leased = lease_one(mill)
      expect leased.text_at("leases.0.body") == with_id(body)
      _ = accept_lease(mill, leased)
    }

    _ = automate(ann, group, repair)
    kill()
    start([])
    expect ann.get("/repairs/{repair}").text_at("rules.1.order_unit_field") == "/unit"
    _ = park(mill, "acme", "4", with_id(with_parcel(`{"weight":5}`, "lb", "5")), "bad_unit")
    leased = lease_one(mill)
    expect leased.text_at("leases.0.body")
      == with_id(with_parcel(`{"weight":2.268}`, "kg", "2.268"))
    expect reject_lease(mill, leased, "bad_unit").text_at("status") == "parked"
  })
}

// ## Parcels that aren't where a rule looks for them

fn holding(parcels: Str, unit: Str = "lb", weight: Str = "30") -> Text {
  json.object().raw("weight", weight).put("unit", unit).raw("parcels", parcels).finish()
}

// Expects the two rules to leave this order parked, on arrival and in a clearing. Returns their
// preview of it.
fn preview_left_parked(body: Str) -> Reply {
  Desk { ann, mill, .. } = open_desk()
  _ = admin().put("/required-fields", `{"fields":[{"field":"/unit","one_of":["kg"]}]}`)
  rules = "{total_rule},{parcel_rule}"
  group = park(mill, "acme", "2", order, "bad_unit").text_at("group")
  repair = release_rules(ann, group, rules)
  expect automate(ann, group, repair).status() == 200
  expect park(mill, "acme", "3", body, "bad_unit").text_at("status") == "parked"
  expect clear_group(ann, group, repair).int_at("sent_back") == 0
  preview(ann, group, rules)
}

test "a lone parcel fails its rule, and stays parked" with scenarios {
  parcels = each(`{"weight":30}`, "3")
  with_server(() => {
    shown = preview_left_parked(holding(parcels))
    expect shown.json_at("results.0.problems") == `[{"field":"/parcels","reason":"wrong_type"}]`
    expect shown.int_at("results.0.failed_rule") == 1
  })
}

test "a list inside the list fails, but a list that's null, blank or empty is skipped" {
  rules = [total_rule, parcel_rule]
  expect repaired(holding(`[[{"weight":30}]]`), rules) == "/parcels/0: wrong_type"
  skipped = each("null", `""`, "[]", "[[]]")
  expect repaired(holding(skipped), rules) == holding(skipped, "kg", "13.608")
}

test "without each, a lone parcel is converted and a listed one fails" {
  expect repaired(holding(`{"weight":30}`), [total_rule, convert("/parcels/weight", "lb", "kg")])
    == holding(`{"weight":13.608}`, "kg", "13.608")

  rules = [total_rule, convert(each("/parcels/weight", "/parcels/0/weight"), "lb", "kg")]
  expect repaired(holding(`[{"weight":30}]`), rules) == "/parcels: wrong_type"
  expect repaired(holding("[]"), rules) == holding("[]", "kg", "13.608")
}

// ## Parcels that state a unit, under a rule that goes by the order's

fn second_parcel_in(unit: Str) -> Text {
  holding(`[{"weight":10},{"weight":9,"unit":` + unit + "}]")
}

test "a parcel whose own unit isn't the order's, before or after, stays parked" with scenarios {
  unit = each(`"kg"`, `"LBS"`)
  with_server(() => {
    shown = preview_left_parked(second_parcel_in(unit))
    expect shown.json_at("results.0.problems")
      == `[{"field":"/parcels/1/unit","reason":"mixed_units"}]`
    expect not shown.contains("failed_rule")
  })
}

test "a parcel's own unit only counts if it's a known one of the same kind" {
  unit = each(`"box"`, `"cm"`, "null")
  expect repaired(second_parcel_in(unit), [total_rule, parcel_rule])
    == holding(`[{"weight":4.536},{"weight":4.082,"unit":` + unit + "}]", "kg", "13.608")
}

test "a parcel's own unit doesn't count under another name, or if the parcel isn't converted" {
  rules = [total_rule, parcel_rule]
  expect repaired(with_parcel(`{"weight":9,"uom":"kg"},{"unit":"oz"}`), rules)
    == with_parcel(`{"weight":4.082,"uom":"kg"},{"unit":"oz"}`, "kg", "13.608")
  kept = with_parcel(`{"weight":9,"unit":"lb"}`, "kg")
  expect repaired(kept, rules) == kept
}

test "a parcel that agrees with the order passes if its own unit is rewritten too" {
  rules = [total_rule, parcel_rule, in_each("/parcels", convert("/weight", "kg", "kg"))]
  expect repaired(second_parcel_in(`"LBS"`), rules)
    == holding(`[{"weight":4.536,"unit":"kg"},{"weight":4.082,"unit":"kg"}]`, "kg", "13.608")
  expect repaired(second_parcel_in(`"kg"`), rules) == "/parcels/1/unit: mixed_units"
}

test "only the first parcel that disagrees is listed, whichever rule converted it" {
  rules = [parcel_rule, by_order_unit("/parcels", convert("/tare", "lb", "kg"))]
  expect repaired(with_parcel(`{"tare":1,"unit":"kg"},{"weight":9,"unit":"kg"}`), rules)
    == "/parcels/0/unit: mixed_units"
}

test "renaming the order's unit field first doesn't hide a parcel's" {
  by_new_name = by_order_unit("/parcels", convert("/weight", "lb", "kg", "/per"))
  rules = [rename("/unit", "/per"), rename("/uom", "/per"), by_new_name]
  expect repaired(second_parcel_in(each(`"kg"`, `"lb"`)), rules) == "/parcels/1/unit: mixed_units"
}

test "a unit that's split off a parcel's weight is its own" {
  splitting = split("/weight", " ", ["/weight", "/unit"])
  expect repaired(with_parcel(`{"weight":"9 kg"}`), [in_each("/parcels", splitting), parcel_rule])
    == "/parcels/0/unit: mixed_units"
}

// ## Rules that look for a parcel's own unit

test "parcels with no unit can't be left in pounds under an order in kilograms" {
  rules = each([total_rule, own_unit_rule], [own_unit_rule, total_rule])
  expect repaired(order, rules) == "/unit: mixed_units"
}

test "parcels that have their own units go by those" {
  body = `{"weight":30,"unit":"lb","parcels":[{"weight":10,"unit":"lb"},{"weight":9,"unit":"kg"}]}`
  expect repaired(body, each([total_rule, own_unit_rule], [own_unit_rule, total_rule]))
    == `{"weight":13.608,"unit":"kg","parcels":[{"weight":4.536,"unit":"kg"},{"weight":9,"unit":"kg"}]}`
}

fn with_parcel(parcel: Str, unit: Str = "lb", weight: Str = "30") -> Text {
  holding("[{parcel}]", unit, weight)
}

test "only a parcel that has the measurement, and no unit at all, goes by the order's" {
  rules = [total_rule, own_unit_rule]
  lacking = each(`{"weight":10,"unit":null}`, `{"weight":10,"unit":" "}`)
  expect repaired(with_parcel(lacking), rules) == "/unit: mixed_units"

  other = each(`{}`, `{"weight":null}`, `{"weight":10,"unit":"stone"}`, "3")
  expect repaired(with_parcel(other), rules) == with_parcel(other, "kg", "13.608")
}

test "parcels with no unit pass if the order's unit stays as it was" {
  parcel = `{"weight":10}`
  kept = with_parcel(parcel, "kg")
  expect repaired(order, [own_unit_rule]) == order
  expect repaired(kept, [total_rule, own_unit_rule]) == kept
  expect repaired(with_parcel(parcel, "KGS"), [convert("/weight", "kg", "kg"), own_unit_rule])
    == kept
  expect repaired(order, [total_rule, own_unit_rule, convert("/weight", "kg", "lb")])
    == order.replace("30", "30.001")
}

test "parcels with no unit pass if they get one, are converted first or go by another pointer" {
  sent = with_parcel(`{"weight":10}`)
  (first, parcel) = each(
    (fill_in("/unit", `"lb"`), `{"weight":4.536,"unit":"kg"}`),
    (convert("/weight", "lb", "kg", none), `{"weight":4.536}`),
  )

  expect repaired(sent, [in_each("/parcels", first), total_rule, own_unit_rule])
    == with_parcel(parcel, "kg", "13.608")
  expect repaired(sent, [total_rule, in_each("/parcels", convert("/weight", "lb", "kg", "/per"))])
    == with_parcel(`{"weight":10}`, "kg", "13.608")
}

test "renaming the order's unit field doesn't hide parcels that were left alone" {
  moved = rename("/unit", "/per")
  by_new_name = convert("/weight", "lb", "kg", "/per")
  rules = each(
    [total_rule, own_unit_rule, moved],
    [total_rule, moved, own_unit_rule],
    [own_unit_rule, moved, by_new_name],
    [moved, by_new_name, own_unit_rule],
    [total_rule, moved, in_each("/parcels", by_new_name)],
  )

  expect repaired(order, rules) == "/per: mixed_units"
}

test "a unit field that's wrong in two ways is listed once" {
  rules = [total_rule, convert("/tare", "oz", "kg"), own_unit_rule]
  expect repaired(`{"tare":1,` + order[1..], rules) == "/unit: mixed_units"
}

test "a preview lists the order's unit, then a parcel's, then the required fields" with scenarios {
  with_server(() => {
    Desk { ann, mill, .. } = open_desk()
    body = `{"weight":30,"tare":1,"unit":"lb",`
      + `"parcels":[{"weight":10},{"weight":9,"unit":"kg"},{"weight":8,"unit":"oz"}]}`
    group = park(mill, "acme", "2", body, "bad_unit").text_at("group")
    _ = claim_group(ann, group)
    shown = preview(ann, group, "{total_rule},{parcel_rule},{convert("/tare", "oz", "kg")}")
    expect shown.json_at("results.0.problems")
      == `[{"field":"/unit","reason":"mixed_units"},`
        + `{"field":"/parcels/1/unit","reason":"mixed_units"},`
        + `{"field":"/postcode","reason":"missing"}]`
    expect not shown.contains("failed_rule")
    expect shown.json_at("results.0.changes")
      == `[{"field":"/weight","before":30,"after":13.608},`
        + `{"field":"/unit","before":"lb","after":"kg"},`
        + `{"field":"/parcels/0/weight","before":10,"after":4.536},`
        + `{"field":"/parcels/1/weight","before":9,"after":4.082},`
        + `{"field":"/parcels/2/weight","before":8,"after":3.629}]`
  })
}
