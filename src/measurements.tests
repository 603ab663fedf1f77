// Repairs that convert several measurements under one unit field.
import server/scenarios
import ./required { RequiredField }
import ./sample_rules { convert, fill_in, in_parcels, rename, repaired, split, with_id }
import ./scenes {
  accept_lease, automate, claim_group, Desk, lease_one, open_desk, park, preview, reject_lease,
  release_preview, release_rules, require_field, with_server,
}

fn three_rules(from: Str = "inch", to: Str = "cm") -> List<Text> {
  ["/length", "/width", "/height"].map(field => convert(field, from, to))
}

const in_inches = `{"length":10,"width":8,"height":4,"unit":"in"}`
const in_cm = `{"length":25.4,"width":20.32,"height":10.16,"unit":"cm"}`

// ## Sizes that share a unit

test "all three sizes are converted, in any order" {
  (a, b, c) = each((0, 1, 2), (0, 2, 1), (1, 0, 2), (1, 2, 0), (2, 0, 1), (2, 1, 0))
  rules = three_rules()
  expect repaired(in_inches, [rules[a], rules[b], rules[c]]) == in_cm
}

test "one repair serves orders in several units" {
  rules = three_rules() + three_rules("mm")
  expect repaired(in_inches, rules) == in_cm
  expect repaired(`{"length":100,"width":80,"height":40,"unit":"mm"}`, rules)
    == `{"length":10,"width":8,"height":4,"unit":"cm"}`
  kept = `{"length":30,"width":20,"height":10,"unit":"cm"}`
  expect repaired(kept, rules) == kept
}

const two_sizes = `{"length":10,"width":8,"unit":"in"}`

test "a size that's missing doesn't count, but one that isn't a number fails" {
  expect repaired(two_sizes, three_rules()) == `{"length":25.4,"width":20.32,"unit":"cm"}`
  expect repaired(`{"length":10,"width":8,"height":"n/a","unit":"in"}`, three_rules())
    == "/height: not_a_number"
}

fn parcels(items: [Text]) -> Text { json.object().raw_list("parcels", items).finish() }

test "each parcel is judged by itself" {
  kept = `{"length":30,"width":20,"height":10,"unit":"cm"}`
  expect repaired(parcels([in_inches, kept]), in_parcels(three_rules())) == parcels([in_cm, kept])
}

test "sizes that would end up in different units fail" {
  rules = [convert("/length"), convert("/width", each("inch", "cm"), "mm")]
  expect repaired(two_sizes, rules) == "/unit: mixed_units"
  expect repaired(parcels([two_sizes, two_sizes]), in_parcels(rules))
    == "/parcels/0/unit: mixed_units"
}

// ## Converting a size again

test "a converted measurement can be converted onward" {
  rules = [convert("/weight", "lb", "kg"), convert("/weight", "kg", "g")]
  expect repaired(`{"weight":10,"unit":"lb"}`, rules) == `{"weight":4536,"unit":"g"}`
}

test "a measurement isn't converted twice, even under a new name" {
  body = `{"length":10,"unit":"in"}`
  expect repaired(body, [convert("/length"), convert("/length")]) == `{"length":25.4,"unit":"cm"}`
  expect repaired(body, [convert("/length"), rename("/length", "/len"), convert("/len")])
    == `{"unit":"cm","len":25.4}`
}

const at_its_word = convert("/length", unit_field: none)

test "a conversion with no unit field can't convert a size from a unit that it has left" {
  expect repaired(`{"length":10,"unit":"in"}`, [convert("/length"), at_its_word])
    == "/length: wrong_unit"
}

test "a renamed size can't be converted from a unit that it has left, even with no unit field" {
  rules = [at_its_word, rename("/length", "/len"), convert("/len", unit_field: none)]
  expect repaired(`{"length":10}`, rules) == "/len: wrong_unit"
  expect repaired(parcels([`{"length":10}`]), in_parcels(rules)) == "/parcels/0/len: wrong_unit"
}

test "a conversion with no unit field is taken at its word, unless the size has left that unit" {
  onward = [convert("/weight", "lb", "kg", none), convert("/weight", "kg", "g", none)]
  expect repaired(`{"weight":10}`, onward) == `{"weight":4536}`
  expect repaired(`{"length":25.4,"width":8,"unit":"cm"}`, [convert("/width", unit_field: none)])
    == `{"length":25.4,"width":20.32,"unit":"cm"}`
}

test "with no unit field, a default or a size that takes a converted one's name is converted" {
  height = [fill_in("/height", "4"), convert("/height", unit_field: none)]
  expect repaired(two_sizes, three_rules() + height)
    == `{"length":25.4,"width":20.32,"unit":"cm","height":10.16}`
  rules = [at_its_word, rename("/length", "/len"), rename("/width", "/length"), at_its_word]
  expect repaired(two_sizes, rules) == `{"unit":"in","len":25.4,"length":20.32}`
}

test "a preview names the rule that would convert a size twice, and it's never sent back"
    with scenarios {
  with_server(() => {
    Desk { ann, mill, .. } = open_desk()
    require_field("/id")
    body = with_id(`{"length":10,"unit":"in"}`)
    group = park(mill, "acme", "2", body, "bad_unit").text_at("group")
    _ = park(mill, "acme", "3", `{"id":2,"length":10}`, "bad_unit")
    _ = claim_group(ann, group)
    shown = preview(ann, group, "{convert("/length")},{at_its_word}")
    expect shown.json_at("results.0.problems") == `[{"field":"/length","reason":"wrong_unit"}]`
    expect shown.int_at("results.0.failed_rule") == 1

    released = release_preview(ann, shown)
    expect released.json_at("released") == json.encode([shown.text_at("results.1.message")])
    expect automate(ann, group, released.text_at("repair")).status() == 200
    expect park(mill, "acme", "4", body, "bad_unit").text_at("status") == "parked"

    renamed = [at_its_word, rename("/length", "/len"), convert("/len", unit_field: none)]
    expect preview(ann, group, renamed.join(",")).int_at("results.0.failed_rule") == 2
  })
}

// ## Sizes that are left alone, moved or split off

test "a measurement that no rule names is left alone" {
  expect repaired(two_sizes, [convert("/length")]) == `{"length":25.4,"width":8,"unit":"cm"}`
}

test "a size that takes a converted one's name is still in the message's unit" {
  rules = [convert("/length"), rename("/length", "/len"), rename("/width", "/length")]
  expect repaired(two_sizes, rules) == "/unit: mixed_units"
  expect repaired(two_sizes, rules + [convert("/length")])
    == `{"unit":"cm","len":25.4,"length":20.32}`
}

test "sizes that are split off after a conversion are in the message's unit" {
  splitting = split("/end", "x", ["/width", "/height"])
  body = `{"length":10,"end":"8x4","unit":"in"}`
  expect repaired(body, three_rules() + [splitting]) == "/unit: mixed_units"
  expect repaired(body, [convert("/length"), splitting] + three_rules())
    == `{"length":25.4,"unit":"cm","width":20.32,"height":10.16}`
}

// ## Defaults

test "a default is converted if it comes before its field's conversion, and not if it comes after" {
  height = fill_in("/height", "4")
  expect repaired(two_sizes, [convert("/length"), height] + three_rules())
    == `{"length":25.4,"width":20.32,"unit":"cm","height":10.16}`
  expect repaired(two_sizes, three_rules() + [height])
    == `{"length":25.4,"width":20.32,"unit":"cm","height":4}`
}

test "a default is in the old unit if nothing was converted, unless the new one is required" {
  rules = three_rules() + [fill_in("/height", "4")]
  body = `{"unit":"in"}`
  expect repaired(body, rules) == `{"unit":"in","height":4}`

  wanted = json.decode<List<RequiredField>>(`[{"field":"/unit","one_of":["cm"]}]`)
  expect repaired(body, rules, wanted) == "/unit: not_allowed"
}

test "a size and its unit can both be defaults" {
  rules = three_rules() + [fill_in("/height", "4"), fill_in("/unit", `"cm"`)]
  expect repaired(`{}`, rules) == `{"height":4,"unit":"cm"}`
}

test "a default can give a message its unit, but can't mislabel a converted size" {
  inches = fill_in("/unit", `"in"`)
  expect repaired(`{"length":10,"width":8,"height":4}`, [inches] + three_rules()) == in_cm
  expect repaired(in_inches, three_rules() + [rename("/unit", "/old"), inches])
    == "/unit: mixed_units"
}

test "a default in place of the message's unit field doesn't change what its sizes are in" {
  moved = rename("/unit", "/old")
  relabeled: List<Text> = each(
    [moved, fill_in("/unit", `"cm"`)],
    [moved, fill_in("/unit", `"hands"`)],
    [fill_in("/new", `"cm"`), moved, rename("/new", "/unit")],
  )

  body = `{"length":10,"unit":"in"}`
  expect repaired(body, relabeled + [convert("/length", "cm", "mm")]) == "/unit: mixed_units"
  expect repaired(body, relabeled + [convert("/length")])
    == `{"length":25.4,"old":"in","unit":"cm"}`
  expect repaired(
    parcels([`{"length":10}`, body]),
    in_parcels(relabeled + [convert("/length", "ft")]),
  ) == "/parcels/1/unit: mixed_units"
}

test "a default can't relabel sizes if what holds the unit field is renamed, before or after" {
  (unit_field, renames) = each(
    ("/box/unit", [rename("/box", "/old"), rename("/old/length", "/length")]),
    ("/new/unit", [rename("/box/unit", "/old"), rename("/box", "/new")]),
  )

  length = if unit_field == "/box/unit" { "/length" } else { "/new/length" }
  rules = renames[..] + [fill_in(unit_field, `"cm"`), convert(length, "cm", "mm", unit_field)]
  expect repaired(`{"box":{"length":10,"unit":"in"}}`, rules) == "{unit_field}: mixed_units"
}

test "a default can't relabel sizes if a rename that finds nothing renames the unit field" {
  moved = [rename("/unit", "/old"), convert("/length"), rename("/unit", "/uom")]
  expect repaired(two_sizes, moved[..] + [fill_in("/uom", `"cm"`)]) == "/uom: mixed_units"
}

test "a default can't relabel sizes by taking the unit field's name, and then its own again" {
  rules = [
    rename("/unit", "/old"),
    convert("/length", "cm"),
    fill_in("/new", `"cm"`),
    rename("/new", "/unit"),
    rename("/unit", "/new"),
  ]

  expect repaired(two_sizes, rules) == "/new: mixed_units"
}

test "a default can replace a unit that isn't known, or one that measures something else" {
  rules = [rename("/unit", "/old"), fill_in("/unit", `"in"`), convert("/length")]
  expect repaired(`{"length":10,"unit":"inchs"}`, rules)
    == `{"length":25.4,"old":"inchs","unit":"cm"}`
  expect repaired(`{"length":10,"unit":"kg"}`, rules) == `{"length":25.4,"old":"kg","unit":"cm"}`
}

// ## Unit fields that are moved, missing or more than one

test "unit fields that share a name in turn are kept apart" {
  rules = [
    convert("/length"),
    rename("/unit", "/length_unit"),
    rename("/per", "/unit"),
    convert("/weight", "lb", "kg"),
    rename("/unit", "/weight_unit"),
  ]

  expect repaired(`{"length":10,"unit":"in","weight":10,"per":"lb"}`, rules)
    == `{"length":25.4,"weight":4.536,"length_unit":"cm","weight_unit":"kg"}`
}

test "sizes in a unit that's missing or unknown are left alone" {
  body = each(`{"length":10,"width":8}`, `{"length":10,"width":8,"unit":"hands"}`)
  expect repaired(body, three_rules()) == body
}

test "a conversion with no unit field can't leave named sizes in the wrong units" {
  length = convert("/length", unit_field: none)
  body = each(two_sizes[..], `{"length":10,"unit":"in"}`, `{"length":10,"unit":"hands"}`)
  expect repaired(body, [length] + three_rules("ft")) == "/unit: mixed_units"
  expect repaired(
    `{"length":10,"width":8}`,
    [length, convert("/width", to: "mm", unit_field: none)] + three_rules(),
  ) == "/unit: mixed_units"
}

test "converting a neighbor doesn't give a size a unit that it never had" {
  rules = [
    convert("/length", unit_field: none),
    convert("/length", "cm", "mm"),
    convert("/width", "mm", "mm"),
  ]
  expect repaired(`{"length":10,"width":8}`, rules) == "/unit: mixed_units"
}

test "a converted measurement or its unit can be moved inside itself" {
  body = `{"length":10,"unit":"in"}`
  expect repaired(body, [convert("/length"), rename("/length", "/length/value")])
    == `{"unit":"cm","length":{"value":25.4}}`
  expect repaired(body, [convert("/length"), rename("/unit", "/unit/code")])
    == `{"length":25.4,"unit":{"code":"cm"}}`
}

test "a measurement that's named with two unit fields has to agree with those that it has" {
  rules = ["inch", "mm"].flat_map(from => [
    convert("/length", from),
    convert("/length", from, unit_field: "/uom"),
  ])
  expect repaired(`{"length":10,"unit":"ft","uom":"cm"}`, rules) == "/uom: mixed_units"
  expect repaired(`{"length":10,"unit":"mm"}`, rules) == `{"length":1,"unit":"cm"}`
  expect repaired(`{"length":10,"uom":"mm"}`, rules) == `{"length":1,"uom":"cm"}`
}

test "a size that was left behind isn't excused by whatever takes its unit field's name" {
  moved = [convert("/length"), convert("/width", "mm"), rename("/unit", "/old")]
  body = `{"length":10,"width":8,"unit":"in","per":"cm"}`
  expect repaired(body, moved[..] + [rename("/per", "/unit")]) == "/old: mixed_units"
  expect repaired(body, [convert("/length"), rename("/unit", "/old"), rename("/per", "/unit")])
    == `{"length":25.4,"width":8,"old":"cm","unit":"cm"}`
}

test "converting a size by one unit field doesn't hide that the other disagreed" {
  rules = [convert("/length"), convert("/length", "cm", "mm", "/uom")]
  expect repaired(`{"length":10,"unit":"mm","uom":"cm"}`, rules) == "/unit: mixed_units"

  both = rules[..] + [convert("/length", "mm", "mm")]
  expect repaired(`{"length":10,"unit":"cm","uom":"cm"}`, both)
    == `{"length":100,"unit":"mm","uom":"mm"}`
}

test "a conversion doesn't overwrite a unit field that isn't a text" {
  rules = [convert("/length", unit_field: none), convert("/length", "cm", "mm")]
  expect repaired(`{"length":10,"unit":{"code":1}}`, rules) == "/unit: target_taken"
}

// ## Names that are filled again

test "a size doesn't inherit the unit of a default that was split" {
  splitting = split("/height", "x", ["/a", "/b"])
  rules = [
    convert("/length"),
    convert("/height"),
    fill_in("/height", `"1x2"`),
    splitting,
    rename("/width", "/height"),
  ]
  expect repaired(two_sizes, rules) == "/unit: mixed_units"
}

test "a size doesn't inherit the unit of a blank default that it replaces" {
  rules = [
    convert("/length"),
    convert("/height"),
    fill_in("/height", `""`),
    rename("/width", "/height"),
  ]
  expect repaired(two_sizes, rules) == "/unit: mixed_units"
}

test "a default can't relabel sizes by being split into the unit field" {
  splitting = split("/gap", " ", ["/gap", "/unit"])
  rules = [rename("/unit", "/old"), fill_in("/gap", `"2 cm"`), splitting]
  body = `{"length":10,"unit":"in"}`
  expect repaired(body, rules + [convert("/length", "cm", "mm")]) == "/unit: mixed_units"
  expect repaired(body, rules + [convert("/length")])
    == `{"length":25.4,"old":"in","gap":"2","unit":"cm"}`
}

// ## Through the server

test "a message with mixed units is shown as failing, and is never sent back" with scenarios {
  with_server(() => {
    Desk { ann, mill, .. } = open_desk()
    require_field("/id")
    group = park(mill, "acme", "2", with_id(two_sizes), "bad_unit").text_at("group")
    _ = park(mill, "acme", "3", `{"id":2,"length":10,"unit":"in"}`, "bad_unit")
    _ = claim_group(ann, group)
    shown = preview(ann, group, "{convert("/length")},{convert("/width", to: "mm")}")
    expect shown.json_at("results.0.problems") == `[{"field":"/unit","reason":"mixed_units"}]`

    released = release_preview(ann, shown)
    expect released.json_at("released") == json.encode([shown.text_at("results.1.message")])
    expect automate(ann, group, released.text_at("repair")).status() == 200
    expect park(mill, "acme", "4", with_id(two_sizes), "bad_unit").text_at("status") == "parked"
  })
}

test "a worker gets all three sizes converted, by a release or automatically" with scenarios {
  with_server(() => {
    Desk { ann, mill, .. } = open_desk()
    require_field("/id")
    group = park(mill, "acme", "2", with_id(in_inches), "bad_unit").text_at("group")
    _ = claim_group(ann, group)
    shown = preview(ann, group, three_rules().join(","))
    expect shown.text_at("results.0.body") == with_id(in_cm)
    expect shown.int_at("results.0.changes.size") == 4

    repair = release_preview(ann, shown).text_at("repair")
    leased = lease_one(mill)
    expect leased.text_at("leases.0.body") == with_id(in_cm)
    _ = accept_lease(mill, leased)

    _ = automate(ann, group, repair)
    _ = park(
      mill,
      "acme",
      "3",
      `{"id":2,"length":20,"width":10,"height":5,"unit":"IN"}`,
      "bad_unit",
    )
    expect lease_one(mill).text_at("leases.0.body")
      == `{"id":2,"length":50.8,"width":25.4,"height":12.7,"unit":"cm"}`
  })
}

test "a second repair believes the first one's unit, unless it names no unit field" with scenarios {
  with_server(() => {
    Desk { ann, mill, .. } = open_desk()
    require_field("/unit")
    body = `{"length":10,"height":4,"unit":"in"}`
    group = park(mill, "acme", "2", body, "bad_unit").text_at("group")
    _ = release_rules(ann, group, convert("/length"))
    _ = reject_lease(mill, lease_one(mill), "bad_unit")

    by_unit = preview(ann, group, convert("/height"))
    expect by_unit.text_at("results.0.body") == `{"length":25.4,"height":4,"unit":"cm"}`
    expect by_unit.int_at("passed") == 1 and by_unit.json_at("results.0.changes") == "[]"
    expect preview(ann, group, convert("/height", unit_field: none)).text_at("results.0.body")
      == `{"length":25.4,"height":10.16,"unit":"cm"}`
  })
}
