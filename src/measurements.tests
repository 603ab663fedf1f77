// Repairs that convert several measurements under one unit field.
import json
import server/scenarios
import ./repair_rules { Rule }
import ./scenes {
  accept_lease, automate, claim_group, Desk, lease_one, open_desk, park, preview, release_preview,
  require_field, with_server,
}
import ./trials

fn convert(field: Str, from: Str = "inch", to: Str = "cm", unit_field: Text? = "/unit") -> Text {
  rule = json.object().put("op", "convert").put("field", field).put("from", from).put("to", to)
  rule.opt_text("unit_field", unit_field).finish()
}

fn three_rules(from: Str = "inch", to: Str = "cm") -> List<Text> {
  ["/length", "/width", "/height"].map(field => convert(field, from, to))
}

// Returns the message's JSON after the repair, or else its problems.
fn repaired(body: Str, rules: [Text]) -> Text {
  match trials.run(body, rules.map(rule => json.decode_strict<Rule>(rule)), []) {
    :passed(passed) => passed.body
    :failed(failed) => failed.problems.map(it => "{it.field}: {it.reason.name}").join(", ")
  }
}

const in_inches = `{"length":10,"width":8,"height":4,"unit":"in"}`
const in_cm = `{"length":25.4,"width":20.32,"height":10.16,"unit":"cm"}`

fn with_id(object: Str) -> Text { `{"id":1,` + object[1..] }

test "all three sizes are converted, in any order" {
  (a, b, c) = each((0, 1, 2), (0, 2, 1), (1, 0, 2), (1, 2, 0), (2, 0, 1), (2, 1, 0))
  rules = three_rules()
  expect repaired(in_inches, [rules[a], rules[b], rules[c]]) == in_cm
}

test "a worker gets all three sizes converted, by a release or automatically" with scenarios {
  with_server(() => {
    Desk { ann, mill, .. } = open_desk()
    require_field("/id")
    group = park(mill, "acme", "2", with_id(in_inches), "bad_unit").text_at("group")
    _ = claim_group(ann, group)
    shown = preview(ann, group, three_rules().join(","))
    expect shown.text_at("results.0.body") == with_id(in_cm)
    expect shown.int_at("results.0.changes.size") == 4

    repair = release_preview(ann, shown).text_at("repair")
    leased = lease_one(mill)
    expect leased.text_at("leases.0.body") == with_id(in_cm)
    _ = accept_lease(mill, leased)

    _ = automate(ann, group, repair)
    _ = park(
      mill,
      "acme",
      "3",
      `{"id":2,"length":20,"width":10,"height":5,"unit":"IN"}`,
      "bad_unit",
    )
    expect lease_one(mill).text_at("leases.0.body")
      == `{"id":2,"length":50.8,"width":25.4,"height":12.7,"unit":"cm"}`
  })
}
