import server/scenarios { kill, move_clock, start }
import ./scenes { agent, claim_group, Desk, open_desk, park, preview, with_server, worker }

with scenarios

test "a preview shows each message's changes and verdict, and leaves it parked" {
  with_server(() => {
    Desk { ann, mill, group, .. } = open_desk()
    _ = park(mill, "acme", "2", `{"city":"York"}`)
    _ = park(mill, "acme", "3", `{"zip":"N1","postcode":"N2"}`)
    _ = park(mill, "globex", "4", `{"zip":"N1"}`)

    shown = preview(ann, group)
    expect shown.int_at("passed") == 1 and shown.int_at("failed") == 2
    expect shown.text_at("results.0.body") == `{"postcode":"N1"}`
    expect shown.json_at("results.0.changes")
      == `[{"field":"/zip","before":"N1"},{"field":"/postcode","after":"N1"}]`
    expect shown.json_at("results.1.problems") == `[{"field":"/postcode","reason":"missing"}]`
    expect shown.text_at("results.2.problems.0.reason") == "target_taken"
    expect shown.int_at("results.2.failed_rule") == 0
    expect ann.get("/groups/{group}").int_at("parked") == 3
  })
}

test "a preview outlasts a crash, until the group's next one replaces it" {
  with_server(() => {
    Desk { ann, group, .. } = open_desk()
    shown = preview(ann, group, `{"op":"default","field":"/postcode","value":1.0}`)
    kill()
    start([])
    expect ann.get("/previews/{shown.text_at("id")}").body == shown.body
    expect preview(ann, group).status() == 201
    expect ann.get("/previews/{shown.text_at("id")}").status() == 404
  })
}

test "a preview needs a claim, a rule and some required fields" {
  with_server(() => {
    (ann, bo) = (agent("ann"), agent("bo"))
    group = park(worker(), "acme", "1", `{}`).text_at("group")
    _ = claim_group(ann, group)
    expect preview(ann, group).text_at("error") == "no_required_fields"
    scenes.require_field("/postcode")
    expect preview(ann, group, "").status() == 400
    expect preview(bo, group).text_at("error") == "not_claimed"
    move_clock(1h)
    expect preview(ann, group).text_at("error") == "not_claimed"
  })
}

test "a large group is previewed a part at a time" {
  with_server(() => {
    Desk { ann, mill, group, .. } = open_desk()
    for n in 2..=35 { _ = park(mill, "acme", "{n}", "a".repeat(65_536)) }
    first = preview(ann, group)
    expect first.int_at("results.size") == 33

    rest = preview(ann, group, after: first.text_at("next"))
    expect rest.int_at("results.size") == 2 and rest.text_at("results.0.reference") == "34"
    expect not rest.contains("next")
    expect preview(ann, group, after: rest.text_at("results.1.message")).text_at("error")
      == "nothing_parked"
  })
}
