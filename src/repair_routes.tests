import server/scenarios { kill, move_clock, start }
import ./sample_rules { fill_in }
import ./scenes {
  accept_lease, agent, automate, claim_group, counts, Desk, lease_one, Mistake, open_desk, outcomes,
  park, partly_shipped, preview, reject_lease, release_rules, release_wrong_rule, right_rule,
  weighing, with_server, worker,
}

with scenarios

test "a preview shows each message's changes and verdict, and leaves it parked" {
  with_server(() => {
    Desk { ann, mill, group, .. } = open_desk()
    _ = park(mill, "acme", "2", `{"city":"York"}`)
    _ = park(mill, "acme", "3", `{"zip":"N1","postcode":"N2"}`)
    _ = park(mill, "globex", "4", `{"zip":"N1"}`)

    shown = preview(ann, group)
    expect shown.int_at("passed") == 1 and shown.int_at("failed") == 2
    expect shown.text_at("results.0.body") == `{"postcode":"N1"}`
    expect shown.json_at("results.0.changes")
      == `[{"field":"/zip","before":"N1"},{"field":"/postcode","after":"N1"}]`
    expect shown.json_at("results.1.problems") == `[{"field":"/postcode","reason":"missing"}]`
    expect shown.text_at("results.2.problems.0.reason") == "target_taken"
    expect shown.int_at("results.2.failed_rule") == 0
    expect ann.get("/groups/{group}").int_at("parked") == 3
  })
}

test "a preview outlasts a crash, until the group's next one replaces it" {
  with_server(() => {
    Desk { ann, group, .. } = open_desk()
    shown = preview(ann, group, fill_in("/postcode", "1.0"))
    kill()
    start([])
    expect ann.get("/previews/{shown.text_at("id")}").body == shown.body
    expect preview(ann, group).status() == 201
    expect ann.get("/previews/{shown.text_at("id")}").status() == 404
  })
}

test "a preview needs a claim, a rule and some required fields" {
  with_server(() => {
    (ann, bo) = (agent("ann"), agent("bo"))
    group = park(worker(), "acme", "1", `{}`).text_at("group")
    _ = claim_group(ann, group)
    expect preview(ann, group).text_at("error") == "no_required_fields"
    scenes.require_field("/postcode")
    expect preview(ann, group, "").status() == 400
    expect preview(bo, group).text_at("error") == "not_claimed"
    move_clock(1h)
    expect preview(ann, group).text_at("error") == "not_claimed"
  })
}

test "a large group is previewed a part at a time" {
  with_server(() => {
    Desk { ann, mill, group, .. } = open_desk()
    for n in 2..=35 { _ = park(mill, "acme", "{n}", "a".repeat(65_536)) }
    first = preview(ann, group)
    expect first.int_at("results.size") == 33

    rest = preview(ann, group, after: first.text_at("next"))
    expect rest.int_at("results.size") == 2 and rest.text_at("results.0.reference") == "34"
    expect not rest.contains("next")
    expect preview(ann, group, after: rest.text_at("results.1.message")).text_at("error")
      == "nothing_parked"
  })
}

test "a repair counts and lists its attempts by outcome" {
  with_server(() => {
    Mistake { ann, mill, heavy, repair, ids } = partly_shipped()
    _ = park(mill, "acme", "5", weighing("10"), "heavy")
    expect outcomes(ann, repair) == `{"waiting":1,"taken":1,"accepted":1,"rejected":1,"recalled":0}`

    listed = ann.get("/repairs/{repair}/messages")
    expect listed.int_at("items.size") == 4
    for at, outcome in ["accepted", "rejected", "taken", "waiting"] {
      expect listed.text_at("items.{at}.id") == ids[at]
      expect listed.text_at("items.{at}.outcome") == outcome
      expect ann.get("/messages/{ids[at]}/attempts").text_at("items.0.outcome") == outcome

      kept = ann.get("/repairs/{repair}/messages?outcome={outcome}")
      expect kept.int_at("items.size") == 1 and kept.text_at("items.0.reference") == "{at + 1}"
    }

    expect listed.text_at("items.1.status") == "parked" and listed.text_at("items.1.group") != heavy
    expect ann.get("/repairs/{repair}/messages?outcome=recalled").int_at("items.size") == 0
    expect ann.get("/repairs/{repair}/messages?outcome=lost").status() == 400
    expect ann.get("/repairs/unknown/messages").status() == 404
  })
}

test "a repair's messages are listed a page at a time, with those that it sent automatically" {
  filter = each("", "&outcome=waiting")
  with_server(() => {
    Mistake { ann, mill, heavy, repair, .. } = release_wrong_rule(2)
    _ = automate(ann, heavy, repair)
    _ = park(mill, "acme", "3", weighing("10"), "heavy")
    expect outcomes(ann, repair) == counts(waiting: 3)

    path = "/repairs/{repair}/messages?limit=2{filter}"
    first = ann.get(path)
    rest = ann.get("{path}&from={first.text_at("next")}")
    expect first.int_at("items.size") == 2 and rest.int_at("items.size") == 1
    expect rest.text_at("items.0.reference") == "3" and rest.json_at("next") == "null"
  })
}

test "a later attempt doesn't change an earlier one's outcome" {
  with_server(() => {
    Mistake { ann, mill, repair, ids, .. } = release_wrong_rule()
    light = reject_lease(mill, lease_one(mill), "light").text_at("group")
    later = release_rules(ann, light, right_rule)
    _ = accept_lease(mill, lease_one(mill))
    expect outcomes(ann, repair) == counts(rejected: 1)
    expect outcomes(ann, later) == counts(accepted: 1)

    listed = ann.get("/repairs/{repair}/messages")
    expect listed.text_at("items.0.outcome") == "rejected"
    expect listed.text_at("items.0.status") == "accepted"
    expect ann.get("/messages/{ids[0]}/attempts").text_at("items.0.outcome") == "rejected"
  })
}
