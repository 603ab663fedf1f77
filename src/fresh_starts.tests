// Starting again from the original.
import json
import server/scenarios { kill, start }
import ./sample_rules { convert, fill_in }
import ./scenes {
  automate, claim_group, lease_one, Mistake, park, partly_shipped, preview, preview_from_original,
  recall_repair, reject_lease, release_preview, release_rules, release_wrong_rule, right_rule,
  weighing, with_server,
}

with scenarios

test "a fresh start drops the wrong repair, and recalling it brings that version back" {
  with_server(() => {
    Mistake { ann, mill, repair, ids, .. } = partly_shipped()
    _ = recall_repair(ann, repair)
    light = ann.get("/messages/{ids[1]}").text_at("group")
    _ = claim_group(ann, light)
    ordinary = preview(ann, light, right_rule)
    expect ordinary.text_at("results.0.problems.0.reason") == "recalled_version"
    expect ordinary.json_at("results.0.drops") == "[]"
    expect ordinary.json_at("from_original") == "false"

    fresh = preview_from_original(ann, light, right_rule)
    expect fresh.text_at("results.0.body") == weighing("4.536")
    expect fresh.json_at("results.0.changes") == `[{"field":"/weight","before":10,"after":4.536}]`
    expect fresh.json_at("results.0.drops") == json.encode([repair])
    expect fresh.json_at("from_original") == "true"
    kill()
    start([])
    expect ann.get("/previews/{fresh.text_at("id")}").body == fresh.body

    recalled = recall_repair(ann, release_preview(ann, fresh).text_at("repair"))
    expect recalled.json_at("from_original") == "true"
    expect ann.get("/repairs/{repair}").json_at("from_original") == "false"
    shown = ann.get("/messages/{ids[1]}")
    expect shown.text_at("group") == light and shown.text_at("body") == weighing("0.283")
    expect shown.text_at("errors.0.code") == "light"

    again = preview_from_original(ann, light, right_rule)
    expect again.json_at("results") == fresh.json_at("results")
    _ = release_preview(ann, again)
    leased = lease_one(mill)
    expect leased.text_at("leases.0.body") == weighing("4.536")
    expect leased.int_at("leases.0.attempt") == 3
    attempts = ann.get("/messages/{ids[1]}/attempts")
    expect [0, 1, 2].map(at => attempts.json_at("items.{at}.from_original"))
      == ["false", "true", "true"]

    _ = reject_lease(mill, leased, "light")
    expect preview(ann, light, convert("/weight", "kg", "g", none)).text_at("results.0.body")
      == weighing("4536")
  })
}

test "a result drops the repairs since the last fresh start, oldest first, even if it fails" {
  with_server(() => {
    Mistake { ann, mill, heavy, .. } = release_wrong_rule()
    _ = reject_lease(mill, lease_one(mill), "heavy")
    fresh = release_preview(ann, preview_from_original(ann, heavy, right_rule)).text_at("repair")
    _ = reject_lease(mill, lease_one(mill), "heavy")
    _ = recall_repair(ann, release_rules(ann, heavy, fill_in("/a", "1")))
    later = release_rules(ann, heavy, fill_in("/b", "1"))
    _ = reject_lease(mill, lease_one(mill), "heavy")
    _ = park(mill, "acme", "2", weighing("10"), "heavy")

    shown = preview_from_original(ann, heavy, fill_in("/weight/net", "1"))
    expect shown.int_at("failed") == 2
    expect shown.json_at("results.0.drops") == json.encode([fresh, later])
    expect shown.json_at("results.1.drops") == "[]"
  })
}

test "an automatic fresh start only runs on a message that has had no attempt" {
  with_server(() => {
    Mistake { ann, mill, .. } = release_wrong_rule()
    leased = lease_one(mill)
    group = park(mill, "acme", "2", weighing("10"), "no_country").text_at("group")
    _ = claim_group(ann, group)
    fresh = release_preview(ann, preview_from_original(ann, group, fill_in("/country", `"GB"`)))
    _ = automate(ann, group, fresh.text_at("repair"))
    expect reject_lease(mill, leased, "no_country").text_at("status") == "parked"

    id = park(mill, "acme", "3", weighing("10"), "no_country").text_at("id")
    attempts = ann.get("/messages/{id}/attempts")
    expect attempts.text_at("items.0.body") == `{"id":1,"weight":10,"country":"GB"}`
    expect attempts.json_at("items.0.from_original") == "true"
  })
}
