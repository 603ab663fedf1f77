import tasks
import server/scenarios { Reply, TestClient, move_clock }
import ./sample_rules { fill_in }
import ./scenes {
  accept_lease, claim_group, Desk, lease_one, open_desk, park, preview, reject_lease,
  release_preview, with_server, worker,
}

with scenarios

fn released_desk() -> Desk {
  desk = open_desk()
  expect release_preview(desk.ann, preview(desk.ann, desk.group)).status() == 200
  desk
}

test "a worker gets the previewed bytes, and never again once it has accepted them" {
  with_server(() => {
    Desk { ann, mill, group, message } = open_desk()
    shown = preview(ann, group)
    expect lease_one(mill).int_at("leases.size") == 0
    _ = release_preview(ann, shown)

    leased = lease_one(mill)
    expect leased.text_at("leases.0.body") == shown.text_at("results.0.body")
    expect accept_lease(mill, leased).text_at("status") == "accepted"
    expect reject_lease(mill, leased).text_at("error") == "stale_receipt"
    expect park(mill, "acme", "1", `{"zip":"N1"}`).text_at("status") == "accepted"
    move_clock(1h)
    expect lease_one(mill).int_at("leases.size") == 0
    expect ann.get("/messages/{message}").text_at("original") == `{"zip":"N1"}`
  })
}

test "workers who ask at once don't get the same message" {
  with_server(() => {
    mill = released_desk().mill
    counts =
      simulate(only: [], () => tasks.map_index(3, _ => lease_one(mill).int_at("leases.size")))
    expect counts.sum() == 1
  })
}

test "a silent worker's message goes to another after five minutes, and only that one can report" {
  with_server(() => {
    (slow, quick) = (released_desk().mill, worker("quick"))
    lost = lease_one(slow)
    move_clock(299s)
    expect lease_one(quick).int_at("leases.size") == 0
    move_clock(1s)
    taken = lease_one(quick)
    expect taken.text_at("leases.0.message") == lost.text_at("leases.0.message")
    expect reject_lease(slow, lost).text_at("error") == "stale_receipt"

    move_clock(1h)
    expect accept_lease(quick, taken).status() == 200
  })
}

test "a message that fails again is parked by its new fault, and repaired from its last version" {
  with_server(() => {
    Desk { ann, mill, group, message } = released_desk()
    first = lease_one(mill)
    next_group = reject_lease(mill, first, "no_country").text_at("group")
    expect next_group != group
    shown = ann.get("/messages/{message}")
    expect shown.text_at("errors.0.code") == "no_country"
    expect shown.text_at("original_errors.0.code") == "no_postcode"
    expect shown.text_at("body") == `{"postcode":"N1"}`

    _ = claim_group(ann, next_group)
    _ = release_preview(ann, preview(ann, next_group, fill_in("/country", `"GB"`)))
    second = lease_one(mill)
    expect second.text_at("leases.0.body") == `{"postcode":"N1","country":"GB"}`
    expect second.int_at("leases.0.attempt") == 2
    expect accept_lease(mill, first).text_at("error") == "stale_receipt"
    expect ann.get("/messages/{message}/attempts").text_at("items.0.errors.0.code") == "no_country"
  })
}

fn reject_with_detail(by: TestClient, leased: Reply, detail: Str) -> Reply {
  reported = json.object().put("code", "bad").put("detail", detail).finish()
  report =
    json.object().put("receipt", leased.text_at("leases.0.receipt")).raw_list("errors", [reported])
  by.post("/messages/{leased.text_at("leases.0.message")}/reject", report.finish())
}

test "a rejection whose detail is too long is refused, and doesn't use up its receipt" {
  with_server(() => {
    Desk { ann, mill, message, .. } = released_desk()
    leased = lease_one(mill)
    expect reject_with_detail(mill, leased, "a".repeat(2_001)).status() == 400
    expect ann.get("/messages/{message}").text_at("status") == "released"
    expect reject_with_detail(mill, leased, "a".repeat(2_000)).status() == 200
    expect ann.get("/messages/{message}").text_at("status") == "parked"
  })
}

test "a worker gets 10 leases, unless it asks for 1 to 20" {
  with_server(() => {
    Desk { ann, mill, group, .. } = open_desk()
    for n in 2..=51 { _ = park(mill, "acme", "{n}", `{"zip":"N1"}`) }
    expect release_preview(ann, preview(ann, group)).int_at("released.size") == 51
    for limit in [0, 21] {
      expect mill.post("/leases?limit={limit}", "").status() == 400
    }

    expect mill.post("/leases", "").int_at("leases.size") == 10
    expect mill.post("/leases?limit=20", "").int_at("leases.size") == 20
  })
}
