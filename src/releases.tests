import json
import tasks
import server/scenarios { kill, move_clock, start }
import ./scenes {
  agent, claim_group, Desk, lease_one, open_desk, park, preview, release_preview, require_field,
  with_server,
}

with scenarios

test "a release sends back the messages that passed, as shown, and no others" {
  with_server(() => {
    Desk { ann, mill, group, message } = open_desk()
    failing = park(mill, "acme", "2", `{}`).text_at("id")
    foreign = park(mill, "globex", "1", `{"zip":"N1"}`).text_at("id")
    shown = preview(ann, group)
    late = park(mill, "acme", "3", `{"zip":"N3"}`).text_at("id")

    released = release_preview(ann, shown)
    expect released.json_at("released") == json.encode([message])
    attempts = ann.get("/messages/{message}/attempts")
    expect attempts.text_at("items.0.body") == shown.text_at("results.0.body")
    expect attempts.json_at("items.0.changes") == shown.json_at("results.0.changes")
    expect ann.get("/messages/{message}").text_at("status") == "released"
    expect ann.get("/messages/{message}").text_at("original") == `{"zip":"N1"}`
    expect ann.get("/repairs/{released.text_at("repair")}").text_at("agent") == "ann"
    for id in [failing, foreign, late] {
      expect ann.get("/messages/{id}").text_at("status") == "parked"
    }
  })
}

test "a group with nothing parked is only listed on request" {
  with_server(() => {
    Desk { ann, group, .. } = open_desk()
    _ = release_preview(ann, preview(ann, group))
    expect ann.get("/groups").int_at("items.size") == 0
    expect ann.get("/groups?include_empty=true").text_at("items.0.id") == group
  })
}

test "only the agent who made a preview releases it, while they hold the claim" {
  with_server(() => {
    Desk { ann, group, .. } = open_desk()
    (shown, bo) = (preview(ann, group), agent("bo"))
    expect release_preview(bo, shown).text_at("error") == "not_claimed"
    move_clock(1h)
    expect release_preview(ann, shown).text_at("error") == "not_claimed"
    _ = claim_group(bo, group)
    expect release_preview(bo, shown).text_at("error") == "not_your_preview"
  })
}

test "a preview can't be released once the required fields have changed" {
  with_server(() => {
    Desk { ann, group, .. } = open_desk()
    shown = preview(ann, group)
    require_field("/city")
    expect release_preview(ann, shown).text_at("error") == "stale_preview"
    expect release_preview(ann, preview(ann, group)).text_at("error") == "nothing_passed"

    require_field("/postcode")
    fresh = preview(ann, group)
    require_field("/postcode")  // This is no change.
    expect release_preview(ann, fresh).status() == 200
  })
}

test "a preview that overlaps a change of the required fields can't get round it" {
  with_server(() => {
    Desk { ann, group, message, .. } = open_desk()
    (shown, _) = simulate(only: [], () => {
      tasks.all(() => preview(ann, group), () => require_field("/city"))
    })

    refusal = if shown.int_at("passed") == 1 { "stale_preview" } else { "nothing_passed" }
    expect release_preview(ann, shown).text_at("error") == refusal
    expect ann.get("/messages/{message}").text_at("status") == "parked"
  })
}

test "a preview that's released twice at once is released once" {
  with_server(() => {
    Desk { ann, group, message, .. } = open_desk()
    shown = preview(ann, group)
    statuses =
      simulate(only: [], () => tasks.map_index(2, _ => release_preview(ann, shown).status()))
    expect statuses.sorted() == [200, 409]
    expect ann.get("/messages/{message}/attempts").int_at("items.size") == 1
  })
}

test "a release or a lease that's retried under its Idempotency-Key gets its first reply" {
  with_server(() => {
    Desk { ann, mill, group, message } = open_desk()
    second = park(mill, "acme", "2", `{"zip":"N2"}`).text_at("id")
    shown = preview(ann, group)
    retrying_ann = ann.with_header("idempotency-key", "release")
    (released, again) = (release_preview(retrying_ann, shown), release_preview(retrying_ann, shown))
    expect released.status() == 200 and again.status() == 200 and again.body == released.body
    refused = release_preview(ann, shown)
    expect refused.status() == 409 and refused.text_at("error") == "already_released"

    retrying_mill = mill.with_header("idempotency-key", "lease-1")
    leased = lease_one(retrying_mill)
    expect leased.text_at("leases.0.message") == message
    kill()
    start([])
    expect lease_one(retrying_mill).body == leased.body
    expect lease_one(mill.with_header("idempotency-key", "lease-2")).text_at("leases.0.message")
      == second
  })
}

test "a preview that overlaps a release can't send a message back a second time" {
  with_server(() => {
    Desk { ann, group, message, .. } = open_desk()
    shown = preview(ann, group)
    (first, overlapping) = simulate(only: [], () => {
      tasks.all(() => release_preview(ann, shown), () => preview(ann, group))
    })

    if overlapping.status() == 201 {
      expect (first.status(), release_preview(ann, overlapping).status()) is (200, 409) | (404, 200)
    }

    expect ann.get("/messages/{message}/attempts").int_at("items.size") == 1
  })
}
