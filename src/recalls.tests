import json
import tasks
import server/scenarios { move_clock, power_loss, start }
import ./sample_rules { convert }
import ./scenes {
  accept_lease, admin, agent, automate, Backlog, build_backlog, claim_group, clear_group, counts,
  lease_one, Mistake, outcomes, park, partly_shipped, preview, preview_from_original, recall_repair,
  reject_lease, release_preview, release_rules, release_wrong_rule, right_rule, weighing,
  with_server, wrong_rule,
}

with scenarios

test "any agent's recall parks what no worker has leased, and the next repair starts from there" {
  is_restarted = each(false, true)
  with_server(() => {
    Mistake { ann, mill, heavy, repair, ids } = partly_shipped()
    expect not ann.get("/repairs/{repair}").contains("recalled_")
    recalled = recall_repair(agent("Bob"), repair)
    after_recall = counts(taken: 1, accepted: 1, rejected: 1, recalled: 1)
    expect recalled.status() == 200 and recalled.json_at("outcomes") == after_recall
    expect recalled.text_at("recalled_by") == "Bob" and recalled.is_time_near("recalled_at", 0s)
    if is_restarted {
      power_loss()
      start([])
    }

    expect ann.get("/repairs/{repair}").body == recalled.body
    expect ann.get("/groups/{heavy}").text_at("claimed.agent") == "Ann"
    shown = ann.get("/messages/{ids[3]}")
    expect shown.text_at("status") == "parked" and shown.text_at("group") == heavy
    expect shown.text_at("body") == weighing("10") and shown.text_at("errors.0.code") == "heavy"
    expect shown.int_at("attempts") == 1
    attempts = ann.get("/messages/{ids[3]}/attempts")
    expect attempts.text_at("items.0.body") == weighing("0.283")
    expect attempts.text_at("items.0.outcome") == "recalled"
    expect ann.get("/repairs/{repair}/messages?outcome=recalled").text_at("items.0.id") == ids[3]
    expect lease_one(mill).int_at("leases.size") == 0

    move_clock(1m)
    again = recall_repair(ann, repair)
    expect again.status() == 200 and again.body == recalled.body

    _ = release_rules(ann, heavy, right_rule)
    leased = lease_one(mill)
    expect leased.text_at("leases.0.body") == weighing("4.536")
    expect leased.int_at("leases.0.attempt") == 2
    expect outcomes(ann, repair) == after_recall
  })
}

test "a taken attempt carries on, whether its lease runs out before the recall or after it" {
  runs_out_first = each(false, true)
  with_server(() => {
    Mistake { ann, mill, repair, ids, .. } = partly_shipped()
    if runs_out_first { move_clock(5m) }
    _ = recall_repair(ann, repair)
    if not runs_out_first { move_clock(5m) }
    expect ann.get("/messages/{ids[2]}/attempts").text_at("items.0.outcome") == "taken"

    leased = mill.post("/leases", "")
    expect leased.int_at("leases.size") == 1 and leased.text_at("leases.0.message") == ids[2]
    expect leased.text_at("leases.0.body") == weighing("0.283")
    _ = accept_lease(mill, leased)
    expect outcomes(ann, repair) == counts(accepted: 2, rejected: 1, recalled: 1)
  })
}

test "a recall leaves another repair's attempt alone, even one that builds on it" {
  with_server(() => {
    Mistake { ann, mill, repair, .. } = release_wrong_rule()
    light = reject_lease(mill, lease_one(mill), "light").text_at("group")
    later = release_rules(ann, light, right_rule)
    expect recall_repair(ann, repair).json_at("outcomes") == counts(rejected: 1)
    expect outcomes(ann, later) == counts(waiting: 1)
    expect lease_one(mill).text_at("leases.0.body") == weighing("0.128")
  })
}

test "a recall turns its repair off for good, leaves another on, and isn't an arrival" {
  is_replaced = each(false, true)
  with_server(() => {
    Mistake { ann, mill, heavy, repair, .. } = release_wrong_rule()
    _ = park(mill, "acme", "2", weighing("10"), "heavy")
    other = release_rules(ann, heavy, `{"op":"default","field":"/country","value":"GB"}`)
    _ = automate(ann, heavy, repair)
    _ = park(mill, "acme", "3", weighing("10"), "heavy")
    if is_replaced { _ = automate(ann, heavy, other) }

    expect recall_repair(agent("Bob"), repair).json_at("outcomes") == counts(recalled: 2)
    group = ann.get("/groups/{heavy}")
    expect group.int_at("parked") == 2 and group.contains("automatic") == is_replaced
    refused = automate(ann, heavy, repair)
    expect refused.status() == 409 and refused.text_at("error") == "recalled"
    expect park(mill, "acme", "3", weighing("10"), "heavy").text_at("status") == "parked"
    expect park(mill, "acme", "4", weighing("10"), "heavy").text_at("status")
      == if is_replaced { "released" } else { "parked" }
  })
}

test "turning a recalled repair on gets not_claimed or wrong_repair before it gets recalled" {
  with_server(() => {
    (Backlog { ann, mill, group, repair, fixable, .. }, bob) = (build_backlog(), agent("bob"))
    _ = automate(ann, group, repair)
    _ = bob.delete("/groups/{group}/automatic")
    _ = clear_group(ann, group, repair, after: fixable[0])
    _ = recall_repair(ann, repair)
    other = park(mill, "globex", "1", `{"zip":"N1"}`).text_at("group")
    _ = claim_group(ann, other)

    refusals = [
      automate(bob, group, repair),
      automate(ann, other, repair),
      automate(ann, group, repair),
    ]
    expect refusals.all(reply => reply.status() == 409)
    expect refusals.map(reply => reply.text_at("error"))
      == ["not_claimed", "wrong_repair", "recalled"]
  })
}

test "a preview that was saved before a recall releases just what it showed" {
  with_server(() => {
    Mistake { ann, mill, heavy, repair, ids } = release_wrong_rule()
    late = park(mill, "acme", "2", weighing("20"), "heavy").text_at("id")
    shown = preview(ann, heavy, right_rule)
    _ = recall_repair(ann, repair)
    released = release_preview(ann, shown)
    expect released.int_at("released.size") == 1 and released.text_at("released.0") == late
    expect lease_one(mill).text_at("leases.0.body") == shown.text_at("results.0.body")
    expect ann.get("/messages/{ids[0]}").text_at("status") == "parked"
  })
}

test "redoing a recalled repair fails the order that's built on it, until a fresh start" {
  with_server(() => {
    Mistake { ann, mill, heavy, repair, ids } = release_wrong_rule(2)
    _ = reject_lease(mill, lease_one(mill), "heavy")
    _ = recall_repair(ann, repair)
    shown = preview(ann, heavy, right_rule)
    expect shown.json_at("results.0.problems") == `[{"field":"","reason":"recalled_version"}]`
    expect shown.json_at("results.0.changes") == "[]" and not shown.contains("failed_rule")
    expect release_preview(ann, shown).json_at("released") == json.encode([ids[1]])
    expect lease_one(mill).text_at("leases.0.body") == weighing("4.536")

    fresh = preview_from_original(ann, heavy, right_rule)
    expect release_preview(ann, fresh).json_at("released") == json.encode([ids[0]])
    leased = lease_one(mill)
    expect leased.text_at("leases.0.body") == weighing("4.536")
    _ = reject_lease(mill, leased, "heavy")
    expect preview(ann, heavy, convert("/weight", "kg", "g", none)).text_at("results.0.body")
      == weighing("4536")
  })
}

test "a recall puts a preview that builds on its repair out of date, but not a fresh start" {
  is_fresh = each(false, true)
  with_server(() => {
    Mistake { ann, mill, heavy, repair, .. } = release_wrong_rule(2)
    _ = reject_lease(mill, lease_one(mill), "heavy")
    shown = if is_fresh {
      preview_from_original(ann, heavy, right_rule)
    } else {
      preview(ann, heavy, right_rule)
    }

    _ = recall_repair(ann, repair)
    power_loss()
    start([])
    (released, leased) = (release_preview(ann, shown), lease_one(mill))
    if is_fresh {
      expect leased.text_at("leases.0.body") == weighing("4.536")
    } else {
      expect shown.text_at("results.0.body") == weighing("0.128")
      expect released.status() == 409 and released.text_at("error") == "stale_preview"
      expect leased.int_at("leases.size") == 0
    }
  })
}

test "only a released repair can be recalled, and only by an agent" {
  with_server(() => {
    Mistake { ann, mill, heavy, repair, .. } = release_wrong_rule()
    _ = park(mill, "acme", "2", weighing("10"), "heavy")
    expect recall_repair(ann, "unknown").status() == 404
    expect recall_repair(ann, preview(ann, heavy, wrong_rule).text_at("id")).status() == 404
    for caller in [mill, admin()] {
      expect recall_repair(caller, repair).status() == 403
      expect caller.get("/repairs/{repair}/messages").status() == 403
    }

    expect outcomes(ann, repair) == counts(waiting: 1)
  })
}

test "of a lease and a recall at once, only one gets each attempt" {
  with_server(() => {
    Mistake { ann, mill, repair, ids, .. } = release_wrong_rule(3)
    (first, _, second) = simulate(only: [], () => {
      tasks.all(() => lease_one(mill), () => recall_repair(ann, repair), () => lease_one(mill))
    })

    leases = [first, second].filter(reply => reply.int_at("leases.size") == 1)
    for id in ids {
      was_leased = leases.any(reply => reply.text_at("leases.0.message") == id)
      expect ann.get("/messages/{id}/attempts").text_at("items.0.outcome")
        == if was_leased { "taken" } else { "recalled" }
    }

    move_clock(5m)
    expect mill.post("/leases", "").int_at("leases.size") == leases.size
  })
}

test "nothing that overlaps a recall leaves its repair on, or an attempt waiting" {
  with_server(() => {
    Mistake { ann, mill, heavy, repair, .. } = release_wrong_rule()
    bob = agent("Bob")
    _ = automate(ann, heavy, repair)
    replies = simulate(only: [], () => tasks.map_index(4, n => match n {
      0 => recall_repair(ann, repair)
      1 => recall_repair(bob, repair)
      2 => automate(ann, heavy, repair)
      else => park(mill, "acme", "2", weighing("10"), "heavy")
    }))

    expect replies[0].status() == 200 and replies[0].body == replies[1].body
    group = ann.get("/groups/{heavy}")
    expect group.int_at("parked") == 2 and not group.contains("automatic")
    expect lease_one(mill).int_at("leases.size") == 0
  })
}

test "a preview that overlaps a recall can't release what's built on that repair" {
  with_server(() => {
    Mistake { ann, mill, heavy, repair, .. } = release_wrong_rule()
    _ = reject_lease(mill, lease_one(mill), "heavy")
    (shown, _) = simulate(only: [], () => {
      tasks.all(() => preview(ann, heavy, right_rule), () => recall_repair(ann, repair))
    })

    expect release_preview(ann, shown).text_at("error")
      == if shown.int_at("passed") == 1 { "stale_preview" } else { "nothing_passed" }
  })
}
