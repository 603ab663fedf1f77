import json
import tasks
import server/scenarios { move_clock, power_loss, start }
import ./sample_rules { convert, fill_in }
import ./scenes {
  accept_lease, add_country, admin, agent, automate, Backlog, build_backlog, claim_group,
  clear_group, counts, Desk, lease_one, Mistake, open_desk, outcomes, park, park_and_release,
  partly_shipped, pause, preview, preview_from_original, recall_repair, reject_lease,
  release_preview, release_rules, release_wrong_rule, right_rule, set_up_automatic,
  status_on_parking, weighing, with_server, wrong_rule,
}

with scenarios

test "any agent's recall parks what no worker has leased, and the next repair starts from there" {
  is_restarted = each(false, true)
  with_server(() => {
    Mistake { ann, mill, heavy, repair, ids } = partly_shipped()
    expect not ann.get("/repairs/{repair}").contains("recalled_")
    recalled = recall_repair(agent("Bob"), repair)
    after_recall = counts(taken: 1, accepted: 1, rejected: 1, recalled: 1)
    expect recalled.status() == 200 and recalled.json_at("outcomes") == after_recall
    expect recalled.text_at("recalled_by") == "Bob" and recalled.is_time_near("recalled_at", 0s)
    if is_restarted {
      power_loss()
      start([])
    }

    expect ann.get("/repairs/{repair}").body == recalled.body
    expect ann.get("/groups/{heavy}").text_at("claimed.agent") == "Ann"
    shown = ann.get("/messages/{ids[3]}")
    expect shown.text_at("status") == "parked" and shown.text_at("group") == heavy
    expect shown.text_at("body") == weighing("10") and shown.text_at("errors.0.code") == "heavy"
    expect shown.int_at("attempts") == 1
    attempts = ann.get("/messages/{ids[3]}/attempts")
    expect attempts.text_at("items.0.body") == weighing("0.283")
    expect attempts.text_at("items.0.outcome") == "recalled"
    expect ann.get("/repairs/{repair}/messages?outcome=recalled").text_at("items.0.id") == ids[3]
    expect lease_one(mill).int_at("leases.size") == 0

    move_clock(1m)
    again = recall_repair(ann, repair)
    expect again.status() == 200 and again.body == recalled.body

    _ = release_rules(ann, heavy, right_rule)
    leased = lease_one(mill)
    expect leased.text_at("leases.0.body") == weighing("4.536")
    expect leased.int_at("leases.0.attempt") == 2
    expect outcomes(ann, repair) == after_recall
  })
}

test "a taken attempt carries on, whether its lease runs out before the recall or after it" {
  runs_out_first = each(false, true)
  with_server(() => {
    Mistake { ann, mill, repair, ids, .. } = partly_shipped()
    if runs_out_first { move_clock(5m) }
    _ = recall_repair(ann, repair)
    if not runs_out_first { move_clock(5m) }
    expect ann.get("/messages/{ids[2]}/attempts").text_at("items.0.outcome") == "taken"

    leased = mill.post("/leases", "")
    expect leased.int_at("leases.size") == 1 and leased.text_at("leases.0.message") == ids[2]
    expect leased.text_at("leases.0.body") == weighing("0.283")
    _ = accept_lease(mill, leased)
    expect outcomes(ann, repair) == counts(accepted: 2, rejected: 1, recalled: 1)
  })
}

test "a recall leaves another repair's attempt alone, even one that builds on it" {
  with_server(() => {
    Mistake { ann, mill, repair, .. } = release_wrong_rule()
    light = reject_lease(mill, lease_one(mill), "light").text_at("group")
    later = release_rules(ann, light, right_rule)
    expect recall_repair(ann, repair).json_at("outcomes") == counts(rejected: 1)
    expect outcomes(ann, later) == counts(waiting: 1)
    expect lease_one(mill).text_at("leases.0.body") == weighing("0.128")
  })
}

test "a recall turns its repair off for good, leaves another on, and isn't an arrival" {
  is_replaced = each(false, true)
  with_server(() => {
    Mistake { ann, mill, heavy, repair, .. } = release_wrong_rule()
    _ = park(mill, "acme", "2", weighing("10"), "heavy")
    other = release_rules(ann, heavy, fill_in("/country", `"GB"`))
    _ = automate(ann, heavy, repair)
    _ = park(mill, "acme", "3", weighing("10"), "heavy")
    if is_replaced { _ = automate(ann, heavy, other) }

    expect recall_repair(agent("Bob"), repair).json_at("outcomes") == counts(recalled: 2)
    group = ann.get("/groups/{heavy}")
    expect group.int_at("parked") == 2 and group.contains("automatic") == is_replaced
    refused = automate(ann, heavy, repair)
    expect refused.status() == 409 and refused.text_at("error") == "recalled"
    expect park(mill, "acme", "3", weighing("10"), "heavy").text_at("status") == "parked"
    expect park(mill, "acme", "4", weighing("10"), "heavy").text_at("status")
      == if is_replaced { "released" } else { "parked" }
  })
}

test "turning a recalled repair on gets not_claimed or wrong_repair before it gets recalled" {
  with_server(() => {
    (Backlog { ann, mill, group, repair, fixable, .. }, bob) = (build_backlog(), agent("bob"))
    _ = automate(ann, group, repair)
    _ = bob.delete("/groups/{group}/automatic")
    _ = clear_group(ann, group, repair, after: fixable[0])
    _ = recall_repair(ann, repair)
    other = park(mill, "globex", "1", `{"zip":"N1"}`).text_at("group")
    _ = claim_group(ann, other)

    refusals = [
      automate(bob, group, repair),
      automate(ann, other, repair),
      automate(ann, group, repair),
    ]
    expect refusals.all(reply => reply.status() == 409)
    expect refusals.map(reply => reply.text_at("error"))
      == ["not_claimed", "wrong_repair", "recalled"]
  })
}

test "a preview that was saved before a recall releases just what it showed" {
  with_server(() => {
    Mistake { ann, mill, heavy, repair, ids } = release_wrong_rule()
    late = park(mill, "acme", "2", weighing("20"), "heavy").text_at("id")
    shown = preview(ann, heavy, right_rule)
    _ = recall_repair(ann, repair)
    released = release_preview(ann, shown)
    expect released.int_at("released.size") == 1 and released.text_at("released.0") == late
    expect lease_one(mill).text_at("leases.0.body") == shown.text_at("results.0.body")
    expect ann.get("/messages/{ids[0]}").text_at("status") == "parked"
  })
}

test "redoing a recalled repair fails the order that's built on it, until a fresh start" {
  with_server(() => {
    Mistake { ann, mill, heavy, repair, ids } = release_wrong_rule(2)
    _ = reject_lease(mill, lease_one(mill), "heavy")
    _ = recall_repair(ann, repair)
    shown = preview(ann, heavy, right_rule)
    expect shown.json_at("results.0.problems") == `[{"field":"","reason":"recalled_version"}]`
    expect shown.json_at("results.0.changes") == "[]" and not shown.contains("failed_rule")
    expect release_preview(ann, shown).json_at("released") == json.encode([ids[1]])
    expect lease_one(mill).text_at("leases.0.body") == weighing("4.536")

    fresh = preview_from_original(ann, heavy, right_rule)
    expect release_preview(ann, fresh).json_at("released") == json.encode([ids[0]])
    leased = lease_one(mill)
    expect leased.text_at("leases.0.body") == weighing("4.536")
    _ = reject_lease(mill, leased, "heavy")
    expect preview(ann, heavy, convert("/weight", "kg", "g", none)).text_at("results.0.body")
      == weighing("4536")
  })
}

test "a recall puts a preview that builds on its repair out of date, but not a fresh start" {
  is_fresh = each(false, true)
  with_server(() => {
    Mistake { ann, mill, heavy, repair, .. } = release_wrong_rule(2)
    _ = reject_lease(mill, lease_one(mill), "heavy")
    shown = if is_fresh {
      preview_from_original(ann, heavy, right_rule)
    } else {
      preview(ann, heavy, right_rule)
    }

    _ = recall_repair(ann, repair)
    power_loss()
    start([])
    (released, leased) = (release_preview(ann, shown), lease_one(mill))
    if is_fresh {
      expect leased.text_at("leases.0.body") == weighing("4.536")
    } else {
      expect shown.text_at("results.0.body") == weighing("0.128")
      expect released.status() == 409 and released.text_at("error") == "stale_preview"
      expect leased.int_at("leases.size") == 0
    }
  })
}

test "no automatic repair runs on a version that's built on a recalled repair" {
  is_recalled = each(false, true)
  with_server(() => {
    desk = open_desk()
    _ = set_up_automatic(desk, "no_country", add_country)
    wrong = park_and_release(desk, `{"postcode":"N1","weight":10}`, wrong_rule)
    leased = lease_one(desk.mill)
    if is_recalled { _ = recall_repair(desk.ann, wrong) }

    arrival = reject_lease(desk.mill, leased, "no_country")
    shown = desk.ann.get("/messages/{arrival.text_at("id")}")
    expect shown.text_at("status") == if is_recalled { "parked" } else { "released" }
    expect shown.text_at("body").contains(`"country":"GB"`) == not is_recalled
    expect status_on_parking(desk.mill, "acme", `{"postcode":"N2"}`, "no_country") == "released"
  })
}

test "only a fresh start that isn't itself recalled lets any repair run after a recalled one" {
  with_server(() => {
    desk = open_desk()
    Desk { ann, mill, .. } = desk
    group = set_up_automatic(desk, "no_country", add_country)
    wrong = park_and_release(desk, `{"postcode":"N1","weight":10}`, wrong_rule)
    leased = lease_one(mill)
    heavy = reject_lease(mill, leased, "heavy").text_at("group")
    _ = release_rules(ann, heavy, fill_in("/city", `"York"`))
    _ = recall_repair(ann, wrong)
    expect reject_lease(mill, lease_one(mill), "no_country").text_at("status") == "parked"

    fresh = release_preview(ann, preview_from_original(ann, group, right_rule))
    _ = recall_repair(ann, fresh.text_at("repair"))
    expect clear_group(ann, group, pause(ann, group)).int_at("sent_back") == 0
    expect preview(ann, group, add_country).text_at("results.0.problems.0.reason")
      == "recalled_version"

    _ = release_preview(ann, preview_from_original(ann, group, right_rule))
    expect reject_lease(mill, lease_one(mill), "no_country").text_at("status") == "released"
    expect lease_one(mill).text_at("leases.0.body")
      == `{"postcode":"N1","weight":4.536,"country":"GB"}`
  })
}

test "only a released repair can be recalled, and only by an agent" {
  with_server(() => {
    Mistake { ann, mill, heavy, repair, .. } = release_wrong_rule()
    _ = park(mill, "acme", "2", weighing("10"), "heavy")
    expect recall_repair(ann, "unknown").status() == 404
    expect recall_repair(ann, preview(ann, heavy, wrong_rule).text_at("id")).status() == 404
    for caller in [mill, admin()] {
      expect recall_repair(caller, repair).status() == 403
      expect caller.get("/repairs/{repair}/messages").status() == 403
    }

    expect outcomes(ann, repair) == counts(waiting: 1)
  })
}

test "of a lease and a recall at once, only one gets each attempt" {
  with_server(() => {
    Mistake { ann, mill, repair, ids, .. } = release_wrong_rule(3)
    (first, _, second) = simulate(only: [], () => {
      tasks.all(() => lease_one(mill), () => recall_repair(ann, repair), () => lease_one(mill))
    })

    leases = [first, second].filter(reply => reply.int_at("leases.size") == 1)
    for id in ids {
      was_leased = leases.any(reply => reply.text_at("leases.0.message") == id)
      expect ann.get("/messages/{id}/attempts").text_at("items.0.outcome")
        == if was_leased { "taken" } else { "recalled" }
    }

    move_clock(5m)
    expect mill.post("/leases", "").int_at("leases.size") == leases.size
  })
}

test "nothing that overlaps a recall leaves its repair on, or an attempt waiting" {
  with_server(() => {
    Mistake { ann, mill, heavy, repair, .. } = release_wrong_rule()
    bob = agent("Bob")
    _ = automate(ann, heavy, repair)
    replies = simulate(only: [], () => tasks.map_index(4, n => match n {
      0 => recall_repair(ann, repair)
      1 => recall_repair(bob, repair)
      2 => automate(ann, heavy, repair)
      else => park(mill, "acme", "2", weighing("10"), "heavy")
    }))

    expect replies[0].status() == 200 and replies[0].body == replies[1].body
    group = ann.get("/groups/{heavy}")
    expect group.int_at("parked") == 2 and not group.contains("automatic")
    expect lease_one(mill).int_at("leases.size") == 0
  })
}

test "a preview that overlaps a recall can't release what's built on that repair" {
  with_server(() => {
    Mistake { ann, mill, heavy, repair, .. } = release_wrong_rule()
    _ = reject_lease(mill, lease_one(mill), "heavy")
    (shown, _) = simulate(only: [], () => {
      tasks.all(() => preview(ann, heavy, right_rule), () => recall_repair(ann, repair))
    })

    expect release_preview(ann, shown).text_at("error")
      == if shown.int_at("passed") == 1 { "stale_preview" } else { "nothing_passed" }
  })
}
