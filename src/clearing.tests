// Clearing a backlog, which tries an automatic repair on the messages that are already parked.
import json
import tasks
import server/saved_state { Tx }
import server/scenarios { Reply, TestClient, kill, start }
import ./automatic { Budget, clear_backlog }
import ./claims
import ./faults { WorkerError }
import ./parking { NewMessage }
import ./required { RequiredField }
import ./sample_rules { convert, decoded, fill_in, rename }
import ./scenes {
  accept_lease, add_country, agent, automate, Backlog, build_backlog, clear_group, counts, Desk,
  lease_one, open_desk, outcomes, park, park_and_release, pause, preview, preview_from_original,
  recall_repair, reject_lease, release_preview, release_rules, rename_zip, require_field,
  set_up_automatic, to_kg, with_server,
}
import ./state { Key, Repair, Requirements, State }

with scenarios

test "clearing sends back what the repair fixes, as its automatic attempts, and leaves it on" {
  with_server(() => {
    Backlog { ann, mill, group, repair, fixable, leeds } = build_backlog()
    cleared = clear_group(ann, group, repair)
    expect cleared.status() == 200 and not cleared.contains("next")
    expect cleared.int_at("sent_back") == 3 and cleared.int_at("parked") == 1
    expect cleared.text_at("automatic.repair") == repair
    expect outcomes(ann, repair) == counts(waiting: 3, accepted: 1)

    kill()
    start([])
    listed = ann.get("/repairs/{repair}/messages?outcome=waiting")
    leased = mill.post("/leases", "")
    expect leased.int_at("leases.size") == 3
    for at, id in fixable {
      expect listed.text_at("items.{at}.id") == id and leased.text_at("leases.{at}.message") == id
      expect leased.text_at("leases.{at}.body") == `{"postcode":"N1"}`
      expect leased.int_at("leases.{at}.attempt") == 1
      attempts = ann.get("/messages/{id}/attempts")
      expect attempts.json_at("items.0.is_automatic") == "true"
      expect attempts.json_at("items.0.changes")
        == `[{"field":"/zip","before":"N1"},{"field":"/postcode","after":"N1"}]`
    }

    expect ann.get("/messages/{leeds}").int_at("attempts") == 0
    expect park(mill, "acme", "6", `{"zip":"E2"}`).text_at("status") == "released"
  })
}

// Turns the repair on, with this JSON as its `include_parked`.
fn automate_with(by: TestClient, group: Str, repair: Str, include_parked: Str) -> Reply {
  sent = json.object().put("repair", repair).raw("include_parked", include_parked)
  by.put("/groups/{group}/automatic", sent.finish())
}

test "only include_parked touches the backlog, even if the repair is already on" {
  with_server(() => {
    Backlog { ann, group, repair, .. } = build_backlog()
    for reply in [automate(ann, group, repair), automate_with(ann, group, repair, "false")] {
      expect reply.int_at("sent_back") == 0 and reply.int_at("parked") == 4
      expect reply.text_at("automatic.repair") == repair
    }

    expect clear_group(ann, group, repair).int_at("sent_back") == 3
    expect clear_group(ann, group, repair).int_at("sent_back") == 0
  })
}

test "clearing leaves what the repair doesn't change or can't read, and other groups" {
  with_server(() => {
    Backlog { ann, mill, group, repair, leeds, .. } = build_backlog()
    others = [
      park(mill, "acme", "6", `{"postcode":"N1"}`),
      park(mill, "acme", "7", "<order/>"),
      park(mill, "globex", "1", `{"zip":"N1"}`),
      park(mill, "acme", "8", `{"zip":"N1"}`, "other"),
    ]

    ids = others.map(parked => parked.text_at("id")) + [leeds]
    before = ids.map(id => ann.get("/messages/{id}").body)
    cleared = clear_group(ann, group, repair)
    expect cleared.int_at("sent_back") == 3 and cleared.int_at("parked") == 3
    expect ids.map(id => ann.get("/messages/{id}").body) == before
  })
}

test "a refused clearing sends nothing back and turns nothing on" {
  with_server(() => {
    Backlog { ann, mill, group, repair, leeds, .. } = build_backlog()
    foreign = park(mill, "globex", "1", `{"zip":"N1"}`).text_at("group")
    unclaimed = clear_group(agent("bob"), group, repair)
    expect unclaimed.status() == 409 and unclaimed.text_at("error") == "not_claimed"
    wrong = clear_group(ann, group, release_rules(ann, foreign, rename_zip))
    expect wrong.status() == 409 and wrong.text_at("error") == "wrong_repair"
    expect clear_group(ann, "unknown", repair).status() == 404
    expect automate_with(ann, group, repair, `"yes"`).status() == 400
    carrying_on = json.object().put("repair", repair).put("after", leeds)
    for sent in [carrying_on, carrying_on.put("include_parked", false)] {
      expect ann.put("/groups/{group}/automatic", sent.finish()).status() == 400
    }

    shown = ann.get("/groups/{group}")
    expect shown.int_at("parked") == 4 and not shown.contains("automatic")
  })
}

test "a cleared backlog is recalled with its repair" {
  with_server(() => {
    Backlog { ann, mill, group, repair, fixable, .. } = build_backlog()
    _ = clear_group(ann, group, repair)
    _ = lease_one(mill)
    expect recall_repair(agent("bob"), repair).json_at("outcomes")
      == counts(taken: 1, accepted: 1, recalled: 2)

    refused = clear_group(ann, group, repair)
    expect refused.status() == 409 and refused.text_at("error") == "recalled"
    for id in fixable[1..] {
      shown = ann.get("/messages/{id}")
      expect shown.text_at("group") == group and shown.text_at("body") == `{"zip":"N1"}`
    }
  })
}

type Past = unrelated | same_rule | same_rule_recalled | converted_and_renamed | built_on_recalled

test "clearing is barred by a message's history, just as an arrival's repair is" {
  past = each(Past.all)
  with_server(() => {
    desk = open_desk()
    Desk { ann, mill, .. } = desk
    heavy = set_up_automatic(desk, "heavy", to_kg)
    repair = pause(ann, heavy)
    name = if past == :converted_and_renamed { "wt" } else { "kg" }
    body = json.object().put("postcode", "N1").put(name, 100).finish()
    earlier = park_and_release(desk, body, match past {
      :unrelated | :built_on_recalled => add_country
      :same_rule | :same_rule_recalled => convert("/kg", "oz", "kg", none)
      :converted_and_renamed => "{convert("/wt", "lb", "kg", none)},{rename("/wt", "/kg")}"
    })

    if past != :same_rule_recalled { _ = reject_lease(mill, lease_one(mill), "heavy") }
    if past is :same_rule_recalled | :built_on_recalled { _ = recall_repair(ann, earlier) }
    cleared = clear_group(ann, heavy, repair)
    if past == :unrelated {
      expect lease_one(mill).text_at("leases.0.body")
        == `{"postcode":"N1","kg":45.359,"country":"GB"}`
    } else {
      expect cleared.int_at("sent_back") == 0 and cleared.int_at("parked") == 1
    }
  })
}

test "clearing with a fresh start only takes the messages that have had no attempt" {
  with_server(() => {
    Desk { ann, mill, group, .. } = open_desk()
    fresh = release_preview(ann, preview_from_original(ann, group, rename_zip)).text_at("repair")
    _ = accept_lease(mill, lease_one(mill))
    _ = park(mill, "acme", "2", `{"zip":"N2"}`)
    _ = recall_repair(ann, release_rules(ann, group, fill_in("/postcode", `"none"`)))
    _ = park(mill, "acme", "3", `{"zip":"N3"}`)
    expect clear_group(ann, group, fresh).int_at("sent_back") == 1
    expect lease_one(mill).text_at("leases.0.body") == `{"postcode":"N3"}`
  })
}

test "clearing goes by the fields that are required now, and passes over what's too much work" {
  with_server(() => {
    desk = open_desk()
    group = set_up_automatic(desk, "old_name", "{rename_zip},".repeat(31) + rename_zip)
    repair = pause(desk.ann, group)
    york = `{"zip":"N2","city":"York"}`
    for at, body in [york.pad_end(33 << 10), `{"zip":"N2"}`, york] {
      _ = park(desk.mill, "acme", "late {at}", body, "old_name")
    }

    require_field("/city")
    expect clear_group(desk.ann, group, repair).int_at("sent_back") == 1
    expect lease_one(desk.mill).text_at("leases.0.reference") == "late 2"
  })
}

test "of two clearings and a release at once, only one sends each message back" {
  with_server(() => {
    Backlog { ann, group, repair, fixable, .. } = build_backlog()
    shown = preview(ann, group)
    (first, released, second) = simulate(
      only: [],
      () => tasks.all(
        () => clear_group(ann, group, repair),
        () => release_preview(ann, shown),
        () => clear_group(ann, group, repair),
      ),
    )

    sent_back = first.int_at("sent_back") + second.int_at("sent_back")
    if released.status() == 200 {
      expect sent_back == 0
    } else {
      expect sent_back == 3 and released.text_at("error") == "stale_preview"
    }

    for id in fixable { expect ann.get("/messages/{id}").int_at("attempts") == 1 }
  })
}

test "a message that arrives during a clearing goes back, unless the repair is recalled then" {
  is_recalled = each(false, true)
  with_server(() => {
    Backlog { ann, mill, group, repair, .. } = build_backlog()
    bob = agent("bob")
    _ = simulate(only: [], () => tasks.map_index(if is_recalled { 3 } else { 2 }, n => match n {
      0 => clear_group(ann, group, repair)
      1 => park(mill, "acme", "6", `{"zip":"E2"}`)
      else => recall_repair(bob, repair)
    }))

    shown = ann.get("/groups/{group}")
    expect shown.contains("automatic") == not is_recalled
    expect shown.int_at("parked") == if is_recalled { 5 } else { 1 }
    expect mill.post("/leases", "").int_at("leases.size") == if is_recalled { 0 } else { 4 }
  })
}

// ## Stopping early

test "clearing carries on from the message that follows `after`" {
  with_server(() => {
    Backlog { ann, group, repair, fixable, leeds, .. } = build_backlog()
    expect clear_group(ann, group, repair, leeds).int_at("sent_back") == 0
    expect clear_group(ann, group, repair, fixable[0]).int_at("sent_back") == 2
    expect ann.get("/messages/{fixable[0]}").text_at("status") == "parked"
  })
}

test "a clearing with `after` turns the repair on again, though another agent turned it off" {
  with_server(() => {
    Desk { ann, mill, group, .. } = open_desk()
    repair = release_rules(ann, group, rename_zip)
    _ = accept_lease(mill, lease_one(mill))
    ids = [2, 3, 4].map(n => park(mill, "acme", "{n}", `{"zip":"N1"}`).text_at("id"))
    expect automate(ann, group, repair).status() == 200
    expect agent("bob").delete("/groups/{group}/automatic").status() == 204

    cleared = clear_group(ann, group, repair, after: ids[0])
    expect cleared.int_at("sent_back") == 2 and cleared.int_at("parked") == 1
    shown = ann.get("/groups/{group}")
    expect shown.text_at("automatic.repair") == repair and shown.text_at("automatic.agent") == "ann"
    listed = ann.get("/repairs/{repair}/messages?outcome=")
    expect List.filled_by(listed.int_at("items.size"), at => listed.text_at("items.{at}.outcome"))
      == ["accepted", "waiting", "waiting"]
  })
}

// Parks these messages in Ann's group, whose repair "r" renames /zip. Returns its id, and theirs.
fn store_backlog(edit state: State, edit tx: Tx, bodies: [Text]) -> (Text, List<Text>) {
  state.keys.insert("ann", Key { name: "ann", role: :agent, hash: "ann" })
  postcode = RequiredField { each: none, field: "/postcode", kind: none, one_of: none }
  state.requirements.insert(1, Requirements { fields: [postcode] })
  errors: List<WorkerError> = [WorkerError { code: "bad", field: none, detail: none }]
  group_id = parking.group_for(edit state, edit tx, "acme", errors)
  _ = claims.acquire(edit state, tx, group_id)
  state.repairs.insert("r", Repair {
    group_id,
    sender: "acme",
    agent_id: "ann",
    rules: decoded([rename_zip]),
    at: tx.now,
  })

  var ids = List<Text>()
  for at, body in bodies {
    new = NewMessage { sender: "acme", reference: "{at}", body, errors }
    ids.push(parking.park(edit state, edit tx, new).id)
  }

  (group_id, ids)
}

test "whatever ends a call, `next` leads through the backlog once, oldest first" (
  are_fixable: List<Bool>,
) {
  // Each call tries at most this many messages, and sends back at most this many.
  (budget, max_tried, max_sent) = each(
    (Budget { messages: 3 }, 3, 3),
    (Budget { bytes: 200 }, are_fixable.size, 2),
    (Budget { time: 0s }, 1, 1),
  )

  var state = State {}, tx = saved_state.fake_tx("ann", Moment.epoch())
  bodies: List<Text> = are_fixable.map(is_fixable => if is_fixable { `{"zip":"N1"}` } else { `{}` })
  (group_id, ids) = store_backlog(edit state, edit tx, bodies)
  var after: Text? = none, done = 0
  loop {
    cleared = clear_backlog(edit state, tx, group_id, "r", after, budget)
    var tried = 0, sent = 0
    while done < ids.size and tried < max_tried and sent < max_sent {
      if are_fixable[done] { sent += 1 }
      tried += 1
      done += 1
    }

    expect cleared.sent_back == sent
    for at, id in ids {
      expect state.message(id).attempts() == if at < done and are_fixable[at] { 1 } else { 0 }
    }

    expect cleared.next == if done < ids.size { some(ids[done - 1]) } else { none }
    after = cleared.next else break
  }
}
