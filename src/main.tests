// Tests of the whole server: who may call each route, and what survives a failure.
import server/access_test { Customer }
import server/request_search
import server/scenarios { move_clock }
import ./sample_rules { convert, fill_in, in_each, rename, split }
import ./scenes {
  accept_lease, admin, agent, automate, Backlog, build_backlog, claim_group, clear_group, Desk,
  issue_key, lease_one, Mistake, open_desk, park, preview, preview_from_original, recall_repair,
  reject_lease, release_preview, release_wrong_rule, with_server, worker,
}

with scenarios

const one_of_each_rule: List<Text> = [
  in_each("/a", rename("/b", "/c")),
  in_each("/a", split("/c", " ", ["/b", "/unit"])),
  in_each("/a", convert("/b", "lb", "kg", "/unit")),
  in_each("/a", fill_in("/d", "1")),
  fill_in("/e", `"f"`),
  fill_in("/g", "true"),
]

// Takes one sender's messages through every state, so that the searches below can reach each route.
// All agents and workers serve the same carrier, so they share everything.
fn set_up(name: Str) -> Customer {
  _ = admin()
    .put("/required-fields", `{"fields":[{"field":"/postcode"},{"each":"/a","field":"/b"}]}`)
  (ann, bo, mill) = (agent(name), agent("{name}2"), worker("{name}3"))
  first = park(mill, name, "1", `{"zip":"N1"}`)
  group = first.text_at("group")
  _ = claim_group(ann, group)
  repair = release_preview(ann, preview(ann, group)).text_at("repair")
  _ = automate(ann, group, repair)
  _ = clear_group(ann, group, repair, after: first.text_at("id"))
  _ = park(mill, name, "2", `{"zip":"N2"}`)
  _ = accept_lease(mill, lease_one(mill))
  _ = reject_lease(mill, lease_one(mill))
  _ = preview_from_original(ann, group, one_of_each_rule.join(","))

  (former, former_id) = issue_key("{name}4", "agent")
  _ = admin().delete("/keys/{former_id}")
  Customer {
    people: [ann, bo, mill],
    staff: [admin()],
    staff_only: ["/keys/*", "PUT /required-fields"],
    refused: [
      (ann, "POST /messages/*"),
      (ann, "/leases"),
      (mill, "/* except /messages/* /leases /required-fields /healthz"),
      (mill, "GET /messages/*"),
      (admin(), "/* except /keys/* /required-fields /healthz"),
      (former, "/* except /healthz"),
    ],
  }
}

test "each route is only open to its own role" {
  set_time_limit(5m)
  access_test.run(with_server, set_up, [:shared("/*")])
}

test "no sequence of requests breaks a rule or gets a 500" (seed: request_search.Seed) {
  set_time_limit(5m)
  request_search.run(with_server, seed, set_up)
}

// The next five run many times, each with a crash, a power loss or a disk fault at another point.

test "whatever fails, a parked message is kept, and a retry doesn't park it twice" {
  with_server(() => {
    Desk { ann, mill, group, .. } = open_desk()
    first = simulate(() => park(mill, "acme", "2", `{"zip":"N2"}`))
    retry = park(mill, "acme", "2", `{"zip":"N2"}`)
    if first.end is :status(201) { expect retry.status() == 200 }
    expect ann.get("/messages/{retry.text_at("id")}").text_at("original") == `{"zip":"N2"}`
    expect ann.get("/groups/{group}").int_at("parked") == 2
  })
}

test "whatever fails, a release happens whole or not at all, and only once" {
  with_server(() => {
    Desk { ann, mill, group, .. } = open_desk()
    _ = park(mill, "acme", "2", `{"zip":"N2"}`)
    shown = preview(ann, group)
    first = simulate(() => release_preview(ann, shown))

    left = ann.get("/groups/{group}").int_at("parked")
    expect left == 0 or (left == 2 and first.end is not :status(200))
    expect release_preview(ann, shown).status() == if left == 0 { 409 } else { 200 }
    leased = mill.post("/leases", "")
    expect leased.int_at("leases.size") == 2
    for i in 0..2 {
      expect leased.text_at("leases.{i}.body") == shown.text_at("results.{i}.body")
    }
  })
}

test "whatever fails, a released message is offered until it's accepted" {
  with_server(() => {
    Desk { ann, mill, group, message } = open_desk()
    _ = release_preview(ann, preview(ann, group))
    was_acknowledged = simulate(() => {
      leased = lease_one(mill)
      leased.end is :status(200) and accept_lease(mill, leased).end is :status(200)
    })

    move_clock(5m)
    is_accepted = ann.get("/messages/{message}").text_at("status") == "accepted"
    expect is_accepted or not was_acknowledged
    expect lease_one(mill).int_at("leases.size") == if is_accepted { 0 } else { 1 }
  })
}

test "whatever fails, a recall happens whole or not at all" {
  with_server(() => {
    Mistake { ann, mill, heavy, repair, .. } = release_wrong_rule(2)
    _ = automate(ann, heavy, repair)
    first = simulate(() => recall_repair(ann, repair))

    is_recalled = ann.get("/repairs/{repair}").contains("recalled_by")
    expect is_recalled or first.end is not :status(200)
    group = ann.get("/groups/{heavy}")
    expect group.contains("automatic") == not is_recalled
    expect group.int_at("parked") == if is_recalled { 2 } else { 0 }
    expect mill.post("/leases", "").int_at("leases.size") == if is_recalled { 0 } else { 2 }
  })
}

test "whatever fails, a clearing happens whole or not at all, and only once" {
  with_server(() => {
    Backlog { ann, mill, group, repair, .. } = build_backlog()
    first = simulate(() => clear_group(ann, group, repair))

    shown = ann.get("/groups/{group}")
    is_cleared = shown.contains("automatic")
    expect is_cleared or first.end is not :status(200)
    expect shown.int_at("parked") == if is_cleared { 1 } else { 4 }
    expect clear_group(ann, group, repair).int_at("sent_back") == if is_cleared { 0 } else { 3 }
    expect mill.post("/leases", "").int_at("leases.size") == 3
  })
}
