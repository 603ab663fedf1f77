import tasks
import server/scenarios { move_clock }
import ./scenes { admin, agent, claim_group, Desk, issue_key, open_desk, park, with_server, worker }

with scenarios

test "groups and their messages are listed a page at a time, and by sender" {
  with_server(() => {
    (ann, mill) = (agent("ann"), worker())
    group = park(mill, "acme", "1", `{}`).text_at("group")
    _ = park(mill, "acme", "2", `{}`)
    _ = park(mill, "acme2", "1", `{}`)
    expect ann.get("/groups").int_at("items.size") == 2

    acme = ann.get("/groups?sender=acme")
    expect acme.int_at("items.size") == 1 and acme.int_at("items.0.parked") == 2
    expect acme.text_at("items.0.fault.0.code") == "no_postcode"

    first = ann.get("/groups/{group}/messages?limit=1")
    second = ann.get("/groups/{group}/messages?limit=1&from={first.text_at("next")}")
    expect first.text_at("items.0.reference") == "1" and second.text_at("items.0.reference") == "2"
    expect second.json_at("next") == "null"
  })
}

test "a page has 50 messages, unless it's asked for 1 to 200" {
  with_server(() => {
    Desk { ann, mill, group, .. } = open_desk()
    for n in 2..=51 { _ = park(mill, "acme", "{n}", `{"zip":"N1"}`) }
    path = "/groups/{group}/messages"
    expect ann.get(path).int_at("items.size") == 50
    largest = ann.get("{path}?limit=200")
    expect largest.status() == 200 and largest.int_at("items.size") == 51
    for limit in [0, 201] { expect ann.get("{path}?limit={limit}").status() == 400 }
  })
}

test "of the agents who claim a group at once, only one gets it" {
  with_server(() => {
    agents = [agent("ann"), agent("bo"), agent("cy")]
    group = park(worker(), "acme", "1", `{}`).text_at("group")
    statuses =
      simulate(only: [], () => tasks.map_index(3, i => claim_group(agents[i], group).status()))
    expect statuses.sorted() == [200, 409, 409]
    winner = statuses.find(200) else panic("one got it")
    expect agents[0].get("/groups/{group}").text_at("claimed.agent") == agents[winner].name
  })
}

type Ending = given_up | expired | revoked

test "a claim lasts until it's given up, an hour passes without renewal, or its key is revoked" {
  ending = each(Ending.all)
  with_server(() => {
    ((ann, ann_id), bo) = (issue_key("ann", "agent"), agent("bo"))
    group = park(worker(), "acme", "1", `{}`).text_at("group")
    for _ in 0..2 {
      expect claim_group(ann, group).status() == 200
      move_clock(59m)
      expect claim_group(bo, group).text_at("error") == "claimed"
      expect bo.delete("/groups/{group}/claim").text_at("error") == "not_claimed"
    }

    match ending {
      :given_up => expect ann.delete("/groups/{group}/claim").status() == 204
      :expired => move_clock(1m)
      :revoked => expect admin().delete("/keys/{ann_id}").status() == 204
    }

    expect claim_group(bo, group).text_at("claimed.agent") == "bo"
  })
}
