// Turning an automatic repair on and off, and what it does to the messages that arrive.
import server/scenarios
import ./scenes {
  admin, agent, automate, claim_group, Desk, lease_one, open_desk, park, preview, release_preview,
  rename_zip, require_field, set_up_automatic, status_on_parking, with_server,
}

with scenarios

test "an automatic repair only releases its own group's messages, and only those that it fixes" {
  with_server(() => {
    desk = open_desk()
    _ = set_up_automatic(desk, "old_name", rename_zip)
    expect status_on_parking(desk.mill, "globex", `{"zip":"N2"}`) == "parked"
    expect status_on_parking(desk.mill, "acme", `{"zip":"N2"}`, "other") == "parked"
    expect status_on_parking(desk.mill, "acme", `{"zip":""}`) == "parked"
    expect status_on_parking(desk.mill, "acme", `{"postcode":"N2"}`) == "parked"

    id = park(desk.mill, "acme", "2", `{"zip":"N2"}`, "old_name").text_at("id")
    expect lease_one(desk.mill).text_at("leases.0.body") == `{"postcode":"N2"}`
    expect desk.ann.get("/messages/{id}").text_at("original") == `{"zip":"N2"}`
    expect desk.ann.get("/messages/{id}/attempts").json_at("items.0.is_automatic") == "true"
  })
}

test "an automatic repair answers to the fields that are required now" {
  with_server(() => {
    desk = open_desk()
    _ = set_up_automatic(desk, "old_name", rename_zip)
    require_field("/city")
    expect status_on_parking(desk.mill, "acme", `{"zip":"N2"}`) == "parked"
    expect status_on_parking(desk.mill, "acme", `{"zip":"N2","city":"York"}`) == "released"
  })
}

test "a message that would take too long to repair automatically is still parked" {
  with_server(() => {
    desk = open_desk()
    _ = set_up_automatic(desk, "old_name", "{rename_zip},".repeat(31) + rename_zip)
    body = `{"zip":"N2"}`.pad_end(32 << 10)
    expect park(desk.mill, "acme", "2", body, "old_name").text_at("status") == "released"
    expect park(desk.mill, "acme", "3", "{body} ", "old_name").text_at("status") == "parked"
  })
}

test "turning a repair on takes the claim and a release on that group" {
  with_server(() => {
    Desk { ann, mill, group, .. } = open_desk()
    shown = preview(ann, group)
    repair = shown.text_at("id")
    expect automate(ann, group, repair).text_at("error") == "wrong_repair"
    _ = release_preview(ann, shown)
    expect automate(agent("bo"), group, repair).text_at("error") == "not_claimed"

    foreign = park(mill, "globex", "1", `{"zip":"N1"}`).text_at("group")
    _ = claim_group(ann, foreign)
    expect automate(ann, foreign, repair).text_at("error") == "wrong_repair"
  })
}

test "an automatic repair stops when any agent turns it off, or its agent's key is revoked" {
  is_revoked = each(false, true)
  with_server(() => {
    (desk, bo) = (open_desk(), agent("bo"))
    group = set_up_automatic(desk, "old_name", rename_zip)
    agent_id = bo.get("/groups/{group}").text_at("automatic.agent_id")
    stopped = if is_revoked {
      admin().delete("/keys/{agent_id}")
    } else {
      bo.delete("/groups/{group}/automatic")
    }

    expect stopped.status() == 204
    expect status_on_parking(desk.mill, "acme", `{"zip":"N2"}`) == "parked"
    expect not bo.get("/groups/{group}").contains("automatic")
  })
}
