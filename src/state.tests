// Data that was stored before there were recalls. That build wrote data_before_recalls/, which has
// the messages of `partly_shipped`, and Ann's preview of `right_rule` on the rejected one.
import json
import server/scenarios { TestClient, as_user, kill, start }
import ./scenes {
  agent, claim_group, counts, outcomes, preview_from_original, recall_repair, right_rule, weighing,
  with_server_on, worker,
}

with scenarios

const old_files = embed "data_before_recalls/"
const old_repair = "066480fb73492029353dd69e96d80fcf"
const old_preview = "066480fb7358c0b7360c533c4ef2b19f"

fn with_old_data(scene: fn()) {
  paths: List<Text> = old_files.map(file => "data/{file.0}")
  with_server_on(List.filled_by(paths.size, at => (paths[at][..], old_files[at].1)), scene)
}

// Her key only exists in that data.
fn old_ann() -> TestClient {
  as_user("Ann").with_header("authorization", "Bearer [REDACTED]")
}

test "a stored repair is counted, listed and recalled" {
  with_old_data(() => {
    bob = agent("Bob")
    expect outcomes(bob, old_repair) == counts(waiting: 1, taken: 1, accepted: 1, rejected: 1)
    expect recall_repair(bob, old_repair).json_at("from_original") == "false"
    kill()
    start([])

    listed = bob.get("/repairs/{old_repair}/messages")
    expect [0, 1, 2, 3].map(at => listed.text_at("items.{at}.outcome"))
      == ["accepted", "rejected", "taken", "recalled"]
    shown = bob.get("/messages/{listed.text_at("items.3.id")}")
    expect shown.text_at("status") == "parked" and shown.text_at("body") == weighing("10")
    leased = worker().post("/leases", "")
    expect leased.int_at("leases.size") == 1 and leased.text_at("leases.0.reference") == "3"
  })
}

test "a stored preview still releases what it showed, and a fresh start drops a stored repair" {
  with_old_data(() => {
    ann = old_ann()
    shown = ann.get("/previews/{old_preview}")
    expect shown.json_at("from_original") == "false" and shown.json_at("results.0.drops") == "[]"
    _ = claim_group(ann, shown.text_at("group"))
    expect ann.post("/previews/{old_preview}/release", "").status() == 200
    expect ann.get("/messages/{shown.text_at("results.0.message")}").text_at("body")
      == weighing("0.128")

    _ = recall_repair(ann, old_preview)
    fresh = preview_from_original(ann, shown.text_at("group"), right_rule)
    expect fresh.json_at("results.0.drops") == json.encode([old_repair])
  })
}
