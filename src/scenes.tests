// Helpers for the tests that run the real server on a simulated network, disk and clock.
import json
import server/scenarios { Reply, TestClient, as_user }
import ./main
import ./sample_rules { convert, fill_in, rename }

const admin_token = "a-long-token-for-the-admin"

pub fn with_server(scene: fn()) { with_server_on([], scene) }

// The disk starts with these files.
pub fn with_server_on(files: [(Str, [u8])], scene: fn()) {
  scenarios.run(main.main, settings: ["ADMIN_TOKENS=root:{admin_token}"], files: files, scene)
}

pub fn admin() -> TestClient {
  as_user("root").with_header("authorization", "Bearer {admin_token}")
}

// Returns a client with a new key, and the key's id.
pub fn issue_key(name: Str, role: Str) -> (TestClient, Text) {
  issued = admin().post("/keys", json.object().put("name", name).put("role", role).finish())
  (as_user(name).with_login(issued, token_at: "token"), issued.text_at("id"))
}

pub fn agent(name: Str) -> TestClient { issue_key(name, "agent").0 }
pub fn worker(name: Str = "worker") -> TestClient { issue_key(name, "worker").0 }

// The JSON for a list of one error.
pub fn errors(code: Str) -> Text { "[{json.object().put("code", code).finish()}]" }

pub fn park(
  by: TestClient,
  sender: Str,
  reference: Str,
  body: Str,
  code: Str = "no_postcode",
) -> Reply {
  sent = json.object().put("sender", sender).put("reference", reference).put("body", body)
  by.post("/messages", sent.raw("errors", errors(code)).finish())
}

pub fn claim_group(by: TestClient, group: Str) -> Reply { by.put("/groups/{group}/claim", "") }

pub fn require_field(field: Str) {
  list = json.object().raw_list("fields", [json.object().put("field", field).finish()])
  expect admin().put("/required-fields", list.finish()).status() == 200
}

pub const rename_zip = rename("/zip", "/postcode")

// `rules` is the JSON of each rule, with commas between them.
pub fn preview(by: TestClient, group: Str, rules: Str = rename_zip, after: Text? = none) -> Reply {
  sent = json.object().raw("rules", "[{rules}]").opt_text("after", after)
  by.post("/groups/{group}/previews", sent.finish())
}

pub fn preview_from_original(by: TestClient, group: Str, rules: Str) -> Reply {
  sent = json.object().raw("rules", "[{rules}]").put("from_original", true)
  by.post("/groups/{group}/previews", sent.finish())
}

// Ann has claimed Acme's group, whose one message is fixed by `rename_zip`.
pub data Desk { ann: TestClient, mill: TestClient, group: Text, message: Text }

pub fn open_desk() -> Desk {
  require_field("/postcode")
  (ann, mill) = (agent("ann"), worker())
  parked = park(mill, "acme", "1", `{"zip":"N1"}`)
  group = parked.text_at("group")
  expect claim_group(ann, group).status() == 200
  Desk { ann, mill, group, message: parked.text_at("id") }
}

pub fn release_preview(by: TestClient, shown: Reply) -> Reply {
  by.post("/previews/{shown.text_at("id")}/release", "")
}

pub fn lease_one(by: TestClient) -> Reply { by.post("/leases?limit=1", "") }

pub fn accept_lease(by: TestClient, leased: Reply) -> Reply {
  report = json.object().put("receipt", leased.text_at("leases.0.receipt"))
  by.post("/messages/{leased.text_at("leases.0.message")}/accept", report.finish())
}

pub fn reject_lease(by: TestClient, leased: Reply, code: Str = "no_postcode") -> Reply {
  report =
    json.object().put("receipt", leased.text_at("leases.0.receipt")).raw("errors", errors(code))
  by.post("/messages/{leased.text_at("leases.0.message")}/reject", report.finish())
}

pub fn automate(by: TestClient, group: Str, repair: Str) -> Reply {
  by.put("/groups/{group}/automatic", json.object().put("repair", repair).finish())
}

pub fn clear_group(by: TestClient, group: Str, repair: Str, after: Text? = none) -> Reply {
  sent = json.object().put("repair", repair).put("include_parked", true).opt_text("after", after)
  by.put("/groups/{group}/automatic", sent.finish())
}

pub fn recall_repair(by: TestClient, repair: Str) -> Reply {
  by.post("/repairs/{repair}/recall", "")
}

// ## Automatic repairs

pub const to_kg = convert("/kg", "lb", "kg", none)
pub const add_country = fill_in("/country", `"GB"`)

// Releases these rules on a new message with the fault `code`, which a worker then accepts, and
// makes them automatic. Returns the group.
pub fn set_up_automatic(desk: Desk, code: Str, rules: Str) -> Text {
  sample = `{"postcode":"N1","kg":1}`
  group = park(desk.mill, "acme", "sample {Random.below(1 << 40)}", sample, code).text_at("group")
  _ = claim_group(desk.ann, group)
  repair = release_preview(desk.ann, preview(desk.ann, group, rules)).text_at("repair")
  expect automate(desk.ann, group, repair).text_at("automatic.repair") == repair
  expect accept_lease(desk.mill, lease_one(desk.mill)).status() == 200
  group
}

pub fn status_on_parking(mill: TestClient, sender: Str, body: Str, code: Str = "old_name") -> Text {
  park(mill, sender, "{code}: {body}", body, code).text_at("status")
}

// Parks a message with the fault "heavy", releases these rules on it, and returns the repair.
pub fn park_and_release(desk: Desk, body: Str, rules: Str) -> Text {
  release_rules(desk.ann, park(desk.mill, "acme", "2", body, "heavy").text_at("group"), rules)
}

// Turns off the group's automatic repair so that a backlog builds up, and returns that repair.
pub fn pause(ann: TestClient, group: Str) -> Text {
  repair = ann.get("/groups/{group}").text_at("automatic.repair")
  expect ann.delete("/groups/{group}/automatic").status() == 204
  repair
}

// ## A backlog

// Ann has released `rename_zip` on her group's first message, which a worker has accepted. Since
// then, three messages that it fixes have been parked there, and one from Leeds that it doesn't.
pub data Backlog {
  ann: TestClient,
  mill: TestClient,
  group: Text,
  repair: Text,
  fixable: List<Text>,
  leeds: Text,
}

pub fn build_backlog() -> Backlog {
  Desk { ann, mill, group, .. } = open_desk()
  repair = release_preview(ann, preview(ann, group)).text_at("repair")
  expect accept_lease(mill, lease_one(mill)).status() == 200
  fixable = [2, 3, 4].map(n => park(mill, "acme", "{n}", `{"zip":"N1"}`).text_at("id"))
  leeds = park(mill, "acme", "5", `{"city":"Leeds"}`).text_at("id")
  Backlog { ann, mill, group, repair, fixable, leeds }
}

// ## A wrong repair

pub const wrong_rule = convert("/weight", "oz", "kg", none)
pub const right_rule = convert("/weight", "lb", "kg", none)

pub fn weighing(weight: Str) -> Text { json.object().put("id", 1).raw("weight", weight).finish() }

// Claims the group, releases these rules on it and returns the repair's id.
pub fn release_rules(by: TestClient, group: Str, rules: Str) -> Text {
  expect claim_group(by, group).status() == 200
  release_preview(by, preview(by, group, rules)).text_at("repair")
}

// Ann has released `wrong_rule` on messages that weigh 10, whose references count from 1.
pub data Mistake { ann: TestClient, mill: TestClient, heavy: Text, repair: Text, ids: List<Text> }

pub fn release_wrong_rule(count: Int = 1) -> Mistake {
  require_field("/id")
  (ann, mill) = (agent("Ann"), worker())
  var heavy = "", ids = List<Text>()
  for n in 1..=count {
    parked = park(mill, "acme", "{n}", weighing("10"), "heavy")
    heavy = parked.text_at("group")
    ids.push(parked.text_at("id"))
  }

  Mistake { ann, mill, heavy, repair: release_rules(ann, heavy, wrong_rule), ids }
}

// Its four messages are accepted, rejected as "light", taken and waiting, in that order.
pub fn partly_shipped() -> Mistake {
  mistake = release_wrong_rule(4)
  _ = accept_lease(mistake.mill, lease_one(mistake.mill))
  _ = reject_lease(mistake.mill, lease_one(mistake.mill), "light")
  _ = lease_one(mistake.mill)
  mistake
}

pub fn outcomes(by: TestClient, repair: Str) -> Text {
  by.get("/repairs/{repair}").json_at("outcomes")
}

// The JSON of a repair's `outcomes`.
pub fn counts(
  waiting: Int = 0,
  taken: Int = 0,
  accepted: Int = 0,
  rejected: Int = 0,
  recalled: Int = 0,
) -> Text {
  unreported = json.object().put("waiting", waiting).put("taken", taken)
  unreported.put("accepted", accepted).put("rejected", rejected).put("recalled", recalled).finish()
}
