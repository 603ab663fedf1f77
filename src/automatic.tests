import json
import tasks
import server/saved_state
import server/scenarios { Reply, TestClient, kill, start }
import ./faults { WorkerError }
import ./parking { NewMessage }
import ./repair_rules { Rename }
import ./required { RequiredField }
import ./state { Key, Requirements }
import ./sample_rules { by_order_unit, convert, fill_in, in_each, rename }
import ./scenes {
  accept_lease, admin, agent, automate, Backlog, build_backlog, claim_group, clear_group, counts,
  Desk, lease_one, open_desk, outcomes, park, preview, preview_from_original, recall_repair,
  reject_lease, release_preview, release_rules, rename_zip, require_field, right_rule, with_server,
  wrong_rule,
}

with scenarios

// Releases these rules on a new message with the fault `code`, which a worker then accepts, and
// makes them automatic. Returns the group.
fn set_up_automatic(desk: Desk, code: Str, rules: Str) -> Text {
  sample = `{"postcode":"N1","kg":1}`
  group = park(desk.mill, "acme", "sample {Random.below(1 << 40)}", sample, code).text_at("group")
  _ = claim_group(desk.ann, group)
  repair = release_preview(desk.ann, preview(desk.ann, group, rules)).text_at("repair")
  expect automate(desk.ann, group, repair).text_at("automatic.repair") == repair
  expect accept_lease(desk.mill, lease_one(desk.mill)).status() == 200
  group
}

fn status_on_parking(mill: TestClient, sender: Str, body: Str, code: Str = "old_name") -> Text {
  park(mill, sender, "{code}: {body}", body, code).text_at("status")
}

test "an automatic repair only releases its own group's messages, and only those that it fixes" {
  with_server(() => {
    desk = open_desk()
    _ = set_up_automatic(desk, "old_name", rename_zip)
    expect status_on_parking(desk.mill, "globex", `{"zip":"N2"}`) == "parked"
    expect status_on_parking(desk.mill, "acme", `{"zip":"N2"}`, "other") == "parked"
    expect status_on_parking(desk.mill, "acme", `{"zip":""}`) == "parked"
    expect status_on_parking(desk.mill, "acme", `{"postcode":"N2"}`) == "parked"

    id = park(desk.mill, "acme", "2", `{"zip":"N2"}`, "old_name").text_at("id")
    expect lease_one(desk.mill).text_at("leases.0.body") == `{"postcode":"N2"}`
    expect desk.ann.get("/messages/{id}").text_at("original") == `{"zip":"N2"}`
    expect desk.ann.get("/messages/{id}/attempts").json_at("items.0.is_automatic") == "true"
  })
}

test "an automatic repair answers to the fields that are required now" {
  with_server(() => {
    desk = open_desk()
    _ = set_up_automatic(desk, "old_name", rename_zip)
    require_field("/city")
    expect status_on_parking(desk.mill, "acme", `{"zip":"N2"}`) == "parked"
    expect status_on_parking(desk.mill, "acme", `{"zip":"N2","city":"York"}`) == "released"
  })
}

test "a message that would take too long to repair automatically is still parked" {
  with_server(() => {
    desk = open_desk()
    _ = set_up_automatic(desk, "old_name", "{rename_zip},".repeat(31) + rename_zip)
    body = `{"zip":"N2"}`.pad_end(32 << 10)
    expect park(desk.mill, "acme", "2", body, "old_name").text_at("status") == "released"
    expect park(desk.mill, "acme", "3", "{body} ", "old_name").text_at("status") == "parked"
  })
}

const to_kg = `{"op":"convert","field":"/kg","from":"lb","to":"kg"}`
const add_country = `{"op":"default","field":"/country","value":"GB"}`

test "a weight isn't converted twice, whichever repair or group it meets next" {
  (code, rules) = each(
    ("heavy", ""),
    ("heavy", to_kg),
    ("light", to_kg),
    ("light", "{add_country},{to_kg}"[..]),
    ("light", `{"op":"convert","field":"/kg","from":"oz","to":"kg","places":9}`),
  )

  with_server(() => {
    desk = open_desk()
    heavy = set_up_automatic(desk, "heavy", to_kg)
    id = park(desk.mill, "acme", "2", `{"postcode":"N1","kg":100}`, "heavy").text_at("id")
    leased = lease_one(desk.mill)
    if not rules.is_empty() {
      _ = desk.ann.delete("/groups/{heavy}/automatic")
      _ = set_up_automatic(desk, code, rules)
    }

    kill()
    start([])
    expect reject_lease(desk.mill, leased, code).text_at("status") == "parked"
    expect desk.ann.get("/messages/{id}").text_at("body") == `{"postcode":"N1","kg":45.359}`
  })
}

test "a weight isn't converted twice under two names" {
  to_weight = `{"op":"rename","field":"/kg","to":"/weight"}`
  weight_to_kg = `{"op":"convert","field":"/weight","from":"lb","to":"kg"}`
  (first, second) =
    each((to_kg[..], "{to_weight},{weight_to_kg}"[..]), ("{to_kg},{to_weight}"[..], weight_to_kg))

  with_server(() => {
    desk = open_desk()
    _ = set_up_automatic(desk, "heavy", first)
    _ = set_up_automatic(desk, "bad_weight", second)
    id = park(desk.mill, "acme", "2", `{"postcode":"N1","kg":100}`, "heavy").text_at("id")
    status = reject_lease(desk.mill, lease_one(desk.mill), "bad_weight").text_at("status")
    expect desk.ann.get("/messages/{id}").text_at("body").contains(":45.359}")
    expect status == "parked"
  })
}

// Converts each parcel's weight, by its own unit, by the order's and by neither.
fn parcel_rules(from: Str, to: Str) -> List<Text> {
  [
    in_each("/parcels", convert("/weight", from, to)),
    by_order_unit("/parcels", convert("/weight", from, to)),
    in_each("/parcels", convert("/weight", from, to, none)),
  ]
}

test "a parcel isn't converted automatically again, whichever unit field the rules name" {
  (first, second) = (each(parcel_rules("lb", "kg")), each(parcel_rules("kg", "g")))
  with_server(() => {
    desk = open_desk()
    _ = set_up_automatic(desk, "heavy", first)
    _ = set_up_automatic(desk, "light", "{add_country},{second}")
    own_unit = if first.contains("order_unit_field") { "null" } else { `"lb"` }
    body = `{"postcode":"N1","unit":"lb","parcels":[{"weight":10,"unit":` + own_unit + "}]}"
    expect status_on_parking(desk.mill, "acme", body, "heavy") == "released"
    expect reject_lease(desk.mill, lease_one(desk.mill), "light").text_at("status") == "parked"
    expect status_on_parking(desk.mill, "acme", body, "light") == "released"
  })
}

test "two automatic repairs can't pass a message back and forth, but an agent can repeat one" {
  with_server(() => {
    desk = open_desk()
    Desk { ann, mill, .. } = desk
    heavy = set_up_automatic(desk, "heavy", to_kg)
    _ = set_up_automatic(desk, "no_country", add_country)
    _ = park(mill, "acme", "2", `{"postcode":"N1","kg":100}`, "heavy")
    expect reject_lease(mill, lease_one(mill), "no_country").text_at("status") == "released"
    expect reject_lease(mill, lease_one(mill), "heavy").text_at("status") == "parked"

    expect release_preview(ann, preview(ann, heavy, to_kg)).status() == 200
    expect lease_one(mill).text_at("leases.0.body")
      == `{"postcode":"N1","kg":20.574,"country":"GB"}`
  })
}

test "turning a repair on takes the claim and a release on that group" {
  with_server(() => {
    Desk { ann, mill, group, .. } = open_desk()
    shown = preview(ann, group)
    repair = shown.text_at("id")
    expect automate(ann, group, repair).text_at("error") == "wrong_repair"
    _ = release_preview(ann, shown)
    expect automate(agent("bo"), group, repair).text_at("error") == "not_claimed"

    foreign = park(mill, "globex", "1", `{"zip":"N1"}`).text_at("group")
    _ = claim_group(ann, foreign)
    expect automate(ann, foreign, repair).text_at("error") == "wrong_repair"
  })
}

test "it stops when any agent turns it off, or its agent's key is revoked" {
  is_revoked = each(false, true)
  with_server(() => {
    (desk, bo) = (open_desk(), agent("bo"))
    group = set_up_automatic(desk, "old_name", rename_zip)
    agent_id = bo.get("/groups/{group}").text_at("automatic.agent_id")
    stopped = if is_revoked {
      admin().delete("/keys/{agent_id}")
    } else {
      bo.delete("/groups/{group}/automatic")
    }

    expect stopped.status() == 204
    expect status_on_parking(desk.mill, "acme", `{"zip":"N2"}`) == "parked"
    expect not bo.get("/groups/{group}").contains("automatic")
  })
}

// ## After a recall or a fresh start

// Parks a message with the fault "heavy", releases these rules on it, and returns the repair.
fn park_and_release(desk: Desk, body: Str, rules: Str) -> Text {
  release_rules(desk.ann, park(desk.mill, "acme", "2", body, "heavy").text_at("group"), rules)
}

type Undoing = recalled | dropped

// Releases `undone` on the group's one message, and then `kept` in its place.
fn replace_repair(desk: Desk, group: Str, undone: Str, kept: Str, how: Undoing) {
  repair = release_rules(desk.ann, group, undone)
  match how {
    :recalled => {
      _ = recall_repair(desk.ann, repair)
      _ = release_rules(desk.ann, group, kept)
    }
    :dropped => {
      _ = reject_lease(desk.mill, lease_one(desk.mill), "heavy")
      _ = release_preview(desk.ann, preview_from_original(desk.ann, group, kept))
    }
  }
}

test "a rule that was recalled or dropped still bars its kind, but only on the same pointer" {
  (how, name) = (each(Undoing.all), each("/weight", "/wt"))
  with_server(() => {
    desk = open_desk()
    _ = set_up_automatic(desk, "light", right_rule)
    body = json.object().put("postcode", "N1").put(name[1..], 10).finish()
    heavy = park(desk.mill, "acme", "2", body, "heavy").text_at("group")
    replace_repair(desk, heavy, convert(name, "oz", "kg", none), rename("/wt", "/weight"), how)

    arrival = reject_lease(desk.mill, lease_one(desk.mill), "light")
    shown = desk.ann.get("/messages/{arrival.text_at("id")}")
    expect (shown.text_at("status"), shown.text_at("body"))
      == if name == "/weight" {
        ("parked", `{"postcode":"N1","weight":10}`)
      } else {
        ("released", `{"postcode":"N1","weight":4.536}`)
      }
  })
}

test "a converted weight isn't followed through a rename that was recalled" {
  with_server(() => {
    desk = open_desk()
    _ = set_up_automatic(desk, "light", right_rule)
    _ = park_and_release(desk, `{"postcode":"N1","wt":10}`, convert("/wt", "lb", "kg", none))
    heavy = reject_lease(desk.mill, lease_one(desk.mill), "heavy").text_at("group")
    replace_repair(desk, heavy, rename("/wt", "/w"), rename("/wt", "/weight"), :recalled)

    arrival = reject_lease(desk.mill, lease_one(desk.mill), "light")
    expect arrival.text_at("status") == "parked"
    expect desk.ann.get("/messages/{arrival.text_at("id")}").text_at("body")
      == `{"postcode":"N1","weight":4.536}`
  })
}

test "no automatic repair runs on a version that's built on a recalled repair" {
  is_recalled = each(false, true)
  with_server(() => {
    desk = open_desk()
    _ = set_up_automatic(desk, "no_country", add_country)
    wrong = park_and_release(desk, `{"postcode":"N1","weight":10}`, wrong_rule)
    leased = lease_one(desk.mill)
    if is_recalled { _ = recall_repair(desk.ann, wrong) }

    arrival = reject_lease(desk.mill, leased, "no_country")
    shown = desk.ann.get("/messages/{arrival.text_at("id")}")
    expect shown.text_at("status") == if is_recalled { "parked" } else { "released" }
    expect shown.text_at("body").contains(`"country":"GB"`) == not is_recalled
    expect status_on_parking(desk.mill, "acme", `{"postcode":"N2"}`, "no_country") == "released"
  })
}

test "only a fresh start that isn't itself recalled lets any repair run after a recalled one" {
  with_server(() => {
    desk = open_desk()
    Desk { ann, mill, .. } = desk
    group = set_up_automatic(desk, "no_country", add_country)
    wrong = park_and_release(desk, `{"postcode":"N1","weight":10}`, wrong_rule)
    leased = lease_one(mill)
    heavy = reject_lease(mill, leased, "heavy").text_at("group")
    _ = release_rules(ann, heavy, fill_in("/city", `"York"`))
    _ = recall_repair(ann, wrong)
    expect reject_lease(mill, lease_one(mill), "no_country").text_at("status") == "parked"

    fresh = release_preview(ann, preview_from_original(ann, group, right_rule))
    _ = recall_repair(ann, fresh.text_at("repair"))
    expect clear_group(ann, group, pause(ann, group)).int_at("sent_back") == 0
    expect preview(ann, group, add_country).text_at("results.0.problems.0.reason")
      == "recalled_version"

    _ = release_preview(ann, preview_from_original(ann, group, right_rule))
    expect reject_lease(mill, lease_one(mill), "no_country").text_at("status") == "released"
    expect lease_one(mill).text_at("leases.0.body")
      == `{"postcode":"N1","weight":4.536,"country":"GB"}`
  })
}

// ## Drawn histories

type Measure = net | gross
type Edit = convert(Measure) | rename(Measure) | rename_holder
type Edits = List<Edit> where 1 <= it.size <= 3
type History = List<Edits> where it.size <= 4

// Where a message's two weights are by now, which is in one object or in the items of a list.
data Layout { is_list: Bool, holder: Text = "/parcel", paths: List<Text> = ["/net", "/gross"] }

fn Layout.pointer(self, measure: Measure) -> Text {
  if @is_list { @paths[Int(measure)] } else { @holder + @paths[Int(measure)] }
}

// Returns the rule that makes this edit. A rename always picks a name that hasn't been used.
fn Layout.make(edit self, step: Edit) -> Text {
  rule = json.object().opt_text("each", if @is_list { some(@holder) } else { none })
  match step {
    :convert(measure) => {
      conversion = rule.put("op", "convert").put("field", @pointer(measure))
      conversion.put("from", "kg").put("to", "g").finish()
    }
    :rename(measure) => {
      renaming = rule.put("op", "rename").put("field", @pointer(measure))
      @paths[Int(measure)] += "_"
      renaming.put("to", @pointer(measure)).finish()
    }
    :rename_holder => {
      renaming = json.object().put("op", "rename").put("field", @holder)
      @holder += "_"
      renaming.put("to", @holder).finish()
    }
  }
}

test "an automatic repair runs unless it converts a weight a second time, under any name" (
  is_list: Bool,
  history: History,
) {
  with_server(() => {
    desk = open_desk()
    var layout = Layout { is_list }
    for at, edits in history {
      _ = set_up_automatic(desk, "fault {at}", edits.map(step => layout.make(step)).join(","))
    }

    parcel = if is_list { `[{"net":1,"gross":2}]` } else { `{"net":1,"gross":2}` }
    body = json.object().put("postcode", "N1").raw("parcel", parcel).finish()
    var arrival = park(desk.mill, "acme", "2", body, "fault 0"), done = List<Edit>()
    for at, edits in history {
      // Two conversions of a weight in one repair are both from kg, so that fails with wrong_unit.
      done += edits
      if edits.any(step => step is :convert(_) and done.count(it => it == step) > 1) {
        expect arrival.text_at("status") == "parked"
        break
      }

      expect arrival.text_at("status") == "released"
      arrival = reject_lease(desk.mill, lease_one(desk.mill), "fault {at + 1}")
    }
  })
}

// ## Clearing a backlog

test "clearing sends back what the repair fixes, as its automatic attempts, and leaves it on" {
  with_server(() => {
    Backlog { ann, mill, group, repair, fixable, leeds } = build_backlog()
    cleared = clear_group(ann, group, repair)
    expect cleared.status() == 200 and not cleared.contains("next")
    expect cleared.int_at("sent_back") == 3 and cleared.int_at("parked") == 1
    expect cleared.text_at("automatic.repair") == repair
    expect outcomes(ann, repair) == counts(waiting: 3, accepted: 1)

    kill()
    start([])
    listed = ann.get("/repairs/{repair}/messages?outcome=waiting")
    leased = mill.post("/leases", "")
    expect leased.int_at("leases.size") == 3
    for at, id in fixable {
      expect listed.text_at("items.{at}.id") == id and leased.text_at("leases.{at}.message") == id
      expect leased.text_at("leases.{at}.body") == `{"postcode":"N1"}`
      expect leased.int_at("leases.{at}.attempt") == 1
      attempts = ann.get("/messages/{id}/attempts")
      expect attempts.json_at("items.0.is_automatic") == "true"
      expect attempts.json_at("items.0.changes")
        == `[{"field":"/zip","before":"N1"},{"field":"/postcode","after":"N1"}]`
    }

    expect ann.get("/messages/{leeds}").int_at("attempts") == 0
    expect park(mill, "acme", "6", `{"zip":"E2"}`).text_at("status") == "released"
  })
}

// Turns the repair on, with this JSON as its `include_parked`.
fn automate_with(by: TestClient, group: Str, repair: Str, include_parked: Str) -> Reply {
  sent = json.object().put("repair", repair).raw("include_parked", include_parked)
  by.put("/groups/{group}/automatic", sent.finish())
}

test "only include_parked touches the backlog, even if the repair is already on" {
  with_server(() => {
    Backlog { ann, group, repair, .. } = build_backlog()
    for reply in [automate(ann, group, repair), automate_with(ann, group, repair, "false")] {
      expect reply.int_at("sent_back") == 0 and reply.int_at("parked") == 4
      expect reply.text_at("automatic.repair") == repair
    }

    expect clear_group(ann, group, repair).int_at("sent_back") == 3
    expect clear_group(ann, group, repair).int_at("sent_back") == 0
  })
}

test "clearing leaves what the repair doesn't change or can't read, and other groups" {
  with_server(() => {
    Backlog { ann, mill, group, repair, leeds, .. } = build_backlog()
    others = [
      park(mill, "acme", "6", `{"postcode":"N1"}`),
      park(mill, "acme", "7", "<order/>"),
      park(mill, "globex", "1", `{"zip":"N1"}`),
      park(mill, "acme", "8", `{"zip":"N1"}`, "other"),
    ]

    ids = others.map(parked => parked.text_at("id")) + [leeds]
    before = ids.map(id => ann.get("/messages/{id}").body)
    cleared = clear_group(ann, group, repair)
    expect cleared.int_at("sent_back") == 3 and cleared.int_at("parked") == 3
    expect ids.map(id => ann.get("/messages/{id}").body) == before
  })
}

test "a refused clearing sends nothing back and turns nothing on" {
  with_server(() => {
    Backlog { ann, mill, group, repair, leeds, .. } = build_backlog()
    foreign = park(mill, "globex", "1", `{"zip":"N1"}`).text_at("group")
    unclaimed = clear_group(agent("bob"), group, repair)
    expect unclaimed.status() == 409 and unclaimed.text_at("error") == "not_claimed"
    wrong = clear_group(ann, group, release_rules(ann, foreign, rename_zip))
    expect wrong.status() == 409 and wrong.text_at("error") == "wrong_repair"
    expect clear_group(ann, "unknown", repair).status() == 404
    expect automate_with(ann, group, repair, `"yes"`).status() == 400
    carrying_on = json.object().put("repair", repair).put("after", leeds)
    for sent in [carrying_on, carrying_on.put("include_parked", false)] {
      expect ann.put("/groups/{group}/automatic", sent.finish()).status() == 400
    }

    shown = ann.get("/groups/{group}")
    expect shown.int_at("parked") == 4 and not shown.contains("automatic")
  })
}

test "a cleared backlog is recalled with its repair" {
  with_server(() => {
    Backlog { ann, mill, group, repair, fixable, .. } = build_backlog()
    _ = clear_group(ann, group, repair)
    _ = lease_one(mill)
    expect recall_repair(agent("bob"), repair).json_at("outcomes")
      == counts(taken: 1, accepted: 1, recalled: 2)

    refused = clear_group(ann, group, repair)
    expect refused.status() == 409 and refused.text_at("error") == "recalled"
    for id in fixable[1..] {
      shown = ann.get("/messages/{id}")
      expect shown.text_at("group") == group and shown.text_at("body") == `{"zip":"N1"}`
    }
  })
}

// Turns off the group's automatic repair so that a backlog builds up, and returns that repair.
fn pause(ann: TestClient, group: Str) -> Text {
  repair = ann.get("/groups/{group}").text_at("automatic.repair")
  expect ann.delete("/groups/{group}/automatic").status() == 204
  repair
}

type Past = unrelated | same_rule | same_rule_recalled | converted_and_renamed | built_on_recalled

test "clearing is barred by a message's history, just as an arrival's repair is" {
  past = each(Past.all)
  with_server(() => {
    desk = open_desk()
    Desk { ann, mill, .. } = desk
    heavy = set_up_automatic(desk, "heavy", to_kg)
    repair = pause(ann, heavy)
    name = if past == :converted_and_renamed { "wt" } else { "kg" }
    body = json.object().put("postcode", "N1").put(name, 100).finish()
    earlier = park_and_release(desk, body, match past {
      :unrelated | :built_on_recalled => add_country
      :same_rule | :same_rule_recalled => convert("/kg", "oz", "kg", none)
      :converted_and_renamed => "{convert("/wt", "lb", "kg", none)},{rename("/wt", "/kg")}"
    })

    if past != :same_rule_recalled { _ = reject_lease(mill, lease_one(mill), "heavy") }
    if past is :same_rule_recalled | :built_on_recalled { _ = recall_repair(ann, earlier) }
    cleared = clear_group(ann, heavy, repair)
    if past == :unrelated {
      expect lease_one(mill).text_at("leases.0.body")
        == `{"postcode":"N1","kg":45.359,"country":"GB"}`
    } else {
      expect cleared.int_at("sent_back") == 0 and cleared.int_at("parked") == 1
    }
  })
}

test "clearing with a fresh start only takes the messages that have had no attempt" {
  with_server(() => {
    Desk { ann, mill, group, .. } = open_desk()
    fresh = release_preview(ann, preview_from_original(ann, group, rename_zip)).text_at("repair")
    _ = accept_lease(mill, lease_one(mill))
    _ = park(mill, "acme", "2", `{"zip":"N2"}`)
    _ = recall_repair(ann, release_rules(ann, group, fill_in("/postcode", `"none"`)))
    _ = park(mill, "acme", "3", `{"zip":"N3"}`)
    expect clear_group(ann, group, fresh).int_at("sent_back") == 1
    expect lease_one(mill).text_at("leases.0.body") == `{"postcode":"N3"}`
  })
}

test "clearing goes by the fields that are required now, and passes over what's too much work" {
  with_server(() => {
    desk = open_desk()
    group = set_up_automatic(desk, "old_name", "{rename_zip},".repeat(31) + rename_zip)
    repair = pause(desk.ann, group)
    york = `{"zip":"N2","city":"York"}`
    for at, body in [york.pad_end(33 << 10), `{"zip":"N2"}`, york] {
      _ = park(desk.mill, "acme", "late {at}", body, "old_name")
    }

    require_field("/city")
    expect clear_group(desk.ann, group, repair).int_at("sent_back") == 1
    expect lease_one(desk.mill).text_at("leases.0.reference") == "late 2"
  })
}

test "of two clearings and a release at once, only one sends each message back" {
  with_server(() => {
    Backlog { ann, group, repair, fixable, .. } = build_backlog()
    shown = preview(ann, group)
    (first, released, second) = simulate(
      only: [],
      () => tasks.all(
        () => clear_group(ann, group, repair),
        () => release_preview(ann, shown),
        () => clear_group(ann, group, repair),
      ),
    )

    sent_back = first.int_at("sent_back") + second.int_at("sent_back")
    if released.status() == 200 {
      expect sent_back == 0
    } else {
      expect sent_back == 3 and released.text_at("error") == "stale_preview"
    }

    for id in fixable { expect ann.get("/messages/{id}").int_at("attempts") == 1 }
  })
}

test "a message that arrives during a clearing goes back, unless the repair is recalled then" {
  is_recalled = each(false, true)
  with_server(() => {
    Backlog { ann, mill, group, repair, .. } = build_backlog()
    bob = agent("bob")
    _ = simulate(only: [], () => tasks.map_index(if is_recalled { 3 } else { 2 }, n => match n {
      0 => clear_group(ann, group, repair)
      1 => park(mill, "acme", "6", `{"zip":"E2"}`)
      else => recall_repair(bob, repair)
    }))

    shown = ann.get("/groups/{group}")
    expect shown.contains("automatic") == not is_recalled
    expect shown.int_at("parked") == if is_recalled { 5 } else { 1 }
    expect mill.post("/leases", "").int_at("leases.size") == if is_recalled { 0 } else { 4 }
  })
}

// ## An order with too many changes to list

const swap = [rename("/from", "/tmp"), rename("/to", "/from"), rename("/tmp", "/to")].join(",")
const plain_order = `{"postcode":"N1","from":"A","to":"B"}`

fn odd_address(number: Int) -> Text {
  json.object().put("k".repeat(16_000), List.filled(8_000, number)).finish()
}

// Swapping its addresses makes 16,000 changes, whose pointers each have 16,000 letters.
fn odd_order() -> Text {
  json.object().put("postcode", "N1").raw("from", odd_address(1)).raw("to", odd_address(2)).finish()
}

test "an odd order can be parked or rejected under an automatic repair" {
  with_server(() => {
    desk = open_desk()
    _ = set_up_automatic(desk, "swapped", swap)
    parked = park(desk.mill, "acme", "3", odd_order(), "swapped")
    expect parked.status() == 201 and parked.text_at("status") == "parked"

    _ = park_and_release(desk, odd_order(), add_country)
    rejected = reject_lease(desk.mill, lease_one(desk.mill), "swapped")
    expect rejected.status() == 200 and rejected.text_at("status") == "parked"
  })
}

test "an odd order doesn't stop the others from being previewed or cleared" {
  with_server(() => {
    desk = open_desk()
    Desk { ann, mill, .. } = desk
    group = set_up_automatic(desk, "swapped", swap)
    repair = pause(ann, group)
    for n in 0..21 {
      _ = park(mill, "acme", "late {n}", if n == 10 { odd_order() } else { plain_order }, "swapped")
    }

    shown = preview(ann, group, swap)
    expect shown.status() == 201 and shown.int_at("passed") == 20
    expect shown.json_at("results.10.problems") == `[{"field":"","reason":"too_large"}]`
    cleared = clear_group(ann, group, repair)
    expect cleared.int_at("sent_back") == 20 and cleared.int_at("parked") == 1
  })
}

// ## Stopping early

test "clearing carries on from the message that follows `after`" {
  with_server(() => {
    Backlog { ann, group, repair, fixable, leeds, .. } = build_backlog()
    expect clear_group(ann, group, repair, leeds).int_at("sent_back") == 0
    expect clear_group(ann, group, repair, fixable[0]).int_at("sent_back") == 2
    expect ann.get("/messages/{fixable[0]}").text_at("status") == "parked"
  })
}

test "a clearing with `after` turns the repair on again, though another agent turned it off" {
  with_server(() => {
    Desk { ann, mill, group, .. } = open_desk()
    repair = release_rules(ann, group, rename_zip)
    _ = accept_lease(mill, lease_one(mill))
    ids = [2, 3, 4].map(n => park(mill, "acme", "{n}", `{"zip":"N1"}`).text_at("id"))
    expect automate(ann, group, repair).status() == 200
    expect agent("bob").delete("/groups/{group}/automatic").status() == 204

    cleared = clear_group(ann, group, repair, after: ids[0])
    expect cleared.int_at("sent_back") == 2 and cleared.int_at("parked") == 1
    shown = ann.get("/groups/{group}")
    expect shown.text_at("automatic.repair") == repair and shown.text_at("automatic.agent") == "ann"
    listed = ann.get("/repairs/{repair}/messages?outcome=")
    expect List.filled_by(listed.int_at("items.size"), at => listed.text_at("items.{at}.outcome"))
      == ["accepted", "waiting", "waiting"]
  })
}

// Parks these messages in Ann's group, whose repair "r" renames /zip. Returns its id, and theirs.
fn store_backlog(edit state: State, edit tx: Tx, bodies: [Text]) -> (Text, List<Text>) {
  state.keys.insert("ann", Key { name: "ann", role: :agent, hash: "ann" })
  postcode = RequiredField { each: none, field: "/postcode", kind: none, one_of: none }
  state.requirements.insert(1, Requirements { fields: [postcode] })
  errors: List<WorkerError> = [WorkerError { code: "bad", field: none, detail: none }]
  group_id = parking.group_for(edit state, edit tx, "acme", errors)
  _ = claims.acquire(edit state, tx, group_id)
  state.repairs.insert("r", Repair {
    group_id,
    sender: "acme",
    agent_id: "ann",
    rules: [:rename(Rename { each: none, field: "/zip", to: "/postcode" })],
    at: tx.now,
  })

  var ids = List<Text>()
  for at, body in bodies {
    new = NewMessage { sender: "acme", reference: "{at}", body, errors }
    ids.push(parking.park(edit state, edit tx, new).id)
  }

  (group_id, ids)
}

test "whatever ends a call, `next` leads through the backlog once, oldest first" (
  are_fixable: List<Bool>,
) {
  // Each call tries at most this many messages, and sends back at most this many.
  (budget, max_tried, max_sent) = each(
    (Budget { messages: 3 }, 3, 3),
    (Budget { bytes: 200 }, are_fixable.size, 2),
    (Budget { time: 0s }, 1, 1),
  )

  var state = State {}, tx = saved_state.fake_tx("ann", Moment.epoch())
  bodies: List<Text> = are_fixable.map(is_fixable => if is_fixable { `{"zip":"N1"}` } else { `{}` })
  (group_id, ids) = store_backlog(edit state, edit tx, bodies)
  var after: Text? = none, done = 0
  loop {
    cleared = clear_backlog(edit state, tx, group_id, "r", after, budget)
    var tried = 0, sent = 0
    while done < ids.size and tried < max_tried and sent < max_sent {
      if are_fixable[done] { sent += 1 }
      tried += 1
      done += 1
    }

    expect cleared.sent_back == sent
    for at, id in ids {
      expect state.message(id).attempts() == if at < done and are_fixable[at] { 1 } else { 0 }
    }

    expect cleared.next == if done < ids.size { some(ids[done - 1]) } else { none }
    after = cleared.next else break
  }
}
