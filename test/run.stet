// Runs the built server on real sockets and files, with the largest inputs that its limits allow.
// It's given the program's path in PROGRAM, a free port in PORT, and its address in URL.
import exec
import io
import json { Tree }
import settings
import tasks
import web

const admin_token = "a-long-token-for-the-admin"
const max_message_bytes = 65_536
const max_body = 64 << 20  // A reply with the largest changes is over the client's usual limit.

// Starts the server, and waits until it says that it's ready.
fn start() -> exec.Child {
  program = settings.program("PROGRAM") else panic("PROGRAM isn't set")
  options = exec.Start {
    output: :pipe,
    error: :inherit,
    overrides: exec.any_environment(),
    env: [exec.Variable { name: "ADMIN_TOKENS", value: "root:{admin_token}" }],
  }

  :started(server) = exec.start(program, options) else panic("the server didn't start")
  if Exec.stream(server, :output)?.next() is none { panic("the server didn't start") }
  server
}

fn client(token: Str) -> web.Client {
  url = settings.url("URL") else panic("URL isn't set")
  web.Client { site: web.site(url), auth: web.bearer_from_secret(copy token, url) }
}

fn issue_key(role: Str) -> web.Client {
  key = json.object().put("name", role).put("role", role).finish()
  client(client(admin_token).post_json<Tree>("/keys", key).at("token").text())
}

fn call(caller: web.Client, method: Literal, path: Url, body: Str) -> web.Response {
  caller.request(path, web.Request {
    method,
    body: :bytes("application/json", copy body.bytes),
    max_body,
  })
}

fn put(caller: web.Client, path: Url, body: Str) -> web.Response { call(caller, "PUT", path, body) }

fn repeated(count: Size, items: Str) -> Text {
  listed: List<Text> = List.filled(count, copy items)
  "[{listed.join(",")}]"
}

fn park(
  worker: web.Client,
  sender: Str,
  reference: Int,
  body: Str,
  errors: Str = `[{"code":"bad"}]`,
) -> Tree {
  sent = json.object().put("sender", sender).put("reference", "{reference}").put("body", body)
  worker.post_json<Tree>("/messages", sent.raw("errors", errors).finish())
}

fn preview(agent: web.Client, group: Str, rules: Str) -> Tree {
  _ = put(agent, "/groups/{group}/claim", "")
  sent = json.object().raw("rules", rules).finish()
  json.decode<Tree>(call(agent, "POST", "/groups/{group}/previews", sent).body)
}

fn release(agent: web.Client, shown: Tree) -> Tree {
  agent.post_json<Tree>("/previews/{shown.at("id").text()}/release", `{}`)
}

fn verify(holds: Bool, what: Literal) {
  if not holds { panic("this isn't so: {what}") }
}

// Every byte of it takes six to escape.
fn park_largest_request(worker: web.Client, agent: web.Client) {
  (label, body) = ("\u{1}".repeat(200), "\u{1}".repeat(max_message_bytes))
  worst = json.object().put("code", label).put("field", label).put("detail", label.repeat(10))
  id = park(worker, label, 0, body, repeated(100, worst.finish())).at("id").text()
  verify(
    agent.get_json<Tree>("/messages/{id}").at("original").text() == body,
    "the original is kept",
  )
}

// The most rules, of the slowest kind, on messages with the most parcels. These rules change
// nothing, so the size of their results doesn't end the preview early.
fn repair_largest_messages(worker: web.Client, agent: web.Client) {
  body = json.object().raw("parcels", repeated((max_message_bytes - 20) / 8, `{"w":1}`)).finish()
  rule = `{"op":"convert","each":"/parcels","field":"/w","from":"kg","to":"kg"}`
  group = park(worker, "big", 0, body).at("group").text()
  for n in 1..40 { _ = park(worker, "big", n, body) }

  shown = preview(agent, group, repeated(50, rule))
  verify(shown.at("passed").int() > 0 and shown.at("failed").int() == 0, "the large messages pass")
  repair = release(agent, shown).at("repair").text()
  _ = put(agent, "/groups/{group}/automatic", json.object().put("repair", repair).finish())
  verify(park(worker, "big", 40, body).at("status").text() == "parked", "another can be parked")
}

// The most parcels whose sizes share a unit field, under the most conversions that name it.
fn convert_most_sizes(worker: web.Client, agent: web.Client) {
  count = (max_message_bytes - 20) / 22
  body = json.object().raw("parcels", repeated(count, `{"w":1,"h":2,"u":"m"}`)).finish()
  group = park(worker, "sizes", 0, body).at("group").text()
  for n in 1..10 { _ = park(worker, "sizes", n, body) }

  var rules = List<Text>()
  for n in 0..25 {
    (from, to) = if n % 2 == 0 { ("m", "cm") } else { ("cm", "m") }
    for field in ["/w", "/h"] {
      rule = json.object().put("op", "convert").put("each", "/parcels").put("field", field)
      rules.push(rule.put("from", from).put("to", to).put("unit_field", "/u").finish())
    }
  }

  shown = preview(agent, group, "[{rules.join(",")}]")
  in_cm = json.object().raw("parcels", repeated(count, `{"w":100,"h":200,"u":"cm"}`)).finish()
  verify(shown.at("results").item(0).at("body").text() == in_cm, "every size is converted")
}

// The most conversions by the order's unit, in an order that's half parcels and half that unit,
// padded with spaces. Reading it for every parcel would take many times as long.
fn convert_most_by_order_unit(worker: web.Client, agent: web.Client) {
  half = (max_message_bytes - 40) / 2
  padded = json.object().put("u", "m".pad_end(half))
  body = padded.raw("parcels", repeated(half / 8, `{"w":1}`)).finish()
  group = park(worker, "shared", 0, body).at("group").text()
  for n in 1..10 { _ = park(worker, "shared", n, body) }

  rule = json.object().put("op", "convert").put("each", "/parcels").put("field", "/w")
  to_cm = rule.put("to", "cm").put("order_unit_field", "/u")
  var rules: List<Text> = List.filled(49, to_cm.put("from", "ft").finish())
  rules.push(to_cm.put("from", "m").finish())
  shown = preview(agent, group, "[{rules.join(",")}]")
  in_cm = json.object().put("u", "cm")
  verify(
    shown.at("results").item(0).at("body").text()
      == in_cm.raw("parcels", repeated(half / 8, `{"w":100}`)).finish(),
    "every parcel is converted by the order's unit",
  )
}

// The most renames of an object that could hold the most unit fields, in the most parcels.
fn rename_most_holders(worker: web.Client, agent: web.Client) {
  parcels = repeated((max_message_bytes - 20) / 15, `{"w":1,"a":{}}`)
  body = json.object().raw("parcels", parcels).finish()
  group = park(worker, "holders", 0, body).at("group").text()
  for n in 1..10 { _ = park(worker, "holders", n, body) }

  var rules = List<Text>()
  for n in 0..25 {
    rule = json.object().put("op", "convert").put("each", "/parcels").put("field", "/w")
    rules.push(rule.put("from", "m").put("to", "cm").put("unit_field", "/a/u{n}").finish())
    rules.push(`{"op":"rename","each":"/parcels","field":"/a","to":"/a"}`)
  }

  shown = preview(agent, group, "[{rules.join(",")}]")
  verify(shown.at("results").item(0).at("body").text() == body, "parcels with no unit are kept")
}

// The most changes that one message can have, in previews of the most bytes.
fn repair_with_most_changes(worker: web.Client, agent: web.Client) {
  body = json.object().raw("parcels", repeated(16_000, `{}`)).finish()
  group = park(worker, "many", 0, body).at("group").text()
  for n in 1..10 { _ = park(worker, "many", n, body) }

  shown = preview(agent, group, `[{"op":"default","each":"/parcels","field":"/w","value":1}]`)
  id = release(agent, shown).at("released").item(0).text()
  attempts = agent.get_json<Tree>("/messages/{id}/attempts")
  verify(
    attempts.at("items").item(0).at("changes").items().count() == 16_000,
    "each change is kept",
  )
  verify(
    worker.post_json<Tree>("/leases?limit=20", `{}`).at("leases").items().count() > 0,
    "they can be leased",
  )
}

// Each level of a pointer adds an object to every parcel, so one rule can ask for millions of them.
fn outgrow_the_limit(worker: web.Client, agent: web.Client) {
  // With only one required field, the automatic repair isn't too much work to try.
  _ = put(client(admin_token), "/required-fields", `{"fields":[{"each":"/parcels","field":"/w"}]}`)
  rule = json.object().put("op", "default").put("each", "/parcels").put("field", "/a".repeat(90))
  rules = "[{rule.put("value", 1).finish()}]"
  group = park(worker, "deep", 0, `{}`).at("group").text()
  repair = release(agent, preview(agent, group, rules)).at("repair").text()
  _ = put(agent, "/groups/{group}/automatic", json.object().put("repair", repair).finish())

  body = json.object().raw("parcels", repeated((max_message_bytes - 20) / 3, `{}`)).finish()
  verify(park(worker, "deep", 1, body).at("status").text() == "parked", "it's still parked")
  problem = preview(agent, group, rules).at("results").item(0).at("problems").item(0).tree()
  verify(problem.at("reason").text() == "too_large", "its preview says why it failed")
}

// The first rule makes a small message nearly the largest, and all the others go through that.
fn grow_before_most_rules(worker: web.Client, agent: web.Client) {
  deep = "/a".repeat(90)
  on_deep = json.object().put("each", "/parcels").put("field", deep)
  var listed: List<Text> = [on_deep.put("op", "default").put("value", 1).finish()]
  listed.grow_by(49, on_deep.put("op", "rename").put("to", deep).finish())
  rules = "[{listed.join(",")}]"
  group = park(worker, "growing", 0, `{}`).at("group").text()
  repair = release(agent, preview(agent, group, rules)).at("repair").text()
  _ = put(agent, "/groups/{group}/automatic", json.object().put("repair", repair).finish())

  body = json.object().raw("parcels", repeated(220, `{}`)).finish()
  verify(park(worker, "growing", 1, body).at("status").text() == "parked", "it's left to an agent")
}

// A wrong repair is released on one message and made automatic, and 10,000 more arrive. Their
// sender's name is the longest, since a recall writes that again for each.
fn recall_most_attempts(worker: web.Client, agent: web.Client) {
  (sender, body) = ("s".repeat(200), `{"weight":10}`)
  group = park(worker, sender, 0, body).at("group").text()
  wrong = `[{"op":"convert","field":"/weight","from":"oz","to":"kg"}]`
  repair = release(agent, preview(agent, group, wrong)).at("repair").text()
  _ = put(agent, "/groups/{group}/automatic", json.object().put("repair", repair).finish())
  _ = tasks.map_index(20, batch => {
    for n in 1..=500 { _ = park(worker, sender, batch * 500 + n, body) }
  })

  before = agent.get_json<Tree>("/repairs/{repair}").at("outcomes").tree()
  verify(before.at("waiting").int() == 10_001, "every arrival is waiting")
  after = agent.post_json<Tree>("/repairs/{repair}/recall", `{}`).at("outcomes").tree()
  verify(
    after.at("waiting").int() == 0 and after.at("recalled").int() == 10_001,
    "all are recalled",
  )
  shown = agent.get_json<Tree>("/groups/{group}")
  verify(shown.at("parked").int() == 10_001, "one recall parks them all")
  verify(not shown.at("automatic").has_value(), "the repair is turned off")
  verify(
    park(worker, sender, 10_001, body).at("status").text() == "parked",
    "the next stays parked",
  )
  listed = agent.get_json<Tree>("/repairs/{repair}/messages?outcome=recalled&limit=200")
  verify(listed.at("items").items().count() == 200, "they're listed a page at a time")
}

// Parks a message and releases these rules on it, and then parks `count` more. Returns the group
// and the repair.
fn build_backlog(
  worker: web.Client,
  agent: web.Client,
  sender: Str,
  body: Str,
  rules: Str,
  count: Size,
) -> (Text, Text) {
  group = park(worker, sender, 0, body).at("group").text()
  repair = release(agent, preview(agent, group, rules)).at("repair").text()
  _ = tasks.map_index(20, first => {
    for n in first + 1..=count by 20 { _ = park(worker, sender, n, body) }
  })

  (group, repair)
}

fn clear_once(agent: web.Client, group: Str, repair: Str, after: Text? = none) -> Tree {
  sent = json.object().put("repair", repair).put("include_parked", true).opt_text("after", after)
  started = Clock.monotonic()
  reply = put(agent, "/groups/{group}/automatic", sent.finish())
  verify(Clock.monotonic() - started < 8s, "a call takes a few seconds at most")
  json.decode<Tree>(reply.body)
}

// Clears the group, following `next` until there's none. Returns each call's `sent_back`.
fn clear(agent: web.Client, group: Str, repair: Str) -> List<Int> {
  var counts = List<Int>(), after: Text? = none
  loop {
    reply = clear_once(agent, group, repair, after)
    counts.push(reply.at("sent_back").int())
    after = reply.at("next").opt_text() else return counts
  }
}

fn count_parked(agent: web.Client, group: Str) -> Int {
  agent.get_json<Tree>("/groups/{group}").at("parked").int()
}

const rename_zip = `{"op":"rename","field":"/zip","to":"/postcode"}`
const large_order = json.object().put("zip", "N1").put("note", "a".repeat(60_000)).finish()

fn clear_small_orders(worker: web.Client, agent: web.Client) {
  (sender, body) = ("b".repeat(200), `{"zip":"N1"}`)
  (group, repair) = build_backlog(worker, agent, sender, body, "[{rename_zip}]", 10_003)
  _ = park(worker, sender, 10_004, `{"city":"Leeds"}`)
  verify(clear(agent, group, repair) == [10_003], "one call clears them")
  verify(count_parked(agent, group) == 1, "one stays parked")
}

// Three small orders, and `count` that have a note of 60,000 letters. Returns how many calls it
// took.
fn clear_large_orders(worker: web.Client, agent: web.Client, count: Size) -> Size {
  sender = "{count} notes"
  (group, repair) = build_backlog(worker, agent, sender, `{"zip":"N1"}`, "[{rename_zip}]", 3)
  _ = park(worker, sender, 4, `{"city":"Leeds"}`)
  ids = List.filled_by(count, n => park(worker, sender, n + 5, large_order).at("id").text())
  counts = clear(agent, group, repair)
  verify(counts.sum() == count + 3 and count_parked(agent, group) == 1, "they all go back")
  for id in ids {
    verify(agent.get_json<Tree>("/messages/{id}").at("attempts").int() == 1, "each goes back once")
  }

  counts.size
}

// Each message has the most changes, which take more memory than their text does.
fn clear_most_changes(worker: web.Client, agent: web.Client) {
  body = json.object().put("zip", "N1").raw("parcels", repeated(16_000, `{}`)).finish()
  rules = [rename_zip, `{"op":"default","each":"/parcels","field":"/w","value":1}`].join(",")
  (group, repair) = build_backlog(worker, agent, "changes", body, "[{rules}]", 70)
  verify(clear(agent, group, repair).sum() == 70, "the messages with most changes go back")
}

// Each message is as much work as an automatic repair will do, so it's the time that ends a call.
fn clear_slowest_orders(worker: web.Client, agent: web.Client) {
  body = json.object().put("zip", "N1").raw("parcels", repeated(8_100, `{"w":1}`)).finish()
  var rules: List<Text> = [rename_zip]
  rules.grow_by(15, `{"op":"convert","each":"/parcels","field":"/w","from":"kg","to":"kg"}`)
  (group, repair) = build_backlog(worker, agent, "slow", body, "[{rules.join(",")}]", 250)
  reply = clear_once(agent, group, repair)
  (sent_back, parked) = (reply.at("sent_back").int(), reply.at("parked").int())
  verify(sent_back > 0 and sent_back + parked == 250, "the slowest messages go back")
  verify(reply.at("next").has_value() == (parked > 0), "`next` leads to the rest")
}

fn clear_backlogs(worker: web.Client, agent: web.Client) {
  _ = put(client(admin_token), "/required-fields", `{"fields":[{"field":"/postcode"}]}`)
  clear_small_orders(worker, agent)
  _ = clear_large_orders(worker, agent, 300)
  verify(clear_large_orders(worker, agent, 1_200) > 1, "more than one change can hold takes `next`")
  clear_most_changes(worker, agent)
  clear_slowest_orders(worker, agent)
}

// Clears that many orders of 60 KB, which leaves the store a long journal to compact.
fn fill_journal(worker: web.Client, agent: web.Client, count: Size) {
  (group, repair) = build_backlog(worker, agent, "notes", large_order, "[{rename_zip}]", count)
  verify(clear(agent, group, repair).sum() == count, "they're all cleared")
}

// Which write compacts the journal depends on all that's stored, so these tests each start afresh.
fn on_empty_server<E>(steps: fn(web.Client, web.Client) fails E) {
  var server = start()
  _ = put(client(admin_token), "/required-fields", `{"fields":[{"field":"/postcode"}]}`)
  steps(issue_key("worker"), issue_key("agent"))
  verify(exec.stop(server, :term, 10s) is :exited(0), "the server stops cleanly")
  io.remove_tree("data")
}

fn park_and_preview(worker: web.Client, agent: web.Client, sender: Str) -> Tree {
  group = park(worker, sender, 0, `{"zip":"N1"}`).at("group").text()
  shown = preview(agent, group, "[{rename_zip}]")
  verify(shown.at("passed").int() == 1, "a small order is parked, claimed and previewed")
  shown
}

// The saved previews make a compaction last through all six calls of the clearing. The next few
// writes then each have to copy what one of those calls saved.
fn fill_journal_while_compacting(worker: web.Client, agent: web.Client) {
  for n in 0..5 {
    groups = List.filled_by(17, at => park(worker, "saved {n}", at, large_order).at("group").text())
    _ = preview(agent, groups[0], "[{rename_zip}]")
  }

  fill_journal(worker, agent, 3_348)
}

type Stage = repairing | recalling | reporting | managing

// Calls every route that writes, with a clearing just before that stage, so that its writes finish
// the compaction. The client fails if one isn't answered with a 2xx.
fn make_every_write(worker: web.Client, agent: web.Client, stage: Stage) {
  for sender in ["accepted", "rejected"] {
    _ = release(agent, park_and_preview(worker, agent, sender))
  }

  if stage == :repairing { fill_journal_while_compacting(worker, agent) }
  shown = park_and_preview(worker, agent, "after")
  (group, repair) = (shown.at("group").text(), release(agent, shown).at("repair").text())

  if stage == :recalling { fill_journal_while_compacting(worker, agent) }
  _ = put(agent, "/groups/{group}/automatic", json.object().put("repair", repair).finish())
  _ = call(agent, "DELETE", "/groups/{group}/automatic", "")
  _ = call(agent, "POST", "/repairs/{repair}/recall", "")
  _ = call(agent, "DELETE", "/groups/{group}/claim", "")

  if stage == :reporting { fill_journal_while_compacting(worker, agent) }
  for verdict in ["accept", "reject"] {
    lease = worker.post_json<Tree>("/leases?limit=1", `{}`).at("leases").item(0).tree()
    var report = json.object().put("receipt", lease.at("receipt").text())
    if verdict == "reject" { report = report.raw("errors", `[{"code":"bad"}]`) }
    _ = call(worker, "POST", "/messages/{lease.at("message").text()}/{verdict}", report.finish())
  }

  if stage == :managing { fill_journal_while_compacting(worker, agent) }
  admin = client(admin_token)
  key = admin.post_json<Tree>("/keys", `{"name":"Bo","role":"agent"}`).at("id").text()
  _ = call(admin, "DELETE", "/keys/{key}", "")
  _ = put(admin, "/required-fields", `{"fields":[{"field":"/city"}]}`)
}

fn write_after_clearings() {
  for count in [1_116, 1_200] {
    on_empty_server((worker, agent) => {
      fill_journal(worker, agent, count)
      _ = park_and_preview(worker, agent, "after")
    })
  }

  for stage in Stage.all {
    on_empty_server((worker, agent) => make_every_write(worker, agent, stage))
  }
}

const swap =
  `[{"op":"rename","field":"/from","to":"/tmp"},{"op":"rename","field":"/to","to":"/from"},`
    + `{"op":"rename","field":"/tmp","to":"/to"}]`

// Swapping its addresses changes every item of two lists, which have this name.
fn odd_order(name: Str, items: Size) -> Text {
  (from, to) =
    (json.object().raw(name, repeated(items, "1")), json.object().raw(name, repeated(items, "2")))
  json.object().put("postcode", "N1").object("from", from).object("to", to).finish()
}

// Leases up to 20 messages, and returns their senders.
fn lease_senders(worker: web.Client) -> List<Text> {
  leased = worker.post_json<Tree>("/leases?limit=20", `{}`)
  leased.at("leases").items().map(lease => lease.at("sender").text())
}

// Nothing else can be waiting for the workers when this runs.
fn lease_behind_odd_orders(worker: web.Client, agent: web.Client, body: Str) {
  (sender, plain) = ("odd {body.size}", `{"postcode":"N1","from":"A","to":"B"}`)
  (group, repair) = build_backlog(worker, agent, sender, plain, swap, 0)
  _ = put(agent, "/groups/{group}/automatic", json.object().put("repair", repair).finish())
  for n in 1..=20 { _ = park(worker, sender, n, body) }

  _ = build_backlog(worker, agent, "behind {sender}", plain, swap, 0)
  senders = lease_senders(worker) + lease_senders(worker)
  verify(senders.has("behind {sender}"), "the order behind the odd ones is leased")
}

// These orders' changes are just within the limit, and each byte of their names takes six to
// escape.
fn repair_with_largest_changes(worker: web.Client, agent: web.Client) {
  body = odd_order("\u{1}".repeat(120), 15_900)
  (group, repair) = build_backlog(worker, agent, "escaped", body, swap, 19)
  verify(clear(agent, group, repair).sum() == 19, "the largest changes are cleared")
  id = agent.get_json<Tree>("/repairs/{repair}/messages").at("items").item(0).at("id").text()
  attempts =
    json.decode<Tree>(agent.request("/messages/{id}/attempts", web.Request { max_body }).body)
  verify(attempts.at("items").item(0).at("changes").items().count() == 31_800, "they're all kept")
  verify(lease_senders(worker).size == 20, "one call leases twenty of them")
}

fn repair_odd_orders(worker: web.Client, agent: web.Client) {
  _ = put(client(admin_token), "/required-fields", `{"fields":[{"field":"/postcode"}]}`)
  for letters in [10, 100, 1_000, 4_000] {
    lease_behind_odd_orders(worker, agent, odd_order("k".repeat(letters), 8_000))
  }

  repair_with_largest_changes(worker, agent)
}

fn main() {
  write_after_clearings()

  var server = start()
  (worker, agent) = (issue_key("worker"), issue_key("agent"))
  repair_odd_orders(worker, agent)

  required = repeated(100, `{"each":"/parcels","field":"/w","kind":"number"}`)
  _ = put(client(admin_token), "/required-fields", json.object().raw("fields", required).finish())

  // The fullest preview outlasts a kill, and what's released is what it showed.
  var group = ""
  for n in 0..501 {
    group = park(worker, "acme", n, json.object().put("zip", n).finish()).at("group").text()
  }

  shown = preview(agent, group, `[{"op":"rename","field":"/zip","to":"/postcode"}]`)
  verify(shown.at("passed").int() == 500 and shown.at("next").has_value(), "a preview takes 500")
  _ = exec.stop(server, :kill, 0s)
  server = start()
  _ = release(agent, shown)
  var bodies = List<Text>()
  for _ in 0..26 {
    leased = worker.post_json<Tree>("/leases?limit=20", `{}`)
    bodies += leased.at("leases").items().map(lease => lease.at("body").text())
  }

  verify(
    bodies == shown.at("results").items().map(entry => entry.at("body").text()),
    "workers get what was shown",
  )

  park_largest_request(worker, agent)
  repair_largest_messages(worker, agent)
  convert_most_sizes(worker, agent)
  convert_most_by_order_unit(worker, agent)
  rename_most_holders(worker, agent)
  repair_with_most_changes(worker, agent)
  outgrow_the_limit(worker, agent)
  grow_before_most_rules(worker, agent)
  recall_most_attempts(worker, agent)
  clear_backlogs(worker, agent)
  verify(exec.stop(server, :term, 10s) is :exited(0), "the server stops cleanly")
}
