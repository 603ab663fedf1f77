// Runs the built server on real sockets and files, with the largest inputs that its limits allow.
// Each case has a new server, so none depends on what another has left.
import json { Tree }
import ./harness { call, on_new_server, one_error, Server, tries, verify }

const max_message_bytes = 65_536
const rename_zip = `{"op":"rename","field":"/zip","to":"/postcode"}`
const large_order = json.object().put("zip", "N1").put("note", "a".repeat(60_000)).finish()

fn repeated(count: Size, items: Str) -> Text {
  listed: List<Text> = List.filled(count, copy items)
  "[{listed.join(",")}]"
}

fn are_all_parked(replies: [Tree]) -> Bool {
  replies.all(reply => reply.at("status").as_text() == "parked")
}

// ## Parking, previewing and releasing

// The fullest preview outlasts a kill, and what's released is what it showed.
fn release_fullest_preview(edit server: Server) {
  groups = List.filled_by(
    501,
    n => server.park("acme", json.object().put("zip", n).finish()).at("group").text(),
  )
  shown = server.preview(groups[0], "[{rename_zip}]")
  verify(shown.at("passed").int() == 500 and shown.at("next").has_value(), "a preview takes 500")
  server.kill_and_restart()
  _ = server.release(shown)
  var bodies = List<Text>()
  for _ in 0..26 {
    bodies += server.lease().map(lease => lease.at("body").text())
  }

  verify(
    bodies == shown.at("results").items().map(entry => entry.at("body").text()),
    "workers get what was shown",
  )
}

// Every byte of it takes six to escape.
fn park_largest_request(server: Server) {
  (label, body) = ("\u{1}".repeat(200), "\u{1}".repeat(max_message_bytes))
  worst = json.object().put("code", label).put("field", label).put("detail", label.repeat(10))
  id = server.park_quickly(label, body, repeated(100, worst.finish()))[0].at("id").text()
  verify(server.get("/messages/{id}").at("original").text() == body, "the original is kept")
}

// The most rules, of the slowest kind, on messages with the most parcels. These rules change
// nothing, so the size of their results doesn't end the preview early.
fn repair_largest_messages(server: Server) {
  body = json.object().raw("parcels", repeated((max_message_bytes - 20) / 8, `{"w":1}`)).finish()
  rule = `{"op":"convert","each":"/parcels","field":"/w","from":"kg","to":"kg"}`
  group = server.fill_group("big", body, 40)

  shown = server.preview(group, repeated(50, rule))
  verify(shown.at("passed").int() > 0 and shown.at("failed").int() == 0, "the large messages pass")
  repair = server.release(shown).at("repair").text()
  server.turn_on(group, repair)
  verify(are_all_parked(server.park_quickly("big", body)), "another can be parked")
  verify(server.lease().size > 0, "the large messages can be leased")
}

// The most parcels whose sizes share a unit field, under the most conversions that name it.
fn convert_most_sizes(server: Server) {
  count = (max_message_bytes - 20) / 22
  body = json.object().raw("parcels", repeated(count, `{"w":1,"h":2,"u":"m"}`)).finish()
  group = server.fill_group("sizes", body, 10)

  var rules = List<Text>()
  for n in 0..25 {
    (from, to) = if n % 2 == 0 { ("m", "cm") } else { ("cm", "m") }
    for field in ["/w", "/h"] {
      rule = json.object().put("op", "convert").put("each", "/parcels").put("field", field)
      rules.push(rule.put("from", from).put("to", to).put("unit_field", "/u").finish())
    }
  }

  shown = server.preview(group, "[{rules.join(",")}]")
  in_cm = json.object().raw("parcels", repeated(count, `{"w":100,"h":200,"u":"cm"}`)).finish()
  verify(shown.at("results").item(0).at("body").text() == in_cm, "every size is converted")
}

// The most conversions by the order's unit, in an order that's half parcels and half that unit,
// padded with spaces. Reading it for every parcel would take many times as long.
fn convert_most_by_order_unit(server: Server) {
  half = (max_message_bytes - 40) / 2
  padded = json.object().put("u", "m".pad_end(half))
  body = padded.raw("parcels", repeated(half / 8, `{"w":1}`)).finish()
  group = server.fill_group("shared", body, 10)

  rule = json.object().put("op", "convert").put("each", "/parcels").put("field", "/w")
  to_cm = rule.put("to", "cm").put("order_unit_field", "/u")
  var rules: List<Text> = List.filled(49, to_cm.put("from", "ft").finish())
  rules.push(to_cm.put("from", "m").finish())
  shown = server.preview(group, "[{rules.join(",")}]")
  in_cm = json.object().put("u", "cm")
  verify(
    shown.at("results").item(0).at("body").text()
      == in_cm.raw("parcels", repeated(half / 8, `{"w":100}`)).finish(),
    "every parcel is converted by the order's unit",
  )
}

// The most renames of an object that could hold the most unit fields, in the most parcels.
fn rename_most_holders(server: Server) {
  parcels = repeated((max_message_bytes - 20) / 15, `{"w":1,"a":{}}`)
  body = json.object().raw("parcels", parcels).finish()
  group = server.fill_group("holders", body, 10)

  var rules = List<Text>()
  for n in 0..25 {
    rule = json.object().put("op", "convert").put("each", "/parcels").put("field", "/w")
    rules.push(rule.put("from", "m").put("to", "cm").put("unit_field", "/a/u{n}").finish())
    rules.push(`{"op":"rename","each":"/parcels","field":"/a","to":"/a"}`)
  }

  shown = server.preview(group, "[{rules.join(",")}]")
  verify(shown.at("results").item(0).at("body").text() == body, "parcels with no unit are kept")
}

// The most changes that one message can have, in previews of the most bytes.
fn repair_with_most_changes(server: Server) {
  body = json.object().raw("parcels", repeated(16_000, `{}`)).finish()
  group = server.fill_group("many", body, 10)

  shown = server.preview(group, `[{"op":"default","each":"/parcels","field":"/w","value":1}]`)
  id = server.release(shown).at("released").item(0).text()
  attempts = server.get("/messages/{id}/attempts")
  verify(
    attempts.at("items").item(0).at("changes").items().count() == 16_000,
    "each change is kept",
  )
  verify(server.lease().size > 0, "they can be leased")
}

// Each level of a pointer adds an object to every parcel, so one rule can ask for millions of them.
fn outgrow_the_limit(server: Server) {
  rule = json.object().put("op", "default").put("each", "/parcels").put("field", "/a".repeat(90))
  rules = "[{rule.put("value", 1).finish()}]"
  (group, repair) = server.repair_one("deep", `{}`, rules)
  server.turn_on(group, repair)

  body = json.object().raw("parcels", repeated((max_message_bytes - 20) / 3, `{}`)).finish()
  verify(are_all_parked(server.park_quickly("deep", body)), "it's still parked")
  problem = server.preview(group, rules).at("results").item(0).at("problems").item(0).tree()
  verify(problem.at("reason").text() == "too_large", "its preview says why it failed")
}

// The first rule makes a small message nearly the largest, and all the others go through that.
fn grow_before_most_rules(server: Server) {
  deep = "/a".repeat(90)
  on_deep = json.object().put("each", "/parcels").put("field", deep)
  var listed: List<Text> = [on_deep.put("op", "default").put("value", 1).finish()]
  listed.grow_by(49, on_deep.put("op", "rename").put("to", deep).finish())
  rules = "[{listed.join(",")}]"
  (group, repair) = server.repair_one("growing", `{}`, rules)
  server.turn_on(group, repair)

  body = json.object().raw("parcels", repeated(220, `{}`)).finish()
  verify(are_all_parked(server.park_quickly("growing", body)), "it's left to an agent")
}

// ## Recalling and clearing

// A wrong repair is released on one message and made automatic, and 10,000 more arrive. Their
// sender's name is the longest, since a recall writes that again for each.
fn recall_most_attempts(server: Server) {
  (sender, body) = ("s".repeat(200), `{"weight":10}`)
  wrong = `[{"op":"convert","field":"/weight","from":"oz","to":"kg"}]`
  (group, repair) = server.repair_one(sender, body, wrong)
  server.turn_on(group, repair)
  server.park_copies(sender, body, 10_000)

  before = server.get("/repairs/{repair}").at("outcomes").tree()
  verify(before.at("waiting").int() == 10_001, "every arrival is waiting")
  after = server.agent.post_json<Tree>("/repairs/{repair}/recall", `{}`).at("outcomes").tree()
  verify(
    after.at("waiting").int() == 0 and after.at("recalled").int() == 10_001,
    "all are recalled",
  )
  shown = server.get("/groups/{group}")
  verify(shown.at("parked").int() == 10_001, "one recall parks them all")
  verify(not shown.at("automatic").has_value(), "the repair is turned off")
  verify(server.park(sender, body).at("status").text() == "parked", "the next stays parked")
  listed = server.get("/repairs/{repair}/messages?outcome=recalled&limit=200")
  verify(listed.at("items").items().count() == 200, "they're listed a page at a time")
}

fn clear_small_orders(server: Server) {
  (sender, body) = ("b".repeat(200), `{"zip":"N1"}`)
  (group, repair) = server.build_backlog(sender, body, "[{rename_zip}]", 10_003)
  _ = server.park(sender, `{"city":"Leeds"}`)
  verify(server.clear(group, repair) == [10_003], "one call clears them")
  verify(server.count_parked(group) == 1, "one stays parked")
}

// Three small orders, and `count` that have a note of 60,000 letters.
fn clear_large_orders(server: Server, count: Size, min_calls: Size) {
  sender = "{count} notes"
  (group, repair) = server.build_backlog(sender, `{"zip":"N1"}`, "[{rename_zip}]", 3)
  _ = server.park(sender, `{"city":"Leeds"}`)
  ids = List.filled_by(count, _ => server.park(sender, large_order).at("id").text())
  counts = server.clear(group, repair)
  verify(counts.sum() == count + 3 and server.count_parked(group) == 1, "they all go back")
  for id in ids {
    verify(server.get("/messages/{id}").at("attempts").int() == 1, "each goes back once")
  }

  verify(counts.size >= min_calls, "more than one change can hold takes `next`")
}

// Each message has the most changes, which take more memory than their text does.
fn clear_most_changes(server: Server) {
  body = json.object().put("zip", "N1").raw("parcels", repeated(16_000, `{}`)).finish()
  rules = [rename_zip, `{"op":"default","each":"/parcels","field":"/w","value":1}`].join(",")
  (group, repair) = server.build_backlog("changes", body, "[{rules}]", 70)
  verify(server.clear(group, repair).sum() == 70, "the messages with most changes go back")
  server.lease_quickly()
  _ = server.park_quickly("changes", body)
}

// Each message is as much work as an automatic repair will do, so it's the time that ends a call.
fn clear_slowest_orders(server: Server) {
  body = json.object().put("zip", "N1").raw("parcels", repeated(8_100, `{"w":1}`)).finish()
  var rules: List<Text> = [rename_zip]
  rules.grow_by(15, `{"op":"convert","each":"/parcels","field":"/w","from":"kg","to":"kg"}`)
  (group, repair) = server.build_backlog("slow", body, "[{rules.join(",")}]", 250)
  reply = server.clear_once(group, repair)
  (sent_back, parked) = (reply.at("sent_back").int(), reply.at("parked").int())
  verify(sent_back > 0 and sent_back + parked == 250, "the slowest messages go back")
  verify(reply.at("next").has_value() == (parked > 0), "`next` leads to the rest")
  _ = server.park_quickly("slow", body)
  server.stop_cleanly()
}

// ## Writing just after a clearing

// Clears that many orders of 60 KB, which leaves the store a long journal to compact.
fn fill_journal(server: Server, count: Size) {
  (group, repair) = server.build_backlog("notes", large_order, "[{rename_zip}]", count)
  verify(server.clear(group, repair).sum() == count, "they're all cleared")
}

fn park_and_preview(server: Server, sender: Str) -> Tree {
  group = server.park(sender, `{"zip":"N1"}`).at("group").text()
  shown = server.preview(group, "[{rename_zip}]")
  verify(shown.at("passed").int() == 1, "a small order is parked, claimed and previewed")
  shown
}

// The saved previews make a compaction last through all six calls of the clearing. The next few
// writes then each have to copy what one of those calls saved.
fn fill_journal_while_compacting(server: Server) {
  for n in 0..5 {
    _ = server.preview(server.fill_group("saved {n}", large_order, 17), "[{rename_zip}]")
  }

  fill_journal(server, 3_348)
}

type Stage = repairing | recalling | reporting | managing

// Calls every route that writes, with a clearing just before that stage, so that its writes finish
// the compaction. The client fails if one isn't answered with a 2xx.
fn make_every_write(server: Server, stage: Stage) {
  for sender in ["accepted", "rejected"] { _ = server.release(park_and_preview(server, sender)) }

  if stage == :repairing { fill_journal_while_compacting(server) }
  shown = park_and_preview(server, "after")
  (group, repair) = (shown.at("group").text(), server.release(shown).at("repair").text())

  if stage == :recalling { fill_journal_while_compacting(server) }
  server.turn_on(group, repair)
  _ = call(server.agent, "DELETE", "/groups/{group}/automatic")
  _ = call(server.agent, "POST", "/repairs/{repair}/recall")
  _ = call(server.agent, "DELETE", "/groups/{group}/claim")

  if stage == :reporting { fill_journal_while_compacting(server) }
  for verdict in ["accept", "reject"] {
    lease = server.lease(1)[0]
    var report = json.object().put("receipt", lease.at("receipt").text())
    if verdict == "reject" { report = report.raw("errors", one_error) }
    _ = call(
      server.worker,
      "POST",
      "/messages/{lease.at("message").text()}/{verdict}",
      report.finish(),
    )
  }

  if stage == :managing { fill_journal_while_compacting(server) }
  admin = server.admin
  key = admin.post_json<Tree>("/keys", `{"name":"Bo","role":"agent"}`).at("id").text()
  _ = call(admin, "DELETE", "/keys/{key}")
  _ = call(admin, "PUT", "/required-fields", `{"fields":[{"field":"/city"}]}`)
  server.stop_cleanly()
}

fn write_after_clearing(server: Server, count: Size) {
  fill_journal(server, count)
  _ = park_and_preview(server, "after")
  server.stop_cleanly()
}

// ## Odd orders

const swap =
  `[{"op":"rename","field":"/from","to":"/tmp"},{"op":"rename","field":"/to","to":"/from"},`
    + `{"op":"rename","field":"/tmp","to":"/to"}]`

// Swapping its addresses changes every item of two lists, which have this name.
fn odd_order(name: Str, items: Size) -> Text {
  (from, to) =
    (json.object().raw(name, repeated(items, "1")), json.object().raw(name, repeated(items, "2")))
  json.object().put("postcode", "N1").object("from", from).object("to", to).finish()
}

fn lease_behind_odd_orders(server: Server, letters: Size) {
  plain = `{"postcode":"N1","from":"A","to":"B"}`
  (group, repair) = server.repair_one("odd", plain, swap)
  server.turn_on(group, repair)
  body = odd_order("k".repeat(letters), 8_000)
  _ = server.park_quickly("odd", body)
  server.park_copies("odd", body, 20 - tries)

  _ = server.repair_one("behind", plain, swap)
  leases = server.lease() + server.lease()
  verify(
    leases.any(lease => lease.at("sender").text() == "behind"),
    "the order behind the odd ones is leased",
  )
}

// These orders' changes are just within the limit, and each byte of their names takes six to
// escape.
fn repair_with_largest_changes(server: Server) {
  body = odd_order("\u{1}".repeat(120), 15_900)
  count = 20 * tries - 1
  (group, repair) = server.build_backlog("escaped", body, swap, count)
  verify(server.clear(group, repair).sum() == count, "the largest changes are cleared")
  id = server.get("/repairs/{repair}/messages").at("items").item(0).at("id").text()
  attempts = server.get("/messages/{id}/attempts")
  verify(attempts.at("items").item(0).at("changes").items().count() == 31_800, "they're all kept")
  server.lease_quickly()
  _ = server.park_quickly("escaped", body)
}

// ## The cases, with the fields that each requires

const postcode = `[{"field":"/postcode"}]`
const one_parcel_field = `[{"each":"/parcels","field":"/w"}]`
const most_parcel_fields = repeated(100, `{"each":"/parcels","field":"/w","kind":"number"}`)

fn main() {
  on_new_server(most_parcel_fields, release_fullest_preview)
  on_new_server(most_parcel_fields, server => park_largest_request(server))
  on_new_server(most_parcel_fields, server => repair_largest_messages(server))
  on_new_server(most_parcel_fields, server => convert_most_sizes(server))
  on_new_server(most_parcel_fields, server => convert_most_by_order_unit(server))
  on_new_server(most_parcel_fields, server => rename_most_holders(server))
  on_new_server(most_parcel_fields, server => repair_with_most_changes(server))

  // With only one required field, it's the rules that make an automatic repair hard work.
  on_new_server(one_parcel_field, server => outgrow_the_limit(server))
  on_new_server(one_parcel_field, server => grow_before_most_rules(server))

  on_new_server(one_parcel_field, server => recall_most_attempts(server))
  on_new_server(postcode, server => clear_small_orders(server))
  on_new_server(postcode, server => clear_large_orders(server, 300, min_calls: 1))
  on_new_server(postcode, server => clear_large_orders(server, 1_200, min_calls: 2))
  on_new_server(postcode, server => clear_most_changes(server))
  on_new_server(postcode, server => clear_slowest_orders(server))

  for count in [1_116, 1_200] {
    on_new_server(postcode, server => write_after_clearing(server, count))
  }

  for stage in Stage.all {
    on_new_server(postcode, server => make_every_write(server, stage))
  }

  for letters in [10, 100, 1_000, 4_000] {
    on_new_server(postcode, server => lease_behind_odd_orders(server, letters))
  }

  on_new_server(postcode, server => repair_with_largest_changes(server))
}
