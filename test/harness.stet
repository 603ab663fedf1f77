// Starting the built server for run.stet, and calling it. The script is given the program's path in
// PROGRAM, a free port in PORT, and its address in URL.
import exec
import io
import json { Tree }
import settings
import tasks
import web

const admin_token = "a-long-token-for-the-admin"
const max_body = 64 << 20  // A reply with the largest changes is over the client's usual limit.

pub fn verify(holds: Bool, what: Literal) {
  if not holds { panic("this isn't so: {what}") }
}

// ## The process

// Starts the server, and waits until it says that it's ready.
fn start() -> exec.Child {
  program = settings.program("PROGRAM") else panic("PROGRAM isn't set")
  options = exec.Start {
    output: :pipe,
    error: :inherit,
    overrides: exec.any_environment(),
    env: [exec.Variable { name: "ADMIN_TOKENS", value: "root:{admin_token}" }],
  }

  :started(server) = exec.start(program, options) else panic("the server didn't start")
  if Exec.stream(server, :output)?.next() is none { panic("the server didn't start") }
  server
}

fn client(token: Str) -> web.Client {
  url = settings.url("URL") else panic("URL isn't set")
  web.Client { site: web.site(url), auth: web.bearer_from_secret(copy token, url) }
}

fn issue_key(role: Str) -> web.Client {
  key = json.object().put("name", role).put("role", role).finish()
  client(client(admin_token).post_json<Tree>("/keys", key).at("token").text())
}

pub data Server { process: exec.Child, admin: web.Client, worker: web.Client, agent: web.Client }

// Runs a case on a server of its own, which has no data but its keys and these required fields.
pub fn on_new_server<E>(required_fields: Str, case: fn(edit Server) fails E) {
  process = start()
  var server = Server {
    process,
    admin: client(admin_token),
    worker: issue_key("worker"),
    agent: issue_key("agent"),
  }

  _ = call(
    server.admin,
    "PUT",
    "/required-fields",
    json.object().raw("fields", required_fields).finish(),
  )
  case(edit server)
  _ = exec.stop(server.process, :kill, 0s)
  io.remove_tree("data")
}

// This takes a second, so only the cases that leave the store the most to do end with it.
pub fn Server.stop_cleanly(self) {
  verify(exec.stop(@process, :term, 10s) is :exited(0), "the server stops cleanly")
}

pub fn Server.kill_and_restart(edit self) {
  _ = exec.stop(@process, :kill, 0s)
  @process = start()
}

// ## Calls

// Fails unless the reply is a 2xx, as all of these do.
pub fn call(caller: web.Client, method: Literal, path: Url, body: Str = "") -> web.Response {
  caller.request(path, web.Request {
    method,
    body: :bytes("application/json", copy body.bytes),
    max_body,
  })
}

pub fn Server.get(self, path: Url) -> Tree {
  json.decode<Tree>(@agent.request(path, web.Request { max_body }).body)
}

pub const one_error = `[{"code":"bad"}]`

// Parks it under a new reference.
pub fn Server.park(self, sender: Str, body: Str, errors: Str = one_error) -> Tree {
  reference = "{Random.below(1 << 60)}"
  sent = json.object().put("sender", sender).put("reference", reference).put("body", body)
  @worker.post_json<Tree>("/messages", sent.raw("errors", errors).finish())
}

pub fn Server.park_copies(self, sender: Str, body: Str, count: Int) {
  _ = tasks.map_index(20, first => {
    for _ in first..count by 20 { _ = @park(sender, body) }
  })
}

// Like `park_copies`, for messages that stay parked. Returns their group.
pub fn Server.fill_group(self, sender: Str, body: Str, count: Size) -> Text {
  require count >= 1

  @park_copies(sender, body, count - 1)
  @park(sender, body).at("group").text()
}

pub fn Server.count_parked(self, group: Str) -> Int { @get("/groups/{group}").at("parked").int() }

// Claims the group first.
pub fn Server.preview(self, group: Str, rules: Str) -> Tree {
  _ = call(@agent, "PUT", "/groups/{group}/claim")
  sent = json.object().raw("rules", rules).finish()
  json.decode<Tree>(call(@agent, "POST", "/groups/{group}/previews", sent).body)
}

pub fn Server.release(self, shown: Tree) -> Tree {
  @agent.post_json<Tree>("/previews/{shown.at("id").text()}/release", `{}`)
}

// Parks a message and releases these rules on it. Returns the group and the repair.
pub fn Server.repair_one(self, sender: Str, body: Str, rules: Str) -> (Text, Text) {
  group = @park(sender, body).at("group").text()
  (group, @release(@preview(group, rules)).at("repair").text())
}

// Like `repair_one`, and then parks `count` more.
pub fn Server.build_backlog(self, sender: Str, body: Str, rules: Str, count: Size) -> (Text, Text) {
  (_, repair) = @repair_one(sender, body, rules)
  (@fill_group(sender, body, count), repair)
}

pub fn Server.turn_on(self, group: Str, repair: Str) {
  _ = call(@agent, "PUT", "/groups/{group}/automatic", json.object().put("repair", repair).finish())
}

pub fn Server.clear_once(self, group: Str, repair: Str, after: Text? = none) -> Tree {
  sent = json.object().put("repair", repair).put("include_parked", true).opt_text("after", after)
  started = Clock.monotonic()
  reply = call(@agent, "PUT", "/groups/{group}/automatic", sent.finish())
  verify(Clock.monotonic() - started < 8s, "a call takes a few seconds at most")
  json.decode<Tree>(reply.body)
}

// Clears the group, following `next` until there's none. Returns each call's `sent_back`.
pub fn Server.clear(self, group: Str, repair: Str) -> List<Int> {
  var counts = List<Int>(), after: Text? = none
  loop {
    reply = @clear_once(group, repair, after)
    counts.push(reply.at("sent_back").int())
    after = reply.at("next").opt_text() else return counts
  }
}

pub fn Server.lease(self, limit: Int = 20) -> List<Tree> {
  leased = @worker.post_json<Tree>("/leases?limit={limit}", `{}`)
  leased.at("leases").items().map(lease => lease.tree())
}

// ## Calls that have to be quick

// The server allows a request 10 s, but other writes wait for a park or a lease, so the largest
// should take under 250 ms. This limit is for the fastest of a few tries, and leaves room for a
// busy machine.
const max_quick_time = 1s
pub const tries = 3

// Makes the call once for each try, and returns each reply.
fn quickly<T: Owned, E>(what: Literal, make_call: fn() -> T fails E) -> List<T> {
  var replies = List<T>(), times = List<Duration>()
  for _ in 0..tries {
    started = Clock.monotonic()
    replies.push(make_call())
    times.push(Clock.monotonic() - started)
  }

  verify(times.any(time => time < max_quick_time), what)
  replies
}

// Parks a copy for each try.
pub fn Server.park_quickly(self, sender: Str, body: Str, errors: Str = one_error) -> List<Tree> {
  quickly("a message is parked quickly", () => @park(sender, body, errors))
}

// Leases twenty for each try, so all of those have to be waiting.
pub fn Server.lease_quickly(self) {
  batches = quickly("messages are leased quickly", () => @lease(20))
  verify(batches.all(leases => leases.size == 20), "one call leases twenty")
}
