import json
import tasks
import server/scenarios { power_loss, start }
import ./scenes { agent, park, with_server, worker }

with scenarios

test "an original comes back byte for byte, even after a power failure" {
  body = each(`{ "zip" : "\u0031", "kg":1.50e0 }`, `{"a":1,"a":2}`, "UNH+1+Zürich'\r\n\0", "")
  with_server(() => {
    ann = agent("ann")
    id = park(worker(), "acme", "1", body).text_at("id")
    power_loss()
    start([])
    shown = ann.get("/messages/{id}")
    expect shown.text_at("original") == body
    expect shown.text_at("status") == "parked" and shown.text_at("errors.0.code") == "no_postcode"
  })
}

test "messages share a group only if they share a sender and a fault" {
  with_server(() => {
    mill = worker()
    group = park(mill, "acme", "1", `{}`).text_at("group")
    expect park(mill, "acme", "2", `{}`).text_at("group") == group
    expect park(mill, "acme", "3", `{}`, "bad_unit").text_at("group") != group
    expect park(mill, "globex", "1", `{}`).text_at("group") != group
  })
}

test "a reference can't be used to replace a message" {
  with_server(() => {
    mill = worker()
    id = park(mill, "acme", "1", `{"zip":"1"}`).text_at("id")
    expect park(mill, "acme", "1", `{"zip":"2"}`).text_at("error") == "reference_used"
    expect agent("ann").get("/messages/{id}").text_at("original") == `{"zip":"1"}`
  })
}

test "workers who park the same message at once park it once" {
  with_server(() => {
    mill = worker()
    replies = simulate(only: [], () => tasks.map_index(3, _ => park(mill, "acme", "1", `{}`)))
    expect replies.map(reply => reply.status()).sorted() == [200, 200, 201]
    expect replies.all(reply => reply.text_at("id") == replies[0].text_at("id"))
  })
}

test "a message needs a sender and an error, and can be 64 KiB at most" {
  with_server(() => {
    mill = worker()
    expect park(mill, " ", "1", `{}`).status() == 400
    expect mill.post("/messages", `{"sender":"a","reference":"1","body":"","errors":[]}`).status()
      == 400
    expect park(mill, "acme", "1", "a".repeat(65_537)).status() == 413
    expect park(mill, "acme", "1", "\u{1}".repeat(65_536)).status() == 201
  })
}

test "a sender, a reference and an error's code can be 200 bytes, and no more" {
  (size, status) = each((200, 201), (201, 400))
  with_server(() => {
    (mill, long) = (worker(), "a".repeat(size))
    expect park(mill, long, "1", `{}`).status() == status
    expect park(mill, "acme", long, `{}`).status() == status
    expect park(mill, "acme", "1", `{}`, code: long).status() == status
  })
}

test "an error's detail can be 2,000 bytes, and its field 1 to 200" {
  (name, size, status) = each(
    ("detail", 2_000, 201),
    ("detail", 2_001, 400),
    ("field", 0, 400),
    ("field", 200, 201),
    ("field", 201, 400),
  )

  with_server(() => {
    reported = json.object().put("code", "bad").put(name, "a".repeat(size)).finish()
    sent = json.object().put("sender", "acme").put("reference", "1").put("body", `{}`)
    expect worker().post("/messages", sent.raw_list("errors", [reported]).finish()).status()
      == status
  })
}

test "only workers park messages, and only agents read them" {
  with_server(() => {
    (ann, mill) = (agent("ann"), worker())
    id = park(mill, "acme", "1", `{}`).text_at("id")
    expect park(ann, "acme", "2", `{}`).status() == 403
    expect mill.get("/messages/{id}").status() == 403
    expect ann.get("/messages/unknown").status() == 404
  })
}
