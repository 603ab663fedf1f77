import server/scenarios { anonymous, count_writes_containing, kill, start }
import ./scenes { admin, issue_key, with_server }

with scenarios

test "only an admin manages keys" {
  with_server(() => {
    (client, id) = issue_key("ann", each("agent", "worker"))
    expect client.post("/keys", `{"name":"bo","role":"agent"}`).status() == 403
    expect client.get("/keys").status() == 403
    expect client.delete("/keys/{id}").status() == 403
    expect anonymous().get("/keys").status() == 401
    expect admin().post("/keys", `{"name":"bo","role":"admin"}`).status() == 400
  })
}

test "a token is shown once and never stored" {
  with_server(() => {
    token = admin().post("/keys", `{"name":"annabel","role":"agent"}`).text_at("token")
    listed = admin().get("/keys")
    expect listed.text_at("items.0.name") == "annabel" and not listed.contains(token)
    expect count_writes_containing("annabel") > 0 and count_writes_containing(token) == 0
  })
}

test "a revoked key no longer signs in, even after a crash" {
  with_server(() => {
    (ann, id) = issue_key("ann", "agent")
    expect admin().delete("/keys/{id}").status() == 204
    expect admin().delete("/keys/unknown").status() == 404
    kill()
    start([])
    expect ann.get("/keys").status() == 401
  })
}
