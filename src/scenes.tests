// Helpers for the tests that run the real server on a simulated network, disk and clock.
import json
import server/scenarios { TestClient, as_user }
import ./main

const admin_token = "a-long-token-for-the-admin"

pub fn with_server(scene: fn()) {
  scenarios.run(main.main, settings: ["ADMIN_TOKENS=root:{admin_token}"], scene)
}

pub fn admin() -> TestClient {
  as_user("root").with_header("authorization", "Bearer {admin_token}")
}

// Returns a client with a new key, and the key's id.
pub fn issue_key(name: Str, role: Str) -> (TestClient, Text) {
  issued = admin().post("/keys", json.object().put("name", name).put("role", role).finish())
  (as_user(name).with_login(issued, token_at: "token"), issued.text_at("id"))
}
