// The routes by which an admin lets agents and workers in, and shuts them out.
import codec
import error
import json { Json }
import server/auth
import server/http { Created, Reply, Request, Response, Staff }
import server/verbs { Verbs }
import ./paging { Page, Paging }
import ./state { database, Key, Name, Role }

pub fn add_routes(edit router: http.Router<Text>) {
  router.write("POST /keys", issue)
  router.read("GET /keys", list)
  router.write("DELETE /keys/:id", revoke)
}

data NewKey is Json { name: Name, role: Role }
data KeyView is Json { id: Text, name: Text, role: Role, is_revoked: Bool }

fn view(id: Str, key: Key) -> KeyView {
  KeyView { id, name: key.name, role: key.role, is_revoked: key.is_revoked }
}

// This response is the only place where the token is ever shown.
fn issue(admin: Staff<Text>, request: Request, new: NewKey) -> Response {
  token = auth.new_token()
  database.write(request, admin, (state, tx) => {
    id = tx.new_id()
    key = Key { name: new.name, role: new.role, hash: codec.hex(token.hash) }
    state.keys.insert(id, key)
    Created(view(id, key)).respond().with_token("token", token)
  })
}

fn list(_: Staff<Text>, request: Request, paging: Paging) -> Page<KeyView> {
  database.read(request, state => {
    Page.of(state.keys.all().page(paging.from, paging.limit, (id, key) => view(id, key)))
  })
}

fn revoke(admin: Staff<Text>, request: Request, id: Str) -> Response {
  database.write(request, admin, (state, tx) => {
    tx.allow_when_full()
    if not state.keys.update(id, key => { key.is_revoked = true }) { fail error.not_found() }
    http.empty(204)
  })
}
