// Who may call what. Admins manage the service, agents repair messages, and workers park and retry
// them. No role includes another.
import codec
import error
import server/auth
import server/config
import server/http { SignedIn }
import server/verbs { NoDatabase }
import ./state { database, Role }

// The library knows a role as a number, and lets in `http.Staff` from `admin_rank` up.
pub const admin_rank = 3

table rank(role: Role) -> Int {
  :worker => 1
  :agent  => 2
}

// An admin's id is the name of their token in ADMIN_TOKENS. Anyone else's is the id of their key.
pub fn sign_in(admins: config.Tokens, request: http.SignInRequest) -> auth.SignIn<Text> {
  if auth.verify_token(request.bearer(), admins) is some(proof) {
    return auth.by_proof(proof, admin_rank)
  }

  auth.by_hash(request.bearer(), hash => {
    (id, key) = database.state().keys.find(it => it.hash, codec.hex(hash)) else return :unknown
    if key.is_revoked { :unknown } else { :found(id, rank(key.role)) }
  })
}

fn require_role(caller: SignedIn<Text>, role: Role) {
  if caller.role != rank(role) { fail error.forbidden() }
}

pub check Agent { pub caller: SignedIn<Text> }

pub Agent is verbs.Caller<Text> {
  checks = ["agent"]
  fn admit(take by: SignedIn<Text>, _given: (), edit _tx: NoDatabase) -> Agent {
    require_role(by, :agent)
    Agent { caller: by }
  }
}

pub check Worker { pub caller: SignedIn<Text> }

pub Worker is verbs.Caller<Text> {
  checks = ["worker"]
  fn admit(take by: SignedIn<Text>, _given: (), edit _tx: NoDatabase) -> Worker {
    require_role(by, :worker)
    Worker { caller: by }
  }
}
