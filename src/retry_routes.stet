// The routes by which workers take released messages, and say how they went.
import json { Json }
import server/http { Request, Response }
import server/verbs { Verbs }
import ./access { Worker }
import ./faults { WorkerErrors }
import ./message_routes
import ./retries { Lease }
import ./state { database }

pub fn add_routes(edit router: http.Router<Text>) {
  router.write("POST /leases", add_leases)
  router.write("POST /messages/:id/accept", accept)
  router.write("POST /messages/:id/reject", reject)
}

type BatchSize = Int where 1 <= it <= 20
data Wanted is http.Query { limit: BatchSize = 10 }

data LeasesView is Json { leases: List<Lease> }

fn add_leases(worker: Worker, request: Request, wanted: Wanted) -> Response {
  database.write(request, worker.caller, (state, tx) => {
    claim if succeeds {
      any retries.lease(_, _, _) returned leases {
        result == http.json_of(200, LeasesView { leases })
      }
    }

    http.json_of(200, LeasesView { leases: retries.lease(edit state, edit tx, wanted.limit) })
  })
}

data Acceptance is Json { receipt: Text }

fn accept(worker: Worker, request: Request, id: Str, report: Acceptance) -> Response {
  database.write(request, worker.caller, (state, tx) => {
    tx.allow_when_full()  // or else the order would be offered again after it has shipped
    retries.accept(edit state, id, report.receipt)
    http.json_of(200, message_routes.summary(id, state.message(id)))
  })
}

data Refusal is Json { receipt: Text, errors: WorkerErrors }

fn reject(worker: Worker, request: Request, id: Str, report: Refusal) -> Response {
  database.write(request, worker.caller, (state, tx) => {
    retries.reject(edit state, edit tx, id, report.receipt, report.errors)
    http.json_of(200, message_routes.summary(id, state.message(id)))
  })
}
