// Runs generated histories on both the server and a plain model of the spec, and compares every
// message after each step. The model calls none of the server's code.
import json
import server/scenarios { TestClient, kill, start }
import ./scenes {
  accept_lease, agent, automate, claim_group, lease_one, park, preview, reject_lease,
  release_preview, require_field, with_server, worker,
}

type Sender = acme | globex
type Fault = first | second

table Fix    | rule: Str {
  rename_zip | `{"op":"rename","field":"/zip","to":"/postcode"}`
  to_grams   | `{"op":"convert","field":"/weight","from":"kg","to":"g"}`
}

type Fixes = just(Fix) | both

fn Fixes.list(self) -> List<Fix> {
  match self {
    :just(fix) => [fix]
    :both => [:rename_zip, :to_grams]
  }
}

// Only "postcode" is required.
type CodeField = zip | postcode | other
data Order { code_field: CodeField, conversions: Size = 0 }

fn Order.body(self) -> Text {
  weight = "1{"000".repeat(@conversions)}"
  json.object().raw("weight", weight).put(@code_field.name, "N1").finish()
}

// Returns none if the order would still fail.
fn Order.fixed(take self, fixes: [Fix]) -> Order? {
  if fixes.has(:rename_zip) and @code_field == :zip { @code_field = :postcode }
  if fixes.has(:to_grams) { @conversions += 1 }
  if @code_field == :postcode { self } else { none }
}

type Stage = parked | released | accepted

data Item {
  id: Text,
  sender: Sender,
  fault: Fault,
  original: Order,
  latest: Order,
  stage: Stage = :parked,
  tried: List<Fix> = [],
}

type World {
  ann: TestClient,
  mill: TestClient,
  items: List<Item> = [],
  automatic: Map<(Sender, Fault), List<Fix>> = Map(),
}

fn World.send_back(edit self, at: Int, order: Order, fixes: [Fix]) {
  @items[at] = Item {
    ..@items[at],
    latest: order,
    stage: :released,
    tried: @items[at].tried + fixes,
  }
}

fn World.arrive(edit self, at: Int) {
  item = copy @items[at]
  fixes = copy (@automatic.get((item.sender, item.fault)) else return)
  if fixes.any(fix => item.tried.has(fix)) { return }
  if item.latest.fixed(fixes) is some(order) and order != item.latest {
    @send_back(at, order, fixes)
  }
}

fn World.add(edit self, sender: Sender, fault: Fault, code_field: CodeField) {
  order = Order { code_field }
  id = park(@mill, sender.name, "{@items.size}", order.body(), fault.name).text_at("id")
  @items.push(Item { id, sender, fault, original: order, latest: order })
  @arrive(@items.size - 1)
}

// Repairs the group of one of the parked messages.
fn World.repair(edit self, choice: u8, fixes: [Fix], is_automatic: Bool) {
  parked = @items.filter(item => item.stage == :parked)
  if parked.is_empty() { return }

  chosen = parked[Int(choice) % parked.size]
  group = @ann.get("/messages/{chosen.id}").text_at("group")
  _ = claim_group(@ann, group)
  reply = release_preview(@ann, preview(@ann, group, fixes.map(fix => fix.rule).join(",")))

  var passed = List<Text>()
  for at, item in copy @items {
    if (item.stage, item.sender, item.fault) != (Stage.parked, chosen.sender, chosen.fault) {
      continue
    }

    @send_back(at, item.latest.fixed(fixes) else continue, fixes)
    passed.push(item.id)
  }

  if passed.is_empty() {
    expect reply.text_at("error") == "nothing_passed"
    return
  }

  expect reply.json_at("released") == json.encode(passed)
  if is_automatic {
    expect automate(@ann, group, reply.text_at("repair")).status() == 200
    @automatic[(chosen.sender, chosen.fault)] = copy fixes
  }
}

fn World.process(edit self, rejected_for: Fault?) {
  leased = lease_one(@mill)
  expect leased.int_at("leases.size") == min(@items.count(item => item.stage == :released), 1)
  if leased.int_at("leases.size") == 0 { return }

  at = @items.find_where(item => item.id == leased.text_at("leases.0.message"))
    else panic("unknown id")
  expect @items[at].stage == :released
    and leased.text_at("leases.0.body") == @items[at].latest.body()
  match rejected_for {
    none => {
      _ = accept_lease(@mill, leased)
      @items[at].stage = :accepted
    }
    some(fault) => {
      _ = reject_lease(@mill, leased, fault.name)
      @items[at] = Item { ..@items[at], stage: :parked, fault }
      @arrive(at)
    }
  }
}

type Step =
  | add(Sender, Fault, CodeField)
  | repair(u8, Fixes)
  | repair_from_now_on(u8, Fixes)
  | accept
  | reject(Fault)
  | crash

type Steps = List<Step> where it.size <= 20

// Every history starts with an automatic repair, which few short ones would reach by chance.
const opening: List<Step> = [:add(:acme, :first, :zip), :repair_from_now_on(0, :just(:rename_zip))]

test "the server agrees with a plain model" (steps: Steps) with scenarios {
  set_time_limit(120s)
  with_server(() => {
    require_field("/postcode")
    var world = World { ann: agent("ann"), mill: worker() }
    for step in opening + steps {
      match step {
        :add(sender, fault, code_field) => world.add(sender, fault, code_field)
        :repair(choice, fixes) => world.repair(choice, fixes.list(), false)
        :repair_from_now_on(choice, fixes) => world.repair(choice, fixes.list(), true)
        :accept => world.process(none)
        :reject(fault) => world.process(fault)
        :crash => {
          kill()
          start([])
        }
      }

      for item in world.items {
        shown = world.ann.get("/messages/{item.id}")
        expect shown.text_at("status") == item.stage.name
        expect shown.text_at("original") == item.original.body()
        expect shown.text_at("body") == item.latest.body()
      }
    }
  })
}
