// Runs generated histories on both the server and a plain model of the spec, and compares every
// message after each step. The model calls none of the server's code.
import json
import server/scenarios { Reply, TestClient, kill, start }
import ./sample_rules { convert, rename }
import ./scenes {
  accept_lease, agent, automate, claim_group, clear_group, counts, lease_one, outcomes, park,
  preview, preview_from_original, recall_repair, reject_lease, release_preview, require_field,
  with_server, worker,
}

type Sender = acme | globex
type Fault = first | second

type Fix = rename_zip | to_grams

fn Fix.rule(self) -> Text {
  match self {
    :rename_zip => rename("/zip", "/postcode")
    :to_grams => convert("/weight", "kg", "g", none)
  }
}

type Fixes = just(Fix) | both

fn Fixes.list(self) -> List<Fix> {
  match self {
    :just(fix) => [fix]
    :both => [:rename_zip, :to_grams]
  }
}

// Only "postcode" is required.
type CodeField = zip | postcode | other
data Order { code_field: CodeField, conversions: Size = 0 }

fn Order.body(self) -> Text {
  weight = "1{"000".repeat(@conversions)}"
  json.object().raw("weight", weight).put(@code_field.name, "N1").finish()
}

// Returns none if the order would still fail.
fn Order.fixed(take self, fixes: [Fix]) -> Order? {
  if fixes.has(:rename_zip) and @code_field == :zip { @code_field = :postcode }
  if fixes.has(:to_grams) { @conversions += 1 }
  if @code_field == :postcode { self } else { none }
}

type Stage = parked | released | accepted
type Outcome = waiting | taken | accepted | rejected | recalled

// `built_on` has the ids of the repairs that made this order from the original.
data Version { order: Order, built_on: List<Text> = [] }

data Repair { id: Text, group: (Sender, Fault), fixes: List<Fix>, from_original: Bool }

data Attempt { repair_id: Text, replaced: Version, outcome: Outcome = :waiting }

data Item {
  id: Text,
  sender: Sender,
  fault: Fault,
  original: Order,
  latest: Version,
  stage: Stage = :parked,
  tried: List<Fix> = [],
  attempts: List<Attempt> = [],
}

fn Item.start_for(self, from_original: Bool) -> Version {
  if from_original { Version { order: @original } } else { @latest }
}

fn Item.send_back(edit self, order: Order, repair: Repair) {
  @attempts.push(Attempt { repair_id: repair.id, replaced: @latest })
  @latest = Version { order, built_on: @start_for(repair.from_original).built_on + [repair.id] }
  @stage = :released
  @tried += repair.fixes
}

fn Item.is_waiting(self) -> Bool { @attempts.last()?.outcome == some(:waiting) }

fn Item.settle(edit self, outcome: Outcome, stage: Stage) {
  @attempts[@attempts.size - 1].outcome = outcome
  @stage = stage
}

type World {
  ann: TestClient,
  mill: TestClient,
  items: List<Item> = [],
  automatic: Map<(Sender, Fault), Repair> = Map(),
  repairs: List<Repair> = [],
  recalled: Set<Text> = Set(),
  unreported: List<Reply> = [],
}

fn World.try_automatic(edit self, at: Int) {
  item = copy @items[at]
  repair = copy (@automatic.get((item.sender, item.fault)) else return)
  if repair.fixes.any(fix => item.tried.has(fix)) { return }
  if repair.from_original and not item.attempts.is_empty() { return }
  if item.latest.built_on.any(id => @recalled.has(id)) { return }
  if item.latest.order.fixed(repair.fixes) is some(order) and order != item.latest.order {
    @items[at].send_back(order, repair)
  }
}

fn World.add(edit self, sender: Sender, fault: Fault, code_field: CodeField) {
  order = Order { code_field }
  id = park(@mill, sender.name, "{@items.size}", order.body(), fault.name).text_at("id")
  @items.push(Item { id, sender, fault, original: order, latest: Version { order } })
  @try_automatic(@items.size - 1)
}

// Repairs the group of one of the parked messages.
fn World.repair(edit self, choice: u8, fixes: [Fix], from_original: Bool, is_automatic: Bool) {
  parked = @items.filter(item => item.stage == :parked)
  if parked.is_empty() { return }

  chosen = parked[Int(choice) % parked.size]
  group = @ann.get("/messages/{chosen.id}").text_at("group")
  _ = claim_group(@ann, group)
  rules = fixes.map(fix => fix.rule()).join(",")
  shown = if from_original {
    preview_from_original(@ann, group, rules)
  } else {
    preview(@ann, group, rules)
  }

  reply = release_preview(@ann, shown)
  repair = Repair {
    id: shown.text_at("id"),
    group: (chosen.sender, chosen.fault),
    fixes,
    from_original,
  }

  var passed = List<Text>(), position = 0
  for edit item in @items {
    if (item.stage, item.sender, item.fault) != (Stage.parked, chosen.sender, chosen.fault) {
      continue
    }

    expect shown.json_at("results.{position}.drops")
      == if from_original { json.encode(item.latest.built_on) } else { "[]" }
    is_barred = item.start_for(from_original).built_on.any(id => @recalled.has(id))
    expect shown.json_at("results.{position}.problems").contains("recalled_version") == is_barred
    position += 1
    if is_barred { continue }

    item.send_back(item.start_for(from_original).order.fixed(fixes) else continue, repair)
    passed.push(item.id)
  }

  if passed.is_empty() {
    expect reply.text_at("error") == "nothing_passed"
    return
  }

  expect reply.json_at("released") == json.encode(passed)
  @repairs.push(repair)
  if is_automatic {
    expect automate(@ann, group, repair.id).status() == 200
    @automatic[repair.group] = repair
  }
}

// Turns on one of the released repairs, and tries it on what's parked in its group.
fn World.clear(edit self, choice: u8) {
  repair = copy @repairs[Int(choice) % @repairs.size]
  reply = clear_group(@ann, @ann.get("/repairs/{repair.id}").text_at("group"), repair.id)
  if @recalled.has(repair.id) {
    expect reply.text_at("error") == "recalled"
    return
  }

  @automatic[repair.group] = repair
  var sent_back = 0, parked = 0
  for at in 0..@items.size {
    if @items[at].stage != :parked or (@items[at].sender, @items[at].fault) != repair.group {
      continue
    }

    @try_automatic(at)
    if @items[at].stage == :parked { parked += 1 } else { sent_back += 1 }
  }

  expect (reply.int_at("sent_back"), reply.int_at("parked")) == (sent_back, parked)
}

fn World.recall(edit self, choice: u8) {
  id = copy @repairs[Int(choice) % @repairs.size].id
  expect recall_repair(@ann, id).status() == 200
  @recalled.add(id)
  @automatic.retain((_, repair) => repair.id != id)
  for edit item in @items {
    attempt = copy (item.attempts.last() else continue)
    if attempt.repair_id == id and item.is_waiting() {
      item.latest = attempt.replaced
      item.settle(:recalled, :parked)
    }
  }
}

fn World.position_of(self, leased: Reply) -> Int {
  @items.find_where(item => item.id == leased.text_at("leases.0.message")) else panic("unknown id")
}

fn World.lease(edit self) {
  leased = lease_one(@mill)
  expect leased.int_at("leases.size") == min(@items.count(item => item.is_waiting()), 1)
  if leased.int_at("leases.size") == 0 { return }

  at = @position_of(leased)
  expect @items[at].is_waiting()
    and leased.text_at("leases.0.body") == @items[at].latest.order.body()
  @items[at].settle(:taken, :released)
  @unreported.push(leased)
}

// Reports on the last lease that's still open, or else on a new one.
fn World.process(edit self, rejected_for: Fault?) {
  if @unreported.is_empty() { @lease() }
  leased = @unreported.pop() else return
  at = @position_of(leased)
  match rejected_for {
    none => {
      _ = accept_lease(@mill, leased)
      @items[at].settle(:accepted, :accepted)
    }
    some(fault) => {
      _ = reject_lease(@mill, leased, fault.name)
      @items[at].settle(:rejected, :parked)
      @items[at].fault = fault
      @try_automatic(at)
    }
  }
}

fn World.compare(self) {
  for item in @items {
    shown = @ann.get("/messages/{item.id}")
    expect shown.text_at("status") == item.stage.name
    expect shown.text_at("original") == item.original.body()
    expect shown.text_at("body") == item.latest.order.body()
    expect shown.int_at("attempts") == item.attempts.size
    if item.stage == :parked { expect shown.text_at("errors.0.code") == item.fault.name }
  }

  attempts = @items.flat_map(item => item.attempts)
  for id in @repairs.map(repair => repair.id) {
    n = Outcome.all.map(
      outcome => attempts.count(it => it.repair_id == id and it.outcome == outcome)
    )
    expect outcomes(@ann, id) == counts(n[0], n[1], n[2], n[3], n[4])
  }
}

type Step =
  | add(Sender, Fault, CodeField)
  | repair(u8, Fixes, from_original: Bool)
  | repair_from_now_on(u8, Fixes, from_original: Bool)
  | clear(u8)
  | recall(u8)
  | lease
  | accept
  | reject(Fault)
  | crash

type Steps = List<Step> where it.size <= 20

// Every history starts with an automatic repair, which few short ones would reach by chance.
const opening: List<Step> = [
  :add(:acme, :first, :zip),
  :repair_from_now_on(0, :just(:rename_zip), false),
]

// Some then lease its message, and turn on another repair for it to meet if it's rejected.
const second_act: List<Step> = [
  :lease,
  :add(:acme, :second, :postcode),
  :repair_from_now_on(0, :just(:to_grams), false),
]

// Some then release a repair without turning it on, so that its group builds up a backlog.
const backlog: List<Step> = [
  :add(:globex, :first, :zip),
  :repair(0, :both, false),
  :add(:globex, :first, :zip),
  :add(:globex, :first, :other),
]

test "the server agrees with a plain model" (is_longer: Bool, has_backlog: Bool, steps: Steps)
    with scenarios {
  set_time_limit(120s)
  with_server(() => {
    require_field("/postcode")
    var world = World { ann: agent("ann"), mill: worker() }
    var history = copy opening
    if is_longer { history += second_act }
    if has_backlog { history += backlog }
    for step in history + steps {
      match step {
        :add(sender, fault, code_field) => world.add(sender, fault, code_field)
        :repair(choice, fixes, is_fresh) => world.repair(choice, fixes.list(), is_fresh, false)
        :repair_from_now_on(choice, fixes, is_fresh) =>
          world.repair(choice, fixes.list(), is_fresh, true)
        :clear(choice) => world.clear(choice)
        :recall(choice) => world.recall(choice)
        :lease => world.lease()
        :accept => world.process(none)
        :reject(fault) => world.process(fault)
        :crash => {
          kill()
          start([])
        }
      }

      world.compare()
    }
  })
}
