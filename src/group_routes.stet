// The routes by which agents find groups of parked messages, claim them and automate their repair.
import error
import format
import json { Json }
import server/http { Request, Response }
import server/verbs { Verbs }
import ./access { Agent }
import ./automatic { Cleared }
import ./claims
import ./faults { Cause }
import ./message_routes { Summary }
import ./paging { Page, Paging }
import ./state { database, Group, Name, State }

pub fn add_routes(edit router: http.Router<Text>) {
  router.read("GET /groups", list)
  router.read("GET /groups/:id", show)
  router.read("GET /groups/:id/messages", list_messages)
  router.write("PUT /groups/:id/claim", acquire_claim)
  router.write("DELETE /groups/:id/claim", give_up_claim)
  router.write("PUT /groups/:id/automatic", turn_on_automatic)
  router.write("DELETE /groups/:id/automatic", turn_off_automatic)
}

data ClaimView is Json { agent: Text, agent_id: Text, until: Moment }
data AutomationView is Json { repair: Text, agent: Text, agent_id: Text }

data GroupView is Json {
  id: Text,
  sender: Text,
  fault: List<Cause>,
  parked: Int,
  claimed: ClaimView?,
  automatic: AutomationView?,
}

fn view(state: State, id: Str, group: Group, now: Moment) -> GroupView {
  GroupView {
    id,
    sender: group.sender,
    fault: group.fault,
    parked: state.messages.count_by(it => it.group, id),
    claimed: state.live_claim(group, now).map(held => {
      ClaimView { agent: state.name_of(held.agent_id), agent_id: held.agent_id, until: held.until }
    }),
    automatic: state.live_automation(group).map(automation => AutomationView {
      repair: automation.repair_id,
      agent: state.name_of(automation.agent_id),
      agent_id: automation.agent_id,
    }),
  }
}

data Filter is http.Query { sender: Name?, include_empty: Bool = false }

fn list(_: Agent, request: Request, filter: Filter, paging: Paging) -> Page<GroupView> {
  now = Clock.now()
  database.read(request, state => {
    var groups = state.groups.all_by(it => it.fault)
    if filter.sender is some(sender) { groups = groups.under(sender) }
    Page.of(groups.page(paging.from, paging.limit, (id, group) => {
      shown = view(state, id, group, now)
      if shown.parked > 0 or filter.include_empty { some(shown) } else { none }
    }))
  })
}

fn show(_: Agent, request: Request, id: Str) -> GroupView {
  now = Clock.now()
  database.read(request, state => view(state, id, error.found(state.groups.get(id)), now))
}

fn list_messages(_: Agent, request: Request, id: Str, paging: Paging) -> Page<Summary> {
  database.read(request, state => {
    if not state.groups.has(id) { fail error.not_found() }
    parked = state.messages.all_with_key(it => it.group, id)
    Page.of(parked.page(paging.from, paging.limit, message_routes.summary))
  })
}

fn acquire_claim(agent: Agent, request: Request, id: Str) -> Response {
  database.write(request, agent.caller, (state, tx) => {
    group = claims.acquire(edit state, tx, id)
    http.json_of(200, view(state, id, group, tx.now))
  })
}

fn give_up_claim(agent: Agent, request: Request, id: Str) -> Response {
  database.write(request, agent.caller, (state, tx) => {
    claims.give_up(edit state, tx, id)
    http.empty(204)
  })
}

data ChosenRepair is Json { repair: Text, include_parked: Bool = false, after: Name? }
  where after is none or include_parked, "can only have after with include_parked"

data TurnedOnView is Json { group: format.Flat<GroupView>, sent_back: Int, next: Text? }

fn turn_on_automatic(agent: Agent, request: Request, id: Str, chosen: ChosenRepair) -> Response {
  database.write(request, agent.caller, (state, tx) => {
    cleared = if chosen.include_parked {
      automatic.clear_backlog(edit state, tx, id, chosen.repair, chosen.after)
    } else {
      automatic.turn_on(edit state, tx, id, chosen.repair)
      Cleared {}
    }

    group = format.Flat(view(state, id, state.group(id), tx.now))
    http.json_of(200, TurnedOnView { group, sent_back: cleared.sent_back, next: cleared.next })
  })
}

fn turn_off_automatic(agent: Agent, request: Request, id: Str) -> Response {
  database.write(request, agent.caller, (state, tx) => {
    tx.allow_when_full()
    automatic.turn_off(edit state, id)
    http.empty(204)
  })
}
