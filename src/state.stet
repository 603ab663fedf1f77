// The stored data. Each change has to pass the rules in state_rules.stet, and is synced to disk
// before its response is sent. state_history.stet works out what a message has been through.
part state_history, state_rules

import codec
import error
import json
import sha256
import server/saved_state { Tx }
import server/store
import ./faults { Cause, WorkerErrors }
import ./invariants
import ./repair_rules { Rules }
import ./required { RequiredFields }
import ./trials { Repaired, Trial }

pub type Name = Text where not it.is_blank() and it.size <= 200

// ## Keys

pub type Role = agent | worker

// What a support agent or a processing worker signs in with. Only the token's hash is stored. A
// revoked key keeps its row, so that its name can still be shown beside what it did.
pub data Key { name: Name, role: Role, hash: Text, is_revoked: Bool = false }

pub data KeyIndexes { hash: store.Index<Text> }

pub KeyIndexes is store.Indexes<Text, Key> {
  fn add_keys(edit self, _id: Text, key: Key) { @hash.add_unique(key.hash) }
}

pub fn State.is_active(self, key_id: Str) -> Bool {
  // The rules and the routes both call this, so only this claim would notice a mistake in it.
  claim result == (@keys.row(key_id)?.is_revoked == some(false))

  @keys.get(key_id) is some(key) and not key.is_revoked
}

pub fn State.name_of(self, key_id: Str) -> Text {
  @keys.get(key_id)?.name else panic("keys are never removed")
}

// ## Required fields

pub data Requirements { fields: RequiredFields }

// This goes up by one whenever an admin changes the list, and is 0 until there is one.
pub fn State.requirements_version(self) -> Int { @requirements.size() }

pub fn State.required_fields(self) -> RequiredFields? {
  @requirements.get(@requirements_version())?.fields
}

// ## Groups

pub data Claim { agent_id: Text, until: Moment }

// An agent's instruction to apply a repair to each message that arrives in a group.
pub data Automation { repair_id: Text, agent_id: Text }

// The messages of one sender that have one fault. Its last claim and automation may have ended, so
// ask `live_claim` and `live_automation`.
pub data Group {
  sender: Name,
  fault: List<Cause>,
  last_claim: Claim? = none,
  last_automation: Automation? = none,
}

pub fn State.group(self, id: Str) -> Group {
  @groups.get(id) else panic("groups are never removed")
}

// A claim ends when its time is up, or when its agent's key is revoked.
pub fn State.live_claim(self, group: Group, now: Moment) -> Claim? {
  claim (result is not none)
    == (group.last_claim is some(last) and now < last.until and @is_active(last.agent_id))
  claim if result is not none { result == group.last_claim }

  held = try group.last_claim
  if now < held.until and @is_active(held.agent_id) { held } else { none }
}

// An automation ends when its agent's key is revoked.
pub fn State.live_automation(self, group: Group) -> Automation? {
  claim (result is not none) == (group.last_automation is some(last) and @is_active(last.agent_id))
  claim if result is not none { result == group.last_automation }

  automation = try group.last_automation
  if @is_active(automation.agent_id) { automation } else { none }
}

// A fault can be too long for an index's key, so its hash stands for it.
pub fn fault_key(sender: Str, fault: List<Cause>) -> (Text, Text) {
  (sender, codec.hex(sha256.sha256(json.encode(fault))))
}

pub data GroupIndexes { fault: store.Index<(Text, Text)> }

pub GroupIndexes is store.Indexes<Text, Group> {
  fn add_keys(edit self, _id: Text, group: Group) {
    @fault.add_unique(fault_key(group.sender, group.fault))
  }
}

// ## Messages

// Any worker may take a released message from `due` on. `receipt` is the last taker's.
pub data Offer { due: Moment, receipt: Text? = none }

// A parked message waits in the group with that id.
pub type Status = parked(Text) | released(Offer) | accepted

// `reference` is the workers' own id for the message, and is unique among its sender's.
// `repair_ids` has the repair behind each of its attempts, in order, and `recalled` has the numbers
// of those that were recalled, from 1.
pub data Message {
  sender: Name,
  reference: Name,
  status: Status,
  repair_ids: List<Text> = [],
  recalled: List<Int> = [],
}
  where recalled.all(number => 1 <= number <= repair_ids.size), "can only recall its own attempts",
    status is :parked(_) or not recalled.has(repair_ids.size), "can't offer a recalled attempt"

pub data MessageIndexes {
  reference: store.Index<(Text, Text)>,
  group: store.Index<Text>,
  due: store.Index<Moment>,
  repair: store.Index<Text>,
  outcome: store.Index<(Text, Text)>,  // by a repair's id and the name of its attempt's outcome
}

pub MessageIndexes is store.Indexes<Text, Message> {
  fn add_keys(edit self, _id: Text, message: Message) {
    // Because of the loop, a proof only knows what these claims say of the indexes.
    claim every time: Moment {
      @due.has(time)
        == ((old @due).has(time) or (message.status is :released(offer) and offer.due == time))
    }

    claim every key: (Text, Text) {
      @outcome.has(key)
        == ((old @outcome).has(key) or any at in 0..message.repair_ids.size {
          key.0 == message.repair_ids[at] and key.1 == message.outcome(at + 1).name
        })
    }

    @reference.add_unique((message.sender, message.reference))
    match message.status {
      :parked(group_id) => @group.add(group_id)
      :released(offer) => @due.add(offer.due)
      :accepted => {}
    }

    for at, repair_id in message.repair_ids {
      @repair.add(repair_id)
      @outcome.add((repair_id, message.outcome(at + 1).name))
    }
  }
}

pub fn State.message(self, id: Str) -> Message {
  @messages.get(id) else panic("messages are never removed")
}

// Why a worker turned a message down.
pub data Rejection { errors: WorkerErrors, at: Moment }

// A message as it was first parked. `body` is its text, byte for byte.
pub data Original { body: Text, rejection: Rejection }

pub fn State.original(self, message_id: Str) -> Original {
  @originals.get(message_id) else panic("every message has an original")
}

// ## Previews

// If the group had more messages than one preview takes, `next` is the last one that it took.
pub data Preview {
  group_id: Text,
  sender: Name,
  agent_id: Text,
  rules: Rules,
  from_original: Bool = false,
  requirements_version: Int,
  next: Text?,
}

pub data PreviewIndexes { group: store.Index<Text> }

pub PreviewIndexes is store.Indexes<Text, Preview> {
  fn add_keys(edit self, _id: Text, preview: Preview) { @group.add_unique(preview.group_id) }
}

// What a preview showed for one message, which had had that many attempts. The rules were tried on
// the attempt numbered `version`, or for 0 on the original. `drops` has the repairs whose work that
// leaves out.
pub data Entry { attempts: Size, version: Size, trial: Trial, drops: List<Text> = [] }

pub Entry is store.Row {
  version = 2
  fn upgrade(take old: EntryV1) -> Entry {
    Entry { attempts: old.attempts, version: old.attempts, trial: old.trial }
  }
}

// Before there were recalls, a repair always started from the last attempt.
data EntryV1 { attempts: Size, trial: Trial }
pub EntryV1 is store.Row

// ## Repairs

// A preview that was released.
pub data Repair {
  group_id: Text,
  sender: Name,
  agent_id: Text,
  rules: Rules,
  from_original: Bool = false,
  at: Moment,
}

pub fn State.repair(self, id: Str) -> Repair {
  @repairs.get(id) else panic("repairs are never removed")
}

// Who first recalled a repair, and when.
pub data Recall { agent_id: Text, at: Moment }

// A version of a message that went back to the workers.
pub data Attempt { repair_id: Text, repaired: Repaired, at: Moment, is_automatic: Bool }

// ## The state

// The tables that hold messages' bodies only ever grow, so they're on disk.
pub type State {
  pub keys: store.Table<Text, Key, store.InMemory, KeyIndexes> = store.Table(),
  pub requirements: store.Table<Int, Requirements> = store.Table(),  // by version
  pub groups: store.Table<Text, Group, store.InMemory, GroupIndexes> = store.Table(),
  pub messages: store.Table<Text, Message, store.InMemory, MessageIndexes> = store.Table(),
  pub originals: store.Table<Text, Original, store.OnDisk> = store.Table(),  // by message id
  pub previews: store.Table<Text, Preview, store.InMemory, PreviewIndexes> = store.Table(),
  pub entries: store.Table<(Text, Text), Entry> = store.Table(),  // by preview and message id
  pub repairs: store.Table<Text, Repair> = store.Table(),
  pub recalls: store.Table<Text, Recall> = store.Table(),  // by repair id

  // These two are by message id and the attempt's number, from 1.
  pub attempts: store.Table<(Text, Int), Attempt, store.OnDisk> = store.Table(),
  pub rejections: store.Table<(Text, Int), Rejection, store.OnDisk> = store.Table(),
}

pub State is store.Tables

pub const database = saved_state.Database<State>.new()
