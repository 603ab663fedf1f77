# Repairing parked shipment messages

A shipping carrier's customers send it electronic orders, and some of those fail because a field has the wrong name or a weight is in the wrong unit. This HTTP service lets support staff repair such orders and send them back for another attempt.

The programs that process orders are called *workers*. When a worker rejects an order, it *parks* that message here with its errors, and the service groups it with the others that have the same sender and fault. A support *agent* claims a group and writes a *repair*, which is a list of rules. A *preview* shows what those rules would change, and whether each message would then have the fields that an *admin* requires. The agent *releases* the messages that pass, and workers *lease* them, try them again and report how it went.

## A first repair
You need `stet`, jq, and curl 7.82 or later. Run these examples in one shell, in order, from the project's folder. First, build the server and start it with some empty data:

```sh
stet build
DATA=$(mktemp -d) ADMIN_TOKENS=root:choose-a-long-random-token tmp/main > server.log 2>&1 &
server=$!
curl -s -w '\n' --retry 10 --retry-connrefused 127.0.0.1:8080/healthz
```

The server listens on `HOST` and `PORT`, which default to 127.0.0.1 and 8080. It keeps its data in the folder `DATA`, which defaults to data/. When you've finished, stop it with `kill $server`.

This order says `zip` where the carrier needs `postcode`, and gives its weight in pounds:

```sh
api() { token=$1 method=$2 path=$3; shift 3; curl -s -w '\n' -X "$method" "127.0.0.1:8080$path" -H "Authorization: Bearer $token" "$@"; }

# An admin issues keys, and says which fields an order needs.
admin=choose-a-long-random-token
agent=$(api $admin POST /keys --json '{"name": "Ann", "role": "agent"}' | jq -r .token)
worker=$(api $admin POST /keys --json '{"name": "intake-1", "role": "worker"}' | jq -r .token)
api $admin PUT /required-fields --json '{"fields": [{"field": "/postcode"}, {"field": "/unit", "one_of": ["kg"]}]}'

# A worker parks an order. Its body is the text that the sender sent.
group=$(api $worker POST /messages --json '{"sender": "acme", "reference": "PO-1",
  "body": "{\"zip\": \"N1 9GU\", \"weight\": \"10 lbs\"}",
  "errors": [{"code": "missing", "field": "postcode", "detail": "no postcode"}]}' | jq -r .group)

# An agent claims its group, previews a repair, reads the result and releases it.
api $agent PUT /groups/$group/claim
preview=$(api $agent POST /groups/$group/previews --json '{"rules": [
  {"op": "rename", "field": "/zip", "to": "/postcode"},
  {"op": "split", "field": "/weight", "separator": " ", "into": ["/weight", "/unit"]},
  {"op": "convert", "field": "/weight", "from": "lb", "to": "kg", "unit_field": "/unit"},
  {"op": "default", "field": "/country", "value": "GB"}]}' | jq -r .id)
api $agent GET /previews/$preview
api $agent POST /previews/$preview/release

# A worker gets {"postcode":"N1 9GU","weight":4.536,"unit":"kg","country":"GB"}, and reports back.
lease=$(api $worker POST /leases | jq '.leases[0]')
api $worker POST /messages/$(echo "$lease" | jq -r .message)/accept --json "$(echo "$lease" | jq '{receipt}')"
```

## Writing rules
A repair has 1 to 50 rules, which run in order. Each has an `op` and a `field`, which is a JSON Pointer such as `/to/city`. A rename, a split or a conversion does nothing to a message that doesn't have its field.

| `op` | Settings besides `field` | What it does |
|-|-|-|
| `rename` | `to` | Moves a value |
| `split` | `separator`, `into` | Cuts a text into fields, the last of which takes the rest |
| `default` | `value` | Puts a text, number or boolean in a field that's missing, null or blank |
| `convert` | `from`, `to`, and optionally `places` (3) and either `unit_field` or `order_unit_field` | Converts among `g`, `kg`, `t`, `oz` and `lb`, or `mm`, `cm`, `m`, `inch` and `ft`. With a unit field, it only converts a value that's really in the unit `from`, and updates that field |

To work on every item of a list, add `"each": "/parcels"` to a rule or a required field. Its other pointers, including `unit_field`, then start from the item. Only `order_unit_field` starts from the top of the message. Before you convert several measurements, or those in a list, read [the finer points of units](#the-finer-points-of-units).

A pointer can't step into a list, even as `/parcels/0/weight`. A message fails with `wrong_type` if a rule's `field` or `each` runs into a list that isn't empty, or if its `each` finds something other than a list, such as a lone parcel. The problem has that value's pointer, and `failed_rule` gives the rule. A list that's missing, null or blank is skipped, and a default whose `field` runs into a list gets `target_taken`.

A message fails with `too_large` if a repair makes it too large, or if its changes are too large to list, which takes very long names. It stays parked, and the rest of its group carries on.

A required field can also have a `kind` (`text`, `number`, `boolean`, `list` or `object`), and `one_of`, a list of the texts that are allowed. NOTES.md has the remaining rules and limits.

## Automatic repairs, and clearing a backlog
Once you've released a repair, `PUT /groups/:id/automatic` makes it automatic, so that it also fixes the messages that later arrive in its group. A preview takes 500 messages at most, so a large group may still have a backlog. With `include_parked`, the same call tries the repair on all of those too, oldest first.

```sh
for n in 1 2 3; do
  api $worker POST /messages --json '{"sender": "acme", "reference": "NIGHT-'$n'",
    "body": "{\"zip\": \"E2 7DG\", \"weight\": \"4 lbs\"}", "errors": [{"code": "missing", "field": "postcode"}]}'
done

# This needs the claim, and gives {"sent_back":3,"parked":0}. If a reply has a `next`, it carries on from there.
after=null
while
  reply=$(api $agent PUT /groups/$group/automatic --json '{"repair": "'$preview'", "include_parked": true, "after": '$after'}')
  echo "$reply" | jq -c 'if .error then . else {sent_back, parked} end'
  after=$(echo "$reply" | jq .next)
  [ "$after" != null ]
do :; done

# The workers get them as attempts of the same repair.
api $worker POST /leases | jq '.leases[].body'
api $agent GET /repairs/$preview | jq .outcomes
```

The reply is the group, with `sent_back`, the number that this call sent back. Those are automatic attempts of that repair, so they're counted, listed and recalled with it. It also works if the repair is already on. Without `include_parked`, nothing that's parked is touched, and `after` gets 400.

A message stays parked, unchanged, if the repair wouldn't send it back as a new arrival. That's when it doesn't pass or isn't changed, its history bars the repair, or it's too much work to repair automatically. Preview the group to repair those by hand.

Each call is all or nothing, and other writes wait for it. 10,000 small orders took about 0.2 s, and 10,000 of 1 KB with five rules about 0.5 s. A call stops with a `next` after 20,000 messages, 32 MiB of results or 3 seconds. After a large clearing, a few of the next writes can each take about 0.2 s, while the store compacts its journal.

## Taking back a wrong repair
Say that a repair converted pounds as ounces, so 10 lb went back as 0.283 kg. This example makes that mistake, and then puts it right.

```sh
for n in 2 3 4; do
  heavy=$(api $worker POST /messages --json '{"sender": "acme", "reference": "PO-'$n'",
    "body": "{\"postcode\": \"N1\", \"weight\": 10, \"unit\": \"kg\"}", "errors": [{"code": "heavy"}]}' | jq -r .group)
done
api $agent PUT /groups/$heavy/claim
wrong=$(api $agent POST /groups/$heavy/previews --json '{"rules": [
  {"op": "convert", "field": "/weight", "from": "oz", "to": "kg"}]}' | jq -r .id)
api $agent POST /previews/$wrong/release

# Before anyone notices, a worker ships one order and rejects another.
leases=$(api $worker POST '/leases?limit=2' | jq .leases)
api $worker POST /messages/$(echo "$leases" | jq -r '.[0].message')/accept --json "$(echo "$leases" | jq '.[0] | {receipt}')"
light=$(api $worker POST /messages/$(echo "$leases" | jq -r '.[1].message')/reject \
  --json "$(echo "$leases" | jq '.[1] | {receipt, errors: [{code: "light"}]}')" | jq -r .group)

# 1. Recall it. This gives {"waiting":0,"taken":0,"accepted":1,"rejected":1,"recalled":1}.
api $agent POST /repairs/$wrong/recall | jq .outcomes

# 2. See which orders have shipped, and which still may. Those have to be put right elsewhere.
api $agent GET "/repairs/$wrong/messages?outcome=accepted"
api $agent GET "/repairs/$wrong/messages?outcome=taken"

# 3. The recalled order is back in its group with a weight of 10, so repair it as usual.
right='[{"op": "convert", "field": "/weight", "from": "lb", "to": "kg"}]'
redo=$(api $agent POST /groups/$heavy/previews --json '{"rules": '"$right"'}' | jq -r .id)
api $agent POST /previews/$redo/release

# 4. The rejected one still weighs 0.283, so it would fail with recalled_version. From its original, it's 4.536.
api $agent PUT /groups/$light/claim
fresh=$(api $agent POST /groups/$light/previews --json '{"from_original": true, "rules": '"$right"'}' | jq -r .id)
api $agent GET /previews/$fresh | jq '.results[] | {changes, drops}'
api $agent POST /previews/$fresh/release
```

| An attempt's `outcome` | Means | After a recall |
|-|-|-|
| `waiting` | No worker has ever leased it | It's `recalled` |
| `taken` | It's been leased, with no report yet | It may have shipped, so it carries on, and is offered again if its lease runs out |
| `accepted`, `rejected` | A worker has reported | It stays as it is |
| `recalled` | Its message was parked again, with the body and errors that it had before | It stays in the history, and counts in `attempts` |

A recall also turns the repair off if it's automatic, and turning it on again gets 409 `recalled`.

No new attempt starts from a version that's built on a recalled repair. Automatic repairs leave such a message parked, and in a preview without `from_original` it fails before any rule runs, with `recalled_version` on the field `""`. If it passed in such a preview before the recall, releasing that gets 409 `stale_preview`.

**Read `drops` before you release a fresh start.** It lists the repairs that the message's current version is built on, oldest first. All of their work is lost, so repeat the rules that were right. Recalling a fresh start brings back the version that it replaced.

A recall is all or nothing. With the longest senders and references, 10,000 attempts took about 0.15 s and 100,000 under 2 s, while other writes waited.

## Routes
| Who | Route | What it does |
|-|-|-|
| Admin | `POST /keys`, `GET /keys`, `DELETE /keys/:id` | Issues, lists and revokes keys. A token is only shown once |
| Admin | `PUT /required-fields` | Replaces the required fields. Anyone who's signed in can `GET` them |
| Worker | `POST /messages` | Parks a message. `reference` has to identify it among its sender's, and stay the same |
| Worker | `POST /leases?limit=10` | Takes released messages for five minutes. The `limit` is 1 to 20, and 10 by default |
| Worker | `POST /messages/:id/accept` | Reports a success, with the lease's `receipt` |
| Worker | `POST /messages/:id/reject` | Reports a failure, with the `receipt` and new `errors`. The message is parked again |
| Agent | `GET /groups`, `GET /groups/:id` | Shows groups. The list takes `?sender=` and `?include_empty=true` |
| Agent | `GET /groups/:id/messages` | Lists a group's parked messages |
| Agent | `GET /messages/:id`, `GET /messages/:id/attempts` | Shows a message with its original, and every version that was released, with its `outcome` |
| Agent | `PUT /groups/:id/claim`, `DELETE` | Claims a group for an hour, or renews the claim, or gives it up |
| Agent | `POST /groups/:id/previews`, `GET /previews/:id` | Tries `rules` on the group's messages, or with `from_original` on their originals. If the reply has a `next`, send that as `after` to preview the rest |
| Agent | `POST /previews/:id/release` | Releases the messages that passed. The preview becomes a repair, with the same id |
| Agent | `GET /repairs/:id`, `GET /repairs/:id/messages` | Shows a repair with its `outcomes`, and the messages that it sent back. The list takes `?outcome=` |
| Agent | `POST /repairs/:id/recall` | Parks the repair's `waiting` messages again, and needs no claim. The repair then shows `recalled_by` and `recalled_at` |
| Agent | `PUT /groups/:id/automatic`, `DELETE` | Applies the released `repair` to the group's later arrivals, or stops that. With `include_parked`, it also clears the backlog. If the reply has a `next`, send that as `after` to clear the rest |

A list gives 50 items at a time, unless you set `?limit=` to between 1 and 200. For the following page, pass its `next` as `?from=`. A refusal looks like `{"error": "not_claimed", "message": "…"}`. A write can be retried under an `Idempotency-Key` header, though if its reply was very large the retry gets `already_done`. A worker that doesn't report in time has its message offered again, so workers must not ship the same sender and reference twice.

## The finer points of units
Several measurements can share a unit field. Each is in the unit that the message gave it, until the repair converts that measurement itself. So these rules, in any order, turn `{"length": 10, "width": 8, "height": 4, "unit": "in"}` into `{"length":25.4,"width":20.32,"height":10.16,"unit":"cm"}`:

```json
[{"op": "convert", "field": "/length", "from": "inch", "to": "cm", "unit_field": "/unit"},
 {"op": "convert", "field": "/width", "from": "inch", "to": "cm", "unit_field": "/unit"},
 {"op": "convert", "field": "/height", "from": "inch", "to": "cm", "unit_field": "/unit"}]
```

If a list's items go by the order's unit, give their conversion an `order_unit_field`. These rules, in either order, turn `{"weight": 30, "unit": "lb", "parcels": [{"weight": 10}, {"weight": 20}]}` into `{"weight":13.608,"unit":"kg","parcels":[{"weight":4.536},{"weight":9.072}]}`:

```json
[{"op": "convert", "field": "/weight", "from": "lb", "to": "kg", "unit_field": "/unit"},
 {"op": "convert", "each": "/parcels", "field": "/weight", "from": "lb", "to": "kg", "order_unit_field": "/unit"}]
```

A rule that has `order_unit_field` without `each`, or together with `unit_field`, is refused with 400. With `unit_field` in its place, the second rule would look for each parcel's own unit and find none. The message would then fail with `mixed_units` on `/unit`, since the order's unit has changed and the parcels haven't.

An item that's converted by `order_unit_field` may have its own field of the same pointer. If that states a known unit of the same kind, weight or length, it has to agree with the order's, both before the repair and after it. Otherwise the message fails with `mixed_units` on the item's field. So under the two rules above, a parcel with a `unit` of `"kg"` fails, and so does one with `"lb"`, since they don't rewrite it. If every parcel states its unit, use `unit_field`. **An own unit under another name isn't noticed,** so `{"weight": 9, "uom": "kg"}` would be converted as if it were in pounds.

If the measurements that a repair names under one unit field would end up in different units, the message fails with `mixed_units` on that field. One that's missing, null or blank doesn't count. An item's own unit field is judged by itself, and the order's covers all that's named under it, in the order or in any list.

**Name every measurement that shares the unit field.** The service can't know about one that no rule names, and leaves it alone. Without the rule for `/height` above, that message would pass with a height of 4 and a unit of `"cm"`, and a later repair would believe that.

**A default of 4 can mean inches in one order and centimeters in another.** If a default for `/height` follows the three rules for sizes, it's in whatever unit the order states by then. That's cm if a size was converted, but still inches in an order that has no sizes. Requiring the unit, as in `{"field": "/unit", "one_of": ["cm"]}`, guards against an order going back in the old unit.

A conversion without a unit field is taken at its word, which is how to correct a unit that a sender misstated. But if the repair has already converted that measurement, under any name, and it's now in a unit other than `from`, the message fails with `wrong_unit` on that measurement, and `failed_rule` gives the rule.

## Known limits
- **A very large recall gets 413, and changes nothing.** With the longest senders and references, that happened at 150,000 attempts. You can still turn the automatic repair off, but the attempts that are waiting go on to the workers.
- **Memory can fill up,** since previews never expire and messages are never removed. When it's full, a recall of 1,000 attempts gets 507, while leases go on.
- **A repair that was released on top of a wrong one still ships** after the wrong one is recalled, and the recall doesn't name it. Look for it in the attempts of the wrong repair's `rejected` messages, and recall it too.
- **After a recall, a corrected rule on the same field can't clear that backlog,** because it counts as the same rule. Those messages have to be previewed and released, up to 500 at a time.
- **A clearing with `after` turns the repair on again** if someone has turned it off since the last call.
- **An order that its sender has replaced can't be held or discarded.** Parking the new body under the same reference gets 409, and the old one can still be released.
- **Put renames first.** A lone parcel that's only renamed to `/parcels` after that list's conversion passes unconverted.
- **Preview again after an upgrade.** A preview that an older build saved releases what it showed, even if the new build would fail those messages.
- **Many long `one_of` lists slow a clearing.** With 99 lists of 500 texts, one call sent back only about 5,000 small orders.
- **A worker's report has to be short.** A sender, a reference, and an error's `code` and `field` can each be 200 bytes, and its `detail` can be 2,000. One byte more gets 400, and so does a `field` of `""`. A refused message isn't parked. After a refused `reject`, the message stays released, and its receipt still works.

## What's proved, and what's only tested
*Proved* means that `stet prove` shows it for every request that isn't stopped by a panic, taking the store's word for what it saves. *Checked* means that the server tests it on every call, and stops a request that would break it. *Only tested* means that it holds in the cases that the tests try.

### The three promises in SPEC.md
**1. The original message is always kept unchanged.** It's proved that no route edits or removes an original once it's saved. That the text which is saved and shown is the one that the worker sent is only tested.

**2. Releasing a repair produces exactly what its preview showed, and it touches only that sender's messages.** It's proved that a preview shows all of its saved results and no others, and that those never change. It's also proved that a release which succeeds sends back every message that passed and no other, byte for byte as it was saved. That a repair, automatic or not, only makes new versions of its own sender's messages is checked. That the routes send the preview as it was built, in correct JSON, is only tested.

**3. A repaired message that fails again is never put through the same rule automatically.** It's proved that an automatic repair never does the same kind of thing to the same pointer as any of the message's earlier repairs. That holds whatever their other settings are, and even if the earlier one was recalled or dropped. That a converted measurement isn't converted automatically again under a new name is only tested.

### The rest, by topic
**What goes back.** It's proved that each version which goes back is what its repair's rules make of the message's last version that wasn't recalled, or with `from_original` of its original. It has the fields that were required when it was released, of the right kinds and with allowed values, and every value that the repair added, removed or changed is listed. These proofs don't cover a server that still holds a preview from a build that repaired differently. It's also proved that the pointers of one message's changes come to 4 MiB at most.

That a new preview was made from the stored messages and required fields is checked. Finding a field by its pointer is only tested. So is that a message which ought to pass does, that nothing but its changes is listed, and that smaller lists of changes are never refused.

**Rules and units.** What each rule does is only tested. That includes a conversion's arithmetic, failing on a list that the rule didn't expect, and all of the finer points of units. That a repair only converts a measurement again from the unit that it's now in is checked, but following the measurement through renames is only tested.

**Groups and claims.** It's proved that a message never changes its sender, and that a fault has just the codes and fields of its errors. It's also proved that only the holder of a group's claim releases its messages, from their own preview and under the same required fields, and that nobody takes or ends another agent's live claim except by revoking their key.

It's only tested that a message is parked in the group for its fault, that the sequence of its errors doesn't matter, and that a claim lasts an hour.

**Automatic repairs and backlogs.** It's proved that only the claim's holder turns a repair on, and that an arrival only meets the repair that's on for its group, until that agent's key is revoked. A parked message is only repaired automatically in a request from the holder, by the repair that they have on. A clearing either leaves each message as it was, or sends it back with one automatic attempt of that repair. An automatic fresh start only runs on a message that has had no attempt.

That the group has the arrival's fault, and that the repair is that group's, are checked. It's only tested that an automatic repair does run when it may, and stops when it's turned off. So is that a backlog is only touched with `include_parked`, that all of it is tried, oldest first, that `sent_back` and `next` are right, and that a refused call changes nothing.

**Leases.** It's proved that each new version is due for the workers at once, and is never put off for more than five minutes at a time. It stays released until it's marked as accepted, rejected or recalled, and an accepted message never changes. A lease has a released message's sender, reference and latest attempt, which wasn't recalled. No message that's due is left out of the reply, unless its `limit` is reached.

It's only tested that no other worker gets a leased message for five minutes, and that only a report with the latest receipt counts.

**Recalls.** It's proved that a repair's first recall, if it succeeds, leaves none of its attempts waiting. An attempt is only recalled with its repair, and only if no worker has ever leased it. Its message is parked in that repair's group with its history, and the recall is never undone. No new attempt starts from a version that's built on a recalled repair.

That a recalled repair never runs automatically is checked. It's only tested that a recall turns its repair off, and that agents get `recalled_version` and `stale_preview`. So are the outcomes that are counted and listed, a preview's `drops`, and the body and errors that a recalled message shows.

**Everything else is only tested.** That includes who may call each route, that a valid request is accepted and takes effect, and all other replies. It also includes simultaneous requests, crashes, disk faults, how long calls take, that one odd order doesn't stop the others, and that writes succeed just after a large clearing.

AGENTS.md says where to find the code and its tests.
