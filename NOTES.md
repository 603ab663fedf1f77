# Notes

## What must always hold
1. The original of a message is never changed or lost.
2. A release sends back exactly what its preview showed: every message that passed, as it was shown, and no other, whichever version it started from.
3. A repair only touches the messages of the sender that it was made for.
4. A message that fails again is never put through the same rule automatically, whichever unit field that rule names, and whatever has been recalled or dropped.
5. While an agent has claimed a group, no other agent can take it or release its messages.
6. No message goes back without its required fields, or with a change that isn't listed, whether it's released by hand, on arrival or by a clearing.
7. A released message is offered to the workers until one says how it went or it's recalled, and never after one has accepted it.
8. In a message that passes, every measurement that the repair names with a unit field, its own or the order's, is in the unit which that field states. No item that's converted by the order's unit has its own field of that pointer stating a different unit of that kind.
9. Once a repair has converted a measurement, it only converts it again from the unit that it's now in.
10. No rule passes over a value because it's in a list that the rule didn't expect, or isn't in the list that it did.
11. A recall takes back all of its repair's waiting attempts at once, and no others. No worker ever gets a recalled attempt, and one that a worker has leased is never recalled, even if both are asked for at once.
12. A recalled repair never sends a message back again, and no new attempt, by hand or automatic, starts from a version that's built on it.
13. A call to turn a repair on that's refused sends nothing back and turns nothing on.
14. One order that's within the limits never stops the others from being previewed, cleared or leased.

## Other rules

### Roles
- No role includes another: an admin can't read messages, and every agent can read every sender's.
- Revoking an agent's key ends their claims, and the automatic repairs that they turned on.

### Parking and reporting
- A fault is the set of a message's error codes and fields. Details, order and repeats don't count. Senders, codes and fields are compared exactly, so workers should leave list positions out of a field.
- Parking the same sender, reference and body again returns the message as it is now, and changes nothing. A failed retry has to be reported by `reject`, since under a new reference it would be a new message with no history.
- Only a message's latest receipt is honored. It still works after five minutes, until another worker takes the message.
- An attempt is `taken` from its first lease until a worker reports, even if the lease has run out or its reply was lost. Later attempts don't change its outcome.
- A repair's list shows each message's status and group as they are now, beside the outcome of that repair's attempt. An empty `?outcome=` keeps them all.

### Required fields
- There's one list of required fields, for all senders, and there are no previews until an admin has set it. If it changes while an attempt is waiting, that attempt still goes to the workers.
- A null or a blank text counts as missing, and for a required field so does an empty list. A required field with `each` doesn't require the list itself.

### Previews and releases
- A group has one preview at a time, and a new one replaces it.
- A preview can't be released once the required fields have changed, or if one of its passing messages has been released since, even by a clearing, and even if that was then recalled.
- A message that passes is released even if the repair didn't change it, unless the repair is automatic.
- Unless it's `from_original`, a second repair starts from the version that last failed, since that's what the new errors describe. It believes that version's units, and takes none from the original. So a size that the first repair forgot has to be converted without a unit field.
- A version is built on the repairs that led to it from the original. That leaves out recalled attempts, and all before the last fresh start that wasn't itself recalled. A recalled repair still counts in a message that a worker had already leased.
- A preview's `drops` are as they were when it was made, and a result that failed has them too.

### Automatic repairs
- An automatic repair runs even while its group is claimed, and any agent can turn it off.
- Clearing a backlog is an automatic repair in all of these notes. Each of its calls, even with `after`, needs the claim and turns the repair on in its caller's name.
- Two rules are the same if they do the same kind of thing to the same field, whatever their other settings and whoever wrote them. An agent may put a message through the same rule again by hand, after seeing the preview.
- A converted measurement is still the same field after it, or what holds it, is renamed. But it's only followed through the repairs that the current version is built on. So if converting `/wt` is recalled and `/wt` is then renamed to `/weight`, an automatic repair may convert `/weight`, which is still as it was sent.
- An automatic repair with `from_original` only runs on a message that has had no attempt, not even a recalled one.

### Recalls
- A recall changes no claim. Only the first recall of a repair is recorded, even if it found nothing waiting.
- Turning on a recalled repair gets `not_claimed` without the claim, `wrong_repair` on another group, and otherwise `recalled`.
- A recalled message isn't an arrival, so no automatic repair runs on it then, and it isn't added to a preview that's already saved. Clearing its group's backlog later does try it.

### Rules and fields
- Only a JSON object can be repaired, and not if it repeats a field's name, has half a surrogate pair or is over 100 levels deep. Any other text can still be parked and read.
- A repaired message is compact JSON. Its spacing, a byte-order mark, its escapes and the order of its fields aren't listed as changes, and numbers that no rule converts keep their digits.
- `each` reaches one list, but not a list inside its items.
- A list in a rule's way gets `wrong_type` whatever its items hold, and whatever unit the message is in. A number, a text or a boolean in the way only means that the field is missing, and so does a list in the way of a unit field or a required field. A rename's or a split's target gets `target_taken`, as a default's does.
- A rename or a split never overwrites a value. The message fails the preview instead. A null or a blank text is renamed if its new name is free, and is otherwise left alone.
- A rule adds the objects on the way to a field, even in place of a null or a blank text. But a list's item that's null doesn't become an object, so a default fails on it.
- A split trims its parts, and keeps an empty one in its place. Only a separator made of spaces skips empty parts.
- A conversion reads a number or its text, but not one with a comma, and writes a number. It rounds halves away from zero, and fails if a measurement would become 0. A unit field may spell its unit in the usual ways, such as "LBS".

### The unit that a measurement is in
- An `order_unit_field` is a unit field like any other in these notes. It's only rewritten if an item is converted.
- If a unit field is missing or its unit isn't known, its conversions only apply to a measurement that the repair has already converted.
- If a default supplies a measurement that no earlier conversion named, it's in the message's unit, and is converted like the rest.
- Renaming a unit field away and defaulting another in its place doesn't overrule the message's unit. The measurements are converted from that unit, or fail with `mixed_units`. The default only counts if the message's unit isn't known, or is a weight's where the default is a length's, or the reverse. A default under a new name is another unit field, which conversions can go by.
- A measurement keeps its unit when it, its unit field or what holds them is renamed. A value that takes a name which a conversion used counts as named too, while it has that name, so rename a unit field before its conversions if another is to take its name.
- For `wrong_unit`, a conversion from a unit to itself counts as having converted the measurement, and a default that supplied it doesn't.

### Mixed units
- `mixed_units` is found after the last rule, so it has no `failed_rule`. It gives the unit field's final name, and in a list, the first item that's mixed.
- A rename tells the check for `mixed_units` a field's new name even in a message that doesn't have the field.
- A conversion without a unit field also changes the unit that its measurement is really in, but rewrites no unit field. If another rule names that measurement with a unit field which ends up stating something else, the message fails with `mixed_units`. So does one whose measurement is named with two unit fields that disagree, before the repair or after it.
- A converted item's own unit is looked for under the pointer in `order_unit_field`, and under any other name that the order's field has before or after a rename. Any field that the sender wrote, and that has such a name at any point in the repair, has to agree with the unit that the order's field gave. So renaming it away doesn't hide it, and a default isn't held to that. Only a field that has such a name in the end has to agree with the order's new unit.
- `unit_field` with `each` is the item's own. If such a rule leaves a measurement alone because that field is missing, null or blank, and the repair's conversions change the order's field of the same pointer, the message fails with `mixed_units` on the order's field. That's so even if a later rule converts the measurement, or the order's field only had that name before or after a rename. The field counts as changed if they leave another unit in it, so "KGS" to "kg" isn't a change.

### Limits
- An original can be 64 KiB and have 100 errors, and a repaired message can be 128 KiB. There can be 100 required fields. A pointer can be 200 bytes, and its depth has no limit of its own.
- The pointers of one message's changes can come to 4 MiB in all, which is 32,000 changes at 130 bytes each. Past that, its one problem is `too_large` on the field `""`, with no changes and no `failed_rule`, whatever else is wrong with it, and no automatic repair sends it back.
- A preview takes the oldest 500 messages, or fewer if they come to 2 MiB with their results or would take more than a few seconds.
- A clearing's 20,000 counts the messages that it has tried, and its 32 MiB those that it has sent back, with their changes. A call always tries at least one, and may have a `next` with a `sent_back` of 0.
- A message isn't repaired automatically if its size, times the number of rules and of required fields with `each`, is over 1 MiB. Its size counts 8 bytes for each field that a rule with `each` could add to each of its objects, up to 128 KiB in all.
