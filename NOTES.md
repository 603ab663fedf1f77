# Notes

## Open questions about the spec
- **When does a rule run automatically?** The spec only says when it mustn't. Here, an agent who has released a repair may have it applied to the messages that later arrive in that group. Nothing is automatic otherwise.
- **What is "the same rule"?** Here a repair is a list of rules, and two rules are the same if they do the same kind of thing to the same field, whatever their other settings and whoever wrote them. So a weight isn't converted a second time just because the rounding differs.
- **What does a second repair start from?** Here, from the version that last failed, since that's what the new errors describe.
- **Where do the required fields come from?** Here an admin sets one list, for all senders.
- **What format are orders in?** Here, JSON objects. Any other text can be parked and read, but not repaired.
- **What becomes of a message that no repair can fix?** Here it stays parked. Nothing discards or deletes a message.

## What must always hold
1. The original of a message is never changed or lost.
2. A release sends back exactly what its preview showed: every message that passed, as it was shown, and no other.
3. A repair only touches the messages of the sender that it was made for.
4. A message that fails again is never put through the same rule automatically.
5. While I have claimed a group, nobody else can take it or release its messages.
6. No message goes back without its required fields, or with a change that wasn't shown.
7. A released message is offered to the workers until one says how it went, and never after one has accepted it.

## Other rules
