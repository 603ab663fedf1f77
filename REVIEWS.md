# Reviews

## 2027-01-07, at ef9bc91
**I found no bug.** The cases under "For the owner to decide" agree with README.md and NOTES.md, but each could hurt a user.

### What I tried
All of it ran against the built server.
- README.md's walk-throughs, and every route as a stranger and in each role. Also a revoked key, odd ids and cursors, and one `Idempotency-Key` used twice and by two callers.
- Odd numbers, white space, escapes, repeated names, pointers and depths. 30,000 conversions matched exact fractions. In 300,000 random trials of conversions, renames and defaults, those that passed listed exactly their changes, and I found no named size in the wrong unit.
- Three clearings, three workers and a recall at once, with kills and restarts. Each clearing happened whole or not at all, and no leased attempt was recalled or leased twice. The server refused a journal that had lost writes, and data that another server had open.
- Backlogs with 300,000 messages, 50 rules, 100 of the longest errors, long histories, and 64 KiB orders that were wide, deep or full of parcels. The slowest clearing that I timed took 3 s, and the slowest preview 5 s.

### For the owner to decide
I saw each of these, and the worst are first. Cases 1 and 2 use README.md's two rules that convert `/weight` and each parcel's weight from lb to kg, with `order_unit_field`. `/unit` is required to be `"kg"`.

1. **A lone parcel that isn't in a list stays in pounds, under "kg".** `{"weight":30,"unit":"lb","parcels":{"weight":30}}` reached a worker as `{"weight":13.608,"unit":"kg","parcels":{"weight":30}}`. That happened on arrival and in a clearing, so no agent saw it. Requiring `/weight` with `"each": "/parcels"` keeps it parked. A rule on `/parcels/0/weight` also does nothing, with no warning, and a preview passes that parcel in pounds. Should a rule fail if its `each` isn't a list, or its pointer runs into one?
2. **A parcel's own unit is ignored.** In an order in lb, the parcel `{"weight":13.6,"unit":"kg"}` went back in a clearing as `{"weight":6.169,"unit":"kg"}`. Should it fail with `mixed_units`?
3. **A recall that's too large stops nothing.** I cleared 300,000 small orders with a wrong conversion. Recalling it got 413 `over_memory`, which says to ask for less, and there's no way to. The repair stayed on, and workers still got 10 lb as 0.283 kg. Turning it off doesn't stop those that are waiting. With short names, 200,000 worked. Should a recall work at any size, now that a few calls can send back that many?
4. **A recalled repair's result can still ship, though its counts show nothing waiting or taken.** A wrong conversion made 10 into 0.283. A worker rejected that order for its `/zip`, and another group's automatic rename sent it straight back. Recalling the conversion showed only 1 `rejected`, and the next lease had `{"weight":0.283,"postcode":"N1"}`. README.md says to recall the second repair too, but finding it means reading each message's attempts. Should a recall name such repairs?
5. **After a recall, the right conversion can't clear the backlog.** With 5,000 parked, I released oz to kg on 500, cleared the rest and recalled it. I then released lb to kg on 500, and clearing gave a `sent_back` of 0 and a `parked` of 4,500, with no reason. That's rule 4 in NOTES.md, and it leaves nine more previews to release. Should a rule bar its kind if no worker ever got its result?
6. **A size that no rule names gets the new unit.** Converting only `/l` turned `{"l":10,"h":4,"u":"in"}` into `{"l":25.4,"h":4,"u":"cm"}`. Once that was rejected, a repair that converted `/h` by `/u` passed it unchanged. Is README.md's warning still enough?
7. **A failed retry that's parked under a new reference is converted twice.** Under an automatic lb to kg, 10 became 4.536, and then 2.057. NOTES.md tells workers to use `reject`. Is that enough?
8. **What was checked earlier isn't checked again.** A preview saved by the build at 7e94ef0 still released a parcel in pounds under "kg", which this build would fail. And an attempt that was waiting when `/postcode` became required went to a worker without one. Should either be held back?
