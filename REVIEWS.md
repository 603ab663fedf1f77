# Reviews
Each review describes the program as it was then. Since these two, the first one's cases 1 and 2 have been fixed, and so have the second one's bugs 1 and 2 and its case 1. The owner has settled the rest, which keep their answers.

## 2027-01-07, at ef9bc91
**I found no bug.** The cases under "For the owner to decide" agree with README.md and NOTES.md, but each could hurt a user.

### What I tried
All of it ran against the built server.
- README.md's walk-throughs, and every route as a stranger and in each role. Also a revoked key, odd ids and cursors, and one `Idempotency-Key` used twice and by two callers.
- Odd numbers, white space, escapes, repeated names, pointers and depths. 30,000 conversions matched exact fractions. In 300,000 random trials of conversions, renames and defaults, those that passed listed exactly their changes, and I found no named size in the wrong unit.
- Three clearings, three workers and a recall at once, with kills and restarts. Each clearing happened whole or not at all, and no leased attempt was recalled or leased twice. The server refused a journal that had lost writes, and data that another server had open.
- Backlogs with 300,000 messages, 50 rules, 100 of the longest errors, long histories, and 64 KiB orders that were wide, deep or full of parcels. The slowest clearing that I timed took 3 s, and the slowest preview 5 s.

### For the owner to decide
I saw each of these, and the worst are first. Cases 1 and 2 use README.md's two rules that convert `/weight` and each parcel's weight from lb to kg, with `order_unit_field`. `/unit` is required to be `"kg"`.

1. **A lone parcel that isn't in a list stays in pounds, under "kg".** `{"weight":30,"unit":"lb","parcels":{"weight":30}}` reached a worker as `{"weight":13.608,"unit":"kg","parcels":{"weight":30}}`. That happened on arrival and in a clearing, so no agent saw it. Requiring `/weight` with `"each": "/parcels"` keeps it parked. A rule on `/parcels/0/weight` also does nothing, with no warning, and a preview passes that parcel in pounds. Should a rule fail if its `each` isn't a list, or its pointer runs into one?
2. **A parcel's own unit is ignored.** In an order in lb, the parcel `{"weight":13.6,"unit":"kg"}` went back in a clearing as `{"weight":6.169,"unit":"kg"}`. Should it fail with `mixed_units`?
3. **A recall that's too large stops nothing.** I cleared 300,000 small orders with a wrong conversion. Recalling it got 413 `over_memory`, which says to ask for less, and there's no way to. The repair stayed on, and workers still got 10 lb as 0.283 kg. Turning it off doesn't stop those that are waiting. With short names, 200,000 worked. Should a recall work at any size, now that a few calls can send back that many?
4. **A recalled repair's result can still ship, though its counts show nothing waiting or taken.** A wrong conversion made 10 into 0.283. A worker rejected that order for its `/zip`, and another group's automatic rename sent it straight back. Recalling the conversion showed only 1 `rejected`, and the next lease had `{"weight":0.283,"postcode":"N1"}`. README.md says to recall the second repair too, but finding it means reading each message's attempts. Should a recall name such repairs?
5. **After a recall, the right conversion can't clear the backlog.** With 5,000 parked, I released oz to kg on 500, cleared the rest and recalled it. I then released lb to kg on 500, and clearing gave a `sent_back` of 0 and a `parked` of 4,500, with no reason. That's rule 4 in NOTES.md, and it leaves nine more previews to release. Should a rule bar its kind if no worker ever got its result?
6. **A size that no rule names gets the new unit.** Converting only `/l` turned `{"l":10,"h":4,"u":"in"}` into `{"l":25.4,"h":4,"u":"cm"}`. Once that was rejected, a repair that converted `/h` by `/u` passed it unchanged. Is README.md's warning still enough?
7. **A failed retry that's parked under a new reference is converted twice.** Under an automatic lb to kg, 10 became 4.536, and then 2.057. NOTES.md tells workers to use `reject`. Is that enough?
8. **What was checked earlier isn't checked again.** A preview saved by the build at 7e94ef0 still released a parcel in pounds under "kg", which this build would fail. And an attempt that was waiting when `/postcode` became required went to a worker without one. Should either be held back?

## 2027-01-08, at cfff19d
**I found two bugs, and the gate found a third.** Bugs 1 and 3 take unusual input, but it's within the limits in NOTES.md, and neither lost stored data or gave a worker a wrong order. Bug 2 makes the gate fail now and then, whatever is being landed.

### Bugs
1. **One sender's odd order can't be parked, stops its group's repairs, and can hold up everyone's leases.** Only `/postcode` is required. The repair swaps two addresses, by renaming `/from` to `/tmp`, `/to` to `/from` and `/tmp` to `/to`. The order is `{"postcode":"N1","from":{K:[1,1,…]},"to":{K:[2,2,…]}}`, where K is a name of 16,000 letters and each list has 8,000 items. That's 64,043 bytes. A sender is unlikely to write it by accident, but any sender can.
   - **Parking.** With the repair automatic, `POST /messages` should give 201, since an original can be 64 KiB, and one that's too much work to repair stays parked. It got 413 `over_memory` each time, and nothing was saved. So did a `reject` of such an order into that group. Both worked with the repair off. Renaming just `/from` to `/old` and `/to` to `/from` also made parking fail.
   - **Clearing.** With that order parked between two sets of ten ordinary ones, clearing should send back the twenty, or stop with a `next`. It got 413 each time, and all 21 stayed parked.
   - **Previewing.** A preview of that group should show the ordinary orders as passing. It got 500 `unsure` once, and then 413. No reply named the order at fault, and it can't be removed. A preview with its id as `after` did take the last ten.
   - **Leasing.** With a K of 4,000 letters, the order is 40,043 bytes and goes back automatically. With 20 of those waiting, `POST /leases?limit=20` should give 20 leases. It got 422 `over_cpu` each time, after a second, so another sender's order behind them wasn't leased either. A `limit` of 10 got through, in 0.8 s.
2. **Just after a large backlog is cleared, an ordinary write sometimes gets 500.** test/run.stet clears 1,200 orders that each have a note of 60,000 letters, and then parks, claims and previews in another group. Those are valid requests, so they should work.
   - **How often.** In one run of the gate, `POST /messages` got 500 there, which kept this review from landing. `PUT /groups/:id/claim` then did in 2 of 6 runs of `stet test --scripts`. With `--thorough`, the next 15 runs passed. Each time it failed, the log said that the request went over its CPU limit of 250 ms, in the store's `do_compaction_work`.
   - **To see it come close.** Park 1,116 such orders and clear them, which takes two calls, and then park one small order. That took 0.11 to 0.18 s in ten tries, and the one after it 0.01 s at most. With eight servers doing so at once, it took up to 0.39 s. None of those got 500, so I haven't seen whether a write that gets it is saved.
3. **With long lists of allowed values, 10,000 small orders don't clear in one call.** This one is minor. Require `/postcode`, and 99 fields that each have `"each": "/p"` and a `one_of` of 500 short texts. Park 10,000 of `{"zip":"N1"}`, which have no `/p`, and clear them with a rename of `/zip` to `/postcode`. The ticket says that they should need only one call. It sent back 5,275 in 3 s, with a `next`. With 20 such lists, on fields that the orders had, one call of 1.4 s was enough.

### What I tried
All of it ran against the built server.
- Leases running out in real time, across a kill, with late and replaced receipts and a recall. A claim also ended after its hour, across two kills, and a renewed one lasted.
- Full memory, and disk writes that fail during a clearing and then work again. I made them fail with a limit on file size, so a disk that's really full is still untried. A table's file that was cut short or missing stopped the server from starting, and a flipped bit gave a 500 for one message. Data behind a link worked.
- 528 random histories of previews, releases, clearings, reports and recalls for two senders, with 187 restarts. All 15,694 attempts agreed with their previews, counts and leases, and no automatic one repeated a rule or converted a weight twice.
- 60,000 groups that were nearly all empty, 40 agents previewing at once, senders that differ by a NUL or a space, malformed bodies, and orders that are both wide and deep.

### For the owner to decide
I saw each of these, and the worst are first. The last review's eight are still open.

1. **Redoing a recalled conversion can convert an order twice, with no warning.** I released oz to kg on two orders of 10 lb. A worker rejected one with the same errors as before, and I recalled the other, so both were in one group. README.md's step 3, lb to kg, then passed both, and workers got 4.536 and 0.128. The only sign was a `before` of 0.283, which could be one of 500 results. Should a result say that it's built on a recalled repair, or repeats a rule?
2. **An order that its sender has replaced still ships.** PO-1 was parked with a `qty` of 100. Parking PO-1 with a `qty` of 10 got 409, and the next release sent 100 to a worker. Agents aren't shown the 409, and can't discard a message or mark it to be held. Should they be able to?
3. **When memory is full, a recall is refused but leases go on.** With `STET_MEMORY=256M`, recalling 1,000 waiting attempts got 507, and the next lease got 200. Recalling 10 worked. It filled up after 92 groups of 500 orders of 2 KB, each with a preview that nobody released, or after 243,000 small messages with long references. Previews don't expire, messages are never removed, and README.md doesn't mention memory filling up. Should a recall work then?
4. **Turning a repair off doesn't stop a clearing.** Bob turned it off between two calls of Ann's loop. Her next call, with `after`, turned it on again and sent back 558 more, and neither of them was told. Should a call with `after` be refused if the repair is off?
5. **A recalled repair's order goes to a second worker if the first is silent.** Five minutes after its first lease, and after the recall, another worker got it and accepted it. No agent can hold it back, even if they know that it hasn't shipped. Should they be able to?
6. **Some ordinary errors can't be reported.** Parking and `reject` get 400 for a `detail` of over 2,000 bytes, such as a stack trace, or a `field` of `""`, which is the pointer to the whole order. The order then isn't parked, or stays released. Neither README.md nor NOTES.md gives those limits, or the 200 bytes for a reference. Should a long detail be cut, and an empty field count as none?
