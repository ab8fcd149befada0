# Reviews

The owner has settled the questions below. A start date in the past, a token in both settings and
the refusal of a replacement without `with` are fixed, and everything else stays as it is.

## 2027-01-07, at 4d6d7b1

**No bug found.**

### What was tried
On the built server:
- Odd prefixes, dates, IDs, names, lifetimes, bodies, filters and cursors, and names that a
  spreadsheet would take for numbers. Strangers, scripts' tokens and repeated idempotency keys.
- 30 kills during the replacement of a router with 4,096 subnets in two campaigns, and replacements
  racing each other and fetches. None was left half done, and none that got a reply was lost.
- A second server on the same data, and a journal cut short. Both refuse to start.
- 65,536 subnets at 10,000 sites, with 8 routers each and 64-character names. The first fetch of
  4,096 subnets takes 0.3 s, and 16 of those at once all get their answers.
- 640 dropped routers with 4,096 subnets each. A page of routers takes up to 4.5 s. The sheet's 507
  wasn't reached.

In scenes that weren't committed: a campaign from its start to past its cutover, with a replacement
and a restart every day, then its deletion and the next campaign; and the clock set ahead and back.

### For the owner to decide
Each of these was seen, and could hurt a user. None breaks a written rule, and README.md or NOTES.md
already gives all but 1 and 6.

1. **A mistyped year starts a campaign for good.** A campaign was to start on 2027-02-06, and a
   router had fetched it. `PATCH` with `{"start_date": "2026-02-20"}` got 200. Putting the year right
   then got 409 `already_started`, and deleting the campaign 409 `in_use`, though no answer had yet
   had the new prefix. The next fetch had it, with full lifetimes, a month early. A cutover in the
   past is refused. Should a correction to a start date in the past be refused too?
2. **One wrong clock reading withdraws the old prefix for good.** With the cutover 40 days off, one
   fetch with the clock a year ahead got lifetimes of 0. So did the subnet's other router once the
   clock was right, and postponing the cutover didn't help. With the clock set back to before the
   start, a retired subnet's answer had no usable prefix. Is trusting the clock still acceptable?
3. **Deleting a campaign takes its prefixes out of answers at once.** A router that's also in
   another campaign gets a 200 without those subnets, so its script stops advertising them and alerts
   nobody. Is README.md's warning enough?
4. **A site can be ready while a replaced router still advertises the old prefix.** A router fetched
   a valid lifetime of 30 days, its subnet was retired, and it was replaced. Once the new router had
   fetched, the site was ready, and the list of routers had no trace of the old one. The ticket asks
   for that. Should anything show the old router until its answer's `use_until`?
5. **Any script can make any router current.** One token fetched under every router's name, and
   their subnets could then go live and be retired. Should a token be tied to its routers?
6. **A subnet with no routers can go live, and its site is then ready,** though nothing was ever
   told to advertise either prefix there. Should `"routers": []` hold a site back?

## 2027-01-07, at 59a1123

**One small bug found,** in a refusal's code. No data was lost, and no prefix or lifetime was wrong.

### The bug
**A replacement whose `with` is missing doesn't always get `bad_request`.**
- Input: with a subnet that lists r2, an engineer sends `POST /routers/r2/replace` with the body
  `{"new_name": "r9"}`. `{"name": "r9"}`, which is how the reply names the router, does the same.
- Right answer: 400 `bad_request`. In the ticket and in README.md, that's the first refusal, and it
  applies if `with` is missing.
- What it did: 400 with the `error` `unknown_name`, which no document here gives, and a message that
  doesn't mention `with`. Nothing was changed. `{"with": "R9", "note": "x"}` does get `bad_request`.

### What was tried
On the built server:
- 6,117 IDs under random prefixes of 3 to 64 bits, checked against Python's `ipaddress`.
- 40,000 random requests, with kills, in four campaigns whose names begin alike. The sheet, the lists
  of subnets, sites and routers, and their filters and pages agreed with the fetches that were made.
- Data from each of the four saved versions, followed by a replacement, fetches and a deletion.
- A refused status change that's sent again with its idempotency key, odd paths and methods, and a
  script that has an engineer's name.
- 128 routers of 4,096 subnets fetching at once during the morning check, on four cores and on one.
  All got 200. So did a router whose 4,096 subnets are in 100 campaigns, and its replacement.
- Six kills and a SIGTERM around the deletion of the largest campaign. It was either whole, or gone
  with its old prefix held back. With 64-character names throughout and some 460,000 routers, the
  deletion took 11 s, which is a little over README.md's 10.
- Memory limits from 128 to 512 MiB.

In scenes that weren't committed: a full disk and then a power failure, the seconds around midnight
on a start date and at `use_until`, and the limits in README.md that 3 and 4 below come from.

### For the owner to decide
Each of these was seen, and could hurt a user. None breaks a written rule. README.md gives 3 and 4,
and not the others. The six of the earlier review are still open.

1. **A token that's in both settings is an engineer's, with no warning.** With the same token in
   `ENGINEER_TOKENS` and `SCRIPT_TOKENS`, the server started, and that token deleted a subnet. Its
   fetch got 200, but left the router `missing`, which keeps its subnets from going live. Should the
   server refuse to start?
2. **A full disk or full memory stops fetches,** and README.md has a script stop advertising at
   `use_until`, one or two days after its last answer. On a full disk each fetch got 507, while
   `/healthz` said `ok`. The largest campaign takes about 90 MB until its routers fetch, and 290 MB
   after. So with `STET_MEMORY=256M` it loaded, but 57 of its 128 routers got 507. With 512M they
   all got answers, but deleting it got 507. Should `/healthz` fail while fetches do, and should
   README.md say how much memory to give?
3. **A wrong new prefix can't be mended once it has started and been fetched.** On the start date,
   `PATCH` got 409 `already_started` and `DELETE` 409 `in_use`. The way out was to retire the subnet,
   which left the wrong prefix as its only usable one, and wait 32 days to delete the campaign. The
   next campaign then took the old /64's lifetimes from 0 back to 7 and 30 days. A campaign that's
   entered with today's date gets there at its first fetch. Should there be a way to call it off?
4. **Postponing a cutover in its last two days gets 200, but doesn't keep the old prefix.** With a
   subnet still staged, a router fetched on 8 April for a cutover on the 10th. The cutover was moved
   to 1 June, and the next fetch still had lifetimes of 0, as the spec requires. The reply showed
   only the new date. Should it say that the old prefix is already withdrawn?
5. **Names such as `mar1`, `dec-1` and `jun1` go into the sheet unmarked,** though `1e5` and `3-4` get
   an apostrophe. `stet doc csv.Writer.for_people` says that a spreadsheet reads such codes as dates.
   No spreadsheet was at hand to try it in. Should they be marked too?
