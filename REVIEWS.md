# Reviews

## 2027-01-07, at 4d6d7b1

**No bug found.**

### What was tried
On the built server:
- Odd prefixes, dates, IDs, names, lifetimes, bodies, filters and cursors, and names that a
  spreadsheet would take for numbers. Strangers, scripts' tokens and repeated idempotency keys.
- 30 kills during the replacement of a router with 4,096 subnets in two campaigns, and replacements
  racing each other and fetches. None was left half done, and none that got a reply was lost.
- A second server on the same data, and a journal cut short. Both refuse to start.
- 65,536 subnets at 10,000 sites, with 8 routers each and 64-character names. The first fetch of
  4,096 subnets takes 0.3 s, and 16 of those at once all get their answers.
- 640 dropped routers with 4,096 subnets each. A page of routers takes up to 4.5 s. The sheet's 507
  wasn't reached.

In scenes that weren't committed: a campaign from its start to past its cutover, with a replacement
and a restart every day, then its deletion and the next campaign; and the clock set ahead and back.

### For the owner to decide
Each of these was seen, and could hurt a user. None breaks a written rule, and README.md or NOTES.md
already gives all but 1 and 6.

1. **A mistyped year starts a campaign for good.** A campaign was to start on 2027-02-06, and a
   router had fetched it. `PATCH` with `{"start_date": "2026-02-20"}` got 200. Putting the year right
   then got 409 `already_started`, and deleting the campaign 409 `in_use`, though no answer had yet
   had the new prefix. The next fetch had it, with full lifetimes, a month early. A cutover in the
   past is refused. Should a correction to a start date in the past be refused too?
2. **One wrong clock reading withdraws the old prefix for good.** With the cutover 40 days off, one
   fetch with the clock a year ahead got lifetimes of 0. So did the subnet's other router once the
   clock was right, and postponing the cutover didn't help. With the clock set back to before the
   start, a retired subnet's answer had no usable prefix. Is trusting the clock still acceptable?
3. **Deleting a campaign takes its prefixes out of answers at once.** A router that's also in
   another campaign gets a 200 without those subnets, so its script stops advertising them and alerts
   nobody. Is README.md's warning enough?
4. **A site can be ready while a replaced router still advertises the old prefix.** A router fetched
   a valid lifetime of 30 days, its subnet was retired, and it was replaced. Once the new router had
   fetched, the site was ready, and the list of routers had no trace of the old one. The ticket asks
   for that. Should anything show the old router until its answer's `use_until`?
5. **Any script can make any router current.** One token fetched under every router's name, and
   their subnets could then go live and be retired. Should a token be tied to its routers?
6. **A subnet with no routers can go live, and its site is then ready,** though nothing was ever
   told to advertise either prefix there. Should `"routers": []` hold a site back?
