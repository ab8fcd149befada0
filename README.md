# Renumbering Campaign Tracker

This is an HTTP service for a network team that's moving from one provider's IPv6 prefix to
another's. Engineers enter the plan, and each day every router's script asks the service what to
advertise. The answers bring in the new prefix and wind down the old one, so that hosts have stopped
using it by the day that it goes away. Engineers can see how far each site has got, and export the
plan as a sheet.

## The words that it uses

- A **campaign** is one move from an old prefix to a new one. The new prefix is advertised from the
  campaign's **start date**.
- A **site** is a group of subnets that move together. Its **cutover** is the date by which its
  hosts must have stopped using the old prefix.
- Every subnet is a /64. Its **subnet ID** is the bits between the provider's prefix and the 64th,
  and it doesn't change in the move. Subnet `2a` is 2001:db8:a:2a::/64 under 2001:db8:a::/48, and
  2001:db8:b:12a::/64 under 2001:db8:b:100::/56.
- A router advertises each prefix with two lifetimes. The **preferred lifetime** is how long a host
  may use it for new connections, and the **valid lifetime** is how long the host may use it at all.
  The old prefix's lifetimes shrink to 0 as the cutover nears.
- A **fetch** is a router's script asking what to advertise today.
- Engineers give each subnet one of three statuses. It begins as **staged**, which means planned. It
  is **live** when it's working on the new prefix. It is **retired** when it's done with the old
  one, which is then advertised with lifetimes of 0.

## Running it

Build the service, and start it with one token for an engineer and one for the routers' scripts:

    stet build
    ENGINEER_TOKENS=ann:[REDACTED] SCRIPT_TOKENS=cron:[REDACTED] tmp/main

Both settings are comma-separated `name:token` pairs. A name can be in both, but if a token is, the
service exits with an error before it opens its data. It listens on `HOST` and `PORT`
(127.0.0.1:8080), and keeps its data in `DATA` (data/).

## From a new campaign to a ready site

Run these commands in order, in a second terminal, while the service has no data yet. The replies
shown are from 2027-01-07. Their `date`, `use_until` and `promised_until` depend on the day that
you run them, as does the sheet's first column. The rest doesn't, because this campaign has already
started and its cutover is far off.

First enter a campaign, a site, and a subnet that has two routers:

    api() { curl -s -H 'Authorization: Bearer [REDACTED]' "127.0.0.1:8080$@"; echo; }
    api /campaigns --json '{"name": "move", "start_date": "2027-01-01",
      "old_prefix": "2001:db8:a::/48", "new_prefix": "2001:db8:b:100::/56"}'
    api /campaigns/move/sites --json '{"name": "oslo", "cutover_date": "2099-04-01"}'
    api /campaigns/move/subnets --json '{"id": "2a", "site": "oslo", "routers": ["r1", "r2"]}'

Each router's script fetches once a day, with the scripts' token. Fetch for r1:

    fetch() {
      curl -s -X POST -H 'Authorization: Bearer [REDACTED]' \
        "127.0.0.1:8080/routers/$1/fetch"; echo
    }
    fetch r1

```json
{"date": "2027-01-07", "use_until": "2027-01-09T00:00:00.000Z", "subnets": [
  {"campaign": "move", "id": "2a", "advertise": {
    "old_prefix": {"prefix": "2001:db8:a:2a::/64", "lifetimes": {"preferred": 604800, "valid": 2592000}},
    "new_prefix": {"prefix": "2001:db8:b:12a::/64", "lifetimes": {"preferred": 604800, "valid": 2592000}}}}]}
```

The router may advertise that until `use_until`. Lifetimes are in seconds, and `new_prefix` would be
null before the start date. The subnet can't go live until all of its routers have fetched, so ask
which haven't:

    api '/campaigns/move/routers?state=missing'

```json
{"routers": [{"name": "r2", "last_fetch": null,
  "subnets": {"current": 0, "behind": 0, "overdue": 0, "missing": 1, "dropped": 0}}], "next": null}
```

Fetch for r2, mark the subnet as live, and look at the site:

    fetch r2
    api /campaigns/move/subnets/2a/status -X PUT --json '{"status": "live"}'
    api /campaigns/move/sites/oslo

```json
{"name": "oslo", "cutover_date": "2099-04-01", "promised_until": "2027-02-08T00:00:00.000Z",
  "subnets": {"staged": 0, "live": 1, "retired": 0}, "ready": true}
```

The site is ready. `promised_until` is when the old prefix's lifetimes that were already fetched
will have run out. Last, export the site's plan as a CSV sheet:

    api '/campaigns/move/plan.csv?site=oslo'

## What a script should do

| Reply | It means | The script should |
|-|-|-|
| 200 with subnets | These are all of the router's subnets | Advertise them, in place of the last answer's |
| 200 with empty `subnets` | No subnet lists the router, but it has fetched from a campaign that still exists | Stop advertising all that earlier answers gave it |
| 404, any other error, or none | The name is mistyped, its campaign was deleted, or the service is in trouble | Alert someone and try again. Keep the last answer until its `use_until`, and then stop advertising it |

An answer that's repeated after `use_until` can outlast the cutover. A script should leave the
router's own configuration alone, whatever the reply.

**Before you delete a campaign,** put the prefix that you're keeping into the routers' own
configuration. That's the new one if the move is finished, and the old one if it's called off. After
the deletion, no answer has either of them.

## An engineer's morning check

Ask which sites aren't ready, which routers have stopped fetching, and what a site is waiting for.
Right after the example above, the first two lists are empty, and after two days with no fetch they
have oslo and both of its routers.

    api '/campaigns/move/sites?ready=false'
    api '/campaigns/move/routers?state=overdue'
    api '/campaigns/move/routers?site=oslo'
    api '/campaigns/move/plan.csv?site=oslo'

A router's *last answer* is the latest 200 that its fetch got with a script's token. It has a state
on each subnet that lists it or is in that answer, which is the first of these that applies:

| State | It means | What to do |
|-|-|-|
| `dropped` | The subnet no longer lists it | Have it fetch. If it's gone for good, `DELETE /routers/:name` |
| `missing` | It has no last answer, or that lacks the subnet | Have it fetch, and check the name that its script uses |
| `overdue` | The answer's `use_until` has been reached | Mend its script, replace it, or take it off the subnet |
| `behind` | The campaign has started but the answer lacks the new prefix, or the subnet is retired but the answer gave its old prefix a valid lifetime above 0 | Wait for its next fetch |
| `current` | None of those | |

A subnet's `waiting_for`, which is also the sheet's last column, has the routers that aren't current.
A site is `ready` unless one of its subnets is staged or is waiting for a router. A subnet can become
live or retired only while every router that it lists is current, and otherwise gets 409
`routers_not_current`.

**A fetch doesn't prove that the router applied its answer.** It doesn't even prove that the answer
arrived, and any script's token can fetch under any router's name. Check what the router advertises
before you rely on `current`.

## Replacing a router

When r2 dies or is swapped for r9, give r9 all of its subnets, in every campaign, at once:

    api /routers/r2/replace --json '{"with": "r9"}'

```json
{"name": "r9", "subnets": 1}
```

`subnets` is how many listed r2. Each now lists r9 in its place, or just loses r2 if it listed both.
r9 keeps any subnets that it had. Statuses stay, and lifetimes go on from where they were.

**Then have r9's script fetch.** r2's last answer doesn't count for r9, which is `missing` until it
has its own. r2 is forgotten, so no subnet waits for it, and nothing shows whether it's still
advertising. If it's still running, have it fetch too, or switch it off. It gets an empty answer, or
404 if it never fetched from a campaign that still exists.

A refusal changes nothing, and is the first of these that applies:

| Reply | If |
|-|-|
| 400 `bad_request` | `with` is missing, isn't a valid name, or is the old router's, whatever other fields there are |
| 400 `unknown_name` | The body has another field |
| 404 `not_found` | No subnet lists the old router |
| 409 `over_quota` | The new router would have more than 4,096 subnets |

## Routes

| Route | |
|-|-|
| `POST, GET /campaigns` | A new one may have a past `start_date`, for a move that's under way. It may have full `lifetimes` of its own. They default to 7 and 30 days, and can be at most 365 (31,536,000 seconds) |
| `GET, PATCH, DELETE /campaigns/:campaign` | `new_prefix` and `start_date` can change until it starts. After that a correction gets 409 `already_started`, and before it, one to a date before today gets 409 `start_in_past` |
| `POST, GET …/sites` | Each counts its staged, live and retired subnets, and says if it's `ready`. Filter by `?ready=true` or `false` |
| `GET, PATCH, DELETE …/sites/:site` | `cutover_date` can change |
| `POST, GET …/subnets` | Filter by `?site=` and `?status=`. Page by `?limit=`, and pass `next` as `?from=` |
| `GET, PATCH, DELETE …/subnets/:id` | `site` and `routers` can change |
| `PUT …/subnets/:id/status` | `staged`, `live` or `retired` |
| `GET …/plan.csv` | The sheet, with today's lifetimes. Filter by `?site=` and `?status=` |
| `GET …/routers` | Each has its `last_fetch`, and counts its subnets by state. `?site=` looks only at that site's subnets, and `?state=` then keeps routers with one in that state. Paged as subnets are |
| `POST /routers/:name/fetch` | The only route that takes a script's token |
| `POST /routers/:name/replace` | Gives all of its subnets to the router named in `with`, and forgets it |
| `DELETE /routers/:name` | Forgets the last answer of a router that no subnet lists |
| `GET /healthz` | Needs no token |

Dates are in UTC, and subnet IDs are in hex. The sheet shows an ID as `0x2a`, and one leading `0x`
or `0X` is accepted wherever an ID is given. A provider's prefix has to lie wholly within 2000::/3
or fc00::/7. A refusal has an `error` code and a `message`.

The four lists and the sheet answer 400 `bad_request` to the first query name that they don't take,
even if its value is empty, and the message names it. After that they refuse a bad value with 400,
then a missing campaign with 404, and then a missing site. Other routes ignore their queries.

On every route that takes a body, a field that it doesn't know gets 400 `unknown_name`. A field with
a bad value gets 400 `bad_request` instead if it comes earlier, and so does a bad `with` anywhere.
The field `stet_version` is reserved, and doesn't get `unknown_name`. It's skipped if its value is
1, and otherwise gets 400 `bad_request`.

## How lifetimes shrink

A router may repeat an answer until `use_until`, which is the end of the next day. So the old
prefix's valid lifetime is at most the time from then until the cutover date begins, and its
preferred lifetime reaches 0 a day sooner.

| Days to cutover | 32 or more | 10 | 9 | 4 | 3 | 2 or fewer |
|-|-|-|-|-|-|-|
| Preferred, in days | 7 | 7 | 6 | 1 | 0 | 0 |
| Valid, in days | 30 | 8 | 7 | 2 | 1 | 0 |

Each answer is saved before it's sent. If a cutover is postponed, lifetimes stay where they were
until it's near again. So once they've reached 0, postponing doesn't bring the old prefix back. A
cutover can't be brought forward to before the site's `promised_until`.

To renumber again, delete the finished campaign and enter its new prefix as the next one's old
prefix. Hosts still hold it, so no cutover is accepted until its valid lifetime has run out, which
by default is 32 days after the deletion.

Before its start date, a campaign can be deleted whatever has been fetched, which is how to mend a
mistyped old prefix. Its new prefix was never advertised, and holds nothing back. Its old prefix
was, so no cutover for any part of it is accepted before the latest `promised_until` of the deleted
campaign's sites.

## Limits

- **The clock is trusted.** If it's set back to before a start date, the campaign counts as not
  started. The new prefix is then left out, so a retired subnet has no prefix, and the campaign can
  be edited or deleted as if hosts had never heard of that prefix. One fetch with the clock past a
  cutover withdraws the old prefix for good. A router that fetched while the clock was ahead doesn't
  become overdue until that answer's `use_until`, unless it fetches again.
- **A move that has started can't be called off.** Its cutovers can be postponed, but deleting it
  takes retiring its fetched subnets, which withdraws the old prefix.
- **A subnet in a later campaign is a new subnet,** whose lifetimes start afresh. So a /64's
  lifetimes can go up, even from 0, when a campaign is deleted and another is entered. That's also
  so if the first one never started.
- **A cutover is at 00:00 UTC** on its date. Start dates and days are in UTC too.
- **An answer is used until the end of the next day.** So the old prefix's valid lifetime reaches 0
  two days before the cutover date, and a router that repeats an answer for longer can overrun it.
- **Nothing is known from before a router's first fetch,** or of its own configuration. Enter a
  cutover that's far enough off for those lifetimes to run out.
- **Only engineers set the statuses.** A status stays as it was set, whatever routers do later.
- **A subnet with no routers can go live and be retired,** as one with static addresses must. Its
  site can then be ready, though nothing was told to advertise either prefix there.
- **`/healthz` can say `ok` while a full disk or full memory stops fetches,** so watch those too.
  Give the largest campaign 2 GB of memory, as with `STET_MEMORY=2G`, which is enough to delete it
  too. It takes up to about 600 MB once all of its routers have fetched, and 900 MB while it's being
  deleted, but the service starts refusing work well below its limit, so 1 GB is too little. Dropped
  routers and other campaigns take more.
- **The largest campaign takes seconds for some requests.** With 65,536 subnets, the sheet, the list
  of sites and a page of routers each take up to 3 s. Deleting the campaign holds up other writes
  for 3 to 11 s, moving the cutover of a site that has all of its subnets for up to 2 s, and
  replacing a router that has 4,096 subnets for up to 0.4 s.
- **A spreadsheet may read a name such as `mar1` as a date.** If you have such names, import the
  sheet's `site` and `routers` columns as text.
- **A `from` that isn't a page's `next` can give the first page,** and no error.
- **Dropped routers have no quota.** If they make a sheet too large for a request's 1 GiB of memory,
  it gets 507. Ask for it by site, or forget the routers that are gone.

NOTES.md has the other rules.

## Running the checks

    stet prove --thorough
    stet test --thorough --scripts

The first proves the claims, and the second runs the tests. One more test takes a few minutes, and
is run by hand after `stet build`:

    PROGRAM=tmp/main PORT=8090 slow/most_routers.py

## What's proved

For each fetch, it's proved that:
- The answer has just the subnets that list the router, once each. It's empty only if the router is
  on record as having fetched from a campaign that still exists.
- Each /64 is the provider's prefix followed by the unchanged ID. The new one is given from the
  start date and not before, with the campaign's full lifetimes.
- The old prefix's lifetimes follow the schedule above, but never exceed the last ones fetched, and
  are 0 for a retired subnet. Preferred never exceeds valid, and valid ends by the cutover.
- Those lifetimes are saved, and `promised_until` covers them. A script's fetch replaces just its
  own router's last answer, and an engineer's replaces none.

For the functions behind the morning check and a replacement, it's proved that:
- A router's state is the one in the table above, and a subnet waits for just the routers that
  aren't current. A ready site has no subnet that's staged or waiting.
- A replacement swaps the routers on every subnet that listed the old one, and forgets its last
  answer. Nothing else changes in any subnet, site, campaign or last answer.

For every route, including any that's added later, it's proved that:
- It needs an engineer, unless it's the fetch, which needs a token, or the health check.
- Every subnet has a site, and an ID that fits both prefixes. No two prefixes overlap, and one
  that's entered lies within 2000::/3 or fc00::/7.
- While a campaign exists, neither its own lifetimes nor a subnet's last fetched ones go up. No
  cutover or subnet can move so that a fetched lifetime outlasts the cutover.
- The old prefix never changes, and a start date never moves into the past. From that date, the new
  prefix, the date and the campaign's lifetimes are final.
- Every cutover is at least 3 days after the start. Before the start, no subnet is retired or has
  its preferred lifetime taken to 0.
- A status changes to retired only from live, and then stays. A subnet becomes live or retired only
  if each router that it lists has an unexpired last answer with its new prefix.
- A started campaign isn't deleted while a fetched subnet isn't retired, or a `promised_until` is
  still to come. Deleting a fetched campaign holds back later cutovers, as described above.

The proofs trust the store and the clock, and don't rule out a failure by a panic, a limit or a bad
disk. Those for every route are about what's saved, so they'd also hold of a server that refused
every edit. They begin from an empty store, and say nothing of data that came from elsewhere.

## What's only tested

These are tested, but not proved:
- That a fair request is accepted and saved as it was asked for, that a refused one changes nothing,
  and which refusal comes first.
- All that an engineer is shown, with its filters, counts, order and pages, and that a site with
  nothing staged or waiting is ready.
- Reading and writing prefixes, IDs, queries and JSON, even a fetch's.
- Which token is an engineer's, and that no token is a script's too.
- That only a fetch puts a router on record, that a campaign doesn't inherit a deleted one's
  records, and when a router can be forgotten.
- That a new subnet begins as staged, the quotas, and the limit of 365 days.
- Surviving crashes and races, so that a replacement is never half done, and opening an earlier
  release's data.

The tests compare generated edits, fetches and restarts with plain models, and run the largest
campaign through the built server in 2 GB. While the server runs, it also checks the store's rules
at every change, and that a new campaign's preferred lifetime is above 0 and within its valid one.
