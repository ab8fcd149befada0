# Renumbering Campaign Tracker

An HTTP service that stages a network's move from one IPv6 provider prefix to another. Every subnet
is a /64 that keeps its ID. Routers' scripts fetch what to advertise each day: the new prefix from
its start date, and the old one with lifetimes that shrink as its site's cutover nears.

## Running it

    stet build
    ENGINEER_TOKENS=ann:[REDACTED] SCRIPT_TOKENS=cron:[REDACTED] tmp/main

Both settings are comma-separated `name:token` pairs. A name can be in both, but if a token is, the
service exits with an error before it opens its data. It listens on `HOST` and `PORT`
(127.0.0.1:8080), and keeps its data in `DATA` (data/).

    api() { curl -s -H 'Authorization: Bearer [REDACTED]' "127.0.0.1:8080$@"; echo; }
    api /campaigns --json '{"name": "move", "start_date": "2027-01-01",
      "old_prefix": "2001:db8:a::/48", "new_prefix": "2001:db8:b:100::/56"}'
    api /campaigns/move/sites --json '{"name": "oslo", "cutover_date": "2030-04-01"}'
    api /campaigns/move/subnets --json '{"id": "2a", "site": "oslo", "routers": ["r1", "r2"]}'
    api '/campaigns/move/plan.csv?site=oslo'

A router's script then runs this once a day:

    curl -s -X POST -H 'Authorization: Bearer [REDACTED]' 127.0.0.1:8080/routers/r1/fetch

```json
{"date": "2027-01-07", "use_until": "2027-01-09T00:00:00.000Z", "subnets": [
  {"campaign": "move", "id": "2a", "advertise": {
    "old_prefix": {"prefix": "2001:db8:a:2a::/64", "lifetimes": {"preferred": 604800, "valid": 2592000}},
    "new_prefix": {"prefix": "2001:db8:b:12a::/64", "lifetimes": {"preferred": 604800, "valid": 2592000}}}}]}
```

`new_prefix` is null before its start date. Subnet IDs are in hex, lifetimes in seconds and dates in
UTC. The sheet shows an ID as `0x2a`, and one leading `0x` or `0X` is accepted wherever an ID is
given. A provider's prefix has to lie wholly within 2000::/3 or fc00::/7. A refusal has an `error`
code and a `message`.

## What a script should do

| Reply | It means | The script should |
|-|-|-|
| 200 with subnets | These are all of the router's subnets | Advertise them, in place of the last answer's |
| 200 with empty `subnets` | No subnet lists the router, but it has fetched from a campaign that still exists | Stop advertising all that earlier answers gave it |
| 404, any other error, or none | The name is mistyped, its campaign was deleted, or the service is in trouble | Alert someone and try again. Keep the last answer until its `use_until`, and then stop advertising it |

An answer that's repeated after `use_until` can outlast the cutover. A script should leave the
router's own configuration alone, whatever the reply.

**Before you delete a campaign,** put the prefix that you're keeping into the routers' own
configuration. That's the new one if the move is finished, and the old one if it's called off. After
the deletion, no answer has either of them.

## An engineer's morning check

Ask which sites aren't ready, which routers have stopped fetching, and what a site is waiting for:

    api '/campaigns/move/sites?ready=false'
    api '/campaigns/move/routers?state=overdue'
    api '/campaigns/move/routers?site=oslo'
    api '/campaigns/move/plan.csv?site=oslo'

```json
{"routers": [{"name": "r2", "last_fetch": "2027-01-05",
  "subnets": {"current": 0, "behind": 0, "overdue": 1, "missing": 0, "dropped": 0}}], "next": null}
```

A router's *last answer* is the latest 200 that its fetch got with a script's token. It has a state
on each subnet that lists it or is in that answer, which is the first of these that applies:

| State | It means | What to do |
|-|-|-|
| `dropped` | The subnet no longer lists it | Have it fetch. If it's gone for good, `DELETE /routers/:name` |
| `missing` | It has no last answer, or that lacks the subnet | Have it fetch, and check the name that its script uses |
| `overdue` | The answer's `use_until` has been reached | Mend its script, replace it, or take it off the subnet |
| `behind` | The campaign has started but the answer lacks the new prefix, or the subnet is retired but the answer gave its old prefix a valid lifetime above 0 | Wait for its next fetch |
| `current` | None of those | |

A subnet's `waiting_for`, which is also the sheet's last column, has the routers that aren't current.
A site is `ready` unless one of its subnets is staged or is waiting for a router. A subnet can become
live or retired only while every router that it lists is current, and otherwise gets 409
`routers_not_current`:

    api /campaigns/move/subnets/2a/status -X PUT --json '{"status": "live"}'

**A fetch doesn't prove that the router applied its answer.** It doesn't even prove that the answer
arrived, and any script's token can fetch under any router's name. Check what the router advertises
before you rely on `current`.

## Replacing a router

When r2 dies or is swapped for r9, hand over all of its subnets, in every campaign, at once:

    api /routers/r2/replace --json '{"with": "r9"}'

```json
{"name": "r9", "subnets": 1}
```

`subnets` is how many listed r2. Each now lists r9 in its place, or just loses r2 if it listed both.
r9 keeps any subnets that it had. Statuses stay, and lifetimes go on from where they were.

**Then have r9's script fetch.** r2's last answer doesn't count for r9, which is `missing` until it
has its own. r2 is forgotten, so no subnet waits for it, and nothing shows whether it's still
advertising. If it's still running, have it fetch too, or switch it off. It gets an empty answer, or
404 if it never fetched from a campaign that still exists.

A refusal changes nothing, and is the first of these that applies:

| Reply | If |
|-|-|
| 400 `bad_request` | `with` is missing, isn't a valid name, or is the old router's, whatever other fields there are |
| 400 `unknown_name` | The body has another field |
| 404 `not_found` | No subnet lists the old router |
| 409 `over_quota` | The new router would have more than 4,096 subnets |

## Routes

| Route | |
|-|-|
| `POST, GET /campaigns` | A new one may have a past `start_date`, for a move that's under way. It may have full `lifetimes` of its own. They default to 7 and 30 days, and can be at most 365 (31,536,000 seconds) |
| `GET, PATCH, DELETE /campaigns/:campaign` | `new_prefix` and `start_date` can change until it starts. After that a correction gets 409 `already_started`, and before it, one to a date before today gets 409 `start_in_past` |
| `POST, GET …/sites` | Each counts its staged, live and retired subnets, and says if it's `ready`. Filter by `?ready=true` or `false` |
| `GET, PATCH, DELETE …/sites/:site` | `cutover_date` can change |
| `POST, GET …/subnets` | Filter by `?site=` and `?status=`. Page by `?limit=`, and pass `next` as `?from=` |
| `GET, PATCH, DELETE …/subnets/:id` | `site` and `routers` can change |
| `PUT …/subnets/:id/status` | `staged`, `live` or `retired` |
| `GET …/plan.csv` | The sheet, with today's lifetimes. Filter by `?site=` and `?status=` |
| `GET …/routers` | Each has its `last_fetch`, and counts its subnets by state. `?site=` looks only at that site's subnets, and `?state=` then keeps routers with one in that state. Paged as subnets are |
| `POST /routers/:name/fetch` | The only route that takes a script's token |
| `POST /routers/:name/replace` | Gives all of its subnets to the router named in `with`, and forgets it |
| `DELETE /routers/:name` | Forgets the last answer of a router that no subnet lists |
| `GET /healthz` | Needs no token |

The four lists and the sheet answer 400 `bad_request` to a query name that they don't take, even if
its value is empty, and the message names it. Other routes ignore their queries.

On every route that takes a body, a field that it doesn't know gets 400 `unknown_name`. A field with
a bad value gets 400 `bad_request` instead if it comes earlier, and so does a bad `with` anywhere.

## How lifetimes shrink

A router may repeat an answer until `use_until`, which is the end of the next day. So the old
prefix's valid lifetime is at most the time from then until the cutover date begins, and its
preferred lifetime reaches 0 a day sooner.

| Days to cutover | 32 or more | 10 | 9 | 4 | 3 | 2 or fewer |
|-|-|-|-|-|-|-|
| Preferred, in days | 7 | 7 | 6 | 1 | 0 | 0 |
| Valid, in days | 30 | 8 | 7 | 2 | 1 | 0 |

Each answer is saved before it's sent. If a cutover is postponed, lifetimes stay where they were
until it's near again. A cutover can't be brought forward to before the site's `promised_until`,
which is when the lifetimes that were already fetched run out.

To renumber again, delete the finished campaign and enter its new prefix as the next one's old
prefix. Hosts still hold it, so no cutover is accepted until its valid lifetime has run out, which
by default is 32 days after the deletion.

Before its start date, a campaign can be deleted whatever has been fetched, which is how to mend a
mistyped old prefix. Its new prefix was never advertised, and holds nothing back. Its old prefix
was, so no cutover for any part of it is accepted before the latest `promised_until` of the deleted
campaign's sites.

## Limits

- **The clock is trusted.** If it's set back to before a start date, the campaign counts as not
  started. The new prefix is then left out, so a retired subnet has no prefix, and the campaign can
  be edited or deleted as if hosts had never heard of that prefix. One fetch with the clock past a
  cutover withdraws the old prefix for good. A router that fetched while the clock was ahead doesn't
  become overdue until that answer's `use_until`, unless it fetches again.
- **A move that has started can't be called off.** Its cutovers can be postponed, but deleting it
  takes retiring its fetched subnets, which withdraws the old prefix.
- **A subnet in a later campaign is a new subnet,** whose lifetimes start afresh. So a /64's
  lifetimes can go up, even from 0, when a campaign is deleted and another is entered. That's also
  so if the first one never started.
- **A cutover is at 00:00 UTC** on its date. Start dates and days are in UTC too.
- **An answer is used until the end of the next day.** So the old prefix's valid lifetime reaches 0
  two days before the cutover date, and a router that repeats an answer for longer can overrun it.
- **Nothing is known from before a router's first fetch,** or of its own configuration. Enter a
  cutover that's far enough off for those lifetimes to run out.
- **Engineers set the statuses.** Staged is planned, live is working on the new prefix, and retired
  is done with the old one, which is then advertised with lifetimes of 0. A status stays as it was
  set, whatever routers do later.
- **A subnet with no routers can go live and be retired,** as one with static addresses must. Its
  site can then be ready, though nothing was told to advertise either prefix there.
- **`/healthz` can say `ok` while a full disk or full memory stops fetches,** so watch those too.
  Give the largest campaign 2 GB of memory, as with `STET_MEMORY=2G`, which is enough to delete it
  too. It takes up to about 600 MB once all of its routers have fetched, and 900 MB while it's being
  deleted, but the service starts refusing work well below its limit, so 1 GB is too little. Dropped
  routers and other campaigns take more.
- **A spreadsheet may read a name such as `mar1` as a date.** If you have such names, import the
  sheet's `site` and `routers` columns as text.
- **A `from` that isn't a page's `next` can give the first page,** and no error.
- **Dropped routers have no quota.** If they make a sheet too large for a request's 1 GiB of memory,
  it gets 507. Ask for it by site, or forget the routers that are gone.

NOTES.md has the other rules.

## What's proved, and what isn't

The proofs take the store's word for what it saves and finds, and take the clock as right.

Proved of each fetch:
- The answer has every subnet that lists the router, each once, and no other. Working it out never
  fails for a router that has a subnet, or is on record as having fetched from a campaign that
  exists. That the route refuses for no other reason is only tested.
- The answer is empty only for a router with such a record. A fetch makes that record for its own
  router and each campaign in its answer, and for no other. It's only tested that no other route
  makes or removes one, and that a campaign doesn't inherit those of a deleted one with its name.
- A subnet's /64 is the provider's prefix followed by its unchanged ID, and different IDs never
  share addresses. The answer has the old /64, and the new one from the start date and not before.
- The old prefix's lifetimes are exactly those of the schedule above, except that they're never
  longer than the last ones fetched for the subnet, and are 0 if it's retired. The new prefix has
  the campaign's full ones. Preferred is never longer than valid.
- The old prefix's valid lifetime ends by the cutover, even for a host that hears it at the end of
  the next day.
- The old lifetimes in the answer are the ones that are saved, and the site's `promised_until`
  covers them.
- A script's fetch replaces its own router's last answer with the date, the subnets, the new
  prefixes and the old valid lifetimes that it's sent. It changes no other router's, and an
  engineer's fetch changes none. Telling a script's fetch from an engineer's is only tested.

Proved of the functions that work out routers' states:
- A router's state on a subnet is the one in the table above, by its own last answer. So it's never
  current by an expired one.
- A subnet is waiting for just the routers that have a state on it and aren't current.
- A site that's ready has no subnet that's staged or waiting. That every other site is ready is only
  tested.

Proved of the function that makes a replacement:
- Each subnet that listed the old router gets the new one in its place, or just loses the old one if
  it listed both. Nothing else of any subnet changes, and nor does any site or campaign.
- No subnet then lists the old router, and it has no last answer. No other router's last answer
  changes, and nor does any record of a fetch.
- It's never given the same name twice. It refuses if no subnet lists the old router, and for no
  other reason.
- The route around it is only tested. That's reading the names, the quota, the reply, the order of
  refusals, and that a refusal or a crash never leaves a replacement half done.

Proved of every route, including any that's added later:
- Every subnet has a site, and an ID that fits both prefixes. The check that today's routes make
  refuses an ID as too wide exactly when it doesn't fit.
- A subnet's saved lifetimes can't change without its site's `promised_until` covering them. No
  cutover or subnet can move so that a fetched lifetime outlasts the cutover.
- While a campaign exists, neither its own lifetimes nor a subnet's last fetched ones go up.
- No campaign is added with a valid lifetime over the limit. That the limit is 365 days is only
  tested.
- A prefix that's entered or corrected lies wholly within 2000::/3 or fc00::/7.
- A campaign's old prefix never changes. Once it has started, nor do its new prefix, its start date
  or its own lifetimes. An edit never makes it count as a new campaign that no router has fetched.
- A start date is never changed to one before today. That today is accepted, and that a refused
  correction changes nothing, are only tested.
- Every cutover is at least 3 days after its start date. Before that start, no subnet is retired or
  has its old prefix's preferred lifetime taken to 0.
- No campaign is saved with prefixes that overlap each other or another campaign's, and prefixes
  that don't overlap never give the same /64.
- A subnet's status changes to retired only from live, and then never changes again. That a new
  subnet begins as staged is only tested.
- No subnet becomes live or retired unless each router that it lists has an unexpired last answer
  with its new prefix.
- A last answer has the date on which it's saved.
- A campaign that has started isn't deleted while a fetched subnet isn't retired, or a site's
  `promised_until` is still to come.
- Deleting a fetched campaign holds back later cutovers, for any part of a prefix. If it had
  started, its new prefix can't be cut over before an answer from the day of the deletion would run
  out. If it hadn't, its old prefix can't be cut over before its sites' latest `promised_until`.
- A route needs an engineer, unless it's the fetch, which needs a token, or the health check.

Where the proofs stop:
- None of them rules out that a request fails by a panic, a limit or a failing disk.
- A fetch's proof ends at the answer that its handler returns, before that's written as JSON.
- What an engineer is shown is only tested. That's every list, view and sheet, with its filters,
  counts, order and pages, and includes whether it reports `ready` and `waiting_for` as worked out.
- The rules on routes are about what's saved, and not what's sent. They'd also hold of a server that
  refused every edit.
- What's said of every subnet and cutover is proved of an empty store, and kept by each change.
  Nothing checks it of data that came from elsewhere.

Checked at run time: a new campaign's lifetimes have preferred above 0 and no longer than valid.
The rules on what's saved are also checked at every change.

Also only tested: reading and printing prefixes and IDs, JSON, queries, which token is an
engineer's, that no engineer's token is a script's too, when a router can be forgotten, the quotas,
surviving crashes and races, and opening an earlier release's data.

src/model.tests compares generated edits, fetches and restarts with a plain model, to test that a
fair edit is accepted and is saved as it was asked for. src/successive.tests does the same for
cutovers in a series of campaigns, src/empty_answers.tests for which routers get an empty list, and
src/mornings.tests for the morning check.

test/largest.py runs a campaign of 65,536 subnets through the built server, and
slow/most_routers.py one whose subnets have 8 routers of their own, both in 2 GB. At that size, the
sheet, the list of sites and a page of routers each take up to 3 s. Deleting the campaign holds up
other writes for 3 to 11 s, moving the cutover of a site that has all of its subnets for up to 2 s,
and replacing a router that has 4,096 subnets for up to 0.4 s.
