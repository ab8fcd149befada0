# Renumbering Campaign Tracker

An HTTP service that stages a network's move from one IPv6 provider prefix to another. Every subnet
is a /64 that keeps its ID. Routers' scripts fetch what to advertise each day: the new prefix from
its start date, and the old one with lifetimes that shrink as its site's cutover nears.

## Running it

    stet build
    ENGINEER_TOKENS=ann:[REDACTED] SCRIPT_TOKENS=cron:[REDACTED] tmp/main

Both settings are comma-separated `name:token` pairs. It listens on `HOST` and `PORT`
(127.0.0.1:8080), and keeps its data in `DATA` (data/).

    api() { curl -s -H 'Authorization: Bearer [REDACTED]' "127.0.0.1:8080$@"; echo; }
    api /campaigns --json '{"name": "move", "start_date": "2027-01-01",
      "old_prefix": "2001:db8:a::/48", "new_prefix": "2001:db8:b:100::/56"}'
    api /campaigns/move/sites --json '{"name": "oslo", "cutover_date": "2030-04-01"}'
    api /campaigns/move/subnets --json '{"id": "2a", "site": "oslo", "routers": ["r1", "r2"]}'
    api /campaigns/move/subnets/2a/status -X PUT --json '{"status": "live"}'
    api '/campaigns/move/plan.csv?site=oslo'

A router's script then runs this once a day:

    curl -s -X POST -H 'Authorization: Bearer [REDACTED]' 127.0.0.1:8080/routers/r1/fetch

```json
{"date": "2027-01-07", "use_until": "2027-01-09T00:00:00.000Z", "subnets": [
  {"campaign": "move", "id": "2a", "advertise": {
    "old_prefix": {"prefix": "2001:db8:a:2a::/64", "lifetimes": {"preferred": 604800, "valid": 2592000}},
    "new_prefix": {"prefix": "2001:db8:b:12a::/64", "lifetimes": {"preferred": 604800, "valid": 2592000}}}}]}
```

`new_prefix` is null before its start date. Subnet IDs are in hex, lifetimes in seconds and dates in
UTC. A refusal has an `error` code and a `message`.

## Routes

| Route | |
|-|-|
| `POST, GET /campaigns` | A new one may have full `lifetimes` of its own. They default to 7 and 30 days |
| `GET, PATCH, DELETE /campaigns/:campaign` | `new_prefix` and `start_date` can change until it starts |
| `POST, GET …/sites` | Each counts its staged, live and retired subnets |
| `GET, PATCH, DELETE …/sites/:site` | `cutover_date` can change |
| `POST, GET …/subnets` | Filter by `?site=` and `?status=`. Page by `?limit=`, and pass `next` as `?from=` |
| `GET, PATCH, DELETE …/subnets/:id` | `site` and `routers` can change |
| `PUT …/subnets/:id/status` | `staged`, `live` or `retired` |
| `GET …/plan.csv` | The sheet, with today's lifetimes. Filter by `?site=` and `?status=` |
| `POST /routers/:name/fetch` | The only route that takes a script's token |
| `GET /healthz` | Needs no token |

## How lifetimes shrink

A router may repeat an answer until `use_until`, which is the end of the next day. So the old
prefix's valid lifetime is at most the time from then until the cutover date begins, and its
preferred lifetime reaches 0 a day sooner.

| Days to cutover | 32 or more | 10 | 9 | 4 | 3 | 2 or fewer |
|-|-|-|-|-|-|-|
| Preferred, in days | 7 | 7 | 6 | 1 | 0 | 0 |
| Valid, in days | 30 | 8 | 7 | 2 | 1 | 0 |

Each answer is saved before it's sent. If a cutover is postponed, lifetimes stay where they were
until it's near again. A cutover can't be brought forward to before the site's `promised_until`,
which is when the lifetimes that were already fetched run out. NOTES.md has the other rules.

## What's proved, and what isn't

Proved, taking the store's word for what it saves:
- A subnet's /64 is the provider's prefix followed by its unchanged ID, and different IDs never
  share addresses. An ID is refused as too wide exactly when it doesn't fit both prefixes.
- The answer for a subnet has its old /64, and has its new one from the start date and not before.
- The old prefix's valid lifetime ends by the cutover, even for a host that hears it at the end of
  the next day. No route can move a cutover or a subnet so that a fetched lifetime outlasts it.
- The lifetimes worked out for a day never have preferred longer than valid.
- While its campaign exists, no route can raise a subnet's old lifetimes above those last fetched.

Checked at run time: a campaign's own lifetimes have preferred no longer than valid, a changed
campaign still fits its sites and subnets, statuses change in order, and no site or campaign that's
in use is deleted.

Only tested: reading and printing prefixes, JSON and the sheet, taking the day from the clock,
finding a router's subnets, that the old prefix stays preferred until the new one starts, who may
call what, and surviving crashes and races. test/largest.py runs a campaign of 65,536 subnets
through the built server. Its sheet takes about 0.3 s, and deleting it holds up other writes for 2 s.
