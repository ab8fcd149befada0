// Renumbers one network again and again, deleting each campaign to make way for the next. Its hosts
// know nothing of campaigns, and hold each /64 for as long as any answer told them to.
import json
import server/scenarios { day, move_clock, power_loss, start }
import ./scenes {
  add_site, add_subnet, date, engineer, fetch_for, move_cutover, set_status, with_server,
}

with scenarios

// `net` is subnet 1's /64, which is the same under a provider's prefix and under its first part.
table Provider | prefix: Str       | net: Str {
  a            | "2001:db8:a::/48" | "2001:db8:a:1::/64"
  b            | "2001:db8:b::/48" | "2001:db8:b:1::/64"
  part_of_b    | "2001:db8:b::/56" | "2001:db8:b:1::/64"
  c            | "2001:db8:c::/48" | "2001:db8:c:1::/64"
}

type Hours = Int where 1 <= it <= 1_000
type Days = Int where 3 <= it <= 45

// A move that's called off is deleted on the eve of its start, that many days after it's entered.
type Course = finished | called_off(Days)

data Move {
  from: Provider,
  to: Provider,
  lifetime: Hours,
  days_to_cutover: Days,
  is_fetched: Bool,
  course: Course,
}

type Moves = List<Move> where it.size <= 4

// Times are hours since 1 March began, and dates are days since then.
type Network { today: Int = 0, held_until: Map<Text, Int> = Map() }

fn Network.fetch(edit self) {
  reply = fetch_for("r1")
  for which in ["old_prefix", "new_prefix"] {
    advert = "subnets.0.advertise.{which}"
    if reply.json_at(advert) == "null" { continue }
    hours = reply.int_at("{advert}.lifetimes.valid").ceil_div(3_600)
    if hours == 0 { continue }

    // At worst, the router repeats this answer until the last moment of tomorrow.
    edit held = @held_until.get_or_insert(reply.text_at("{advert}.prefix"), 0)
    held = max(held, (@today + 2) * 24 + hours)
  }
}

fn Network.first_safe_cutover(self, provider: Provider) -> Int {
  (@held_until.get(provider.net) else 0).ceil_div(24)
}

fn Network.pass_until(edit self, today: Int) {
  move_clock(day * (today - @today))
  @today = today
}

fn Network.begin(self, move: Move, start_date: Int) {
  seconds = move.lifetime * 3_600
  body = json.object()
    .put("name", "move")
    .put("old_prefix", move.from.prefix)
    .put("new_prefix", move.to.prefix)
    .put("start_date", date(start_date))
    .object("lifetimes", json.object().put("preferred", seconds).put("valid", seconds))
  expect engineer().post("/campaigns", body.finish()).status() == 201
}

// Asks for the move's cutover, as a new site's and as a change. Returns the date that it settles
// on.
fn Network.schedule(self, move: Move, start_date: Int) -> Int {
  (wanted, safe) = (start_date + move.days_to_cutover, @first_safe_cutover(move.from))
  expect add_site("bergen", date(wanted)).status() == if wanted >= safe { 201 } else { 409 }

  cutover = max(wanted, safe)
  expect add_site("oslo", date(cutover)).status() == 201
  expect move_cutover("oslo", date(wanted)).status() == if wanted >= safe { 200 } else { 409 }
  cutover
}

fn Network.renumber(edit self, move: Move) {
  start_date = if move.course is :called_off(days) { @today + days + 1 } else { @today }
  @begin(move, start_date)
  cutover = @schedule(move, start_date)
  expect add_subnet("1").status() == 201
  if move.is_fetched {
    @fetch()
    @pass_until(if move.course is :finished { cutover } else { start_date - 1 })
    @fetch()
    expect @first_safe_cutover(move.from) <= cutover
    if move.course is :finished {
      for status in ["live", "retired"] { expect set_status("1", status).status() == 200 }
    }
  }

  expect engineer().delete("/campaigns/move").status() == 204
  power_loss()
  start([])
}

test "a cutover is accepted just if hosts will have dropped the prefix, whoever advertised it" (
  moves: Moves,
) {
  set_time_limit(5m)
  with_server(() => {
    var network = Network {}
    for move in moves {
      if move.from.net == move.to.net { continue }
      network.renumber(move)

      // Drawn moves seldom follow on from each other, so also try again, and go straight back.
      if move.course is :called_off(_) { network.renumber(Move { ..move, course: :finished }) }
      network.renumber(Move { ..move, from: move.to, to: move.from })
    }
  })
}
