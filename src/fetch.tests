import server/scenarios { anonymous, day, kill, move_clock, power_loss, start }
import ./scenes {
  add_campaign, add_site, add_subnet, column, date, engineer, fetch_as, fetch_days, fetch_for,
  move_cutover, refusal, script, set_routers, unstarted_with_empty_site,
  unstarted_with_fetched_subnet, unstarted_with_two_subnets,
}

with scenarios

test "a router gets the old prefix, and the new one from its start date" {
  unstarted_with_empty_site(() => {
    expect add_subnet("2a").status() == 201
    move_clock(day + 14h + 59m)
    eve = fetch_for("r1")
    expect eve.text_at("date") == "2027-03-02"
    expect eve.text_at("use_until") == "2027-03-04T00:00:00.000Z"
    expect eve.json_at("subnets.0.advertise.new_prefix") == "null"
    expect eve.json_at("subnets.0.advertise.old_prefix")
      == `{"prefix":"2001:db8:a:2a::/64","lifetimes":{"preferred":604800,"valid":2419200}}`

    move_clock(1m)
    expect fetch_for("r1").json_at("subnets.0.advertise.new_prefix")
      == `{"prefix":"2001:db8:b:12a::/64","lifetimes":{"preferred":604800,"valid":2592000}}`
  })
}

test "a router gets only its own subnets, each by its own site's cutover" {
  unstarted_with_empty_site(() => {
    expect add_site("bergen", "2027-03-10").status() == 201
    expect add_subnet("1", "oslo", ["r1", "r2"]).status() == 201
    expect add_subnet("2", "bergen", ["r2"]).status() == 201
    expect fetch_days("r1") == [(7, 29)]
    expect fetch_days("r2") == [(7, 29), (6, 7)]
    expect refusal(fetch_for("r3")) == "404 not_found"
  })
}

test "lifetimes don't go up when the power fails and the clock is set back" {
  unstarted_with_empty_site(() => {
    expect add_subnet("1", "oslo", ["r1", "r2"]).status() == 201
    move_clock(day * 24)
    expect fetch_days("r1") == [(4, 5)]
    power_loss()
    move_clock(day * -10)
    start([])
    expect fetch_days("r1") == [(4, 5)] and fetch_days("r2") == [(4, 5)]
  })
}

test "whatever fails, an answer that was sent is remembered" {
  unstarted_with_empty_site(() => {
    expect add_subnet("1").status() == 201
    move_clock(day * 24)
    reply = simulate(() => fetch_for("r1"))
    kill()
    move_clock(day * -10)
    start([])
    if reply.end is :status(200) { expect fetch_days("r1") == [(4, 5)] }
  })
}

test "a script that repeats an idempotency key still gets today's answer" {
  unstarted_with_empty_site(() => {
    expect add_subnet("1").status() == 201
    client = script().with_header("idempotency-key", "daily")
    expect fetch_as(client, "r1").text_at("date") == "2027-03-01"
    move_clock(16h)
    expect fetch_as(client, "r1").text_at("date") == "2027-03-02"
  })
}

test "a script can fetch but can't see the plan, and a stranger can do neither" {
  unstarted_with_empty_site(() => {
    expect add_subnet("1").status() == 201
    expect script().get("/campaigns").status() == 403
    expect fetch_as(anonymous(), "r1").status() == 401
    expect fetch_as(engineer(), "r1").status() == 200
  })
}

test "a router that has fetched gets an empty list once it has no subnet, until the campaign goes" {
  unstarted_with_fetched_subnet(() => {
    set_routers("2a", ["r3"])
    power_loss()
    start([])
    reply = fetch_for("r1")
    expect reply.status() == 200
    expect reply.body == `{"date":"2027-03-01","use_until":"2027-03-03T00:00:00.000Z","subnets":[]}`
    expect refusal(fetch_for("r2")) == "404 not_found"

    expect engineer().delete("/campaigns/move").status() == 204
    expect refusal(fetch_for("r1")) == "404 not_found"

    // Another campaign of the same name isn't the one that it fetched.
    expect add_campaign().status() == 201
    expect refusal(fetch_for("r1")) == "404 not_found"
  })
}

test "an answer is in order of campaign and ID, and a postponement doesn't revive a lifetime" {
  unstarted_with_two_subnets(() => {
    expect add_campaign("lab", "fd00:1:1::/48", "fd00:1:2::/48", date(-5)).status() == 201
    expect add_site("bergen", date(2), "lab").status() == 201
    for id in ["10", "2"] {
      expect add_subnet(id, "bergen", ["r1"], "lab").status() == 201
    }

    first = fetch_for("r1")
    expect column(first, "subnets", "campaign") == ["lab", "lab", "move"]
    expect column(first, "subnets", "id") == ["2", "10", "2a"]
    (withdrawn, full) = (`{"preferred":0,"valid":0}`, `{"preferred":604800,"valid":2592000}`)
    expect column(first, "subnets", "advertise.old_prefix.lifetimes")
      == [withdrawn, withdrawn, full]

    expect move_cutover("bergen", date(90), "lab").status() == 200
    expect fetch_for("r1").body == first.body
  })
}
