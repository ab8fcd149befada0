import tasks
import server/scenarios { day, kill, move_clock, start }
import ./scenes {
  add_campaign, add_site, add_subnet, engineer, fetch_all, fetch_as, fetch_days, fetch_for, listed,
  move_clock_to, move_cutover, refusal, set_routers, set_status, started_with_one_subnet,
  unstarted_with_empty_site, unstarted_with_one_subnet, unstarted_with_two_subnets, with_server,
}

with scenarios

test "a subnet has the same ID under both prefixes" {
  unstarted_with_empty_site(() => {
    expect add_subnet("002A").status() == 201
    kill()
    start([])
    subnet = engineer().get("/campaigns/move/subnets/2a")
    expect subnet.text_at("old_prefix") == "2001:db8:a:2a::/64"
    expect subnet.text_at("new_prefix") == "2001:db8:b:12a::/64"
    expect subnet.text_at("routers.0") == "r1"
  })
}

test "an ID that's too wide for either prefix is refused" {
  (from, to) = each(("2001:db8:a::/48", "2001:db8:b::/56"), ("2001:db8:a::/56", "2001:db8:b::/48"))
  with_server(() => {
    expect add_campaign("move", from, to).status() == 201 and add_site("oslo").status() == 201
    expect add_subnet("ff").status() == 201
    expect refusal(add_subnet("100")) == "422 id_too_wide"
    expect refusal(add_subnet("ffffffffffffffff")) == "422 id_too_wide"
    expect engineer().get("/campaigns/move/subnets").int_at("subnets.size") == 1
  })
}

test "a subnet needs a site that exists, and routers that are listed once" {
  unstarted_with_empty_site(() => {
    expect refusal(add_subnet("1", "rome")) == "404 not_found"
    expect add_subnet("1", routers: ["r1", "r1"]).text_at("field") == "routers"
    expect add_subnet("1", routers: List.filled_by(9, i => "r{i}")).text_at("field") == "routers"
    expect add_subnet("1", routers: ["r1; reload"]).status() == 400
    expect add_subnet("0xg").text_at("field") == "id"
  })
}

test "an ID can be given with one 0x, as the sheet shows it" {
  unstarted_with_two_subnets(() => {
    for id in ["0x2a", "0X2A"] {
      expect engineer().get("/campaigns/move/subnets/{id}").text_at("id") == "2a"
    }

    expect refusal(add_subnet("0x2a")) == "409 id_taken"
    for id in ["0x10000", "0xffffffffffffffff"] {
      expect refusal(add_subnet(id)) == "422 id_too_wide"
    }

    for id in ["0x", "0x0x2c"] { expect refusal(add_subnet(id)) == "400 bad_request" }

    added = add_subnet("0x1e5")
    expect added.status() == 201 and added.text_at("id") == "1e5"
    expect added.text_at("old_prefix") == "2001:db8:a:1e5::/64"
    expect engineer().get("/campaigns/move/plan.csv").body.contains(",oslo,0x1e5,")
    expect engineer().delete("/campaigns/move/subnets/0x1e5").status() == 204
  })
}

// The ID of the campaign's only subnet, from each kind of reply that shows one.
fn shown_ids(added: scenarios.Reply) -> List<Text> {
  row = engineer().get("/campaigns/move/plan.csv").body.lines()[1].split(',').map(cell => copy cell)
  [
    added.text_at("id"),
    engineer().get("/campaigns/move/subnets").text_at("subnets.0.id"),
    fetch_for("r1").text_at("subnets.0.id"),
    row[2],
  ]
}

// No two routable prefixes both leave room for more than 60 bits.
type IdWidth = Int where 0 <= it <= 60

test "every ID that's shown is accepted back as the same subnet" (bits: u64, width: IdWidth) {
  id = (bits & ((u64(1) << width) - 1)).hex(1)
  with_server(() => {
    expect add_campaign("move", "2000::/4", "3000::/4").status() == 201
    expect add_site("oslo").status() == 201
    for shown in shown_ids(add_subnet(id)) {
      expect engineer().get("/campaigns/move/subnets/{shown}").text_at("id") == id
      expect patch(shown, `{"site":"oslo"}`).text_at("id") == id
      expect set_status(shown, "staged").text_at("id") == id
      expect refusal(add_subnet(shown)) == "409 id_taken"
      expect refusal(engineer().delete("/campaigns/move/subnets/{shown}"))
        == "409 already_advertised"
    }
  })
}

test "when two engineers enter one ID, however it's spelled, only one succeeds" {
  unstarted_with_empty_site(() => {
    ids: List<Text> = ["2a", "02A"]
    statuses = simulate(only: [], () => tasks.map_index(2, i => add_subnet(ids[i]).status()))
    expect statuses.has(201) and statuses.has(409)
  })
}

test "subnets are listed in pages, in the order of their IDs" {
  unstarted_with_empty_site(() => {
    for id in ["10", "2", "a"] { expect add_subnet(id).status() == 201 }
    first = engineer().get("/campaigns/move/subnets?limit=2")
    expect first.text_at("subnets.0.id") == "2" and first.text_at("subnets.1.id") == "a"
    second = engineer().get("/campaigns/move/subnets?from={first.text_at("next")}")
    expect second.text_at("subnets.0.id") == "10" and second.json_at("next") == "null"
  })
}

test "a subnet goes live once the new prefix has started, and retiring it is final" {
  unstarted_with_empty_site(() => {
    expect add_subnet("1").text_at("status") == "staged"
    expect refusal(set_status("1", "live")) == "409 not_started"
    move_clock(day * 2)
    expect refusal(set_status("1", "retired")) == "409 bad_status_change"
    fetch_all(["r1"])
    for status in ["live", "staged", "live"] { expect set_status("1", status).status() == 200 }
    expect fetch_days() == [(7, 27)]

    for _ in 0..2 {
      expect set_status("1", "retired").text_at("status") == "retired"
    }

    for status in ["live", "staged"] {
      expect refusal(set_status("1", status)) == "409 bad_status_change"
    }

    expect fetch_days() == [(0, 0)]
  })
}

// The routers that keep 2a from taking this status, as the refusal names them.
fn holding_up(status: Str) -> Text {
  before = engineer().get("/campaigns/move/subnets/2a").body
  reply = set_status("2a", status)
  expect refusal(reply) == "409 routers_not_current"
  expect engineer().get("/campaigns/move/subnets/2a").body == before
  reply.text_at("message").trim_prefix("These routers aren't current: ").trim_suffix(".")
}

test "a subnet goes live only once each of its routers' scripts has fetched" {
  started_with_one_subnet(() => {
    expect fetch_as(engineer(), "r2").status() == 200
    expect holding_up("live") == "r1, r2"
    expect refusal(set_status("2a", "retired")) == "409 bad_status_change"
    fetch_all(["r1"])
    expect holding_up("live") == "r2"
    fetch_all(["r2"])
    expect set_status("2a", "live").status() == 200
  })
}

test "an answer from before the start doesn't let a subnet go live" {
  unstarted_with_one_subnet(start_date: "2027-03-02", () => {
    expect refusal(set_status("2a", "live")) == "409 not_started"
    fetch_all(["r1", "r2"])
    move_clock_to("2027-03-02T00:00:00Z")
    expect holding_up("live") == "r1, r2"
    fetch_all(["r1", "r2"])
    expect set_status("2a", "live").status() == 200
  })
}

test "an overdue router stops a retirement, but not a repeat or a step back" {
  started_with_one_subnet(() => {
    fetch_all(["r1", "r2"])
    expect set_status("2a", "live").status() == 200
    move_clock(day)
    fetch_all(["r1"])
    move_clock_to("2027-03-03T00:00:00Z")
    expect holding_up("retired") == "r2"
    for status in ["live", "staged"] { expect set_status("2a", status).status() == 200 }
    expect holding_up("live") == "r2"

    set_routers("2a", ["r1"])
    for status in ["live", "retired"] { expect set_status("2a", status).status() == 200 }
  })
}

test "a subnet with no routers passes, and keeps its status when it's given some" {
  started_with_one_subnet(() => {
    set_routers("2a", [])
    expect set_status("2a", "live").status() == 200

    longest = List.filled_by(8, i => "{i}".repeat(64))
    set_routers("2a", longest.reversed())
    expect engineer().get("/campaigns/move/subnets/2a").text_at("status") == "live"
    expect holding_up("retired") == longest.join(", ")
  })
}

test "a request that was refused for its routers can be repeated with the same idempotency key" {
  started_with_one_subnet(() => {
    client = engineer().with_header("idempotency-key", "go-live")
    (path, body) = ("/campaigns/move/subnets/2a/status", `{"status":"live"}`)
    expect refusal(client.put(path, body)) == "409 routers_not_current"
    fetch_all(["r1", "r2"])
    expect client.put(path, body).status() == 200
  })
}

test "when going live races a fetch and a new router, it succeeds only before that's listed" {
  started_with_one_subnet(() => {
    fetch_all(["r1"])
    (live, _, edited) = simulate(only: [], () => {
      tasks.all(
        () => set_status("2a", "live"),
        () => fetch_days("r2"),
        () => patch("2a", `{"routers":["r1","r2","r3"]}`),
      )
    })

    if live.status() == 200 {
      expect live.json_at("routers") == `["r1","r2"]` and live.json_at("waiting_for") == "[]"
      expect edited.text_at("status") == "live"
    } else {
      expect refusal(live) == "409 routers_not_current" and edited.text_at("status") == "staged"
    }
  })
}

test "engineers can list and count subnets by site and status" {
  unstarted_with_empty_site(() => {
    expect add_site("bergen").status() == 201 and add_subnet("9", "bergen").status() == 201
    for id in ["1", "2", "3"] { expect add_subnet(id).status() == 201 }
    move_clock(day * 2)
    fetch_all(["r1"])
    expect set_status("2", "live").status() == 200

    expect listed("subnets", "id", "status=staged") == ["1", "3", "9"]
    expect listed("subnets", "id", "status=staged&site=oslo") == ["1", "3"]
    expect listed("subnets", "id", "status=retired") == []
    expect engineer().get("/campaigns/move/subnets?site=rome").status() == 404
    expect engineer().get("/campaigns/move/sites/oslo").json_at("subnets")
      == `{"staged":2,"live":1,"retired":0}`
  })
}

test "looking at a subnet's lifetimes doesn't count as advertising them" {
  unstarted_with_empty_site(() => {
    expect add_subnet("1").status() == 201
    subnet = engineer().get("/campaigns/move/subnets/1")
    expect subnet.int_at("advertise.old_prefix.lifetimes.valid") == 29 * 86_400
    expect engineer().get("/campaigns/move/sites/oslo").json_at("promised_until") == "null"
  })
}

fn patch(id: Str, body: Str) -> scenarios.Reply {
  engineer().patch("/campaigns/move/subnets/{id}", body)
}

test "a subnet's new router carries on from the old one's lifetimes" {
  unstarted_with_empty_site(() => {
    expect add_subnet("1").status() == 201
    expect fetch_days("r1") == [(7, 29)]
    expect move_cutover("oslo", "2027-12-01").status() == 200
    expect patch("1", `{"routers":["r2"]}`).text_at("site") == "oslo"
    expect fetch_days("r2") == [(7, 29)]
    expect fetch_days("r1") == []
  })
}

test "a fetched subnet moves only to a site whose cutover its lifetimes don't outlast" {
  unstarted_with_empty_site(() => {
    expect add_site("early", "2027-03-31").status() == 201
    expect add_site("late", "2027-12-01").status() == 201
    expect add_subnet("1").status() == 201 and add_subnet("2", routers: ["r2"]).status() == 201
    expect fetch_days() == [(7, 29)]

    expect patch("2", `{"site":"early"}`).status() == 200  // It hasn't been fetched.
    expect refusal(patch("1", `{"site":"rome"}`)) == "404 not_found"
    expect refusal(patch("1", `{"site":"early"}`)) == "409 already_advertised"
    expect patch("1", `{"site":"late"}`).status() == 200
    expect refusal(move_cutover("late", "2027-03-31")) == "409 already_advertised"
    expect fetch_days() == [(7, 29)]
  })
}

test "a subnet can be deleted until it's fetched, and a site once it's empty" {
  unstarted_with_empty_site(() => {
    expect add_site("bergen").status() == 201
    expect add_subnet("1").status() == 201 and add_subnet("2", "bergen", ["r2"]).status() == 201
    expect fetch_days("r1").size == 1

    expect refusal(engineer().delete("/campaigns/move/subnets/1")) == "409 already_advertised"
    expect refusal(engineer().delete("/campaigns/move/sites/bergen")) == "409 has_subnets"
    expect engineer().delete("/campaigns/move/subnets/2").status() == 204
    expect engineer().delete("/campaigns/move/sites/bergen").status() == 204
    expect listed("subnets", "id") == ["1"]
    expect engineer().get("/campaigns/move/sites").int_at("sites.size") == 1
  })
}

test "an ID that's too wide is refused ahead of a missing site, and that ahead of a taken ID" {
  unstarted_with_two_subnets(() => {
    expect refusal(add_subnet("10000", "rome")) == "422 id_too_wide"
    expect refusal(add_subnet("2a", "rome")) == "404 not_found"
  })
}

test "an empty correction of a subnet changes nothing, and a null one is refused" {
  unstarted_with_two_subnets(() => {
    before = engineer().get("/campaigns/move/subnets/2a").body
    expect patch("2a", "\{}").status() == 200
    expect refusal(patch("2a", `{"routers":null}`)) == "400 bad_request"
    after = engineer().get("/campaigns/move/subnets/2a")
    expect after.body == before and after.json_at("routers") == `["r1","r2"]`
  })
}
