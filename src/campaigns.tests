import tasks
import server/scenarios { anonymous, day, kill, move_clock, start }
import ./scenes {
  add_campaign, add_site, add_subnet, engineer, fetch_days, fetch_for, move_cutover, refusal,
  set_routers, set_status, unstarted_with_empty_site, unstarted_with_fetched_subnet,
  unstarted_with_two_subnets, with_server,
}

with scenarios

test "a campaign survives a crash, and its name can't be used again" {
  with_server(() => {
    expect add_campaign().status() == 201
    kill()
    start([])
    expect refusal(add_campaign()) == "409 name_taken"
    expect engineer().get("/campaigns/move").text_at("new_prefix") == "2001:db8:b:100::/56"
    expect engineer().get("/campaigns").int_at("campaigns.0.lifetimes.valid") == 2_592_000
  })
}

test "a stranger can't add a campaign" {
  with_server(() => { expect anonymous().post("/campaigns", `{}`).status() == 401 })
}

test "a campaign with a bad field is refused" {
  with_server(() => {
    for name in ["", "..", "Move", "a/b", "a;b"] {
      expect add_campaign(name).text_at("field") == "name"
    }

    expect add_campaign(from: "10.0.0.0/8").text_at("field") == "old_prefix"
    expect add_campaign(to: "2001:db8:b::/80").text_at("field") == "new_prefix"
    expect add_campaign(start_date: "2027-02-30").text_at("field") == "start_date"
  })
}

test "no two prefixes overlap, in one campaign or across them" {
  with_server(() => {
    expect refusal(add_campaign(to: "2001:db8:a:100::/56")) == "409 prefixes_overlap"
    expect add_campaign().status() == 201
    for taken in ["2001:db8:a:100::/56", "2001:db8:b::/48"] {
      expect refusal(add_campaign("next", taken, "2001:db8:d::/48")) == "409 prefixes_overlap"
      expect refusal(add_campaign("next", "2001:db8:c::/48", taken)) == "409 prefixes_overlap"
    }

    expect add_campaign("next", "2001:db8:c::/48", "2001:db8:d::/48").status() == 201
  })
}

test "when two engineers take one prefix at once, only one gets it" {
  unstarted_with_empty_site(() => {
    (added, corrected) = simulate(only: [], () => {
      tasks.all(
        () => add_campaign("next", "2001:db8:c::/48", "2001:db8:d::/48").status(),
        () => patch(`{"new_prefix":"2001:db8:d:100::/56"}`).status(),
      )
    })

    expect (added, corrected) is (201, 409) | (409, 200)
  })
}

fn add_with_lifetimes(preferred: Int, valid: Int) -> scenarios.Reply {
  body = json.object()
    .put("name", "move")
    .put("old_prefix", "2001:db8:a::/48")
    .put("new_prefix", "2001:db8:b::/48")
    .put("start_date", "2027-03-03")
    .object("lifetimes", json.object().put("preferred", preferred).put("valid", valid))
  engineer().post("/campaigns", body.finish())
}

test "a campaign can have lifetimes of its own, if a router could advertise them" {
  with_server(() => {
    for (preferred, valid) in [(3601, 3600), (0, 3600), (-1, 3600), (3600, 0xffff_ffff)] {
      expect add_with_lifetimes(preferred, valid).status() == 400
    }

    expect add_with_lifetimes(3600, 3600).int_at("lifetimes.valid") == 3600
  })
}

test "a new campaign's valid lifetime is at most a year" {
  with_server(() => {
    for valid in [31_536_001, 2_592_000_000] {
      reply = add_with_lifetimes(604_800, valid)
      expect reply.status() == 400
      expect reply.text_at("error") == "bad_request" and reply.text_at("field") == "lifetimes"
    }

    expect add_with_lifetimes(604_800, 31_536_000).status() == 201
  })
}

fn patch(body: Str) -> scenarios.Reply { engineer().patch("/campaigns/move", body) }

test "the new prefix and its start can change until it starts, if the plan still fits" {
  unstarted_with_empty_site(() => {
    expect add_subnet("2a").status() == 201
    expect refusal(patch(`{"new_prefix":"2001:db8:c::/59"}`)) == "422 id_too_wide"
    expect refusal(patch(`{"new_prefix":"2001:db8:a::/56"}`)) == "409 prefixes_overlap"
    expect refusal(patch(`{"start_date":"2027-03-30"}`)) == "409 cutover_too_near_start"
    expect patch(`{"old_prefix":"2001:db8:c::/48"}`).status() == 400

    expect patch(`{"new_prefix":"2001:db8:c:40::/58","start_date":"2027-03-05"}`).status() == 200
    expect engineer().get("/campaigns/move/subnets/2a").text_at("new_prefix")
      == "2001:db8:c:6a::/64"
    move_clock(day * 4)
    expect refusal(patch(`{"start_date":"2027-03-10"}`)) == "409 already_started"
  })
}

test "a start date can't be corrected to before today, and trying changes nothing" {
  correction = each(
    `{"start_date":"2026-04-14"}`,
    `{"start_date":"2027-02-28","new_prefix":"2001:db8:c::/48"}`,
    `{"start_date":"2027-02-28","new_prefix":"2001:db8:a::/48"}`,
  )
  unstarted_with_two_subnets(() => {
    expect fetch_for("r1").status() == 200
    expect refusal(patch(correction)) == "409 start_in_past"
    campaign = engineer().get("/campaigns/move")
    expect campaign.text_at("start_date") == "2027-03-31"
    expect campaign.text_at("new_prefix") == "2001:db8:b::/48"
    expect fetch_for("r1").json_at("subnets.0.advertise.new_prefix") == "null"
  })
}

test "a start date can be corrected to today, and a new campaign's can be in the past" {
  unstarted_with_two_subnets(() => {
    expect patch(`{"start_date":"2027-03-01"}`).status() == 200
    expect fetch_for("r1").text_at("subnets.0.advertise.new_prefix.prefix") == "2001:db8:b:2a::/64"
    expect refusal(patch(`{"start_date":"2027-02-28"}`)) == "409 already_started"
    expect add_campaign("lab", "fd00:1::/48", "fd00:2::/48", "2027-02-19").status() == 201
  })
}

test "a campaign that was never fetched can be deleted, with its sites and subnets" {
  unstarted_with_empty_site(() => {
    expect add_subnet("1").status() == 201
    expect engineer().delete("/campaigns/move").status() == 204
    expect add_campaign().status() == 201
    expect engineer().get("/campaigns/move/sites").int_at("sites.size") == 0
    expect engineer().get("/campaigns/move/subnets").int_at("subnets.size") == 0
  })
}

test "a fetched campaign can be deleted once it's both retired and expired" {
  is_retired_first = each(true, false)
  unstarted_with_empty_site(() => {
    expect add_subnet("1").status() == 201 and fetch_days() == [(7, 29)]
    move_clock(day * 2)
    expect fetch_days() == [(7, 27)] and set_status("1", "live").status() == 200
    if is_retired_first { _ = set_status("1", "retired") } else { move_clock(day * 29) }
    expect refusal(engineer().delete("/campaigns/move")) == "409 in_use"

    if is_retired_first {
      move_clock(day * 29)
    } else {
      expect fetch_days() == [(0, 0)] and set_status("1", "retired").status() == 200
    }

    expect engineer().delete("/campaigns/move").status() == 204
    expect add_campaign("next", "2001:db8:b:100::/56", "2001:db8:c::/48").status() == 201
  })
}

test "the next campaign's cutover waits for what a deleted one advertised of its new prefix" {
  unstarted_with_empty_site(() => {
    expect add_subnet("1").status() == 201
    move_clock(day * 31)

    // This has the new prefix for 30 days, and may be repeated until 3 April begins.
    expect fetch_days() == [(0, 0)]
    for status in ["live", "retired"] { expect set_status("1", status).status() == 200 }
    expect engineer().delete("/campaigns/move").status() == 204

    expect add_campaign("move", "2001:db8:b:100::/56", "2001:db8:c::/48", "2027-04-01").status()
      == 201
    early = add_site("oslo", "2027-05-02")
    expect early.status() == 409 and early.text_at("error") == "already_advertised"
    expect early.text_at("message").contains("2027-05-03")
    expect add_site("oslo", "2027-05-03").status() == 201
    expect refusal(move_cutover("oslo", "2027-05-02")) == "409 already_advertised"
  })
}

// Deletes the campaign, and enters another that starts on 1 March.
fn replace_campaign(from: Str, to: Str) {
  expect engineer().delete("/campaigns/move").status() == 204
  kill()
  start([])
  expect add_campaign("move", from, to, "2027-03-01").status() == 201
}

test "a fetched campaign can be deleted before it starts, and its new prefix holds nothing back" {
  (from, to) = each(("2001:db8:a::/48", "2001:db8:b::/48"), ("2001:db8:b::/48", "2001:db8:c::/48"))
  unstarted_with_fetched_subnet(() => {
    replace_campaign(from, to)
    expect add_site("oslo", "2027-03-04").status() == 201
  })
}

test "a campaign that's deleted before it starts holds back cutovers of its old prefix" {
  unstarted_with_fetched_subnet(() => {
    replace_campaign("2001:db8:aa:100::/56", "2001:db8:b::/48")
    expect refusal(add_site("oslo", "2027-04-01")) == "409 already_advertised"
    expect add_site("oslo", "2027-04-02").status() == 201
    expect refusal(move_cutover("oslo", "2027-04-01")) == "409 already_advertised"
  })
}

test "it holds them back for the latest of its sites' promises" {
  latest = each("bergen", "rome")  // These come before and after "oslo".
  unstarted_with_fetched_subnet(() => {
    for site in ["bergen", "rome"] { expect add_site(site, "2027-07-24").status() == 201 }
    expect add_subnet("1", latest, ["r3"]).status() == 201
    move_clock(day * 2)
    expect fetch_days("r3") == [(7, 30)]

    move_clock(day * 5)
    replace_campaign("2001:db8:aa::/48", "2001:db8:b::/48")
    expect refusal(add_site("oslo", "2027-04-03")) == "409 already_advertised"
    expect add_site("oslo", "2027-04-04").status() == 201
  })
}

test "a fetched campaign can be called off until its start date begins" {
  is_late = each(false, true)
  unstarted_with_fetched_subnet(() => {
    move_clock(day * 24 + 14h + 59m)
    if is_late { move_clock(1m) }
    reply = engineer().delete("/campaigns/move")
    expect if is_late { refusal(reply) == "409 in_use" } else { reply.status() == 204 }
  })
}

test "when a fetch races a deletion, either it's refused or the next cutover waits for it" {
  unstarted_with_empty_site(() => {
    expect add_subnet("1").status() == 201
    (fetched, deleted) = simulate(only: [], () => {
      tasks.all(() => fetch_for("r1").status(), () => engineer().delete("/campaigns/move").status())
    })

    expect deleted == 204 and add_campaign().status() == 201
    expect (fetched, add_site("oslo", "2027-03-31").status()) is (200, 409) | (404, 201)
  })
}

fn refused_field(reply: scenarios.Reply) -> Text {
  expect reply.status() == 400 and reply.text_at("error") == "bad_request"
  reply.text_at("field")
}

test "a provider's prefix lies wholly within 2000::/3 or fc00::/7" {
  bad = each("ff02::/16", "fe80::/10", "::/64", "4000::/16", "fc00::/6")
  with_server(() => {
    expect refused_field(add_campaign(to: bad)) == "new_prefix"
    expect refused_field(add_campaign(from: bad)) == "old_prefix"

    expect add_campaign(to: "fd00:1::/48", start_date: "2027-03-26").status() == 201
    before = engineer().get("/campaigns/move").body
    correction = json.object().put("new_prefix", bad).put("start_date", "2027-03-27")
    expect refused_field(patch(correction.finish())) == "new_prefix"
    expect engineer().get("/campaigns/move").body == before
  })
}

test "a started campaign's lifetimes can't be shortened to let the next one cut over early" {
  with_server(() => {
    expect add_campaign("move", "2001:db8:a::/48", "2001:db8:b::/48", "2027-03-01").status() == 201
    expect add_site("oslo", "2027-04-10").status() == 201
      and add_subnet("2a", routers: []).status() == 201
    for status in ["live", "retired"] { expect set_status("2a", status).status() == 200 }
    set_routers("2a", ["r1"])
    answer = fetch_for("r1")
    expect answer.int_at("subnets.0.advertise.new_prefix.lifetimes.valid") == 2_592_000
    expect patch(`{"lifetimes":{"preferred":86400,"valid":86400}}`).status() == 400

    replace_campaign("2001:db8:b::/48", "2001:db8:c::/48")
    expect refusal(add_site("oslo", "2027-03-04")) == "409 already_advertised"
    expect add_site("oslo", "2027-04-02").status() == 201
  })
}

fn add_numbered(n: Int) -> scenarios.Reply {
  add_campaign("c{n}", "fd00:{n}:a::/48", "fd00:{n}:b::/48")
}

test "there can be 100 campaigns, and a name that's taken is refused ahead of that quota" {
  unstarted_with_two_subnets(() => {
    for n in 1..=99 { expect add_numbered(n).status() == 201 }
    expect refusal(add_numbered(100)) == "409 over_quota"
    expect refusal(add_numbered(1)) == "409 name_taken"
    expect engineer().delete("/campaigns/c1").status() == 204
    expect add_numbered(100).status() == 201
  })
}

test "an empty correction changes nothing, and a null one is refused" {
  unstarted_with_two_subnets(() => {
    before = engineer().get("/campaigns/move").body
    expect patch("\{}").status() == 200
    expect refusal(patch(`{"start_date":null}`)) == "400 bad_request"
    expect engineer().get("/campaigns/move").body == before
  })
}
