import tasks
import server/scenarios { day, kill, move_clock, start }
import ./scenes {
  add_campaign, add_site, add_subnet, date, engineer, fetch_all, fetch_days, listed, move_cutover,
  refusal, set_status, started_with_one_subnet, unstarted_with_empty_site,
  unstarted_with_two_subnets, with_server,
}

with scenarios

test "each site of a campaign has its own cutover date" {
  with_server(() => {
    expect refusal(add_site("oslo")) == "404 not_found"
    expect add_campaign().status() == 201
    expect add_site("oslo", "2027-04-01").status() == 201
    expect add_site("bergen", "2027-05-01").status() == 201
    expect refusal(add_site("oslo", "2027-06-01")) == "409 name_taken"

    kill()
    start([])
    expect engineer().get("/campaigns/move/sites/oslo").text_at("cutover_date") == "2027-04-01"
    expect engineer().get("/campaigns/move/sites").text_at("sites.0.cutover_date") == "2027-05-01"
    expect engineer().get("/campaigns/move/sites/rome").status() == 404
    expect engineer().get("/campaigns/other/sites").status() == 404
  })
}

test "a cutover can't be in the past, or leave a day with no preferred prefix" {
  with_server(() => {
    expect add_campaign(start_date: "2027-03-03").status() == 201
    expect refusal(add_site("oslo", "2027-02-28")) == "409 cutover_in_past"
    expect refusal(add_site("oslo", "2027-03-02")) == "409 cutover_too_near_start"
    expect refusal(add_site("oslo", "2027-03-05")) == "409 cutover_too_near_start"
    expect add_site("oslo", "2027-03-06").status() == 201
  })
}

test "with the earliest cutover, the old prefix is preferred until the day that the new one starts" {
  unstarted_with_empty_site(() => {
    expect move_cutover("oslo", "2027-03-06").status() == 200 and add_subnet("1").status() == 201
    move_clock(day)
    expect fetch_days() == [(1, 2)]
    move_clock(day)
    expect fetch_days() == [(0, 1)]
  })
}

test "a postponed cutover holds lifetimes where they were, until it's near again" {
  unstarted_with_empty_site(() => {
    expect add_subnet("1").status() == 201
    move_clock(day * 24)
    expect fetch_days() == [(4, 5)]
    expect move_cutover("oslo", "2027-05-01").status() == 200
    expect fetch_days() == [(4, 5)]
    move_clock(day * 30)
    expect fetch_days() == [(4, 5)]
    move_clock(day)
    expect fetch_days() == [(3, 4)]
  })
}

test "a cutover comes forward only as far as the fetched lifetimes allow" {
  unstarted_with_empty_site(() => {
    expect add_subnet("1").status() == 201
    expect refusal(move_cutover("oslo", "2027-03-05")) == "409 cutover_too_near_start"
    expect move_cutover("oslo", "2027-03-06").status() == 200  // Nothing has been fetched yet.
    expect move_cutover("oslo", "2027-12-01").status() == 200
    expect fetch_days() == [(7, 30)]

    expect refusal(move_cutover("oslo", "2027-04-01")) == "409 already_advertised"
    expect move_cutover("oslo", "2027-04-02").text_at("promised_until")
      == "2027-04-02T00:00:00.000Z"
    expect fetch_days() == [(7, 30)]
  })
}

test "when a fetch races an earlier cutover, either the move is refused or the answer obeys it" {
  unstarted_with_empty_site(() => {
    expect add_subnet("1").status() == 201
    (moved, days) = simulate(only: [], () => {
      tasks.all(() => move_cutover("oslo", "2027-03-10").status(), () => fetch_days())
    })

    expect (moved == 200 and days == [(6, 7)]) or (moved == 409 and days == [(7, 29)])
  })
}

test "a site is ready once none of its subnets is staged or waiting, and the list can filter by that" {
  started_with_one_subnet(() => {
    expect add_site("empty").json_at("ready") == "true"
    expect add_subnet("2b", "oslo", ["r3"]).status() == 201
    fetch_all(["r1", "r2", "r3"])
    for id in ["2a", "2b"] {
      expect listed("sites", "name", "ready=false") == ["oslo"]
        and listed("sites", "name", "ready=true") == ["empty"]
      expect set_status(id, "live").status() == 200
    }

    expect listed("sites", "name", "ready=false") == []
      and listed("sites", "name", "ready=true") == ["empty", "oslo"]
    expect move_cutover("oslo", "2027-04-11").json_at("ready") == "true"

    expect set_status("2b", "retired").status() == 200
    expect listed("sites", "name", "ready=false") == ["oslo"]
      and listed("sites", "name") == ["empty", "oslo"]

    // As with the other lists' filters.
    expect listed("sites", "name", "ready=") == ["empty", "oslo"]
    expect move_cutover("oslo", "2027-04-12").json_at("ready") == "false"
  })
}

test "ready is true or false" {
  bad = each("maybe", "1", "0", "yes", "on", "off", "TRUE", "null")
  started_with_one_subnet(() => {
    expect refusal(engineer().get("/campaigns/move/sites?ready={bad}")) == "400 bad_request"
  })
}

test "a name has at most 64 characters, and begins with a letter or a digit" {
  unstarted_with_two_subnets(() => {
    for name in ["a".repeat(64), "0.b_c-d"] { expect add_site(name, date(90)).status() == 201 }
    for name in ["a".repeat(65), "_a", "-a", ".a"] {
      reply = add_site(name, date(90))
      expect refusal(reply) == "400 bad_request" and reply.text_at("field") == "name"
    }
  })
}

test "a name that's taken is refused ahead of a cutover in the past" {
  unstarted_with_two_subnets(() => {
    expect refusal(add_site("oslo", date(-1))) == "409 name_taken"
    expect refusal(add_site("rome", date(-1))) == "409 cutover_in_past"
  })
}

test "of a bad value and an unknown field, the one that comes first is refused" {
  (body, expected) = each(
    (`{"name":"Rome","note":1,"cutover_date":"2027-05-30"}`, "400 bad_request"),
    (`{"note":1,"name":"Rome","cutover_date":"2027-05-30"}`, "400 unknown_name"),
  )
  unstarted_with_two_subnets(() => {
    expect refusal(engineer().post("/campaigns/move/sites", body)) == expected
  })
}
