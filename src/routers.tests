import server/scenarios { day, move_clock, power_loss, start }
import ./scenes {
  add_one_subnet_plan, add_site, add_subnet, engineer, fetch_all, fetch_as, fetch_days, fetch_for,
  listed, move_clock_to, refusal, script, set_routers, set_status, started_with_one_subnet,
  unstarted_with_fetched_subnet, unstarted_with_one_subnet,
}

with scenarios

fn get_routers(query: Str = "") -> scenarios.Reply {
  engineer().get("/campaigns/move/routers?{query}")
}

// Each router's date and the counts that aren't 0, as in "r2 null 1 missing".
fn summary(query: Str = "") -> List<Text> {
  page = get_routers(query)
  List.filled_by(page.int_at("routers.size"), i => {
    date = page.json_at("routers.{i}.last_fetch")
    var line = "{page.text_at("routers.{i}.name")} {date.trim_chars("\"")}"
    for state in RouterState.all {
      count = page.int_at("routers.{i}.subnets.{state}")
      if count != 0 { line.add(" {count} {state}") }
    }

    line
  })
}

test "the morning check finds the router that stopped fetching" {
  started_with_one_subnet(() => {
    fetch_all(["r1", "r2"])
    expect set_status("2a", "live").status() == 200
    power_loss()
    start([])
    move_clock(day)
    fetch_all(["r1"])
    move_clock_to("2027-03-03T00:00:00Z")
    expect get_routers("state=overdue").body
      == `{"routers":[{"name":"r2","last_fetch":"2027-03-01","subnets":`
        + `{"current":0,"behind":0,"overdue":1,"missing":0,"dropped":0}}],"next":null}`
  })
}

test "routers are counted by site, and then kept by state" {
  started_with_one_subnet(() => {
    fetch_all(["r1"])
    expect add_site("bergen", "2027-04-20").status() == 201
    expect add_subnet("2b", "bergen", ["r1"]).status() == 201

    expect summary() == ["r1 2027-03-01 1 current 1 missing", "r2 null 1 missing"]
    expect summary("state=current") == ["r1 2027-03-01 1 current 1 missing"]
    expect summary("site=bergen") == ["r1 2027-03-01 1 missing"]
    expect summary("site=oslo&state=missing") == ["r2 null 1 missing"]

    expect listed("routers", "name", "limit=1") == ["r1"]
    expect listed("routers", "name", "from={get_routers("limit=1").text_at("next")}") == ["r2"]
    expect refusal(get_routers("state=late")) == "400 bad_request"
    expect refusal(get_routers("site=nowhere")) == "404 not_found"
    expect refusal(engineer().get("/campaigns/other/routers")) == "404 not_found"
    expect script().get("/campaigns/move/routers").status() == 403
  })
}

test "a dropped router is listed until it fetches again" {
  started_with_one_subnet(() => {
    fetch_all(["r1", "r2"])
    set_routers("2a", ["r3", "r1"])
    expect summary() == ["r1 2027-03-01 1 current", "r2 2027-03-01 1 dropped", "r3 null 1 missing"]
    fetch_all(["r3", "r2"])
    expect listed("routers", "name") == ["r1", "r3"]
  })
}

test "a router keeps its last fetch when its campaign is deleted and entered again" {
  unstarted_with_one_subnet(start_date: "2027-03-26", () => {
    fetch_all(["r1", "r2"])
    expect engineer().delete("/campaigns/move").status() == 204
    add_one_subnet_plan("2027-03-26")
    expect summary() == ["r1 2027-03-01 1 missing", "r2 2027-03-01 1 missing"]
  })
}

test "the pages have each router once, in name order, whatever order the subnets have them in" {
  limit = each(1, 2, 3, 6, 7)
  started_with_one_subnet(() => {
    expect add_subnet("1", routers: ["z", "r2", "r10"]).status() == 201
    expect add_subnet("ff", routers: ["z", "9", "a"]).status() == 201
    var seen = List<Text>(), query = "limit={limit}"
    loop {
      names = listed("routers", "name", query)
      expect not names.is_empty() and names.size == min(limit, 6 - seen.size)
      seen += names
      if get_routers(query).json_at("next") == "null" { break }
      query = "limit={limit}&from={get_routers(query).text_at("next")}"
    }

    expect seen == ["9", "a", "r1", "r10", "r2", "z"]
  })
}

test "limits and strange cursors are treated as they are for subnets" {
  started_with_one_subnet(() => {
    for limit in [0, 1_001] {
      expect refusal(get_routers("limit={limit}")) == "400 bad_request"
    }

    for cursor in ["", "zzz", "other~r1"] {
      expect listed("routers", "name", "from={cursor}") == ["r1", "r2"]
    }
  })
}

fn delete_router(router: Str) -> scenarios.Reply { engineer().delete("/routers/{router}") }

test "a router's last answer can be forgotten once no subnet lists it" {
  unstarted_with_fetched_subnet(() => {
    expect refusal(delete_router("r1")) == "409 has_subnets"
      and refusal(delete_router("r2")) == "409 has_subnets"
    set_routers("2a", ["r3"])
    power_loss()
    start([])
    expect script().delete("/routers/r1").status() == 403
    expect delete_router("r1").status() == 204
    expect refusal(delete_router("r1")) == "404 not_found"

    // It still gets an empty answer, and that's a last answer too.
    expect fetch_days("r1") == [] and delete_router("r1").status() == 204
  })
}

test "neither an engineer's fetch nor a refused one is a last answer" {
  unstarted_with_fetched_subnet(() => {
    expect fetch_as(engineer(), "r2").status() == 200
    expect fetch_for("r4").status() == 404
    set_routers("2a", ["r3"])
    for router in ["r2", "r4"] { expect refusal(delete_router(router)) == "404 not_found" }
  })
}
