import tasks
import server/scenarios { Reply, power_loss, start }
import ./scenes {
  add_campaign, add_site, add_subnet, column, engineer, fetch_all, fetch_days, fetch_for, listed,
  move_cutover, refusal, replace_with, script, set_routers, set_status, started_with_one_subnet,
  started_with_three_subnets, unstarted_with_two_subnets,
}

with scenarios

fn fetched_ids(router: Str) -> List<Text> { column(fetch_for(router), "subnets", "id") }

fn oslo() -> Reply { engineer().get("/campaigns/move/sites/oslo") }

test "the new router takes the old one's place on each of its subnets" {
  started_with_three_subnets(() => {
    reply = replace_with("r2", "r9")
    expect reply.status() == 200 and reply.body == `{"name":"r9","subnets":2}`
    expect listed("subnets", "routers") == [`["r1","r9"]`, `["r9"]`, `["r1"]`]
    expect fetched_ids("r9") == ["2a", "2b"]
    expect refusal(replace_with("r2", "r9")) == "404 not_found"

    // It never fetched, so it isn't given an empty answer.
    expect refusal(fetch_for("r2")) == "404 not_found"
  })
}

test "a site is ready again once the new router has fetched, whatever the old one does" {
  started_with_three_subnets(() => {
    fetch_all(["r1", "r2"])
    for id in ["2a", "2b", "2c"] { expect set_status(id, "live").status() == 200 }
    expect replace_with("r2", "r9").status() == 200
    fetch_all(["r9"])
    power_loss()
    start([])
    expect listed("subnets", "status") == ["live", "live", "live"]
    expect oslo().json_at("ready") == "true"
    expect oslo().text_at("promised_until") == "2027-04-02T00:00:00.000Z"
    expect listed("routers", "name") == ["r1", "r9"]

    expect fetched_ids("r2") == [] and oslo().json_at("ready") == "true"
  })
}

test "the new router isn't current, or given an empty answer, by the old one's fetch" {
  started_with_one_subnet(() => {
    fetch_all(["r1", "r2"])
    expect replace_with("r2", "r9").status() == 200
    expect listed("subnets", "waiting_for") == [`[{"router":"r9","state":"missing"}]`]
    expect refusal(set_status("2a", "live")) == "409 routers_not_current"

    set_routers("2a", ["r1"])
    expect refusal(fetch_for("r9")) == "404 not_found"
  })
}

test "a subnet that lists both routers just loses the old one" {
  started_with_three_subnets(() => {
    expect replace_with("r1", "r2").body == `{"name":"r2","subnets":2}`
    expect listed("subnets", "routers") == [`["r2"]`, `["r2"]`, `["r2"]`]
    expect fetched_ids("r2") == ["2a", "2b", "2c"]

    set_routers("2a", ["r1", "r3", "r2"])
    expect replace_with("r1", "r2").body == `{"name":"r2","subnets":1}`
    expect listed("subnets", "routers") == [`["r3","r2"]`, `["r2"]`, `["r2"]`]
  })
}

test "a router is replaced in every campaign" {
  started_with_three_subnets(() => {
    expect add_campaign("lab", "fd00:1::/48", "fd00:2::/48", "2027-03-06").status() == 201
    expect add_site("bergen", "2027-04-20", "lab").status() == 201
    expect add_subnet("1", "bergen", ["r2", "r3"], "lab").status() == 201
    expect replace_with("r2", "r9").body == `{"name":"r9","subnets":3}`
    expect listed("subnets", "routers", campaign: "lab") == [`["r9","r3"]`]
  })
}

test "the new router's lifetimes go on from the old one's" {
  started_with_three_subnets(() => {
    expect move_cutover("oslo", "2027-03-11").status() == 200
    fetch_all(["r2"])
    expect move_cutover("oslo", "2027-04-10").status() == 200
    expect replace_with("r2", "r9").status() == 200
    expect fetch_days("r9") == [(7, 8), (7, 8)]
  })
}

test "a subnet that had dropped the old router stops waiting for it, and doesn't get the new one" {
  started_with_three_subnets(() => {
    fetch_all(["r1", "r2"])
    set_routers("2a", ["r1"])
    expect replace_with("r2", "r9").body == `{"name":"r9","subnets":1}`
    expect listed("subnets", "waiting_for") == ["[]", `[{"router":"r9","state":"missing"}]`, "[]"]
  })
}

test "a refused replacement changes nothing" {
  started_with_three_subnets(() => {
    fetch_all(["r1", "r2"])
    before = engineer().get("/campaigns/move/subnets").body
    expect script().post("/routers/r2/replace", `{"with":"r9"}`).status() == 403
    for body in ["\{}", `{"with":null}`, `{"with":"R9"}`, `{"with":"r2"}`] {
      expect refusal(engineer().post("/routers/r2/replace", body)) == "400 bad_request"
    }

    expect refusal(replace_with("r7", "r7")) == "400 bad_request"
    expect refusal(replace_with("R7", "R9")) == "400 bad_request"
    for name in ["r7", "R7"] { expect refusal(replace_with(name, "r9")) == "404 not_found" }
    expect engineer().get("/campaigns/move/subnets").body == before
  })
}

fn replace_r2(body: Str) -> Reply { engineer().post("/routers/r2/replace", body) }

test "a bad `with` is refused ahead of an unknown field" {
  unstarted_with_two_subnets(() => {
    for body in [
      `{"new_name":"r9"}`,
      `{"name":"r9"}`,
      `{"note":"x","with":"R9"}`,
      `{"with":"r2","note":"x"}`,
    ] {
      reply = replace_r2(body)
      expect refusal(reply) == "400 bad_request" and reply.text_at("message").starts_with("with: ")
    }

    expect refusal(replace_r2(`{"with":"r9","note":"x"}`)) == "400 unknown_name"
    expect listed("subnets", "routers") == [`["r1","r2"]`, `["r2"]`]
  })
}

// What a body can have for `with`, as JSON. Only `fair` names a router that can replace r2.
table With | json: Str {
  fair     | `"r9"`
  same     | `"r2"`
  capital  | `"R9"`
  empty    | `""`
  null     | "null"
  number   | "9"
  list     | `["r9"]`
}

// Other fields, some of which are like `with`, have one inside, or can't be read as any type.
table Other | json: Str {
  note      | `"note":"x"`
  new_name  | `"new_name":"r9"`
  others    | `"others":{}`
  capital   | `"With":"r9"`
  nested    | `"router":{"with":"r9","with":null}`
  huge      | `"count":1e999`
  half_char | `"text":"\ud800"`
}

type Others = List<Other> where it.size <= 3

test "a replacement gets the first refusal that applies, whatever its fields and their order" (
  first: Others,
  given: With?,
  last: Others,
  is_listed: Bool,
) {
  var fields = first.map(other => copy other.json)
  if given is some(value) { fields.push("\"with\":{value.json}") }
  fields += last.map(other => copy other.json)
  started_with_one_subnet(() => {
    if not is_listed { set_routers("2a", ["r1"]) }
    before = listed("subnets", "routers")
    reply = replace_r2("\{{fields.join(",")}}")
    if given is not some(:fair) {
      expect refusal(reply) == "400 bad_request" and reply.text_at("message").starts_with("with: ")
    } else if fields.size > 1 {
      expect refusal(reply) == "400 unknown_name"
    } else {
      expect reply.status() == if is_listed { 200 } else { 404 }
    }

    expect (listed("subnets", "routers") == before) == (reply.status() != 200)
  })
}

test "the new router can end up with 4,096 subnets, and no more" {
  set_time_limit(5m)
  started_with_three_subnets(() => {
    for n in 0..4_095 {
      expect add_subnet((0x1000 + n).hex(4), "oslo", ["r9"]).status() == 201
    }

    fetch_all(["r2"])
    before = engineer().get("/campaigns/move/subnets").body
    expect refusal(replace_with("r2", "r9")) == "409 over_quota"
    expect engineer().get("/campaigns/move/subnets").body == before

    set_routers("2b", ["r2", "r9"])
    expect refusal(replace_with("r2", "r9")) == "409 over_quota"
    expect engineer().delete("/campaigns/move/subnets/1000").status() == 204
    expect replace_with("r2", "r9").body == `{"name":"r9","subnets":2}`
    expect fetch_for("r9").int_at("subnets.size") == 4_096
  })
}

test "whatever fails, a router is replaced on all of its subnets or on none" {
  started_with_three_subnets(() => {
    fetch_all(["r1", "r2"])
    reply = simulate(() => replace_with("r2", "r9"))
    power_loss()
    start([])
    if reply.end is :status(200) or listed("routers", "name").has("r9") {
      expect listed("subnets", "routers") == [`["r1","r9"]`, `["r9"]`, `["r1"]`]
      expect listed("routers", "name") == ["r1", "r9"]
    } else {
      expect listed("subnets", "routers") == [`["r1","r2"]`, `["r2"]`, `["r1"]`]
      expect listed("subnets", "waiting_for") == ["[]", "[]", "[]"]
    }
  })
}

test "when two replacements race the old router's fetch, one wins and nothing waits for the old" {
  started_with_three_subnets(() => {
    fetch_all(["r2"])
    (to_r8, to_r9, fetched) = simulate(only: [], () => {
      tasks.all(
        () => replace_with("r2", "r8").status(),
        () => replace_with("r2", "r9").status(),
        () => fetched_ids("r2"),
      )
    })

    expect (to_r8, to_r9) is (200, 404) | (404, 200)
    expect fetched == [] or fetched == ["2a", "2b"]
    winner = if to_r8 == 200 { "r8" } else { "r9" }
    expect listed("subnets", "routers") == ["[\"r1\",\"{winner}\"]", "[\"{winner}\"]", `["r1"]`]
    expect listed("routers", "name") == ["r1", winner]
  })
}

test "a replacement that's repeated with its idempotency key gets the same reply" {
  unstarted_with_two_subnets(() => {
    client = engineer().with_header("idempotency-key", "swap")
    for _ in 0..2 {
      reply = client.post("/routers/r2/replace", `{"with":"r9"}`)
      expect reply.status() == 200 and reply.body == `{"name":"r9","subnets":2}`
    }

    expect refusal(replace_with("r2", "r9")) == "404 not_found"
    for body in ["", "[]"] {
      expect refusal(engineer().post("/routers/r9/replace", body)) == "400 bad_request"
    }
  })
}
