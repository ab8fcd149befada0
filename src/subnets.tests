import tasks
import server/scenarios { kill, start }
import ./scenes { add_campaign, add_site, add_subnet, engineer, refusal, with_plan, with_server }

with scenarios

test "a subnet has the same ID under both prefixes" {
  with_plan(() => {
    expect add_subnet("002A").status() == 201
    kill()
    start([])
    subnet = engineer().get("/campaigns/move/subnets/2a")
    expect subnet.text_at("old_prefix") == "2001:db8:a:2a::/64"
    expect subnet.text_at("new_prefix") == "2001:db8:b:12a::/64"
    expect subnet.text_at("routers.0") == "r1"
  })
}

test "an ID that's too wide for either prefix is refused" {
  (from, to) = each(("2001:db8:a::/48", "2001:db8:b::/56"), ("2001:db8:a::/56", "2001:db8:b::/48"))
  with_server(() => {
    expect add_campaign("move", from, to).status() == 201 and add_site("oslo").status() == 201
    expect add_subnet("ff").status() == 201
    expect refusal(add_subnet("100")) == "422 id_too_wide"
    expect refusal(add_subnet("ffffffffffffffff")) == "422 id_too_wide"
    expect engineer().get("/campaigns/move/subnets").int_at("subnets.size") == 1
  })
}

test "a subnet needs a site that exists, and routers that are listed once" {
  with_plan(() => {
    expect refusal(add_subnet("1", "rome")) == "404 not_found"
    expect add_subnet("1", routers: ["r1", "r1"]).text_at("field") == "routers"
    expect add_subnet("1", routers: List.filled_by(9, i => "r{i}")).text_at("field") == "routers"
    expect add_subnet("1", routers: ["r1; reload"]).status() == 400
    expect add_subnet("0x1").text_at("field") == "id"
  })
}

test "when two engineers enter one ID, however it's spelled, only one succeeds" {
  with_plan(() => {
    ids: List<Text> = ["2a", "02A"]
    statuses = simulate(only: [], () => tasks.map_index(2, i => add_subnet(ids[i]).status()))
    expect statuses.has(201) and statuses.has(409)
  })
}

test "subnets are listed in pages, in the order of their IDs" {
  with_plan(() => {
    for id in ["10", "2", "a"] { expect add_subnet(id).status() == 201 }
    first = engineer().get("/campaigns/move/subnets?limit=2")
    expect first.text_at("subnets.0.id") == "2" and first.text_at("subnets.1.id") == "a"
    second = engineer().get("/campaigns/move/subnets?from={first.text_at("next")}")
    expect second.text_at("subnets.0.id") == "10" and second.json_at("next") == "null"
  })
}
