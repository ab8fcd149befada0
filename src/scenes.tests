// What the scenes share. Each runs the real server, and begins on 2027-03-01 at 09:00 UTC.
import json
import time
import server/scenarios { Reply, TestClient, as_user }
import ./main

const engineer_token = "[REDACTED]"
pub const script_token = "cron-0123456789abcdef"

pub fn with_server(scene: fn()) {
  scenarios.run(
    main.main,
    settings: ["ENGINEER_TOKENS=ann:{engineer_token}", "SCRIPT_TOKENS=cron:{script_token}"],
    scene,
  )
}

pub fn engineer() -> TestClient {
  as_user("ann").with_header("authorization", "Bearer {engineer_token}")
}

pub fn script() -> TestClient {
  as_user("cron").with_header("authorization", "Bearer {script_token}")
}

pub fn add_campaign(
  name: Str = "move",
  from: Str = "2001:db8:a::/48",
  to: Str = "2001:db8:b:100::/56",
  start_date: Str = "2027-03-03",
) -> Reply {
  body = json.object().put("name", name).put("old_prefix", from).put("new_prefix", to)
  engineer().post("/campaigns", body.put("start_date", start_date).finish())
}

pub fn add_site(name: Str, cutover_date: Str = "2027-04-01", campaign: Str = "move") -> Reply {
  body = json.object().put("name", name).put("cutover_date", cutover_date)
  engineer().post("/campaigns/{campaign}/sites", body.finish())
}

pub fn move_cutover(site: Str, cutover_date: Str, campaign: Str = "move") -> Reply {
  body = json.object().put("cutover_date", cutover_date)
  engineer().patch("/campaigns/{campaign}/sites/{site}", body.finish())
}

pub fn add_subnet(
  id: Str,
  site: Str = "oslo",
  routers: List<Text> = ["r1"],
  campaign: Str = "move",
) -> Reply {
  body = json.object().put("id", id).put("site", site).put("routers", routers)
  engineer().post("/campaigns/{campaign}/subnets", body.finish())
}

pub fn set_status(id: Str, status: Str, campaign: Str = "move") -> Reply {
  body = json.object().put("status", status)
  engineer().put("/campaigns/{campaign}/subnets/{id}/status", body.finish())
}

pub fn set_routers(id: Str, routers: List<Text>, campaign: Str = "move") {
  body = json.object().put("routers", routers)
  expect engineer().patch("/campaigns/{campaign}/subnets/{id}", body.finish()).status() == 200
}

pub fn replace_with(old_name: Str, new_name: Str) -> Reply {
  engineer().post("/routers/{old_name}/replace", json.object().put("with", new_name).finish())
}

// The date that's this many days after the scene's first.
pub fn date(days: Int) -> Text {
  "{time.Date.parse("2027-03-01")?.plus_days(days) else panic("that's a date")}"
}

pub fn move_clock_to(moment: Str) {
  wanted = time.parse(moment) else panic("that's a time")
  scenarios.move_clock(wanted - Moment.from_ms(scenarios.checkpoint().at))
}

pub fn fetch_as(client: TestClient, router: Str) -> Reply {
  client.post("/routers/{router}/fetch", "")
}

// Fetches as the router's script does.
pub fn fetch_for(router: Str) -> Reply { fetch_as(script(), router) }

pub fn fetch_all(routers: List<Text>) {
  for router in routers { expect fetch_for(router).status() == 200 }
}

// Fetches, and returns each subnet's old lifetimes as (preferred, valid), which have to be whole
// days.
pub fn fetch_days(router: Str = "r1") -> List<(Int, Int)> {
  reply = fetch_for(router)
  var days = List<(Int, Int)>()
  for i in 0..reply.int_at("subnets.size") {
    path = "subnets.{i}.advertise.old_prefix.lifetimes"
    (preferred, valid) = (reply.int_at("{path}.preferred"), reply.int_at("{path}.valid"))
    expect preferred % 86_400 == 0 and valid % 86_400 == 0
    days.push((preferred / 86_400, valid / 86_400))
  }

  days
}

// One field of each item in a reply's list. A field that isn't a string is given as JSON.
pub fn column(reply: Reply, list: Str, field: Str) -> List<Text> {
  List.filled_by(reply.int_at("{list}.size"), i => reply.text_at("{list}.{i}.{field}"))
}

// That column of a campaign's "sites", "subnets" or "routers".
pub fn listed(list: Str, field: Str, query: Str = "", campaign: Str = "move") -> List<Text> {
  column(engineer().get("/campaigns/{campaign}/{list}?{query}"), list, field)
}

// A refusal's status and code, as in "409 name_taken".
pub fn refusal(reply: Reply) -> Text { "{reply.status()} {reply.text_at("error")}" }

// Each of the openings below enters a campaign "move" with a site "oslo", and then plays the scene.
// Its name says whether the campaign has started, and what the site has.

// It starts on 3 March, and the site cuts over on 1 April.
pub fn unstarted_with_empty_site(scene: fn()) {
  with_server(() => {
    expect add_campaign().status() == 201 and add_site("oslo").status() == 201
    scene()
  })
}

// It starts on 26 March, and its old prefix should have been 2001:db8:a::/48. Subnet 2a is on r1
// and r2. Only r1 has fetched, so hosts may hold the old prefix until 2 April.
pub fn unstarted_with_fetched_subnet(scene: fn()) {
  with_server(() => {
    expect add_campaign("move", "2001:db8:aa::/48", "2001:db8:b::/48", "2027-03-26").status() == 201
    expect add_site("oslo", "2027-07-24").status() == 201
    expect add_subnet("2a", "oslo", ["r1", "r2"]).status() == 201
    expect fetch_days("r1") == [(7, 30)]
    scene()
  })
}

// It starts on 31 March, and the site cuts over on 30 May. Subnet 2a is on r1 and r2, and 2b on r2.
pub fn unstarted_with_two_subnets(scene: fn()) {
  with_server(() => {
    expect add_campaign("move", "2001:db8:a::/48", "2001:db8:b::/48", "2027-03-31").status() == 201
    expect add_site("oslo", "2027-05-30").status() == 201
    expect add_subnet("2a", "oslo", ["r1", "r2"]).status() == 201
    expect add_subnet("2b", "oslo", ["r2"]).status() == 201
    scene()
  })
}

// The site cuts over on 10 April, and subnet 2a is on r1 and r2.
pub fn add_one_subnet_plan(start_date: Str) {
  expect add_campaign("move", "2001:db8:a::/48", "2001:db8:b::/48", start_date).status() == 201
  expect add_site("oslo", "2027-04-10").status() == 201
  expect add_subnet("2a", "oslo", ["r1", "r2"]).status() == 201
}

// It's that plan, with a start date after today.
pub fn unstarted_with_one_subnet(start_date: Str, scene: fn()) {
  with_server(() => {
    add_one_subnet_plan(start_date)
    scene()
  })
}

// It's that plan, and it starts today.
pub fn started_with_one_subnet(scene: fn()) {
  with_server(() => {
    add_one_subnet_plan(date(0))
    scene()
  })
}

// It's the same, with two more subnets: 2b on r2, and 2c on r1.
pub fn started_with_three_subnets(scene: fn()) {
  started_with_one_subnet(() => {
    expect add_subnet("2b", "oslo", ["r2"]).status() == 201
    expect add_subnet("2c", "oslo", ["r1"]).status() == 201
    scene()
  })
}
