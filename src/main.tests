// Tests of the whole service: rehearsals of a campaign, and searches that find every route.
import json
import time
import server/access_test { Customer }
import server/fakes
import server/request_search
import server/scenarios { checkpoint, day, kill, move_clock, power_loss, start }
import ./scenes {
  add_campaign, add_site, add_subnet, date, engineer, fetch_as, fetch_for, move_cutover, refusal,
  replace_with, script, script_token, set_routers, set_status, unstarted_with_empty_site,
  unstarted_with_two_subnets, with_server,
}

with scenarios

// What the hosts on one subnet have heard of the old prefix. Times are seconds since 1970.
type Hosts { preferred: Int = Int.max_value(), valid: Int = Int.max_value(), held_until: Int = 0 }

fn now() -> Int { checkpoint().at / 1000 }

// Plays a router's script over a bare connection, and checks what its hosts then hear.
fn Hosts.hear_from(edit self, router: Str) {
  request = "POST /routers/{router}/fetch HTTP/1.1\r\nhost: localhost\r\nconnection: close\r\n"
    + "authorization: Bearer {script_token}\r\ncontent-length: 0\r\n\r\n"
  (reply, _) = fakes.send_request(8090, request, false, 0)
  answer = json.parse(reply.cut_text("\r\n\r\n").1 else panic("there was no reply"))
  advertise = answer.at("subnets").item(0).at("advertise")
  heard = advertise.at("old_prefix").at("lifetimes")
  (preferred, valid) = (heard.at("preferred").int(), heard.at("valid").int())
  expect preferred <= valid and preferred <= @preferred and valid <= @valid

  has_started = time.date(Moment.from_seconds(now())).text() >= "2027-03-03"
  new_prefix = advertise.at("new_prefix").at("prefix").opt_text()
  expect if has_started {
    new_prefix == "2001:db8:b:12a::/64"
  } else {
    new_prefix is none and preferred > 0
  }

  // At worst, the router repeats this answer until the last moment of tomorrow.
  last_heard = (now() / 86_400 + 2) * 86_400
  if valid > 0 { @held_until = max(@held_until, last_heard + valid) }
  (@preferred, @valid) = (preferred, valid)
}

fn Hosts.expect_done_by_cutover(self) {
  site = engineer().get("/campaigns/move/subnets/2a").text_at("site")
  date = engineer().get("/campaigns/move/sites/{site}").text_at("cutover_date")
  cutover = time.Date.parse(date) else panic("that's a date")
  expect @held_until <= cutover.start_of_day().seconds()
}

test "a router fetches every day through its cutover, with a restart between fetches" {
  unstarted_with_empty_site(() => {
    expect add_subnet("2a").status() == 201
    var hosts = Hosts {}
    for date in 1..=33 {
      hosts.hear_from("r1")
      hosts.expect_done_by_cutover()
      expect hosts.valid == max(30 - date, 0) * 86_400
      if date % 2 == 0 { kill() } else { power_loss() }
      move_clock(day)
      start([])
    }
  })
}

type Hours = Int where 1 <= it <= 240
type Days = Int where 0 <= it <= 60
type Place = oslo | bergen

type Step =
  | fetch(is_backup: Bool)
  | pass(Hours)
  | restart
  | reschedule(Place, Days)
  | move_to(Place)
  | retire(after_fetching: Bool)

type Steps = List<Step> where it.size <= 20

fn take_step(edit hosts: Hosts, step: Step) {
  match step {
    :fetch(is_backup) => hosts.hear_from(if is_backup { "r2" } else { "r1" })
    :pass(hours) => move_clock(1h * hours)
    :restart => {
      power_loss()
      start([])
    }
    :reschedule(site, days) => {
      date = time.date(Moment.from_seconds(now()) + day * days)
      expect move_cutover(site.name, "{date}").status() is 200 | 409
    }
    :move_to(site) => {
      body = json.object().put("site", site.name).finish()
      expect engineer().patch("/campaigns/move/subnets/2a", body).status() is 200 | 409
    }
    :retire(after_fetching) => {
      if after_fetching {
        for router in ["r1", "r2"] { hosts.hear_from(router) }
      }

      for status in ["live", "retired"] { expect set_status("2a", status).status() is 200 | 409 }
    }
  }
}

test "however the plan is edited, no host holds the old prefix past its cutover" (steps: Steps) {
  set_time_limit(5m)
  unstarted_with_empty_site(() => {
    expect add_site("bergen", "2027-03-15").status() == 201
    expect add_subnet("2a", "oslo", ["r1", "r2"]).status() == 201
    var hosts = Hosts {}
    for step in steps + [:fetch(false)] {
      take_step(edit hosts, step)
      hosts.expect_done_by_cutover()
    }
  })
}

fn bearer(token: Str) -> scenarios.TestClient {
  scenarios.anonymous().with_header("authorization", "Bearer {token}")
}

fn saved_files() -> Map<Text, List<u8>> { scenarios.main_host().edit_disk(disk => copy disk.files) }

test "a token can't be both an engineer's and a script's, but a name can" {
  (anns, crons) = ("change-me-0123456789", "change-me-9876543210")
  unstarted_with_two_subnets(() => {
    kill()
    before = saved_files()
    refused =
      scenarios.start_command("ENGINEER_TOKENS=ann:{anns} SCRIPT_TOKENS=cron:{crons},edge:{anns}")
    expect refused.wait_for_exit(10s) == 2
    output = refused.stdout() + refused.stderr()
    expect output.contains("ENGINEER_TOKENS") and output.contains("SCRIPT_TOKENS")
    expect not output.contains("change-me")
    expect not before.is_empty() and saved_files() == before

    start(["ENGINEER_TOKENS=ann:{anns}", "SCRIPT_TOKENS=ann:{crons}"])
    expect bearer(anns).get("/campaigns/move").status() == 200
    expect fetch_as(bearer(crons), "r1").status() == 200
    expect bearer(crons).get("/campaigns").status() == 403
  })
}

// There are few of each, so that the two settings often share a name or a token.
type Holder = ann | cron
type Token = red | green | blue | white | black

data Grant { holder: Holder, token: Token }

// A setting is either name:token pairs or a JSON object, and can't have one token twice.
data TokenList { first: Grant, more: Grant?, is_json: Bool }

fn Token.secret(self) -> Text { "{self}-0123456789abcdef" }

fn TokenList.grants(self) -> List<Grant> {
  if @more is some(other) and other.token != @first.token { [@first, other] } else { [@first] }
}

fn TokenList.setting(self) -> Text {
  if @is_json {
    return json.encode(Map.of(@grants(), it => (it.token.secret(), "{it.holder}")))
  }

  @grants().map(it => "{it.holder}:{it.token.secret()}").join(",")
}

test "whatever the settings, a script's token can only fetch" (
  engineers: TokenList,
  scripts: TokenList,
) {
  settings = "ENGINEER_TOKENS='{engineers.setting()}' SCRIPT_TOKENS='{scripts.setting()}'"
  is_shared = scripts.grants().any(one => engineers.grants().any(other => one.token == other.token))
  unstarted_with_empty_site(() => {
    expect add_subnet("2a").status() == 201
    kill()
    exit_code = scenarios.start_command(settings).wait_for_exit(10s)
    expect exit_code == if is_shared { some(2) } else { none }
    if is_shared { return }

    for grant in scripts.grants() {
      client = bearer(grant.token.secret())
      expect client.get("/campaigns").status() == 403
      expect client.delete("/campaigns/move/subnets/2a").status() == 403
      expect fetch_as(client, "r1").status() == 200
    }

    for grant in engineers.grants() {
      subnet = bearer(grant.token.secret()).get("/campaigns/move/subnets/2a")
      expect subnet.json_at("waiting_for") == "[]"
    }
  })
}

test "every route that takes a body refuses a field that it doesn't know" {
  (method, path, fields) = each(
    (
      "POST",
      "/campaigns",
      `"name":"lab","old_prefix":"fd01::/48","new_prefix":"fd02::/48","start_date":"2027-03-01"`,
    ),
    ("PATCH", "/campaigns/move", `"start_date":"2027-03-02"`),
    ("POST", "/campaigns/move/sites", `"name":"rome","cutover_date":"2027-06-01"`),
    ("PATCH", "/campaigns/move/sites/oslo", `"cutover_date":"2027-06-01"`),
    ("POST", "/campaigns/move/subnets", `"id":"2c","site":"oslo","routers":[]`),
    ("PATCH", "/campaigns/move/subnets/2a", `"site":"oslo"`),
    ("PUT", "/campaigns/move/subnets/2a/status", `"status":"staged"`),
    ("POST", "/routers/r2/replace", `"with":"r9"`),
  )
  unstarted_with_two_subnets(() => {
    reply = engineer().call(method, path, "\{{fields},\"note\":1}")
    expect refusal(reply) == "400 unknown_name" and reply.text_at("field") == "note"
    expect engineer().call(method, path, "\{{fields}}").status() is 200 | 201
  })
}

test "the reserved field stet_version is skipped if it's 1, and is a bad value otherwise" {
  (path, fields) = each(
    ("/campaigns/move/sites", `"name":"rome","cutover_date":"2027-06-01"`),
    ("/routers/r2/replace", `"with":"r9"`),
  )
  unstarted_with_two_subnets(() => {
    reply = engineer().post(path, "\{{fields},\"stet_version\":2}")
    expect refusal(reply) == "400 bad_request" and reply.text_at("field") == "stet_version"
    expect engineer().post(path, "\{{fields},\"stet_version\":1}").status() is 200 | 201
  })
}

// The searches call this with two names. The whole team shares both of the campaigns that it makes.
fn set_up_team(name: Str) -> Customer {
  (ann, path, net) = (engineer(), "/campaigns/{name}", "2001:db8:{name[0].hex(2)}")
  _ = add_campaign(name, "{net}0a::/48", "{net}0b::/56")
  _ = add_site("oslo", "2027-04-01", name)
  _ = add_site("bergen", "2027-03-15", name)
  _ = add_subnet("1", "oslo", ["r1"], name)
  _ = add_subnet("2", "oslo", ["r2"], name)
  _ = fetch_for("r1")
  _ = move_cutover("oslo", "2027-05-01", name)
  _ = ann.patch("{path}/subnets/2", `{"site":"bergen"}`)
  _ = add_site("spare", "2027-04-01", name)
  _ = ann.delete("{path}/sites/spare")
  _ = ann.patch(path, `{"start_date":"2027-03-01"}`)
  _ = fetch_for("r1")
  set_routers("2", [], name)
  _ = set_status("1", "live", name)
  _ = set_status("2", "live", name)
  _ = set_status("2", "retired", name)
  set_routers("2", ["gone"], name)
  _ = fetch_for("gone")
  set_routers("2", ["dead"], name)
  _ = replace_with("dead", "r2")
  Customer {
    people: [engineer(), script()],
    refused: [(script(), "/* except /routers/:name/fetch /healthz")],
  }
}

test "a script can only fetch, and a stranger can do nothing" {
  set_time_limit(5m)
  access_test.run(with_server, set_up_team, [:shared("/*")])
}

test "no sequence of requests breaks a rule or causes a panic" (seed: request_search.Seed) {
  request_search.run(with_server, seed, set_up_team)
}
