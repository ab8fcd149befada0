// Compares the server with a plain model, which is written from README.md and NOTES.md and shares
// no code with it. A server that refused every edit would keep all of the proved rules, so this
// expects the exact status of each request, and the exact lifetimes in each reply.
import json
import server/scenarios { day, move_clock, power_loss, start }
import ./scenes {
  add_site, add_subnet, date, engineer, fetch_for, move_cutover, replace_with, set_status,
  unstarted_with_empty_site,
}

with scenarios

// There are few of each, so that steps often meet. A subnet's name is its ID in hex.
type Id = a | b
type Place = oslo | bergen
type Routers = r1 | r2 | both
type Status = staged | live | retired
type Days = Int where -1 <= it <= 40

type Step =
  | add(Id, Place, Routers)
  | delete(Id)
  | change(Id, Place, Routers)
  | mark(Id, Status, after_fetching: Bool)
  | reschedule(Place, Days)
  | move_start(Days)
  | fetch(is_r1: Bool)
  | replace(is_r1: Bool)
  | pass(Days)
  | restart

type Steps = List<Step> where it.size <= 30

// Dates are days since 1 March, and lifetimes are (preferred, valid) in days.
data Site { cutover: Int, promised: Int? = none }
data Subnet { site: Place, routers: List<Text>, status: Status = :staged, last: (Int, Int)? = none }

// A router's last answer, with the old prefix's valid lifetime for each subnet that it had.
data Answer { day: Int, has_new_prefix: Bool, valid: List<Int?> = [none, none] }

data Model {
  today: Int = 0,
  start: Int = 2,
  sites: List<Site> = [Site { cutover: 31 }, Site { cutover: 9 }],
  subnets: List<Subnet?> = [none, none],
  answers: Map<Text, Answer> = Map(),
  fetchers: Set<Text> = Set(),
}

fn Routers.names(self) -> List<Text> {
  if self is :both { ["r1", "r2"] } else { [copy @name] }
}

fn Model.lifetimes(self, subnet: Subnet) -> (Int, Int) {
  if subnet.status is :retired { return (0, 0) }
  (preferred, valid) = subnet.last else (7, 30)
  days_left = @sites[Int(subnet.site)].cutover - @today
  ((days_left - 3).clamp(0, preferred), (days_left - 2).clamp(0, valid))
}

fn Site.promise(edit self, until: Int) { @promised = max(@promised else until, until) }

// It's none if the router has no state on the subnet.
fn Model.router_state(self, id: Id, subnet: Subnet, router: Str) -> Text? {
  is_listed = subnet.routers.any(name => name == router)
  answer = @answers.get(router) else return if is_listed { "missing" } else { none }
  valid = answer.valid[Int(id)] else return if is_listed { "missing" } else { none }
  if not is_listed { return "dropped" }
  if @today >= answer.day + 2 { return "overdue" }
  if @today >= @start and not answer.has_new_prefix { return "behind" }
  if subnet.status is :retired and valid > 0 { "behind" } else { "current" }
}

// Each of these returns the status that the request should get.

fn Model.add(edit self, id: Id, site: Place, routers: Routers) -> Int {
  if @subnets[Int(id)] is not none { return 409 }
  @subnets[Int(id)] = Subnet { site, routers: routers.names() }
  201
}

fn Model.delete(edit self, id: Id) -> Int {
  subnet = @subnets[Int(id)] else return 404
  if subnet.last is not none { return 409 }
  @subnets[Int(id)] = none
  204
}

fn Model.change(edit self, id: Id, site: Place, routers: Routers) -> Int {
  subnet = @subnets[Int(id)] else return 404
  if subnet.last is not none and @sites[Int(subnet.site)].promised is some(until) {
    if until > @sites[Int(site)].cutover { return 409 }
    @sites[Int(site)].promise(until)
  }

  @subnets[Int(id)] = Subnet { ..subnet, site, routers: routers.names() }
  200
}

fn Model.mark(edit self, id: Id, status: Status) -> Int {
  subnet = @subnets[Int(id)] else return 404
  if (subnet.status, status) is (:staged, :retired) | (:retired, :staged | :live) { return 409 }
  if status is not :staged and @today < @start { return 409 }
  is_held_up = subnet.routers.any(name => @router_state(id, subnet, name) != "current")
  if status is not :staged and status != subnet.status and is_held_up { return 409 }
  @subnets[Int(id)] = Subnet { ..subnet, status }
  200
}

fn Model.reschedule(edit self, site: Place, cutover: Int) -> Int {
  if cutover < @today or cutover < @start + 3 { return 409 }
  if @sites[Int(site)].promised is some(until) and until > cutover { return 409 }
  @sites[Int(site)].cutover = cutover
  200
}

fn Model.move_start(edit self, start: Int) -> Int {
  if @today >= @start or start < @today { return 409 }
  if @sites.any(site => site.cutover < start + 3) { return 409 }
  @start = start
  200
}

// With only two routers, a subnet that listed the old one is left with just the new one.
fn Model.replace(edit self, gone: Str, heir: Str) -> Int {
  var status = 404
  for edit entry in @subnets {
    if edit entry is some(subnet) and subnet.routers.any(name => name == gone) {
      subnet.routers = [heir]
      status = 200
    }
  }

  if status == 200 { _ = @answers.swap_remove(gone) }
  status
}

fn advert(prefix: Str, preferred: Int, valid: Int) -> Text {
  lifetimes = json.object().put("preferred", preferred * 86_400).put("valid", valid * 86_400)
  json.object().put("prefix", prefix).object("lifetimes", lifetimes).finish()
}

fn Model.adverts(self, id: Id, subnet: Subnet) -> Text {
  (preferred, valid) = @lifetimes(subnet)
  old_prefix = advert("2001:db8:a:{id}::/64", preferred, valid)
  new_prefix = if @today >= @start { advert("2001:db8:b:10{id}::/64", 7, 30) } else { "null" }
  `{"old_prefix":` + old_prefix + `,"new_prefix":` + new_prefix + "}"
}

fn Model.fetch_and_compare(edit self, router: Str) {
  reply = fetch_for(router)
  var count = 0, answer = Answer { day: @today, has_new_prefix: @today >= @start }
  for id in Id.all {
    subnet = @subnets[Int(id)] else continue
    if not subnet.routers.any(name => name == router) { continue }
    expect reply.text_at("subnets.{count}.id") == id.name
    expect reply.json_at("subnets.{count}.advertise") == @adverts(id, subnet)
    count += 1

    given = @lifetimes(subnet)
    if given.1 > 0 { @sites[Int(subnet.site)].promise(@today + 2 + given.1) }
    @subnets[Int(id)] = Subnet { ..subnet, last: given }
    answer.valid[Int(id)] = given.1
  }

  if count > 0 or @fetchers.has(router) {
    expect reply.int_at("subnets.size") == count
    @fetchers.add(router)
    @answers[router] = answer
  } else {
    expect reply.status() == 404
  }
}

fn Model.take_step(edit self, step: Step) {
  path = "/campaigns/move"
  match step {
    :add(id, site, routers) =>
      expect add_subnet(id.name, site.name, routers.names()).status() == @add(id, site, routers)
    :delete(id) => expect engineer().delete("{path}/subnets/{id}").status() == @delete(id)
    :change(id, site, routers) => {
      body = json.object().put("site", site.name).put("routers", routers.names()).finish()
      expect engineer().patch("{path}/subnets/{id}", body).status() == @change(id, site, routers)
    }
    :mark(id, status, after_fetching) => {
      if after_fetching {
        for router in Routers.both.names() { @fetch_and_compare(router) }
      }

      expect set_status(id.name, status.name).status() == @mark(id, status)
    }
    :reschedule(site, days) => {
      cutover = @today + days
      expect move_cutover(site.name, date(cutover)).status() == @reschedule(site, cutover)
    }
    :move_start(days) => {
      body = json.object().put("start_date", date(@today + days)).finish()
      expect engineer().patch(path, body).status() == @move_start(@today + days)
    }
    :fetch(is_r1) => @fetch_and_compare(if is_r1 { "r1" } else { "r2" })
    :replace(is_r1) => {
      (gone, heir) = if is_r1 { ("r1", "r2") } else { ("r2", "r1") }
      expect replace_with(gone, heir).status() == @replace(gone, heir)
    }
    :pass(days) => {
      move_clock(day * days.abs())
      @today += days.abs()
    }
    :restart => {
      power_loss()
      start([])
    }
  }
}

// Compares what engineers see of the campaign, and of each site and subnet.
fn Model.compare(self) {
  expect engineer().get("/campaigns/move").text_at("start_date") == date(@start)
  for place in Place.all {
    promised = @sites[Int(place)].promised.map(until => "\"{date(until)}T00:00:00.000Z\"")
    expect engineer().get("/campaigns/move/sites/{place}").json_at("promised_until")
      == (promised else "null")
  }

  sheet = engineer().get("/campaigns/move/plan.csv").body
  expect sheet.lines().size == 1 + @subnets.count(subnet => subnet is not none)
  for id in Id.all {
    subnet = @subnets[Int(id)] else continue
    shown = engineer().get("/campaigns/move/subnets/{id}")
    expect shown.json_at("advertise") == @adverts(id, subnet)

    ((preferred, valid), cutover) = (@lifetimes(subnet), date(@sites[Int(subnet.site)].cutover))
    expect sheet.contains(
      ",{subnet.site},0x{id},{subnet.status},{subnet.routers.join(" ")},2001:db8:a:{id}::/64,"
        + "{cutover},{preferred * 86_400},{valid * 86_400},"
    )

    waiting = Routers.both.names().filter_map(router => {
      state = try @router_state(id, subnet, router)
      if state == "current" { return none }
      json.object().put("router", router).put("state", state).finish()
    })

    expect shown.json_at("waiting_for") == "[{waiting.join(",")}]"
  }
}

test "the server agrees with a plain model" (steps: Steps) {
  set_time_limit(5m)
  unstarted_with_empty_site(() => {
    expect add_site("bergen", date(9)).status() == 201
    var model = Model {}
    for step in [Step.add(:a, :oslo, :both)] + steps + [:fetch(true), :fetch(false)] {
      model.take_step(step)
      model.compare()
    }
  })
}
