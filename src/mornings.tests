// Compares an engineer's morning check with a plain model, as routers are moved between the subnets
// of two campaigns, fetch, stop fetching, and are forgotten or replaced.
import server/scenarios { day, move_clock, power_loss, start }
import ./scenes {
  add_campaign, add_site, add_subnet, engineer, fetch_as, refusal, replace_with, script,
  set_routers, set_status, with_server,
}

with scenarios

// "soon" starts on day 1. "late" doesn't start, so it can be deleted. Each site has one subnet.
table Net | campaign: Str | site: Str {
  a       | "soon"        | "oslo"
  b       | "soon"        | "bergen"
  c       | "late"        | "oslo"
}

type Router = r1 | r2 | r3
type Status = staged | live | retired
type RouterState = current | behind | overdue | missing | dropped

type Step =
  | give(Net, Router, Router)
  | clear(Net)
  | fetch(Router, by_script: Bool)
  | fetch_all
  | advance(Net)
  | forget(Router)
  | replace(Router, Router)
  | redo_late
  | next_day
  | restart

type Steps = List<Step> where it.size <= 16

data Subnet { routers: List<Router> = [], status: Status = :staged }
data Answer { day: Int, nets: List<Net>, retired: List<Net> }

type Model {
  today: Int = 0,
  subnets: List<Subnet> = [Subnet {}, Subnet {}, Subnet {}],
  answers: List<Answer?> = [none, none, none],
}

fn Model.state(self, net: Net, router: Router) -> RouterState? {
  subnet = @subnets[Int(net)]
  is_listed = subnet.routers.has(router)
  if @answers[Int(router)] is some(answer) and answer.nets.has(net) {
    if not is_listed { return :dropped }
    if @today >= answer.day + 2 { return :overdue }
    if net.campaign == "soon" and @today >= 1 and answer.day < 1 { return :behind }
    return if subnet.status is :retired and not answer.retired.has(net) {
      :behind
    } else {
      :current
    }
  }

  if is_listed { :missing } else { none }
}

fn enter(campaign: Str, block: Int, start_date: Str) {
  (from, to) = ("2001:db8:{block}a::/48", "2001:db8:{block}b::/48")
  expect add_campaign(campaign, from, to, start_date).status() == 201
  for net in Net.all.filter(net => net.campaign == campaign) {
    expect add_site(net.site, "2027-12-01", campaign).status() == 201
    expect add_subnet(net.name, net.site, [], campaign).status() == 201
  }
}

fn Model.give(edit self, net: Net, routers: List<Router>) {
  set_routers(net.name, routers.map(router => copy router.name), net.campaign)
  @subnets[Int(net)].routers = routers
}

// src/empty_answers.tests says which fetches get 200.
fn Model.fetch(edit self, router: Router, by_script: Bool) {
  reply = fetch_as(if by_script { script() } else { engineer() }, router.name)
  if reply.status() != 200 or not by_script { return }
  nets = Net.all.filter(net => @subnets[Int(net)].routers.has(router))
  retired = nets.filter(net => @subnets[Int(net)].status is :retired)
  @answers[Int(router)] = Answer { day: @today, nets, retired }
}

fn Model.advance(edit self, net: Net) {
  subnet = copy @subnets[Int(net)]
  status: Status = if subnet.status is :staged { :live } else { :retired }
  reply = set_status(net.name, status.name, net.campaign)
  if net.campaign == "late" or @today < 1 {
    expect refusal(reply) == "409 not_started"
  } else if status == subnet.status or subnet.routers.all(it => @state(net, it) == :current) {
    expect reply.status() == 200
    @subnets[Int(net)].status = status
  } else {
    expect refusal(reply) == "409 routers_not_current"
  }
}

fn Model.forget(edit self, router: Router) {
  status = engineer().delete("/routers/{router}").status()
  if @subnets.any(subnet => subnet.routers.has(router)) {
    expect status == 409
  } else {
    expect status == if @answers[Int(router)] is none { 404 } else { 204 }
    @answers[Int(router)] = none
  }
}

fn Model.replace(edit self, gone: Router, heir: Router) {
  reply = replace_with(gone.name, heir.name)
  count = @subnets.count(subnet => subnet.routers.has(gone))
  if gone == heir or count == 0 {
    expect reply.status() == if gone == heir { 400 } else { 404 }
    return
  }

  expect reply.text_at("name") == heir.name and reply.int_at("subnets") == count
  for edit subnet in @subnets {
    at = subnet.routers.find(gone) else continue
    if subnet.routers.has(heir) { _ = subnet.routers.remove(at) } else { subnet.routers[at] = heir }
  }

  @answers[Int(gone)] = none
}

fn Model.take_step(edit self, step: Step) {
  match step {
    :give(net, one, other) => @give(net, if one == other { [one] } else { [one, other] })
    :clear(net) => @give(net, [])
    :fetch(router, by_script) => @fetch(router, by_script)
    :fetch_all => for router in Router.all { @fetch(router, true) }
    :advance(net) => @advance(net)
    :forget(router) => @forget(router)
    :replace(gone, heir) => @replace(gone, heir)
    :redo_late => {
      expect engineer().delete("/campaigns/late").status() == 204
      enter("late", 2, "2027-06-01")
      @subnets[Int(Net.c)] = Subnet {}
      for edit last in @answers {
        if edit last is some(answer) { answer.nets.retain(net => net is not :c) }
      }
    }
    :next_day => {
      move_clock(day)
      @today += 1
    }
    :restart => {
      power_loss()
      start([])
    }
  }
}

// The list of routers that these subnets give, as JSON.
fn Model.router_list(self, nets: [Net], wanted: RouterState?) -> Text {
  entries = Router.all.filter_map(router => {
    states = nets.filter_map(net => @state(net, router))
    if not states.any(state => wanted is none or wanted == state) { return none }
    date = @answers[Int(router)].map(answer => "\"2027-03-{(answer.day + 1).zero_pad(2)}\"")
    counts = RouterState.all.map(state => "\"{state}\":{states.count(it => it == state)}")
    "\{\"name\":\"{router}\",\"last_fetch\":{date else "null"},\"subnets\":\{{counts.join(",")}}}"
  })

  "[{entries.join(",")}]"
}

fn Model.compare(self, wanted: RouterState) {
  for campaign in ["soon", "late"] {
    expect engineer().get("/campaigns/{campaign}/routers").json_at("routers")
      == @router_list(Net.all.filter(net => net.campaign == campaign), none)
  }

  for net in Net.all {
    path = "/campaigns/{net.campaign}"
    expect engineer().get("{path}/routers?site={net.site}&state={wanted}").json_at("routers")
      == @router_list([net], wanted)

    is_ready = @subnets[Int(net)].status is not :staged
      and Router.all.all(router => @state(net, router) is none | some(:current))
    expect engineer().get("{path}/sites/{net.site}").json_at("ready") == "{is_ready}"
  }
}

test "the routers' list and the sites' readiness agree with a plain model" (
  steps: Steps,
  wanted: RouterState,
) {
  set_time_limit(5m)
  with_server(() => {
    enter("soon", 1, "2027-03-02")
    enter("late", 2, "2027-06-01")
    var model = Model {}
    opening = [Step.give(:a, :r2, :r1), :give(:b, :r2, :r3), :give(:c, :r1, :r3), :fetch_all]
    for step in opening { model.take_step(step) }
    for step in [Step.next_day, :fetch(:r1, true), :fetch(:r2, true)] { model.take_step(step) }
    for step in steps {
      model.take_step(step)
      model.compare(wanted)
    }
  })
}
