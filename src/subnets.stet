// The routes for a campaign's subnets.
import error
import json { Json }
import time { Date }
import server/http { Created, Later, Reply, Request, Response, Staff }
import server/verbs { Verbs }
import ./adverts { Adverts }
import ./prefix { Prefix, SubnetId }
import ./queries { PageSize }
import ./readiness { SubnetOnDay, Waiting }
import ./sites
import ./state { database, Campaign, Name, Routers, State, Status, Subnet }
import ./subnet_facts { SubnetFacts }

const max_subnets = 65_536            // All of a /48.
const max_subnets_per_router = 4_096  // One for each VLAN.

// The default would end a page early if its subnets were waiting for all of their routers.
const max_page_bytes = 64 << 20

pub fn add_routes(edit router: http.Router<Text>) {
  router.write("POST /campaigns/:campaign/subnets", create)
  router.read("GET /campaigns/:campaign/subnets", list)
  router.read("GET /campaigns/:campaign/subnets/:id", show)
  router.write("PUT /campaigns/:campaign/subnets/:id/status", change_status)
  router.write("PATCH /campaigns/:campaign/subnets/:id", correct)
  router.write("DELETE /campaigns/:campaign/subnets/:id", delete)
}

data SubnetView is Json {
  id: SubnetId,
  site: Text,
  routers: Routers,
  status: Status,
  old_prefix: Prefix,
  new_prefix: Prefix,
  advertise: Adverts,
  waiting_for: List<Waiting>,
}

fn view(state: State, campaign: Str, id: SubnetId, today: Date) -> SubnetView {
  SubnetFacts { subnet, old_prefix, new_prefix, advertise, waiting_for, .. } =
    SubnetFacts.of(state, campaign, id, today)
  Subnet { site, routers, status, .. } = take subnet
  SubnetView { id, site, routers, status, old_prefix, new_prefix, advertise, waiting_for }
}

data Wanted is http.Query { site: Name?, status: Status?, from: Text = "", limit: PageSize = 100 }

data SubnetPage { subnets: List<SubnetView>, next: Text? }
SubnetPage is Json { writes_null = true }

fn list(_: Staff<Text>, request: Request, campaign: Str, query: Later<Wanted>) -> SubnetPage {
  wanted = queries.read(request, query)
  today = time.date(Clock.now())
  database.read(request, state => {
    state.check_exists(campaign, wanted.site)
    rows = state.subnets.all().under(campaign)
    page = rows.page(wanted.from, wanted.limit, max_bytes: max_page_bytes, ((_, id), subnet) => {
      if subnet.matches(wanted.site, wanted.status) {
        view(state, campaign, id, today)
      } else {
        none
      }
    })

    SubnetPage { subnets: page.items, next: page.next }
  })
}

fn show(_: Staff<Text>, request: Request, campaign: Str, id: SubnetId) -> SubnetView {
  today = time.date(Clock.now())
  database.read(request, state => view(state, campaign, id, today))
}

data NewSubnet is Json { id: SubnetId, site: Name, routers: Routers }

fn create(caller: Staff<Text>, request: Request, campaign: Str, new: NewSubnet) -> Response {
  database.write(request, caller, (state, tx) => {
    plan = state.campaign(campaign)
    check_room(plan, new.id)
    _ = state.site(campaign, new.site)
    if state.subnets.has((campaign, new.id)) {
      fail error.conflict("The campaign already has a subnet with that ID.", code: "id_taken")
    }

    if state.subnets.count_under(campaign) >= max_subnets {
      fail error.conflict("A campaign can have at most {max_subnets} subnets.", code: "over_quota")
    }

    subnet = Subnet { site: new.site, routers: new.routers }
    state.subnets.insert((campaign, new.id), subnet)
    check_router_quotas(state, subnet.routers)
    Created(view(state, campaign, new.id, time.date(tx.now))).respond()
  })
}

data NewStatus is Json { status: Status }

fn change_status(
  caller: Staff<Text>,
  request: Request,
  campaign: Str,
  id: SubnetId,
  new: NewStatus,
) -> Response {
  database.write(request, caller, (state, tx) => {
    (subnet, today) = (state.subnet(campaign, id), time.date(tx.now))
    if not subnet.status.may_become(new.status) {
      fail error.conflict(
        "A {subnet.status} subnet can't become {new.status}.",
        code: "bad_status_change",
      )
    }

    if new.status is not :staged and not state.campaign(campaign).has_started(today) {
      fail error.conflict("The new prefix hasn't started yet.", code: "not_started")
    }

    if new.status is not :staged and new.status != subnet.status {
      late_routers = SubnetOnDay.of(state, campaign, id, today).blockers(state)
      if not late_routers.is_empty() { return refuse_for(late_routers) }
    }

    state.subnets.put((campaign, id), Subnet { ..subnet, status: new.status })
    http.json_of(200, view(state, campaign, id, today))
  })
}

data Refusal is Json { error: Text, message: Text }

// This is a response and not a failure, whose message is logged and so can't have names in it.
fn refuse_for(late_routers: [Text]) -> Response {
  message = "These routers aren't current: {late_routers.sorted().join(", ")}."
  http.json(409, json.encode(Refusal { error: "routers_not_current", message }))
}

data Correction { site: Name?, routers: Routers? }
Correction is Json { null_is_none = false }

fn correct(
  caller: Staff<Text>,
  request: Request,
  campaign: Str,
  id: SubnetId,
  new: Correction,
) -> Response {
  database.write(request, caller, (state, tx) => {
    was = state.subnet(campaign, id)
    subnet = Subnet { ..was, site: new.site else was.site, routers: new.routers else was.routers }
    _ = state.site(campaign, subnet.site)
    if was.last_fetched is not none {
      sites.share_promise(edit state, campaign, from: was.site, to: subnet.site)
    }

    state.subnets.put((campaign, id), subnet)
    check_router_quotas(state, subnet.routers)
    http.json_of(200, view(state, campaign, id, time.date(tx.now)))
  })
}

fn delete(caller: Staff<Text>, request: Request, campaign: Str, id: SubnetId) -> Response {
  database.write(request, caller, (state, _) => {
    // If it were entered again, it would start over with longer lifetimes.
    if state.subnet(campaign, id).last_fetched is not none {
      fail error.conflict(
        "A router has fetched this subnet. Retire it instead.",
        code: "already_advertised",
      )
    }

    state.subnets.remove((campaign, id))
    http.empty(204)
  })
}

pub fn check_room(plan: Campaign, id: SubnetId) {
  claim succeeds == (plan.old_prefix.has_room_for(id) and plan.new_prefix.has_room_for(id))

  if not plan.has_room_for(id) {
    width = min(plan.old_prefix.id_width(), plan.new_prefix.id_width())
    fail error.new(422, "The prefixes leave {width} bits for a subnet ID.", code: "id_too_wide")
  }
}

pub fn check_router_quotas(state: State, routers: Routers) {
  if routers.any(name => state.subnets.count_by(it => it.router, name) > max_subnets_per_router) {
    fail error.conflict(
      "A router can have at most {max_subnets_per_router} subnets.",
      code: "over_quota",
    )
  }
}
