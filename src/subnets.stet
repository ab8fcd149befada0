// The routes for a campaign's subnets.
import error
import json { Json }
import server/http { Created, Reply, Request, Response, Staff }
import server/verbs { Verbs }
import ./prefix { Prefix, SubnetId }
import ./state { database, Campaign, Name, Routers, State, Subnet }

const max_subnets = 65_536            // All of a /48.
const max_subnets_per_router = 4_096  // One for each VLAN.

pub fn add_routes(edit router: http.Router<Text>) {
  router.write("POST /campaigns/:campaign/subnets", create)
  router.read("GET /campaigns/:campaign/subnets", list)
  router.read("GET /campaigns/:campaign/subnets/:id", show)
}

data SubnetView is Json {
  id: SubnetId,
  site: Text,
  routers: Routers,
  old_prefix: Prefix,
  new_prefix: Prefix,
}

fn view(plan: Campaign, id: SubnetId, subnet: Subnet) -> SubnetView {
  (old_prefix, new_prefix) = plan.prefixes_of(id)
  SubnetView { id, site: subnet.site, routers: subnet.routers, old_prefix, new_prefix }
}

type PageSize = Int where 1 <= it <= 1_000
data Wanted is http.Query { from: Text = "", limit: PageSize = 100 }

data SubnetPage { subnets: List<SubnetView>, next: Text? }
SubnetPage is Json { writes_null = true }

fn list(_: Staff<Text>, request: Request, campaign: Str, wanted: Wanted) -> SubnetPage {
  database.read(request, state => {
    plan = state.campaign(campaign)
    rows = state.subnets.all().under(campaign)
    page = rows.page(wanted.from, wanted.limit, ((_, id), subnet) => some(view(plan, id, subnet)))
    SubnetPage { subnets: page.items, next: page.next }
  })
}

fn show(_: Staff<Text>, request: Request, campaign: Str, id: SubnetId) -> SubnetView {
  database.read(request, state => view(state.campaign(campaign), id, state.subnet(campaign, id)))
}

data NewSubnet is Json { id: SubnetId, site: Name, routers: Routers }

fn create(caller: Staff<Text>, request: Request, campaign: Str, new: NewSubnet) -> Response {
  database.write(request, caller, (state, _) => {
    plan = state.campaign(campaign)
    check_room(plan, new.id)
    _ = state.site(campaign, new.site)
    if state.subnets.has((campaign, new.id)) {
      fail error.conflict("The campaign already has a subnet with that ID.", code: "id_taken")
    }

    if state.subnets.count_under(campaign) >= max_subnets {
      fail error.conflict("A campaign can have at most {max_subnets} subnets.", code: "over_quota")
    }

    subnet = Subnet { site: new.site, routers: new.routers }
    state.subnets.insert((campaign, new.id), subnet)
    check_router_quotas(state, subnet.routers)
    Created(view(plan, new.id, subnet)).respond()
  })
}

fn check_room(plan: Campaign, id: SubnetId) {
  claim succeeds == (plan.old_prefix.has_room_for(id) and plan.new_prefix.has_room_for(id))

  if not plan.has_room_for(id) {
    width = min(plan.old_prefix.id_width(), plan.new_prefix.id_width())
    fail error.new(422, "The prefixes leave {width} bits for a subnet ID.", code: "id_too_wide")
  }
}

fn check_router_quotas(state: State, routers: Routers) {
  if routers.any(name => state.subnets.count_by(it => it.router, name) > max_subnets_per_router) {
    fail error.conflict(
      "A router can have at most {max_subnets_per_router} subnets.",
      code: "over_quota",
    )
  }
}
