// The routes for campaigns. A campaign is one move from an old prefix to a new one.
import error
import json { Json }
import time { Date }
import server/http { Created, Reply, Request, Response, Staff }
import server/verbs { Verbs }
import ./lifetimes
import ./prefix { Prefix, SubnetId }
import ./queries
import ./state { database, Campaign, FullLifetimes, Leftover, Name, State }
import ./sites
import ./subnets

const max_campaigns = 100

pub fn add_routes(edit router: http.Router<Text>) {
  router.write("POST /campaigns", create)
  router.read("GET /campaigns", list)
  router.read("GET /campaigns/:campaign", show)

  // These visit every one of the campaign's subnets. Deleting the largest can take 11 s.
  router.with(http.Options { cpu: 30s, memory: 1 << 30 }, group => {
    group.write("PATCH /campaigns/:campaign", correct)
    group.write("DELETE /campaigns/:campaign", delete)
  })
}

data CampaignView is Json {
  name: Text,
  old_prefix: Prefix,
  new_prefix: Prefix,
  start_date: Date,
  lifetimes: FullLifetimes,
}

data CampaignList is Json { campaigns: List<CampaignView> }

fn view(name: Str, plan: Campaign) -> CampaignView {
  Campaign { old_prefix, new_prefix, start_date, lifetimes: full, instance: _ } = plan
  CampaignView { name, old_prefix, new_prefix, start_date, lifetimes: full }
}

fn list(_: Staff<Text>, request: Request) -> CampaignList {
  queries.check_names(request, [])
  database.read(request, state => {
    CampaignList { campaigns: state.campaigns.all().map(row => view(row.key(), row.value())) }
  })
}

fn show(_: Staff<Text>, request: Request, campaign: Str) -> CampaignView {
  database.read(request, state => view(campaign, state.campaign(campaign)))
}

// These limits are on requests, since saved campaigns may be outside them.
type ProviderPrefix = Prefix where it.is_routable(), "must lie wholly within 2000::/3 or fc00::/7"

type NewLifetimes = FullLifetimes
  where it.valid <= lifetimes.max_valid, "the valid lifetime can be at most 31536000 seconds"

data NewCampaign is Json {
  name: Name,
  old_prefix: ProviderPrefix,
  new_prefix: ProviderPrefix,
  start_date: Date,
  lifetimes: NewLifetimes = lifetimes.usual,
}

fn create(caller: Staff<Text>, request: Request, body: NewCampaign) -> Response {
  database.write(request, caller, (state, tx) => {
    if state.campaigns.has(body.name) {
      fail error.conflict("There's already a campaign with that name.", code: "name_taken")
    }

    if state.campaigns.size() >= max_campaigns {
      fail error.conflict("There can be at most {max_campaigns} campaigns.", code: "over_quota")
    }

    plan = Campaign {
      old_prefix: body.old_prefix,
      new_prefix: body.new_prefix,
      start_date: body.start_date,
      lifetimes: body.lifetimes,
      instance: tx.new_id(),
    }

    check_prefixes(state, body.name, plan)
    state.campaigns.insert(body.name, plan)
    Created(view(body.name, plan)).respond()
  })
}

data Correction { new_prefix: ProviderPrefix?, start_date: Date? }
Correction is Json { null_is_none = false }

// A provider may deliver late, or deliver a different prefix than the one that was planned for.
fn correct(caller: Staff<Text>, request: Request, campaign: Str, new: Correction) -> Response {
  database.write(request, caller, (state, tx) => {
    (was, today) = (state.campaign(campaign), time.date(tx.now))
    if was.has_started(today) {
      fail error.conflict("The new prefix has already started.", code: "already_started")
    }

    // A mistyped year would otherwise start the campaign at once, and for good.
    if new.start_date is some(start_date) and start_date < today {
      fail error.conflict("That date has passed.", code: "start_in_past")
    }

    plan = Campaign {
      ..was,
      new_prefix: new.new_prefix else was.new_prefix,
      start_date: new.start_date else was.start_date,
    }

    check_prefixes(state, campaign, plan)
    check_still_fits(state, campaign, plan)
    state.campaigns.put(campaign, plan)
    http.json_of(200, view(campaign, plan))
  })
}

// Deleting a finished campaign frees its new prefix to be the old one of the next, and deleting one
// that hasn't started calls it off. Either way, later cutovers have to wait for what hosts hold.
fn delete(caller: Staff<Text>, request: Request, campaign: Str) -> Response {
  database.write(request, caller, (state, tx) => {
    (plan, today) = (state.campaign(campaign), time.date(tx.now))
    if plan.has_started(today) {
      if state.is_in_use(campaign, tx.now) {
        fail error.conflict(
          "Every fetched subnet has to be retired, and its old prefix's lifetimes have to run out.",
          code: "in_use",
        )
      }

      if state.was_fetched(campaign) { state.leftovers.insert(tx.new_id(), plan.leftover(today)) }
    } else if state.latest_promise(campaign) is some(held_until) {
      state.leftovers.insert(tx.new_id(), Leftover { prefix: plan.old_prefix, held_until })
    }

    _ = state.subnets.remove_range(:under(campaign))
    _ = state.sites.remove_range(:under(campaign))
    state.campaigns.remove(campaign)
    http.empty(204)
  })
}

fn check_still_fits(state: State, campaign: Str, plan: Campaign) {
  claim every name: Text {
    if succeeds and state.sites.row((campaign, name)) is some(site) {
      plan.allows_cutover(site.cutover_date)
    }
  }

  claim every id: SubnetId {
    if succeeds and state.subnets.row((campaign, id)) is not none { plan.has_room_for(id) }
  }

  for site in state.sites.all().under(campaign).values() {
    sites.check_cutover_after_start(plan, site.cutover_date)
  }

  for (_, id) in state.subnets.keys_in(:under(campaign)) { subnets.check_room(plan, id) }
}

// If prefixes overlapped, one /64 could be advertised twice, with different lifetimes.
fn check_prefixes(state: State, name: Str, plan: Campaign) {
  claim succeeds
    == (not plan.old_prefix.overlaps(plan.new_prefix) and every other_name: Text {
      if other_name != name and state.campaigns.row(other_name) is some(other) {
        not plan.overlaps(other)
      }
    })

  if plan.old_prefix.overlaps(plan.new_prefix) {
    fail error.conflict("The old and new prefixes overlap.", code: "prefixes_overlap")
  }

  for row in state.campaigns.all() {
    if row.key() != name and plan.overlaps(row.value()) {
      fail error.conflict("A prefix overlaps one of another campaign.", code: "prefixes_overlap")
    }
  }
}
