// The routes for a campaign's sites, each of which has its own cutover date.
import error
import json { Json }
import time { Date }
import server/http { Created, Later, Reply, Request, Response, Staff }
import server/verbs { Verbs }
import ./lifetimes { min_days_to_cutover }
import ./queries
import ./readiness
import ./state { database, Campaign, Name, Site, State }

const max_sites = 10_000

pub fn add_routes(edit router: http.Router<Text>) {
  router.write("POST /campaigns/:campaign/sites", create)
  router.write("DELETE /campaigns/:campaign/sites/:site", delete)

  // To say whether a site is ready, these may visit every one of the campaign's subnets.
  router.with(http.Options { cpu: 10s }, group => {
    group.read("GET /campaigns/:campaign/sites", list)
    group.read("GET /campaigns/:campaign/sites/:site", show)
    group.write("PATCH /campaigns/:campaign/sites/:site", reschedule)
  })
}

data Progress is Json { staged: Int, live: Int, retired: Int }

data SiteView {
  name: Text,
  cutover_date: Date,
  promised_until: Moment?,
  subnets: Progress,
  ready: Bool,
}

SiteView is Json { writes_null = true }

data SiteList is Json { sites: List<SiteView> }

fn view(state: State, campaign: Str, name: Str, site: Site, today: Date) -> SiteView {
  subnets = Progress {
    staged: state.count_subnets(campaign, name, :staged),
    live: state.count_subnets(campaign, name, :live),
    retired: state.count_subnets(campaign, name, :retired),
  }

  Site { cutover_date, promised_until } = site
  ready = readiness.is_ready(state, campaign, name, today)
  SiteView { name, cutover_date, promised_until, subnets, ready }
}

// A Bool in a query would take other spellings too, such as 1.
type TrueOrFalse = Text where it == "true" or it == "false", "must be true or false"

data Wanted is http.Query { ready: TrueOrFalse? }

fn list(_: Staff<Text>, request: Request, campaign: Str, query: Later<Wanted>) -> SiteList {
  wanted = queries.read(request, query)
  today = time.date(Clock.now())
  database.read(request, state => {
    state.check_exists(campaign)
    var sites = List<SiteView>()
    for row in state.sites.all().under(campaign) {
      (_, name) = row.key()
      site = view(state, campaign, name, row.value(), today)
      if wanted.ready is none or (wanted.ready == "true") == site.ready { sites.push(site) }
    }

    SiteList { sites }
  })
}

fn show(_: Staff<Text>, request: Request, campaign: Str, site: Str) -> SiteView {
  today = time.date(Clock.now())
  database.read(request, state => view(state, campaign, site, state.site(campaign, site), today))
}

data NewSite is Json { name: Name, cutover_date: Date }

fn create(caller: Staff<Text>, request: Request, campaign: Str, new: NewSite) -> Response {
  database.write(request, caller, (state, tx) => {
    plan = state.campaign(campaign)
    if state.sites.has((campaign, new.name)) {
      fail error.conflict("The campaign already has a site with that name.", code: "name_taken")
    }

    if state.sites.count_under(campaign) >= max_sites {
      fail error.conflict("A campaign can have at most {max_sites} sites.", code: "over_quota")
    }

    check_cutover(state, plan, new.cutover_date, time.date(tx.now))
    site = Site { cutover_date: new.cutover_date }
    state.sites.insert((campaign, new.name), site)
    Created(view(state, campaign, new.name, site, time.date(tx.now))).respond()
  })
}

data NewCutover is Json { cutover_date: Date }

fn reschedule(
  caller: Staff<Text>,
  request: Request,
  campaign: Str,
  site: Str,
  new: NewCutover,
) -> Response {
  database.write(request, caller, (state, tx) => {
    moved = Site { ..state.site(campaign, site), cutover_date: new.cutover_date }
    check_cutover(state, state.campaign(campaign), moved.cutover_date, time.date(tx.now))
    check_promise(moved)
    state.sites.put((campaign, site), moved)
    http.json_of(200, view(state, campaign, site, moved, time.date(tx.now)))
  })
}

fn delete(caller: Staff<Text>, request: Request, campaign: Str, site: Str) -> Response {
  database.write(request, caller, (state, _) => {
    _ = state.site(campaign, site)
    if state.has_subnets(campaign, site) {
      fail error.conflict("The site still has subnets.", code: "has_subnets")
    }

    state.sites.remove((campaign, site))
    http.empty(204)
  })
}

// Makes a site answer for what another has advertised, as it must to take over a fetched subnet.
pub fn share_promise(edit state: State, campaign: Str, from: Str, to: Str) {
  (source, target) = (state.site(campaign, from), state.site(campaign, to))
  if target.has_promised(source.promised_until) { return }
  bound = Site { ..target, promised_until: source.promised_until }
  check_promise(bound)
  state.sites.put((campaign, to), bound)
}

// A lifetime can't be taken back from a host that has already heard it.
fn check_promise(site: Site) {
  if not site.keeps_its_promise() {
    fail error.conflict(
      "Lifetimes that routers have already fetched would outlast that cutover. See the site's promised_until.",
      code: "already_advertised",
    )
  }
}

fn check_cutover(state: State, plan: Campaign, cutover: Date, today: Date) {
  // A mistyped year would otherwise withdraw the old prefix at the next fetch, and for good.
  if cutover < today {
    fail error.conflict("That date has passed.", code: "cutover_in_past")
  }

  check_cutover_after_start(plan, cutover)
  if state.held_until(plan.old_prefix) is some(held) and cutover.start_of_day() < held {
    fail error.conflict(
      "A deleted campaign advertised the old prefix, and hosts may hold it until {held}.",
      code: "already_advertised",
    )
  }
}

pub fn check_cutover_after_start(plan: Campaign, cutover: Date) {
  if not plan.allows_cutover(cutover) {
    fail error.conflict(
      "A cutover has to be at least {min_days_to_cutover} days after the new prefix starts.",
      code: "cutover_too_near_start",
    )
  }
}
