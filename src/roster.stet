// The list of a campaign's routers, each with its states on the campaign's subnets.
import json { Json }
import sorted { SortedMap }
import time { Date }
import server/http { Later, Request, Staff }
import server/verbs { Verbs }
import ./prefix { SubnetId }
import ./queries
import ./readiness { RouterState, Subject }
import ./state { database, Name, State }
import ./subnets { PageSize }

pub fn add_routes(edit router: http.Router<Text>) {
  // This visits every one of the campaign's subnets.
  router.with(http.Options { cpu: 10s }, group => {
    group.read("GET /campaigns/:campaign/routers", list)
  })
}

data Wanted is http.Query {
  site: Name?,
  state: RouterState?,
  from: Text = "",
  limit: PageSize = 100,
}

data Tally is Json { current: Int, behind: Int, overdue: Int, missing: Int, dropped: Int }

data RouterView { name: Text, last_fetch: Date?, subnets: Tally }
RouterView is Json { writes_null = true }

data RouterPage { routers: List<RouterView>, next: Text? }
RouterPage is Json { writes_null = true }

fn list(_: Staff<Text>, request: Request, campaign: Str, query: Later<Wanted>) -> RouterPage {
  wanted = queries.read(request, query)
  today = time.date(Clock.now())
  database.read(request, state => {
    _ = state.campaign(campaign)
    if wanted.site is some(site) { _ = state.site(campaign, site) }

    // A cursor is the campaign and the last name on a page. Anything else gets the first page.
    after = wanted.from.strip_prefix("{campaign}~") else ""
    names = first_names(state, campaign, wanted, after, today)
    page = names.first_items(wanted.limit)
    RouterPage {
      routers: page.map(name => view(state, campaign, name, wanted.site, today)),
      next: if names.size > page.size { "{campaign}~{page[page.size - 1]}" } else { none },
    }
  })
}

// Returns a page of the wanted routers' names, and one more if there is one.
//
// An index of subnets by campaign and router would save this scan, but would double what deleting a
// campaign has to do while every fetch waits.
fn first_names(state: State, campaign: Str, wanted: Wanted, after: Str, today: Date) -> List<Text> {
  ids = if wanted.site is some(site) {
    state.subnets_at(campaign, site)
  } else {
    state.subnets.keys_in(:under(campaign)).map(key => key.1)
  }

  var names = SortedMap<Text, ()>()
  for id in ids {
    subject = Subject.of(state, campaign, id, today)
    for name in subject.routers(state) {
      if name <= after or names.has(name) { continue }
      if names.size > wanted.limit and names.last() is some(last) and name > last.key { break }
      if wanted.state is not none and wanted.state != subject.state_of(state, name) { continue }
      _ = names.put(name, ())
      if names.size > wanted.limit + 1 { _ = names.pop_last() }
    }
  }

  names.keys()
}

fn view(state: State, campaign: Str, name: Str, site: Name?, today: Date) -> RouterView {
  var states = List<RouterState>()
  for id in readiness.subnets_of(state, campaign, name) {
    subject = Subject.of(state, campaign, id, today)
    if subject.subnet.matches(site, none) { states.push(subject.state_of(state, name)) }
  }

  subnets = Tally {
    current: states.count(it => it is :current),
    behind: states.count(it => it is :behind),
    overdue: states.count(it => it is :overdue),
    missing: states.count(it => it is :missing),
    dropped: states.count(it => it is :dropped),
  }

  RouterView { name, last_fetch: state.last_answers.read(name, answer => answer.date), subnets }
}
