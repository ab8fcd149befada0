// The routes that list a campaign's routers with their states, and that forget a router.
import error
import json { Json }
import sorted { SortedMap }
import time { Date }
import server/http { Later, Request, Response, Staff }
import server/verbs { Verbs }
import ./prefix { SubnetId }
import ./queries { PageSize }
import ./readiness { RouterState, SubnetOnDay }
import ./state { database, Name, State }

pub fn add_routes(edit router: http.Router<Text>) {
  router.write("DELETE /routers/:name", forget)

  // This visits every one of the campaign's subnets.
  router.with(http.Options { cpu: 10s }, group => {
    group.read("GET /campaigns/:campaign/routers", list)
  })
}

data Wanted is http.Query {
  site: Name?,
  state: RouterState?,
  from: Text = "",
  limit: PageSize = 100,
}

data Tally is Json { current: Int, behind: Int, overdue: Int, missing: Int, dropped: Int }

data RouterView { name: Text, last_fetch: Date?, subnets: Tally }
RouterView is Json { writes_null = true }

data RouterPage { routers: List<RouterView>, next: Text? }
RouterPage is Json { writes_null = true }

fn list(_: Staff<Text>, request: Request, campaign: Str, query: Later<Wanted>) -> RouterPage {
  wanted = queries.read(request, query)
  today = time.date(Clock.now())
  database.read(request, state => {
    state.check_exists(campaign, wanted.site)

    // A cursor is the campaign and the last name on a page. Anything else gets the first page.
    after = wanted.from.strip_prefix("{campaign}~") else ""
    names = first_names(state, campaign, wanted, after, today)
    page = names.first_items(wanted.limit)
    RouterPage {
      routers: page.map(name => view(state, campaign, name, wanted.site, today)),
      next: if names.size > page.size { "{campaign}~{page[page.size - 1]}" } else { none },
    }
  })
}

// Returns a page of the wanted routers' names, and one more if there is one.
//
// An index of subnets by campaign and router would save this scan, but would double what deleting a
// campaign has to do while every fetch waits.
fn first_names(state: State, campaign: Str, wanted: Wanted, after: Str, today: Date) -> List<Text> {
  ids = if wanted.site is some(site) {
    state.subnets_at(campaign, site)
  } else {
    state.subnets.keys_in(:under(campaign)).map(((_, id)) => id)
  }

  var first = Shortlist { room: wanted.limit + 1 }
  for id in ids {
    on_day = SubnetOnDay.of(state, campaign, id, today)
    for name in on_day.routers(state) {
      if name <= after { continue }          // It was on an earlier page.
      if first.is_closed_to(name) { break }  // So are the rest, since they come in name order.

      // Working out a state costs the most, so that comes last.
      if not first.names.has(name)
          and (wanted.state is none or wanted.state == on_day.state_of(state, name)) {
        first.add(name)
      }
    }
  }

  first.names.keys()
}

// Keeps the first `room` names in name order, so that a page needn't hold every router's.
type Shortlist { room: Int, names: SortedMap<Text, ()> = SortedMap() }

// Whether it's full of names that come before this one.
fn Shortlist.is_closed_to(self, name: Str) -> Bool {
  @names.size >= @room and @names.last() is some(last) and name > last.key
}

fn Shortlist.add(edit self, name: Str) {
  _ = @names.put(name, ())
  if @names.size > @room { _ = @names.pop_last() }
}

fn view(state: State, campaign: Str, name: Str, site: Name?, today: Date) -> RouterView {
  var states = List<RouterState>()
  for id in readiness.subnets_of(state, campaign, name) {
    on_day = SubnetOnDay.of(state, campaign, id, today)
    if on_day.subnet.matches(site, none) { states.push(on_day.state_of(state, name)) }
  }

  subnets = Tally {
    current: states.count(it => it is :current),
    behind: states.count(it => it is :behind),
    overdue: states.count(it => it is :overdue),
    missing: states.count(it => it is :missing),
    dropped: states.count(it => it is :dropped),
  }

  RouterView { name, last_fetch: state.last_answers.read(name, answer => answer.date), subnets }
}

// Forgets the last answer of a router that's gone for good, so that no subnet waits for it.
fn forget(caller: Staff<Text>, request: Request, name: Str) -> Response {
  database.write(request, caller, (state, _) => {
    if state.subnets.count_by(it => it.router, name) > 0 {
      fail error.conflict("A subnet still lists the router.", code: "has_subnets")
    }

    if not state.last_answers.has(name) { fail error.not_found("That router has no last answer.") }
    state.forget_answer(name)
    http.empty(204)
  })
}
