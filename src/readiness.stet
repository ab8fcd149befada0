// Whether routers have fetched what their subnets need them to.
import json { Json }
import time { Date }
import ./lifetimes
import ./prefix { SubnetId }
import ./state { Campaign, LastAnswer, Name, State, Subnet }

pub type RouterState = current | behind | overdue | missing | dropped
pub RouterState is Json

pub data Waiting is Json { router: Text, state: RouterState }

// A stored subnet on one day, with all that its routers' states depend on but their answers.
pub data SubnetOnDay { campaign: Text, id: SubnetId, plan: Campaign, subnet: Subnet, today: Date }

pub fn SubnetOnDay.of(state: State, campaign: Str, id: SubnetId, today: Date) -> SubnetOnDay {
  (plan, subnet) = (state.campaign(campaign), state.subnet(campaign, id))
  SubnetOnDay { campaign, id, plan, subnet, today }
}

// Whether the subnet lists the router, or is in its last answer.
spec fn SubnetOnDay.has_router(self, state: State, router: Str) -> Bool {
  @subnet.lists(router)
    or state.last_answers.row(router) is some(answer)
      and answer.has_subnet(@campaign, @plan.instance, @id)
}

// The routers that have a state on the subnet, in name order.
pub fn SubnetOnDay.routers(self, state: State) -> List<Text> {
  claim every router: Text { result.has(router) == @has_router(state, router) }

  var names = state.routers_told_of(@campaign, @plan.instance, @id)
  for name in @subnet.routers { names.push_unique(name) }
  names.sort()
  names
}

// README.md's list of states, written apart from the code so that a slip in one isn't in the other.
spec fn SubnetOnDay.due_state(self, state: State, router: Str) -> RouterState {
  if not @subnet.lists(router) {
    :dropped
  } else if state.last_answers.row(router) is some(answer)
      and answer.subnets.get((@campaign, @id)) is some(told)
      and told.instance == @plan.instance {
    has_started = time.days_between(@plan.start_date, @today) >= 0
    has_new_prefix = told.new_prefix is some(net) and @plan.new_prefix.subnet(@id) == net
    if time.days_between(answer.date, @today) >= 2 {
      :overdue
    } else if (has_started and not has_new_prefix)
        or (@subnet.status is :retired and told.old_valid > 0) {
      :behind
    } else {
      :current
    }
  } else {
    :missing
  }
}

// The state of one of those routers.
pub fn SubnetOnDay.state_of(self, state: State, router: Str) -> RouterState {
  claim result == @due_state(state, router)

  // A router is only ever current by an answer of its own that it may still use.
  claim if result is :current {
    state.last_answers.row(router) is some(answer)
      and answer.subnets.has((@campaign, @id))
      and @today.start_of_day() < lifetimes.use_until(answer.date)
  }

  if not @subnet.routers.any(name => name == router) { return :dropped }

  // An answer can have thousands of subnets, which `get` would copy.
  state.last_answers.read(router, answer => @judge(answer)) else :missing
}

// The state of a router that the subnet lists, by its last answer.
fn SubnetOnDay.judge(self, answer: LastAnswer) -> RouterState {
  told = answer.subnets.get((@campaign, @id)) else return :missing
  if told.instance != @plan.instance { return :missing }
  if @today.start_of_day() >= lifetimes.use_until(answer.date) { return :overdue }

  (_, new_prefix) = @plan.prefixes_of(@id)
  if @plan.has_started(@today) and told.new_prefix != new_prefix { return :behind }
  if @subnet.status is :retired and told.old_valid > 0 { :behind } else { :current }
}

// The routers that aren't current, in name order.
pub fn SubnetOnDay.waiting_for(self, state: State) -> List<Waiting> {
  claim every router: Text {
    result.any(waiting => waiting.router == router)
      == (@has_router(state, router) and @due_state(state, router) is not :current)
  }

  claim every waiting in result { waiting.state == @due_state(state, waiting.router) }

  @routers(state)
    .map(router => Waiting { router, state: @state_of(state, router) })
    .filter(waiting => waiting.state is not :current)
}

// The routers that keep the subnet from becoming live or retired. Dropped ones don't, so that
// taking a dead router off is a way past it.
pub fn SubnetOnDay.blockers(self, state: State) -> List<Name> {
  claim every router in result { @subnet.lists(router) }
  claim every router in @subnet.routers {
    result.has(router) == (@due_state(state, router) is not :current)
  }

  @subnet.routers.filter(router => @state_of(state, router) is not :current)
}

// The campaign's subnets that the router has a state on.
pub fn subnets_of(state: State, campaign: Str, router: Str) -> Set<SubnetId> {
  plan = state.campaign(campaign)
  listed = state.subnets.all_with_key(it => it.router, router).under(campaign).keys()
  var ids = Set.of(listed.map(((_, id)) => id))
  _ = state.last_answers.read(router, answer => {
    for (name, id), told in answer.subnets {
      if name == campaign and told.instance == plan.instance { ids.add(id) }
    }
  })

  ids
}

spec fn SubnetOnDay.is_settled(self, state: State) -> Bool {
  every router: Text {
    if @has_router(state, router) { @due_state(state, router) is :current }
  }
}

// Whether none of the site's subnets is staged or waiting for a router.
pub fn is_ready(state: State, campaign: Str, site: Str, today: Date) -> Bool {
  claim every id: SubnetId {
    if succeeds
        and result
        and state.campaigns.row(campaign) is some(plan)
        and state.subnets.row((campaign, id)) is some(subnet)
        and subnet.site == site {
      subnet.status is not :staged
        and SubnetOnDay { campaign, id, plan, subnet, today }.is_settled(state)
    }
  }

  if state.count_subnets(campaign, site, :staged) > 0 { return false }
  for id in state.subnets_at(campaign, site) {
    if not SubnetOnDay.of(state, campaign, id, today).waiting_for(state).is_empty() { return false }
  }

  true
}
