// Moves subnets from router to router, in campaigns that come and go. A router with no subnet has
// to be told so if it may be advertising one, and an empty answer mustn't wipe any other.
import server/scenarios { power_loss, start }
import ./scenes {
  add_campaign, add_site, add_subnet, engineer, fetch_for, set_routers, with_server,
}

with scenarios

// Each campaign has one subnet. None has started, so each can be deleted at any time.
type Campaign = a | b
type Router = r1 | r2 | r3

type Step =
  | give(Campaign, Router, Router)
  | clear(Campaign)
  | fetch(Router)
  | redo(Campaign)
  | restart

type Steps = List<Step> where it.size <= 20

data Plan { routers: List<Router> = [], fetched_by: List<Router> = [] }
type Model { plans: List<Plan> = [Plan {}, Plan {}] }

fn enter(campaign: Campaign) {
  name = campaign.name
  expect add_campaign(name, "2001:db8:{name}0::/48", "2001:db8:{name}1::/48").status() == 201
  expect add_site("oslo", campaign: name).status() == 201
  expect add_subnet("1", routers: [], campaign: name).status() == 201
}

fn Model.give(edit self, campaign: Campaign, routers: List<Router>) {
  set_routers("1", routers.map(router => copy router.name), campaign.name)
  @plans[Int(campaign)].routers = routers
}

fn Model.count_subnets(self, router: Router) -> Int { @plans.count(it => it.routers.has(router)) }

fn Model.fetch(edit self, router: Router) {
  (reply, count) = (fetch_for(router.name), @count_subnets(router))
  if count > 0 or @plans.any(plan => plan.fetched_by.has(router)) {
    expect reply.status() == 200 and reply.int_at("subnets.size") == count
  } else {
    expect reply.status() == 404
  }

  for edit plan in @plans {
    if plan.routers.has(router) { plan.fetched_by.push(router) }
  }
}

fn Model.take_step(edit self, step: Step) {
  match step {
    :give(campaign, one, other) => @give(campaign, if one == other { [one] } else { [one, other] })
    :clear(campaign) => @give(campaign, [])
    :fetch(router) => @fetch(router)
    :redo(campaign) => {
      expect engineer().delete("/campaigns/{campaign}").status() == 204
      enter(campaign)
      @plans[Int(campaign)] = Plan {}
    }
    :restart => {
      power_loss()
      start([])
    }
  }
}

test "an answer is empty just if the router has no subnet, and fetched from a campaign that exists" (
  steps: Steps,
) {
  set_time_limit(5m)
  with_server(() => {
    for campaign in Campaign.all { enter(campaign) }
    var model = Model {}
    opening = [Step.give(:a, :r1, :r2), :give(:b, :r1, :r2), :fetch(:r1)]
    for step in opening + steps + [:clear(:a), :clear(:b), :redo(:a), :redo(:b)] {
      model.take_step(step)
      for router in Router.all {
        if model.count_subnets(router) == 0 { model.fetch(router) }
      }
    }
  })
}
