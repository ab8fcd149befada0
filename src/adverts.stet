// What a subnet's routers should advertise on a day.
import json { Json }
import time { Date }
import ./lifetimes { Lifetimes }
import ./prefix { Prefix, SubnetId }
import ./state { Campaign, Site, State, Subnet }

pub data Advert is Json { prefix: Prefix, lifetimes: Lifetimes }

// `new_prefix` is none until its start date.
pub data Adverts { old_prefix: Advert, new_prefix: Advert? }
pub Adverts is Json { writes_null = true }

// Whether this is the one right answer for the day. It's README.md's schedule, written apart from
// the code so that a slip in one isn't in the other.
pub spec fn Adverts.is_due(
  self,
  today: Date,
  plan: Campaign,
  site: Site,
  id: SubnetId,
  subnet: Subnet,
) -> Bool {
  (given, most) = (@old_prefix.lifetimes, subnet.last_fetched else plan.lifetimes)
  days = if subnet.status is :retired { 0 } else { time.days_between(today, site.cutover_date) }
  plan.old_prefix.subnet(id) == @old_prefix.prefix
    and given.valid == min(most.valid, max(days - 2, 0) * 86_400)
    and given.preferred == min(most.preferred, max(days - 3, 0) * 86_400)
    and (@new_prefix is not none) == (time.days_between(plan.start_date, today) >= 0)
    and if @new_prefix is some(advert) {
      plan.new_prefix.subnet(id) == advert.prefix and advert.lifetimes == plan.lifetimes
    } else {
      true
    }
}

// Whether this is the right answer for a stored subnet, by its own campaign and site.
pub spec fn Adverts.is_due_in(
  self,
  state: State,
  campaign: Str,
  id: SubnetId,
  today: Date,
) -> Bool {
  state.campaigns.row(campaign) is some(plan)
    and state.subnets.row((campaign, id)) is some(subnet)
    and state.sites.row((campaign, subnet.site)) is some(site)
    and @is_due(today, plan, site, id, subnet)
}

// Whether the store has this as the subnet's last answer, and its site answers for how long hosts
// could hold the old prefix by it.
pub spec fn Adverts.is_saved_in(
  self,
  state: State,
  campaign: Str,
  id: SubnetId,
  today: Date,
) -> Bool {
  given = @old_prefix.lifetimes
  state.subnets.row((campaign, id)) is some(subnet)
    and subnet.last_fetched == given
    and state.sites.row((campaign, subnet.site)) is some(site)
    and site.has_promised(given.expiry(today))
}

// Works out the day's answer without saving it, as for an engineer who is only looking.
pub fn on_day(today: Date, plan: Campaign, site: Site, id: SubnetId, subnet: Subnet) -> Adverts {
  claim result.is_due(today, plan, site, id, subnet)

  // Hosts always have a preferred prefix, unless the old one was given up before the new one began.
  claim if time.days_between(plan.start_date, site.cutover_date) >= 3
      and subnet.status is not :retired
      and subnet.last_fetched?.preferred != 0 {
    result.old_prefix.lifetimes.preferred > 0
      or (result.new_prefix is some(advert) and advert.lifetimes.preferred > 0)
  }

  // Starting from the last answer keeps lifetimes down if the cutover or the clock has moved since.
  ceiling = if subnet.status is :retired {
    lifetimes.withdrawn
  } else {
    subnet.last_fetched else plan.lifetimes
  }

  (old_net, new_net) = plan.prefixes_of(id)
  Adverts {
    old_prefix: Advert { prefix: old_net, lifetimes: ceiling.decayed(today, site.cutover_date) },
    new_prefix: if plan.has_started(today) {
      Advert { prefix: new_net, lifetimes: plan.lifetimes }
    } else {
      none
    },
  }
}

// Returns the day's answer for a router, and records it so that later answers and edits honor it.
pub fn issue(edit state: State, campaign: Str, id: SubnetId, today: Date) -> Adverts {
  claim if succeeds { result.is_due_in(old state, campaign, id, today) }
  claim if succeeds { result.is_saved_in(state, campaign, id, today) }

  // What was saved for any other subnet stays saved.
  claim every other: Adverts, other_campaign: Text, other_id: SubnetId {
    if (other_campaign != campaign or other_id != id)
        and other.is_saved_in(old state, other_campaign, other_id, today) {
      other.is_saved_in(state, other_campaign, other_id, today)
    }
  }

  var subnet = state.subnet(campaign, id), site = state.site(campaign, subnet.site)
  answer = on_day(today, state.campaign(campaign), site, id, subnet)
  given = answer.old_prefix.lifetimes
  if not site.has_promised(given.expiry(today)) {
    site.promised_until = given.expiry(today)
    state.sites.put((campaign, subnet.site), site)
  }

  if subnet.last_fetched != given {
    subnet.last_fetched = given
    state.subnets.put((campaign, id), subnet)
  }

  answer
}
