// What an engineer is shown of a subnet on one day, both in replies and in the sheet.
import time { Date }
import ./adverts { Adverts }
import ./prefix { Prefix, SubnetId }
import ./readiness { SubnetOnDay, Waiting }
import ./state { State, Subnet }

// `advertise` is what a router would get if it fetched now.
pub data SubnetFacts {
  subnet: Subnet,
  start_date: Date,
  cutover_date: Date,
  old_prefix: Prefix,
  new_prefix: Prefix,
  advertise: Adverts,
  waiting_for: List<Waiting>,
}

pub fn SubnetFacts.of(state: State, campaign: Str, id: SubnetId, today: Date) -> SubnetFacts {
  on_day = SubnetOnDay.of(state, campaign, id, today)
  waiting_for = on_day.waiting_for(state)
  SubnetOnDay { plan, subnet, .. } = take on_day
  site = state.site(campaign, subnet.site)
  (old_prefix, new_prefix) = plan.prefixes_of(id)
  advertise = adverts.on_day(today, plan, site, id, subnet)
  SubnetFacts {
    subnet,
    start_date: plan.start_date,
    cutover_date: site.cutover_date,
    old_prefix,
    new_prefix,
    advertise,
    waiting_for,
  }
}
