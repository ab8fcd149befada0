// Campaigns. Each is one move from an old prefix to a new one.
part of state

// What a prefix is advertised with when its cutover is far off, or it has none.
pub type FullLifetimes = Lifetimes where it.preferred > 0, "the preferred lifetime can't be 0"

// `instance` tells a campaign from an earlier one of the same name. The oldest rows have none.
pub data Campaign {
  old_prefix: Prefix,
  new_prefix: Prefix,
  start_date: Date,
  lifetimes: FullLifetimes,
  instance: Text = "",
}

pub Campaign is store.Row { instance as "id" }

pub fn Campaign.has_started(self, today: Date) -> Bool {
  claim result == (today.day_number() >= @start_date.day_number())

  time.days_between(@start_date, today) >= 0
}

// Whether the new prefix would start before the old one stopped being preferred.
pub fn Campaign.allows_cutover(self, cutover: Date) -> Bool {
  time.days_between(@start_date, cutover) >= lifetimes.min_days_to_cutover
}

pub fn Campaign.has_room_for(self, id: SubnetId) -> Bool {
  @old_prefix.has_room_for(id) and @new_prefix.has_room_for(id)
}

// Whether either of this campaign's prefixes overlaps either of the other's.
pub fn Campaign.overlaps(self, other: Campaign) -> Bool {
  claim result == any mine in [@old_prefix, @new_prefix] {
    any theirs in [other.old_prefix, other.new_prefix] { mine.overlaps(theirs) }
  }

  @old_prefix.overlaps(other.old_prefix)
    or @old_prefix.overlaps(other.new_prefix)
    or @new_prefix.overlaps(other.old_prefix)
    or @new_prefix.overlaps(other.new_prefix)
}

// A stored subnet's old /64 and its new one.
pub fn Campaign.prefixes_of(self, id: SubnetId) -> (Prefix, Prefix) {
  (some(old_net), some(new_net)) = (@old_prefix.subnet(id), @new_prefix.subnet(id))
    else panic("a stored subnet's ID fits both prefixes")
  (old_net, new_net)
}

pub fn State.campaign(self, name: Str) -> Campaign {
  @campaigns.get(name) else fail error.not_found("There's no such campaign.")
}

// Whether the plan overlaps a campaign other than the one with this name.
fn State.overlaps_another(self, name: Str, plan: Campaign) -> Bool {
  claim result == any other_name: Text {
    other_name != name and @campaigns.row(other_name) is some(other) and plan.overlaps(other)
  }

  for row in @campaigns.all() {
    if row.key() != name and plan.overlaps(row.value()) {
      // This names the campaign that the claim asks for, which the prover is slow to find.
      prove @campaigns.row(row.key()) is some(found) and plan.overlaps(found)
      return true
    }
  }

  false
}

inline fn campaign_prefix_rules(before: State, after: State, edit tx: Tx) {
  same_old_prefix = after.campaigns.all_changes(before.campaigns, (_, was, now) => {
    was is none or now is none or was?.old_prefix == now?.old_prefix
  })

  kept_same_old_prefix = tx.keeps_rule("a campaign's old prefix never changes", same_old_prefix)
  proved require kept_same_old_prefix

  // Campaigns from before this rule keep the prefixes that they have.
  prefixes_routable = after.campaigns.all_changes(before.campaigns, (_, was, now) => {
    plan = now else return true
    (was?.old_prefix == plan.old_prefix or plan.old_prefix.is_routable())
      and (was?.new_prefix == plan.new_prefix or plan.new_prefix.is_routable())
  })

  kept_prefixes_routable =
    tx.keeps_rule("a prefix that's entered is global or unique local", prefixes_routable)
  proved require kept_prefixes_routable

  prefixes_apart = after.campaigns.all_changes(before.campaigns, (name, _, now) => {
    plan = now else return true
    not plan.old_prefix.overlaps(plan.new_prefix) and not after.overlaps_another(name, plan)
  })

  kept_prefixes_apart = tx.keeps_rule("no two prefixes overlap", prefixes_apart)
  proved require kept_prefixes_apart
}

inline fn campaign_lifetime_rules(before: State, after: State, edit tx: Tx) {
  today = time.date(tx.now)

  // The new prefix is advertised with these, so this is what keeps its lifetimes from going up.
  lifetimes_never_rise = after.campaigns.all_changes(before.campaigns, (_, was, now) => {
    (some(earlier), some(later)) = (was, now) else return true
    later.lifetimes.is_within(earlier.lifetimes)
  })

  kept_lifetimes_never_rise =
    tx.keeps_rule("a campaign's lifetimes never increase", lifetimes_never_rise)
  proved require kept_lifetimes_never_rise

  // Campaigns from before this limit may be over it.
  valid_within_a_year = after.campaigns.all_changes(before.campaigns, (_, was, now) => {
    (none, some(plan)) = (was, now) else return true
    plan.lifetimes.valid <= lifetimes.max_valid
  })

  kept_valid_within_a_year =
    tx.keeps_rule("a new campaign's valid lifetime is at most a year", valid_within_a_year)
  proved require kept_valid_within_a_year

  // A deletion's record goes by these, so they have to be what hosts were told of the new prefix.
  lifetimes_are_final = after.campaigns.all_changes(before.campaigns, (_, was, now) => {
    (some(earlier), some(later)) = (was, now) else return true
    not earlier.has_started(today) or later.lifetimes == earlier.lifetimes
  })

  kept_lifetimes_are_final =
    tx.keeps_rule("a campaign that has started keeps its lifetimes", lifetimes_are_final)
  proved require kept_lifetimes_are_final
}

inline fn campaign_edit_rules(before: State, after: State, edit tx: Tx) {
  today = time.date(tx.now)

  same_instance = after.campaigns.all_changes(before.campaigns, (_, was, now) => {
    was is none or now is none or was?.instance == now?.instance
  })

  kept_same_instance =
    tx.keeps_rule("a campaign doesn't forget which routers fetched it", same_instance)
  proved require kept_same_instance

  start_is_final = after.campaigns.all_changes(before.campaigns, (_, was, now) => {
    (some(earlier), some(later)) = (was, now) else return true
    not earlier.has_started(today)
      or (later.new_prefix == earlier.new_prefix and later.start_date == earlier.start_date)
  })

  kept_start_is_final =
    tx.keeps_rule("a campaign that has started keeps its new prefix and start date", start_is_final)
  proved require kept_start_is_final

  // A new campaign's may be in the past, for a move that's under way.
  start_not_backdated = after.campaigns.all_changes(before.campaigns, (_, was, now) => {
    (some(earlier), some(later)) = (was, now) else return true
    later.start_date == earlier.start_date or later.start_date >= today
  })

  kept_start_not_backdated =
    tx.keeps_rule("a start date never moves into the past", start_not_backdated)
  proved require kept_start_not_backdated

  suits_sites_and_subnets = after.campaigns.all_changes(before.campaigns, (name, _, now) => {
    plan =
      now else return after.sites.count_under(name) == 0 and after.subnets.count_under(name) == 0
    after.sites.all().under(name).values().all(site => plan.allows_cutover(site.cutover_date))
      and after.subnets.keys_in(:under(name)).all(((_, id)) => plan.has_room_for(id))
  })

  tx.guard_rule(
    "a campaign that changes still suits its sites and subnets",
    suits_sites_and_subnets,
  )
}
