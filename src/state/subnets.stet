// Subnets, with their routers, statuses and last fetched lifetimes.
part of state

pub type Routers = List<Name>
  where it.size <= 8 and Set.of(it).size == it.size, "must be at most 8 names, each listed once"

pub type Status = staged | live | retired
pub Status is Json

// A subnet that went live can be taken back, but its retirement is final, since that takes the old
// prefix's lifetimes to 0.
pub table Status.may_become(self, next: Status) -> Bool {
  :staged  | :retired => false
  :retired | :retired => true
  :retired | _        => false
  _        | _        => true
}

// The route and the store's rule both use that table, so only this would notice a slip in it.
claim every other: Status {
  Status.retired.may_become(other) == (other is :retired)
    and other.may_become(:retired) == (other is not :staged)
}

// `last_fetched` has the old prefix's lifetimes in the latest answer to any of its routers.
pub data Subnet {
  site: Name,
  routers: Routers,
  status: Status = :staged,
  last_fetched: Lifetimes? = none,
}

// Whether the subnet is at that site and has that status. None stands for any.
pub fn Subnet.matches(self, site: Name?, status: Status?) -> Bool {
  (site is none or site == @site) and (status is none or status == @status)
}

// Whether hosts are told, from now on, not to prefer the old prefix.
pub fn Subnet.is_deprecated(self) -> Bool { @status is :retired or @last_fetched?.preferred == 0 }

pub spec fn Subnet.lists(self, router: Str) -> Bool {
  any name in @routers { name == router }
}

pub data SubnetIndexes {
  router: store.Index<Text>,
  status: store.Index<(Text, Text, Text)>,  // by campaign, site and status
}

SubnetIndexes is store.Indexes<(Text, SubnetId), Subnet> {
  fn add_keys(edit self, key: (Text, SubnetId), subnet: Subnet) {
    claim every name: Text {
      @router.has(name) == ((old @router).has(name) or subnet.lists(name))
    }

    claim every wanted: (Text, Text, Text) {
      (campaign, _) = key
      @status.has(wanted)
        == ((old @status).has(wanted) or wanted == (campaign, subnet.site, subnet.status.name))
    }

    (campaign, _) = key
    @status.add((campaign, subnet.site, subnet.status.name))
    for name in subnet.routers { @router.add(name) }
  }
}

pub fn State.subnet(self, campaign: Str, id: SubnetId) -> Subnet {
  @subnets.get((campaign, id)) else fail error.not_found("There's no such subnet.")
}

pub fn State.count_subnets(self, campaign: Str, site: Str, status: Status) -> Int {
  @subnets.count_by(it => it.status, (campaign, site, status.name))
}

// The IDs of a site's subnets, in no particular order.
pub fn State.subnets_at(self, campaign: Str, site: Str) -> List<SubnetId> {
  claim every id: SubnetId {
    if @subnets.row((campaign, id)) is some(subnet) and subnet.site == site { result.has(id) }
  }

  @subnet_ids(campaign, site, :staged)
    + @subnet_ids(campaign, site, :live)
    + @subnet_ids(campaign, site, :retired)
}

fn State.subnet_ids(self, campaign: Str, site: Str, status: Status) -> List<SubnetId> {
  claim every id: SubnetId {
    if @subnets.row((campaign, id)) is some(subnet)
        and subnet.site == site
        and subnet.status == status {
      result.has(id)
    }
  }

  @subnets.all_with_key(it => it.status, (campaign, site, status.name)).keys().map(((_, id)) => id)
}

pub fn State.has_subnets(self, campaign: Str, site: Str) -> Bool {
  claim every id: SubnetId {
    if @subnets.row((campaign, id)) is some(subnet) and subnet.site == site { result }
  }

  Status.all.any(status => @count_subnets(campaign, site, status) > 0)
}

inline fn subnet_site_rules(before: State, after: State, edit tx: Tx) {
  has_site_and_room = after.subnets.all_changes(before.subnets, ((campaign, id), _, now) => {
    subnet = now else return true
    after.campaigns.get(campaign) is some(plan)
      and plan.has_room_for(id)
      and after.sites.has((campaign, subnet.site))
  })

  kept_has_site_and_room =
    tx.keeps_rule("a subnet has a site, and its ID fits both prefixes", has_site_and_room)
  proved require kept_has_site_and_room

  promise_follows_subnet = after.subnets.all_changes(before.subnets, ((campaign, _), was, now) => {
    (some(earlier), some(later)) = (was, now) else return true
    promised = before.sites.get((campaign, earlier.site))?.promised_until
    earlier.last_fetched is none
      or earlier.site == later.site
      or (after.sites.get((campaign, later.site)) is some(site) and site.has_promised(promised))
  })

  kept_promise_follows_subnet =
    tx.keeps_rule("a subnet that moves takes what was advertised with it", promise_follows_subnet)
  proved require kept_promise_follows_subnet
}

inline fn subnet_status_rules(before: State, after: State, edit tx: Tx) {
  today = time.date(tx.now)

  status_in_order = after.subnets.all_changes(before.subnets, (_, was, now) => {
    (some(earlier), some(later)) = (was, now) else return true
    earlier.status.may_become(later.status)
  })

  kept_status_in_order =
    tx.keeps_rule("a subnet is live before it's retired, and then stays retired", status_in_order)
  proved require kept_status_in_order

  routers_have_new_prefix = after.subnets.all_changes(
    before.subnets,
    ((campaign, id), was, now) => {
      subnet = now else return true
      subnet.status is :staged
        or was?.status == subnet.status
        or subnet.routers.all(router => after.has_new_prefix(router, campaign, id, today))
    },
  )

  kept_routers_have_new_prefix = tx.keeps_rule(
    "a subnet becomes live or retired only while its routers have the new prefix",
    routers_have_new_prefix,
  )
  proved require kept_routers_have_new_prefix
}

inline fn subnet_lifetime_rules(before: State, after: State, edit tx: Tx) {
  today = time.date(tx.now)

  lifetimes_never_rise = after.subnets.all_changes(before.subnets, ((campaign, _), was, now) => {
    earlier = was?.last_fetched else return true
    if not after.campaigns.has(campaign) { return true }
    now?.last_fetched is some(later) and later.is_within(earlier)
  })

  kept_lifetimes_never_rise =
    tx.keeps_rule("a subnet's lifetimes never increase", lifetimes_never_rise)
  proved require kept_lifetimes_never_rise

  // A cutover waits for `promised_until`, which only helps if that keeps up with these lifetimes.
  lifetimes_promised = after.subnets.all_changes(before.subnets, ((campaign, _), was, now) => {
    subnet = now else return true
    given = subnet.last_fetched else return true
    was?.last_fetched == given
      or (after.sites.get((campaign, subnet.site)) is some(site)
        and site.has_promised(given.expiry(today)))
  })

  kept_lifetimes_promised =
    tx.keeps_rule("a site answers for what its subnets advertise", lifetimes_promised)
  proved require kept_lifetimes_promised

  preferred_until_start = after.subnets.all_changes(before.subnets, ((campaign, _), was, now) => {
    subnet = now else return true
    not subnet.is_deprecated()
      or (was is some(earlier) and earlier.is_deprecated())
      or (after.campaigns.get(campaign) is some(plan) and plan.has_started(today))
  })

  tx.guard_rule("the old prefix stays preferred until the new one starts", preferred_until_start)

  // This one's proof needs `is_valid`. Only the tests that break a rule on purpose skip it.
  if not tx.skips_proof {
    proved require if before.is_valid() { preferred_until_start }
  }
}
