// Subnets, with their routers, statuses and last fetched lifetimes.
part of state

pub type Routers = List<Name>
  where it.size <= 8 and Set.of(it).size == it.size, "must be at most 8 names, each listed once"

pub type Status = staged | live | retired
pub Status is Json

// A subnet that went live can be taken back, but its retirement is final, since that takes the old
// prefix's lifetimes to 0.
pub table Status.may_become(self, next: Status) -> Bool {
  :staged  | :retired => false
  :retired | :retired => true
  :retired | _        => false
  _        | _        => true
}

// The route and the store's rule both use that table, so only this would notice a slip in it.
claim every other: Status {
  Status.retired.may_become(other) == (other is :retired)
    and other.may_become(:retired) == (other is not :staged)
}

// `last_fetched` has the old prefix's lifetimes in the latest answer to any of its routers.
pub data Subnet {
  site: Name,
  routers: Routers,
  status: Status = :staged,
  last_fetched: Lifetimes? = none,
}

// Whether the subnet is at that site and has that status. None stands for any.
pub fn Subnet.matches(self, site: Name?, status: Status?) -> Bool {
  (site is none or site == @site) and (status is none or status == @status)
}

// Whether hosts are told, from now on, not to prefer the old prefix.
pub fn Subnet.is_deprecated(self) -> Bool { @status is :retired or @last_fetched?.preferred == 0 }

pub spec fn Subnet.lists(self, router: Str) -> Bool {
  any name in @routers { name == router }
}

pub data SubnetIndexes {
  router: store.Index<Text>,
  status: store.Index<(Text, Text, Text)>,  // by campaign, site and status
}

SubnetIndexes is store.Indexes<(Text, SubnetId), Subnet> {
  fn add_keys(edit self, key: (Text, SubnetId), subnet: Subnet) {
    claim every name: Text {
      @router.has(name) == ((old @router).has(name) or subnet.lists(name))
    }

    claim every wanted: (Text, Text, Text) {
      @status.has(wanted)
        == ((old @status).has(wanted) or wanted == (key.0, subnet.site, subnet.status.name))
    }

    @status.add((key.0, subnet.site, subnet.status.name))
    for name in subnet.routers { @router.add(name) }
  }
}

pub fn State.subnet(self, campaign: Str, id: SubnetId) -> Subnet {
  @subnets.get((campaign, id)) else fail error.not_found("There's no such subnet.")
}

pub fn State.count_subnets(self, campaign: Str, site: Str, status: Status) -> Int {
  @subnets.count_by(it => it.status, (campaign, site, status.name))
}

// The IDs of a site's subnets, in no particular order.
pub fn State.subnets_at(self, campaign: Str, site: Str) -> List<SubnetId> {
  claim every id: SubnetId {
    if @subnets.row((campaign, id)) is some(subnet) and subnet.site == site { result.has(id) }
  }

  @subnet_ids(campaign, site, :staged)
    + @subnet_ids(campaign, site, :live)
    + @subnet_ids(campaign, site, :retired)
}

fn State.subnet_ids(self, campaign: Str, site: Str, status: Status) -> List<SubnetId> {
  claim every id: SubnetId {
    if @subnets.row((campaign, id)) is some(subnet)
        and subnet.site == site
        and subnet.status == status {
      result.has(id)
    }
  }

  @subnets.all_with_key(it => it.status, (campaign, site, status.name)).keys().map(key => key.1)
}

pub fn State.has_subnets(self, campaign: Str, site: Str) -> Bool {
  claim every id: SubnetId {
    if @subnets.row((campaign, id)) is some(subnet) and subnet.site == site { result }
  }

  Status.all.any(status => @count_subnets(campaign, site, status) > 0)
}
