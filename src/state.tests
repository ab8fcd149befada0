// These tests break each rule in `State.rules` on purpose. The routes never do, so nothing else
// would notice if a rule were weakened or removed.

fn date(text: Str) -> Date { Date.parse(text) else panic("that's a date") }
fn net(text: Str) -> Prefix { Prefix.read(text) else panic("that's a prefix") }

const key: (Text, SubnetId) = ("move", SubnetId { bits: 0x2a })
const fetched = Lifetimes { preferred: 100, valid: 200 }

// One campaign, with a subnet at "oslo" that has been fetched, and no subnet at "bergen".
fn example() -> State {
  var state = State {}
  state.campaigns.insert("move", Campaign {
    old_prefix: net("2001:db8:a::/48"),
    new_prefix: net("2001:db8:b::/56"),
    start_date: date("2027-03-03"),
    lifetimes: lifetimes.usual,
  })

  cutover_date = date("2027-04-01")
  state.sites.insert(("move", "bergen"), Site { cutover_date })
  state.sites.insert(("move", "oslo"), Site {
    cutover_date,
    promised_until: cutover_date.start_of_day(),
  })

  state.subnets.insert(key, Subnet { site: "oslo", routers: ["r1"], last_fetched: fetched })
  state
}

fn is_allowed(make_edit: fn(edit State)) -> Bool {
  before = example()
  var after = copy before, tx = saved_state.fake_tx("ann", date("2027-03-01").start_of_day())
  make_edit(edit after)
  saved_state.run_rules(before, after, edit tx)
  tx.broken_rule is none
}

fn allows_campaign(make_edit: fn(edit Campaign)) -> Bool {
  is_allowed(state => {
    _ = state.campaigns.update("move", plan => make_edit(edit plan))
  })
}

fn allows_site(name: Str, make_edit: fn(edit Site)) -> Bool {
  is_allowed(state => {
    _ = state.sites.update(("move", name), site => make_edit(edit site))
  })
}

fn allows_subnet(make_edit: fn(edit Subnet)) -> Bool {
  is_allowed(state => {
    _ = state.subnets.update(key, subnet => make_edit(edit subnet))
  })
}

test "a campaign keeps its old prefix, and goes on suiting its sites and subnets" {
  expect allows_campaign(plan => { plan.new_prefix = net("2001:db8:c::/58") })
  expect not allows_campaign(plan => { plan.new_prefix = net("2001:db8:c::/59") })
  expect not allows_campaign(plan => { plan.old_prefix = net("2001:db8:c::/48") })
  expect not allows_campaign(plan => { plan.start_date = date("2027-03-30") })
}

test "nothing that's in use is removed" {
  expect is_allowed(state => state.sites.remove(("move", "bergen")))
  expect not is_allowed(state => state.sites.remove(("move", "oslo")))
  expect not is_allowed(state => state.subnets.remove(key))
  expect not is_allowed(state => {
    state.subnets.remove(key)
    _ = state.sites.remove_range(:all)
    state.campaigns.remove("move")
  })
}

fn allows_new_subnet(bits: u64, site: Name) -> Bool {
  is_allowed(state => state.subnets.insert(("move", SubnetId { bits }), Subnet {
    site,
    routers: [],
  }))
}

test "a subnet has a site, and its ID fits" {
  expect allows_new_subnet(0xff, "oslo")
  expect not allows_new_subnet(0x100, "oslo") and not allows_new_subnet(0xff, "rome")
}

test "a subnet's lifetimes never increase" {
  expect allows_subnet(subnet => { subnet.last_fetched = lifetimes.withdrawn })
  expect not allows_subnet(subnet => { subnet.last_fetched = Lifetimes { ..fetched, valid: 201 } })
  expect not allows_subnet(subnet => {
    subnet.last_fetched = Lifetimes { ..fetched, preferred: 101 }
  })

  expect not allows_subnet(subnet => { subnet.last_fetched = none })
}

test "a subnet is live before it's retired" {
  expect allows_subnet(subnet => { subnet.status = :live })
  expect not allows_subnet(subnet => { subnet.status = :retired })
}

test "a cutover comes after the start, and after all that was advertised" {
  expect allows_site("bergen", site => { site.cutover_date = date("2027-03-06") })
  expect not allows_site("bergen", site => { site.cutover_date = date("2027-03-05") })
  expect not allows_site("oslo", site => { site.cutover_date = date("2027-03-31") })
  expect not allows_site("oslo", site => { site.promised_until = none })
  expect not allows_subnet(subnet => { subnet.site = "bergen" })
}
