// These tests break each rule in `State.rules` on purpose. The routes never do, so nothing else
// would notice if a rule were weakened or removed.
import ./readiness { SubnetOnDay }

fn date(text: Str) -> Date { Date.parse(text) else panic("that's a date") }
fn net(text: Str) -> Prefix { Prefix.read(text) else panic("that's a prefix") }

const id_2a = SubnetId { bits: 0x2a }
const fetched = Lifetimes { preferred: 100, valid: 200 }

fn told_new_prefix() -> Told {
  Told { instance: "", new_prefix: net("2001:db8:b:2a::/64"), old_valid: fetched.valid }
}

fn State.tell(edit self, router: Str, told: Told) {
  @note_answer(router, LastAnswer {
    date: date("2027-03-03"),
    subnets: Map.of_pairs([(("move", id_2a), told)]),
  })
}

// One campaign, with a subnet at "oslo" that has been fetched, and no subnet at "bergen".
fn example() -> State {
  var state = State {}
  state.campaigns.insert("move", Campaign {
    old_prefix: net("2001:db8:a::/48"),
    new_prefix: net("2001:db8:b::/56"),
    start_date: date("2027-03-03"),
    lifetimes: lifetimes.usual,
  })

  cutover_date = date("2027-04-01")
  state.sites.insert(("move", "bergen"), Site { cutover_date })
  state.sites.insert(("move", "oslo"), Site {
    cutover_date,
    promised_until: cutover_date.start_of_day(),
  })

  state.subnets.insert(("move", id_2a), Subnet {
    site: "oslo",
    routers: ["r1"],
    last_fetched: fetched,
  })

  state.tell("r1", told_new_prefix())
  state
}

// Makes a change at the start of a day, and returns the name of the rule that refuses it, if any.
// The tests compare names, so that one rule can't hide the loss of another.
fn refusal_of(before: State, today: Str, make_edit: fn(edit State), role: Int = 0) -> Text? {
  var after = copy before, tx = saved_state.fake_tx("ann", date(today).start_of_day(), role)
  make_edit(edit after)
  saved_state.run_rules(before, after, edit tx)
  tx.broken_rule.map(broken => "{broken}")
}

fn change(make_edit: fn(edit State)) -> Text? { refusal_of(example(), "2027-03-01", make_edit) }

fn change_campaign_on(today: Str, make_edit: fn(edit Campaign)) -> Text? {
  refusal_of(example(), today, state => {
    _ = state.campaigns.update("move", plan => make_edit(edit plan))
  })
}

fn change_campaign(make_edit: fn(edit Campaign)) -> Text? {
  change_campaign_on("2027-03-01", make_edit)
}

fn change_site(name: Str, make_edit: fn(edit Site)) -> Text? {
  change(state => {
    _ = state.sites.update(("move", name), site => make_edit(edit site))
  })
}

fn State.edit_subnet(edit self, make_edit: fn(edit Subnet)) {
  _ = @subnets.update(("move", id_2a), subnet => make_edit(edit subnet))
}

fn change_subnet_on(today: Str, make_edit: fn(edit Subnet)) -> Text? {
  refusal_of(example(), today, state => state.edit_subnet(make_edit))
}

fn change_subnet(make_edit: fn(edit Subnet)) -> Text? { change_subnet_on("2027-03-01", make_edit) }

test "a campaign keeps its old prefix" {
  expect change_campaign(plan => { plan.old_prefix = net("2001:db8:c::/48") })
    == "a campaign's old prefix never changes"
}

test "a campaign keeps its instance" {
  expect change_campaign(plan => { plan.instance = "other" })
    == "a campaign doesn't forget which routers fetched it"
}

test "a campaign's lifetimes never increase" {
  full = lifetimes.usual
  expect change_campaign(plan => { plan.lifetimes = fetched }) is none
  raised = each(
    Lifetimes { ..full, preferred: full.preferred + 1 },
    Lifetimes { ..full, valid: full.valid + 1 },
  )
  expect change_campaign(plan => { plan.lifetimes = raised })
    == "a campaign's lifetimes never increase"
}

test "the new prefix and its start are final from the start date" {
  rule = "a campaign that has started keeps its new prefix and start date"
  (other_prefix, other_start) = (net("2001:db8:c::/56"), date(each("2027-03-02", "2027-03-10")))
  expect change_campaign_on("2027-03-02", plan => { plan.new_prefix = other_prefix }) is none
  expect change_campaign_on("2027-03-02", plan => { plan.start_date = other_start }) is none
  expect change_campaign_on("2027-03-03", plan => { plan.new_prefix = other_prefix }) == rule
  expect change_campaign_on("2027-03-03", plan => { plan.start_date = other_start }) == rule
}

test "a start date never moves into the past, but a new campaign's may be there" {
  rule = "a start date never moves into the past"
  expect change_campaign(plan => { plan.start_date = date("2027-03-01") }) is none
  expect change_campaign(plan => { plan.start_date = date("2027-02-28") }) == rule

  under_way = refusal_of(example(), "2027-03-10", state => {
    add_campaign(edit state, "next", "2001:db8:c::/48", "2001:db8:d::/48")
  })

  expect under_way is none
}

test "a campaign's lifetimes are final from the start date" {
  full = lifetimes.usual
  shorter = each(
    Lifetimes { ..full, preferred: full.preferred - 1 },
    Lifetimes { ..full, valid: full.valid - 1 },
  )
  expect change_campaign_on("2027-03-02", plan => { plan.lifetimes = shorter }) is none
  expect change_campaign_on("2027-03-03", plan => { plan.lifetimes = shorter })
    == "a campaign that has started keeps its lifetimes"
}

fn add_campaign(edit state: State, name: Str, from: Str, to: Str) {
  plan = example().campaigns.get("move") else panic("the example has it")
  state.campaigns.insert(name, Campaign { ..plan, old_prefix: net(from), new_prefix: net(to) })
}

fn State.set_valid_lifetime(edit self, campaign: Str, valid: lifetimes.Seconds) {
  _ = @campaigns.update(campaign, plan => { plan.lifetimes = Lifetimes { preferred: 1, valid } })
}

fn add_with_valid_lifetime(valid: lifetimes.Seconds) -> Text? {
  change(state => {
    add_campaign(edit state, "next", "2001:db8:c::/48", "2001:db8:d::/48")
    state.set_valid_lifetime("next", valid)
  })
}

test "a new campaign's valid lifetime is at most a year, but a saved one's may be longer" {
  expect add_with_valid_lifetime(31_536_000) is none
  expect add_with_valid_lifetime(31_536_001) == "a new campaign's valid lifetime is at most a year"

  var saved = example()
  saved.set_valid_lifetime("move", 2_592_000_000)
  postponed = refusal_of(saved, "2027-03-01", state => {
    _ = state.campaigns.update("move", plan => { plan.start_date = date("2027-03-04") })
  })

  expect postponed is none
}

test "a prefix that's entered is global or unique local, but a saved one needn't be" {
  rule = "a prefix that's entered is global or unique local"
  expect change(state => add_campaign(edit state, "next", "fe80::/10", "fd00::/8")) == rule
  expect change(state => add_campaign(edit state, "next", "fd00::/8", "ff02::/16")) == rule
  expect change_campaign(plan => { plan.new_prefix = net("ff02::/16") }) == rule

  var saved = example()
  add_campaign(edit saved, "odd", "fe80::/10", "ff02::/16")
  postponed = refusal_of(saved, "2027-03-01", state => {
    _ = state.campaigns.update("odd", plan => { plan.start_date = date("2027-03-04") })
  })

  expect postponed is none
}

test "no two prefixes overlap, in one campaign or across them" {
  rule = "no two prefixes overlap"
  (free, also_free) = ("2001:db8:c::/48", "2001:db8:b:100::/56")
  expect change(state => add_campaign(edit state, "next", free, also_free)) is none
  expect change_campaign(plan => { plan.new_prefix = net("2001:db8:a:100::/56") }) == rule

  // These are under the example's old prefix, and over its new one.
  for taken in ["2001:db8:a:100::/56", "2001:db8:b::/48"] {
    expect change(state => add_campaign(edit state, "next", taken, free)) == rule
    expect change(state => add_campaign(edit state, "next", free, taken)) == rule
  }

  both_at_once = change(state => {
    add_campaign(edit state, "next", free, also_free)
    add_campaign(edit state, "last", free, "2001:db8:d::/48")
  })

  expect both_at_once == rule
}

test "a campaign goes on suiting its sites and subnets" {
  rule = "a campaign that changes still suits its sites and subnets"
  expect change_campaign(plan => { plan.new_prefix = net("2001:db8:c::/58") }) is none
  expect change_campaign(plan => { plan.new_prefix = net("2001:db8:c::/59") }) == rule
  expect change_campaign(plan => { plan.start_date = date("2027-03-29") }) is none
  expect change_campaign(plan => { plan.start_date = date("2027-03-30") }) == rule
  expect change(state => state.campaigns.remove("move")) == rule
}

fn remove_without_trace(edit state: State) {
  state.subnets.remove(("move", id_2a))
  _ = state.sites.remove_range(:all)
  state.campaigns.remove("move")
}

// What the example leaves if it's removed on this day.
fn leftover_on(today: Str) -> Leftover {
  Leftover { prefix: net("2001:db8:b::/56"), held_until: date(today).start_of_day() + 24h * 32 }
}

fn remove_on(before: State, today: Str, left: Leftover? = none) -> Text? {
  refusal_of(before, today, state => {
    remove_without_trace(edit state)
    state.leftovers.insert("1", left else leftover_on(today))
  })
}

fn retired_example() -> State {
  var state = example()
  state.edit_subnet(subnet => { subnet.status = :retired })
  state
}

test "a campaign that has started is removed only once it's both retired and expired" {
  rule = "a campaign that has started isn't removed while it's in use"
  expect remove_on(example(), "2027-03-03") == rule
  expect remove_on(example(), "2027-04-01") == rule
  expect remove_on(retired_example(), "2027-03-31") == rule
  expect remove_on(retired_example(), "2027-04-01") is none
}

test "a fetched campaign that's removed after its start leaves its new prefix on record" {
  rule = "a fetched campaign that's removed after its start leaves its new prefix on record"
  today = "2027-04-01"
  expect refusal_of(retired_example(), today, remove_without_trace) == rule

  right = leftover_on(today)
  expect remove_on(retired_example(), today, Leftover {
    ..right,
    held_until: right.held_until - 1s,
  }) == rule

  expect remove_on(retired_example(), today, Leftover { ..right, prefix: net("2001:db8:a::/48") })
    == rule
}

test "a fetched campaign that's removed before its start leaves its old prefix on record" {
  rule = "a fetched campaign that's removed before its start leaves its old prefix on record"
  today = "2027-03-02"
  right = Leftover { prefix: net("2001:db8:a::/48"), held_until: date("2027-04-01").start_of_day() }
  expect remove_on(example(), today, right) is none
  expect refusal_of(example(), today, remove_without_trace) == rule

  wrong = each(
    Leftover { ..right, held_until: right.held_until - 1s },
    Leftover { ..right, prefix: net("2001:db8:a::/56") },
    Leftover { ..right, prefix: net("2001:db8:b::/56") },
  )
  expect remove_on(example(), today, wrong) == rule
}

// Makes a change when hosts may hold `held` until just after 20 March begins.
fn change_with_leftover(held: Str, make_edit: fn(edit State)) -> Text? {
  var before = example()
  held_until = date("2027-03-20").start_of_day() + 1s
  before.leftovers.insert("1", Leftover { prefix: net(held), held_until })
  before.leftovers.insert("2", Leftover { prefix: net(held), held_until: held_until - 24h * 5 })
  refusal_of(before, "2027-03-01", make_edit)
}

test "what a removed campaign advertised stays on record" {
  expect change_with_leftover("2001:db8:a::/48", state => state.leftovers.remove("1"))
    == "what a removed campaign advertised stays on record"
}

fn cut_over_after_leftover(held: Str, site: Str, cutover: Str) -> Text? {
  change_with_leftover(held, state => {
    state.sites.put(("move", site), Site { cutover_date: date(cutover) })
  })
}

test "a cutover waits for what a removed campaign advertised of any part of the old prefix" {
  site = each("bergen", "rome")  // One is moved, and the other is new.
  for held in ["2001:db8:a::/48", "2001:db8:a:ff00::/56", "2001:db8::/32"] {
    expect cut_over_after_leftover(held, site, "2027-03-21") is none
    expect cut_over_after_leftover(held, site, "2027-03-20")
      == "nothing that a removed campaign advertised outlasts a cutover"
  }

  expect cut_over_after_leftover("2001:db8:b::/56", site, "2027-03-20") is none
}

test "only an empty site is removed" {
  expect change(state => state.sites.remove(("move", "bergen"))) is none
  expect change(state => state.sites.remove(("move", "oslo")))
    == "a site isn't removed while it has subnets"
}

fn add_subnet(bits: u64, site: Name) -> Text? {
  change(state => state.subnets.insert(("move", SubnetId { bits }), Subnet { site, routers: [] }))
}

test "a subnet has a site, and its ID fits" {
  rule = "a subnet has a site, and its ID fits both prefixes"
  expect add_subnet(0xff, "oslo") is none
  expect add_subnet(0x100, "oslo") == rule and add_subnet(0xff, "rome") == rule
}

test "a subnet's lifetimes never increase" {
  rule = "a subnet's lifetimes never increase"
  expect change_subnet(subnet => { subnet.last_fetched = Lifetimes { preferred: 1, valid: 1 } })
    is none
  expect change_subnet_on("2027-03-03", subnet => { subnet.last_fetched = lifetimes.withdrawn })
    is none
  for raised in [Lifetimes { ..fetched, valid: 201 }, Lifetimes { ..fetched, preferred: 101 }] {
    expect change_subnet(subnet => { subnet.last_fetched = raised }) == rule
  }

  expect change_subnet(subnet => { subnet.last_fetched = none }) == rule
  expect change(state => state.subnets.remove(("move", id_2a))) == rule
}

test "a subnet is live before it's retired, and then stays retired" {
  rule = "a subnet is live before it's retired, and then stays retired"
  expect change_subnet(subnet => { subnet.status = :live }) is none
  expect change_subnet(subnet => { subnet.status = :retired }) == rule
  for status in [Status.staged, :live] {
    revived = refusal_of(retired_example(), "2027-03-03", state => {
      state.edit_subnet(subnet => { subnet.status = status })
    })

    expect revived == rule
  }
}

test "the old prefix stays preferred until the new one starts" {
  (today, expected) = each(
    ("2027-03-02", some("the old prefix stays preferred until the new one starts")),
    ("2027-03-03", none),
  )
  expect change_subnet_on(today, subnet => {
    subnet.last_fetched = Lifetimes { ..fetched, preferred: 0 }
  }) == expected

  var live = example()
  live.edit_subnet(subnet => { subnet.status = :live })
  expect refusal_of(live, today, state => state.edit_subnet(subnet => { subnet.status = :retired }))
    == expected
}

test "a cutover comes well after the start" {
  expect change_site("bergen", site => { site.cutover_date = date("2027-03-06") }) is none
  expect change_site("bergen", site => { site.cutover_date = date("2027-03-05") })
    == "a site's cutover comes well after its campaign's start"
}

test "a cutover comes after all that was advertised" {
  rule = "nothing that was advertised outlasts its site's cutover"
  expect change_site("oslo", site => { site.cutover_date = date("2027-03-31") }) == rule
  expect change_site("oslo", site => { site.promised_until = none }) == rule
  expect change_subnet(subnet => { subnet.site = "bergen" })
    == "a subnet that moves takes what was advertised with it"
}

// Saves a fetch of a new subnet at "bergen", with a promise for this long after 3 March begins,
// which is when a router has to stop repeating the answer.
fn fetch_at_bergen(promised: Duration?) -> Text? {
  change(state => {
    subnet = Subnet { site: "bergen", routers: ["r1"], last_fetched: fetched }
    state.subnets.insert(("move", SubnetId { bits: 1 }), subnet)
    _ = state.sites.update(("move", "bergen"), site => {
      site.promised_until = promised.map(length => date("2027-03-03").start_of_day() + length)
    })
  })
}

test "a site answers for what its subnets advertise" {
  rule = "a site answers for what its subnets advertise"
  expect fetch_at_bergen(200s) is none
  expect fetch_at_bergen(199s) == rule and fetch_at_bergen(none) == rule

  // A shorter lifetime that's fetched later can still outlast the promise.
  late = refusal_of(example(), "2027-03-30", state => {
    state.edit_subnet(subnet => { subnet.last_fetched = Lifetimes { preferred: 0, valid: 1 } })
  })

  expect late == rule
}

// Saves an empty answer on 3 March.
fn save_answer(dated: Str, role: Int) -> Text? {
  answer = LastAnswer { date: date(dated), subnets: Map() }
  refusal_of(example(), "2027-03-03", state => state.note_answer("r1", answer), role)
}

test "a last answer is a script's, and has the day that it's saved" {
  rule = "a last answer is a script's, and has the day that it's saved"
  expect save_answer("2027-03-03", 0) is none
  expect save_answer("2027-03-03", engineer_role) == rule
  expect save_answer(each("2027-03-02", "2027-03-04"), 0) == rule
}

// Lists a second router, which was told this on 3 March, and moves the subnet on from `from`.
fn advance(from: Status, today: Str, told: Told?) -> Text? {
  var before = example()
  before.edit_subnet(subnet => { (subnet.status, subnet.routers) = (from, ["r1", "r2"]) })
  if told is some(given) { before.tell("r2", given) }
  refusal_of(before, today, state => {
    state.edit_subnet(subnet => {
      subnet.status = if from is :staged { :live } else { :retired }
    })
  })
}

test "a subnet becomes live or retired only while its routers have the new prefix" {
  rule = "a subnet becomes live or retired only while its routers have the new prefix"
  (from, right) = (each(Status.staged, :live), told_new_prefix())
  expect advance(from, "2027-03-04", right) is none
  expect advance(from, "2027-03-05", right) == rule
  expect advance(from, "2027-03-04", none) == rule

  wrong = each(
    Told { ..right, new_prefix: none },
    Told { ..right, new_prefix: net("2001:db8:c:2a::/64") },
    Told { ..right, instance: "deleted" },
  )
  expect advance(from, "2027-03-04", wrong) == rule

  born_live = Subnet { site: "oslo", routers: ["r1"], status: :live }
  expect change(state => state.subnets.insert(("move", SubnetId { bits: 1 }), born_live)) == rule
}

// No route can make such campaigns any more, so a scene can't test this.
test "two of the oldest campaigns, which have no instance, don't share their routers" {
  var state = example()
  add_campaign(edit state, "next", "2001:db8:c::/48", "2001:db8:d::/48")
  state.subnets.insert(("next", id_2a), Subnet { site: "oslo", routers: [] })
  expect SubnetOnDay.of(state, "next", id_2a, date("2027-03-03")).routers(state) == []
  expect readiness.subnets_of(state, "next", "r1").is_empty()
}
