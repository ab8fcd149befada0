// The stored data, and the rules that every change to it follows.
import error
import json { Json }
import time { Date }
import server/saved_state { Tx }
import server/store
import ./lifetimes { Lifetimes }
import ./prefix { Prefix, SubnetId }

// A script's token has a lower role.
pub const engineer_role = 1

// Names go in paths and in routers' configuration, so they have one spelling and need no escaping.
pub type Name = Text
  where is_name(it),
    "must be 1 to 64 lower-case letters, digits, dots, dashes or underscores, from a letter or digit"

fn is_name(text: Str) -> Bool {
  text.size <= 64
    and text.get(0) is some('a'..='z' | '0'..='9')
    and text.bytes.all(byte => byte is 'a'..='z' | '0'..='9' | '.' | '-' | '_')
}

// What a prefix is advertised with when its cutover is far off, or it has none.
pub type FullLifetimes = Lifetimes where it.preferred > 0, "the preferred lifetime can't be 0"

// `id` tells a campaign from an earlier one of the same name. The oldest saved rows have none.
pub data Campaign {
  old_prefix: Prefix,
  new_prefix: Prefix,
  start_date: Date,
  lifetimes: FullLifetimes,
  id: Text = "",
}

pub fn Campaign.has_started(self, today: Date) -> Bool {
  claim result == (today.day_number() >= @start_date.day_number())

  time.days_between(@start_date, today) >= 0
}

// Whether the new prefix would start before the old one stopped being preferred.
pub fn Campaign.allows_cutover(self, cutover: Date) -> Bool {
  time.days_between(@start_date, cutover) >= lifetimes.min_overlap_days
}

pub fn Campaign.has_room_for(self, id: SubnetId) -> Bool {
  @old_prefix.has_room_for(id) and @new_prefix.has_room_for(id)
}

// Whether either of this campaign's prefixes overlaps either of the other's.
pub fn Campaign.overlaps(self, other: Campaign) -> Bool {
  claim result == any mine in [@old_prefix, @new_prefix] {
    any theirs in [other.old_prefix, other.new_prefix] { mine.overlaps(theirs) }
  }

  @old_prefix.overlaps(other.old_prefix)
    or @old_prefix.overlaps(other.new_prefix)
    or @new_prefix.overlaps(other.old_prefix)
    or @new_prefix.overlaps(other.new_prefix)
}

// A stored subnet's old /64 and its new one.
pub fn Campaign.prefixes_of(self, id: SubnetId) -> (Prefix, Prefix) {
  (some(old_net), some(new_net)) = (@old_prefix.subnet(id), @new_prefix.subnet(id))
    else panic("a stored subnet's ID fits both prefixes")
  (old_net, new_net)
}

// A prefix that a deleted campaign advertised, and the latest that a host could hold it for.
pub data Leftover { prefix: Prefix, held_until: Moment }

// What a started campaign leaves behind if it's deleted today. Its routers may have just fetched.
pub fn Campaign.leftover(self, today: Date) -> Leftover {
  claim result.prefix == @new_prefix
  claim result.held_until.micros()
    == today.start_of_day().micros() + 48h.micros() + @lifetimes.valid * 1_000_000

  held_until = @lifetimes.expiry(today) else panic("a campaign's lifetimes are above 0")
  Leftover { prefix: @new_prefix, held_until }
}

// `promised_until` is the latest that a host could hold the old prefix for, by the answers so far.
pub data Site { cutover_date: Date, promised_until: Moment? = none }

// Whether `promised_until` already covers a host that holds the old prefix until `expiry`.
pub fn Site.has_promised(self, expiry: Moment?) -> Bool {
  claim if result and expiry is some(held) { @promised_until is some(latest) and held <= latest }

  end = expiry else return true
  @promised_until is some(promised) and end <= promised
}

pub fn Site.keeps_its_promise(self) -> Bool {
  claim if result and @promised_until is some(latest) {
    latest.micros() <= @cutover_date.day_number() * 24h.micros()
  }

  promised = @promised_until else return true
  promised <= @cutover_date.start_of_day()
}

pub type Routers = List<Name>
  where it.size <= 8 and Set.of(it).size == it.size, "must be at most 8 names, each listed once"

pub type Status = staged | live | retired
pub Status is Json

// A subnet that went live can be taken back, but its retirement is final, since that takes the old
// prefix's lifetimes to 0.
pub table Status.may_become(self, next: Status) -> Bool {
  :staged  | :retired => false
  :retired | :retired => true
  :retired | _        => false
  _        | _        => true
}

// The route and the store's rule both use that table, so only this would notice a slip in it.
claim every other: Status {
  Status.retired.may_become(other) == (other is :retired)
    and other.may_become(:retired) == (other is not :staged)
}

// `last_fetched` has the old prefix's lifetimes in the latest answer to any of its routers.
pub data Subnet {
  site: Name,
  routers: Routers,
  status: Status = :staged,
  last_fetched: Lifetimes? = none,
}

// Whether the subnet is at that site and has that status. None stands for any.
pub fn Subnet.matches(self, site: Name?, status: Status?) -> Bool {
  (site is none or site == @site) and (status is none or status == @status)
}

// Whether hosts are told, from now on, not to prefer the old prefix.
pub fn Subnet.is_deprecated(self) -> Bool { @status is :retired or @last_fetched?.preferred == 0 }

pub spec fn Subnet.lists(self, router: Str) -> Bool {
  any name in @routers { name == router }
}

pub data SubnetIndexes {
  router: store.Index<Text>,
  status: store.Index<(Text, Text, Text)>,  // by campaign, site and status
}

SubnetIndexes is store.Indexes<(Text, SubnetId), Subnet> {
  fn add_keys(edit self, key: (Text, SubnetId), subnet: Subnet) {
    claim every name: Text {
      @router.has(name) == ((old @router).has(name) or subnet.lists(name))
    }

    claim every wanted: (Text, Text, Text) {
      @status.has(wanted)
        == ((old @status).has(wanted) or wanted == (key.0, subnet.site, subnet.status.name))
    }

    @status.add((key.0, subnet.site, subnet.status.name))
    for name in subnet.routers { @router.add(name) }
  }
}

// What an answer said of one subnet: its new /64 if it had that, and the old one's valid lifetime.
pub data Told { campaign_id: Text, new_prefix: Prefix?, old_valid: lifetimes.Seconds }

// The latest answer that a router's script got. Its subnets are by campaign and ID.
pub data LastAnswer { date: Date, subnets: Map<(Text, SubnetId), Told> }

pub spec fn LastAnswer.has_subnet(self, campaign: Str, campaign_id: Str, id: SubnetId) -> Bool {
  @subnets.get((campaign, id)) is some(told) and told.campaign_id == campaign_id
}

// A subnet is found by its campaign's name and `id`, since the oldest campaigns share an `id`.
pub data AnswerIndexes { subnet: store.Index<(Text, Text, SubnetId)> }

AnswerIndexes is store.Indexes<Text, LastAnswer> {
  fn add_keys(edit self, _router: Text, answer: LastAnswer) {
    claim every key: (Text, Text, SubnetId) {
      @subnet.has(key) == ((old @subnet).has(key) or answer.has_subnet(key.0, key.1, key.2))
    }

    for (campaign, id), told in answer.subnets { @subnet.add((campaign, told.campaign_id, id)) }
  }
}

pub type State {
  pub campaigns: store.Table<Text, Campaign> = store.Table(),
  pub sites: store.Table<(Text, Text), Site> = store.Table(),  // by campaign and name
  pub subnets: store.Table<(Text, SubnetId), Subnet, store.InMemory, SubnetIndexes> = store.Table(),
  pub leftovers: store.Table<Text, Leftover> = store.Table(),

  // The `id` of each campaign that a router has fetched from, by router and campaign. These outlast
  // their campaign, which can have more routers than one change could remove.
  pub readonly fetched_from: store.Table<(Text, Text), Text> = store.Table(),

  // By router. Deleting a campaign leaves these alone too.
  pub readonly last_answers: store.Table<Text, LastAnswer, store.InMemory, AnswerIndexes> =
    store.Table(),
}

pub State is store.Tables

pub const database = saved_state.Database<State>.new()

pub fn State.campaign(self, name: Str) -> Campaign {
  @campaigns.get(name) else fail error.not_found("There's no such campaign.")
}

pub fn State.site(self, campaign: Str, name: Str) -> Site {
  @sites.get((campaign, name)) else fail error.not_found("There's no such site.")
}

pub fn State.subnet(self, campaign: Str, id: SubnetId) -> Subnet {
  @subnets.get((campaign, id)) else fail error.not_found("There's no such subnet.")
}

pub fn State.count_subnets(self, campaign: Str, site: Str, status: Status) -> Int {
  @subnets.count_by(it => it.status, (campaign, site, status.name))
}

// The IDs of a site's subnets, in no particular order.
pub fn State.subnets_at(self, campaign: Str, site: Str) -> List<SubnetId> {
  claim every id: SubnetId {
    if @subnets.row((campaign, id)) is some(subnet) and subnet.site == site { result.has(id) }
  }

  @subnet_ids(campaign, site, :staged)
    + @subnet_ids(campaign, site, :live)
    + @subnet_ids(campaign, site, :retired)
}

fn State.subnet_ids(self, campaign: Str, site: Str, status: Status) -> List<SubnetId> {
  claim every id: SubnetId {
    if @subnets.row((campaign, id)) is some(subnet)
        and subnet.site == site
        and subnet.status == status {
      result.has(id)
    }
  }

  @subnets.all_with_key(it => it.status, (campaign, site, status.name)).keys().map(key => key.1)
}

pub fn State.has_subnets(self, campaign: Str, site: Str) -> Bool {
  claim every id: SubnetId {
    if @subnets.row((campaign, id)) is some(subnet) and subnet.site == site { result }
  }

  Status.all.any(status => @count_subnets(campaign, site, status) > 0)
}

// Whether the plan overlaps a campaign other than the one with this name.
fn State.overlaps_another(self, name: Str, plan: Campaign) -> Bool {
  claim result == any other_name: Text {
    other_name != name and @campaigns.row(other_name) is some(other) and plan.overlaps(other)
  }

  for row in @campaigns.all() {
    if row.key() != name and plan.overlaps(row.value()) {
      // This names the campaign that the claim asks for, which the prover is slow to find.
      prove @campaigns.row(row.key()) is some(found) and plan.overlaps(found)
      return true
    }
  }

  false
}

// Whether a router or a host may still depend on the campaign's old prefix.
pub fn State.is_in_use(self, campaign: Str, now: Moment) -> Bool {
  claim every name: Text {
    if @sites.row((campaign, name))?.promised_until is some(promised) and now < promised { result }
  }

  claim every id: SubnetId {
    if @subnets.row((campaign, id)) is some(subnet) and subnet.last_fetched is not none {
      result or subnet.status is :retired
    }
  }

  for row in @sites.all().under(campaign) {
    if row.value().promised_until is some(promised) and now < promised { return true }
  }

  for row in @subnets.all().under(campaign) {
    if row.value().last_fetched is not none and row.value().status is not :retired { return true }
  }

  false
}

// Whether any of the campaign's subnets has been in an answer.
pub fn State.was_fetched(self, campaign: Str) -> Bool {
  claim result == any id: SubnetId {
    @subnets.row((campaign, id)) is some(subnet) and subnet.last_fetched is not none
  }

  for row in @subnets.all().under(campaign) {
    if row.value().last_fetched is not none { return true }
  }

  false
}

// Whether there's a campaign with this name, and the router has fetched one of its subnets.
pub spec fn State.has_fetched(self, router: Str, campaign: Str) -> Bool {
  @campaigns.row(campaign) is some(plan) and @fetched_from.row((router, campaign)) == plan.id
}

// Whether the router has fetched a subnet of a campaign that still exists.
pub fn State.knows_router(self, router: Str) -> Bool {
  claim result == any campaign: Text { @has_fetched(router, campaign) }

  for row in @campaigns.all() {
    if @fetched_from.get((router, row.key())) == row.value().id { return true }
  }

  false
}

// Records that the router has fetched a subnet of each of these campaigns.
pub fn State.note_fetch(edit self, router: Str, campaigns: [Text]) {
  claim identical(self, State { ..old self, fetched_from: @fetched_from })
  claim every campaign in campaigns { @has_fetched(router, campaign) }

  claim every key: (Text, Text) {
    @fetched_from.row(key) == (old @fetched_from).row(key)
      or (key.0 == router and campaigns.has(key.1))
  }

  for campaign in campaigns {
    plan = @campaigns.get(campaign) else panic("a stored subnet has a campaign")
    if @fetched_from.get((router, campaign)) != plan.id {
      @fetched_from.put((router, campaign), plan.id)
    }
  }
}

// Whether the router's last answer is still in use, and has this subnet's new prefix.
fn State.has_new_prefix(self, router: Str, key: (Text, SubnetId), today: Date) -> Bool {
  claim result
    == (@campaigns.row(key.0) is some(campaign)
      and @last_answers.row(router) is some(last)
      and today.start_of_day() < lifetimes.use_until(last.date)
      and last.subnets.get(key) is some(given)
      and given.campaign_id == campaign.id
      and given.new_prefix is not none
      and given.new_prefix == campaign.new_prefix.subnet(key.1))

  plan = @campaigns.get(key.0) else return false
  found = @last_answers.read(router, answer => {
    time.days_between(answer.date, today) < 2
      and answer.subnets.get(key) is some(told)
      and told.campaign_id == plan.id
      and told.new_prefix is some(net)
      and plan.new_prefix.subnet(key.1) == net
  })

  found == true
}

// The routers whose last answers have this subnet.
pub fn State.routers_told_of(self, campaign: Str, campaign_id: Str, id: SubnetId) -> List<Text> {
  claim every router: Text {
    result.has(router)
      == (@last_answers.row(router) is some(answer)
        and answer.has_subnet(campaign, campaign_id, id))
  }

  @last_answers.all_with_key(it => it.subnet, (campaign, campaign_id, id)).keys()
}

pub fn State.note_answer(edit self, router: Str, take answer: LastAnswer) {
  @last_answers.put(router, answer)
}

pub fn State.forget_answer(edit self, router: Str) { @last_answers.remove(router) }

// The latest that a host could hold the campaign's old prefix for, at any of its sites.
pub fn State.latest_promise(self, campaign: Str) -> Moment? {
  claim every name: Text {
    if @sites.row((campaign, name))?.promised_until is some(promised) {
      result is some(latest) and promised <= latest
    }
  }

  claim if result is some(latest) {
    any key: (Text, Text) {
      key.0 == campaign and @sites.row(key)?.promised_until == latest
    }
  }

  var latest: Moment? = none
  keys = @sites.keys_in(:under(campaign))
  for done, key in keys {
    invariant every i in 0..done {
      if @sites.row(keys[i])?.promised_until is some(promised) {
        latest is some(end) and promised <= end
      }
    }

    if @sites.get(key)?.promised_until is some(promised) {
      latest = max(latest else promised, promised)
    }
  }

  latest
}

// The latest that a host could hold any part of the prefix for, by deleted campaigns' answers.
pub fn State.held_until(self, net: Prefix) -> Moment? {
  claim every id: Text {
    if @leftovers.row(id) is some(left) and left.prefix.overlaps(net) {
      result is some(latest) and left.held_until <= latest
    }
  }

  claim if result is some(latest) {
    any id: Text {
      @leftovers.row(id) is some(left) and left.prefix.overlaps(net) and left.held_until == latest
    }
  }

  var latest: Moment? = none
  all = @leftovers.all().values()
  for done, left in all {
    invariant every i in 0..done {
      if all[i].prefix.overlaps(net) { latest is some(end) and all[i].held_until <= end }
    }

    if left.prefix.overlaps(net) { latest = max(latest else left.held_until, left.held_until) }
  }

  latest
}

// Whether the campaigns, the cutover dates and the statuses are the same as in `earlier`.
pub spec fn State.has_plan_of(self, earlier: State) -> Bool {
  (every name: Text { @campaigns.row(name) == earlier.campaigns.row(name) })
    and (every key: (Text, Text) {
      @sites.row(key)?.cutover_date == earlier.sites.row(key)?.cutover_date
    })
    and every key: (Text, SubnetId) {
      @subnets.row(key)?.status == earlier.subnets.row(key)?.status
    }
}

// What's true of all the saved rows, and not only of those that a change edits.
pub spec fn State.is_valid(self) -> Bool {
  (every key: (Text, Text) {
    if @sites.row(key) is some(site) {
      @campaigns.row(key.0) is some(plan)
        and time.days_between(plan.start_date, site.cutover_date) >= 3
    }
  })
    and every key: (Text, SubnetId) {
      if @subnets.row(key) is some(subnet) {
        @campaigns.row(key.0) is some(plan)
          and plan.has_room_for(key.1)
          and @sites.row((key.0, subnet.site)) is not none
      }
    }
}

pub proof fn new_state_is_valid() { claim State {}.is_valid() }

pub State is saved_state.Stored {
  fn rules(before: State, after: State, edit tx: Tx) {
    // A new table won't compile until it's listed here.
    State { campaigns, sites, subnets, leftovers, fetched_from: _, last_answers } = after
    today = time.date(tx.now)

    same_old_prefix = campaigns.all_changes(before.campaigns, (_, was, now) => {
      was is none or now is none or was?.old_prefix == now?.old_prefix
    })

    kept_same_old_prefix = tx.keeps_rule("a campaign's old prefix never changes", same_old_prefix)
    proved require kept_same_old_prefix

    same_id = campaigns.all_changes(before.campaigns, (_, was, now) => {
      was is none or now is none or was?.id == now?.id
    })

    kept_same_id = tx.keeps_rule("a campaign doesn't forget which routers fetched it", same_id)
    proved require kept_same_id

    // The new prefix is advertised with these, so this is what keeps its lifetimes from going up.
    never_longer = campaigns.all_changes(before.campaigns, (_, was, now) => {
      (some(earlier), some(later)) = (was, now) else return true
      later.lifetimes.is_within(earlier.lifetimes)
    })

    kept_never_longer = tx.keeps_rule("a campaign's lifetimes never increase", never_longer)
    proved require kept_never_longer

    // Campaigns from before this limit may be over it.
    within_a_year = campaigns.all_changes(before.campaigns, (_, was, now) => {
      (none, some(plan)) = (was, now) else return true
      plan.lifetimes.valid <= lifetimes.max_valid
    })

    kept_within_a_year =
      tx.keeps_rule("a new campaign's valid lifetime is at most a year", within_a_year)
    proved require kept_within_a_year

    // Campaigns from before this rule keep the prefixes that they have.
    routable = campaigns.all_changes(before.campaigns, (_, was, now) => {
      plan = now else return true
      (was?.old_prefix == plan.old_prefix or plan.old_prefix.is_routable())
        and (was?.new_prefix == plan.new_prefix or plan.new_prefix.is_routable())
    })

    kept_routable = tx.keeps_rule("a prefix that's entered is global or unique local", routable)
    proved require kept_routable

    start_is_final = campaigns.all_changes(before.campaigns, (_, was, now) => {
      (some(earlier), some(later)) = (was, now) else return true
      not earlier.has_started(today)
        or (later.new_prefix == earlier.new_prefix and later.start_date == earlier.start_date)
    })

    kept_start_is_final = tx.keeps_rule(
      "a campaign that has started keeps its new prefix and start date",
      start_is_final,
    )
    proved require kept_start_is_final

    // A new campaign's may be in the past, for a move that's under way.
    never_backdated = campaigns.all_changes(before.campaigns, (_, was, now) => {
      (some(earlier), some(later)) = (was, now) else return true
      later.start_date == earlier.start_date or later.start_date >= today
    })

    kept_never_backdated = tx.keeps_rule("a start date never moves into the past", never_backdated)
    proved require kept_never_backdated

    // A deletion's record goes by these, so they have to be what hosts were told of the new prefix.
    same_lifetimes = campaigns.all_changes(before.campaigns, (_, was, now) => {
      (some(earlier), some(later)) = (was, now) else return true
      not earlier.has_started(today) or later.lifetimes == earlier.lifetimes
    })

    kept_same_lifetimes =
      tx.keeps_rule("a campaign that has started keeps its lifetimes", same_lifetimes)
    proved require kept_same_lifetimes

    apart = campaigns.all_changes(before.campaigns, (name, _, now) => {
      plan = now else return true
      not plan.old_prefix.overlaps(plan.new_prefix) and not after.overlaps_another(name, plan)
    })

    kept_apart = tx.keeps_rule("no two prefixes overlap", apart)
    proved require kept_apart

    still_fits = campaigns.all_changes(before.campaigns, (name, _, now) => {
      plan = now else return sites.count_under(name) == 0 and subnets.count_under(name) == 0
      sites.all().under(name).values().all(site => plan.allows_cutover(site.cutover_date))
        and subnets.keys_in(:under(name)).all(((_, id)) => plan.has_room_for(id))
    })

    tx.guard_rule("a campaign that changes still suits its sites and subnets", still_fits)

    left_unused = campaigns.all_changes(before.campaigns, (name, was, now) => {
      (some(plan), none) = (was, now) else return true
      not plan.has_started(today) or not before.is_in_use(name, tx.now)
    })

    kept_left_unused =
      tx.keeps_rule("a campaign that has started isn't removed while it's in use", left_unused)
    proved require kept_left_unused

    leaves_record = campaigns.all_changes(before.campaigns, (name, was, now) => {
      (some(plan), none) = (was, now) else return true
      not plan.has_started(today)
        or not before.was_fetched(name)
        or leftovers.all().values().has(plan.leftover(today))
    })

    kept_leaves_record = tx.keeps_rule(
      "a fetched campaign that's removed after its start leaves its new prefix on record",
      leaves_record,
    )
    proved require kept_leaves_record

    leaves_promise = campaigns.all_changes(before.campaigns, (name, was, now) => {
      (some(plan), none) = (was, now) else return true
      held_until = before.latest_promise(name) else return true
      plan.has_started(today)
        or leftovers.all().values().has(Leftover { prefix: plan.old_prefix, held_until })
    })

    kept_leaves_promise = tx.keeps_rule(
      "a fetched campaign that's removed before its start leaves its old prefix on record",
      leaves_promise,
    )
    proved require kept_leaves_promise

    kept_leftovers = tx.keeps_rule(
      "what a removed campaign advertised stays on record",
      leftovers.all_old_rows(before.leftovers, _ => false),
    )
    proved require kept_leftovers

    after_leftovers = sites.all_changes(before.sites, ((campaign, _), was, now) => {
      site = now else return true
      if was?.cutover_date == site.cutover_date { return true }
      plan = campaigns.get(campaign) else return false
      held = after.held_until(plan.old_prefix) else return true
      held <= site.cutover_date.start_of_day()
    })

    kept_after_leftovers = tx.keeps_rule(
      "nothing that a removed campaign advertised outlasts a cutover",
      after_leftovers,
    )
    proved require kept_after_leftovers

    after_start = sites.all_changes(before.sites, ((campaign, _), was, now) => {
      site = now else return true
      if was?.cutover_date == site.cutover_date { return true }
      campaigns.get(campaign) is some(plan) and plan.allows_cutover(site.cutover_date)
    })

    kept_after_start =
      tx.keeps_rule("a site's cutover comes well after its campaign's start", after_start)
    proved require kept_after_start

    has_place = subnets.all_changes(before.subnets, ((campaign, id), _, now) => {
      subnet = now else return true
      campaigns.get(campaign) is some(plan)
        and plan.has_room_for(id)
        and sites.has((campaign, subnet.site))
    })

    kept_has_place = tx.keeps_rule("a subnet has a site, and its ID fits both prefixes", has_place)
    proved require kept_has_place

    never_up = subnets.all_changes(before.subnets, ((campaign, _), was, now) => {
      earlier = was?.last_fetched else return true
      if not campaigns.has(campaign) { return true }
      now?.last_fetched is some(later) and later.is_within(earlier)
    })

    kept_never_up = tx.keeps_rule("a subnet's lifetimes never increase", never_up)
    proved require kept_never_up

    in_order = subnets.all_changes(before.subnets, (_, was, now) => {
      (some(earlier), some(later)) = (was, now) else return true
      earlier.status.may_become(later.status)
    })

    kept_in_order =
      tx.keeps_rule("a subnet is live before it's retired, and then stays retired", in_order)
    proved require kept_in_order

    stays_preferred = subnets.all_changes(before.subnets, ((campaign, _), was, now) => {
      subnet = now else return true
      not subnet.is_deprecated()
        or (was is some(earlier) and earlier.is_deprecated())
        or (campaigns.get(campaign) is some(plan) and plan.has_started(today))
    })

    tx.guard_rule("the old prefix stays preferred until the new one starts", stays_preferred)

    routers_told = subnets.all_changes(before.subnets, (key, was, now) => {
      subnet = now else return true
      subnet.status is :staged
        or was?.status == subnet.status
        or subnet.routers.all(router => after.has_new_prefix(router, key, today))
    })

    kept_routers_told = tx.keeps_rule(
      "a subnet becomes live or retired only while its routers have the new prefix",
      routers_told,
    )
    proved require kept_routers_told

    in_time = sites.all_changes(before.sites, (_, was, now) => {
      site = now else return true
      site.keeps_its_promise() and site.has_promised(was?.promised_until)
    })

    kept_in_time = tx.keeps_rule("nothing that was advertised outlasts its site's cutover", in_time)
    proved require kept_in_time

    // The rule above only helps if `promised_until` keeps up with the subnets' lifetimes.
    is_promised = subnets.all_changes(before.subnets, ((campaign, _), was, now) => {
      subnet = now else return true
      given = subnet.last_fetched else return true
      was?.last_fetched == given
        or (sites.get((campaign, subnet.site)) is some(site)
          and site.has_promised(given.expiry(today)))
    })

    kept_is_promised = tx.keeps_rule("a site answers for what its subnets advertise", is_promised)
    proved require kept_is_promised

    promise_follows = subnets.all_changes(before.subnets, ((campaign, _), was, now) => {
      (some(earlier), some(later)) = (was, now) else return true
      promised = before.sites.get((campaign, earlier.site))?.promised_until
      earlier.last_fetched is none
        or earlier.site == later.site
        or (sites.get((campaign, later.site)) is some(site) and site.has_promised(promised))
    })

    kept_promise_follows =
      tx.keeps_rule("a subnet that moves takes what was advertised with it", promise_follows)
    proved require kept_promise_follows

    none_stranded = sites.all_changes(before.sites, ((campaign, name), _, now) => {
      now is not none or not after.has_subnets(campaign, name)
    })

    tx.guard_rule("a site isn't removed while it has subnets", none_stranded)

    by_script = last_answers.all_changes(before.last_answers, (_, _, now) => {
      answer = now else return true
      tx.role < engineer_role and answer.date == today
    })

    kept_by_script =
      tx.keeps_rule("a last answer is a script's, and has the day that it's saved", by_script)
    proved require kept_by_script

    // Only the tests that break a rule on purpose skip these.
    if not tx.skips_proof {
      proved require if before.is_valid() { after.is_valid() }
      proved require if before.is_valid() { stays_preferred }
    }
  }
}
