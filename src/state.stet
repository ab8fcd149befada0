// The stored data, and the rules that every change to it follows.
part state/campaigns, state/sites, state/subnets, state/fetches, state/deletions

import error
import json { Json }
import time { Date }
import server/saved_state { Tx }
import server/store
import ./lifetimes { Lifetimes }
import ./prefix { Prefix, SubnetId }

// A script's token has a lower role.
pub const engineer_role = 1

// Names go in paths and in routers' configuration, so they have one spelling and need no escaping.
pub type Name = Text
  where is_name(it),
    "must be 1 to 64 lower-case letters, digits, dots, dashes or underscores, from a letter or digit"

fn is_name(text: Str) -> Bool {
  text.size <= 64
    and text.get(0) is some('a'..='z' | '0'..='9')
    and text.bytes.all(byte => byte is 'a'..='z' | '0'..='9' | '.' | '-' | '_')
}

pub type State {
  pub campaigns: store.Table<Text, Campaign> = store.Table(),
  pub sites: store.Table<(Text, Text), Site> = store.Table(),  // by campaign and name
  pub subnets: store.Table<(Text, SubnetId), Subnet, store.InMemory, SubnetIndexes> = store.Table(),
  pub leftovers: store.Table<Text, Leftover> = store.Table(),

  // The `id` of each campaign that a router has fetched from, by router and campaign. These outlast
  // their campaign, which can have more routers than one change could remove.
  pub readonly fetched_from: store.Table<(Text, Text), Text> = store.Table(),

  // By router. Deleting a campaign leaves these alone too.
  pub readonly last_answers: store.Table<Text, LastAnswer, store.InMemory, AnswerIndexes> =
    store.Table(),
}

pub State is store.Tables

pub const database = saved_state.Database<State>.new()

// Whether the campaigns, the cutover dates and the statuses are the same as in `earlier`.
pub spec fn State.has_plan_of(self, earlier: State) -> Bool {
  (every name: Text { @campaigns.row(name) == earlier.campaigns.row(name) })
    and (every key: (Text, Text) {
      @sites.row(key)?.cutover_date == earlier.sites.row(key)?.cutover_date
    })
    and every key: (Text, SubnetId) {
      @subnets.row(key)?.status == earlier.subnets.row(key)?.status
    }
}

// What's true of all the saved rows, and not only of those that a change edits.
pub spec fn State.is_valid(self) -> Bool {
  (every key: (Text, Text) {
    if @sites.row(key) is some(site) {
      @campaigns.row(key.0) is some(plan)
        and time.days_between(plan.start_date, site.cutover_date) >= 3
    }
  })
    and every key: (Text, SubnetId) {
      if @subnets.row(key) is some(subnet) {
        @campaigns.row(key.0) is some(plan)
          and plan.has_room_for(key.1)
          and @sites.row((key.0, subnet.site)) is not none
      }
    }
}

pub proof fn new_state_is_valid() { claim State {}.is_valid() }

pub State is saved_state.Stored {
  fn rules(before: State, after: State, edit tx: Tx) {
    // A new table won't compile until it's listed here.
    State { campaigns, sites, subnets, leftovers, fetched_from: _, last_answers } = after
    today = time.date(tx.now)

    same_old_prefix = campaigns.all_changes(before.campaigns, (_, was, now) => {
      was is none or now is none or was?.old_prefix == now?.old_prefix
    })

    kept_same_old_prefix = tx.keeps_rule("a campaign's old prefix never changes", same_old_prefix)
    proved require kept_same_old_prefix

    same_id = campaigns.all_changes(before.campaigns, (_, was, now) => {
      was is none or now is none or was?.id == now?.id
    })

    kept_same_id = tx.keeps_rule("a campaign doesn't forget which routers fetched it", same_id)
    proved require kept_same_id

    // The new prefix is advertised with these, so this is what keeps its lifetimes from going up.
    never_longer = campaigns.all_changes(before.campaigns, (_, was, now) => {
      (some(earlier), some(later)) = (was, now) else return true
      later.lifetimes.is_within(earlier.lifetimes)
    })

    kept_never_longer = tx.keeps_rule("a campaign's lifetimes never increase", never_longer)
    proved require kept_never_longer

    // Campaigns from before this limit may be over it.
    within_a_year = campaigns.all_changes(before.campaigns, (_, was, now) => {
      (none, some(plan)) = (was, now) else return true
      plan.lifetimes.valid <= lifetimes.max_valid
    })

    kept_within_a_year =
      tx.keeps_rule("a new campaign's valid lifetime is at most a year", within_a_year)
    proved require kept_within_a_year

    // Campaigns from before this rule keep the prefixes that they have.
    routable = campaigns.all_changes(before.campaigns, (_, was, now) => {
      plan = now else return true
      (was?.old_prefix == plan.old_prefix or plan.old_prefix.is_routable())
        and (was?.new_prefix == plan.new_prefix or plan.new_prefix.is_routable())
    })

    kept_routable = tx.keeps_rule("a prefix that's entered is global or unique local", routable)
    proved require kept_routable

    start_is_final = campaigns.all_changes(before.campaigns, (_, was, now) => {
      (some(earlier), some(later)) = (was, now) else return true
      not earlier.has_started(today)
        or (later.new_prefix == earlier.new_prefix and later.start_date == earlier.start_date)
    })

    kept_start_is_final = tx.keeps_rule(
      "a campaign that has started keeps its new prefix and start date",
      start_is_final,
    )
    proved require kept_start_is_final

    // A new campaign's may be in the past, for a move that's under way.
    never_backdated = campaigns.all_changes(before.campaigns, (_, was, now) => {
      (some(earlier), some(later)) = (was, now) else return true
      later.start_date == earlier.start_date or later.start_date >= today
    })

    kept_never_backdated = tx.keeps_rule("a start date never moves into the past", never_backdated)
    proved require kept_never_backdated

    // A deletion's record goes by these, so they have to be what hosts were told of the new prefix.
    same_lifetimes = campaigns.all_changes(before.campaigns, (_, was, now) => {
      (some(earlier), some(later)) = (was, now) else return true
      not earlier.has_started(today) or later.lifetimes == earlier.lifetimes
    })

    kept_same_lifetimes =
      tx.keeps_rule("a campaign that has started keeps its lifetimes", same_lifetimes)
    proved require kept_same_lifetimes

    apart = campaigns.all_changes(before.campaigns, (name, _, now) => {
      plan = now else return true
      not plan.old_prefix.overlaps(plan.new_prefix) and not after.overlaps_another(name, plan)
    })

    kept_apart = tx.keeps_rule("no two prefixes overlap", apart)
    proved require kept_apart

    still_fits = campaigns.all_changes(before.campaigns, (name, _, now) => {
      plan = now else return sites.count_under(name) == 0 and subnets.count_under(name) == 0
      sites.all().under(name).values().all(site => plan.allows_cutover(site.cutover_date))
        and subnets.keys_in(:under(name)).all(((_, id)) => plan.has_room_for(id))
    })

    tx.guard_rule("a campaign that changes still suits its sites and subnets", still_fits)

    left_unused = campaigns.all_changes(before.campaigns, (name, was, now) => {
      (some(plan), none) = (was, now) else return true
      not plan.has_started(today) or not before.is_in_use(name, tx.now)
    })

    kept_left_unused =
      tx.keeps_rule("a campaign that has started isn't removed while it's in use", left_unused)
    proved require kept_left_unused

    leaves_record = campaigns.all_changes(before.campaigns, (name, was, now) => {
      (some(plan), none) = (was, now) else return true
      not plan.has_started(today)
        or not before.was_fetched(name)
        or leftovers.all().values().has(plan.leftover(today))
    })

    kept_leaves_record = tx.keeps_rule(
      "a fetched campaign that's removed after its start leaves its new prefix on record",
      leaves_record,
    )
    proved require kept_leaves_record

    leaves_promise = campaigns.all_changes(before.campaigns, (name, was, now) => {
      (some(plan), none) = (was, now) else return true
      held_until = before.latest_promise(name) else return true
      plan.has_started(today)
        or leftovers.all().values().has(Leftover { prefix: plan.old_prefix, held_until })
    })

    kept_leaves_promise = tx.keeps_rule(
      "a fetched campaign that's removed before its start leaves its old prefix on record",
      leaves_promise,
    )
    proved require kept_leaves_promise

    kept_leftovers = tx.keeps_rule(
      "what a removed campaign advertised stays on record",
      leftovers.all_old_rows(before.leftovers, _ => false),
    )
    proved require kept_leftovers

    after_leftovers = sites.all_changes(before.sites, ((campaign, _), was, now) => {
      site = now else return true
      if was?.cutover_date == site.cutover_date { return true }
      plan = campaigns.get(campaign) else return false
      held = after.held_until(plan.old_prefix) else return true
      held <= site.cutover_date.start_of_day()
    })

    kept_after_leftovers = tx.keeps_rule(
      "nothing that a removed campaign advertised outlasts a cutover",
      after_leftovers,
    )
    proved require kept_after_leftovers

    after_start = sites.all_changes(before.sites, ((campaign, _), was, now) => {
      site = now else return true
      if was?.cutover_date == site.cutover_date { return true }
      campaigns.get(campaign) is some(plan) and plan.allows_cutover(site.cutover_date)
    })

    kept_after_start =
      tx.keeps_rule("a site's cutover comes well after its campaign's start", after_start)
    proved require kept_after_start

    has_place = subnets.all_changes(before.subnets, ((campaign, id), _, now) => {
      subnet = now else return true
      campaigns.get(campaign) is some(plan)
        and plan.has_room_for(id)
        and sites.has((campaign, subnet.site))
    })

    kept_has_place = tx.keeps_rule("a subnet has a site, and its ID fits both prefixes", has_place)
    proved require kept_has_place

    never_up = subnets.all_changes(before.subnets, ((campaign, _), was, now) => {
      earlier = was?.last_fetched else return true
      if not campaigns.has(campaign) { return true }
      now?.last_fetched is some(later) and later.is_within(earlier)
    })

    kept_never_up = tx.keeps_rule("a subnet's lifetimes never increase", never_up)
    proved require kept_never_up

    in_order = subnets.all_changes(before.subnets, (_, was, now) => {
      (some(earlier), some(later)) = (was, now) else return true
      earlier.status.may_become(later.status)
    })

    kept_in_order =
      tx.keeps_rule("a subnet is live before it's retired, and then stays retired", in_order)
    proved require kept_in_order

    stays_preferred = subnets.all_changes(before.subnets, ((campaign, _), was, now) => {
      subnet = now else return true
      not subnet.is_deprecated()
        or (was is some(earlier) and earlier.is_deprecated())
        or (campaigns.get(campaign) is some(plan) and plan.has_started(today))
    })

    tx.guard_rule("the old prefix stays preferred until the new one starts", stays_preferred)

    routers_told = subnets.all_changes(before.subnets, (key, was, now) => {
      subnet = now else return true
      subnet.status is :staged
        or was?.status == subnet.status
        or subnet.routers.all(router => after.has_new_prefix(router, key, today))
    })

    kept_routers_told = tx.keeps_rule(
      "a subnet becomes live or retired only while its routers have the new prefix",
      routers_told,
    )
    proved require kept_routers_told

    in_time = sites.all_changes(before.sites, (_, was, now) => {
      site = now else return true
      site.keeps_its_promise() and site.has_promised(was?.promised_until)
    })

    kept_in_time = tx.keeps_rule("nothing that was advertised outlasts its site's cutover", in_time)
    proved require kept_in_time

    // The rule above only helps if `promised_until` keeps up with the subnets' lifetimes.
    is_promised = subnets.all_changes(before.subnets, ((campaign, _), was, now) => {
      subnet = now else return true
      given = subnet.last_fetched else return true
      was?.last_fetched == given
        or (sites.get((campaign, subnet.site)) is some(site)
          and site.has_promised(given.expiry(today)))
    })

    kept_is_promised = tx.keeps_rule("a site answers for what its subnets advertise", is_promised)
    proved require kept_is_promised

    promise_follows = subnets.all_changes(before.subnets, ((campaign, _), was, now) => {
      (some(earlier), some(later)) = (was, now) else return true
      promised = before.sites.get((campaign, earlier.site))?.promised_until
      earlier.last_fetched is none
        or earlier.site == later.site
        or (sites.get((campaign, later.site)) is some(site) and site.has_promised(promised))
    })

    kept_promise_follows =
      tx.keeps_rule("a subnet that moves takes what was advertised with it", promise_follows)
    proved require kept_promise_follows

    none_stranded = sites.all_changes(before.sites, ((campaign, name), _, now) => {
      now is not none or not after.has_subnets(campaign, name)
    })

    tx.guard_rule("a site isn't removed while it has subnets", none_stranded)

    by_script = last_answers.all_changes(before.last_answers, (_, _, now) => {
      answer = now else return true
      tx.role < engineer_role and answer.date == today
    })

    kept_by_script =
      tx.keeps_rule("a last answer is a script's, and has the day that it's saved", by_script)
    proved require kept_by_script

    // Only the tests that break a rule on purpose skip these.
    if not tx.skips_proof {
      proved require if before.is_valid() { after.is_valid() }
      proved require if before.is_valid() { stays_preferred }
    }
  }
}
