// Sites. Each has a cutover date, and answers for the lifetimes that its subnets advertised.
part of state

// `promised_until` is the latest that a host could hold the old prefix for, by the answers so far.
pub data Site { cutover_date: Date, promised_until: Moment? = none }

// Whether `promised_until` already covers a host that holds the old prefix until `expiry`.
pub fn Site.has_promised(self, expiry: Moment?) -> Bool {
  claim if result and expiry is some(held) { @promised_until is some(latest) and held <= latest }

  end = expiry else return true
  @promised_until is some(promised) and end <= promised
}

pub fn Site.keeps_its_promise(self) -> Bool {
  claim if result and @promised_until is some(latest) {
    latest.micros() <= @cutover_date.day_number() * 24h.micros()
  }

  promised = @promised_until else return true
  promised <= @cutover_date.start_of_day()
}

pub fn State.site(self, campaign: Str, name: Str) -> Site {
  @sites.get((campaign, name)) else fail error.not_found("There's no such site.")
}

// Refuses with 404 unless the campaign exists, and the site too if one is given.
pub fn State.check_exists(self, campaign: Str, site: Name? = none) {
  _ = @campaign(campaign)
  if site is some(name) { _ = @site(campaign, name) }
}

inline fn site_rules(before: State, after: State, edit tx: Tx) {
  cutover_after_leftovers = after.sites.all_changes(before.sites, ((campaign, _), was, now) => {
    site = now else return true
    if was?.cutover_date == site.cutover_date { return true }
    plan = after.campaigns.get(campaign) else return false
    held = after.held_until(plan.old_prefix) else return true
    held <= site.cutover_date.start_of_day()
  })

  kept_cutover_after_leftovers = tx.keeps_rule(
    "nothing that a removed campaign advertised outlasts a cutover",
    cutover_after_leftovers,
  )
  proved require kept_cutover_after_leftovers

  cutover_after_start = after.sites.all_changes(before.sites, ((campaign, _), was, now) => {
    site = now else return true
    if was?.cutover_date == site.cutover_date { return true }
    after.campaigns.get(campaign) is some(plan) and plan.allows_cutover(site.cutover_date)
  })

  kept_cutover_after_start =
    tx.keeps_rule("a site's cutover comes well after its campaign's start", cutover_after_start)
  proved require kept_cutover_after_start

  cutover_after_promise = after.sites.all_changes(before.sites, (_, was, now) => {
    site = now else return true
    site.keeps_its_promise() and site.has_promised(was?.promised_until)
  })

  kept_cutover_after_promise =
    tx.keeps_rule("nothing that was advertised outlasts its site's cutover", cutover_after_promise)
  proved require kept_cutover_after_promise

  empty_when_removed = after.sites.all_changes(before.sites, ((campaign, name), _, now) => {
    now is not none or not after.has_subnets(campaign, name)
  })

  tx.guard_rule("a site isn't removed while it has subnets", empty_when_removed)
}
