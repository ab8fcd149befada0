// When a campaign can be deleted, and what it leaves behind for later cutovers to wait for.
part of state

// A prefix that a deleted campaign advertised, and the latest that a host could hold it for.
pub data Leftover { prefix: Prefix, held_until: Moment }

// What a started campaign leaves behind if it's deleted today. Its routers may have just fetched.
pub fn Campaign.leftover(self, today: Date) -> Leftover {
  claim result.prefix == @new_prefix
  claim result.held_until.micros()
    == today.start_of_day().micros() + 48h.micros() + @lifetimes.valid * 1_000_000

  held_until = @lifetimes.expiry(today) else panic("a campaign's lifetimes are above 0")
  Leftover { prefix: @new_prefix, held_until }
}

// Whether a router or a host may still depend on the campaign's old prefix.
pub fn State.is_in_use(self, campaign: Str, now: Moment) -> Bool {
  claim every name: Text {
    if @sites.row((campaign, name))?.promised_until is some(promised) and now < promised { result }
  }

  claim every id: SubnetId {
    if @subnets.row((campaign, id)) is some(subnet) and subnet.last_fetched is not none {
      result or subnet.status is :retired
    }
  }

  for row in @sites.all().under(campaign) {
    if row.value().promised_until is some(promised) and now < promised { return true }
  }

  for row in @subnets.all().under(campaign) {
    if row.value().last_fetched is not none and row.value().status is not :retired { return true }
  }

  false
}

// Whether any of the campaign's subnets has been in an answer.
pub fn State.was_fetched(self, campaign: Str) -> Bool {
  claim result == any id: SubnetId {
    @subnets.row((campaign, id)) is some(subnet) and subnet.last_fetched is not none
  }

  for row in @subnets.all().under(campaign) {
    if row.value().last_fetched is not none { return true }
  }

  false
}

// The latest that a host could hold the campaign's old prefix for, at any of its sites.
pub fn State.latest_promise(self, campaign: Str) -> Moment? {
  claim every name: Text {
    if @sites.row((campaign, name))?.promised_until is some(promised) {
      result is some(latest) and promised <= latest
    }
  }

  claim if result is some(latest) {
    any name: Text { @sites.row((campaign, name))?.promised_until == latest }
  }

  var latest: Moment? = none
  keys = @sites.keys_in(:under(campaign))
  for done, key in keys {
    invariant every i in 0..done {
      if @sites.row(keys[i])?.promised_until is some(promised) {
        latest is some(end) and promised <= end
      }
    }

    if @sites.get(key)?.promised_until is some(promised) {
      latest = max(latest else promised, promised)
    }
  }

  latest
}

// The latest that a host could hold any part of the prefix for, by deleted campaigns' answers.
pub fn State.held_until(self, net: Prefix) -> Moment? {
  claim every id: Text {
    if @leftovers.row(id) is some(left) and left.prefix.overlaps(net) {
      result is some(latest) and left.held_until <= latest
    }
  }

  claim if result is some(latest) {
    any id: Text {
      @leftovers.row(id) is some(left) and left.prefix.overlaps(net) and left.held_until == latest
    }
  }

  var latest: Moment? = none
  all = @leftovers.all().values()
  for done, left in all {
    invariant every i in 0..done {
      if all[i].prefix.overlaps(net) { latest is some(end) and all[i].held_until <= end }
    }

    if left.prefix.overlaps(net) { latest = max(latest else left.held_until, left.held_until) }
  }

  latest
}

inline fn deletion_rules(before: State, after: State, edit tx: Tx) {
  today = time.date(tx.now)

  unused_when_removed = after.campaigns.all_changes(before.campaigns, (name, was, now) => {
    (some(plan), none) = (was, now) else return true
    not plan.has_started(today) or not before.is_in_use(name, tx.now)
  })

  kept_unused_when_removed = tx.keeps_rule(
    "a campaign that has started isn't removed while it's in use",
    unused_when_removed,
  )
  proved require kept_unused_when_removed

  leaves_new_prefix = after.campaigns.all_changes(before.campaigns, (name, was, now) => {
    (some(plan), none) = (was, now) else return true
    not plan.has_started(today)
      or not before.was_fetched(name)
      or after.leftovers.all().values().has(plan.leftover(today))
  })

  kept_leaves_new_prefix = tx.keeps_rule(
    "a fetched campaign that's removed after its start leaves its new prefix on record",
    leaves_new_prefix,
  )
  proved require kept_leaves_new_prefix

  leaves_old_prefix = after.campaigns.all_changes(before.campaigns, (name, was, now) => {
    (some(plan), none) = (was, now) else return true
    held_until = before.latest_promise(name) else return true
    plan.has_started(today)
      or after.leftovers.all().values().has(Leftover { prefix: plan.old_prefix, held_until })
  })

  kept_leaves_old_prefix = tx.keeps_rule(
    "a fetched campaign that's removed before its start leaves its old prefix on record",
    leaves_old_prefix,
  )
  proved require kept_leaves_old_prefix

  leftovers_stay = after.leftovers.all_old_rows(before.leftovers, _ => false)

  kept_leftovers_stay =
    tx.keeps_rule("what a removed campaign advertised stays on record", leftovers_stay)
  proved require kept_leftovers_stay
}
