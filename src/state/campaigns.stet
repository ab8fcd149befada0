// Campaigns. Each is one move from an old prefix to a new one.
part of state

// What a prefix is advertised with when its cutover is far off, or it has none.
pub type FullLifetimes = Lifetimes where it.preferred > 0, "the preferred lifetime can't be 0"

// `id` tells a campaign from an earlier one of the same name. The oldest saved rows have none.
pub data Campaign {
  old_prefix: Prefix,
  new_prefix: Prefix,
  start_date: Date,
  lifetimes: FullLifetimes,
  id: Text = "",
}

pub fn Campaign.has_started(self, today: Date) -> Bool {
  claim result == (today.day_number() >= @start_date.day_number())

  time.days_between(@start_date, today) >= 0
}

// Whether the new prefix would start before the old one stopped being preferred.
pub fn Campaign.allows_cutover(self, cutover: Date) -> Bool {
  time.days_between(@start_date, cutover) >= lifetimes.min_overlap_days
}

pub fn Campaign.has_room_for(self, id: SubnetId) -> Bool {
  @old_prefix.has_room_for(id) and @new_prefix.has_room_for(id)
}

// Whether either of this campaign's prefixes overlaps either of the other's.
pub fn Campaign.overlaps(self, other: Campaign) -> Bool {
  claim result == any mine in [@old_prefix, @new_prefix] {
    any theirs in [other.old_prefix, other.new_prefix] { mine.overlaps(theirs) }
  }

  @old_prefix.overlaps(other.old_prefix)
    or @old_prefix.overlaps(other.new_prefix)
    or @new_prefix.overlaps(other.old_prefix)
    or @new_prefix.overlaps(other.new_prefix)
}

// A stored subnet's old /64 and its new one.
pub fn Campaign.prefixes_of(self, id: SubnetId) -> (Prefix, Prefix) {
  (some(old_net), some(new_net)) = (@old_prefix.subnet(id), @new_prefix.subnet(id))
    else panic("a stored subnet's ID fits both prefixes")
  (old_net, new_net)
}

pub fn State.campaign(self, name: Str) -> Campaign {
  @campaigns.get(name) else fail error.not_found("There's no such campaign.")
}

// Whether the plan overlaps a campaign other than the one with this name.
fn State.overlaps_another(self, name: Str, plan: Campaign) -> Bool {
  claim result == any other_name: Text {
    other_name != name and @campaigns.row(other_name) is some(other) and plan.overlaps(other)
  }

  for row in @campaigns.all() {
    if row.key() != name and plan.overlaps(row.value()) {
      // This names the campaign that the claim asks for, which the prover is slow to find.
      prove @campaigns.row(row.key()) is some(found) and plan.overlaps(found)
      return true
    }
  }

  false
}
