// How long hosts may use the old prefix, as its cutover nears.
//
// A script fetches once a day, and its router repeats that answer until the next fetch, which may
// come at any time tomorrow. A host counts a lifetime from when it hears it. So lifetimes are
// counted here from the end of tomorrow, and not from the time of the fetch.
import json { Json }
import time { Date }

const seconds_per_day = 86_400

// An answer may be repeated on the day that it's fetched, and on the next.
const days_in_use = 2

// The prefix stops being preferred this long before it stops being valid, so connections can drain.
const days_to_drain = 1

// The old prefix isn't preferred on the last days before its cutover, so the new one has to start
// at least this many days before.
pub const min_days_to_cutover = days_in_use + days_to_drain

// A router advertisement has 32 bits for a lifetime, and all ones would mean forever.
pub type Seconds = Int where 0 <= it < 0xffff_ffff

pub data Lifetimes { preferred: Seconds, valid: Seconds }
  where preferred <= valid, "the preferred lifetime can't be longer than the valid one"

pub Lifetimes is Json

// The defaults of RFC 4861.
pub const usual = Lifetimes { preferred: 7 * seconds_per_day, valid: 30 * seconds_per_day }

// A deleted campaign holds back the next one for its valid lifetime, so a new one's has a limit.
pub const max_valid = 365 * seconds_per_day

pub const withdrawn = Lifetimes { preferred: 0, valid: 0 }

pub fn Lifetimes.is_within(self, limit: Lifetimes) -> Bool {
  claim result == not (@preferred > limit.preferred or @valid > limit.valid)

  @preferred <= limit.preferred and @valid <= limit.valid
}

// When a router has to stop repeating an answer that it fetched today.
pub fn use_until(today: Date) -> Moment {
  claim result.micros() == today.start_of_day().micros() + 48h.micros()

  today.start_of_day() + 24h * days_in_use
}

// The latest that a host could hold the prefix for, by an answer fetched today. It's none if the
// answer gives it no time at all.
pub fn Lifetimes.expiry(self, today: Date) -> Moment? {
  claim (result is none) == (@valid == 0)
  claim if result is some(end) {
    end.micros() == today.start_of_day().micros() + 48h.micros() + @valid * 1_000_000
  }

  if @valid == 0 { none } else { use_until(today) + Duration.from_seconds(@valid) }
}

// Returns these lifetimes, cut down to what may be advertised today.
pub fn Lifetimes.decayed(self, today: Date, cutover: Date) -> Lifetimes {
  claim never panics  // So the preferred lifetime never comes out longer than the valid one.

  // They never go up, and are cut no further than they have to be.
  claim result.valid == min(@valid, max(time.days_between(today, cutover) - 2, 0) * 86_400)
  claim result.preferred == min(@preferred, max(time.days_between(today, cutover) - 3, 0) * 86_400)

  days_left = time.days_between(today, cutover) - days_in_use
  Lifetimes {
    preferred: min(@preferred, max(days_left - days_to_drain, 0) * seconds_per_day),
    valid: min(@valid, max(days_left, 0) * seconds_per_day),
  }
}

// A host that hears today's answer, today or tomorrow, has dropped the prefix by the cutover.
pub proof fn no_host_outlives_cutover(full: Lifetimes, today: Date, cutover: Date, heard: Moment) {
  require heard.micros() <= today.start_of_day().micros() + 48h.micros()

  claim if full.decayed(today, cutover).valid > 0 {
    heard.micros() + full.decayed(today, cutover).valid * 1_000_000
      <= cutover.start_of_day().micros()
  }
}

// No host is left without a preferred prefix while it waits for the new one.
pub proof fn preferred_until_the_start(full: Lifetimes, today: Date, start: Date, cutover: Date) {
  require full.preferred > 0
  require time.days_between(start, cutover) >= min_days_to_cutover

  claim if time.days_between(today, start) > 0 { full.decayed(today, cutover).preferred > 0 }
}
