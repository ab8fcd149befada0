// Sites. Each has a cutover date, and answers for the lifetimes that its subnets advertised.
part of state

// `promised_until` is the latest that a host could hold the old prefix for, by the answers so far.
pub data Site { cutover_date: Date, promised_until: Moment? = none }

// Whether `promised_until` already covers a host that holds the old prefix until `expiry`.
pub fn Site.has_promised(self, expiry: Moment?) -> Bool {
  claim if result and expiry is some(held) { @promised_until is some(latest) and held <= latest }

  end = expiry else return true
  @promised_until is some(promised) and end <= promised
}

pub fn Site.keeps_its_promise(self) -> Bool {
  claim if result and @promised_until is some(latest) {
    latest.micros() <= @cutover_date.day_number() * 24h.micros()
  }

  promised = @promised_until else return true
  promised <= @cutover_date.start_of_day()
}

pub fn State.site(self, campaign: Str, name: Str) -> Site {
  @sites.get((campaign, name)) else fail error.not_found("There's no such site.")
}
