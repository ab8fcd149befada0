// What's kept of routers' fetches: each one's last answer, and the campaigns that it fetched from.
part of state

// What an answer said of one subnet: its new /64 if it had that, and the old one's valid lifetime.
// `instance` is its campaign's.
pub data Told { instance: Text, new_prefix: Prefix?, old_valid: lifetimes.Seconds }
pub Told is store.Row { instance as "campaign_id" }

// The latest answer that a router's script got. Its subnets are by campaign and ID.
pub data LastAnswer { date: Date, subnets: Map<(Text, SubnetId), Told> }

pub spec fn LastAnswer.has_subnet(self, campaign: Str, instance: Str, id: SubnetId) -> Bool {
  @subnets.get((campaign, id)) is some(told) and told.instance == instance
}

// A subnet is found by its campaign's name and `instance`, since the oldest campaigns share one.
pub data AnswerIndexes { subnet: store.Index<(Text, Text, SubnetId)> }

AnswerIndexes is store.Indexes<Text, LastAnswer> {
  fn add_keys(edit self, _router: Text, answer: LastAnswer) {
    claim every campaign: Text, instance: Text, id: SubnetId {
      @subnet.has((campaign, instance, id))
        == ((old @subnet).has((campaign, instance, id))
          or answer.has_subnet(campaign, instance, id))
    }

    for (campaign, id), told in answer.subnets {
      // The index has gained just the subnets that the loop has passed.
      invariant every name: Text, instance: Text, other: SubnetId {
        @subnet.has((name, instance, other))
          == ((old @subnet).has((name, instance, other))
            or (answer.has_subnet(name, instance, other) and not _rest.has((name, other))))
      }

      @subnet.add((campaign, told.instance, id))
    }
  }
}

// Whether there's a campaign with this name, and the router has fetched one of its subnets.
pub spec fn State.has_fetched(self, router: Str, campaign: Str) -> Bool {
  @campaigns.row(campaign) is some(plan) and @fetched_from.row((router, campaign)) == plan.instance
}

// Whether the router has fetched a subnet of a campaign that still exists.
pub fn State.knows_router(self, router: Str) -> Bool {
  claim result == any campaign: Text { @has_fetched(router, campaign) }

  for row in @campaigns.all() {
    if @fetched_from.get((router, row.key())) == row.value().instance { return true }
  }

  false
}

// Records that the router has fetched a subnet of each of these campaigns.
pub fn State.note_fetch(edit self, router: Str, campaigns: [Text]) {
  claim identical(self, State { ..old self, fetched_from: @fetched_from })
  claim every campaign in campaigns { @has_fetched(router, campaign) }

  claim every name: Text, campaign: Text {
    @fetched_from.row((name, campaign)) == (old @fetched_from).row((name, campaign))
      or (name == router and campaigns.has(campaign))
  }

  for campaign in campaigns {
    plan = @campaigns.get(campaign) else panic("a stored subnet has a campaign")
    if @fetched_from.get((router, campaign)) != plan.instance {
      @fetched_from.put((router, campaign), plan.instance)
    }
  }
}

// Whether the router's last answer is still in use, and has this subnet's new prefix.
fn State.has_new_prefix(self, router: Str, campaign: Str, id: SubnetId, today: Date) -> Bool {
  claim result
    == (@campaigns.row(campaign) is some(stored)
      and @last_answers.row(router) is some(last)
      and today.start_of_day() < lifetimes.use_until(last.date)
      and last.subnets.get((campaign, id)) is some(given)
      and given.instance == stored.instance
      and given.new_prefix is not none
      and given.new_prefix == stored.new_prefix.subnet(id))

  plan = @campaigns.get(campaign) else return false
  found = @last_answers.read(router, answer => {
    time.days_between(answer.date, today) < 2
      and answer.subnets.get((campaign, id)) is some(told)
      and told.instance == plan.instance
      and told.new_prefix is some(net)
      and plan.new_prefix.subnet(id) == net
  })

  found == true
}

// The routers whose last answers have this subnet.
pub fn State.routers_told_of(self, campaign: Str, instance: Str, id: SubnetId) -> List<Text> {
  claim every router: Text {
    result.has(router)
      == (@last_answers.row(router) is some(answer) and answer.has_subnet(campaign, instance, id))
  }

  @last_answers.all_with_key(it => it.subnet, (campaign, instance, id)).keys()
}

pub fn State.note_answer(edit self, router: Str, take answer: LastAnswer) {
  @last_answers.put(router, answer)
}

pub fn State.forget_answer(edit self, router: Str) { @last_answers.remove(router) }

inline fn last_answer_rules(before: State, after: State, edit tx: Tx) {
  today = time.date(tx.now)

  by_script_today = after.last_answers.all_changes(before.last_answers, (_, _, now) => {
    answer = now else return true
    tx.role < engineer_role and answer.date == today
  })

  kept_by_script_today =
    tx.keeps_rule("a last answer is a script's, and has the day that it's saved", by_script_today)
  proved require kept_by_script_today
}
