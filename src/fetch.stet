// The route that routers' configuration scripts call each day.
import error
import json { Json }
import time { Date }
import server/http { SignedIn }
import server/verbs { Verbs }
import ./adverts { Adverts }
import ./lifetimes
import ./prefix { SubnetId }
import ./state { database, engineer_role, LastAnswer, State, Told }

pub fn add_routes(edit router: http.Router<Text>) {
  // It's a POST because the answer is saved before it's sent.
  router.write("POST /routers/:name/fetch", fetch)
}

data SubnetAnswer is Json { campaign: Text, id: SubnetId, advertise: Adverts }
data Answer is Json { date: Date, use_until: Moment, subnets: List<SubnetAnswer> }

// This isn't a `database.write`, which would replay an earlier day's answer, with its longer
// lifetimes, to a script that sent the same idempotency key again.
fn fetch(caller: SignedIn<Text>, name: Str) -> Answer {
  claim if succeeds {
    any answer_router(name: asked) returned saved { asked == name and identical(saved, result) }
  }

  database.change(caller, (state, tx) => {
    // The answer is for the day of this change, and is in the state that this change saves.
    claim if succeeds {
      result.date == time.date(tx.now) and every entry in result.subnets {
        entry.advertise.is_saved_in(state, entry.campaign, entry.id, result.date)
      }
    }

    // A script's answer becomes its router's last answer, and no other last answer changes.
    claim if succeeds and tx.role < engineer_role {
      state.last_answers.row(name) is some(last) and result.is_kept_as(last, state)
    }

    claim every router: Text {
      if router != name or tx.role >= engineer_role {
        identical(state.last_answers.row(router), (old state).last_answers.row(router))
      }
    }

    tx.allow_when_full()  // A router that gets no answer goes on advertising a stale one.
    answer = answer_router(edit state, name, time.date(tx.now))

    // An engineer's answer may never reach the router.
    if tx.role < engineer_role { state.note_answer(name, summarize(answer, state)) }
    answer
  })
}

// Whether `last` has this answer's date and subnets, and says nothing that the answer doesn't.
spec fn Answer.is_kept_as(self, last: LastAnswer, state: State) -> Bool {
  last.date == @date
    and (every entry in @subnets { last.subnets.has((entry.campaign, entry.id)) })
    and every key, told in last.subnets {
      any entry in @subnets {
        (entry.campaign, entry.id) == key
          and state.campaigns.row(entry.campaign)?.instance == told.instance
          and entry.advertise.new_prefix?.prefix == told.new_prefix
          and entry.advertise.old_prefix.lifetimes.valid == told.old_valid
      }
    }
}

// What's kept of an answer, which is enough to tell whether its router is current.
fn summarize(answer: Answer, state: State) -> LastAnswer {
  claim answer.is_kept_as(result, state)

  subnets = Map.of(answer.subnets, entry => {
    plan = state.campaigns.get(entry.campaign) else panic("a stored subnet has a campaign")
    told = Told {
      instance: plan.instance,
      new_prefix: entry.advertise.new_prefix?.prefix,
      old_valid: entry.advertise.old_prefix.lifetimes.valid,
    }

    ((entry.campaign, entry.id), told)
  })

  LastAnswer { date: answer.date, subnets }
}

// Returns the day's answer for all of a router's subnets, and records it.
fn answer_router(edit state: State, name: Str, today: Date) -> Answer {
  claim if succeeds {
    result.date == today and result.use_until == lifetimes.use_until(today)
  }

  // A router that has a subnet is never refused.
  claim every key: (Text, SubnetId) {
    if (old state).is_valid()
        and (old state).subnets.row(key) is some(subnet)
        and subnet.lists(name) {
      succeeds
    }
  }

  // Nor is one that has fetched from a campaign that still exists.
  claim every campaign: Text {
    if (old state).is_valid() and (old state).has_fetched(name, campaign) { succeeds }
  }

  // No other name gets an empty answer.
  claim if succeeds and result.subnets.is_empty() {
    any campaign: Text { (old state).has_fetched(name, campaign) }
  }

  // It records that this router has fetched from each campaign in the answer, and no other fetch.
  claim if succeeds {
    every entry in result.subnets { state.has_fetched(name, entry.campaign) }
  }

  claim if succeeds {
    every key: (Text, Text) {
      state.fetched_from.row(key) == (old state).fetched_from.row(key)
        or result.subnets.any(entry => (name, entry.campaign) == key)
    }
  }

  // Each subnet's answer is the right one, and is the one that's saved.
  claim if succeeds {
    every entry in result.subnets {
      entry.advertise.is_due_in(old state, entry.campaign, entry.id, today)
        and entry.advertise.is_saved_in(state, entry.campaign, entry.id, today)
    }
  }

  // It has the subnets that list this router, and no others.
  claim if succeeds {
    every key: (Text, SubnetId) {
      result.subnets.any(entry => (entry.campaign, entry.id) == key)
        == ((old state).subnets.row(key) is some(subnet) and subnet.lists(name))
    }
  }

  // It has none of them twice.
  claim if succeeds {
    every j in 0..result.subnets.size {
      every i in 0..j {
        result.subnets[i].campaign != result.subnets[j].campaign
          or result.subnets[i].id != result.subnets[j].id
      }
    }
  }

  // It saves nothing of a subnet that isn't in the answer.
  claim if succeeds {
    every key: (Text, SubnetId) {
      state.subnets.row(key) == (old state).subnets.row(key)
        or result.subnets.any(entry => (entry.campaign, entry.id) == key)
    }
  }

  // It leaves the old prefix preferred until the new one starts.
  claim if succeeds and (old state).is_valid() {
    every campaign: Text, id: SubnetId {
      if state.subnets.row((campaign, id)) is some(subnet) and subnet.is_deprecated() {
        ((old state).subnets.row((campaign, id)) is some(earlier) and earlier.is_deprecated())
          or (state.campaigns.row(campaign) is some(plan) and plan.has_started(today))
      }
    }
  }

  // It changes neither the plan nor a status.
  claim state.has_plan_of(old state)

  var subnets = List<SubnetAnswer>()
  keys = state.subnets.all_with_key(it => it.router, name).keys()
  for done, (campaign, id) in keys {
    invariant subnets.size == done
    invariant every i in 0..done { (subnets[i].campaign, subnets[i].id) == keys[i] }

    invariant state.has_plan_of(old state)
    invariant every key: (Text, SubnetId) {
      state.subnets.row(key) == (old state).subnets.row(key) or keys[..done].has(key)
    }

    invariant every entry in subnets {
      entry.advertise.is_due_in(old state, entry.campaign, entry.id, today)
    }

    invariant every entry in subnets {
      entry.advertise.is_saved_in(state, entry.campaign, entry.id, today)
    }

    // No subnet comes twice, so issuing this one leaves the earlier ones saved.
    prove every entry in subnets { entry.campaign != campaign or entry.id != id }

    advertise = adverts.issue(edit state, campaign, id, today)
    subnets.push(SubnetAnswer { campaign, id, advertise })
  }

  // An empty answer would have a script with a mistyped name wipe its router's prefixes.
  if subnets.is_empty() and not state.knows_router(name) {
    fail error.not_found("No subnet lists that router.")
  }

  state.note_fetch(name, subnets.map(entry => entry.campaign))
  Answer { date: today, use_until: lifetimes.use_until(today), subnets }
}
