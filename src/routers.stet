// The route that routers' configuration scripts call each day.
import error
import json { Json }
import time { Date }
import server/http { SignedIn }
import server/verbs { Verbs }
import ./adverts { Adverts }
import ./lifetimes
import ./prefix { SubnetId }
import ./state { database }

// It's a POST because the answer is saved before it's sent.
pub fn add_routes(edit router: http.Router<Text>) {
  router.write("POST /routers/:name/fetch", fetch)
}

data SubnetAnswer is Json { campaign: Text, id: SubnetId, advertise: Adverts }
data Answer is Json { date: Date, use_until: Moment, subnets: List<SubnetAnswer> }

// This isn't a `database.write`, which would replay an earlier day's answer, with its longer
// lifetimes, to a script that sent the same idempotency key again.
fn fetch(caller: SignedIn<Text>, name: Str) -> Answer {
  database.change(caller, (state, tx) => {
    tx.allow_when_full()  // A router that gets no answer goes on advertising a stale one.
    today = time.date(tx.now)
    var subnets = List<SubnetAnswer>()
    for (campaign, id) in state.subnets.all_with_key(it => it.router, name).keys() {
      advertise = adverts.issue(edit state, campaign, id, today)
      subnets.push(SubnetAnswer { campaign, id, advertise })
    }

    // An empty answer would have a script with a mistyped name wipe its router's prefixes.
    if subnets.is_empty() { fail error.not_found("No subnet lists that router.") }
    Answer { date: today, use_until: lifetimes.use_until(today), subnets }
  })
}
