// The route that puts a new router in an old one's place, on all of its subnets at once.
import error
import json { Json }
import server/http { Request, Response, Staff }
import server/verbs { Verbs }
import ./prefix { SubnetId }
import ./state { database, Name, Routers, State, Subnet }
import ./subnets

pub fn add_routes(edit router: http.Router<Text>) {
  // A router with 4,096 subnets can take 0.35 s, which is over the default.
  router.with(http.Options { ..body_options, cpu: 10s }, group => {
    group.write("POST /routers/:name/replace", replace_router)
  })
}

data Replacement { new_name: Name }
Replacement is Json { new_name as "with" }

// A fault in `with` has to be reported ahead of an unknown field, but the library would report
// whichever comes first in the body. So this has it skip unknown fields as it reads a Replacement,
// and `check_body` refuses them once `with` has passed.
const body_options = http.Options { ignores_unknown_names: true }

fn check_body(old_name: Str, body: Replacement, raw: http.Body) {
  claim if succeeds { body.new_name != old_name }

  if body.new_name == old_name {
    fail error.with_field(error.bad_request("a router can't replace itself"), "with")
  }

  // The library doesn't say which fields it skipped, so only a strict reading can name one.
  _ = json.decode_strict<Replacement>(raw.bytes) catch e {
    fail error.with_field(error.bad_request("isn't a known field", code: "unknown_name"), e.path)
  }
}

// `name` is the new router, and `subnets` is how many listed the old one.
data Replaced is Json { name: Text, subnets: Int }

fn replace_router(
  caller: Staff<Text>,
  request: Request,
  name: Str,
  body: Replacement,
  raw: http.Body,
) -> Response {
  check_body(name, body, raw)
  database.write(request, caller, (state, _) => {
    count = replace_everywhere(edit state, name, body.new_name)
    subnets.check_router_quotas(state, [body.new_name])
    http.json_of(200, Replaced { name: body.new_name, subnets: count })
  })
}

// Gives the old router's subnets to the new one, forgets the old one, and returns how many it had.
fn replace_everywhere(edit state: State, old_name: Str, new_name: Name) -> Int {
  proved require new_name != old_name

  claim succeeds == any key: (Text, SubnetId) {
    (old state).subnets.row(key) is some(subnet) and subnet.lists(old_name)
  }

  // Each subnet gets its new list of routers, and is otherwise as it was.
  claim every key: (Text, SubnetId) {
    if succeeds {
      is_replaced((old state).subnets.row(key), state.subnets.row(key), old_name, new_name)
    }
  }

  // Nothing is left that could give the old router a state on a subnet.
  claim if succeeds {
    state.last_answers.row(old_name) is none and every key: (Text, SubnetId) {
      if state.subnets.row(key) is some(subnet) { not subnet.lists(old_name) }
    }
  }

  // No other last answer changes, and nor does any campaign, site or record of a fetch.
  claim every router: Text {
    if router != old_name {
      identical(state.last_answers.row(router), (old state).last_answers.row(router))
    }
  }

  claim identical(state.campaigns, (old state).campaigns)
    and identical(state.sites, (old state).sites)
    and identical(state.fetched_from, (old state).fetched_from)

  keys = state.subnets.all_with_key(it => it.router, old_name).keys()
  if keys.is_empty() { fail error.not_found("No subnet lists that router.") }

  for done, (campaign, id) in keys {
    invariant every other: (Text, SubnetId) {
      keys[..done].has(other) or state.subnets.row(other) == (old state).subnets.row(other)
    }

    invariant every i in 0..done {
      is_replaced((old state).subnets.row(keys[i]), state.subnets.row(keys[i]), old_name, new_name)
    }

    subnet = checked_subnet(state, campaign, id)
    routers = substitute(subnet.routers, old_name, new_name)
    state.subnets.put((campaign, id), Subnet { ..subnet, routers })
  }

  // The new router doesn't inherit this, since it's only current by a fetch of its own.
  state.forget_answer(old_name)
  keys.size
}

// Returns a stored subnet, once it has checked that the subnet's site exists and that its ID fits
// both prefixes. That's always so, and the checks are here for the proof. The store's rules ask it
// of every subnet that a change saves, and the prover doesn't assume it of one that's already
// stored, even if only its routers change.
fn checked_subnet(state: State, campaign: Str, id: SubnetId) -> Subnet {
  (some(plan), some(subnet)) = (state.campaigns.get(campaign), state.subnets.get((campaign, id)))
    else panic("an indexed subnet is stored, and has a campaign")
  if not plan.has_room_for(id) or not state.sites.has((campaign, subnet.site)) {
    panic("a stored subnet has a site, and its ID fits both prefixes")
  }

  subnet
}

spec fn is_replaced(was: Subnet?, now: Subnet?, old_name: Str, new_name: Str) -> Bool {
  (some(earlier), some(later)) = (was, now) else return was is none and now is none
  if not earlier.lists(old_name) { return later == earlier }
  later == Subnet { ..earlier, routers: later.routers }
    and not later.lists(old_name)
    and is_substituted(earlier.routers, later.routers, old_name, new_name)
}

// README.md's rule, written apart from the code so that a slip in one isn't in the other.
spec fn is_substituted(was: Routers, now: Routers, old_name: Str, new_name: Str) -> Bool {
  if any name in was { name == new_name } { return now == was.filter(name => name != old_name) }
  now.size == was.size and every i in 0..was.size {
    if was[i] == old_name { now[i] == new_name } else { now[i] == was[i] }
  }
}

fn substitute(routers: Routers, old_name: Str, new_name: Name) -> Routers {
  claim is_substituted(routers, result, old_name, new_name)
  claim every name in result { name != old_name or name == new_name }

  if routers.has(new_name) { return routers.filter(name => name != old_name) }
  routers.map(name => if name == old_name { new_name } else { name })
}
