// The route that puts a new router in an old one's place, on all of its subnets at once.
import error
import json { Json }
import server/http { Request, Response, Staff }
import server/verbs { Verbs }
import ./state { database, Name, Routers, State }
import ./subnets

pub fn add_routes(edit router: http.Router<Text>) {
  // A router with 4,096 subnets can take 0.35 s, which is over the default.
  router.with(http.Options { cpu: 10s }, group => {
    group.write("POST /routers/:name/replace", replace_router)
  })
}

data Replacement { new_name: Name }
Replacement is Json { new_name as "with" }

// `name` is the new router, and `subnets` is how many listed the old one.
data Replaced is Json { name: Text, subnets: Int }

fn replace_router(caller: Staff<Text>, request: Request, name: Str, body: Replacement) -> Response {
  database.write(request, caller, (state, _) => {
    count = hand_over(edit state, name, body.new_name)
    subnets.check_router_quotas(state, [body.new_name])
    http.json_of(200, Replaced { name: body.new_name, subnets: count })
  })
}

// Gives the old router's subnets to the new one, forgets the old one, and returns how many it had.
fn hand_over(edit state: State, old_name: Str, new_name: Name) -> Int {
  if new_name == old_name { fail error.bad_request("A router can't replace itself.") }
  keys = state.subnets.all_with_key(it => it.router, old_name).keys()
  if keys.is_empty() { fail error.not_found("No subnet lists that router.") }

  for key in keys {
    _ = state.subnets.update(key, subnet => {
      subnet.routers = substitute(subnet.routers, old_name, new_name)
    })
  }

  // The new router doesn't inherit this, since it's only current by a fetch of its own.
  state.forget_answer(old_name)
  keys.size
}

fn substitute(routers: Routers, old_name: Str, new_name: Name) -> Routers {
  if routers.has(new_name) { return routers.filter(name => name != old_name) }
  routers.map(name => if name == old_name { new_name } else { name })
}
