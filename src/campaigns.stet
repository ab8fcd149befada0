// The routes for campaigns. A campaign is one move from an old prefix to a new one.
import error
import json { Json }
import time { Date }
import server/http { Created, Reply, Request, Response, Staff }
import server/verbs { Verbs }
import ./prefix { Prefix }
import ./state { database, Campaign, Name, State }

const max_campaigns = 100

pub fn add_routes(edit router: http.Router<Text>) { router.write("POST /campaigns", create) }

data CampaignBody is Json { name: Name, old_prefix: Prefix, new_prefix: Prefix, start_date: Date }

fn create(caller: Staff<Text>, request: Request, body: CampaignBody) -> Response {
  database.write(request, caller, (state, _) => {
    if state.campaigns.has(body.name) {
      fail error.conflict("There's already a campaign with that name.", code: "name_taken")
    }

    if state.campaigns.size() >= max_campaigns {
      fail error.conflict("There can be at most {max_campaigns} campaigns.", code: "over_quota")
    }

    plan = Campaign {
      old_prefix: body.old_prefix,
      new_prefix: body.new_prefix,
      start_date: body.start_date,
    }

    check_prefixes(state, body.name, plan)
    state.campaigns.insert(body.name, plan)
    Created(copy body).respond()
  })
}

// If prefixes overlapped, one /64 could be advertised twice, with different lifetimes.
fn check_prefixes(state: State, name: Str, plan: Campaign) {
  if plan.old_prefix.overlaps(plan.new_prefix) {
    fail error.conflict("The old and new prefixes overlap.", code: "prefixes_overlap")
  }

  for row in state.campaigns.all() {
    other = row.value()
    if row.key() != name and (touches(other, plan.old_prefix) or touches(other, plan.new_prefix)) {
      fail error.conflict("A prefix overlaps one of another campaign.", code: "prefixes_overlap")
    }
  }
}

fn touches(plan: Campaign, prefix: Prefix) -> Bool {
  plan.old_prefix.overlaps(prefix) or plan.new_prefix.overlaps(prefix)
}
