import server/scenarios { Reply }
import ./scenes { engineer, refusal, script, with_two_subnets }

with scenarios

fn get(rest: Str) -> Reply { engineer().get("/campaigns/move/{rest}") }

test "a list refuses a query name that it doesn't take, and names it" {
  (target, name) = each(
    ("/campaigns/move/subnets?router=r1", "router"),
    ("/campaigns/move/subnets?site=oslo&state=live", "state"),
    ("/campaigns/move/routers?status=overdue", "status"),
    ("/campaigns/move/sites?redy=", "redy"),
    ("/campaigns/move/plan.csv?sight=oslo", "sight"),
    ("/campaigns?name=lab", "name"),
  )
  with_two_subnets(() => {
    reply = engineer().get(target)
    expect refusal(reply) == "400 bad_request" and reply.text_at("message").starts_with("{name}: ")
    expect script().get(target).status() == 403
  })
}

test "a list takes its own names, and other routes ignore their queries" {
  with_two_subnets(() => {
    staged = "subnets?site=oslo&status=staged&limit=1"
    first = get(staged)
    expect first.text_at("subnets.0.id") == "2a"
    expect get("{staged}&from={first.text_at("next")}").text_at("subnets.0.id") == "2b"
    expect get("sites?ready=").text_at("sites.0.name") == "oslo"

    missing = get("routers?site=oslo&state=missing")
    expect missing.text_at("routers.0.name") == "r1" and missing.text_at("routers.1.name") == "r2"

    expect script().post("/routers/r1/fetch?t=1", "").status() == 200
    expect scenarios.anonymous().get("/healthz?t=1").status() == 200
  })
}
