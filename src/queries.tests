import server/scenarios { Reply }
import ./scenes { engineer, refusal, script, unstarted_with_two_subnets }

with scenarios

fn get(rest: Str) -> Reply { engineer().get("/campaigns/move/{rest}") }

test "a list refuses a query name that it doesn't take, and names it" {
  (target, name) = each(
    ("/campaigns/move/subnets?router=r1", "router"),
    ("/campaigns/move/subnets?site=oslo&state=live", "state"),
    ("/campaigns/move/routers?status=overdue", "status"),
    ("/campaigns/move/sites?redy=", "redy"),
    ("/campaigns/move/plan.csv?sight=oslo", "sight"),
    ("/campaigns?name=lab", "name"),
  )
  unstarted_with_two_subnets(() => {
    reply = engineer().get(target)
    expect refusal(reply) == "400 bad_request" and reply.text_at("message").starts_with("{name}: ")
    expect script().get(target).status() == 403
  })
}

test "a list takes its own names, and other routes ignore their queries" {
  unstarted_with_two_subnets(() => {
    staged = "subnets?site=oslo&status=staged&limit=1"
    first = get(staged)
    expect first.text_at("subnets.0.id") == "2a"
    expect get("{staged}&from={first.text_at("next")}").text_at("subnets.0.id") == "2b"
    expect get("sites?ready=").text_at("sites.0.name") == "oslo"

    missing = get("routers?site=oslo&state=missing")
    expect missing.text_at("routers.0.name") == "r1" and missing.text_at("routers.1.name") == "r2"

    expect script().post("/routers/r1/fetch?t=1", "").status() == 200
    expect scenarios.anonymous().get("/healthz?t=1").status() == 200
  })
}

// README.md's query names for each list. It's none for a route that isn't a list.
table names_taken(route: Str) -> List<Text>? {
  "/campaigns"                    => []
  "/campaigns/:campaign/sites"    => ["ready"]
  "/campaigns/:campaign/subnets"  => ["site", "status", "from", "limit"]
  "/campaigns/:campaign/routers"  => ["site", "state", "from", "limit"]
  "/campaigns/:campaign/plan.csv" => ["site", "status"]
  else                            => none
}

// Each name that some list takes, with a value that suits it.
table Known | value: Str {
  site      | "oslo"
  status    | "staged"
  state     | "missing"
  ready     | "false"
  from      | ""
  limit     | "5"
}

type Name = known(Known) | other(Text)
type Value = fair | empty | left_out | other(Text)
type Query = List<(Name, Value)> where it.size <= 3

fn Name.spelling(self) -> Text {
  match self {
    :known(known) => known.name
    :other(text) => text
  }
}

fn pair(name: Name, value: Value) -> Text {
  key = name.spelling().percent_encode()
  match (name, value) {
    (:known(known), :fair) => "{key}={known.value}"
    (_, :other(text)) => "{key}={text.percent_encode()}"
    (_, :left_out) if not key.is_empty() => key
    else => "{key}="
  }
}

// This finds the routes itself, so it fails for a new list until `names_taken` has it.
test "every list refuses just the names that it doesn't take" (query: Query) {
  sent = query.map(((name, value)) => pair(name, value)).join("&")
  unstarted_with_two_subnets(() => {
    for (method, route) in scenarios.served_routes() {
      if method != "GET" { continue }
      path = route.replace(":campaign", "move").replace(":site", "oslo").replace(":id", "2a")
      reply = engineer().get("{path}?{sent}")
      taken = names_taken(route) else {
        expect route == "/healthz" or route.cut_last('/').1?.starts_with(":") == true
        expect reply.status() == 200 and reply.body == engineer().get(path).body
        continue
      }

      names = query.map(((name, _)) => name.spelling())
      if names.first_where(name => not taken.has(name)) is some(unknown) {
        expect refusal(reply) == "400 bad_request" and reply.text_at("message").starts_with(unknown)
      } else if Set.of(names).size == names.size and query.all(((_, value)) => value is :fair) {
        expect reply.status() == 200
      }
    }
  })
}

test "a list refuses an unknown name, then a bad value, then a missing campaign or site" {
  list = each("subnets", "routers", "plan.csv")
  unstarted_with_two_subnets(() => {
    for (query, field) in [("site=Oslo&x=1", "x"), ("site=Oslo", "site")] {
      reply = engineer().get("/campaigns/nope/{list}?{query}")
      expect reply.status() == 400 and reply.text_at("field") == field
    }

    for (campaign, missing) in [("nope", "campaign"), ("move", "site")] {
      reply = engineer().get("/campaigns/{campaign}/{list}?site=rome")
      expect reply.status() == 404 and reply.text_at("message") == "There's no such {missing}."
    }

    unfiltered = get(list)
    expect unfiltered.status() == 200 and get("{list}?site=").body == unfiltered.body
  })
}
