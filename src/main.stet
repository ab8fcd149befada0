// Stages a network's move between IPv6 provider prefixes. NOTES.md lists what must always hold.
import cores
import settings
import system
import server/auth
import server/config
import server/http
import server/saved_state
import ./campaigns
import ./fetch
import ./replacement
import ./routers
import ./sheet
import ./sites
import ./state { database, engineer_role }
import ./subnets

fn add_routes(edit router: http.Router<Text>) {
  // Only engineers can see or change the plan.
  claim before http.Router.adds(_, route, _) {
    route.entry is :staff
      or (route.text == "POST /routers/:name/fetch" and route.entry is :credential)
      or (route.text == "GET /healthz" and not route.writes)
  }

  campaigns.add_routes(edit router)
  sites.add_routes(edit router)
  subnets.add_routes(edit router)
  fetch.add_routes(edit router)
  replacement.add_routes(edit router)
  routers.add_routes(edit router)
  sheet.add_routes(edit router)
  router.health("/healthz", () => true)
}

fn sign_in(
  engineers: config.Tokens,
  scripts: config.Tokens,
  request: http.SignInRequest,
) -> auth.SignIn<Text> {
  if auth.verify_token(request.bearer(), engineers) is some(proof) {
    return auth.by_proof(proof, engineer_role)
  }

  auth.by_token(request.bearer(), scripts)
}

pub fn main() {
  system.private_file_modes()
  host = settings.host("HOST") else "127.0.0.1"
  port = settings.port("PORT") else 8080
  engineers = config.tokens_from_env("ENGINEER_TOKENS")
  scripts = config.tokens_from_env("SCRIPT_TOKENS")
  if scripts.overlaps(engineers) {
    fail config.invalid("SCRIPT_TOKENS", "it has a token that's also in ENGINEER_TOKENS")
  }

  http_config = http.Config { max_body: 65_536, staff_role: engineer_role }

  // Check the settings first, since opening the data may upgrade it, and that can't be undone.
  http_config.validate(host)
  with saved_state.Store = database.open() {
    cores.each(config.core_count(port), _ => {
      http.serve(
        host,
        port,
        http_config,
        request => sign_in(engineers, scripts, request),
        http.coded_errors,
        add_routes,
        store: database.upkeep(),
      )
    })
  }
}
