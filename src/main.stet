// A service that paces ad campaigns. NOTES.md lists what must always hold, and `State.rules` in
// rules.stet holds every change to the data to it.

import cores
import settings
import system
import server/auth
import server/config
import server/http
import server/saved_state
import server/saved_state_disk
import ./campaigns
import ./groups
import ./impressions
import ./older_data
import ./reports
import ./state { database }

// Planners are the staff, and may call every route.
const ad_server_role = 0
const planner_role = 1

fn add_routes(edit router: http.Router<Text>) {
  // Any route that's added is for planners, unless it's listed here.
  claim before http.Router.adds(_, route, _) {
    match route.text {
      "GET /healthz" => true
      "POST /impressions" | "PUT /impressions/:id/outcome" => route.entry is :credential
      else => route.entry is :staff
    }
  }

  campaigns.add_routes(edit router)
  groups.add_routes(edit router)
  impressions.add_routes(edit router)
  reports.add_routes(edit router)
  router.health("/healthz", () => true)
}

// The prefixes keep a planner and an ad server of the same name from sharing idempotency keys.
fn sign_in(
  request: http.SignInRequest,
  planners: config.Tokens,
  ad_servers: config.Tokens,
) -> auth.SignIn<Text> {
  if auth.verify_token(request.bearer(), planners) is some(planner) {
    return auth.by_proof_lookup(planner, known => :found("planner:{known.id}", planner_role))
  }

  ad_server = auth.verify_token(request.bearer(), ad_servers)
  auth.by_proof_lookup(ad_server, known => :found("ad-server:{known.id}", ad_server_role))
}

fn main() {
  system.private_file_modes()  // so that this machine's other users can't read what it saves
  host = settings.host("HOST") else "127.0.0.1"
  port = settings.port("PORT") else 8080
  planners = config.tokens_from_env("PLANNER_TOKENS")
  ad_servers = config.tokens_from_env("AD_SERVER_TOKENS")
  if ad_servers.overlaps(planners) {
    fail settings.invalid("AD_SERVER_TOKENS", "has a token that's in PLANNER_TOKENS too")
  }

  http_config = http.Config { max_body: 65_536, staff_role: planner_role }

  store_options = saved_state.Options {
    // An ad server may send an idempotency key with every request of a busy day.
    max_idempotency_keys_per_caller: system.no_limit,
    // One batch of expiries may save a thousand campaigns, whose plans take up to 90 KB each.
    max_change_bytes: 128 << 20,
  }

  // Check the settings first, since opening the data may upgrade it, and that can't be undone.
  http_config.validate(host)
  with saved_state.Store = saved_state_disk.open(database, store_options) {
    database.upkeep().run(() => older_data.upgrade())

    cores.each(config.core_count(port), _ => {
      http.serve(
        host,
        port,
        http_config,
        request => sign_in(request, planners, ad_servers),
        http.coded_errors,
        add_routes,
        store: database.upkeep(),
      )
    })
  }
}
