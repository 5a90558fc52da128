import server/access_test { Customer }
import server/request_search
import server/scenarios { anonymous, checkpoint, kill, set_disk_fault, start }
import ./plan { Plan }
import ./samples { catch_up_plan }
import ./scene { ad_server, add_campaign, add_group, ask, planner, settle, with_server }

with scenarios

const planner_routes = [
  ("GET", "/campaigns/a"),
  ("PUT", "/campaigns/a"),
  ("GET", "/groups/a"),
  ("PUT", "/groups/a"),
  ("DELETE", "/groups/a"),
  ("GET", "/reports"),
  ("GET", "/reports/a"),
  ("GET", "/reports/a/delivery"),
]

test "only planners can see or change what's planned" {
  with_server(() => {
    stranger = anonymous().with_header("authorization", "Bearer [REDACTED]")
    for (method, path) in planner_routes {
      expect anonymous().call(method, path, "").status() == 401
      expect stranger.call(method, path, "").status() == 401
      expect ad_server().call(method, path, "").status() == 403
    }
  })
}

test "asking for an ad or confirming one takes a token" {
  with_server(() => {
    expect anonymous().post("/impressions", `{"viewer":"ann"}`).status() == 401
    expect anonymous().put("/impressions/1/outcome", `{"appeared":true}`).status() == 401
  })
}

test "/healthz needs no token, and stays 200 while a full disk refuses writes" {
  with_server(() => {
    add_campaign("spring", catch_up_plan())
    expect anonymous().get("/healthz").status() == 200
    set_disk_fault(:full)
    expect ask("ann").status() == 507 and anonymous().get("/healthz").status() == 200
  })
}

test "it won't start if an ad server's token is a planner's too" {
  with_server(() => {
    kill()
    since = checkpoint()
    token = "one-token-in-both-settings"
    start(["PLANNER_TOKENS=pat:{token}", "AD_SERVER_TOKENS=edge:{token}"])
    expect since.exit_codes() == [2] and since.was_logged("AD_SERVER_TOKENS")
    expect not since.was_logged(token)
  })
}

fn set_up_story(name: Str) -> Customer {
  add_campaign(name, Plan {
    ..catch_up_plan(),
    total: 20,
    hourly_ceiling: 8,
    order: :story,
    ads: ["a", "b"],
  })

  add_group(name, ["a", "b"], per_hour: 2)
  _ = settle(ask(name), true)
  _ = ask(name)
  Customer { people: [planner(), ad_server()] }
}

test "no sequence of requests breaks a rule or panics" (seed: request_search.Seed) {
  request_search.run(with_server, seed, set_up_story)
}
