import server/scenarios { anonymous }
import ./scene { ad_server, with_server }

with scenarios

const planner_routes = [
  ("GET", "/campaigns/a"),
  ("PUT", "/campaigns/a"),
  ("GET", "/groups/a"),
  ("PUT", "/groups/a"),
  ("DELETE", "/groups/a"),
  ("GET", "/reports"),
  ("GET", "/reports/a"),
]

test "only planners can see or change what's planned" {
  with_server(() => {
    stranger = anonymous().with_header("authorization", "Bearer [REDACTED]")
    for (method, path) in planner_routes {
      expect anonymous().call(method, path, "").status() == 401
      expect stranger.call(method, path, "").status() == 401
      expect ad_server().call(method, path, "").status() == 403
    }
  })
}

test "asking for an ad or confirming one takes a token" {
  with_server(() => {
    expect anonymous().post("/impressions", `{"viewer":"ann"}`).status() == 401
    expect anonymous().put("/impressions/1/outcome", `{"appeared":true}`).status() == 401
  })
}
