// Helpers for the tests that run the real server on a simulated network, disk and clock.
import json { Json }
import server/scenarios { Reply, TestClient, as_user, wait }
import ./main
import ./plan { DistinctAds, Group, Limit, Plan, Repeats }
import ./reports { Report }
import ./samples { midway_plan, opening }

const planner_token = "planner-token-for-tests"
const ad_server_token = "ad-server-token-for-tests"

pub const token_settings: List<Text> = [
  "PLANNER_TOKENS=pat:{planner_token}",
  "AD_SERVER_TOKENS=edge:{ad_server_token}",
]

pub fn with_server(scene: fn()) { scenarios.run(main.main, settings: token_settings, scene) }

// A scene that's timed counts its seconds from here, which leaves it time to set up.
pub const zero = opening + 10s

pub fn wait_until(second: Int) { wait(zero + 1s * second - Clock.now()) }

pub fn planner() -> TestClient {
  as_user("pat").with_header("authorization", "Bearer {planner_token}")
}

pub fn ad_server() -> TestClient {
  as_user("edge").with_header("authorization", "Bearer {ad_server_token}")
}

pub fn put_plan(name: Str, plan: Plan) -> Reply {
  planner().put("/campaigns/{name}", json.encode(plan))
}

pub fn add_campaign(name: Str, plan: Plan) { expect put_plan(name, plan).status() == 201 }

// Sends a `midway_plan` for 1,000 impressions, with these JSON fields in place of its ads. The
// optional fields are left out, so the server's defaults apply.
pub fn put_fields(name: Str, fields: Str, order: Str = "rotation", limits: Str = "") -> Reply {
  plan = midway_plan(["a"], total: 1000)
  usual = json.object()
    .put("total", plan.total)
    .put("hourly_ceiling", plan.hourly_ceiling)
    .put("starts", "{plan.starts}")
    .put("ends", "{plan.ends}")
    .put("order", order)
    .finish()
  planner()
    .put("/campaigns/{name}", "{usual.trim_suffix("}")},\"viewer_limits\":[{limits}],{fields}}")
}

pub fn put_group(name: Str, ads: DistinctAds, per_hour: Repeats = 1) -> Reply {
  group = Group { ads, viewer_limits: [Limit { impressions: per_hour, per_seconds: 3600 }] }
  planner().put("/groups/{name}", json.encode(group))
}

pub fn add_group(name: Str, ads: DistinctAds, per_hour: Repeats) {
  expect put_group(name, ads, per_hour).status() == 201
}

// Asks for an ad. The formats have spaces between them, and "" leaves either field out.
pub fn ask(viewer: Str, placement: Str = "", formats: Str = "") -> Reply {
  var body = json.object().put("viewer", viewer)
  if not placement.is_empty() { body = body.put("placement", placement) }
  if not formats.is_empty() {
    body = body.put("formats", formats.words().map(word => "{word}"))
  }

  ad_server().post("/impressions", body.finish())
}

// Asks for this many different viewers, and returns how many of them get an ad.
pub fn count_served(viewers: Size) -> Int {
  statuses = List.filled_by(viewers, i => ask("viewer-{i}").status())
  expect statuses.all(status => status is 201 | 204)
  statuses.count(status => status == 201)
}

pub fn settle(served: Reply, appeared: Bool) -> Reply {
  body = json.object().put("appeared", appeared).finish()
  ad_server().put("/impressions/{served.text_at("id")}/outcome", body)
}

data Seen is Json { ad: Text, chapter: Int?, placement: Text?, format: Text? }

fn Seen.describe(self) -> Text {
  var text = copy @ad
  if @chapter is some(chapter) { text += " #{chapter}" }
  if @placement is some(name) { text += " on {name}" }
  if @format is some(name) { text += " in {name}" }
  text
}

// Asks for an ad and confirms it. Returns all that the replies say of it, or "-" for none. For
// several `times`, it returns those with spaces between them.
pub fn watch(viewer: Str, placement: Str = "", formats: Str = "", times: Size = 1) -> Text {
  var ads = List<Text>()
  for _ in 0..times {
    served = ask(viewer, placement, formats)
    if served.status() == 204 {
      ads.push("-")
      continue
    }

    seen = json.decode<Seen>(served.body)
    expect json.decode<Seen>(settle(served, true).body) == seen
    ads.push(seen.describe())
  }

  ads.join(" ")
}

pub fn report_on(name: Str) -> Report { json.decode<Report>(planner().get("/reports/{name}").body) }

pub fn blockers(name: Str) -> Text {
  report_on(name).blocked_by.map(view => "{view.limit} {view.requests}").join(", ")
}

// Returns the rows of the campaign's delivery report, as JSON.
pub fn delivery_rows(name: Str) -> Text {
  planner().get("/reports/{name}/delivery").json_at("rows")
}
