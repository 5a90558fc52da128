import tasks
import server/scenarios { Reply }
import ./plan { Plan }
import ./scene { ad_server, add_campaign, ask, count_served, late_plan, with_server }

with scenarios

test "requests that race for the last impressions don't exceed the total" {
  with_server(() => {
    add_campaign("spring", Plan { ..late_plan(), total: 2 })
    statuses = simulate(only: [], () => tasks.map_index(3, i => ask("viewer-{i}").status()))
    expect statuses.sorted() == [201, 201, 204]
  })
}

fn ask_with_key() -> Reply {
  ad_server().with_header("idempotency-key", "slot-1").post("/impressions", `{"viewer":"ann"}`)
}

test "whatever fails, a retry doesn't take a second impression" {
  with_server(() => {
    add_campaign("spring", Plan { ..late_plan(), total: 2 })
    _ = simulate(() => ask_with_key())
    expect ask_with_key().status() == 201
    expect count_served(2) == 1
  })
}
