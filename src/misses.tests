// Campaigns whose ads keep failing to appear.
import server/scenarios { kill, start, wait }
import ./plan { Limit, Plan }
import ./scene {
  add_campaign, ask, blockers, midway_plan, opening, put_plan, settle, watch, with_server,
}

with scenarios

test "a broken ad gets 20 requests, and leaves the rest to another campaign" {
  set_time_limit(120s)
  with_server(() => {
    add_campaign("good", midway_plan(["good"]))
    expect not watch("earlier", 100).contains("-")
    add_campaign("broken", Plan {
      ..midway_plan(["broken"]),
      total: 100,
      hourly_ceiling: 10,
      viewer_limits: [Limit { impressions: 1, per_seconds: 86_400 }],
    })

    for request in 0..1000 {
      served = ask("viewer-{request % 50}")
      expect served.text_at("campaign") == if request < 20 { "broken" } else { "good" }
      expect settle(served, served.text_at("campaign") == "good").status() == 200
    }

    expect blockers("broken") == "not_appearing 980" and blockers("good") == ""
  })
}

// Each scene's seconds count from here.
const zero = opening + 10s

fn wait_until(second: Int) { wait(zero + 1s * second - Clock.now()) }

fn miss(viewer: Str) { expect settle(ask(viewer), false).status() == 200 }

test "a hold lasts a minute from the latest miss, unless an ad is confirmed" {
  with_server(() => {
    add_campaign("broken", midway_plan(["a"]))
    wait_until(0)
    first = ask("first")
    for number in 0..18 { miss("viewer-{number}") }
    nineteenth = ask("nineteenth")
    for _ in 0..2 { expect settle(nineteenth, false).status() == 200 }
    twentieth = ask("twentieth")
    wait_until(10)
    expect settle(twentieth, false).status() == 200

    kill()
    start([])
    expect put_plan("broken", midway_plan(["a"])).status() == 200
    wait_until(69)
    expect ask("at-69").status() == 204
    wait_until(71)
    miss("at-71")
    wait_until(72)
    expect ask("at-72").status() == 204

    wait_until(73)
    expect settle(first, true).status() == 200
    wait_until(74)
    miss("at-74")
    wait_until(75)
    expect ask("at-75").status() == 201
    expect blockers("broken") == "not_appearing 2"
  })
}
