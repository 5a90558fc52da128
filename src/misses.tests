import tasks
import server/scenarios { kill, start }
import ./plan { Formats, Limit, Name, Placement, Plan }
import ./samples { midway_plan }
import ./scene {
  add_campaign, ask, blockers, put_plan, report_on, settle, wait_until, watch, with_server,
}

with scenarios

test "a broken ad gets 20 requests, and leaves the rest to another campaign" {
  set_time_limit(120s)
  with_server(() => {
    add_campaign("good", midway_plan(["good"]))
    expect not watch("earlier", times: 100).contains("-")
    add_campaign("broken", Plan {
      ..midway_plan(["broken"]),
      total: 100,
      hourly_ceiling: 10,
      viewer_limits: [Limit { impressions: 1, per_seconds: 86_400 }],
    })

    for request in 0..1000 {
      served = ask("viewer-{request % 50}")
      expect served.text_at("campaign") == if request < 20 { "broken" } else { "good" }
      expect settle(served, served.text_at("campaign") == "good").status() == 200
    }

    expect blockers("broken") == "not_appearing 980" and blockers("good") == ""
  })
}

fn miss(viewer: Str) { expect settle(ask(viewer), false).status() == 200 }

test "a hold lasts a minute from the latest miss, unless an ad is confirmed" {
  with_server(() => {
    add_campaign("broken", midway_plan(["a"]))
    wait_until(0)
    first = ask("first")
    for number in 0..18 { miss("viewer-{number}") }
    nineteenth = ask("nineteenth")
    for _ in 0..2 { expect settle(nineteenth, false).status() == 200 }
    twentieth = ask("twentieth")
    wait_until(10)
    expect settle(twentieth, false).status() == 200

    kill()
    start([])
    expect put_plan("broken", midway_plan(["a"])).status() == 200
    wait_until(69)
    expect ask("at-69").status() == 204
    wait_until(71)
    miss("at-71")
    wait_until(72)
    expect ask("at-72").status() == 204

    wait_until(73)
    expect settle(first, true).status() == 200
    wait_until(74)
    miss("at-74")
    wait_until(75)
    expect ask("at-75").status() == 201
    expect blockers("broken") == "not_appearing 2"
  })
}

test "an expiry or a refused outcome leaves a hold as it is, and a late confirmation ends it" {
  with_server(() => {
    add_campaign("broken", Plan {
      ..midway_plan(["a"]),
      confirm_within_seconds: 10,
      late_confirm_seconds: 600,
    })

    wait_until(0)
    (shown, forgotten) = (ask("ann"), ask("bo"))
    expect settle(shown, true).status() == 200
    for _ in 0..20 { miss("cy") }

    wait_until(30)
    expect report_on("broken").pending == 0 and settle(forgotten, false).status() == 409
    expect settle(shown, true).status() == 200 and ask("cy").status() == 204
    wait_until(61)
    miss("cy")
    expect ask("cy").status() == 204 and settle(forgotten, true).status() == 200
    miss("cy")
    expect ask("cy").status() == 201
  })
}

test "a hold is blamed before any other limit, but not for a slot that doesn't suit" {
  with_server(() => {
    plan = Plan { ..midway_plan(["a"]), placements: [Placement { name: "sport" }] }
    add_campaign("broken", plan)
    expect ask("ann", "sport").status() == 201
    for _ in 0..20 { expect settle(ask("bo", "sport"), false).status() == 200 }
    expect put_plan("broken", Plan { ..plan, hourly_ceiling: 1 }).status() == 200
    expect ask("ann", "sport").status() == 204 and ask("ann", "news").status() == 204
    expect blockers("broken") == "not_appearing 1"
  })
}

test "misses that are sent at the same time are each counted once" {
  with_server(() => {
    add_campaign("broken", midway_plan(["a"]))
    for _ in 0..17 { miss("ann") }
    served = [ask("bo"), ask("cy")]
    _ = simulate(only: [], () => tasks.map_index(3, i => settle(served[i % 2], false)))
    miss("ann")
    expect ask("ann").status() == 204
  })
}

test "a hold covers the whole campaign, and a pending ad's miss starts it again" {
  formats = Map<Name, Formats>.of_pairs([("a", ["video"]), ("b", ["banner"])])
  with_server(() => {
    add_campaign("broken", Plan { ..midway_plan(["a", "b"]), formats })
    wait_until(0)
    pending = ask("first", formats: "video")
    for number in 0..20 {
      expect settle(ask("viewer-{number}", formats: "video"), false).status() == 200
    }

    wait_until(10)
    expect watch("at-10", formats: "banner") == "-"
    wait_until(30)
    expect settle(pending, false).status() == 200
    wait_until(89)
    expect watch("at-89", formats: "banner") == "-"
    wait_until(91)
    expect watch("at-91", formats: "banner") == "b in banner"
    expect blockers("broken") == "not_appearing 2"
  })
}
