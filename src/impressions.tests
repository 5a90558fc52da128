import json
import tasks
import server/scenarios { Reply, TestClient, kill, move_clock, set_disk_fault, start, wait }
import ./plan { Plan }
import ./samples { catch_up_plan, midway_plan }
import ./scene {
  ad_server, add_campaign, ask, count_served, planner, report_on, settle, with_server,
}

with scenarios

test "requests that race for the last impressions don't exceed the total" {
  with_server(() => {
    add_campaign("spring", Plan { ..catch_up_plan(), total: 2 })
    statuses = simulate(only: [], () => tasks.map_index(3, i => ask("viewer-{i}").status()))
    expect statuses.sorted() == [201, 201, 204]
  })
}

fn ask_with_key(caller: TestClient, viewer: Str) -> Reply {
  body = json.object().put("viewer", viewer).finish()
  caller.with_header("idempotency-key", "k").post("/impressions", body)
}

test "an idempotency key outlasts a restart, and is for one caller and one request" {
  with_server(() => {
    add_campaign("spring", midway_plan(["a"]))
    first = ask_with_key(ad_server(), "u")
    expect first.status() == 201
    kill()
    start([])
    again = ask_with_key(ad_server(), "u")
    expect again.status() == 201 and again.body == first.body

    reused = ask_with_key(ad_server(), "v")
    expect reused.status() == 409 and reused.text_at("error") == "key_reused"
    other = ask_with_key(planner(), "u")
    expect other.status() == 201 and other.text_at("id") != first.text_at("id")
    expect report_on("spring").pending == 2
  })
}

test "whatever fails, a retry doesn't take a second impression" {
  with_server(() => {
    add_campaign("spring", Plan { ..catch_up_plan(), total: 2 })
    _ = simulate(() => ask_with_key(ad_server(), "ann"))
    expect ask_with_key(ad_server(), "ann").status() == 201
    expect count_served(2) == 1
  })
}

test "a viewer is 1 to 256 bytes" {
  longest = "é".repeat(128)
  with_server(() => {
    add_campaign("spring", midway_plan(["a"]))
    expect ask(longest).status() == 201
    expect ask("{longest}x").status() == 400 and ask("").status() == 400
  })
}

test "an ad that didn't appear goes back to the total, once" {
  with_server(() => {
    add_campaign("spring", Plan { ..catch_up_plan(), total: 2 })
    (shown, missed) = (ask("ann"), ask("bo"))
    for _ in 0..2 {
      expect settle(shown, true).text_at("status") == "confirmed"
      expect settle(missed, false).text_at("status") == "missed"
    }

    expect settle(shown, false).text_at("error") == "already_settled"
    expect settle(missed, true).text_at("error") == "already_settled"
    expect count_served(3) == 1
    expect ad_server().put("/impressions/other/outcome", `{"appeared":true}`).status() == 404
  })
}

test "an impression expires even if the server was down, and can't be confirmed afterward" {
  with_server(() => {
    add_campaign("spring", Plan { ..catch_up_plan(), total: 1 })
    forgotten = ask("ann")
    kill()
    move_clock(6m)
    start([])
    wait(3s)
    expect count_served(2) == 1
    expect settle(forgotten, true).text_at("error") == "expired"

    move_clock(-6m)
    expect settle(forgotten, true).text_at("error") == "expired"
  })
}

test "of two opposite outcomes at once, only one is recorded" {
  with_server(() => {
    add_campaign("spring", Plan { ..catch_up_plan(), total: 1 })
    served = ask("ann")
    statuses = simulate(only: [], () => tasks.map_index(2, i => settle(served, i == 0).status()))
    expect statuses.sorted() == [200, 409]
    expect count_served(2) == if statuses[0] == 200 { 0 } else { 1 }
  })
}

test "an outcome that races with its deadline is either recorded or refused" {
  with_server(() => {
    add_campaign("spring", Plan { ..catch_up_plan(), total: 3 })
    expect count_served(2) == 2
    served = ask("ann")
    (reply, _) =
      simulate(only: [], () => tasks.all(() => settle(served, true), () => move_clock(5m)))
    wait(3s)
    expect reply.status() == 200 or reply.text_at("error") == "expired"
    expect count_served(4) == if reply.status() == 200 { 2 } else { 3 }
  })
}

fn count_pending(campaign: Str) -> Int { planner().get("/reports/{campaign}").int_at("pending") }

fn serve_at_once(viewers: Size) {
  expect tasks.map_index(viewers, i => ask("viewer-{i}").status()).all(status => status == 201)
}

test "a rush of unanswered impressions expires as fast as it was served" {
  with_server(() => {
    add_campaign("spring", catch_up_plan())
    set_disk_fault(:slow(1s))
    began = Clock.monotonic()
    serve_at_once(400)
    serving_took = Clock.monotonic() - began

    move_clock(5m)
    wait(serving_took + 3s)
    expect count_pending("spring") == 0
  })
}

test "whatever the traffic and the disk, no impression stays pending long after its deadline" {
  set_time_limit(120s)
  (crowds, sync) = (each(1, 12), each(20ms, 250ms))
  with_server(() => {
    add_campaign("brief", Plan { ..catch_up_plan(), confirm_within_seconds: 1 })
    add_campaign("usual", Plan { ..catch_up_plan(), total: 10_000 })
    set_disk_fault(:slow(sync))
    for _ in 0..crowds { serve_at_once(50) }

    move_clock(5m)
    wait(3s)
    expect count_pending("brief") == 0 and count_pending("usual") == 0
  })
}
