// Confirmations that arrive after their impression's deadline.
import tasks
import time
import server/scenarios { Reply, kill, move_clock, start, wait }
import ./plan { Formats, Limit, Name, Order, Placement, Plan }
import ./samples { midway_plan, opening }
import ./scene {
  ad_server, add_campaign, ask, blockers, delivery_rows, planner, put_plan, report_on, settle,
  wait_until, watch, with_server, zero,
}

with scenarios

fn offer() -> Plan {
  Plan {
    ..midway_plan(["offer"], total: 1000),
    confirm_within_seconds: 10,
    late_confirm_seconds: 60,
  }
}

fn story() -> Plan {
  Plan { ..offer(), order: :story, ads: ["leaving", "lost", "home"] }
}

fn with_sale(plan: Plan, scene: fn()) {
  with_server(() => {
    add_campaign("sale", plan)
    wait_until(0)
    scene()
  })
}

fn change_plan(plan: Plan) { expect put_plan("sale", plan).status() == 200 }

fn counts() -> Text {
  report = report_on("sale")
  "{report.confirmed} confirmed, {report.pending} pending"
}

test "a late confirmation is counted once" {
  with_sale(
    Plan { ..offer(), formats: Map<Name, Formats>.of_pairs([("offer", ["banner"])]) },
    () => {
      served = ask("a", "news", "banner")
      wait_until(20)
      expect counts() == "0 confirmed, 0 pending" and delivery_rows("sale") == "[]"
      wait_until(30)
      reply = settle(served, true)
      expect reply.status() == 200 and reply.text_at("status") == "confirmed"
      expect not reply.contains("confirm_by")

      kill()
      start([])
      wait_until(100)
      again = settle(served, true)
      expect again.status() == 200 and again.body == reply.body
      expect settle(served, false).text_at("error") == "already_settled"
      expect counts() == "1 confirmed, 0 pending"
      expect delivery_rows("sale")
        == `[{"placement":"news","ad":"offer","format":"banner","confirmed":1,"pending":0}]`
    },
  )
}

fn confirm_late(served: Reply, by: Duration) -> Reply {
  arrival = (time.parse(served.text_at("confirm_by")) else panic("a deadline is a time")) + by
  while Clock.now() < arrival { wait(max(arrival - Clock.now(), 1ms)) }
  settle(served, true)
}

test "late confirmations are taken from the deadline until just before their time is up" {
  with_sale(offer(), () => {
    (a, b, c, d) = (ask("a"), ask("b"), ask("c"), ask("d"))
    expect confirm_late(a, by: 0s).status() == 200
    wait_until(20)
    expect settle(b, false).text_at("error") == "expired"
    expect confirm_late(c, by: 59s).status() == 200
    expect confirm_late(d, by: 60s).text_at("error") == "expired"
    expect counts() == "2 confirmed, 0 pending"
  })
}

test "the plan in force when a late confirmation arrives decides" {
  strict = Plan { ..offer(), late_confirm_seconds: none }
  with_sale(strict, () => {
    expect not planner().get("/campaigns/sale").contains("late_confirm_seconds")
    (a, b) = (ask("a"), ask("b"))
    wait_until(5)
    kill()
    wait_until(30)
    start([])
    wait_until(35)
    expect settle(a, true).text_at("error") == "expired"

    change_plan(offer())
    wait_until(40)
    expect settle(a, true).status() == 200

    change_plan(strict)
    wait_until(45)
    expect settle(b, true).text_at("error") == "expired"
    expect settle(a, true).status() == 200
    expect counts() == "1 confirmed, 0 pending"
  })
}

test "a story goes on after a late confirmation" {
  with_sale(story(), () => {
    first = ask("a")
    wait_until(30)
    expect settle(first, true).int_at("chapter") == 1
    wait_until(31)
    expect watch("a") == "lost #2"
  })
}

test "an ad that's confirmed late counts toward a viewer's limit from its deadline" {
  with_sale(Plan { ..offer(), viewer_limits: [Limit { impressions: 1, per_seconds: 20 }] }, () => {
    served = ask("a")
    wait_until(25)
    expect settle(served, true).status() == 200
    wait_until(29)
    expect ask("a").status() == 204
    wait_until(31)
    expect ask("a").status() == 201
  })
}

test "an ad that's confirmed late counts toward the ceiling once" {
  with_sale(Plan { ..offer(), hourly_ceiling: 2 }, () => {
    served = ask("a")
    wait_until(20)
    expect settle(served, true).status() == 200
    wait_until(21)
    expect ask("b").status() == 201 and ask("c").status() == 204
    expect blockers("sale") == "hourly_ceiling 1"
  })
}

test "a late confirmation can finish a campaign whose run has ended" {
  with_sale(Plan { ..offer(), total: 1, ends: zero + 5s }, () => {
    served = ask("a")
    wait_until(20)
    expect report_on("sale").stage is :ended_short
    wait_until(30)
    expect settle(served, true).status() == 200
    expect report_on("sale").stage is :finished
  })
}

test "a late confirmation doesn't take a campaign past its total, or past a placement's limit" {
  plan = each(
    Plan { ..offer(), total: 1 },
    Plan { ..offer(), placements: [Placement { name: "news", at_most: 1 }] },
  )

  resale_appears = each(true, false)
  with_sale(plan, () => {
    first = ask("a", "news")
    wait_until(20)
    resale = ask("b", "news")
    refusal = settle(first, true)
    expect refusal.status() == 409 and refusal.text_at("error") == "expired"
    expect counts() == "0 confirmed, 1 pending"

    expect settle(resale, resale_appears).status() == 200
    expect settle(first, true).status() == if resale_appears { 409 } else { 200 }
    expect counts() == "1 confirmed, 0 pending" and ask("c", "news").status() == 204
  })
}

test "a late confirmation is billed though its placement was dropped and the ceiling is full" {
  with_sale(Plan { ..offer(), hourly_ceiling: 1 }, () => {
    served = ask("a", "news")
    wait_until(20)
    change_plan(Plan { ..offer(), hourly_ceiling: 1, placements: [Placement { name: "sport" }] })
    expect settle(served, true).status() == 200
    expect delivery_rows("sale") == `[{"placement":"news","ad":"offer","confirmed":1,"pending":0}]`
  })
}

test "a late confirmation is billed though the campaign is on its pace, which then holds it back" {
  with_sale(Plan { ..offer(), total: 24, starts: opening }, () => {
    first = ask("a")
    wait_until(20)
    expect watch("b", times: 2) == "offer -"
    expect settle(first, true).status() == 200
    move_clock(1h)
    expect report_on("sale").due == 2 and watch("b") == "-"
  })
}

test "a chapter that's confirmed twice is billed twice, and doesn't skip the next" {
  (order, late_one_is_first) = (each(Order.story, Order.looping_story), each(true, false))
  with_sale(Plan { ..story(), order }, () => {
    expired = ask("a")
    wait_until(20)
    again = ask("a")
    for served in if late_one_is_first { [expired, again] } else { [again, expired] } {
      expect settle(served, true).int_at("chapter") == 1
    }

    expect counts() == "2 confirmed, 0 pending"
    expect watch("a", times: 3)
      == "lost #2 home #3 " + if order is :story { "-" } else { "leaving #1" }
  })
}

test "a viewer whose chapter is confirmed late waits until its repeat is settled" {
  with_sale(story(), () => {
    expired = ask("a")
    wait_until(20)
    again = ask("a")
    expect settle(expired, true).status() == 200 and ask("a").status() == 204
    expect settle(again, false).status() == 200 and watch("a") == "lost #2"
  })
}

test "a late confirmation only moves a viewer on in the lap that it's from" {
  with_sale(Plan { ..story(), order: :looping_story }, () => {
    first_lap = ask("a")
    wait_until(20)
    expect watch("a", times: 3) == "leaving #1 lost #2 home #3"
    expect settle(first_lap, true).status() == 200

    second_lap = ask("a")
    expect second_lap.int_at("chapter") == 1
    wait_until(40)
    expect settle(second_lap, true).status() == 200 and watch("a") == "lost #2"
  })
}

test "a late confirmation doesn't skip a chapter of a story that was written since" {
  with_sale(each(offer(), story()), () => {
    served = ask("a")
    wait_until(20)
    change_plan(Plan { ..story(), ads: ["packing", "leaving"] })
    expect settle(served, true).status() == 200 and counts() == "1 confirmed, 0 pending"
    expect watch("a", times: 3) == "packing #1 leaving #2 -"
  })
}

test "of two late confirmations and a request that race for the last impression, one wins" {
  with_server(() => {
    add_campaign("sale", Plan { ..offer(), total: 1, confirm_within_seconds: 1 })
    first = ask("a")
    wait(1.1s)
    expired = [first, ask("b")]
    wait(1.1s)
    change_plan(Plan { ..offer(), total: 1 })
    statuses = simulate(only: [], () => tasks.map_index(3, i => {
      if i < 2 { settle(expired[i], true).status() } else { ask("c").status() }
    }))

    expect statuses is [200, 409, 204] | [409, 200, 204] | [409, 409, 201]
  })
}

test "whatever fails, a late confirmation that's sent many times is billed once" {
  with_sale(Plan { ..story(), late_confirm_seconds: 86_400 }, () => {
    served = ask("a")
    wait_until(10)
    _ = simulate(() => tasks.map_index(2, _ => settle(served, true)))
    expect settle(served, true).status() == 200
    expect delivery_rows("sale") == `[{"ad":"leaving","confirmed":1,"pending":0}]`
      and watch("a") == "lost #2"
  })
}

test "a refusal isn't replayed for its idempotency key" {
  with_sale(Plan { ..offer(), late_confirm_seconds: none }, () => {
    path = "/impressions/{ask("a").text_at("id")}/outcome"
    client = ad_server().with_header("idempotency-key", "outcome-1")
    wait_until(20)
    expect client.put(path, `{"appeared":true}`).status() == 409
    change_plan(offer())
    expect client.put(path, `{"appeared":true}`).status() == 200
  })
}
