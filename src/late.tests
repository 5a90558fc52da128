// Confirmations that arrive after their impression's deadline.
import time
import server/scenarios { Reply, kill, start, wait }
import ./plan { Formats, Limit, Name, Plan }
import ./scene {
  add_campaign, ask, ask_on, blockers, late_plan, opening, planner, put_plan, report_on, settle,
  watch_on, with_server,
}

with scenarios

fn offer() -> Plan {
  Plan {
    ..late_plan(),
    starts: opening - 24h,
    ends: opening + 24h,
    ads: ["offer"],
    confirm_within_seconds: 10,
    late_confirm_seconds: 60,
  }
}

fn story() -> Plan {
  Plan { ..offer(), order: :story, ads: ["leaving", "lost", "home"] }
}

// Each scene's seconds count from here.
const zero = opening + 10s

fn wait_until(second: Int) { wait(zero + 1s * second - Clock.now()) }

fn with_sale(plan: Plan, scene: fn()) {
  with_server(() => {
    add_campaign("sale", plan)
    wait_until(0)
    scene()
  })
}

fn change_plan(plan: Plan) { expect put_plan("sale", plan).status() == 200 }

fn counts() -> Text {
  report = report_on("sale")
  "{report.confirmed} confirmed, {report.pending} pending"
}

fn rows() -> Text { planner().get("/reports/sale/delivery").json_at("rows") }

test "a late confirmation is counted once" {
  with_sale(
    Plan { ..offer(), formats: Map<Name, Formats>.of_pairs([("offer", ["banner"])]) },
    () => {
      served = ask_on("a", "news", "banner")
      wait_until(20)
      expect counts() == "0 confirmed, 0 pending" and rows() == "[]"
      wait_until(30)
      reply = settle(served, true)
      expect reply.status() == 200 and reply.text_at("status") == "confirmed"
      expect not reply.contains("confirm_by")

      kill()
      start([])
      wait_until(100)
      again = settle(served, true)
      expect again.status() == 200 and again.body == reply.body
      expect settle(served, false).text_at("error") == "already_settled"
      expect counts() == "1 confirmed, 0 pending"
      expect rows()
        == `[{"placement":"news","ad":"offer","format":"banner","confirmed":1,"pending":0}]`
    },
  )
}

fn confirm_late(served: Reply, by: Duration) -> Reply {
  arrival = (time.parse(served.text_at("confirm_by")) else panic("a deadline is a time")) + by
  while Clock.now() < arrival { wait(max(arrival - Clock.now(), 1ms)) }
  settle(served, true)
}

test "late confirmations are taken from the deadline until just before their time is up" {
  with_sale(offer(), () => {
    (a, b, c, d) = (ask("a"), ask("b"), ask("c"), ask("d"))
    expect confirm_late(a, by: 0s).status() == 200
    wait_until(20)
    expect settle(b, false).text_at("error") == "expired"
    expect confirm_late(c, by: 59s).status() == 200
    expect confirm_late(d, by: 60s).text_at("error") == "expired"
    expect counts() == "2 confirmed, 0 pending"
  })
}

test "the plan in force when a late confirmation arrives decides" {
  strict = Plan { ..offer(), late_confirm_seconds: none }
  with_sale(strict, () => {
    expect not planner().get("/campaigns/sale").contains("late_confirm_seconds")
    (a, b) = (ask("a"), ask("b"))
    wait_until(5)
    kill()
    wait_until(30)
    start([])
    wait_until(35)
    expect settle(a, true).text_at("error") == "expired"

    change_plan(offer())
    wait_until(40)
    expect settle(a, true).status() == 200

    change_plan(strict)
    wait_until(45)
    expect settle(b, true).text_at("error") == "expired"
    expect settle(a, true).status() == 200
    expect counts() == "1 confirmed, 0 pending"
  })
}

test "a story goes on after a late confirmation" {
  with_sale(story(), () => {
    first = ask("a")
    wait_until(30)
    expect settle(first, true).int_at("chapter") == 1
    wait_until(31)
    expect watch_on("a", "") == "lost #2"
  })
}

test "an ad that's confirmed late counts toward a viewer's limit from its deadline" {
  with_sale(Plan { ..offer(), viewer_limits: [Limit { impressions: 1, per_seconds: 20 }] }, () => {
    served = ask("a")
    wait_until(25)
    expect settle(served, true).status() == 200
    wait_until(29)
    expect ask("a").status() == 204
    wait_until(31)
    expect ask("a").status() == 201
  })
}

test "an ad that's confirmed late counts toward the ceiling once" {
  with_sale(Plan { ..offer(), hourly_ceiling: 2 }, () => {
    served = ask("a")
    wait_until(20)
    expect settle(served, true).status() == 200
    wait_until(21)
    expect ask("b").status() == 201 and ask("c").status() == 204
    expect blockers("sale") == "hourly_ceiling 1"
  })
}

test "a late confirmation can finish a campaign whose run has ended" {
  with_sale(Plan { ..offer(), total: 1, ends: zero + 5s }, () => {
    served = ask("a")
    wait_until(20)
    expect report_on("sale").stage is :ended_short
    wait_until(30)
    expect settle(served, true).status() == 200
    expect report_on("sale").stage is :finished
  })
}
