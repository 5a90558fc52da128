import ./plan { even_pattern }
import ./samples { catch_up_plan, opening }

const monday = opening - 9h

fn plan_of(total: Count, starts: Moment, ends: Moment, pattern: Pattern = even_pattern) -> Plan {
  Plan { ..catch_up_plan(), total, starts, ends, pattern }
}

test "an even pattern spreads the total evenly" {
  plan = plan_of(2400, monday, monday + 24h)
  expect due_by(plan, monday - 1h) == 0 and due_by(plan, monday) == 0
  expect due_by(plan, monday + 1ms) == 1
  expect due_by(plan, monday + 90m) == 150
  expect due_by(plan, monday + 24h) == 2400 and due_by(plan, monday + 99h) == 2400
}

test "a busy hour gets more, and one with no weight gets nothing" {
  plan = plan_of(400, monday, monday + 3h, [1, 0, 3] + List.filled(21, 9))
  expect [1h, 2h, 150m, 3h].map(passed => due_by(plan, monday + passed)) == [100, 100, 250, 400]
}

test "a weekly pattern starts on Monday" {
  weekends: Pattern = List.filled(120, 0) + List.filled(48, 1)
  plan = plan_of(100, monday, monday + 168h, weekends)
  saturday = monday + 120h
  expect weight_at(weekends, saturday - 1ms) == 0 and weight_at(weekends, saturday) == 1
  expect due_by(plan, saturday) == 0 and due_by(plan, saturday + 24h) == 50
  expect has_airtime(plan) and not has_airtime(Plan { ..plan, ends: saturday })
}

test "the largest plan doesn't overflow" {
  far = Moment.from_seconds(576_460_752_303)
  long_ago = Moment.from_seconds(-576_460_752_303)
  plan = plan_of(1_000_000_000_000, long_ago, far, List.filled(168, 1_000_000_000))
  expect due_by(plan, Moment.epoch()) == 500_000_000_000
  expect due_by(plan, far - 1ms) == plan.total
}

type Minutes = Int where 0 <= it <= 4000

test "what's due agrees with adding up each minute" (
  weights: [u8; 24],
  start: Minutes,
  passed: Minutes,
  left: Minutes,
) {
  var so_far = 0, whole = 0
  for minute in start..start + passed + left {
    whole += weights[minute / 60 % 24]
    if minute < start + passed { so_far = whole }
  }

  // The epoch is before `first_monday`, so these runs fall on both sides of it.
  starts = Moment.epoch() + 1m * start
  plan = plan_of(997, starts, starts + 1m * (passed + left), weights.map(weight => Int(weight)))
  expect has_airtime(plan) == (whole > 0)
  if whole > 0 {
    expect due_by(plan, starts + 1m * passed) == (997 * so_far).ceil_div(whole)
  }
}

test "a campaign aims five minutes ahead, once it has started" {
  plan = plan_of(60, monday, monday + 1h)
  expect [-1ms, 0s, 55m].map(passed => standing(plan, 0, monday + passed).due) == [0, 5, 60]
}

test "missing a larger share is further behind than missing a larger number" {
  small = Standing { due: 10, taken: 5 }
  large = Standing { due: 1000, taken: 900 }
  expect small.is_further_behind(large) and not large.is_further_behind(small)
  expect not small.is_further_behind(Standing { due: 20, taken: 10 })
}
