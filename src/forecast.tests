import ./scene { late_plan, opening }

test "a ceiling that's too low for the hours that are left" {
  plan = Plan { ..late_plan(), hourly_ceiling: 50 }
  expect unreachable(plan, 100, 20, opening) == 1000 - 100 - 30 - 9 * 50
  expect unreachable(plan, 600, 0, opening) == 0
  expect unreachable(plan, 600, 0, plan.ends) == 400
}

test "a peak at the end that's over the ceiling" {
  midnight = opening - 9h
  plan = Plan {
    ..late_plan(),
    total: 1200,
    starts: midnight,
    ends: midnight + 2h,
    pattern: [1, 9] + List.filled(22, 0),
    hourly_ceiling: 600,
  }

  // The first hour gets its own 120, and five minutes of the second's 1,080.
  expect unreachable(plan, 0, 0, midnight - 24h) == 1200 - 210 - 600
}

test "a campaign that's far ahead can't use the hours that it has to sit out" {
  // Half was delivered before the run was moved, so only its last 1,501 hours can serve.
  moved = Plan {
    ..late_plan(),
    total: 4000,
    starts: opening,
    ends: opening + 3000h,
    hourly_ceiling: 1,
  }

  expect unreachable(moved, 2000, 0, opening) == 2000 - 1501
}

test "the longest run is forecast at once" {
  ends = Moment.from_seconds(576_460_752_303)
  plan = Plan { ..late_plan(), total: 1_000_000_000_000, ends, hourly_ceiling: 1 }
  expect unreachable(plan, 0, 0, opening) == plan.total - (ends - opening).seconds().ceil_div(3600)
}

type Busy = Int where 0 <= it <= 3
type Minutes = Int where 0 <= it <= 30_000
type Ceiling = Int where 1 <= it <= 40

test "the forecast agrees with serving all that's allowed, hour by hour" (
  weights: [Busy; 24],
  start: Minutes,
  length: Minutes,
  asked: u8,
  hourly_ceiling: Ceiling,
) {
  starts = opening + 1m * (start % 200)
  plan = Plan {
    ..late_plan(),
    total: 5000,
    starts,
    ends: starts + 1m * length,
    pattern: weights.map(weight => weight * weight),
    hourly_ceiling,
  }

  if not pace.has_airtime(plan) { return }  // The service refuses such a plan.
  now = opening + 1m * asked
  var served = 0, time = max(now, starts)
  while time < plan.ends {
    next = min(time.round_down(1h) + 1h, plan.ends)
    if pace.is_on_air(plan, time) {
      served += min(pace.standing(plan, served, next - 1ms).behind_by(), hourly_ceiling)
    }

    time = next
  }

  expect unreachable(plan, 0, 0, now) == 5000 - served
}
