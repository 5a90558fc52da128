import random { Rng }
import ./samples { catch_up_plan, opening }

test "a ceiling that's too low for the hours that are left" {
  plan = Plan { ..catch_up_plan(), hourly_ceiling: 50 }
  expect unreachable(plan, 100, 20, opening) == 1000 - 100 - 30 - 9 * 50
  expect unreachable(plan, 600, 0, opening) == 0
  expect unreachable(plan, 600, 0, plan.ends) == 400
}

test "a peak at the end that's over the ceiling" {
  midnight = opening - 9h
  plan = Plan {
    ..catch_up_plan(),
    total: 1200,
    starts: midnight,
    ends: midnight + 2h,
    pattern: [1, 9] + List.filled(22, 0),
    hourly_ceiling: 600,
  }

  // The first hour gets its own 120, and five minutes of the second's 1,080.
  expect unreachable(plan, 0, 0, midnight - 24h) == 1200 - 210 - 600
}

test "a campaign that's far ahead can't use the hours that it has to sit out" {
  // Half was delivered before the run was moved, so only its last 1,501 hours can serve.
  moved = Plan {
    ..catch_up_plan(),
    total: 4000,
    starts: opening,
    ends: opening + 3000h,
    hourly_ceiling: 1,
  }

  expect unreachable(moved, 2000, 0, opening) == 2000 - 1501
}

test "the longest run is forecast at once" {
  ends = Moment.from_seconds(576_460_752_303)
  plan = Plan { ..catch_up_plan(), total: 1_000_000_000_000, ends, hourly_ceiling: 1 }
  expect unreachable(plan, 0, 0, opening) == plan.total - (ends - opening).seconds().ceil_div(3600)
}

// Serves all that the pace and the ceiling allow, in each hour that's left.
fn left_after_serving(plan: Plan, taken: Size, this_hour: Size, now: Moment) -> Int {
  var served = taken, time = max(now, plan.starts)
  while time < plan.ends {
    hour = time.round_down(1h)
    next = min(hour + 1h, plan.ends)
    room = max(plan.hourly_ceiling - if hour <= now { this_hour } else { 0 }, 0)
    if pace.is_on_air(plan, time) {
      served += min(pace.standing(plan, served, next - 1ms).behind_by(), room)
    }

    time = next
  }

  plan.total - served
}

type Busy = Int where 0 <= it <= 3
type Minutes = Int where 0 <= it <= 30_000
type Ceiling = Int where 1 <= it <= 40

test "the forecast agrees with serving all that's allowed, hour by hour" (
  weights: [Busy; 24],
  start: Minutes,
  length: Minutes,
  asked: u8,
  hourly_ceiling: Ceiling,
) {
  starts = opening + 1m * (start % 200)
  plan = Plan {
    ..catch_up_plan(),
    total: 5000,
    starts,
    ends: starts + 1m * length,
    pattern: weights.map(weight => weight * weight),
    hourly_ceiling,
  }

  if not pace.has_airtime(plan) { return }  // The service refuses such a plan.
  now = opening + 1m * asked
  expect unreachable(plan, 0, 0, now) == left_after_serving(plan, 0, 0, now)
}

// Returns a run of up to a year, whose ceiling is about as likely to hold it back as not.
fn some_long_plan(edit rng: Rng) -> Plan {
  minutes = 1 + rng.below(525_600)
  starts = opening + 1m * rng.below(10_000)
  hourly_ceiling = 1 + rng.below(20)
  Plan {
    ..catch_up_plan(),
    total: 1 + rng.below(2 * hourly_ceiling * minutes.ceil_div(60)),
    starts,
    ends: starts + 1m * minutes,
    pattern: List.filled_by([24, 168][rng.below(2)], _ => rng.below(4).pow(2)),
    hourly_ceiling,
  }
}

test "the forecast agrees from any point in a long run, however much is taken" (seed: u64) {
  var rng = random.new(seed)
  plan = some_long_plan(edit rng)
  if not pace.has_airtime(plan) { return }
  taken = rng.below(plan.total + 1)
  this_hour = rng.below(plan.hourly_ceiling + 2)
  for now in [opening, opening + 1ms * rng.below((plan.ends - opening).ms())] {
    expect unreachable(plan, taken, this_hour, now)
      == left_after_serving(plan, taken, this_hour, now)
  }
}
