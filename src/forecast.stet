// Works out whether a campaign can still finish under its hourly ceiling.
import ./pace
import ./plan { Plan }

// Returns how many impressions would be left undelivered even with all the viewers that the
// campaign could use. `this_hour` is how much of the current hour's ceiling is used.
pub fn unreachable(plan: Plan, taken: Size, this_hour: Size, now: Moment) -> Size {
  from = first_behind(plan, taken, max(now, plan.starts))
  if from >= plan.ends { return plan.total - taken }

  hour = from.round_down(1h)
  counts_now = hour <= now and pace.is_on_air(plan, from)
  used = if counts_now { min(this_hour, plan.hourly_ceiling) } else { 0 }
  var most = min(i128(plan.total), capacity_from(plan, hour) + taken - used)

  // A campaign can't run ahead of its pace to make up for a later peak that's over its ceiling.
  for boundary in telling_boundaries(hour + 1h, plan.ends) {
    by_then = max(pace.standing(plan, taken, boundary - 1ms).due, taken)
    most = min(most, capacity_from(plan, boundary) + by_then)
  }

  plan.total - Int(most)
}

// Returns the first time, from `from` on, when more than `taken` are due or the run is over.
fn first_behind(plan: Plan, taken: Size, from: Moment) -> Moment {
  ms_left = max((plan.ends - from).micros().ceil_div(1ms.micros()), 0)
  ms_idle = ms_left.partition_point(ms => pace.standing(plan, taken, from + 1ms * ms).due <= taken)
  from + 1ms * ms_idle
}

// Returns what the ceiling allows from the start of `hour` to the end of the run.
fn capacity_from(plan: Plan, hour: Moment) -> i128 {
  i128(plan.hourly_ceiling) * pace.hours_on_air(plan.pattern, hour, plan.ends)
}

// From one week to the next, what's due and what the ceiling allows each change by a fixed amount.
// So once a campaign is behind, its tightest hour is in the first or the last week that's left,
// with a margin for the hours that the run's end cuts short.
const hours_at_each_end = 170

fn telling_boundaries(first: Moment, ends: Moment) -> List<Moment> {
  hours = max((ends - first).micros().ceil_div(1h.micros()), 0)
  skipped = max(hours - 2 * hours_at_each_end, 0)
  List.filled_by(
    hours - skipped,
    i => first + 1h * if i < hours_at_each_end { i } else { i + skipped },
  )
}
