// How many impressions a campaign should have delivered by a given time.
part proofs/pace

import ./plan { Count, Pattern, Plan }

// A campaign aims this far ahead of its pattern. Otherwise its last impressions would fall due just
// as its run ended, with no time left to show them.
const lead = 5m

const hour_ms = 3_600_000

// Patterns repeat from here, so a daily one starts at midnight UTC and a weekly one on Monday.
const first_monday = Moment.epoch() + 96h

// The weight of a millisecond, counted from 1970, which began 72 hours after a Monday did.
spec fn weight_of(pattern: Pattern, ms: Int) -> Int {
  pattern[(ms.floor_div(3_600_000) + 72).floor_mod(pattern.size)]
}

spec fn traffic(pattern: Pattern, from_ms: Int, to_ms: Int) -> Int {
  range_list(from_ms, to_ms).sum(ms => weight_of(pattern, ms))
}

// How many are due: the total's share for the traffic until five minutes from now, rounded up.
pub spec fn due_at(plan: Plan, now: Moment) -> Int {
  opaque

  if now < plan.starts { return 0 }
  if now + 5m >= plan.ends { return plan.total }
  so_far = traffic(plan.pattern, plan.starts.ms(), (now + 5m).ms())
  whole = traffic(plan.pattern, plan.starts.ms(), plan.ends.ms())
  if whole > 0 { (plan.total * so_far).ceil_div(whole) } else { 0 }
}

// The time is in the run, and in an hour whose weight isn't 0.
pub spec fn airs_at(plan: Plan, now: Moment) -> Bool {
  plan.starts <= now < plan.ends and weight_of(plan.pattern, now.ms()) != 0
}

// Returns the weight of the hour that `time` is in.
fn weight_at(pattern: Pattern, time: Moment) -> Int {
  claim result == weight_of(pattern, time.ms())

  hours = (time.ms() - first_monday.ms()).floor_div(hour_ms)
  pattern[hours.floor_mod(pattern.size)]
}

pub fn is_on_air(plan: Plan, now: Moment) -> Bool {
  claim result == airs_at(plan, now)

  plan.starts <= now < plan.ends and weight_at(plan.pattern, now) > 0
}

// Adds up the weight of every millisecond from `first_monday` to `time`.
fn traffic_until(pattern: Pattern, time: Moment) -> i128 {
  claim result == formula(pattern, time.ms())

  elapsed = time.ms() - first_monday.ms()
  hours = elapsed.floor_div(hour_ms)
  hour = hours.floor_mod(pattern.size)
  in_whole_hours = i128(hours.floor_div(pattern.size)) * pattern.sum() + pattern[..hour].sum()
  in_whole_hours * hour_ms + i128(pattern[hour]) * elapsed.floor_mod(hour_ms)
}

// Counts the clock hours with a weight that `from..to` touches. `from` has to be on the hour.
pub fn hours_on_air(pattern: Pattern, from: Moment, to: Moment) -> Int {
  on_air: Pattern = pattern.map(weight => min(weight, 1))
  Int(traffic_until(on_air, to) - traffic_until(on_air, from)).ceil_div(hour_ms)
}

fn traffic_since_start(plan: Plan, time: Moment) -> i128 {
  claim if plan.starts <= time { result == traffic(plan.pattern, plan.starts.ms(), time.ms()) }

  proof formula_adds_up(plan.pattern, plan.starts.ms(), time.ms())
  traffic_until(plan.pattern, time) - traffic_until(plan.pattern, plan.starts)
}

// Returns whether the run has any time whose weight isn't 0.
pub fn has_airtime(plan: Plan) -> Bool {
  claim result == (traffic(plan.pattern, plan.starts.ms(), plan.ends.ms()) > 0)

  proof formula_adds_up(plan.pattern, plan.ends.ms(), plan.starts.ms())
  traffic_since_start(plan, plan.ends) > 0
}

// Returns the total's share for the traffic that has passed by `time`, rounded up.
pub fn due_by(plan: Plan, time: Moment) -> Size {
  claim result <= plan.total
  claim if time >= plan.ends { result == plan.total }

  if time >= plan.ends { return plan.total }
  if time <= plan.starts { return 0 }
  share_of(plan.total, traffic_since_start(plan, time), traffic_since_start(plan, plan.ends))
}

fn share_of(total: Count, part: i128, whole: i128) -> Size {
  require 0 <= part <= whole and whole > 0
  claim result <= total

  Int((part * total + whole - 1) / whole)
}

// Where a campaign stands. `taken` is its confirmed and pending impressions.
pub data Standing { due: Size, taken: Size }

pub fn standing(plan: Plan, taken: Size, now: Moment) -> Standing {
  claim result.due == due_at(plan, now) and result.due <= plan.total and result.taken == taken

  Standing { due: if now < plan.starts { 0 } else { due_by(plan, now + lead) }, taken }
}

pub fn Standing.behind_by(self) -> Size { max(@due - @taken, 0) }

// Compares the shares of what's due that are missing.
pub fn Standing.is_further_behind(self, other: Standing) -> Bool {
  i128(@behind_by()) * other.due > i128(other.behind_by()) * @due
}
