// Holds back a campaign whose ads keep failing to appear. A miss counts toward no limit, so without
// this a broken ad would stay furthest behind for good.
import ./state { Misses, State }

const misses_before_hold = 20
const hold_time = 60s

// A miss adds one to the campaign's row of them, and a confirmation ends the row.
pub fn record(edit state: State, campaign: Str, appeared: Bool, now: Moment) {
  if appeared {
    state.misses.remove(campaign)
  } else {
    earlier = state.misses.get(campaign)?.in_a_row else 0
    state.misses.put(campaign, Misses { in_a_row: earlier + 1, last_at: now })
  }
}

pub fn is_held_back(state: State, campaign: Str, now: Moment) -> Bool {
  Misses { in_a_row, last_at } = state.misses.get(campaign) else return false

  // A clock that's set back a little doesn't end the hold, and one that's set back a day doesn't
  // add a day to it.
  in_a_row >= misses_before_hold and -hold_time < now - last_at < hold_time
}
