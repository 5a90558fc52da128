// The placements and formats that an ad may be served in.
part of state

// A planner may drop a placement, so only a new impression is limited.
inline fn is_in_own_placement(before: State, after: State) -> Bool {
  all_served(before, after, impression => {
    plan = (after.campaigns.get(impression.campaign) else return false).plan
    placements = plan.placements else return true
    placements.any(listed => impression.placement == listed.name)
  })
}

inline fn placement_counts_match(before: State, after: State) -> Bool {
  after.impressions.totals_match(
    before.impressions,
    key: impression => (impression.campaign, impression.placement else ""),
    amount: impression => {
      if impression.placement is not none and impression.status is :pending | :confirmed {
        1
      } else {
        0
      }
    },
    totals: after.placed,
    totals_before: before.placed,
    total: taken => taken,
  )
}

// A planner may lower `at_most` below what the placement has had, so only a rise is limited.
inline fn is_within_at_most(before: State, after: State) -> Bool {
  after.placed.all_changes(before.placed, ((name, placement), old_count, new_count) => {
    taken = new_count else 0
    if taken <= (old_count else 0) { return true }
    plan = (after.campaigns.get(name) else return false).plan
    placements = plan.placements else return true
    not placements.any(listed => {
      listed.name == placement and listed.at_most is some(at_most) and taken > at_most
    })
  })
}

inline fn is_in_own_format(before: State, after: State) -> Bool {
  all_served(before, after, impression => {
    format = impression.format else return true
    by_ad =
      (after.campaigns.get(impression.campaign) else return false).plan.formats else return false
    by_ad.get(impression.ad) is some(formats) and formats.has(format)
  })
}
