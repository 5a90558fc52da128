// The hold on a campaign whose ads don't appear.
part of state

inline fn misses_follow_outcomes(before: State, after: State, now: Moment) -> Bool {
  outcomes_counted = after.impressions.all_changes(before.impressions, (_, _, new_row) => {
    Impression { campaign, status, .. } = new_row else return true
    earlier = before.misses.get(campaign)?.in_a_row else 0
    match status {
      :missed => after.misses.get(campaign) is some(row)
        and row.in_a_row - 1 == earlier
        and row.last_at == now
      :confirmed => not after.misses.has(campaign)
      :pending | :expired => true
    }
  })

  only_by_outcomes = after.misses.all_changes(before.misses, (campaign, _, _) => {
    any_saved(before, after, it => it.campaign == campaign and it.status is :missed | :confirmed)
  })

  outcomes_counted and only_by_outcomes
}

inline fn serves_none_held_back(before: State, after: State, now: Moment) -> Bool {
  all_served(before, after, impression => {
    not misses.is_held_back(before, impression.campaign, now)
  })
}
