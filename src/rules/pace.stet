// How much a campaign may serve: in all, in one hour, and by now.
part of state

// A proof starts from any stored rows, so this says that no change is the first to oversell.
inline fn is_within_total(before: State, after: State) -> Bool {
  after.campaigns.all_changes(before.campaigns, (_, old_row, new_row) => {
    is_oversold(old_row) or not is_oversold(new_row)
  })
}

inline fn hours_match(before: State, after: State) -> Bool {
  after.impressions.totals_match(
    before.impressions,
    key: impression => (impression.campaign, hour_of(impression.served_at)),
    amount: impression => if impression.status is :missed { 0 } else { 1 },
    totals: after.hours,
    totals_before: before.hours,
    total: served => served,
  )
}

// A planner may lower a ceiling below what this hour has had, so only a rise is limited.
inline fn is_within_ceiling(before: State, after: State) -> Bool {
  after.hours.all_changes(before.hours, ((name, _), old_count, new_count) => {
    served = new_count else 0
    served <= (old_count else 0)
      or (after.campaigns.get(name) is some(campaign) and served <= campaign.plan.hourly_ceiling)
  })
}

// A planner may cut what's due, so only a new impression is limited.
inline fn is_on_pace(before: State, after: State, now: Moment) -> Bool {
  all_served(before, after, impression => {
    Campaign { plan, tally } = after.campaigns.get(impression.campaign) else return false
    pace.is_on_air(plan, now) and tally.taken() <= pace.standing(plan, tally.taken(), now).due
  })
}

fn is_oversold(row: Campaign?) -> Bool {
  row is some(campaign) and campaign.tally.confirmed + campaign.tally.pending > campaign.plan.total
}
