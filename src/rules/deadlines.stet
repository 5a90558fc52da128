// When an impression is served and closed, and which outcomes it may have.
part of state

// An impression starts out pending, and is never removed. Only its status and `closes_at` may
// change.
inline fn is_settled_once(before: State, after: State) -> Bool {
  after.impressions.all_changes(before.impressions, (_, old_row, new_row) => {
    impression = new_row else return false
    was = old_row else return impression.status is :pending
    (was.status, impression.status) is (:pending, _) | (:expired, :confirmed)
      and impression
        == Impression { ..was, status: impression.status, closes_at: impression.closes_at }
  })
}

// The ceiling goes by `served_at`, and a viewer's limits go by `closes_at`.
inline fn is_served_now(before: State, after: State, now: Moment) -> Bool {
  all_served(before, after, impression => {
    plan = (after.campaigns.get(impression.campaign) else return false).plan
    impression.served_at == now
      and impression.closes_at == now + Duration.from_seconds(plan.confirm_within_seconds)
  })
}

// Only an outcome that comes in time moves `closes_at`. A late confirmation needs its plan's leave.
inline fn closes_on_time(before: State, after: State, now: Moment) -> Bool {
  all_edited(before, after, (was, impression) => {
    match impression.status {
      :pending => impression.closes_at == was.closes_at
      :confirmed if was.status is :expired or now >= was.closes_at => {
        plan = (before.campaigns.get(was.campaign) else return false).plan
        seconds = plan.late_confirm_seconds else return false
        impression.closes_at == was.closes_at
          and now - was.closes_at < Duration.from_seconds(seconds)
      }
      :confirmed | :missed =>
        now < was.closes_at and impression.closes_at == max(now, was.served_at)
      :expired => now >= was.closes_at and impression.closes_at == was.closes_at
    }
  })
}
