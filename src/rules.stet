// The rules that every change has to follow, whichever route or job makes it. A change that breaks
// one saves nothing.
part of state

pub State is saved_state.Stored {
  fn rules(before: State, after: State, edit tx: Tx) {
    // A new table won't compile until it's listed here.
    State { campaigns, impressions, hours } = after

    none_removed = campaigns.all_changes(before.campaigns, (_, _, campaign) => campaign is not none)
    kept_campaigns = tx.keeps_rule("a campaign is never removed", none_removed)
    proved require kept_campaigns

    within_total = campaigns.all_changes(before.campaigns, (_, _, changed) => {
      campaign = changed else return true
      campaign.tally.confirmed + campaign.tally.pending <= campaign.plan.total
    })

    kept_total = tx.keeps_rule("a campaign never exceeds its total", within_total)
    proved require kept_total

    tallies_match = campaigns_count(before, after, :confirmed, tally => tally.confirmed)
      and campaigns_count(before, after, :pending, tally => tally.pending)
    kept_tallies = tx.keeps_rule("a campaign's tally counts its impressions", tallies_match)
    proved require kept_tallies

    settled_once = impressions.all_changes(before.impressions, (_, old_row, new_row) => {
      impression = new_row else return false
      was = old_row else return impression.status is :pending
      was.status is :pending
        and impression
          == Impression { ..was, status: impression.status, closes_at: impression.closes_at }
    })

    kept_outcomes = tx.keeps_rule("an impression is settled once, and then kept", settled_once)
    proved require kept_outcomes

    hours_match = impressions.totals_match(
      before.impressions,
      key: impression => (impression.campaign, hour_of(impression.served_at)),
      amount: impression => if impression.status is :missed { 0 } else { 1 },
      totals: hours,
      totals_before: before.hours,
      total: served => served,
    )

    kept_hours = tx.keeps_rule("an hour's count matches its impressions", hours_match)
    proved require kept_hours

    // A planner may lower a ceiling below what this hour has had, so only a rise is limited.
    within_ceiling = hours.all_changes(before.hours, ((name, _), old_count, new_count) => {
      served = new_count else 0
      served <= (old_count else 0)
        or (campaigns.get(name) is some(campaign) and served <= campaign.plan.hourly_ceiling)
    })

    kept_ceiling = tx.keeps_rule("no hour goes over its ceiling", within_ceiling)
    proved require kept_ceiling
  }
}

// Returns whether `counter` moved, for each campaign, in step with its impressions of that status.
inline fn campaigns_count(
  before: State,
  after: State,
  status: Status,
  counter: fn(Tally) -> Int,
) -> Bool {
  after.impressions.totals_match(
    before.impressions,
    key: impression => impression.campaign,
    amount: impression => if impression.status == status { 1 } else { 0 },
    totals: after.campaigns,
    totals_before: before.campaigns,
    total: campaign => counter(campaign.tally),
  )
}
