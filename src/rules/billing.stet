// The counts that are billed: each campaign's tally, and its delivery rows.
part of state

inline fn removes_no_campaign(before: State, after: State) -> Bool {
  after.campaigns.all_changes(before.campaigns, (_, _, campaign) => campaign is not none)
}

inline fn tallies_match(before: State, after: State) -> Bool {
  campaigns_count(before, after, :confirmed, tally => tally.confirmed)
    and campaigns_count(before, after, :pending, tally => tally.pending)
}

inline fn deliveries_match(before: State, after: State) -> Bool {
  if after.delivery_upgrade == before.delivery_upgrade {
    deliveries_count(before, after, :confirmed, tally => tally.confirmed)
      and deliveries_count(before, after, :pending, tally => tally.pending)
  } else {
    // The upgrade counts impressions that were already there, and never runs a second time.
    before.delivery_upgrade is not :finished
  }
}

// How many of a campaign's confirmed or pending impressions its delivery rows are short of.
pub spec fn State.unbilled(self, campaign: Text, is_confirmed: Bool) -> Int {
  count_of(@campaigns.row(campaign)?.tally else Tally {}, is_confirmed)
    - @deliveries.entries()
      .sum(((key, tally)) => if key.0 == campaign { count_of(tally, is_confirmed) } else { 0 })
}

spec fn count_of(tally: Tally, is_confirmed: Bool) -> Int {
  if is_confirmed { tally.confirmed } else { tally.pending }
}

// If a campaign's delivery rows added up to its tally before, they still do.
pub spec fn bills_in_step(before: State, after: State) -> Bool {
  every campaign: Text {
    every is_confirmed: Bool {
      after.unbilled(campaign, is_confirmed) == before.unbilled(campaign, is_confirmed)
    }
  }
}

pub proof fn all_billed_at_first(campaign: Text, is_confirmed: Bool) {
  claim State {}.unbilled(campaign, is_confirmed) == 0
}

// Returns whether `counter` moved, for each campaign, in step with its impressions of that status.
inline fn campaigns_count(
  before: State,
  after: State,
  status: Status,
  counter: fn(Tally) -> Int,
) -> Bool {
  after.impressions.totals_match(
    before.impressions,
    key: impression => impression.campaign,
    amount: impression => if impression.status == status { 1 } else { 0 },
    totals: after.campaigns,
    totals_before: before.campaigns,
    total: campaign => counter(campaign.tally),
  )
}

// The same, for each delivery row. It spells out the key, so a slip in `delivery_key` breaks it.
inline fn deliveries_count(
  before: State,
  after: State,
  status: Status,
  counter: fn(Tally) -> Int,
) -> Bool {
  after.impressions.totals_match(
    before.impressions,
    key: it => (it.campaign, it.placement else "", it.ad, it.format else ""),
    amount: impression => if impression.status == status { 1 } else { 0 },
    totals: after.deliveries,
    totals_before: before.deliveries,
    total: tally => counter(tally),
  )
}
