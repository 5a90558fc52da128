// How often one viewer may get a campaign, or the ads of a group.
part of state

// An earlier release may have saved more, so only an ad that a group gains is limited.
inline fn adds_to_few_groups(before: State, after: State) -> Bool {
  after.groups.all_changes(before.groups, (_, old_row, new_row) => {
    group = new_row else return true
    group.ads.all(ad => {
      (old_row is some(was) and was.ads.has(ad)) or after.groups.count_by(it => it.ad, ad) <= 100
    })
  })
}

// This counts with the same code as the choice does. What's proved is `keeps_viewer_limits`, which
// counts the impressions.
inline fn is_within_viewer_limits(before: State, after: State, now: Moment) -> Bool {
  all_served(before, after, impression => {
    limits = (after.campaigns.get(impression.campaign) else return false).plan.viewer_limits
    exposure.campaign_usage(after, impression.viewer, impression.campaign, limits, now)
        is not :exceeded
      and after.groups.all_with_key(it => it.ad, impression.ad).values().all(group => {
        exposure.group_usage(after, impression.viewer, group, now) is not :exceeded
      })
  })
}

// There's a sighting for each subject of each impression that may have appeared, and no other.
pub spec fn State.sightings_match(self) -> Bool {
  every key: Sighting {
    (@sightings.row(key) is not none)
      == (@impressions.row(key.4) is some(impression)
        and impression.status is not :missed
        and (key == impression.sighting(key.4, :campaign)
          or key == impression.sighting(key.4, :ad)))
  }
}

pub proof fn sightings_match_at_first() { claim State {}.sightings_match() }

// Each new impression leaves its viewer within the limits of its campaign, and of its ad's groups.
pub spec fn keeps_viewer_limits(before: State, after: State, now: Moment) -> Bool {
  every id: Text {
    if before.impressions.row(id) is none and after.impressions.row(id) is some(new) {
      after.campaigns.row(new.campaign) is some(campaign)
        and exposure.fits(
          after,
          new.viewer,
          :campaign,
          [new.campaign],
          campaign.plan.viewer_limits,
          now,
          more: 0,
        )
        and exposure.fits_groups(after, new.viewer, new.ad, now, more: 0)
    }
  }
}
