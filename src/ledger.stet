// Records impressions, and keeps the counts of them in step.
import ./choice { Pick }
import ./state { Impression, State }

// Records a pending impression of the ad that was picked.
pub fn reserve(edit state: State, id: Str, pick: Pick, viewer: Str, now: Moment) -> Impression {
  var campaign = state.campaigns.get(pick.campaign) else panic("a picked campaign exists")
  if campaign.tally.taken() >= campaign.plan.total { panic("a sold-out campaign isn't picked") }

  impression = Impression {
    campaign: pick.campaign,
    viewer,
    ad: campaign.plan.ads[pick.position],
    position: pick.position,
    served_at: now,
    status: :pending,
  }

  campaign.tally.pending += 1
  state.campaigns.put(pick.campaign, campaign)
  state.impressions.insert(id, impression)
  impression
}
