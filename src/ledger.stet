// Records impressions, and keeps the counts of them in step.
import error
import ./choice { Pick }
import ./eligibility { Obstacle }
import ./exposure
import ./slot { Slot }
import ./state {
  Campaign, Impression, Loss, Misses, State, Status, bills_in_step, hour_of, keeps_viewer_limits,
}
import ./story
import ./turns

// Records a pending impression of the ad that was picked.
pub fn reserve(edit state: State, id: Str, pick: Pick, viewer: Str, now: Moment) -> Impression {
  claim if eligibility.viewer_has_room(old state, pick.campaign, viewer, pick.position, now) {
    keeps_viewer_limits(old state, state, now)
  }

  claim bills_in_step(old state, state)

  var campaign = state.campaigns.get(pick.campaign) else panic("a picked campaign exists")
  var progress = state.progress_of(viewer, pick.campaign)
  ad = campaign.plan.ads[pick.position]
  impression = Impression {
    campaign: pick.campaign,
    viewer,
    ad,
    position: pick.position,
    is_chapter: campaign.plan.order.is_story,
    served_at: now,
    closes_at: now + Duration.from_seconds(campaign.plan.confirm_within_seconds),
    status: :pending,
    placement: pick.slot.placement,
    format: pick.slot.format_for(campaign.plan, ad),
    lap: if campaign.plan.order.is_story { story.lap(campaign.plan, progress) } else { none },
  }

  turns.move_past(edit state, edit progress, campaign.plan, impression)
  progress.tally.pending += 1
  state.progress.put((viewer, pick.campaign), progress)

  campaign.tally.pending += 1
  state.campaigns.put(pick.campaign, campaign)
  state.hours.put((pick.campaign, hour_of(now)), state.served_in_hour(pick.campaign, now) + 1)
  if impression.placement is some(placement) {
    state.placed.put((pick.campaign, placement), state.taken_in(pick.campaign, placement) + 1)
  }

  state.edit_delivery(impression, tally => tally.pending += 1)
  state.impressions.insert(id, impression)
  state.add_sightings(id, impression)
  proof exposure.room_is_enough(old state, state, id, viewer, pick.campaign, now)
  impression
}

// Records whether the ad appeared. Saying the same thing again changes nothing.
pub fn record_outcome(edit state: State, id: Str, appeared: Bool, now: Moment) -> Impression {
  // An outcome that comes in time is never refused, and one that's accepted is the one that's
  // saved.
  claim if (old state).impressions.row(id) is some(was)
      and was.status is :pending
      and now < was.closes_at {
    succeeds
  }

  claim if succeeds {
    state.impressions.row(id) == result
      and result.status == if appeared { :confirmed } else { :missed }
  }

  claim state.impressions.differs_only_at((old state).impressions, id)

  // Just the late confirmations that the plan allows and has room for are accepted. They count
  // toward a viewer's limits and the ceiling as the expired impression did.
  claim if (old state).impressions.row(id) is some(was)
      and (was.status is :expired or (was.status is :pending and now >= was.closes_at)) {
    succeeds == (appeared and may_confirm_late(old state, was, now))
      and identical(state.hours, (old state).hours)
      and if succeeds { result == Impression { ..was, status: :confirmed } }
  }

  // An impression is billed when it's first confirmed, and never again.
  claim if (old state).impressions.row(id)?.status is some(:confirmed) {
    succeeds == appeared and identical(state, old state)
  }

  claim if fails { identical(state, old state) }

  // A viewer only moves on from the chapter that they're waiting for, when it's confirmed.
  claim if succeeds
      and (old state).impressions.row(id) is some(was)
      and was.status is :pending | :expired {
    story.moves_on_rightly(old state, state, was, appeared)
  }

  impression = error.found(state.impressions.get(id))
  outcome: Status = if appeared { :confirmed } else { :missed }
  if impression.status == outcome { return impression }
  if impression.status is :confirmed | :missed {
    fail error.conflict("The opposite outcome was already recorded.", code: "already_settled")
  }

  // The job that expires impressions may be running late.
  if impression.status is :expired or now >= impression.closes_at {
    if not appeared or not allows_late_confirmation(state, impression, now) {
      fail error.conflict("The time to confirm this impression has passed.", code: "expired")
    }

    if impression.status is :expired and not has_room_again(state, impression) {
      fail error.conflict(
        "This impression expired, and its campaign's total or its placement is now full.",
        code: "expired",
      )
    }

    state.misses.remove(impression.campaign)

    // It's only the news that's late: the ad can't have appeared after its deadline.
    return close(edit state, id, impression, :confirmed, impression.closes_at)
  }

  if appeared {
    state.misses.remove(impression.campaign)
  } else {
    earlier = state.misses.get(impression.campaign)?.in_a_row else 0
    state.misses.put(impression.campaign, Misses { in_a_row: earlier + 1, last_at: now })
  }

  // If the clock was set back, the ad still didn't appear before it was served.
  close(edit state, id, impression, outcome, max(now, impression.served_at))
}

spec fn may_confirm_late(state: State, impression: Impression, now: Moment) -> Bool {
  Campaign { plan, tally } = state.campaigns.row(impression.campaign) else return false
  seconds = plan.late_confirm_seconds else return false
  has_room = tally.confirmed + tally.pending < plan.total
    and eligibility.placement_has_room(state, impression.campaign, Slot {
      placement: impression.placement,
    })

  now - impression.closes_at < 1s * seconds and (impression.status is :pending or has_room)
}

fn allows_late_confirmation(state: State, impression: Impression, now: Moment) -> Bool {
  seconds = state.campaign_of(impression).plan.late_confirm_seconds else return false
  now - impression.closes_at < Duration.from_seconds(seconds)
}

// An impression that expired went back to its total and its placement, and may have been resold.
fn has_room_again(state: State, expired: Impression) -> Bool {
  Campaign { plan, tally } = state.campaign_of(expired)
  if tally.taken() >= plan.total { return false }
  listed = Slot { placement: expired.placement }.listed_in(plan) else return true
  state.room_in(expired.campaign, listed) != 0
}

// Gives up on a pending impression whose time has passed.
pub fn expire(edit state: State, id: Str, now: Moment) {
  claim state.impressions.differs_only_at((old state).impressions, id)
  claim if (old state).impressions.row(id) is some(was) {
    state.impressions.row(id)?.status == if now < was.closes_at { was.status } else { :expired }
  }

  impression = state.impressions.get(id) else panic("an impression that's due exists")

  // The clock may have been set back since the job found it. The job then tries again.
  if now < impression.closes_at { return }
  _ = close(edit state, id, impression, :expired, impression.closes_at)
}

// Does the same for up to `most` of them, starting with the longest overdue.
pub fn expire_overdue(edit state: State, now: Moment, most: Size) {
  overdue = state.impressions.all_by(it => it.expires.index).through(now).limit(most).keys()
  for id in overdue {
    invariant every name: Text {
      state.campaigns.row(name)?.plan == (old state).campaigns.row(name)?.plan
    }

    invariant every other: Text {
      (state.impressions.row(other) is none) == ((old state).impressions.row(other) is none)
    }

    invariant bills_in_step(old state, state)
    invariant every key: (Text, Text) {
      (state.progress.row(key)?.extras else 0) == ((old state).progress.row(key)?.extras else 0)
        and (state.progress.row(key)?.tally.confirmed else 0)
          == ((old state).progress.row(key)?.tally.confirmed else 0)
    }

    expire(edit state, id, now)
  }
}

fn close(edit state: State, id: Str, was: Impression, status: Status, at: Moment) -> Impression {
  require (was.status, status) is (:pending, :confirmed | :missed | :expired)
    | (:expired, :confirmed)
  claim bills_in_step(old state, state)

  is_extra = status is :confirmed and not story.is_next_chapter(state, was)
  var campaign = state.campaign_of(was)
  campaign.tally.close_one(was.status, status)
  state.campaigns.put(was.campaign, campaign)
  state.edit_delivery(was, tally => tally.close_one(was.status, status))

  var progress = state.progress_of(was.viewer, was.campaign)
  progress.tally.close_one(was.status, status)
  if is_extra { progress.extras += 1 }
  state.progress.put((was.viewer, was.campaign), progress)

  // An expired impression may have appeared, so it keeps its place in its hour.
  if status is :missed {
    served = state.served_in_hour(was.campaign, was.served_at)
    state.hours.put((was.campaign, hour_of(was.served_at)), served - 1)
  }

  gained = if was.status is :expired { 1 } else if status is :confirmed { 0 } else { -1 }
  if gained != 0 and was.placement is some(placement) {
    state.placed.put((was.campaign, placement), state.taken_in(was.campaign, placement) + gained)
  }

  closed = Impression { ..was, status, closes_at: at }
  state.impressions.put(id, closed)
  state.remove_sightings(id, was)
  state.add_sightings(id, closed)
  closed
}

// Counts a request that a limit kept from a campaign.
pub fn record_loss(edit state: State, campaign: Str, obstacle: Obstacle, now: Moment) {
  (limit, name) = obstacle.label()
  earlier = state.losses.get((campaign, limit, name))?.requests else 0
  state.losses.put((campaign, limit, name), Loss { requests: earlier + 1, last_at: now })
}
