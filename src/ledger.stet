// Records impressions, and keeps the counts of them in step.
import error
import ./choice { Pick }
import ./eligibility
import ./exposure
import ./misses
import ./plan { Plan }
import ./slot { Slot }
import ./state {
  Campaign, Impression, Progress, State, Status, bills_in_step, hour_of, keeps_viewer_limits,
}
import ./story
import ./turns

// Records a pending impression of the ad that was picked.
pub fn reserve(edit state: State, id: Str, pick: Pick, viewer: Str, now: Moment) -> Impression {
  claim if eligibility.viewer_has_room(old state, pick.campaign, viewer, pick.position, now) {
    keeps_viewer_limits(old state, state, now)
  }

  claim bills_in_step(old state, state)

  var campaign = state.campaigns.get(pick.campaign) else panic("a picked campaign exists")
  var progress = state.progress_of(viewer, pick.campaign)
  impression = new_impression(campaign.plan, progress, pick, viewer, now)
  turns.move_past(edit state, edit progress, campaign.plan, impression)
  count_as_pending(edit state, impression, campaign, progress)
  state.impressions.insert(id, impression)
  state.add_sightings(id, impression)
  proof exposure.room_is_enough(old state, state, id, viewer, pick.campaign, now)
  impression
}

fn new_impression(
  plan: Plan,
  progress: Progress,
  pick: Pick,
  viewer: Str,
  now: Moment,
) -> Impression {
  ad = plan.ads[pick.position]
  Impression {
    campaign: pick.campaign,
    viewer,
    ad,
    position: pick.position,
    is_chapter: plan.order.is_story,
    served_at: now,
    closes_at: now + Duration.from_seconds(plan.confirm_within_seconds),
    status: :pending,
    placement: pick.slot.placement,
    format: pick.slot.format_for(plan, ad),
    lap: if plan.order.is_story { story.lap(plan, progress) } else { none },
  }
}

// Adds a new impression to every count. It saves the rows of its campaign and its viewer, which the
// caller has already read.
fn count_as_pending(
  edit state: State,
  impression: Impression,
  take campaign: Campaign,
  take progress: Progress,
) {
  campaign.tally.pending += 1
  state.campaigns.put(impression.campaign, campaign)
  state.edit_delivery(impression, tally => tally.pending += 1)

  progress.tally.pending += 1
  state.progress.put((impression.viewer, impression.campaign), progress)

  add_to_hour(edit state, impression, 1)
  add_to_placement(edit state, impression, 1)
}

// Records whether the ad appeared. Saying the same thing again changes nothing.
pub fn record_outcome(edit state: State, id: Str, appeared: Bool, now: Moment) -> Impression {
  // An outcome that comes in time is never refused, and one that's accepted is the one that's
  // saved.
  claim if (old state).impressions.row(id) is some(was)
      and was.status is :pending
      and now < was.closes_at {
    succeeds
  }

  claim if succeeds {
    state.impressions.row(id) == result
      and result.status == if appeared { :confirmed } else { :missed }
  }

  claim state.impressions.differs_only_at((old state).impressions, id)

  // Just the late confirmations that the plan allows and has room for are accepted. They count
  // toward a viewer's limits and the ceiling as the expired impression did.
  claim if (old state).impressions.row(id) is some(was)
      and (was.status is :expired or (was.status is :pending and now >= was.closes_at)) {
    succeeds == (appeared and may_confirm_late(old state, was, now))
      and identical(state.hours, (old state).hours)
      and if succeeds { result == Impression { ..was, status: :confirmed } }
  }

  // An impression is billed when it's first confirmed, and never again.
  claim if (old state).impressions.row(id)?.status is some(:confirmed) {
    succeeds == appeared and identical(state, old state)
  }

  claim if fails { identical(state, old state) }

  // A viewer only moves on from the chapter that they're waiting for, when it's confirmed.
  claim if succeeds
      and (old state).impressions.row(id) is some(was)
      and was.status is :pending | :expired {
    story.moves_on_rightly(old state, state, was, appeared)
  }

  impression = error.found(state.impressions.get(id))
  outcome: Status = if appeared { :confirmed } else { :missed }
  if impression.status == outcome { return impression }
  if impression.status is :confirmed | :missed {
    fail error.conflict("The opposite outcome was already recorded.", code: "already_settled")
  }

  // The job that expires impressions may be running late.
  is_late = impression.status is :expired or now >= impression.closes_at
  if is_late { check_late_outcome(state, impression, appeared, now) }

  // However late the news is, the ad can't have appeared after its deadline. And if the clock was
  // set back, it still didn't appear before it was served.
  closes_at = if is_late { impression.closes_at } else { max(now, impression.served_at) }
  misses.record(edit state, impression.campaign, appeared, now)
  close(edit state, id, impression, outcome, closes_at)
}

spec fn may_confirm_late(state: State, impression: Impression, now: Moment) -> Bool {
  Campaign { plan, tally } = state.campaigns.row(impression.campaign) else return false
  seconds = plan.late_confirm_seconds else return false
  has_room = tally.confirmed + tally.pending < plan.total
    and eligibility.placement_has_room(state, impression.campaign, Slot {
      placement: impression.placement,
    })

  now - impression.closes_at < 1s * seconds and (impression.status is :pending or has_room)
}

// Fails unless the outcome is a confirmation that the plan still allows, and has room for.
fn check_late_outcome(state: State, impression: Impression, appeared: Bool, now: Moment) {
  if not appeared or not allows_late_confirmation(state, impression, now) {
    fail error.conflict("The time to confirm this impression has passed.", code: "expired")
  }

  if impression.status is :expired and not has_room_again(state, impression) {
    fail error.conflict(
      "This impression expired, and its campaign's total or its placement is now full.",
      code: "expired",
    )
  }
}

fn allows_late_confirmation(state: State, impression: Impression, now: Moment) -> Bool {
  seconds = state.campaign_of(impression).plan.late_confirm_seconds else return false
  now - impression.closes_at < Duration.from_seconds(seconds)
}

// An impression that expired went back to its total and its placement, and may have been resold.
fn has_room_again(state: State, expired: Impression) -> Bool {
  Campaign { plan, tally } = state.campaign_of(expired)
  if tally.taken() >= plan.total { return false }
  listed = Slot { placement: expired.placement }.listed_in(plan) else return true
  state.room_in(expired.campaign, listed) != 0
}

// Gives up on a pending impression whose time has passed.
pub fn expire(edit state: State, id: Str, now: Moment) {
  claim state.impressions.differs_only_at((old state).impressions, id)
  claim if (old state).impressions.row(id) is some(was) {
    state.impressions.row(id)?.status == if now < was.closes_at { was.status } else { :expired }
  }

  impression = state.impressions.get(id) else panic("an impression that's due exists")

  // The clock may have been set back since the job found it. The job then tries again.
  if now < impression.closes_at { return }
  _ = close(edit state, id, impression, :expired, impression.closes_at)
}

// Does the same for up to `most` of them, starting with the longest overdue.
pub fn expire_overdue(edit state: State, now: Moment, most: Size) {
  overdue = state.impressions.all_by(it => it.expires.index).through(now).limit(most).keys()
  for id in overdue {
    invariant every name: Text {
      state.campaigns.row(name)?.plan == (old state).campaigns.row(name)?.plan
    }

    invariant every other: Text {
      (state.impressions.row(other) is none) == ((old state).impressions.row(other) is none)
    }

    invariant bills_in_step(old state, state)
    invariant every key: (Text, Text) {
      (state.progress.row(key)?.extras else 0) == ((old state).progress.row(key)?.extras else 0)
        and (state.progress.row(key)?.tally.confirmed else 0)
          == ((old state).progress.row(key)?.tally.confirmed else 0)
    }

    expire(edit state, id, now)
  }
}

// Gives an impression its new status, and moves every count to match.
fn close(edit state: State, id: Str, was: Impression, status: Status, at: Moment) -> Impression {
  require (was.status, status) is (:pending, :confirmed | :missed | :expired)
    | (:expired, :confirmed)
  claim bills_in_step(old state, state)
  claim story.moves_on_rightly(old state, state, was, status is :confirmed)

  is_extra = status is :confirmed and not story.is_next_chapter(state, was)
  var campaign = state.campaign_of(was)
  campaign.tally.close_one(was.status, status)
  state.campaigns.put(was.campaign, campaign)
  state.edit_delivery(was, tally => tally.close_one(was.status, status))

  var progress = state.progress_of(was.viewer, was.campaign)
  progress.tally.close_one(was.status, status)
  if is_extra { progress.extras += 1 }
  state.progress.put((was.viewer, was.campaign), progress)

  // An expired impression may have appeared, so only a missed one leaves its hour.
  if status is :missed { add_to_hour(edit state, was, -1) }

  // A placement counts what's confirmed or pending. So a miss or an expiry gives its room back, and
  // a confirmation after an expiry takes it again.
  if status is :missed | :expired { add_to_placement(edit state, was, -1) }
  if was.status is :expired { add_to_placement(edit state, was, 1) }

  closed = Impression { ..was, status, closes_at: at }
  state.impressions.put(id, closed)
  state.remove_sightings(id, was)
  state.add_sightings(id, closed)
  closed
}

fn add_to_hour(edit state: State, impression: Impression, change: Int) {
  served = state.served_in_hour(impression.campaign, impression.served_at)
  state.hours.put((impression.campaign, hour_of(impression.served_at)), served + change)
}

fn add_to_placement(edit state: State, impression: Impression, change: Int) {
  placement = impression.placement else return
  taken = state.taken_in(impression.campaign, placement)
  state.placed.put((impression.campaign, placement), taken + change)
}
