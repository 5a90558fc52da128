// Decides which ad a campaign may show a viewer, or which limit stops it.
import ./exposure
import ./losses { Obstacle, ObstacleKind }
import ./misses
import ./rotation
import ./slot { Slot, can_show, runs_in }
import ./state { Progress, State, hour_of }
import ./story

// A campaign that's `blocked` has lost the request. One that's `passed_over` doesn't suit the slot,
// so it never wanted the request, and hasn't lost it.
pub type Offer = ad(position: Size) | blocked(Obstacle) | passed_over

fn blocked_by(kind: ObstacleKind, name: Str = "") -> Offer { :blocked(Obstacle { kind, name }) }

// One request for an ad. Many ads can share a group, so it remembers which groups have room.
pub type Visit { viewer: Text, slot: Slot, now: Moment, group_has_room: Map<Text, Bool> = Map() }

pub fn Visit.new(viewer: Str, slot: Slot, now: Moment) -> Visit { Visit { viewer, slot, now } }

// What it remembers is true of this state.
pub spec fn Visit.agrees_with(self, state: State) -> Bool {
  not state.sightings_match() or every name, has_room in @group_has_room {
    state.groups.row(name) is some(group)
      and has_room
        == exposure.fits(state, @viewer, :ad, group.ads, group.viewer_limits, @now, more: 1)
  }
}

// Returns the ad that the campaign would show, or the first limit that stops it.
pub fn Visit.offer_from(edit self, state: State, campaign: Str) -> Offer {
  proved require @agrees_with(state)
  claim @agrees_with(state)
  claim if result is :ad(position) { may_show(state, campaign, @viewer, position, @now) }
  claim if result is :ad(position) {
    fits_slot(state, campaign, position, @slot) and placement_has_room(state, campaign, @slot)
  }

  claim if state.sightings_match() and result is :ad(position) {
    viewer_has_room(state, campaign, @viewer, position, @now)
  }

  claim if state.sightings_match() {
    (result is :ad(_)) == has_ad_for(state, campaign, @viewer, @slot, @now)
  }

  claim if state.sightings_match() and result is :ad(position) {
    is_in_turn(state, campaign, @viewer, position, @slot, @now)
  }

  plan = (state.campaigns.get(campaign) else panic("a contender exists")).plan
  if not @slot.suits(plan) { return :passed_over }
  if misses.is_held_back(state, campaign, @now) { return blocked_by(:not_appearing) }
  if state.served_in_hour(campaign, @now) >= plan.hourly_ceiling {
    return blocked_by(:hourly_ceiling)
  }

  if @slot.listed_in(plan) is some(listed) and state.room_in(campaign, listed) == 0 {
    return blocked_by(:placement_limit, listed.name)
  }

  positions: List<Size> = if plan.order.is_story {
    progress = state.progress_of(@viewer, campaign)
    if progress.tally.pending > 0 { return blocked_by(:unconfirmed_chapter) }
    chapter = story.next_chapter(plan, progress) else return blocked_by(:story_finished)
    if not @slot.fits(plan, plan.ads[chapter]) { return blocked_by(:chapter_format) }
    [chapter]
  } else {
    rotation.line_up(state, @viewer, campaign, plan, @slot)
  }

  if exposure.campaign_usage(state, @viewer, campaign, plan.viewer_limits, @now) is not :has_room {
    return blocked_by(:viewer_limit)
  }

  full_group = @full_group_of(state, plan.ads[positions[0]]) else return :ad(positions[0])
  for position in positions[1..] {
    if @full_group_of(state, plan.ads[position]) is none { return :ad(position) }
  }

  prove every position in 0..plan.ads.size {
    positions.has(position)
      or not fits_slot(state, campaign, position, @slot)
      or not may_show(state, campaign, @viewer, position, @now)
  }

  prove if state.sightings_match() {
    every position in positions {
      not viewer_has_room(state, campaign, @viewer, position, @now)
    }
  }

  blocked_by(:group_limit, full_group)
}

// The campaign has an ad that fits the slot, and that no limit or hold keeps from this viewer.
pub spec fn has_ad_for(state: State, campaign: Str, viewer: Str, slot: Slot, now: Moment) -> Bool {
  plan = state.campaigns.row(campaign)?.plan else return false
  placement_has_room(state, campaign, slot) and any position in 0..plan.ads.size {
    fits_slot(state, campaign, position, slot)
      and may_show(state, campaign, viewer, position, now)
      and viewer_has_room(state, campaign, viewer, position, now)
  }
}

// The campaign runs in the slot's placement, and the slot can show this ad.
pub spec fn fits_slot(state: State, campaign: Str, position: Int, slot: Slot) -> Bool {
  plan = state.campaigns.row(campaign)?.plan else return false
  ad = plan.ads.get(position) else return false
  runs_in(plan, slot.placement) and can_show(slot, plan, ad)
}

// One more impression wouldn't take the campaign past its limit in the slot's placement.
pub spec fn placement_has_room(state: State, campaign: Str, slot: Slot) -> Bool {
  plan = state.campaigns.row(campaign)?.plan else return false
  placements = plan.placements else return true
  every listed in placements {
    if slot.placement == listed.name and listed.at_most is some(at_most) {
      (state.placed.row((campaign, listed.name)) else 0) < at_most
    }
  }
}

// The campaign isn't held back, its hour has room, and if the ad is a chapter, it's the viewer's
// next.
pub spec fn may_show(state: State, campaign: Str, viewer: Str, position: Int, now: Moment) -> Bool {
  if misses.is_held_back(state, campaign, now) { return false }
  plan = state.campaigns.row(campaign)?.plan else return false
  progress = state.progress.row((viewer, campaign)) else Progress {}
  (state.hours.row((campaign, hour_of(now))) else 0) < plan.hourly_ceiling and match plan.order {
    :rotation => true
    :story => progress.tally.pending == 0 and position == progress.place()
    :looping_story => progress.tally.pending == 0 and position == progress.place() % plan.ads.size
  }
}

// The campaign's limits for a viewer allow one more, and so do those of the ad's groups.
pub spec fn viewer_has_room(
  state: State,
  campaign: Str,
  viewer: Str,
  position: Int,
  now: Moment,
) -> Bool {
  plan = state.campaigns.row(campaign)?.plan else return false
  ad = plan.ads.get(position) else return false
  exposure.fits(state, viewer, :campaign, [campaign], plan.viewer_limits, now, more: 1)
    and exposure.fits_groups(state, viewer, ad, now, more: 1)
}

// A rotation only skips the ads that don't fit, or that a limit keeps from the viewer.
pub spec fn is_in_turn(
  state: State,
  campaign: Str,
  viewer: Str,
  position: Int,
  slot: Slot,
  now: Moment,
) -> Bool {
  opaque

  plan = state.campaigns.row(campaign)?.plan else return false
  plan.order is not :rotation or every other in 0..plan.ads.size {
    if fits_slot(state, campaign, other, slot)
        and rotation.place_in_line(state, viewer, campaign, plan, slot, other)
          < rotation.place_in_line(state, viewer, campaign, plan, slot, position) {
      not viewer_has_room(state, campaign, viewer, other, now)
    }
  }
}

// Returns the name of a group of this ad's that has no room left for the viewer.
fn Visit.full_group_of(edit self, state: State, ad: Str) -> Text? {
  proved require @agrees_with(state)
  claim @agrees_with(state)
  claim if state.sightings_match() {
    (result is none) == exposure.fits_groups(state, @viewer, ad, @now, more: 1)
  }

  for row in state.groups.all_with_key(it => it.ad, ad) {
    has_room = @group_has_room.get_or_insert_by(row.key(), () => {
      exposure.group_usage(state, @viewer, row.value(), @now) is :has_room
    })

    if not has_room { return row.key() }
  }

  none
}
