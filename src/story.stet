// A viewer's place in a story, and what moves them on.
import ./older_data
import ./plan { Plan }
import ./state { Impression, Progress, State }

// Returns the position of the chapter that follows the viewer's confirmed ones, or none if they
// have finished the story.
pub fn next_chapter(plan: Plan, progress: Progress) -> Size? {
  seen = progress.place()
  if plan.order is :story and seen >= plan.ads.size { none } else { seen % plan.ads.size }
}

pub fn lap(plan: Plan, progress: Progress) -> Size { progress.place() / plan.ads.size }

// Returns whether confirming this impression would move its viewer on. A chapter that expires is
// served again, and its story may even be rewritten, so they may not be waiting for it any more.
pub fn is_next_chapter(state: State, impression: Impression) -> Bool {
  if not impression.is_chapter { return false }

  // Unlike `get`, this doesn't copy a large plan.
  state.campaigns.read(
    impression.campaign,
    campaign => is_next_in(campaign.plan, state, impression),
  ) else panic("a campaign is never removed")
}

fn is_next_in(plan: Plan, state: State, impression: Impression) -> Bool {
  progress = state.progress_of(impression.viewer, impression.campaign)
  chapter = next_chapter(plan, progress) else return false
  if impression.position != chapter or impression.ad != plan.ads[chapter] { return false }
  current_lap = lap(plan, progress)
  served_in =
    impression.lap else return older_data.is_from_current_lap(state, impression, current_lap)
  served_in == current_lap
}

// What an impression's outcome does to its viewer's place. This leaves open whether a chapter from
// an earlier release is in the right lap.
pub spec fn moves_on_rightly(
  before: State,
  after: State,
  impression: Impression,
  appeared: Bool,
) -> Bool {
  plan = before.campaigns.row(impression.campaign)?.plan else return false
  key = (impression.viewer, impression.campaign)
  place = before.progress.row(key)?.place() else 0
  moved = (after.progress.row(key)?.place() else 0) - place
  is_awaited = appeared
    and impression.is_chapter
    and plan.ads.get(impression.position) == impression.ad
    and impression.position == if plan.order is :story { place } else { place % plan.ads.size }
  if not is_awaited { return moved == 0 }
  served_in = impression.lap else return moved is 0 | 1
  moved == if served_in == place / plan.ads.size { 1 } else { 0 }
}
