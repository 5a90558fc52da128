// The order in which a viewer gets a campaign's ads.
import ./exposure
import ./plan { Name, Plan }
import ./slot { Slot, can_show }
import ./state { FirstTurn, Impression, Progress, State }

// Returns the position of the chapter that follows the viewer's confirmed ones, or none if they
// have finished the story.
pub fn next_chapter(plan: Plan, progress: Progress) -> Size? {
  seen = progress.place()
  if plan.order is :story and seen >= plan.ads.size { none } else { seen % plan.ads.size }
}

pub fn lap(plan: Plan, progress: Progress) -> Size { progress.place() / plan.ads.size }

// Returns whether confirming this impression would move its viewer on. A chapter that expires is
// served again, and its story may even be rewritten, so they may not be waiting for it any more.
pub fn is_next_chapter(state: State, impression: Impression) -> Bool {
  if not impression.is_chapter { return false }

  // Unlike `get`, this doesn't copy a large plan.
  state.campaigns.read(
    impression.campaign,
    campaign => is_next_in(campaign.plan, state, impression),
  ) else panic("a campaign is never removed")
}

fn is_next_in(plan: Plan, state: State, impression: Impression) -> Bool {
  progress = state.progress_of(impression.viewer, impression.campaign)
  chapter = next_chapter(plan, progress) else return false
  if impression.position != chapter or impression.ad != plan.ads[chapter] { return false }
  if impression.lap is some(served_in) { return served_in == lap(plan, progress) }

  // An earlier release served it. To be on a later lap, its viewer has confirmed others since.
  lap(plan, progress) == 0
    or not exposure.has_confirmed_since(
      state, impression.viewer, impression.campaign, impression.closes_at,
    )
}

// What an impression's outcome does to its viewer's place. This leaves open whether a chapter from
// an earlier release is in the right lap.
pub spec fn moves_on_rightly(
  before: State,
  after: State,
  impression: Impression,
  appeared: Bool,
) -> Bool {
  plan = before.campaigns.row(impression.campaign)?.plan else return false
  key = (impression.viewer, impression.campaign)
  place = before.progress.row(key)?.place() else 0
  moved = (after.progress.row(key)?.place() else 0) - place
  is_awaited = appeared
    and impression.is_chapter
    and plan.ads.get(impression.position) == impression.ad
    and impression.position == if plan.order is :story { place } else { place % plan.ads.size }
  if not is_awaited { return moved == 0 }
  served_in = impression.lap else return moved is 0 | 1
  moved == if served_in == place / plan.ads.size { 1 } else { 0 }
}

// A rotation's ads line up by how well the slot likes their best format, and then by turn.
pub spec fn place_in_line(
  state: State,
  viewer: Str,
  campaign: Str,
  plan: Plan,
  slot: Slot,
  position: Int,
) -> (Int, Int) {
  opaque

  ad = plan.ads.get(position) else return (0, 0)
  format = slot.format_for(plan, ad)
  (rank_in(slot, format), turns_until(state, viewer, campaign, plan, format, position))
}

spec fn rank_in(slot: Slot, format: Name?) -> Int {
  wanted = slot.formats else return 0
  name = format else return 0
  wanted.find(name) else 0
}

// A viewer goes on from their own turn. One who has none follows the last viewer who had none.
spec fn turns_until(
  state: State,
  viewer: Str,
  campaign: Str,
  plan: Plan,
  format: Name?,
  position: Int,
) -> Int {
  opaque

  turn =
    own_turn(state, viewer, campaign, format) else new_viewers_turn(state, campaign, plan, format)
  (position - turn).floor_mod(plan.ads.size)
}

spec fn own_turn(state: State, viewer: Str, campaign: Str, format: Name?) -> Size? {
  if format is some(name) { return state.format_turns.row((viewer, campaign, name)) }
  progress = state.progress.row((viewer, campaign)) else return none
  if progress.next_turn > 0 { progress.next_turn } else { none }
}

// Returns the positions of a rotation's ads that fit the slot, in the order to try them.
pub fn rotation(state: State, viewer: Str, campaign: Str, plan: Plan, slot: Slot) -> List<Size> {
  claim every position in result {
    position < plan.ads.size and can_show(slot, plan, plan.ads[position])
  }

  claim every position, ad in plan.ads {
    if can_show(slot, plan, ad) { result.has(position) }
  }

  claim are_in_line(state, viewer, campaign, plan, slot, result)

  if slot.formats is some(wanted) and plan.formats is not none {
    // Limits span formats, so an ad that's refused in its best one needn't be tried in another.
    best = plan.ads.map(ad => slot.format_for(plan, ad))
    var positions = List<Size>()
    for rank, format in wanted {
      invariant every position, found in best {
        if found is some(name) and wanted[..rank].has(name) { positions.has(position) }
      }

      invariant are_in_line(state, viewer, campaign, plan, slot, positions)
      invariant every position in positions {
        place_in_line(state, viewer, campaign, plan, slot, position).0 < rank
      }

      if not best.has(format) { continue }
      fitting =
        turns(state, viewer, campaign, plan, format).filter(position => best[position] == format)
      prove wanted.find(format) == rank
      prove every position in fitting {
        place_in_line(state, viewer, campaign, plan, slot, position)
          == (rank, turns_until(state, viewer, campaign, plan, format, position))
      }

      prove every later in 0..fitting.size {
        every earlier in 0..later {
          turns_until(state, viewer, campaign, plan, format, fitting[earlier])
            < turns_until(state, viewer, campaign, plan, format, fitting[later])
        }
      }

      positions += fitting
    }

    return positions
  }

  turns(state, viewer, campaign, plan, none)
}

spec fn are_in_line(
  state: State,
  viewer: Str,
  campaign: Str,
  plan: Plan,
  slot: Slot,
  positions: [Size],
) -> Bool {
  every later in 0..positions.size {
    every earlier in 0..later {
      place_in_line(state, viewer, campaign, plan, slot, positions[earlier])
        < place_in_line(state, viewer, campaign, plan, slot, positions[later])
    }
  }
}

// Returns the position of every ad, starting with the one whose turn it is.
fn turns(state: State, viewer: Str, campaign: Str, plan: Plan, format: Name?) -> List<Size> {
  claim every position in 0..plan.ads.size { result.has(position) }
  claim every steps, position in result {
    position < plan.ads.size
      and turns_until(state, viewer, campaign, plan, format, position) == steps
  }

  next_turn =
    state.turn_of(viewer, campaign, format) else new_viewers_turn(state, campaign, plan, format)
  positions: List<Size> = List.filled_by(plan.ads.size, turn => (next_turn + turn) % plan.ads.size)
  prove every position in 0..plan.ads.size { positions.has(position) } by {
    prove positions[(position - next_turn).floor_mod(plan.ads.size)] == position
  }

  positions
}

// Returns the position after the ad that the last viewer with no turn got.
fn new_viewers_turn(state: State, campaign: Str, plan: Plan, format: Name?) -> Size {
  FirstTurn { position, ad, next_ad } =
    state.first_turns.get((campaign, format else "")) else return 0
  if plan.ads.get(position) == ad { return position + 1 }
  if plan.ads.find(ad) is some(moved) { return moved + 1 }
  plan.ads.find(next_ad) else position + 1
}

// Returns whether this plan for the campaign would spoil another's story, or be spoiled by another,
// at some time from now on when both are running.
pub fn clashes_with_another(state: State, name: Str, plan: Plan, now: Moment) -> Bool {
  claim result == not keeps_stories_in_order(state, name, plan, now)

  from = max(now, plan.starts)
  state.campaigns.all_by(it => it.ends).after(from).keys().any(other_name => {
    other = state.campaigns.get(other_name) else panic("an index only has rows that exist")
    will_overlap = max(from, other.plan.starts) < min(plan.ends, other.plan.ends)
    other_name != name
      and will_overlap
      and (spoils(other.plan, story: plan) or spoils(plan, story: other.plan))
  })
}

pub spec fn keeps_stories_in_order(state: State, name: Str, plan: Plan, now: Moment) -> Bool {
  every other_name: Text {
    if other_name != name and state.campaigns.row(other_name) is some(other) {
      every time: Moment {
        if time >= now and runs_at(plan, time) and runs_at(other.plan, time) {
          respects(other.plan, story: plan) and respects(plan, story: other.plan)
        }
      }
    }
  }
}

spec fn runs_at(plan: Plan, time: Moment) -> Bool { plan.starts <= time < plan.ends }

// `other` only shows a chapter of the story after all the earlier ones.
spec fn respects(other: Plan, story: Plan) -> Bool {
  story.order is :rotation
    or every position in 0..other.ads.size { leads_up_to(other, position, story) }
}

// An ad that a story repeats is the chapter where it first appears.
spec fn leads_up_to(other: Plan, position: Int, story: Plan) -> Bool {
  ad = other.ads.get(position) else return true
  chapter = story.ads.find(ad) else return true
  every earlier in 0..chapter { shows_before(other, position, story.ads[earlier]) }
}

// Any ad of a rotation may be the first that a viewer sees.
spec fn shows_before(plan: Plan, position: Int, ad: Str) -> Bool {
  plan.order is not :rotation and any earlier in 0..position { plan.ads.get(earlier) == ad }
}

// Returns whether `other` could show one of the story's chapters without all that come before.
fn spoils(other: Plan, story: Plan) -> Bool {
  claim result == not respects(other, story)

  if not story.order.is_story { return false }
  var reached: Size = 0  // `other` has already shown the chapters before this one.
  for position, ad in other.ads {
    invariant every earlier in 0..reached { shows_before(other, position, story.ads[earlier]) }

    chapter = story.ads.find(ad) else continue
    if chapter <= reached { continue }
    if not other.order.is_story { return true }
    if story.ads[reached..chapter].any(earlier => not other.ads[..position].has(earlier)) {
      return true
    }

    reached = chapter
  }

  false
}
