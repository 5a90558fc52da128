// Whether one campaign's plan gives away a chapter of another's story.
import ./plan { Plan }
import ./state { State }

// Returns whether this plan for the campaign would spoil another's story, or be spoiled by another,
// at some time from now on when both are running.
pub fn clashes_with_another(state: State, name: Str, plan: Plan, now: Moment) -> Bool {
  claim result == not keeps_stories_in_order(state, name, plan, now)

  from = max(now, plan.starts)
  state.campaigns.all_by(it => it.ends).after(from).keys().any(other_name => {
    other = state.campaigns.get(other_name) else panic("an index only has rows that exist")
    will_overlap = max(from, other.plan.starts) < min(plan.ends, other.plan.ends)
    other_name != name
      and will_overlap
      and (spoils(other.plan, story: plan) or spoils(plan, story: other.plan))
  })
}

pub spec fn keeps_stories_in_order(state: State, name: Str, plan: Plan, now: Moment) -> Bool {
  every other_name: Text {
    if other_name != name and state.campaigns.row(other_name) is some(other) {
      every time: Moment {
        if time >= now and runs_at(plan, time) and runs_at(other.plan, time) {
          respects(other.plan, story: plan) and respects(plan, story: other.plan)
        }
      }
    }
  }
}

spec fn runs_at(plan: Plan, time: Moment) -> Bool { plan.starts <= time < plan.ends }

// `other` only shows a chapter of the story after all the earlier ones.
spec fn respects(other: Plan, story: Plan) -> Bool {
  story.order is :rotation
    or every position in 0..other.ads.size { leads_up_to(other, position, story) }
}

// An ad that a story repeats is the chapter where it first appears.
spec fn leads_up_to(other: Plan, position: Int, story: Plan) -> Bool {
  ad = other.ads.get(position) else return true
  chapter = story.ads.find(ad) else return true
  every earlier in 0..chapter { shows_before(other, position, story.ads[earlier]) }
}

// Any ad of a rotation may be the first that a viewer sees.
spec fn shows_before(plan: Plan, position: Int, ad: Str) -> Bool {
  plan.order is not :rotation and any earlier in 0..position { plan.ads.get(earlier) == ad }
}

// Returns whether `other` could show one of the story's chapters without all that come before.
fn spoils(other: Plan, story: Plan) -> Bool {
  claim result == not respects(other, story)

  if not story.order.is_story { return false }
  var reached: Size = 0  // `other` has already shown the chapters before this one.
  for position, ad in other.ads {
    invariant every earlier in 0..reached { shows_before(other, position, story.ads[earlier]) }

    chapter = story.ads.find(ad) else continue
    if chapter <= reached { continue }
    if not other.order.is_story { return true }
    if story.ads[reached..chapter].any(earlier => not other.ads[..position].has(earlier)) {
      return true
    }

    reached = chapter
  }

  false
}
