// The order in which a viewer gets a campaign's ads.
import ./plan { Plan }
import ./state { Progress }

// Returns the position of the chapter that follows the viewer's confirmed ones, or none if they
// have finished the story.
pub fn next_chapter(plan: Plan, progress: Progress) -> Size? {
  seen = progress.tally.confirmed
  if plan.order is :story and seen >= plan.ads.size { none } else { seen % plan.ads.size }
}

// Returns the position of every ad, starting after the one that the viewer was last served.
pub fn turns(plan: Plan, progress: Progress) -> List<Size> {
  List.filled_by(plan.ads.size, turn => (progress.next_turn + turn) % plan.ads.size)
}

// Returns whether, during the story's run, `other` could show one of its chapters without all of
// those that come before.
pub fn spoils(other: Plan, story: Plan) -> Bool {
  if not story.order.is_story or other.ends <= story.starts or story.ends <= other.starts {
    return false
  }

  var reached: Size = 0  // `other` has already shown the chapters before this one.
  for position, ad in other.ads {
    chapter = story.ads.find(ad) else continue
    if chapter <= reached { continue }
    if not other.order.is_story { return true }
    if story.ads[reached..chapter].any(earlier => not other.ads[..position].has(earlier)) {
      return true
    }

    reached = chapter
  }

  false
}
