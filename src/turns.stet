// Keeps track of whose turn it is in a rotation.
//
// A turn is the position of the ad to try first. A viewer has one for each campaign and format, and
// having no format counts as a format. Their first turn follows the last new viewer's.
//
// Other code passes a format as a `Name?`, and needn't know how turns are stored:
// - A turn in a format is a row of `format_turns`.
// - A turn in no format is `Progress.next_turn`, since every impression saves that row anyway, and
//   one in another table would cost a write. It's 0 until the viewer has one.
// - The last first turn is a row of `first_turns`. A key can't be none, so no format is "" there.
import ./plan { Name, Plan }
import ./state { FirstTurn, Impression, Progress, State }

// It may be past the end of the plan's ads, which go round.
pub fn turn_of(state: State, viewer: Str, campaign: Str, plan: Plan, format: Name?) -> Size {
  saved_turn(state, viewer, campaign, format) else next_first_turn(state, campaign, plan, format)
}

// Returns the position after the viewer's last ad in this format, or none if they have had none.
fn saved_turn(state: State, viewer: Str, campaign: Str, format: Name?) -> Size? {
  if format is some(name) { return state.format_turns.get((viewer, campaign, name)) }
  next_turn = state.progress_of(viewer, campaign).next_turn
  if next_turn == 0 { none } else { next_turn }
}

// Returns the position after the ad that the last viewer with no turn got.
pub fn next_first_turn(state: State, campaign: Str, plan: Plan, format: Name?) -> Size {
  FirstTurn { position, ad, next_ad } =
    state.first_turns.get((campaign, format else "")) else return 0
  if plan.ads.get(position) == ad { return position + 1 }
  if plan.ads.find(ad) is some(moved) { return moved + 1 }
  plan.ads.find(next_ad) else position + 1
}

// Returns whether this is a rotation's ad, for a viewer who has no turn in its format yet.
pub fn is_first_turn(state: State, impression: Impression) -> Bool {
  not impression.is_chapter
    and saved_turn(state, impression.viewer, impression.campaign, impression.format) is none
}

// Moves the turns past an ad that's being served. A chapter moves its viewer's too, which matters
// if a rotation later replaces the story. `progress` is the viewer's, and the caller has to save
// it.
pub fn move_past(edit state: State, edit progress: Progress, plan: Plan, served: Impression) {
  next = served.position + 1
  if is_first_turn(state, served) {
    first_turn = FirstTurn {
      position: served.position,
      ad: served.ad,
      next_ad: plan.ads.get(next) else plan.ads[0],
    }

    state.first_turns.put((served.campaign, served.format else ""), first_turn)
  }

  if served.format is some(format) {
    state.format_turns.put((served.viewer, served.campaign, format), next)
  } else {
    progress.next_turn = next
  }
}
