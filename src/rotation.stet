// The order in which to try a rotation's ads for a slot.
import ./plan { Name, Plan }
import ./slot { Slot, can_show }
import ./state { State }
import ./turns

// A rotation's ads line up by how well the slot likes their best format, and then by turn.
pub spec fn place_in_line(
  state: State,
  viewer: Str,
  campaign: Str,
  plan: Plan,
  slot: Slot,
  position: Int,
) -> (Int, Int) {
  opaque

  ad = plan.ads.get(position) else return (0, 0)
  format = slot.format_for(plan, ad)
  (rank_in(slot, format), turns_until(state, viewer, campaign, plan, format, position))
}

spec fn rank_in(slot: Slot, format: Name?) -> Int {
  wanted = slot.formats else return 0
  name = format else return 0
  wanted.find(name) else 0
}

// A viewer goes on from their own turn. One who has none follows the last viewer who had none.
spec fn turns_until(
  state: State,
  viewer: Str,
  campaign: Str,
  plan: Plan,
  format: Name?,
  position: Int,
) -> Int {
  opaque

  turn = own_turn(state, viewer, campaign, format)
    else turns.next_first_turn(state, campaign, plan, format)
  (position - turn).floor_mod(plan.ads.size)
}

// This doesn't call turns.stet, or a slip there would change the claims along with the code.
spec fn own_turn(state: State, viewer: Str, campaign: Str, format: Name?) -> Size? {
  if format is some(name) { return state.format_turns.row((viewer, campaign, name)) }
  progress = state.progress.row((viewer, campaign)) else return none
  if progress.next_turn > 0 { progress.next_turn } else { none }
}

// Returns the positions of a rotation's ads that fit the slot, in the order to try them.
pub fn line_up(state: State, viewer: Str, campaign: Str, plan: Plan, slot: Slot) -> List<Size> {
  claim every position in result {
    position < plan.ads.size and can_show(slot, plan, plan.ads[position])
  }

  claim every position, ad in plan.ads {
    if can_show(slot, plan, ad) { result.has(position) }
  }

  claim are_in_line(state, viewer, campaign, plan, slot, result)

  if slot.formats is some(wanted) and plan.formats is not none {
    // Limits span formats, so an ad that's refused in its best one needn't be tried in another.
    best = plan.ads.map(ad => slot.format_for(plan, ad))
    var positions = List<Size>()
    for rank, format in wanted {
      invariant every position, found in best {
        if found is some(name) and wanted[..rank].has(name) { positions.has(position) }
      }

      invariant are_in_line(state, viewer, campaign, plan, slot, positions)
      invariant every position in positions {
        place_in_line(state, viewer, campaign, plan, slot, position).0 < rank
      }

      if not best.has(format) { continue }
      fitting = in_turn_order(state, viewer, campaign, plan, format)
        .filter(position => best[position] == format)
      prove wanted.find(format) == rank
      prove every position in fitting {
        place_in_line(state, viewer, campaign, plan, slot, position)
          == (rank, turns_until(state, viewer, campaign, plan, format, position))
      }

      prove every later in 0..fitting.size {
        every earlier in 0..later {
          turns_until(state, viewer, campaign, plan, format, fitting[earlier])
            < turns_until(state, viewer, campaign, plan, format, fitting[later])
        }
      }

      positions += fitting
    }

    return positions
  }

  in_turn_order(state, viewer, campaign, plan, none)
}

spec fn are_in_line(
  state: State,
  viewer: Str,
  campaign: Str,
  plan: Plan,
  slot: Slot,
  positions: [Size],
) -> Bool {
  every later in 0..positions.size {
    every earlier in 0..later {
      place_in_line(state, viewer, campaign, plan, slot, positions[earlier])
        < place_in_line(state, viewer, campaign, plan, slot, positions[later])
    }
  }
}

// Returns the position of every ad, starting with the one whose turn it is.
fn in_turn_order(
  state: State,
  viewer: Str,
  campaign: Str,
  plan: Plan,
  format: Name?,
) -> List<Size> {
  claim every position in 0..plan.ads.size { result.has(position) }
  claim every steps, position in result {
    position < plan.ads.size
      and turns_until(state, viewer, campaign, plan, format, position) == steps
  }

  next_turn = turns.turn_of(state, viewer, campaign, plan, format)
  positions: List<Size> = List.filled_by(plan.ads.size, turn => (next_turn + turn) % plan.ads.size)
  prove every position in 0..plan.ads.size { positions.has(position) } by {
    prove positions[(position - next_turn).floor_mod(plan.ads.size)] == position
  }

  positions
}
