// Where a rotation starts the viewers who have no turn yet.
part of state

inline fn first_turns_follow_new_viewers(before: State, after: State) -> Bool {
  by_new_viewers = all_served(before, after, impression => {
    key = (impression.campaign, impression.format else "")
    last = after.first_turns.get(key)
    if not turns.is_first_turn(before, impression) { return last == before.first_turns.get(key) }
    last is some(turn) and turn.position == impression.position and turn.ad == impression.ad
  })

  only_by_serving = after.first_turns.all_changes(
    before.first_turns,
    ((campaign, format), _, _) => {
      any_saved(before, after, it => {
        it.status is :pending and it.campaign == campaign and (it.format else "") == format
      })
    },
  )

  by_new_viewers and only_by_serving
}
