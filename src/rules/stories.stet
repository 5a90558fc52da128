// The order of a story's chapters, within its campaign and across campaigns.
part of state

inline fn progress_matches(before: State, after: State) -> Bool {
  progress_counts(before, after, :confirmed, tally => tally.confirmed)
    and progress_counts(before, after, :pending, tally => tally.pending)
}

inline fn chapters_are_in_order(before: State, after: State) -> Bool {
  all_served(before, after, impression => {
    plan = (after.campaigns.get(impression.campaign) else return false).plan
    theirs = after.progress.get((impression.viewer, impression.campaign)) else return false
    plan.ads.get(impression.position) == impression.ad and match plan.order {
      :rotation => true
      :story => theirs.tally.pending == 1 and impression.position == theirs.place()
      :looping_story =>
        theirs.tally.pending == 1 and impression.position == theirs.place() % plan.ads.size
    }
  })
}

inline fn moves_on_by_one(before: State, after: State) -> Bool {
  moved_on = all_edited(before, after, (was, impression) => {
    if impression.status is not :confirmed { return true }
    moved = after.progress_of(was.viewer, was.campaign).place()
      - before.progress_of(was.viewer, was.campaign).place()
    moved == if story.is_next_chapter(before, was) { 1 } else { 0 }
  })

  others_stayed = after.progress.all_changes(before.progress, (_, old_row, new_row) => {
    (was, theirs) = (old_row else Progress {}, new_row else Progress {})
    theirs.tally.confirmed > was.tally.confirmed or theirs.extras == was.extras
  })

  moved_on and others_stayed
}

inline fn begun_stories_stand(before: State, after: State) -> Bool {
  after.campaigns.all_changes(before.campaigns, (_, old_row, new_row) => {
    (some(was), some(campaign)) = (old_row, new_row) else return true
    was.tally == Tally {}
      or (was.plan.order == campaign.plan.order
        and (was.plan.order is :rotation or was.plan.ads == campaign.plan.ads))
  })
}

inline fn spoils_no_story(before: State, after: State, now: Moment) -> Bool {
  after.campaigns.all_changes(before.campaigns, (name, old_row, new_row) => {
    plan = (new_row else return true).plan
    (old_row is some(was) and was.plan == plan)
      or not spoilers.clashes_with_another(after, name, plan, now)
  })
}

// Returns whether `counter` moved, for each viewer of each campaign, in step with their impressions
// of that status.
inline fn progress_counts(
  before: State,
  after: State,
  status: Status,
  counter: fn(Tally) -> Int,
) -> Bool {
  after.impressions.totals_match(
    before.impressions,
    key: impression => (impression.viewer, impression.campaign),
    amount: impression => if impression.status == status { 1 } else { 0 },
    totals: after.progress,
    totals_before: before.progress,
    total: progress => counter(progress.tally),
  )
}
