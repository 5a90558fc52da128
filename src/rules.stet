// The rules that every change has to follow, whichever route or job makes it. A change that breaks
// one saves nothing, and the log names the first that it broke. Each rule is a function in rules/,
// which has a file for each subject. Its `proved require` has to be here, or the prover won't pass
// it on to the routes.
part of state

pub State is saved_state.Stored {
  fn rules(before: State, after: State, edit tx: Tx) {
    // A new table won't compile until it's listed here, so decide what its rules are.
    State {
      campaigns: _,
      groups: _,
      losses: _,
      misses: _,
      first_turns: _,
      impressions: _,
      hours: _,
      placed: _,
      deliveries: _,
      progress: _,
      format_turns: _,
      sightings: _,
      has_all_sightings: _,
      delivery_upgrade: _,
    } = after

    // rules/deadlines.stet
    kept_outcomes =
      tx.keeps_rule("an impression is settled once, and then kept", is_settled_once(before, after))
    proved require kept_outcomes
    kept_serving_times = tx.keeps_rule(
      "a new impression has the time, and its plan's deadline",
      is_served_now(before, after, tx.now),
    )
    proved require kept_serving_times
    kept_deadlines = tx.keeps_rule(
      "an impression closes at its outcome or its deadline",
      closes_on_time(before, after, tx.now),
    )
    proved require kept_deadlines

    // rules/pace.stet
    kept_total = tx.keeps_rule("a campaign never exceeds its total", is_within_total(before, after))
    proved require kept_total
    kept_hour_counts =
      tx.keeps_rule("an hour's count matches its impressions", hours_match(before, after))
    proved require kept_hour_counts
    kept_ceiling = tx.keeps_rule("no hour goes over its ceiling", is_within_ceiling(before, after))
    proved require kept_ceiling
    kept_pace = tx.keeps_rule(
      "only what's due is served, and only on the air",
      is_on_pace(before, after, tx.now),
    )
    proved require kept_pace

    // rules/slots.stet
    kept_own_placements = tx.keeps_rule(
      "an ad is only served where its campaign runs",
      is_in_own_placement(before, after),
    )
    proved require kept_own_placements
    kept_placement_counts = tx.keeps_rule(
      "a placement's count matches its impressions",
      placement_counts_match(before, after),
    )
    proved require kept_placement_counts
    kept_at_most =
      tx.keeps_rule("no placement goes over its limit", is_within_at_most(before, after))
    proved require kept_at_most
    kept_own_formats =
      tx.keeps_rule("an ad is only served in a format that it has", is_in_own_format(before, after))
    proved require kept_own_formats

    // rules/stories.stet
    kept_progress =
      tx.keeps_rule("a viewer's progress counts their impressions", progress_matches(before, after))
    proved require kept_progress
    kept_order = tx.keeps_rule(
      "a chapter follows the last one that was confirmed",
      chapters_are_in_order(before, after),
    )
    proved require kept_order
    kept_moving_on = tx.keeps_rule(
      "confirming a viewer's next chapter moves them on by one",
      moves_on_by_one(before, after),
    )
    proved require kept_moving_on
    kept_begun_stories =
      tx.keeps_rule("a story that has begun isn't rewritten", begun_stories_stand(before, after))
    proved require kept_begun_stories
    kept_unspoiled =
      tx.keeps_rule("no campaign spoils another's story", spoils_no_story(before, after, tx.now))
    proved require kept_unspoiled

    // rules/misses.stet
    kept_misses = tx.keeps_rule(
      "a campaign's misses in a row follow its outcomes",
      misses_follow_outcomes(before, after, tx.now),
    )
    proved require kept_misses
    kept_holds = tx.keeps_rule(
      "a campaign that's held back isn't served",
      serves_none_held_back(before, after, tx.now),
    )
    proved require kept_holds

    // rules/rotations.stet
    kept_first_turns = tx.keeps_rule(
      "only a rotation's new viewers decide where the next one starts",
      first_turns_follow_new_viewers(before, after),
    )
    proved require kept_first_turns

    // rules/viewers.stet
    kept_few_groups =
      tx.keeps_rule("no ad is added to more than 100 groups", adds_to_few_groups(before, after))
    proved require kept_few_groups
    tx.guard_rule(
      "a viewer's limits are never exceeded",
      is_within_viewer_limits(before, after, tx.now),
    )

    // rules/billing.stet
    kept_campaigns =
      tx.keeps_rule("a campaign is never removed", removes_no_campaign(before, after))
    proved require kept_campaigns
    kept_tallies =
      tx.keeps_rule("a campaign's tally counts its impressions", tallies_match(before, after))
    proved require kept_tallies
    kept_deliveries =
      tx.keeps_rule("a delivery row counts its impressions", deliveries_match(before, after))
    proved require kept_deliveries

    // These never run. They're about every row, and not just those that the change touched.
    if not tx.skips_proof {
      proved require if before.sightings_match() { after.sightings_match() }
      proved require if before.sightings_match() { keeps_viewer_limits(before, after, tx.now) }
      proved require if after.delivery_upgrade == before.delivery_upgrade {
        bills_in_step(before, after)
      }
    }
  }
}

// Returns whether every impression that the change added passes the test.
inline fn all_served(before: State, after: State, passes: fn(Impression) -> Bool) -> Bool {
  after.impressions.all_changes(before.impressions, (_, old_row, new_row) => {
    (none, some(impression)) = (old_row, new_row) else return true
    passes(impression)
  })
}

// The same for every impression that it edited. The test is given its old row, and then its new
// one.
inline fn all_edited(
  before: State,
  after: State,
  passes: fn(Impression, Impression) -> Bool,
) -> Bool {
  after.impressions.all_changes(before.impressions, (_, old_row, new_row) => {
    (some(was), some(impression)) = (old_row, new_row) else return true
    passes(was, impression)
  })
}

// Returns whether the change added or edited any impression that now passes the test.
inline fn any_saved(before: State, after: State, passes: fn(Impression) -> Bool) -> Bool {
  not after.impressions.all_changes(before.impressions, (_, _, new_row) => {
    not (new_row is some(impression) and passes(impression))
  })
}
