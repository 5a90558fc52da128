// The rules that every change has to follow, whichever route or job makes it. A change that breaks
// one saves nothing.
part of state

pub State is saved_state.Stored {
  fn rules(before: State, after: State, edit tx: Tx) {
    // A new table won't compile until it's listed here.
    State {
      campaigns,
      groups,
      losses: _,
      misses,
      first_turns,
      impressions,
      hours,
      placed,
      deliveries: _,
      progress,
      format_turns: _,
      sightings: _,
      has_all_sightings: _,
      delivery_upgrade,
    } = after

    none_removed = campaigns.all_changes(before.campaigns, (_, _, campaign) => campaign is not none)
    kept_campaigns = tx.keeps_rule("a campaign is never removed", none_removed)
    proved require kept_campaigns

    // A proof starts from any stored rows, so this says that no change is the first to oversell.
    within_total = campaigns.all_changes(before.campaigns, (_, old_row, new_row) => {
      is_oversold(old_row) or not is_oversold(new_row)
    })

    kept_total = tx.keeps_rule("a campaign never exceeds its total", within_total)
    proved require kept_total

    tallies_match = campaigns_count(before, after, :confirmed, tally => tally.confirmed)
      and campaigns_count(before, after, :pending, tally => tally.pending)
    kept_tallies = tx.keeps_rule("a campaign's tally counts its impressions", tallies_match)
    proved require kept_tallies

    settled_once = impressions.all_changes(before.impressions, (_, old_row, new_row) => {
      impression = new_row else return false
      was = old_row else return impression.status is :pending
      (was.status, impression.status) is (:pending, _) | (:expired, :confirmed)
        and impression
          == Impression { ..was, status: impression.status, closes_at: impression.closes_at }
    })

    kept_outcomes = tx.keeps_rule("an impression is settled once, and then kept", settled_once)
    proved require kept_outcomes

    // The ceiling goes by `served_at`, and a viewer's limits go by `closes_at`.
    served_now = impressions.all_changes(before.impressions, (_, old_row, new_row) => {
      (none, some(impression)) = (old_row, new_row) else return true
      plan = (campaigns.get(impression.campaign) else return false).plan
      impression.served_at == tx.now
        and impression.closes_at == tx.now + Duration.from_seconds(plan.confirm_within_seconds)
    })

    kept_serving_times =
      tx.keeps_rule("a new impression has the time, and its plan's deadline", served_now)
    proved require kept_serving_times

    settled_in_time = impressions.all_changes(before.impressions, (_, old_row, new_row) => {
      (some(was), some(impression)) = (old_row, new_row) else return true
      match impression.status {
        :pending => impression.closes_at == was.closes_at
        :confirmed if was.status is :expired or tx.now >= was.closes_at => impression.closes_at
            == was.closes_at
          and before.campaigns.get(was.campaign)?.plan.late_confirm_seconds is some(seconds)
          and tx.now - was.closes_at < Duration.from_seconds(seconds)
        :confirmed | :missed =>
          tx.now < was.closes_at and impression.closes_at == max(tx.now, was.served_at)
        :expired => tx.now >= was.closes_at and impression.closes_at == was.closes_at
      }
    })

    kept_deadlines =
      tx.keeps_rule("an impression closes at its outcome or its deadline", settled_in_time)
    proved require kept_deadlines

    hours_match = impressions.totals_match(
      before.impressions,
      key: impression => (impression.campaign, hour_of(impression.served_at)),
      amount: impression => if impression.status is :missed { 0 } else { 1 },
      totals: hours,
      totals_before: before.hours,
      total: served => served,
    )

    kept_hours = tx.keeps_rule("an hour's count matches its impressions", hours_match)
    proved require kept_hours

    // A planner may lower a ceiling below what this hour has had, so only a rise is limited.
    within_ceiling = hours.all_changes(before.hours, ((name, _), old_count, new_count) => {
      served = new_count else 0
      served <= (old_count else 0)
        or (campaigns.get(name) is some(campaign) and served <= campaign.plan.hourly_ceiling)
    })

    kept_ceiling = tx.keeps_rule("no hour goes over its ceiling", within_ceiling)
    proved require kept_ceiling

    // A planner may cut what's due, so only a new impression is limited.
    on_pace = impressions.all_changes(before.impressions, (_, old_row, new_row) => {
      (none, some(impression)) = (old_row, new_row) else return true
      Campaign { plan, tally } = campaigns.get(impression.campaign) else return false
      pace.is_on_air(plan, tx.now)
        and tally.taken() <= pace.standing(plan, tally.taken(), tx.now).due
    })

    kept_pace = tx.keeps_rule("only what's due is served, and only on the air", on_pace)
    proved require kept_pace

    // A planner may drop a placement, so only a new impression is limited.
    well_placed = impressions.all_changes(before.impressions, (_, old_row, new_row) => {
      (none, some(impression)) = (old_row, new_row) else return true
      plan = (campaigns.get(impression.campaign) else return false).plan
      placements = plan.placements else return true
      placements.any(listed => impression.placement == listed.name)
    })

    kept_placements = tx.keeps_rule("an ad is only served where its campaign runs", well_placed)
    proved require kept_placements

    in_own_format = impressions.all_changes(before.impressions, (_, old_row, new_row) => {
      (none, some(impression)) = (old_row, new_row) else return true
      format = impression.format else return true
      by_ad = (campaigns.get(impression.campaign) else return false).plan.formats else return false
      by_ad.get(impression.ad) is some(formats) and formats.has(format)
    })

    kept_formats = tx.keeps_rule("an ad is only served in a format that it has", in_own_format)
    proved require kept_formats

    placed_matches = impressions.totals_match(
      before.impressions,
      key: impression => (impression.campaign, impression.placement else ""),
      amount: impression => {
        if impression.placement is not none and impression.status is :pending | :confirmed {
          1
        } else {
          0
        }
      },
      totals: placed,
      totals_before: before.placed,
      total: taken => taken,
    )

    kept_placed = tx.keeps_rule("a placement's count matches its impressions", placed_matches)
    proved require kept_placed

    // As with the ceiling, only a rise is limited.
    within_at_most = placed.all_changes(
      before.placed,
      ((name, placement), old_count, new_count) => {
        taken = new_count else 0
        if taken <= (old_count else 0) { return true }
        plan = (campaigns.get(name) else return false).plan
        placements = plan.placements else return true
        not placements.any(listed => {
          listed.name == placement and listed.at_most is some(at_most) and taken > at_most
        })
      },
    )

    kept_at_most = tx.keeps_rule("no placement goes over its limit", within_at_most)
    proved require kept_at_most

    progress_matches = progress_counts(before, after, :confirmed, tally => tally.confirmed)
      and progress_counts(before, after, :pending, tally => tally.pending)
    kept_progress = tx.keeps_rule("a viewer's progress counts their impressions", progress_matches)
    proved require kept_progress

    in_order = impressions.all_changes(before.impressions, (_, old_row, new_row) => {
      (none, some(impression)) = (old_row, new_row) else return true
      plan = (campaigns.get(impression.campaign) else return false).plan
      theirs = progress.get((impression.viewer, impression.campaign)) else return false
      plan.ads.get(impression.position) == impression.ad and match plan.order {
        :rotation => true
        :story => theirs.tally.pending == 1 and impression.position == theirs.place()
        :looping_story =>
          theirs.tally.pending == 1 and impression.position == theirs.place() % plan.ads.size
      }
    })

    kept_order = tx.keeps_rule("a chapter follows the last one that was confirmed", in_order)
    proved require kept_order

    moved_on = impressions.all_changes(before.impressions, (_, old_row, new_row) => {
      (some(was), some(impression)) = (old_row, new_row) else return true
      if impression.status is not :confirmed { return true }
      moved = after.progress_of(was.viewer, was.campaign).place()
        - before.progress_of(was.viewer, was.campaign).place()
      moved == if sequence.is_next_chapter(before, was) { 1 } else { 0 }
    })

    others_stayed = progress.all_changes(before.progress, (_, old_row, new_row) => {
      (was, theirs) = (old_row else Progress {}, new_row else Progress {})
      theirs.tally.confirmed > was.tally.confirmed or theirs.extras == was.extras
    })

    kept_places = tx.keeps_rule(
      "confirming a viewer's next chapter moves them on by one",
      moved_on and others_stayed,
    )
    proved require kept_places

    same_story = campaigns.all_changes(before.campaigns, (_, old_row, new_row) => {
      (some(was), some(campaign)) = (old_row, new_row) else return true
      was.tally == Tally {}
        or (was.plan.order == campaign.plan.order
          and (was.plan.order is :rotation or was.plan.ads == campaign.plan.ads))
    })

    kept_story = tx.keeps_rule("a story that has begun isn't rewritten", same_story)
    proved require kept_story

    none_spoiled = campaigns.all_changes(before.campaigns, (name, old_row, new_row) => {
      plan = (new_row else return true).plan
      (old_row is some(was) and was.plan == plan)
        or not sequence.clashes_with_another(after, name, plan, tx.now)
    })

    kept_unspoiled = tx.keeps_rule("no campaign spoils another's story", none_spoiled)
    proved require kept_unspoiled

    outcomes_counted = impressions.all_changes(before.impressions, (_, _, new_row) => {
      Impression { campaign, status, .. } = new_row else return true
      earlier = before.misses.get(campaign)?.in_a_row else 0
      match status {
        :missed => misses.get(campaign) is some(row)
          and row.in_a_row - 1 == earlier
          and row.last_at == tx.now
        :confirmed => not misses.has(campaign)
        :pending | :expired => true
      }
    })

    only_by_outcomes = misses.all_changes(before.misses, (campaign, _, _) => {
      any_saved(before, after, it => it.campaign == campaign and it.status is :missed | :confirmed)
    })

    kept_misses = tx.keeps_rule(
      "a campaign's misses in a row follow its outcomes",
      outcomes_counted and only_by_outcomes,
    )
    proved require kept_misses

    none_held = impressions.all_changes(before.impressions, (_, old_row, new_row) => {
      (none, some(impression)) = (old_row, new_row) else return true
      not before.is_held_back(impression.campaign, tx.now)
    })

    kept_holds = tx.keeps_rule("a campaign that's held back isn't served", none_held)
    proved require kept_holds

    by_new_viewers = impressions.all_changes(before.impressions, (_, old_row, new_row) => {
      (none, some(impression)) = (old_row, new_row) else return true
      key = (impression.campaign, impression.format else "")
      last = first_turns.get(key)
      if not before.is_first_turn(impression) { return last == before.first_turns.get(key) }
      last is some(turn) and turn.position == impression.position and turn.ad == impression.ad
    })

    only_by_serving = first_turns.all_changes(before.first_turns, ((campaign, format), _, _) => {
      any_saved(before, after, it => {
        it.status is :pending and it.campaign == campaign and (it.format else "") == format
      })
    })

    kept_first_turns = tx.keeps_rule(
      "only a rotation's new viewers decide where the next one starts",
      by_new_viewers and only_by_serving,
    )
    proved require kept_first_turns

    // An earlier release may have saved more, so only an ad that a group gains is limited.
    few_groups = groups.all_changes(before.groups, (_, old_row, new_row) => {
      group = new_row else return true
      group.ads.all(ad => {
        (old_row is some(was) and was.ads.has(ad)) or groups.count_by(it => it.ad, ad) <= 100
      })
    })

    kept_few_groups = tx.keeps_rule("no ad is added to more than 100 groups", few_groups)
    proved require kept_few_groups

    // This counts with the same code as the choice does. Its proof, below, counts the impressions.
    within_limits = impressions.all_changes(before.impressions, (_, old_row, new_row) => {
      (none, some(impression)) = (old_row, new_row) else return true
      limits = (campaigns.get(impression.campaign) else return false).plan.viewer_limits
      exposure.campaign_usage(after, impression.viewer, impression.campaign, limits, tx.now)
          is not :exceeded
        and groups.all_with_key(it => it.ad, impression.ad).values().all(group => {
          exposure.group_usage(after, impression.viewer, group, tx.now) is not :exceeded
        })
    })

    tx.guard_rule("a viewer's limits are never exceeded", within_limits)

    deliveries_match = if delivery_upgrade == before.delivery_upgrade {
      deliveries_count(before, after, :confirmed, tally => tally.confirmed)
        and deliveries_count(before, after, :pending, tally => tally.pending)
    } else {
      // The upgrade counts impressions that were already there, and never runs a second time.
      before.delivery_upgrade is not :finished
    }

    kept_deliveries = tx.keeps_rule("a delivery row counts its impressions", deliveries_match)
    proved require kept_deliveries

    // These never run. They're about every row, and not just those that the change touched.
    if not tx.skips_proof {
      proved require if before.sightings_match() { after.sightings_match() }
      proved require if before.sightings_match() { keeps_viewer_limits(before, after, tx.now) }
      proved require if delivery_upgrade == before.delivery_upgrade { bills_in_step(before, after) }
    }
  }
}

// How many of a campaign's confirmed or pending impressions its delivery rows are short of.
pub spec fn State.unbilled(self, campaign: Text, is_confirmed: Bool) -> Int {
  count_of(@campaigns.row(campaign)?.tally else Tally {}, is_confirmed)
    - @deliveries.entries()
      .sum(((key, tally)) => if key.0 == campaign { count_of(tally, is_confirmed) } else { 0 })
}

spec fn count_of(tally: Tally, is_confirmed: Bool) -> Int {
  if is_confirmed { tally.confirmed } else { tally.pending }
}

// If a campaign's delivery rows added up to its tally before, they still do.
pub spec fn bills_in_step(before: State, after: State) -> Bool {
  every campaign: Text {
    every is_confirmed: Bool {
      after.unbilled(campaign, is_confirmed) == before.unbilled(campaign, is_confirmed)
    }
  }
}

pub proof fn all_billed_at_first(campaign: Text, is_confirmed: Bool) {
  claim State {}.unbilled(campaign, is_confirmed) == 0
}

// There's a sighting for each subject of each impression that may have appeared, and no other.
pub spec fn State.sightings_match(self) -> Bool {
  every key: Sighting {
    (@sightings.row(key) is not none)
      == (@impressions.row(key.4) is some(impression)
        and impression.status is not :missed
        and (key == impression.sighting(key.4, :campaign)
          or key == impression.sighting(key.4, :ad)))
  }
}

pub proof fn sightings_match_at_first() { claim State {}.sightings_match() }

// Each new impression leaves its viewer within the limits of its campaign, and of its ad's groups.
pub spec fn keeps_viewer_limits(before: State, after: State, now: Moment) -> Bool {
  every id: Text {
    if before.impressions.row(id) is none and after.impressions.row(id) is some(new) {
      after.campaigns.row(new.campaign) is some(campaign)
        and exposure.fits(
          after,
          new.viewer,
          :campaign,
          [new.campaign],
          campaign.plan.viewer_limits,
          now,
          more: 0,
        )
        and exposure.fits_groups(after, new.viewer, new.ad, now, more: 0)
    }
  }
}

fn is_oversold(row: Campaign?) -> Bool {
  row is some(campaign) and campaign.tally.confirmed + campaign.tally.pending > campaign.plan.total
}

// Returns whether the change added or edited any impression that now passes the test.
inline fn any_saved(before: State, after: State, passes: fn(Impression) -> Bool) -> Bool {
  not after.impressions.all_changes(before.impressions, (_, _, new_row) => {
    not (new_row is some(impression) and passes(impression))
  })
}

// Returns whether `counter` moved, for each campaign, in step with its impressions of that status.
inline fn campaigns_count(
  before: State,
  after: State,
  status: Status,
  counter: fn(Tally) -> Int,
) -> Bool {
  after.impressions.totals_match(
    before.impressions,
    key: impression => impression.campaign,
    amount: impression => if impression.status == status { 1 } else { 0 },
    totals: after.campaigns,
    totals_before: before.campaigns,
    total: campaign => counter(campaign.tally),
  )
}

// The same, for each viewer of each campaign.
inline fn progress_counts(
  before: State,
  after: State,
  status: Status,
  counter: fn(Tally) -> Int,
) -> Bool {
  after.impressions.totals_match(
    before.impressions,
    key: impression => (impression.viewer, impression.campaign),
    amount: impression => if impression.status == status { 1 } else { 0 },
    totals: after.progress,
    totals_before: before.progress,
    total: progress => counter(progress.tally),
  )
}

// The same, for each delivery row. It spells out the key, so a slip in `delivery_key` breaks it.
inline fn deliveries_count(
  before: State,
  after: State,
  status: Status,
  counter: fn(Tally) -> Int,
) -> Bool {
  after.impressions.totals_match(
    before.impressions,
    key: it => (it.campaign, it.placement else "", it.ad, it.format else ""),
    amount: impression => if impression.status == status { 1 } else { 0 },
    totals: after.deliveries,
    totals_before: before.deliveries,
    total: tally => counter(tally),
  )
}
