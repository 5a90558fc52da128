// Each test breaks a rule on purpose, so that it's noticed if the rule is weakened or removed.
import ./choice { Pick }
import ./ledger
import ./plan { Formats, Limit, Placement }
import ./samples { catch_up_plan, one_pending, opening }
import ./slot { Slot }

const deadline = opening + 5m

// Returns the name of the rule that refuses the change, if any does.
fn rule_against(before: State, change: fn(edit State), now: Moment = opening) -> Text? {
  var after = copy before, tx = saved_state.fake_tx("", now)
  change(edit after)
  saved_state.run_rules(before, after, edit tx)
  tx.broken_rule.map(rule => "{rule}")
}

// Gives "ann" a second impression with every count kept right, but without asking any limit.
fn State.force_second(edit self, position: Size = 0) {
  first = @impressions.get("1") else panic("there's a first")
  ad = (@campaigns.get("spring") else panic("there's a campaign")).plan.ads[position]
  second = Impression { ..first, ad, position, closes_at: deadline, status: :pending }
  @impressions.insert("2", second)
  @add_sightings("2", second)
  @edit_delivery(second, tally => tally.pending += 1)
  _ = @campaigns.update("spring", campaign => { campaign.tally.pending += 1 })
  _ = @progress.update(("ann", "spring"), progress => { progress.tally.pending += 1 })
  @hours.put(("spring", hour_of(opening)), 2)
}

test "a change that breaks no rule is allowed" {
  expect rule_against(one_pending(), state => state.force_second()) is none
}

test "a campaign is never removed" {
  expect rule_against(one_pending(), state => state.campaigns.remove("spring"))
    == "a campaign is never removed"
}

test "a campaign never exceeds its total" {
  sold_out = one_pending(Plan { ..catch_up_plan(), total: 1 })
  expect rule_against(sold_out, state => state.force_second())
    == "a campaign never exceeds its total"
}

test "a campaign's tally counts its impressions" {
  tally = each(Tally {}, Tally { confirmed: 1, pending: 1 })
  rule = rule_against(one_pending(), state => {
    _ = state.campaigns.update("spring", campaign => { campaign.tally = tally })
  })

  expect rule == "a campaign's tally counts its impressions"
}

test "an impression is settled once, and then kept" {
  var confirmed = one_pending()
  impression = ledger.record_outcome(edit confirmed, "1", true, opening)
  is_removed = each(true, false)
  rule = rule_against(confirmed, state => {
    state.impressions.put("1", Impression { ..impression, status: :missed })
    if is_removed { state.impressions.remove("1") }
    _ = state.campaigns.update("spring", campaign => { campaign.tally = Tally {} })
  })

  expect rule == "an impression is settled once, and then kept"
}

test "a new impression has the time, and its plan's deadline" {
  (served_at, closes_at) = each(
    (opening + 1ms, deadline),
    (opening - 1ms, deadline),
    (opening, deadline + 1ms),
    (opening, deadline - 1ms),
  )

  rule = rule_against(one_pending(), state => {
    state.force_second()
    _ = state.impressions.update("2", second => {
      second = Impression { ..second, served_at, closes_at }
    })
  })

  expect rule == "a new impression has the time, and its plan's deadline"
}

const closing_rule = "an impression closes at its outcome or its deadline"

test "an outcome has the time that it came" {
  appeared = each(true, false)
  recorded = opening + each(0s, 2m)
  rule = rule_against(one_pending(), state => {
    _ = ledger.record_outcome(edit state, "1", appeared, recorded)
  }, now: opening + 1m)

  expect rule == closing_rule
}

test "no outcome is taken once the deadline has come" {
  appeared = each(true, false)
  rule = rule_against(one_pending(), state => {
    settled = ledger.record_outcome(edit state, "1", appeared, opening)
    state.impressions.put("1", Impression { ..settled, closes_at: deadline })
  }, now: deadline)

  expect rule == closing_rule
}

test "a late confirmation needs its plan's leave, and keeps its deadline" {
  var before = one_pending(Plan { ..catch_up_plan(), late_confirm_seconds: 60 })
  if each(true, false) { ledger.expire(edit before, "1", deadline) }
  var confirmed = copy before
  _ = ledger.record_outcome(edit confirmed, "1", true, deadline)

  (is_allowed, delay, shift) = (each(true, false), each(0s, 1m - 1ms, 1m), each(0s, 1ms))
  _ = confirmed.impressions.update("1", impression => { impression.closes_at += shift })
  if not is_allowed {
    _ = before.campaigns.update("spring", it => { it.plan = catch_up_plan() })
  }

  rule = rule_against(before, state => { state = copy confirmed }, now: deadline + delay)
  expect rule == if is_allowed and delay < 1m and shift == 0s { none } else { closing_rule }
}

test "an expired impression can only become confirmed" {
  var expired = one_pending(Plan { ..catch_up_plan(), late_confirm_seconds: 60 })
  ledger.expire(edit expired, "1", deadline)
  (status, pending) = each((Status.missed, 0), (Status.pending, 1))
  rule = rule_against(expired, state => {
    _ = state.impressions.update("1", impression => { impression.status = status })
    _ = state.campaigns.update("spring", campaign => { campaign.tally.pending = pending })
  })

  expect rule == "an impression is settled once, and then kept"
}

test "an impression doesn't expire early" {
  rule = rule_against(
    one_pending(),
    state => ledger.expire(edit state, "1", deadline),
    now: deadline - 1ms,
  )
  expect rule == closing_rule
}

test "a deadline doesn't move, even as it passes" {
  (expires, shift) = (each(true, false), each(-1ms, 1ms))
  rule = rule_against(one_pending(), state => {
    if expires { ledger.expire(edit state, "1", deadline) }
    _ = state.impressions.update("1", impression => { impression.closes_at += shift })
  }, now: deadline + 1ms)

  expect rule == closing_rule
}

test "an hour's count matches its impressions" {
  rule = rule_against(one_pending(), state => state.hours.remove(("spring", hour_of(opening))))
  expect rule == "an hour's count matches its impressions"
}

test "no hour goes over its ceiling" {
  full = one_pending(Plan { ..catch_up_plan(), hourly_ceiling: 1 })
  expect rule_against(full, state => state.force_second()) == "no hour goes over its ceiling"
}

test "only what's due is served, and only on the air" {
  plan = each(
    Plan { ..catch_up_plan(), total: 120, starts: opening },
    Plan { ..catch_up_plan(), starts: opening + 1ms },
    Plan { ..catch_up_plan(), ends: opening },
    Plan { ..catch_up_plan(), pattern: List.filled_by(24, hour => if hour == 9 { 0 } else { 1 }) },
  )

  expect rule_against(one_pending(plan), state => state.force_second())
    == "only what's due is served, and only on the air"
}

test "an ad is only served where its campaign runs" {
  before = one_pending(Plan { ..catch_up_plan(), placements: [Placement { name: "sport" }] })
  pick = Pick { campaign: "spring", position: 0, slot: Slot { placement: each(none, "news") } }
  rule = rule_against(before, state => { _ = ledger.reserve(edit state, "2", pick, "bo", opening) })
  expect rule == "an ad is only served where its campaign runs"
}

test "an ad is only served in a format that it has" {
  by_ad = Map<Name, Formats>.of_pairs([("a", ["video"]), ("b", ["banner"])])
  plan = Plan { ..catch_up_plan(), ads: ["a", "b"], formats: each(none, some(by_ad)) }
  rule = rule_against(one_pending(plan), state => {
    state.force_second()
    _ = state.impressions.update("2", second => { second.format = "banner" })
  })

  expect rule == "an ad is only served in a format that it has"
}

fn State.serve_on_sport(edit self, id: Str) {
  pick = Pick { campaign: "spring", position: 0, slot: Slot { placement: "sport" } }
  _ = ledger.reserve(edit self, id, pick, "bo", opening)
}

test "a placement's count matches its impressions" {
  count = each(0, 2)
  rule = rule_against(one_pending(), state => {
    state.serve_on_sport("2")
    state.placed.put(("spring", "sport"), count)
  })

  expect rule == "a placement's count matches its impressions"
}

test "no placement goes over its limit" {
  var full =
    one_pending(Plan { ..catch_up_plan(), placements: [Placement { name: "sport", at_most: 1 }] })
  expect rule_against(full, state => state.serve_on_sport("2")) is none
  full.serve_on_sport("2")
  expect rule_against(full, state => state.serve_on_sport("3"))
    == "no placement goes over its limit"
}

test "a viewer's progress counts their impressions" {
  tally = each(Tally {}, Tally { confirmed: 1, pending: 1 })
  rule =
    rule_against(one_pending(), state => state.progress.put(("ann", "spring"), Progress { tally }))
  expect rule == "a viewer's progress counts their impressions"
}

test "a chapter follows the last one that was confirmed" {
  var begun = one_pending(Plan {
    ..catch_up_plan(),
    order: each(:story, :looping_story),
    ads: ["a", "b", "c"],
  })

  is_confirmed = each(true, false)
  if is_confirmed { _ = ledger.record_outcome(edit begun, "1", true, opening) }

  position = each(0..3)
  rule = rule_against(begun, state => state.force_second(position))
  if is_confirmed and position == 1 {
    expect rule is none
  } else {
    expect rule == "a chapter follows the last one that was confirmed"
  }
}

const moving_rule = "confirming a viewer's next chapter moves them on by one"

test "a viewer moves on for their next chapter, and for nothing else" {
  var before = one_pending(Plan { ..catch_up_plan(), order: :looping_story, ads: ["a", "a"] })
  (position, lap, is_chapter) = (each(0, 1), each(0, 1), each(true, false))
  _ = before.impressions.update("1", it => { it = Impression { ..it, position, lap, is_chapter } })

  moves_on = each(true, false)
  rule = rule_against(before, state => {
    _ = ledger.record_outcome(edit state, "1", true, opening)
    _ = state.progress.update(("ann", "spring"), it => {
      it.extras = if moves_on { 0 } else { 1 }
    })
  })

  is_next = position == 0 and lap == 0 and is_chapter
  expect rule == if moves_on == is_next { none } else { moving_rule }
}

test "two impressions of one chapter don't move a viewer on twice" {
  var before = one_pending(Plan { ..catch_up_plan(), order: :story, ads: ["a", "b", "c"] })
  before.force_second()
  rule = rule_against(before, state => {
    for id in ["1", "2"] { _ = ledger.record_outcome(edit state, id, true, opening) }
    _ = state.progress.update(("ann", "spring"), progress => { progress.extras = 0 })
  })

  expect rule == moving_rule
}

test "a story that has begun isn't rewritten" {
  rule = rule_against(one_pending(Plan { ..catch_up_plan(), order: :story }), state => {
    _ = state.campaigns.update("spring", campaign => { campaign.plan.ads = ["z", "a"] })
  })

  expect rule == "a story that has begun isn't rewritten"
}

test "no campaign spoils another's story" {
  story = Plan { ..catch_up_plan(), order: :story, ads: ["a", "b"] }
  spoiler = Plan { ..catch_up_plan(), ads: ["b"] }
  (first, second) = each((story, spoiler), (spoiler, story))
  rule = rule_against(one_pending(first), state => {
    state.campaigns.insert("autumn", Campaign { plan: second })
  })

  expect rule == "no campaign spoils another's story"
}

const once_a_minute = Limit { impressions: 1, per_seconds: 60 }

test "a campaign's limit for a viewer is never exceeded" {
  full = one_pending(Plan { ..catch_up_plan(), viewer_limits: [once_a_minute] })
  expect rule_against(full, state => state.force_second()) == "a viewer's limits are never exceeded"
}

test "a group's limit for a viewer is never exceeded" {
  var full = one_pending(Plan { ..catch_up_plan(), ads: ["a", "b"] })
  full.groups.insert("twins", Group { ads: ["a", "b"], viewer_limits: [once_a_minute] })
  expect rule_against(full, state => state.force_second(1))
    == "a viewer's limits are never exceeded"
}

test "a delivery row counts its impressions" {
  (placement, tally) =
    each(("", Tally {}), ("", Tally { confirmed: 1, pending: 1 }), ("news", Tally { pending: 1 }))

  rule = rule_against(one_pending(), state => {
    state.deliveries.remove(("spring", "", "a", ""))
    state.deliveries.put(("spring", placement, "a", ""), tally)
  })

  expect rule == "a delivery row counts its impressions"
}

test "an upgrade that has finished can't begin again" {
  var upgraded = one_pending()
  upgraded.delivery_upgrade = :finished
  expect rule_against(upgraded, state => { state.delivery_upgrade = :done_through("") })
    == "a delivery row counts its impressions"
}

const misses_rule = "a campaign's misses in a row follow its outcomes"

test "a miss adds one to its campaign's row, and a confirmation ends the row" {
  var before = one_pending()
  before.misses.put("spring", Misses { in_a_row: 3, last_at: opening - 1s })
  (appeared, in_a_row, last_at) = (each(true, false), each(0, 3, 4, 5), opening - each(0s, 1s))
  rule = rule_against(before, state => {
    _ = ledger.record_outcome(edit state, "1", appeared, opening)
    state.misses.put("spring", Misses { in_a_row, last_at })
    if in_a_row == 0 { state.misses.remove("spring") }
  })

  is_right = if appeared { in_a_row == 0 } else { in_a_row == 4 and last_at == opening }
  expect rule == if is_right { none } else { misses_rule }
}

test "an expiry neither counts as a miss nor ends a row of them" {
  var before = one_pending()
  before.misses.put("spring", Misses { in_a_row: 3, last_at: opening })
  counts = each(true, false)
  rule = rule_against(before, state => {
    ledger.expire(edit state, "1", deadline)
    state.misses.remove("spring")
    if counts {
      state.misses.put("spring", Misses { in_a_row: 4, last_at: deadline })
    }
  }, now: deadline)

  expect rule == misses_rule
}

test "a campaign that's held back isn't served" {
  var before = one_pending()
  (in_a_row, age) = (each(19, 20, 21), each(-60s, -59s, 0s, 60s - 1us, 60s))
  before.misses.put("spring", Misses { in_a_row, last_at: opening - age })
  is_held = in_a_row != 19 and age != -60s and age != 60s
  expect rule_against(before, state => state.force_second())
    == if is_held { "a campaign that's held back isn't served" } else { none }
}

test "only a rotation's new viewers decide where the next one starts" {
  before = one_pending(Plan { ..catch_up_plan(), ads: ["a", "b"] })
  (viewer, moves) = (each("ann", "bo"), each(true, false))
  rule = rule_against(before, state => {
    _ = ledger.reserve(edit state, "2", Pick { campaign: "spring", position: 1 }, viewer, opening)
    state.first_turns.put(
      ("spring", ""),
      if moves {
        FirstTurn { position: 1, ad: "b", next_ad: "a" }
      } else {
        FirstTurn { position: 0, ad: "a", next_ad: "b" }
      },
    )
  })

  expect rule
    == if moves == (viewer == "bo") {
      none
    } else {
      "only a rotation's new viewers decide where the next one starts"
    }
}

test "no ad is added to more than 100 groups" {
  var before = State {}
  others = each(99, 100, 150)
  for number in 0..others {
    before.groups.put("{number}", Group { ads: ["x"], viewer_limits: [] })
  }

  before.groups.put("without", Group { ads: ["y"], viewer_limits: [] })

  name = each("0", "without", "new")
  rule = rule_against(before, state => {
    state.groups.put(name, Group { ads: ["y", "x"], viewer_limits: [] })
  })

  expect rule
    == if name == "0" or others == 99 { none } else { "no ad is added to more than 100 groups" }
}
