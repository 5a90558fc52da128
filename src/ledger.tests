import ./plan { Plan }
import ./samples { add_pending, catch_up_plan, one_campaign, one_pending, opening }

test "the deadline holds even before the impression has been expired" {
  var state = one_pending()
  expect record_outcome(edit state, "1", true, opening + 5m) fails e
    and e.client_code() == "expired"
  expect record_outcome(edit state, "1", true, opening + 5m - 1ms).status is :confirmed
}

test "an impression isn't expired if the clock has been set back to before its deadline" {
  var state = one_pending()
  pending = state.impressions.get("1") else panic("it was served")
  expire(edit state, "1", opening + 5m - 1ms)
  expect state.impressions.get("1") == pending
  expire(edit state, "1", opening + 5m)
  expect state.impressions.get("1") == Impression { ..pending, status: :expired }
}

test "a batch expires the longest overdue first, and none that still has time" {
  var state = one_campaign()
  for (id, age) in [("a", 5m - 1ms), ("b", 5m), ("c", 9m), ("d", 7m)] {
    add_pending(edit state, id, now: opening - age)
  }

  for expected in ["a b", "a", "a"] {
    expire_overdue(edit state, opening, most: 2)
    pending = state.impressions.all().to_list().filter(row => row.1.status is :pending)
    expect pending.map(row => row.0).join(" ") == expected
  }
}

test "the time for a late confirmation is exact, whether or not the impression has been expired" {
  var state = one_pending(Plan { ..catch_up_plan(), total: 1, late_confirm_seconds: 60 })
  pending = state.impressions.get("1") else panic("it was served")
  if each(true, false) { expire(edit state, "1", opening + 5m) }

  now = opening + each(5m, 6m - 1us)
  expect record_outcome(edit state, "1", false, now) fails e and e.client_code() == "expired"
  expect record_outcome(edit state, "1", true, opening + 6m) fails e
    and e.client_code() == "expired"
  expect record_outcome(edit state, "1", true, now) == Impression { ..pending, status: :confirmed }
}
