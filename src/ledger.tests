import ./scene { late_plan, opening }
import ./state { Campaign }

test "the deadline holds even before the impression has been expired" {
  var state = State {}
  state.campaigns.insert("spring", Campaign { plan: late_plan() })
  _ = reserve(edit state, "1", Pick { campaign: "spring", position: 0 }, "ann", opening)
  expect record_outcome(edit state, "1", true, opening + 5m) fails e
    and e.client_code() == "expired"
  expect record_outcome(edit state, "1", true, opening + 5m - 1ms).status is :confirmed
}
