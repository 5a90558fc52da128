// The time, plans and states that tests start from.
import ./choice { Pick }
import ./ledger
import ./plan { Ads, Count, Order, Plan }
import ./state { Campaign, State }

// Monday 2027-03-01 at 09:00 UTC. Every scene begins just after it.
pub const opening = Moment.from_seconds(1_803_891_600)

// A rotation that's halfway through its two days, and whose ceiling holds nothing back.
pub fn midway_plan(ads: Ads, total: Count = 100_000) -> Plan {
  Plan {
    total,
    starts: opening - 24h,
    ends: opening + 24h,
    hourly_ceiling: total,
    viewer_limits: [],
    ads,
    order: :rotation,
  }
}

// A plan that's nine tenths through its run, so it has a lot to catch up on.
pub fn catch_up_plan() -> Plan {
  Plan { ..midway_plan(["a"], total: 1000), starts: opening - 90h, ends: opening + 10h }
}

pub fn three_ads(order: Order) -> Plan { Plan { ..catch_up_plan(), order, ads: ["a", "b", "c"] } }

// Returns a state whose only campaign is "spring".
pub fn one_campaign(plan: Plan = catch_up_plan()) -> State {
  var state = State {}
  state.campaigns.insert("spring", Campaign { plan })
  state
}

// Makes one of that campaign's ads pending for "ann", without asking any limit.
pub fn add_pending(edit state: State, id: Str, position: Size = 0, now: Moment = opening) {
  _ = ledger.reserve(edit state, id, Pick { campaign: "spring", position }, "ann", now)
}

// Returns a state in which the first ad of "spring" is pending for "ann", with the id "1".
pub fn one_pending(plan: Plan = catch_up_plan()) -> State {
  var state = one_campaign(plan)
  add_pending(edit state, "1")
  state
}
