// The planners' routes for campaigns.
import error
import server/http { Request, Response, Staff }
import server/verbs { Verbs }
import ./pace
import ./plan { Name, Plan }
import ./spoilers
import ./state { Campaign, State, database }

pub fn add_routes(edit router: http.Router<Text>) {
  router.read("GET /campaigns/:name", show)

  // With 100 ads in 10 formats each, a plan can take over 90 KB before any white space.
  router.with(http.Options { max_body: 262_144 }, large => large.write("PUT /campaigns/:name", put))
}

fn show(_: Staff<Text>, request: Request, name: Name) -> Plan {
  database.read(request, state => error.found(state.campaigns.get(name)).plan)
}

fn put(planner: Staff<Text>, request: Request, name: Name, plan: Plan) -> Response {
  database.write(request, planner, (state, tx) => {
    status: u16 = if state.campaigns.has(name) { 200 } else { 201 }
    save_plan(edit state, name, plan, tx.now)
    http.json_of(status, plan)
  })
}

// Adds a campaign, or replaces its plan.
pub fn save_plan(edit state: State, name: Name, plan: Plan, now: Moment) {
  // A plan is only refused for a harm that it would do.
  claim succeeds
    == (pace.has_airtime(plan)
      and suits_what_was_served((old state).campaigns.row(name), plan)
      and spoilers.keeps_stories_in_order(old state, name, plan, now))
  claim if succeeds { state.campaigns.row(name)?.plan == plan }
  claim state.campaigns.differs_only_at((old state).campaigns, name)

  if not pace.has_airtime(plan) {
    fail error.bad_request("The run needs some time whose weight isn't 0.", code: "empty_run")
  }

  var campaign = state.campaigns.get(name) else Campaign { plan }
  if plan.total < campaign.tally.taken() {
    fail error.conflict(
      "More impressions than that are confirmed or pending.",
      code: "total_too_low",
    )
  }

  if campaign.tally.taken() > 0 and not plan.keeps_order_of(campaign.plan) {
    fail error.conflict(
      "Viewers have already begun these ads in their order.",
      code: "order_is_fixed",
    )
  }

  if spoilers.clashes_with_another(state, name, plan, now) {
    fail error.conflict(
      "One campaign would show another's chapter out of order.",
      code: "spoils_story",
    )
  }

  campaign.plan = plan
  state.campaigns.put(name, campaign)
}

spec fn suits_what_was_served(campaign: Campaign?, plan: Plan) -> Bool {
  Campaign { plan: was, tally } = campaign else return true
  taken = tally.confirmed + tally.pending
  taken <= plan.total
    and (taken == 0
      or (plan.order == was.order and (was.order is :rotation or plan.ads == was.ads)))
}
