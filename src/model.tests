// Compares the service's decisions with a plain list of impressions, which is searched afresh for
// every question. The model calls none of the service's code.
import random
import server/saved_state
import ./campaigns
import ./choice
import ./ledger
import ./plan { Group, Limit, Name, Order, Plan }
import ./scene { opening }
import ./state { State, Status }

data Entry {
  campaign: Text,
  viewer: Text,
  ad: Text,
  served: Moment,
  closes: Moment,
  status: Status,
}

type Model { plans: Map<Text, Plan> = Map(), group: Group, entries: List<Entry> = [], now: Moment }

fn Model.is_full(self, viewer: Str, limits: [Limit], covers: fn(Entry) -> Bool) -> Bool {
  seen = @entries.filter(it => it.viewer == viewer and it.status is not :missed and covers(it))
  limits.any(
    limit => seen.count(it => @now - it.closes < 1s * limit.per_seconds) >= limit.impressions
  )
}

fn Model.ad_for(self, name: Str, plan: Plan, viewer: Str) -> Text? {
  own = @entries.filter(it => it.campaign == name)
  this_hour = own.filter(it => it.served.round_down(1h) == @now.round_down(1h))
  if this_hour.count(it => it.status is not :missed) >= plan.hourly_ceiling { return none }
  if @is_full(viewer, plan.viewer_limits, it => it.campaign == name) { return none }

  theirs = own.filter(it => it.viewer == viewer)
  is_story = plan.order is not :rotation
  if is_story and theirs.any(it => it.status is :pending) { return none }
  previous = theirs.last_where(it => not is_story or it.status is :confirmed)
  next = if previous is some(entry) {
    (try plan.ads.find_where(ad => ad == entry.ad)) + 1
  } else {
    0
  }

  if plan.order is :story and next == plan.ads.size { return none }

  group_is_full = @is_full(viewer, @group.viewer_limits, it => @group.ads.any(ad => ad == it.ad))
  for skipped in 0..if is_story { 1 } else { plan.ads.size } {
    ad = plan.ads[(next + skipped) % plan.ads.size]
    if not (group_is_full and @group.ads.has(ad)) { return ad }
  }

  none
}

// Every plan here has an even pattern, and they all end together.
fn Model.choose(self, viewer: Str) -> Entry? {
  var best: Entry? = none, largest_share = 0.0
  for name, plan in @plans {
    if not (plan.starts <= @now < plan.ends) { continue }
    run = (plan.ends - plan.starts) / 1m
    due = min((plan.total * ((@now - plan.starts) / 1m + 5)).ceil_div(run), plan.total)
    taken = @entries.count(it => it.campaign == name and it.status is :pending | :confirmed)
    share = F64(due - taken) / F64(due)
    if share > largest_share and @ad_for(name, plan, viewer) is some(ad) {
      best = Entry { campaign: name, viewer, ad, served: @now, closes: @now + 5m, status: :pending }
      largest_share = share
    }
  }

  best
}

type Few = Int where 1 <= it <= 4
data Setup { order: Order, total: Few, ceiling: Few, repeats: Few }

fn set_plan(edit state: State, edit model: Model, name: Name, setup: Setup) {
  plan = Plan {
    total: setup.total * 7,
    starts: opening - 1h,
    ends: opening + 4h,
    hourly_ceiling: setup.ceiling * 2,
    viewer_limits: [Limit { impressions: setup.repeats, per_seconds: 1200 }],
    ads: ["{name}1", "{name}2", "{name}3"],
    order: setup.order,
  }

  campaigns.save_plan(edit state, name, plan)
  model.plans[name] = plan
}

fn ask(edit state: State, edit model: Model, viewer: Str) {
  expected = model.choose(viewer)
  picked = choice.choose(state, viewer, model.now).pick
  expect picked?.campaign == expected?.campaign
  (some(pick), some(entry)) = (picked, expected) else return
  expect ledger.reserve(edit state, "{model.entries.size}", pick, viewer, model.now).ad == entry.ad
  model.entries.push(entry)
}

fn settle(edit state: State, edit model: Model, id: Int, appeared: Bool) {
  edit entry = model.entries.get(id) else return
  outcome: Status = if appeared { :confirmed } else { :missed }
  if entry.status is :pending {
    entry.status = outcome
    entry.closes = model.now
  }

  if entry.status == outcome {
    expect ledger.record_outcome(edit state, "{id}", appeared, model.now).status == outcome
  } else {
    expect ledger.record_outcome(edit state, "{id}", appeared, model.now) fails e
      and e.status == 409
  }
}

fn pass_time(edit state: State, edit model: Model, time: Duration) {
  model.now += time
  for id in 0..model.entries.size {
    if model.entries[id].status is :pending and model.entries[id].closes <= model.now {
      model.entries[id].status = :expired
      ledger.expire(edit state, "{id}")
    }
  }
}

test "a whole run agrees with a plain list of impressions" (
  x: Setup,
  y: Setup,
  shared: Few,
  seed: u64,
) {
  group = Group {
    ads: ["x1", "x2", "y2"],
    viewer_limits: [Limit { impressions: shared, per_seconds: 1800 }],
  }

  var state = State {}, model = Model { group, now: opening }, rng = random.new(seed)
  state.groups.insert("twins", group)
  set_plan(edit state, edit model, "x", x)
  set_plan(edit state, edit model, "y", y)

  while model.now <= opening + 4h {
    before = copy state
    match rng.below(6) {
      0..=2 => ask(edit state, edit model, "viewer-{rng.below(3)}")
      3..=4 =>
        settle(edit state, edit model, model.entries.size - 1 - rng.below(2), rng.below(4) > 0)
      else => pass_time(edit state, edit model, 1m * rng.below(21))
    }

    var tx = saved_state.fake_tx("", model.now)
    saved_state.run_rules(before, state, edit tx)
    expect tx.broken_rule is none
  }
}
