// Takes the service and the plain model in model.tests through the same random runs.
import random { Rng }
import server/saved_state
import ./campaigns
import ./choice
import ./ledger
import ./losses
import ./model { Model }
import ./plan { Ads, Formats, Group, Limit, Limits, Name, Order, Placement, Placements, Plan }
import ./reports
import ./samples { midway_plan, opening }
import ./slot { Slot }
import ./state { State }

// There are few of everything, so that campaigns and groups often share ads.
const campaign_names: List<Name> = ["w", "x", "y", "z"]
const group_names: List<Name> = ["g", "h", "i"]
const placement_names: List<Name> = ["g", "news", "news-2"]
const format_names: List<Name> = ["audio", "banner", "square", "video"]
const ad_names: Ads = ["a", "b", "c", "d", "x", "y"]

const ad_lists: List<Ads> = [
  ["a"],
  ["a", "b"],
  ["a", "b", "c"],
  ["a", "b", "a", "c"],
  ["a", "c"],
  ["d", "x", "y"],
  ["d", "a"],
]

type Run {
  state: State = State {},
  model: Model,
  rng: Rng,
  viewers: List<Text> = ["an", "ann", "bo"],
  refusals: Set<Text> = Set(),
}

fn Run.one_of<T: Copy>(edit self, items: [T]) -> T { items[@rng.below(items.size)] }

// Returns at least one of the names, in any order.
fn Run.some_of(edit self, take names: List<Name>) -> List<Name> {
  @rng.shuffle(edit names)
  names.truncate(1 + @rng.below(names.size))
  names
}

fn Run.some_placements(edit self) -> Placements? {
  if @rng.below(2) == 0 { return none }
  @some_of(placement_names).map(name => {
    Placement { name, at_most: if @rng.below(3) == 0 { none } else { 1 + @rng.below(5) } }
  })
}

fn Run.some_formats(edit self, ads: Ads) -> Map<Name, Formats>? {
  if @rng.below(3) == 0 { return none }
  Map.of(ads, ad => (ad, Formats(@some_of(format_names))))
}

fn Run.some_slot(edit self) -> Slot {
  Slot {
    placement: if @rng.below(4) == 0 { none } else { @one_of(placement_names) },
    formats: if @rng.below(4) == 0 { none } else { @some_of(format_names) },
  }
}

fn Run.some_limits(edit self) -> Limits {
  List.filled_by(@rng.below(3), _ => {
    Limit { impressions: 1 + @rng.below(4), per_seconds: @one_of([60, 1200, 1800, 7200]) }
  })
}

fn Run.some_plan(edit self) -> Plan {
  is_even = @rng.below(3) == 0
  Plan {
    total: @one_of([2, 7, 14, 21, 28, 60]),
    starts: opening + @one_of([-30h, -1h, -1h, 17m, 2h]),
    ends: opening + @one_of([90m, 3h, 4h, 4h, 9h]),
    pattern: List.filled_by(@one_of([24, 168]), _ => if is_even { 1 } else { @rng.below(4) }),
    hourly_ceiling: 2 + 2 * @rng.below(4),
    viewer_limits: @some_limits(),
    ads: @one_of(ad_lists),
    order: @one_of(Order.all),
    confirm_within_seconds: @one_of([60, 300, 4000]),
    placements: @some_placements(),
    late_confirm_seconds: if @rng.below(3) == 0 { none } else { @one_of([60, 600, 20_000]) },
  }
}

fn Run.change_plan(edit self) {
  name = @one_of(campaign_names)
  var plan = @some_plan()

  // Otherwise nearly every edit of a campaign that has begun would be refused.
  if @model.plans.get(name) is some(was) and @rng.below(2) == 0 {
    plan = Plan { ..plan, order: was.order, ads: was.ads }
  }

  plan.formats = @some_formats(plan.ads)
  refusal = @model.save_plan(name, plan)
    else return campaigns.save_plan(edit @state, name, plan, @model.now)
  expect campaigns.save_plan(edit @state, name, plan, @model.now) fails e
    and e.client_code() == refusal
  @refusals.add(refusal)
}

fn Run.change_group(edit self) {
  name = @one_of(group_names)
  ads = ad_names.filter(_ => @rng.below(3) == 0)
  if ads.is_empty() {
    @state.groups.remove(name)
    _ = @model.groups.swap_remove(name)
  } else {
    group = Group { ads, viewer_limits: @some_limits() }
    @state.groups.put(name, group)
    @model.groups[name] = group
  }
}

fn Run.ask(edit self) {
  viewer = @one_of(@viewers)
  slot = @some_slot()
  id = "{@model.impressions.size}"
  chosen = choice.choose(@state, viewer, slot, @model.now)
  for lost in chosen.lost { losses.record(edit @state, lost, @model.now) }

  served = chosen.pick.map(pick => ledger.reserve(edit @state, id, pick, viewer, @model.now))
  expect served == @model.ask(viewer, slot)
}

fn Run.settle(edit self) {
  age = @rng.below(@one_of([3, 3, 12]))
  id = Size.of(@model.impressions.size - 1 - age) else return
  appeared = @rng.below(4) > 0
  @send_outcome(id, appeared)
}

fn Run.send_outcome(edit self, id: Size, appeared: Bool) {
  if @model.settle(id, appeared) is some(refusal) {
    expect ledger.record_outcome(edit @state, "{id}", appeared, @model.now) fails e
      and e.status == 409
      and e.client_code() == refusal
    @refusals.add(refusal)
  } else {
    expect ledger.record_outcome(edit @state, "{id}", appeared, @model.now)
      == @model.impressions[id]
  }
}

// Now and then the clock is set back, or the job that expires impressions is late.
fn Run.pass_time(edit self) {
  @model.now += if @rng.below(20) == 0 { -25m } else { 1m * @rng.below(13) }
  if @rng.below(4) == 0 { return }
  for id in @model.expire() { ledger.expire(edit @state, "{id}", @model.now) }
}

fn Run.compare_a_report(edit self) {
  name = @one_of(campaign_names)
  campaign = @state.campaigns.get(name) else return
  expect reports.report(@state, name, campaign, @model.now) == @model.report(name)
  expect reports.delivery(@state, name, from: "", limit: 200).rows == @model.delivery(name)
}

fn Run.checked(edit self, change: fn(edit Run)) {
  before = copy @state
  change(edit self)
  var tx = saved_state.fake_tx("", @model.now)
  saved_state.run_rules(before, @state, edit tx)
  expect tx.broken_rule is none
  @compare_a_report()
}

fn Run.step(edit self) {
  @checked(run => match run.rng.below(20) {
    0..=8 => run.ask()
    9..=13 => run.settle()
    14..=16 => run.pass_time()
    17..=18 => run.change_plan()
    else => run.change_group()
  })
}

fn whole_run(seed: u64) -> Run {
  var run = Run { model: Model { now: opening }, rng: random.new(seed) }
  while run.model.now <= opening + 4h { run.step() }

  run
}

test "a whole run agrees with a plain list of impressions" (seed: u64) { _ = whole_run(seed) }

test "those runs meet every limit and every refusal" {
  var met = Set<Text>(), extra_chapters = 0
  for seed in 0..10 {
    run = whole_run(u64(seed))
    met.add_all(run.refusals)
    met.extend(run.model.losses.map(lost => lost.limit))
    extra_chapters += run.model.impressions.count(it => it.is_chapter and it.status is :confirmed)
      - run.state.progress.all().values().sum(progress => progress.place())
  }

  expect extra_chapters > 0  // Only a late confirmation can lead to one.
  expect met.keys().sorted() == [
    "already_settled", "chapter_format", "empty_run", "expired", "group_limit", "hourly_ceiling",
    "order_is_fixed", "placement_limit", "spoils_story", "story_finished", "total_too_low",
    "unconfirmed_chapter", "viewer_limit",
  ]
}

// Most ads are missed at once, and time often moves by less than a hold lasts.
fn run_of_misses(seed: u64) -> Run {
  var run = Run { model: Model { now: opening }, rng: random.new(seed) }
  for _ in 0..3 { run.change_plan() }
  for _ in 0..300 {
    match run.rng.below(8) {
      0 | 1 => run.step()
      2 => run.model.now += run.one_of([-30s, 1ms, 30s, 60s - 1ms, 60s])
      else => {
        id = run.model.impressions.size
        run.checked(it => it.ask())
        if id < run.model.impressions.size { run.checked(it => it.send_outcome(id, false)) }
      }
    }
  }

  run
}

test "a run in which most ads don't appear agrees with the model too" (seed: u64) {
  _ = run_of_misses(seed)
}

test "many of those runs hold a campaign back" {
  runs = List.filled_by(10, seed => run_of_misses(u64(seed)))
  expect runs.count(run => run.model.losses.any(lost => lost.limit == "not_appearing")) >= 5
}

// Forty viewers ask one campaign, which has room for them all. Its ads are often replaced.
fn run_of_a_crowd(seed: u64, ads_change: Bool) -> Run {
  viewers = List.filled_by(40, number => "{number}")
  var run = Run { model: Model { now: opening }, rng: random.new(seed), viewers }
  for round in 0..12 {
    if round == 0 or ads_change {
      ads = if run.rng.below(2) == 0 { run.one_of(ad_lists) } else { Ads(run.some_of(ad_names)) }
      plan = Plan { ..midway_plan(ads), formats: run.some_formats(ads) }
      expect run.model.save_plan("w", plan) is none
      campaigns.save_plan(edit run.state, "w", plan, opening)
    }

    for _ in 0..10 {
      run.checked(it => if it.rng.below(4) == 0 { it.settle() } else { it.ask() })
    }
  }

  run
}

test "a crowd's turns agree with the model as a rotation's ads change" (seed: u64) {
  _ = run_of_a_crowd(seed, ads_change: true)
}

test "in each format, a rotation's new viewers get every ad that fits, in turn" (seed: u64) {
  run = run_of_a_crowd(seed, ads_change: false)
  plan = run.model.plans["w"]
  served = List.filled_by(run.model.impressions.size, id => {
    run.state.impressions.get("{id}") else panic("it was served")
  })

  for format, alike in served.group_by(it => it.format) {
    fitting = plan.ads.filter(ad => {
      format is not some(name) or (plan.formats is some(by_ad) and by_ad[ad].has(name))
    })

    for number, theirs in alike.group_by(it => it.viewer).values() {
      expect theirs[0].ad == fitting[number % fitting.size]
    }
  }
}
