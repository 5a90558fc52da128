// The service as README.md and NOTES.md describe it: a plain list of impressions, which is searched
// afresh for every question. It calls none of the service's code. runs.tests compares the two.
import ./plan { Ads, Group, Limit, Name, Placement, Plan }
import ./reports { DeliveryRow, ObstacleView, Report, Stage }
import ./slot { Slot }
import ./state { Impression, Status }

// A request that a campaign would have won, but for this limit.
pub data Lost {
  campaign: Text,
  limit: Text,
  group: Text? = none,
  placement: Text? = none,
  at: Moment,
}

// The chapter that a viewer is waiting for.
pub data Bookmark { lap: Size = 0, position: Size = 0 }

// An outcome that was accepted, the first time that it was sent.
pub data Recorded { campaign: Text, appeared: Bool, at: Moment }

// A rotation's impression for a viewer who had no turn in its format, and its plan's ads then.
pub data Debut { impression: Impression, ads: Ads }

pub data Model {
  plans: Map<Text, Plan> = Map(),
  groups: Map<Text, Group> = Map(),
  impressions: List<Impression> = [],
  outcomes: List<Recorded> = [],
  debuts: List<Debut> = [],
  losses: List<Lost> = [],
  bookmarks: Map<(Text, Text), Bookmark> = Map(),  // by viewer and campaign
  now: Moment,
}

const a_monday = Moment.from_seconds(1_704_067_200)  // 2024-01-01

fn weight_at(plan: Plan, time: Moment) -> Int {
  plan.pattern[(time - a_monday) / 1h % plan.pattern.size]
}

// Splits a period wherever a clock hour begins.
fn by_hour(from: Moment, to: Moment) -> List<(Moment, Moment)> {
  var parts = List<(Moment, Moment)>(), start = from
  while start < to {
    end = min(start.round_down(1h) + 1h, to)
    parts.push((start, end))
    start = end
  }

  parts
}

fn traffic(plan: Plan, until: Moment) -> Int {
  by_hour(plan.starts, until).sum(((start, end)) => weight_at(plan, start) * (end - start).ms())
}

fn due(plan: Plan, now: Moment) -> Int {
  if now < plan.starts { return 0 }
  (plan.total * traffic(plan, min(now + 5m, plan.ends))).ceil_div(traffic(plan, plan.ends))
}

fn Model.taken(self, campaign: Str) -> Int {
  @impressions.count(it => it.campaign == campaign and it.status is :pending | :confirmed)
}

fn Model.taken_in(self, campaign: Str, placement: Placement) -> Int {
  @impressions.count(it => {
    it.campaign == campaign
      and it.placement == placement.name
      and it.status is :pending | :confirmed
  })
}

fn Model.served_this_hour(self, campaign: Str) -> Int {
  @impressions.count(it => {
    it.campaign == campaign
      and it.status is not :missed
      and it.served_at.round_down(1h) == @now.round_down(1h)
  })
}

// Returns whether a viewer who sees these ads in turn meets a chapter before an earlier one.
pub fn sees_too_soon(seen: Ads, chapters: Ads) -> Bool {
  var unseen: List<Name> = chapters
  for ad in seen {
    if unseen.has(ad) and unseen[0] != ad { return true }
    unseen.retain(chapter => chapter != ad)
  }

  false
}

fn Model.gives_away(self, other: Plan, story: Plan) -> Bool {
  overlaps = max(@now, max(other.starts, story.starts)) < min(other.ends, story.ends)
  if story.order is :rotation or not overlaps { return false }
  if other.order is :rotation { return other.ads.any(ad => sees_too_soon([ad], story.ads)) }
  sees_too_soon(other.ads, story.ads)
}

// Returns the code of the refusal, if there is one.
pub fn Model.save_plan(edit self, name: Str, plan: Plan) -> Text? {
  if traffic(plan, plan.ends) == 0 { return "empty_run" }
  if plan.total < @taken(name) { return "total_too_low" }
  if @taken(name) > 0 {
    was = @plans[name]
    if was.order != plan.order { return "order_is_fixed" }
    if was.order is not :rotation and was.ads != plan.ads { return "order_is_fixed" }
  }

  for other_name, other in @plans {
    if other_name != name and (@gives_away(other, plan) or @gives_away(plan, other)) {
      return "spoils_story"
    }
  }

  @plans[name] = plan
  none
}

fn Model.is_full(self, viewer: Str, limits: [Limit], covers: fn(Impression) -> Bool) -> Bool {
  seen = @impressions.filter(it => it.viewer == viewer and it.status is not :missed and covers(it))
  limits.any(
    limit => seen.count(it => @now - it.closes_at < 1s * limit.per_seconds) >= limit.impressions
  )
}

fn Model.full_groups(self, viewer: Str, ad: Name) -> List<Text> {
  @groups.keys().sorted().filter(name => {
    group = @groups[name]
    group.ads.has(ad)
      and @is_full(viewer, group.viewer_limits, it => group.ads.any(twin => twin == it.ad))
  })
}

data Showing { position: Size, format: Name? }

fn formats_to_try(plan: Plan, slot: Slot) -> List<Name?> {
  if plan.formats is none { return [none] }
  (slot.formats else return [none]).map(format => some(format))
}

fn Showing.is_in(self, plan: Plan) -> Bool {
  format = @format else return true
  plan.formats is some(formats) and formats[plan.ads[@position]].has(format)
}

fn Model.bookmark(self, viewer: Str, campaign: Str) -> Bookmark {
  @bookmarks.get((viewer, campaign)) else Bookmark {}
}

fn Model.move_past(edit self, confirmed: Impression) {
  Impression { viewer, campaign, ad, position, .. } = confirmed
  plan = @plans[campaign]
  lap = confirmed.lap else return
  if @bookmark(viewer, campaign) != Bookmark { lap, position } or plan.ads[position] != ad {
    return
  }

  starts_again = plan.order is :looping_story and position + 1 == plan.ads.size
  @bookmarks[(viewer, campaign)] = if starts_again {
    Bookmark { lap: lap + 1 }
  } else {
    Bookmark { lap, position: position + 1 }
  }
}

fn Model.chapter_tries(self, campaign: Str, viewer: Str, slot: Slot) -> List<Showing> {
  plan = @plans[campaign]
  next = @bookmark(viewer, campaign).position
  if next == plan.ads.size { fail Lost { campaign, limit: "story_finished", at: @now } }

  tries = formats_to_try(plan, slot)
    .map(format => Showing { position: next, format })
    .filter(it => it.is_in(plan))
  if tries.is_empty() { fail Lost { campaign, limit: "chapter_format", at: @now } }
  tries
}

fn Model.newcomer_start(self, campaign: Str, format: Name?) -> Size {
  last = @debuts.last_where(
    it => it.impression.campaign == campaign and it.impression.format == format
  ) else return 0
  (ads, position) = (@plans[campaign].ads, last.impression.position)
  places = List.filled_by(ads.size, at => at).filter(at => ads[at] == last.impression.ad)
  if not places.is_empty() {
    return 1 + if places.has(position) { position } else { places[0] }
  }

  ads.find((last.ads + last.ads)[position + 1]) else position + 1
}

fn Model.rotation_tries(self, campaign: Str, theirs: [Impression], slot: Slot) -> List<Showing> {
  plan = @plans[campaign]
  var tries = List<Showing>()
  for format in formats_to_try(plan, slot) {
    previous = theirs.last_where(it => it.format == format)
    next = previous.map(it => it.position + 1) else @newcomer_start(campaign, format)
    for skipped in 0..plan.ads.size {
      tries.push(Showing { position: (next + skipped) % plan.ads.size, format })
    }
  }

  tries.filter(it => it.is_in(plan))
}

fn Model.keeps_missing(self, campaign: Str) -> Bool {
  own = @outcomes.filter(it => it.campaign == campaign)
  latest = own.last_items(20)
  latest.count(it => not it.appeared) == 20 and (@now - latest[19].at).ms().abs() < 60_000
}

// Returns what the campaign would show, or fails with a Lost.
fn Model.showing_for(self, campaign: Str, viewer: Str, slot: Slot) -> Showing {
  plan = @plans[campaign]
  if @keeps_missing(campaign) { fail Lost { campaign, limit: "not_appearing", at: @now } }
  if @served_this_hour(campaign) >= plan.hourly_ceiling {
    fail Lost { campaign, limit: "hourly_ceiling", at: @now }
  }

  for placement in plan.placements else [] {
    at_most = placement.at_most else continue
    if slot.placement == placement.name and @taken_in(campaign, placement) >= at_most {
      fail Lost { campaign, limit: "placement_limit", placement: placement.name, at: @now }
    }
  }

  theirs = @impressions.filter(it => it.campaign == campaign and it.viewer == viewer)
  is_story = plan.order is not :rotation
  if is_story and theirs.any(it => it.status is :pending) {
    fail Lost { campaign, limit: "unconfirmed_chapter", at: @now }
  }

  tries = if is_story {
    @chapter_tries(campaign, viewer, slot)
  } else {
    @rotation_tries(campaign, theirs, slot)
  }

  if @is_full(viewer, plan.viewer_limits, it => it.campaign == campaign) {
    fail Lost { campaign, limit: "viewer_limit", at: @now }
  }

  for it in tries {
    if @full_groups(viewer, plan.ads[it.position]).is_empty() { return it }
  }

  group = @full_groups(viewer, plan.ads[tries[0].position])[0]
  fail Lost { campaign, limit: "group_limit", group, at: @now }
}

// Returns the campaigns that are on the air and behind, in the order that they're asked.
fn Model.queue(self) -> List<Text> {
  var behind = List<(F64, Moment, Text)>()
  for name, plan in @plans {
    if not (plan.starts <= @now < plan.ends) or weight_at(plan, @now) == 0 { continue }
    delivered = F64(@taken(name)) / F64(due(plan, @now))
    if delivered < 1.0 { behind.push((delivered, plan.ends, name)) }
  }

  behind.sorted_by(rank => rank).map(((_, _, name)) => name)
}

fn Model.is_passed_over(self, campaign: Str, slot: Slot) -> Bool {
  plan = @plans[campaign]
  has_no_fit = @rotation_tries(campaign, [], slot).is_empty()
  has_no_fit
    or (plan.placements is some(placements) and placements.all(it => slot.placement != it.name))
}

pub fn Model.ask(edit self, viewer: Str, slot: Slot) -> Impression? {
  for campaign in @queue() {
    if @is_passed_over(campaign, slot) { continue }
    Showing { position, format } = @showing_for(campaign, viewer, slot) catch lost {
      @losses.push(lost)
      continue
    }

    plan = @plans[campaign]
    impression = Impression {
      campaign,
      viewer,
      ad: plan.ads[position],
      position,
      is_chapter: plan.order is not :rotation,
      served_at: @now,
      closes_at: @now + 1s * plan.confirm_within_seconds,
      status: :pending,
      placement: slot.placement,
      format,
      lap: if plan.order is :rotation { none } else { @bookmark(viewer, campaign).lap },
    }

    has_turn =
      @impressions.any(it => (it.campaign, it.viewer, it.format) == (campaign, viewer, format))
    if plan.order is :rotation and not has_turn {
      @debuts.push(Debut { impression, ads: plan.ads })
    }

    @impressions.push(impression)
    return impression
  }

  none
}

fn Model.counts_late(self, impression: Impression) -> Bool {
  Impression { campaign, placement, closes_at, status, .. } = impression
  plan = @plans[campaign]
  seconds = plan.late_confirm_seconds else return false
  would_oversell = @taken(campaign) + 1 > plan.total or (plan.placements else []).any(it => {
    placement == it.name and it.at_most is some(at_most) and @taken_in(campaign, it) + 1 > at_most
  })

  @now < closes_at + 1s * seconds
    and (status is :pending or (status is :expired and not would_oversell))
}

// Returns the code of the refusal, if there is one.
pub fn Model.settle(edit self, id: Size, appeared: Bool) -> Text? {
  var impression = @impressions[id]
  outcome: Status = if appeared { :confirmed } else { :missed }
  is_in_time = impression.status is :pending and @now < impression.closes_at
  if is_in_time or (appeared and @counts_late(impression)) {
    impression.status = outcome
    if is_in_time { impression.closes_at = max(@now, impression.served_at) }
    @impressions[id] = impression
    @outcomes.push(Recorded { campaign: impression.campaign, appeared, at: @now })
    if appeared { @move_past(impression) }
  }

  if impression.status == outcome { return none }
  if impression.status is :confirmed | :missed { "already_settled" } else { "expired" }
}

// Returns the ids of the impressions that it expires.
pub fn Model.expire(edit self) -> List<Size> {
  var ids = List<Size>()
  for id, edit impression in @impressions {
    if impression.status is :pending and impression.closes_at <= @now {
      impression.status = :expired
      ids.push(id)
    }
  }

  ids
}

// Serves all that the pace, the ceiling and the placements allow, in each hour that's left.
fn Model.unreachable(self, campaign: Str) -> Int {
  plan = @plans[campaign]
  var served = @taken(campaign)
  for (start, end) in by_hour(max(@now, plan.starts), plan.ends) {
    if weight_at(plan, start) == 0 { continue }
    used = if start.round_down(1h) <= @now { @served_this_hour(campaign) } else { 0 }
    served += max(min(due(plan, end - 1ms) - served, plan.hourly_ceiling - used), 0)
  }

  if plan.placements is some(placements) {
    room = placements.sum(it => max((it.at_most else plan.total) - @taken_in(campaign, it), 0))
    served = min(served, @taken(campaign) + room)
  }

  plan.total - served
}

fn Model.blocked_by(self, campaign: Str) -> List<ObstacleView> {
  by_limit = @losses
    .filter(it => it.campaign == campaign)
    .group_by(it => (it.limit, it.group else it.placement else ""))
  views = by_limit.values().map(losses => {
    Lost { limit, group, placement, at, .. } = losses[losses.size - 1]
    ObstacleView { limit, group, placement, requests: losses.size, last_at: at }
  })

  views.sorted_by(view => (-view.requests, view.limit, view.group else view.placement else ""))
}

table stage(is_delivered: Bool, has_started: Bool, has_ended: Bool) -> Stage {
  true | _     | _     => :finished
  _    | false | _     => :scheduled
  _    | _     | false => :running
  _    | _     | true  => :ended_short
}

pub fn Model.report(self, campaign: Str) -> Report {
  plan = @plans[campaign]
  own = @impressions.filter(it => it.campaign == campaign)
  confirmed = own.count(it => it.status is :confirmed)
  Report {
    campaign,
    stage: stage(confirmed == plan.total, @now >= plan.starts, @now >= plan.ends),
    total: plan.total,
    confirmed,
    pending: own.count(it => it.status is :pending),
    due: due(plan, @now),
    behind_by: max(due(plan, @now) - @taken(campaign), 0),
    unreachable: @unreachable(campaign),
    blocked_by: @blocked_by(campaign),
  }
}

pub fn Model.delivery(self, campaign: Str) -> List<DeliveryRow> {
  billed = @impressions.filter(it => it.campaign == campaign and it.status is :pending | :confirmed)
  rows = billed.group_by(it => (it.placement, it.ad, it.format)).values().map(alike => {
    Impression { placement, ad, format, .. } = alike[0]
    confirmed = alike.count(it => it.status is :confirmed)
    DeliveryRow { placement, ad, format, confirmed, pending: alike.size - confirmed }
  })

  rows.sorted_by(row => (row.placement else "", row.ad, row.format else ""))
}
