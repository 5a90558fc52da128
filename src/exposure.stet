// Counts what a viewer has seen against their limits.
//
// An ad may appear at any time from when it's served until its impression closes. So it counts from
// when it's served until a whole window after it closes, and then no window can hold too many,
// whenever each one really appeared.
part proofs/exposure

import server/store
import ./plan { DistinctAds, Group, Limit, Limits }
import ./state { Impression, Sighting, State, Subject }

// The impression is this viewer's, is of one of these campaigns or ads, and may have appeared after
// `since`.
spec fn counts(
  impression: Impression,
  viewer: Str,
  subject: Subject,
  names: [Text],
  since: Moment,
) -> Bool {
  impression.viewer == viewer
    and is_of(impression, subject, names)
    and impression.status is not :missed
    and impression.closes_at > since
}

// This doesn't call `name_of`, or a slip there would change the claims along with the code.
spec fn is_of(impression: Impression, subject: Subject, names: [Text]) -> Bool {
  names.has(if subject is :campaign { impression.campaign } else { impression.ad })
}

spec fn rows_of(state: State) -> [MapEntry<Text, Impression>] {
  state.impressions.contents().entry_list()
}

spec fn times_seen(
  state: State,
  viewer: Str,
  subject: Subject,
  names: [Text],
  since: Moment,
) -> Int {
  rows_of(state).count(row => counts(row.value, viewer, subject, names, since))
}

// The viewer would be within every limit on these campaigns or ads, after `more` impressions.
pub spec fn fits(
  state: State,
  viewer: Str,
  subject: Subject,
  names: [Text],
  limits: [Limit],
  now: Moment,
  more: Int,
) -> Bool {
  every limit in limits {
    times_seen(state, viewer, subject, names, now - Duration.from_seconds(limit.per_seconds)) + more
      <= limit.impressions
  }
}

// The same, for every group that lists this ad.
pub spec fn fits_groups(state: State, viewer: Str, ad: Str, now: Moment, more: Int) -> Bool {
  every name: Text {
    if state.groups.row(name) is some(group) and group.lists(ad) {
      fits(state, viewer, :ad, group.ads, group.viewer_limits, now, more)
    }
  }
}

// The harm that a limit is there to prevent. Take any period of its length in which an ad that's
// served now could appear. Even if every ad that could have appeared in it did, there aren't too
// many.
pub proof fn no_period_holds_too_many(
  state: State,
  viewer: Str,
  subject: Subject,
  names: [Text],
  limits: [Limit],
  now: Moment,
  limit: Limit,
  start: Moment,
) {
  require fits(state, viewer, subject, names, limits, now, more: 0), limits.has(limit)

  spec end = start + Duration.from_seconds(limit.per_seconds)
  claim if Moment.epoch() <= now < end {
    limit.impressions >= rows_of(state).count(row => {
      row.value.viewer == viewer
        and is_of(row.value, subject, names)
        and row.value.status is :pending | :confirmed | :expired
        and row.value.served_at < end
        and row.value.closes_at >= start
    })
  }
}

// How a viewer stands against some limits. No impression may take them to `exceeded`, though
// lowering a limit can.
pub type Usage = has_room | full | exceeded

pub fn campaign_usage(
  state: State,
  viewer: Str,
  campaign: Str,
  limits: [Limit],
  now: Moment,
) -> Usage {
  claim if state.sightings_match() {
    (result is :has_room) == fits(state, viewer, :campaign, [campaign], limits, now, more: 1)
  }

  claim if state.sightings_match() {
    (result is not :exceeded) == fits(state, viewer, :campaign, [campaign], limits, now, more: 0)
  }

  usage(limits, limit => recent_count(state, viewer, :campaign, campaign, limit, now))
}

pub fn group_usage(state: State, viewer: Str, group: Group, now: Moment) -> Usage {
  claim if state.sightings_match() {
    (result is :has_room) == fits(state, viewer, :ad, group.ads, group.viewer_limits, now, more: 1)
  }

  claim if state.sightings_match() {
    (result is not :exceeded)
      == fits(state, viewer, :ad, group.ads, group.viewer_limits, now, more: 0)
  }

  // A viewer has seldom seen many of a large group's ads, so rule the rest out just once.
  is_seen = group.ads.map(ad => has_ever_seen(state, viewer, ad))
  usage(group.viewer_limits, limit => group_count(state, viewer, group.ads, is_seen, limit, now))
}

fn has_ever_seen(state: State, viewer: Str, ad: Str) -> Bool {
  claim result or never_saw(state, viewer, ad)

  state.sightings.all().under((viewer, Subject.ad.name, ad)).limit(1).count() > 0
}

spec fn never_saw(state: State, viewer: Str, ad: Str) -> Bool {
  every key: Sighting {
    if key.0 == viewer and key.1 == Subject.ad.name and key.2 == ad {
      state.sightings.row(key) is none
    }
  }
}

// Like `recent_count`, this is only exact until just past the limit.
fn group_count(
  state: State,
  viewer: Str,
  ads: DistinctAds,
  is_seen: [Bool],
  limit: Limit,
  now: Moment,
) -> Int {
  proved require is_seen.size == ads.size
  proved require every at, ad in ads { is_seen[at] or never_saw(state, viewer, ad) }
  spec since = now - Duration.from_seconds(limit.per_seconds)
  claim if state.sightings_match() {
    min(result, limit.impressions + 1)
      == min(times_seen(state, viewer, :ad, ads, since), limit.impressions + 1)
  }

  var count = 0
  for at, ad in ads {
    invariant if state.sightings_match() {
      min(count, limit.impressions + 1) == min(
        ads[..at].sum(done => times_seen(state, viewer, :ad, [done], since)),
        limit.impressions + 1,
      )
    }

    if is_seen[at] {
      count += recent_count(state, viewer, :ad, ad, limit, now)
    } else {
      proof one_sighting_each(SpecMap(), state, viewer, :ad, ad, since)
    }
  }

  proof ads_add_up(state, viewer, ads, since)
  count
}

inline fn usage(limits: [Limit], count_for: fn(Limit) -> Int) -> Usage {
  var worst = Usage.has_room
  for limit in limits {
    count = count_for(limit)
    if count > limit.impressions { return :exceeded }
    if count == limit.impressions { worst = :full }
  }

  worst
}

// Stops counting just past the limit, so that a viewer with a long history costs no more.
fn recent_count(
  state: State,
  viewer: Str,
  subject: Subject,
  name: Str,
  limit: Limit,
  now: Moment,
) -> Size {
  spec since = now - Duration.from_seconds(limit.per_seconds)
  claim if state.sightings_match() {
    result == min(times_seen(state, viewer, subject, [name], since), limit.impressions + 1)
  }

  window_start = now - Duration.from_seconds(limit.per_seconds)
  recent = sightings_after(state, viewer, subject, name, window_start)
  proof one_sighting_each(recent.plan.rows, state, viewer, subject, name, since)
  recent.limit(limit.impressions + 1).count()
}

// Finds the viewer's sightings of one campaign or ad that close after `since`.
pub inline fn sightings_after(
  state: State,
  viewer: Str,
  subject: Subject,
  name: Str,
  since: Moment,
) -> store.Iter<Sighting, (), store.OnDisk> {
  claim every key: Sighting {
    result.plan.rows.has(key)
      == (state.sightings.row(key) is not none
        and key.0 == viewer
        and key.1 == subject.name
        and key.2 == name
        and key.3 > since)
  } by {
    sightings_go_by_time(viewer, subject, name, since, key)
  }

  state.sightings.all()
    .under((viewer, subject.name, name))
    .after(sightings_at(viewer, subject, name, since))
}

inline fn sightings_at(
  viewer: Str,
  subject: Subject,
  name: Str,
  time: Moment,
) -> store.Prefix<Sighting> {
  (viewer, subject.name, name, time)
}
