// Shows that counting sightings counts impressions.
part of exposure

proof fn sightings_go_by_time(
  viewer: Str,
  subject: Subject,
  name: Str,
  time: Moment,
  key: Sighting,
) {
  claim if key.0 == viewer and key.1 == subject.name and key.2 == name {
    sightings_at(viewer, subject, name, time).follows(key) == (key.3 < time)
  }
}

// `found` has just this viewer's sightings of one campaign or ad that close after `since`.
spec fn are_recent(
  found: SpecMap<Sighting, ()>,
  state: State,
  viewer: Str,
  subject: Subject,
  name: Str,
  since: Moment,
) -> Bool {
  every key: Sighting {
    found.has(key)
      == (state.sightings.row(key) is not none
        and key.0 == viewer
        and key.1 == subject.name
        and key.2 == name
        and key.3 > since)
  }
}

proof fn one_sighting_each(
  found: SpecMap<Sighting, ()>,
  state: State,
  viewer: Str,
  subject: Subject,
  name: Str,
  since: Moment,
) {
  require are_recent(found, state, viewer, subject, name, since)
  claim if state.sightings_match() {
    found.size() == times_seen(state, viewer, subject, [name], since)
  }

  if state.sightings_match() {
    seen = rows_of(state).filter(row => counts(row.value, viewer, subject, [name], since))
    pigeonhole(found.keys(), key => key.4, seen.map(row => row.key))
    pigeonhole(seen, row => row.value.sighting(row.key, subject), found.keys())
  }
}

proof fn ads_add_up(state: State, viewer: Str, ads: [Text], since: Moment) {
  require ads.all_distinct(ad => ad)
  claim times_seen(state, viewer, :ad, ads, since)
    == ads.sum(ad => times_seen(state, viewer, :ad, [ad], since))

  if ads.last() is some(last) {
    rest = ads[..ads.size - 1]
    ads_add_up(state, viewer, rest, since)
    prove times_seen(state, viewer, :ad, ads, since)
      == times_seen(state, viewer, :ad, rest, since) + times_seen(state, viewer, :ad, [last], since)
  }
}

// A viewer who had room for one more is within the same limits once the impression `id` is added.
pub proof fn room_is_enough(
  before: State,
  after: State,
  id: Str,
  viewer: Str,
  campaign: Str,
  now: Moment,
) {
  require after.impressions.differs_only_at(before.impressions, id)
  claim every limits: Limits {
    if fits(before, viewer, :campaign, [campaign], limits, now, more: 1) {
      fits(after, viewer, :campaign, [campaign], limits, now, more: 0)
    }
  } by {
    one_more_fits(before, after, id, viewer, :campaign, [campaign], limits, now)
  }

  claim every group: Group {
    if fits(before, viewer, :ad, group.ads, group.viewer_limits, now, more: 1) {
      fits(after, viewer, :ad, group.ads, group.viewer_limits, now, more: 0)
    }
  } by {
    one_more_fits(before, after, id, viewer, :ad, group.ads, group.viewer_limits, now)
  }
}

proof fn one_more_fits(
  before: State,
  after: State,
  id: Str,
  viewer: Str,
  subject: Subject,
  names: [Text],
  limits: [Limit],
  now: Moment,
) {
  require every other: Text {
    other == id or after.impressions.row(other) == before.impressions.row(other)
  }

  claim if fits(before, viewer, subject, names, limits, now, more: 1) {
    fits(after, viewer, subject, names, limits, now, more: 0)
  }

  prove every since: Moment {
    times_seen(after, viewer, subject, names, since)
      <= times_seen(before, viewer, subject, names, since) + 1
  } by {
    one_more_at_most(before, after, id, viewer, subject, names, since)
  }
}

proof fn one_more_at_most(
  before: State,
  after: State,
  id: Str,
  viewer: Str,
  subject: Subject,
  names: [Text],
  since: Moment,
) {
  require every other: Text {
    other == id or after.impressions.row(other) == before.impressions.row(other)
  }

  claim times_seen(after, viewer, subject, names, since)
    <= times_seen(before, viewer, subject, names, since) + 1

  had = rows_of(before).filter(row => counts(row.value, viewer, subject, names, since))
  has = rows_of(after).filter(row => counts(row.value, viewer, subject, names, since))
  ids = had.map(row => row.key)
  prove every row in has { row.key == id or ids.has(row.key) } by {
    prove after.impressions.row(row.key) == row.value
    prove row.key == id or rows_of(before).has(row)
  }

  pigeonhole(has, row => row.key, ids + [id])
}
