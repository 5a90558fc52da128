// Counts what a viewer has seen against their limits.
//
// An ad may appear at any time from when it's served until its impression closes. So it counts from
// when it's served until a whole window after it closes, and then no window can hold too many,
// whenever each one really appeared.
import ./plan { Group, Limit }
import ./state { State, Subject }

// How a viewer stands against some limits. No impression may take them to `exceeded`, though
// lowering a limit can.
pub type Usage = has_room | full | exceeded

pub fn campaign_usage(
  state: State,
  viewer: Str,
  campaign: Str,
  limits: [Limit],
  now: Moment,
) -> Usage {
  usage(limits, limit => recent_count(state, viewer, :campaign, campaign, limit, now))
}

pub fn group_usage(state: State, viewer: Str, group: Group, now: Moment) -> Usage {
  // A viewer has seldom seen many of a large group's ads, so rule the rest out just once.
  seen = group.ads.filter(ad => {
    state.sightings.all().under((viewer, Subject.ad.name, ad)).limit(1).count() > 0
  })

  usage(group.viewer_limits, limit => {
    seen.sum(ad => recent_count(state, viewer, :ad, ad, limit, now))
  })
}

fn usage(limits: [Limit], count_for: fn(Limit) -> Int) -> Usage {
  var worst = Usage.has_room
  for limit in limits {
    count = count_for(limit)
    if count > limit.impressions { return :exceeded }
    if count == limit.impressions { worst = :full }
  }

  worst
}

// Stops counting just past the limit, so that a viewer with a long history costs no more.
fn recent_count(
  state: State,
  viewer: Str,
  subject: Subject,
  name: Str,
  limit: Limit,
  now: Moment,
) -> Size {
  window_start = now - Duration.from_seconds(limit.per_seconds)
  state.sightings.all()
    .under((viewer, subject.name, name))
    .after((viewer, subject.name, name, window_start))
    .limit(limit.impressions + 1)
    .count()
}
