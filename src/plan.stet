// What a planner sets for a campaign.
import json { Json }

// Names a campaign, an ad, a group, a placement or a format. It can go in a URL as it is.
pub type Name = Text
  where is_name(it), "must be 1 to 64 lower-case letters, digits, hyphens or underscores"

fn is_name(text: Str) -> Bool {
  1 <= text.size <= 64 and text.bytes.all(byte => byte is 'a'..='z' | '0'..='9' | '-' | '_')
}

expect is_name("spring_sale-2") and not is_name(each("", "Spring", "a/b", "a".repeat(65)))

// A number of impressions.
pub type Count = Int where 1 <= it <= 1_000_000_000_000

// A length of time, up to ten years.
pub type Seconds = Int where 1 <= it <= 315_360_000

pub type Repeats = Int where 1 <= it <= 1000

// The most that one viewer may get in any period of this length.
pub data Limit { impressions: Repeats, per_seconds: Seconds }

pub type Limits = List<Limit> where it.size <= 5, "can't list more than 5 limits"

pub type Ads = List<Name> where 1 <= it.size <= 100, "must list 1 to 100 ads"

// Where an ad is in such a list.
pub type Position = Int where 0 <= it < 100

pub type Weight = Int where 0 <= it <= 1_000_000_000

// The relative traffic in each hour of a day from midnight UTC, or of a week from Monday's.
pub type Pattern = List<Weight> where it.size == 24 or it.size == 168, "must have 24 or 168 weights"

pub const even_pattern: Pattern = List.filled(24, 1)

// A rotation's ads take turns. A story's are chapters, and each waits for the one before it.
pub table Order | is_story: Bool {
  rotation      | false
  story         | true
  looping_story | true
}

// A place where a campaign runs, such as the sports pages. `at_most` limits its confirmed and
// pending impressions there, over the whole run.
pub data Placement { name: Name, at_most: Count? = none }
pub Placement is Json { null_is_none = false }

pub type Placements = List<Placement>
  where 1 <= it.size <= 100 and Set.of(it.map(placement => placement.name)).size == it.size,
    "must list 1 to 100 different placements"

// What an ad comes in, or what a slot can show, such as "video" and "300x250".
pub type Formats = List<Name>
  where 1 <= it.size <= 10 and Set.of(it).size == it.size, "must list 1 to 10 different formats"

pub data Plan {
  total: Count,
  starts: Moment,
  ends: Moment,  // the first moment after the run
  pattern: Pattern = even_pattern,
  hourly_ceiling: Count,
  viewer_limits: Limits,  // on all of its ads together
  ads: Ads,
  order: Order,
  confirm_within_seconds: Seconds = 300,
  placements: Placements? = none,       // Without these, it runs anywhere.
  formats: Map<Name, Formats>? = none,  // By ad. Without these, every ad fits any slot.
  late_confirm_seconds: Seconds? = none,
} where covers_just(formats, ads), "must have formats for each of its ads, and for no other"

fn covers_just(formats: Map<Name, Formats>?, ads: [Name]) -> Bool {
  by_ad = formats else return true
  ads.all(ad => by_ad.has(ad)) and by_ad.size == Set.of(ads).size
}

pub Plan is Json { null_is_none = false }

// Returns whether a viewer's progress means the same under both plans.
pub fn Plan.keeps_order_of(self, earlier: Plan) -> Bool {
  @order == earlier.order and (not @order.is_story or @ads == earlier.ads)
}

pub type DistinctAds = Ads where Set.of(it).size == it.size, "can't list an ad twice"

// Near-identical ads. The limits are on all of them together, whichever campaigns show them.
pub data Group { ads: DistinctAds, viewer_limits: Limits }
pub Group is Json

pub spec fn Group.lists(self, ad: Str) -> Bool {
  any listed in @ads { listed == ad }
}
