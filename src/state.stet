// The stored data. rules.stet has the rules that every change to it has to follow.
part rules
part rules/billing
part rules/deadlines
part rules/misses
part rules/pace
part rules/rotations
part rules/slots
part rules/stories
part rules/viewers

import server/saved_state { Tx }
import server/store
import ./exposure
import ./misses
import ./pace
import ./plan { Group, Name, Placement, Plan, Position }
import ./spoilers
import ./story
import ./turns

// How many of some impressions are confirmed, and how many are pending.
pub data Tally { confirmed: Size = 0, pending: Size = 0 }

pub fn Tally.taken(self) -> Size { @confirmed + @pending }

pub fn Tally.close_one(edit self, was: Status, status: Status) {
  if was is :pending { @pending -= 1 }
  if status is :confirmed { @confirmed += 1 }
}

pub data Campaign { plan: Plan, tally: Tally = Tally {} }

pub data CampaignIndexes { ends: store.Index<Moment> }

pub CampaignIndexes is store.Indexes<Text, Campaign> {
  fn add_keys(edit self, _name: Text, campaign: Campaign) { @ends.add(campaign.plan.ends) }
}

pub data GroupIndexes { ad: store.Index<Text> }

pub GroupIndexes is store.Indexes<Text, Group> {
  fn add_keys(edit self, _name: Text, group: Group) {
    claim every ad: Text { @ad.has(ad) == ((old @ad).has(ad) or group.lists(ad)) }

    for ad in group.ads { @ad.add(ad) }
  }
}

// An impression is `missed` if the ad server said that it didn't appear, and `expired` if the ad
// server said nothing in time. An expired one may still be confirmed, if its plan allows.
pub type Status = pending | confirmed | missed | expired

// An ad that was handed out for a viewer.
pub data Impression {
  campaign: Text,
  viewer: Text,
  ad: Text,
  position: Size,  // of the ad in its campaign's list
  is_chapter: Bool,
  served_at: Moment,
  // When it stopped being pending, or else when it will expire. The ad can't appear after this.
  closes_at: Moment,
  status: Status,
  placement: Name? = none,
  format: Name? = none,
  // How many times its viewer had finished the story. Earlier releases' chapters have none.
  lap: Size? = none,
}

pub data ImpressionIndexes { expires: store.Due }

pub ImpressionIndexes is store.Indexes<Text, Impression> {
  fn add_keys(edit self, _id: Text, impression: Impression) {
    if impression.status is :pending { @expires.add(impression.closes_at) }
  }
}

// What a viewer has seen, as a limit counts it. These names are stored.
pub type Subject = campaign | ad

fn Impression.name_of(self, subject: Subject) -> Str {
  match subject {
    :campaign => @campaign
    :ad => @ad
  }
}

// An impression's viewer, a Subject, its name for that subject, its `closes_at` and its id.
pub type Sighting = (Text, Text, Text, Moment, Text)

pub fn Impression.sighting(self, id: Str, subject: Subject) -> Sighting {
  (@viewer, subject.name, @name_of(subject), @closes_at, id)
}

// An impression's campaign, placement, ad and format. One that's absent is "", which sorts first.
pub type DeliveryKey = (Text, Text, Text, Text)

pub fn Impression.delivery_key(self) -> DeliveryKey {
  (@campaign, @placement else "", @ad, @format else "")
}

// How far one viewer has come in one campaign.
pub data Progress {
  tally: Tally = Tally {},
  next_turn: Size = 0,  // moved by each ad or chapter that has no format (turns.stet)
  extras: Size = 0,     // the confirmed impressions that weren't their next chapter
} where extras <= tally.confirmed

// Returns how many chapters of a story the viewer has come through, over all of its laps.
pub fn Progress.place(self) -> Size { @tally.confirmed - @extras }

// The ad that a rotation gave a viewer who had no turn yet. The names are kept as well as the
// position, since the plan may change before the next such viewer comes.
pub data FirstTurn { position: Position, ad: Name, next_ad: Name }

// The requests that one limit has cost one campaign.
pub data Loss { requests: Size, last_at: Moment }

// The ads that a campaign has missed since it last had one confirmed.
pub data Misses { in_a_row: Size, last_at: Moment }

// How far older_data.stet has gone through the impressions.
pub type Upgrade = done_through(id: Text) | finished

// The tables that grow with traffic are on disk.
pub type State {
  // By name.
  pub campaigns: store.Table<Text, Campaign, store.InMemory, CampaignIndexes> = store.Table(),
  pub groups: store.Table<Text, Group, store.InMemory, GroupIndexes> = store.Table(),
  // By campaign, and the obstacle's kind and name (losses.stet).
  pub losses: store.Table<(Text, Text, Text), Loss> = store.Table(),
  // By campaign. A confirmation removes the row.
  pub misses: store.Table<Text, Misses> = store.Table(),
  // The latest, by campaign and format (turns.stet).
  pub first_turns: store.Table<(Text, Text), FirstTurn> = store.Table(),
  // By id.
  pub impressions: store.Table<Text, Impression, store.OnDisk, ImpressionIndexes> = store.Table(),
  // The impressions that may have appeared, by campaign and the clock hour that they were served
  // in.
  pub hours: store.Table<(Text, Int), Size, store.OnDisk> = store.Table(),
  // The confirmed and pending impressions, by campaign and placement. They're counted whether or
  // not the plan lists the placement, since it may get a limit later.
  pub placed: store.Table<(Text, Text), Size, store.OnDisk> = store.Table(),
  // What's billed. A row is only kept while it has any confirmed or pending.
  pub deliveries: store.Table<DeliveryKey, Tally, store.OnDisk> = store.Table(),
  // By viewer and campaign.
  pub progress: store.Table<(Text, Text), Progress, store.OnDisk> = store.Table(),
  // By viewer, campaign and format (turns.stet).
  pub format_turns: store.Table<(Text, Text, Text), Size, store.OnDisk> = store.Table(),
  // Two for each impression that may have appeared. This is a table and not an index, since a proof
  // can't see into an index on disk.
  pub sightings: store.Table<Sighting, (), store.OnDisk> = store.Table(),
  // The first release kept no sightings. This is false until older_data.stet has added them.
  pub has_all_sightings: Bool = false,
  // It adds any missing sightings too, but the name is stored.
  pub delivery_upgrade: Upgrade = :done_through(""),
}

pub State is store.Tables

pub const database = saved_state.Database<State>.new()

// Numbers the clock hours from the start of 1970.
pub fn hour_of(time: Moment) -> Int {
  claim result * 3600 <= time.seconds() < (result + 1) * 3600

  time.seconds().floor_div(3600)
}

pub fn State.campaign_of(self, impression: Impression) -> Campaign {
  @campaigns.get(impression.campaign) else panic("a campaign is never removed")
}

pub fn State.served_in_hour(self, campaign: Str, time: Moment) -> Size {
  @hours.get((campaign, hour_of(time))) else 0
}

pub fn State.taken_in(self, campaign: Str, placement: Str) -> Size {
  @placed.get((campaign, placement)) else 0
}

// Returns how many more impressions the campaign may have there, or none if there's no limit.
pub fn State.room_in(self, campaign: Str, placement: Placement) -> Size? {
  at_most = try placement.at_most
  max(at_most - @taken_in(campaign, placement.name), 0)
}

pub fn State.progress_of(self, viewer: Str, campaign: Str) -> Progress {
  @progress.get((viewer, campaign)) else Progress {}
}

pub fn State.edit_delivery(edit self, impression: Impression, change: fn(edit Tally)) {
  key = impression.delivery_key()
  var tally = @deliveries.get(key) else Tally {}
  change(edit tally)
  if tally == Tally {} { @deliveries.remove(key) } else { @deliveries.put(key, tally) }
}

pub fn State.add_sightings(edit self, id: Str, impression: Impression) {
  if impression.status is :missed { return }
  @sightings.put(impression.sighting(id, :campaign), ())
  @sightings.put(impression.sighting(id, :ad), ())
}

pub fn State.remove_sightings(edit self, id: Str, impression: Impression) {
  @sightings.remove(impression.sighting(id, :campaign))
  @sightings.remove(impression.sighting(id, :ad))
}
