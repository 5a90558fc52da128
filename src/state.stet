// The stored data. rules.stet has the rules that every change to it has to follow.
part rules

import server/saved_state { Tx }
import server/store
import ./plan { Plan }

// How many of some impressions are confirmed, and how many are pending.
pub data Tally { confirmed: Size = 0, pending: Size = 0 }

pub fn Tally.taken(self) -> Size { @confirmed + @pending }

pub data Campaign { plan: Plan, tally: Tally = Tally {} }

pub data CampaignIndexes { ends: store.Index<Moment> }

pub CampaignIndexes is store.Indexes<Text, Campaign> {
  fn add_keys(edit self, _name: Text, campaign: Campaign) { @ends.add(campaign.plan.ends) }
}

// An impression is `missed` if the ad server said that it didn't appear, and `expired` if the ad
// server said nothing in time.
pub type Status = pending | confirmed | missed | expired

// An ad that was handed out for a viewer.
pub data Impression {
  campaign: Text,
  viewer: Text,
  ad: Text,
  position: Size,  // of the ad in its campaign's list
  served_at: Moment,
  status: Status,
}

// The tables that grow with traffic are on disk.
pub type State {
  // By name.
  pub campaigns: store.Table<Text, Campaign, store.InMemory, CampaignIndexes> = store.Table(),
  // By id.
  pub impressions: store.Table<Text, Impression, store.OnDisk> = store.Table(),
}

pub State is store.Tables

pub const database = saved_state.Database<State>.new()
