// The stored data, and the rules that every change to it has to follow.
import server/saved_state { Tx }
import server/store
import ./plan { Plan }

pub data Campaign { plan: Plan }

pub type State {
  pub campaigns: store.Table<Text, Campaign> = store.Table(),  // by name
}

pub State is store.Tables

pub const database = saved_state.Database<State>.new()

pub State is saved_state.Stored {
  fn rules(before: State, after: State, edit tx: Tx) {
    State { campaigns } = after

    none_removed = campaigns.all_changes(before.campaigns, (_, _, campaign) => campaign is not none)
    kept_campaigns = tx.keeps_rule("a campaign is never removed", none_removed)
    proved require kept_campaigns
  }
}
