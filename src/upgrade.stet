// Brings the data that an earlier release saved up to date, before any request is served.
import server/rules
import ./state { State, database }

const batch_size = 2000

// Earlier releases kept no sightings. If this is cut short, the next start begins it again.
pub fn add_missing_sightings() {
  var done: Text? = none
  while not database.state().has_all_sightings {
    done = database.change(rules.no_caller(), (state, _) => add_batch(edit state, done, batch_size))
  }
}

// Adds the sightings of the impressions that follow the id `done`, and returns the last one's id.
fn add_batch(edit state: State, done: Text?, size: Size) -> Text? {
  batch = state.impressions.all().after(done).limit(size).to_list()
  for (id, impression) in batch { state.add_sightings(id, impression) }

  state.has_all_sightings = batch.is_empty()
  batch.last()?.0
}

// Earlier releases kept no delivery rows. Each batch is saved with its place, so that if this is
// cut short, the next start counts no impression twice.
pub fn add_missing_deliveries() {
  while database.state().delivery_upgrade is not :finished {
    database.change(rules.no_caller(), (state, _) => count_batch(edit state, batch_size))
  }
}

fn count_batch(edit state: State, size: Size) {
  :done_through(done) = state.delivery_upgrade else return
  batch = state.impressions.all().after(done).limit(size).to_list()
  for (_, impression) in batch {
    match impression.status {
      :confirmed => state.edit_delivery(impression, tally => tally.confirmed += 1)
      :pending => state.edit_delivery(impression, tally => tally.pending += 1)
      :missed | :expired => {}
    }
  }

  state.delivery_upgrade = if batch.last() is some((id, _)) { :done_through(id) } else { :finished }
}
