// The code that's only here for data that an earlier release saved.
import server/rules
import ./state { State, database }

const batch_size = 2000

// Goes through the impressions once, before any request is served, to fill in the tables that are
// newer than they are. Each batch is saved with its place, so that if this is cut short, the next
// start counts no impression twice.
pub fn upgrade() {
  while database.state().delivery_upgrade is not :finished {
    database.change(rules.no_caller(), (state, _) => upgrade_batch(edit state, batch_size))
  }
}

// Sightings are older than delivery rows, so data that lacks them lacks those too, and one place in
// the impressions serves for both.
fn upgrade_batch(edit state: State, size: Size) {
  :done_through(done) = state.delivery_upgrade else return
  batch = state.impressions.all().after(done).limit(size).to_list()
  for (id, impression) in batch {
    if not state.has_all_sightings { state.add_sightings(id, impression) }
    match impression.status {
      :confirmed => state.edit_delivery(impression, tally => tally.confirmed += 1)
      :pending => state.edit_delivery(impression, tally => tally.pending += 1)
      :missed | :expired => {}
    }
  }

  if batch.last() is some((id, _)) {
    state.delivery_upgrade = :done_through(id)
  } else {
    state.delivery_upgrade = :finished
    state.has_all_sightings = true
  }
}
