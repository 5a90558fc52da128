// Brings the data that an earlier release saved up to date, before any request is served.
import server/rules
import ./state { State, database }

const batch_size = 2000

// Earlier releases kept no sightings. If this is cut short, the next start begins it again.
pub fn add_missing_sightings() {
  var done: Text? = none
  while not database.state().has_all_sightings {
    done = database.change(rules.no_caller(), (state, _) => add_batch(edit state, done, batch_size))
  }
}

// Adds the sightings of the impressions that follow the id `done`, and returns the last one's id.
fn add_batch(edit state: State, done: Text?, size: Size) -> Text? {
  batch = state.impressions.all().after(done).limit(size).to_list()
  for (id, impression) in batch { state.add_sightings(id, impression) }

  state.has_all_sightings = batch.is_empty()
  batch.last()?.0
}
