// The code that's only here for data that an earlier release saved.
import server/rules
import ./exposure
import ./state { Impression, Sighting, State, Subject, database }

const batch_size = 2000

// Goes through the impressions once, before any request is served, to fill in the tables that are
// newer than they are. Each batch is saved with its place, so that if this is cut short, the next
// start counts no impression twice.
pub fn upgrade() {
  while database.state().delivery_upgrade is not :finished {
    database.change(rules.no_caller(), (state, _) => upgrade_batch(edit state, batch_size))
  }
}

// Sightings are older than delivery rows, so data that lacks them lacks those too, and one place in
// the impressions serves for both.
fn upgrade_batch(edit state: State, size: Size) {
  :done_through(done) = state.delivery_upgrade else return
  batch = state.impressions.all().after(done).limit(size).to_list()
  for (id, impression) in batch {
    if not state.has_all_sightings { state.add_sightings(id, impression) }
    match impression.status {
      :confirmed => state.edit_delivery(impression, tally => tally.confirmed += 1)
      :pending => state.edit_delivery(impression, tally => tally.pending += 1)
      :missed | :expired => {}
    }
  }

  if batch.last() is some((id, _)) {
    state.delivery_upgrade = :done_through(id)
  } else {
    state.delivery_upgrade = :finished
    state.has_all_sightings = true
  }
}

// Earlier releases saved a chapter without its lap. Returns whether such a chapter is from the lap
// that its viewer is on. To be on a later one, they must have confirmed other chapters since.
pub fn is_from_current_lap(state: State, chapter: Impression, current_lap: Size) -> Bool {
  current_lap == 0
    or not has_confirmed_since(state, chapter.viewer, chapter.campaign, chapter.closes_at)
}

// Returns whether the viewer has a confirmed impression of the campaign that closed after `since`.
fn has_confirmed_since(state: State, viewer: Str, campaign: Str, since: Moment) -> Bool {
  claim result == not every key: Sighting {
    if state.sightings.row(key) is not none
        and key.0 == viewer
        and key.1 == Subject.campaign.name
        and key.2 == campaign
        and key.3 > since {
      state.impressions.row(key.4)?.status is not some(:confirmed)
    }
  }

  for row in exposure.sightings_after(state, viewer, :campaign, campaign, since) {
    if state.impressions.get(row.key().4)?.status is some(:confirmed) { return true }
  }

  false
}
