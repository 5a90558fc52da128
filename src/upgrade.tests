import server/saved_state
import server/saved_state_disk
import server/scenarios { kill, start }
import server/store
import ./choice
import ./ledger
import ./main
import ./plan { Limit, Plan }
import ./samples { add_pending, catch_up_plan, one_campaign, opening }
import ./scene {
  ad_server, add_campaign, add_group, delivery_rows, put_plan, token_settings, watch,
}
import ./slot { Slot }
import ./state { Campaign, CampaignIndexes, Impression, ImpressionIndexes, Progress }

fn State.forget_sightings(edit self) {
  for sighting in @sightings.all().keys() { @sightings.remove(sighting) }

  @has_all_sightings = false
}

fn one_of_each_status() -> State {
  var state = one_campaign()
  for id in ["confirmed", "expired", "missed", "pending"] { add_pending(edit state, id) }

  _ = ledger.record_outcome(edit state, "confirmed", true, opening + 1m)
  _ = ledger.record_outcome(edit state, "missed", false, opening + 1m)
  ledger.expire(edit state, "expired", opening + 5m)
  state
}

test "batches of any size add the sightings that serving would have" {
  var state = one_of_each_status()
  expected = state.sightings.all().keys()
  state.forget_sightings()

  size = each(1..=5)
  var done: Text? = none
  while not state.has_all_sightings { done = add_batch(edit state, done, size) }

  expect expected.size == 6 and state.sightings.all().keys() == expected
}

fn forget_saved_sightings() {
  with saved_state.Store = saved_state_disk.open(database) {
    database.change(rules.no_caller(), (state, tx) => {
      tx.skip_proof()
      state.forget_sightings()
    })
  }
}

// Starts the server on its data as an earlier release would have left it.
fn main_on_older_data() -> u8 {
  expect forget_saved_sightings() succeeds
  main.main()
}

test "what a viewer saw before an upgrade still counts" with scenarios {
  scenarios.run(main_on_older_data, settings: token_settings, () => {
    viewer_limits: List<Limit> = [Limit { impressions: 3, per_seconds: 3600 }]
    add_campaign("spring", Plan { ..catch_up_plan(), viewer_limits, ads: ["a", "b"] })
    add_group("jingle", ["a"], per_hour: 1)
    expect watch("ann", times: 2) == "a b"
    kill()
    start([])
    expect watch("ann", times: 2) == "b -"
  })
}

test "batches of any size add the delivery rows that serving would have" {
  var state = one_of_each_status()
  expected = state.deliveries.all().to_list()
  state.deliveries.clear()

  size = each(1..=5)
  while state.delivery_upgrade is not :finished { count_batch(edit state, size) }

  expect expected.size == 1 and state.deliveries.all().to_list() == expected
}

fn State.serve_without_lap(edit self, id: Str, position: Size, now: Moment) {
  add_pending(edit self, id, position, now)
  _ = @impressions.update(id, served => { served.lap = none })
}

fn State.chapter_after_confirming(edit self, id: Str, now: Moment) -> Size? {
  _ = ledger.record_outcome(edit self, id, true, now)
  choice.choose(self, "ann", Slot {}, now).pick?.position
}

test "a chapter that an earlier release served only moves its viewer on in its own lap" {
  var state = one_campaign(Plan {
    ..catch_up_plan(),
    order: :looping_story,
    ads: ["a", "b"],
    late_confirm_seconds: 3600,
  })

  state.serve_without_lap("stale", 0, opening)
  ledger.expire(edit state, "stale", opening + 5m)
  for position in 0..2 {
    state.serve_without_lap("{position}", position, opening + 6m)
    _ = ledger.record_outcome(edit state, "{position}", true, opening + 6m)
  }

  expect state.chapter_after_confirming("stale", opening + 7m) == 0

  state.serve_without_lap("current", 0, opening + 7m)
  now = opening + each(8m, 20m)
  ledger.expire(edit state, "current", now)
  expect state.chapter_after_confirming("current", now) == 1
}

// The tables in which the first release kept its impressions.
type OlderState {
  campaigns: store.Table<Text, Campaign, store.InMemory, CampaignIndexes> = store.Table(),
  impressions: store.Table<Text, Impression, store.OnDisk, ImpressionIndexes> = store.Table(),
  hours: store.Table<(Text, Int), Size, store.OnDisk> = store.Table(),
  progress: store.Table<(Text, Text), Progress, store.OnDisk> = store.Table(),
}

OlderState is store.Tables

OlderState is saved_state.Stored {
  fn rules(_: OlderState, _: OlderState, edit _: saved_state.Tx) {}
}

const older_database = saved_state.Database<OlderState>.new()

fn save_as_older(state: State) {
  with saved_state.Store = saved_state_disk.open(older_database) {
    older_database.change(rules.no_caller(), (older, _) => {
      for (key, row) in state.campaigns.all().to_list() { older.campaigns.put(key, row) }
      for (key, row) in state.impressions.all().to_list() { older.impressions.put(key, row) }
      for (key, row) in state.hours.all().to_list() { older.hours.put(key, row) }
      for (key, row) in state.progress.all().to_list() { older.progress.put(key, row) }
    })
  }
}

fn main_after_older_release() -> u8 {
  if Env.get("IS_FIRST_START") == "yes" { expect save_as_older(one_of_each_status()) succeeds }
  main.main()
}

test "impressions from before an upgrade are billed once, and can be settled" with scenarios {
  scenarios.run(main_after_older_release, settings: token_settings + ["IS_FIRST_START=yes"], () => {
    expect delivery_rows("spring") == `[{"ad":"a","confirmed":1,"pending":1}]`
    expect ad_server().put("/impressions/pending/outcome", `{"appeared":true}`).body
      == `{"id":"pending","campaign":"spring","ad":"a","status":"confirmed"}`
    kill()
    start(["IS_FIRST_START=no"])
    expect delivery_rows("spring") == `[{"ad":"a","confirmed":2,"pending":0}]`
  })
}

test "a viewer goes on from the turn that an earlier release saved, and moves nobody else's"
    with scenarios {
  scenarios.run(main_after_older_release, settings: token_settings + ["IS_FIRST_START=yes"], () => {
    expect put_plan("spring", Plan { ..catch_up_plan(), ads: ["a", "b", "c"] }).status() == 200
    expect watch("ann") == "b" and watch("bo") == "a"
  })
}
