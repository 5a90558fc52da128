import server/saved_state
import server/saved_state_disk
import server/scenarios { kill, start }
import server/store
import ./choice
import ./ledger
import ./main
import ./plan { Limit, Plan }
import ./samples { add_pending, catch_up_plan, one_campaign, opening }
import ./scene { ad_server, add_group, delivery_rows, put_plan, token_settings, watch }
import ./slot { Slot }
import ./state { Campaign, CampaignIndexes, Impression, ImpressionIndexes, Progress }

fn one_of_each_status() -> State {
  var state = one_campaign()
  for id in ["confirmed", "expired", "missed", "pending"] { add_pending(edit state, id) }

  _ = ledger.record_outcome(edit state, "confirmed", true, opening + 1m)
  _ = ledger.record_outcome(edit state, "missed", false, opening + 1m)
  ledger.expire(edit state, "expired", opening + 5m)
  state
}

test "batches of any size add the sightings and delivery rows that serving would have" {
  var state = one_of_each_status()
  (sightings, rows) = (state.sightings.all().keys(), state.deliveries.all().to_list())
  state.has_all_sightings = each(true, false)
  if not state.has_all_sightings { state.sightings.clear() }
  state.deliveries.clear()

  size = each(1..=5)
  while state.delivery_upgrade is not :finished { upgrade_batch(edit state, size) }

  expect state.has_all_sightings
  expect sightings.size == 6 and state.sightings.all().keys() == sightings
  expect rows.size == 1 and state.deliveries.all().to_list() == rows
}

fn State.serve_without_lap(edit self, id: Str, position: Size, now: Moment) {
  add_pending(edit self, id, position, now)
  _ = @impressions.update(id, served => { served.lap = none })
}

fn State.chapter_after_confirming(edit self, id: Str, now: Moment) -> Size? {
  _ = ledger.record_outcome(edit self, id, true, now)
  choice.choose(self, "ann", Slot {}, now).pick?.position
}

test "a chapter that an earlier release served only moves its viewer on in its own lap" {
  var state = one_campaign(Plan {
    ..catch_up_plan(),
    order: :looping_story,
    ads: ["a", "b"],
    late_confirm_seconds: 3600,
  })

  state.serve_without_lap("stale", 0, opening)
  ledger.expire(edit state, "stale", opening + 5m)
  for position in 0..2 {
    state.serve_without_lap("{position}", position, opening + 6m)
    _ = ledger.record_outcome(edit state, "{position}", true, opening + 6m)
  }

  expect state.chapter_after_confirming("stale", opening + 7m) == 0

  state.serve_without_lap("current", 0, opening + 7m)
  now = opening + each(8m, 20m)
  ledger.expire(edit state, "current", now)
  expect state.chapter_after_confirming("current", now) == 1
}

// The tables in which the first release kept its impressions.
type OlderState {
  campaigns: store.Table<Text, Campaign, store.InMemory, CampaignIndexes> = store.Table(),
  impressions: store.Table<Text, Impression, store.OnDisk, ImpressionIndexes> = store.Table(),
  hours: store.Table<(Text, Int), Size, store.OnDisk> = store.Table(),
  progress: store.Table<(Text, Text), Progress, store.OnDisk> = store.Table(),
}

OlderState is store.Tables

OlderState is saved_state.Stored {
  fn rules(_: OlderState, _: OlderState, edit _: saved_state.Tx) {}
}

const older_database = saved_state.Database<OlderState>.new()

fn save_as_older(state: State) {
  with saved_state.Store = saved_state_disk.open(older_database) {
    older_database.change(rules.no_caller(), (older, _) => {
      for (key, row) in state.campaigns.all().to_list() { older.campaigns.put(key, row) }
      for (key, row) in state.impressions.all().to_list() { older.impressions.put(key, row) }
      for (key, row) in state.hours.all().to_list() { older.hours.put(key, row) }
      for (key, row) in state.progress.all().to_list() { older.progress.put(key, row) }
    })
  }
}

// Runs a scene on a server whose first start is on this state, as the first release would have
// saved it.
fn with_older_data(older: State, scene: fn()) {
  scenarios.run(
    () => {
      if Env.get("IS_FIRST_START") == "yes" { expect save_as_older(older) succeeds }
      main.main()
    },
    settings: token_settings + ["IS_FIRST_START=yes"],
    scene,
  )
}

fn two_ads_seen() -> State {
  viewer_limits: List<Limit> = [Limit { impressions: 3, per_seconds: 3600 }]
  var state = one_campaign(Plan { ..catch_up_plan(), viewer_limits, ads: ["a", "b"] })
  for position in 0..2 {
    add_pending(edit state, "{position}", position)
    _ = ledger.record_outcome(edit state, "{position}", true, opening)
  }

  state
}

test "what a viewer saw before an upgrade still counts" with scenarios {
  with_older_data(two_ads_seen(), () => {
    add_group("jingle", ["a"], per_hour: 1)
    expect watch("ann", times: 2) == "b -"
  })
}

test "impressions from before an upgrade are billed once, and can be settled" with scenarios {
  with_older_data(one_of_each_status(), () => {
    expect delivery_rows("spring") == `[{"ad":"a","confirmed":1,"pending":1}]`
    expect ad_server().put("/impressions/pending/outcome", `{"appeared":true}`).body
      == `{"id":"pending","campaign":"spring","ad":"a","status":"confirmed"}`
    kill()
    start(["IS_FIRST_START=no"])
    expect delivery_rows("spring") == `[{"ad":"a","confirmed":2,"pending":0}]`
  })
}

test "a viewer goes on from the turn that an earlier release saved, and moves nobody else's"
    with scenarios {
  with_older_data(one_of_each_status(), () => {
    expect put_plan("spring", Plan { ..catch_up_plan(), ads: ["a", "b", "c"] }).status() == 200
    expect watch("ann") == "b" and watch("bo") == "a"
  })
}
