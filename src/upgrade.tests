import server/saved_state
import server/saved_state_disk
import server/scenarios { kill, start }
import ./choice { Pick }
import ./ledger
import ./main
import ./plan { Limit, Plan }
import ./scene { add_campaign, add_group, late_plan, opening, token_settings, watch }
import ./state { Campaign }

fn State.forget_sightings(edit self) {
  for sighting in @sightings.all().keys() { @sightings.remove(sighting) }

  @has_all_sightings = false
}

test "batches of any size add the sightings that serving would have" {
  var state = State {}
  state.campaigns.insert("spring", Campaign { plan: late_plan() })
  for id in ["confirmed", "expired", "missed", "pending"] {
    _ = ledger.reserve(edit state, id, Pick { campaign: "spring", position: 0 }, "ann", opening)
  }

  _ = ledger.record_outcome(edit state, "confirmed", true, opening + 1m)
  _ = ledger.record_outcome(edit state, "missed", false, opening + 1m)
  ledger.expire(edit state, "expired", opening + 5m)
  expected = state.sightings.all().keys()
  state.forget_sightings()

  size = each(1..=5)
  var done: Text? = none
  while not state.has_all_sightings { done = add_batch(edit state, done, size) }

  expect expected.size == 6 and state.sightings.all().keys() == expected
}

fn forget_saved_sightings() {
  with saved_state.Store = saved_state_disk.open(database) {
    database.change(rules.no_caller(), (state, tx) => {
      tx.skip_proof()
      state.forget_sightings()
    })
  }
}

// Starts the server on its data as an earlier release would have left it.
fn main_on_older_data() -> u8 {
  expect forget_saved_sightings() succeeds
  main.main()
}

test "what a viewer saw before an upgrade still counts" with scenarios {
  scenarios.run(main_on_older_data, settings: token_settings, () => {
    viewer_limits: List<Limit> = [Limit { impressions: 3, per_seconds: 3600 }]
    add_campaign("spring", Plan { ..late_plan(), viewer_limits, ads: ["a", "b"] })
    add_group("jingle", ["a"], per_hour: 1)
    expect watch("ann", 2) == "a b"
    kill()
    start([])
    expect watch("ann", 2) == "b -"
  })
}
