import tasks
import server/scenarios { move_clock, wait }
import ./plan { Limits, Plan }
import ./samples { catch_up_plan }
import ./scene { add_campaign, ask, put_plan, settle, watch, with_server }

with scenarios

const once_an_hour = Limit { impressions: 1, per_seconds: 3600 }
const twice_an_hour = Limit { impressions: 2, per_seconds: 3600 }
const thrice_a_day = Limit { impressions: 3, per_seconds: 86_400 }

fn limited(viewer_limits: Limits) -> Plan { Plan { ..catch_up_plan(), viewer_limits } }

test "a campaign that's catching up keeps to each of a viewer's limits" {
  with_server(() => {
    add_campaign("spring", limited([twice_an_hour, thrice_a_day]))
    expect watch("ann", times: 3) == "a a -"
    expect watch("an") == "a" and watch("anna") == "a"
    move_clock(59m)
    expect watch("ann") == "-"
    move_clock(5h)
    expect watch("ann", times: 2) == "a -"
  })
}

test "a pending or expired impression counts, and a missed one doesn't" {
  with_server(() => {
    add_campaign("spring", limited([once_an_hour]))
    missed = ask("ann")
    expect watch("ann") == "-"
    expect settle(missed, false).status() == 200

    // This one may have appeared at any time in its five minutes.
    expect ask("ann").status() == 201
    move_clock(64m)
    wait(3s)
    expect watch("ann") == "-"
    move_clock(1m)
    expect watch("ann") == "a"
  })
}

test "a new limit counts what was seen before it, even if the clock is set back" {
  with_server(() => {
    add_campaign("spring", catch_up_plan())
    expect watch("ann", times: 3) == "a a a"
    expect put_plan("spring", limited([twice_an_hour])).status() == 200
    expect watch("ann") == "-"
    move_clock(-3h)
    expect watch("ann") == "-"
  })
}

test "requests for one viewer at the same time don't break their limit" {
  with_server(() => {
    add_campaign("spring", limited([twice_an_hour]))
    statuses = simulate(only: [], () => tasks.map_index(3, _ => ask("ann").status()))
    expect statuses.sorted() == [201, 201, 204]
  })
}
