import server/scenarios { move_clock, wait }
import ./plan { Pattern, Plan }
import ./samples { catch_up_plan, opening }
import ./scene { add_campaign, ask, count_served, put_plan, settle, with_server }

with scenarios

test "the campaign that's missing the largest share goes first" {
  with_server(() => {
    add_campaign("large", Plan { ..catch_up_plan(), total: 6 })
    add_campaign("small", Plan { ..catch_up_plan(), total: 2 })
    winners = List.filled_by(8, i => ask("viewer-{i}").text_at("campaign"))
    expect winners.join(" ") == "large small large large large small large large"
    expect ask("ann").status() == 204
  })
}

test "a tie goes to the campaign that ends first" {
  with_server(() => {
    add_campaign("later", catch_up_plan())
    add_campaign("sooner", Plan { ..catch_up_plan(), ends: opening + 1h })
    expect ask("ann").text_at("campaign") == "sooner"
  })
}

test "a campaign keeps to its pace and its run, however much traffic there is" {
  with_server(() => {
    add_campaign("spring", Plan {
      ..catch_up_plan(),
      total: 20,
      starts: opening + 1h,
      ends: opening + 5h,
      confirm_within_seconds: 86_400,
    })

    expect count_served(12) == 0
    move_clock(1h)
    expect count_served(12) == 1
    move_clock(2h)
    expect count_served(12) == 10
    move_clock(2h)
    expect count_served(12) == 0
  })
}

test "a campaign doesn't catch up in an hour with no weight" {
  with_server(() => {
    pattern: Pattern = List.filled_by(24, hour => if hour == 9 { 0 } else { 1 })
    add_campaign("spring", Plan { ..catch_up_plan(), pattern })
    expect count_served(3) == 0
    move_clock(1h)
    expect count_served(3) == 3
  })
}

test "catching up stops at the ceiling in each hour, even one that the clock goes back to" {
  with_server(() => {
    add_campaign("spring", Plan { ..catch_up_plan(), hourly_ceiling: 3 })
    expect count_served(5) == 3
    move_clock(5h)
    expect count_served(5) == 3
    move_clock(-5h)
    expect count_served(5) == 0
  })
}

test "a missed ad frees its place in its own hour, and an expired one doesn't" {
  with_server(() => {
    add_campaign("spring", Plan { ..catch_up_plan(), hourly_ceiling: 1 })
    move_clock(59m)
    expect settle(ask("ann"), false).status() == 200
    last_of_hour = ask("ann")

    move_clock(2m)
    expect count_served(2) == 1
    expect settle(last_of_hour, false).status() == 200
    expect count_served(2) == 0

    move_clock(6m)
    wait(3s)
    expect count_served(2) == 0
  })
}

test "a ceiling that's lowered applies at once, and the next campaign gets the request" {
  with_server(() => {
    add_campaign("large", catch_up_plan())
    add_campaign("small", Plan { ..catch_up_plan(), total: 2 })
    expect count_served(3) == 3
    expect put_plan("large", Plan { ..catch_up_plan(), hourly_ceiling: 1 }).status() == 200
    expect ask("ann").text_at("campaign") == "small"
  })
}
