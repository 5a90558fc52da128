import tasks
import server/scenarios { move_clock, power_loss, start, wait }
import ./plan { Order }
import ./samples { catch_up_plan, midway_plan, three_ads }
import ./scene { add_campaign, ask, blockers, put_plan, settle, watch, with_server }

with scenarios

test "each viewer gets the ads in order, and a plain story only once" {
  (order, expected, second) = each(
    (Order.story, "a #1 b #2 c #3 - -", "a #1 b #2"),
    (:looping_story, "a #1 b #2 c #3 a #1 b #2", "a #1 b #2"),
    (:rotation, "a b c a b", "b c"),
  )

  with_server(() => {
    add_campaign("spring", three_ads(order))
    expect watch("ann", times: 5) == expected
    expect watch("bo", times: 2) == second
  })
}

test "a story waits for its pending chapter, and repeats one that wasn't confirmed" {
  with_server(() => {
    add_campaign("spring", three_ads(:story))
    missed = ask("ann")
    expect missed.int_at("chapter") == 1 and ask("ann").status() == 204
    expect settle(missed, false).status() == 200

    forgotten = ask("ann")
    expect forgotten.int_at("chapter") == 1
    move_clock(6m)
    wait(3s)
    expect settle(forgotten, true).status() == 409

    shown = ask("ann")
    expect shown.int_at("chapter") == 1
    for _ in 0..2 { expect settle(shown, true).status() == 200 }
    power_loss()
    start([])
    expect ask("ann").int_at("chapter") == 2
  })
}

test "two slots on one page don't get two chapters" {
  with_server(() => {
    add_campaign("spring", three_ads(:story))
    statuses = simulate(only: [], () => tasks.map_index(2, _ => ask("ann").status()))
    expect statuses.sorted() == [201, 204]
  })
}

test "a rerun starts from the first chapter, and the first run's lost request stays counted" {
  plan = Plan { ..midway_plan(["a", "b"]), order: :story }
  with_server(() => {
    add_campaign("first", plan)
    expect watch("u", times: 3) == "a #1 b #2 -"
    add_campaign("second", plan)
    rerun = settle(ask("u"), true)
    expect rerun.text_at("campaign") == "second"
    expect rerun.text_at("ad") == "a" and rerun.int_at("chapter") == 1
    expect blockers("first") == "story_finished 1"
    expect put_plan("first", Plan { ..plan, total: 200_000 }).status() == 200
    expect blockers("first") == "story_finished 1"
  })
}

test "a story can be rewritten only until it has begun" {
  with_server(() => {
    add_campaign("spring", three_ads(:rotation))
    expect put_plan("spring", three_ads(:story)).status() == 200
    expect watch("ann") == "a #1"
    for plan in [three_ads(:rotation), Plan { ..three_ads(:story), ads: ["c", "b", "a"] }] {
      expect put_plan("spring", plan).text_at("error") == "order_is_fixed"
    }
  })
}

test "a rotation's ads can be replaced as it runs, but it can't become a story" {
  with_server(() => {
    add_campaign("spring", three_ads(:rotation))
    expect watch("ann", times: 2) == "a b"
    expect put_plan("spring", three_ads(:story)).text_at("error") == "order_is_fixed"
    expect put_plan("spring", Plan { ..catch_up_plan(), ads: ["z"] }).status() == 200
    expect watch("ann", times: 2) == "z z"
  })
}
