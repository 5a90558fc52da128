import tasks
import server/scenarios { move_clock, power_loss, start, wait }
import ./campaigns
import ./model { sees_too_soon }
import ./plan { Ads, Order }
import ./samples { catch_up_plan, midway_plan, opening }
import ./scene { add_campaign, ask, blockers, put_plan, settle, watch, with_server }
import ./state { Campaign }

with scenarios

fn three_ads(order: Order) -> Plan { Plan { ..catch_up_plan(), order, ads: ["a", "b", "c"] } }

test "each viewer gets the ads in order, and a plain story only once" {
  (order, expected, second) = each(
    (Order.story, "a #1 b #2 c #3 - -", "a #1 b #2"),
    (:looping_story, "a #1 b #2 c #3 a #1 b #2", "a #1 b #2"),
    (:rotation, "a b c a b", "b c"),
  )

  with_server(() => {
    add_campaign("spring", three_ads(order))
    expect watch("ann", times: 5) == expected
    expect watch("bo", times: 2) == second
  })
}

test "a story waits for its pending chapter, and repeats one that wasn't confirmed" {
  with_server(() => {
    add_campaign("spring", three_ads(:story))
    missed = ask("ann")
    expect missed.int_at("chapter") == 1 and ask("ann").status() == 204
    expect settle(missed, false).status() == 200

    forgotten = ask("ann")
    expect forgotten.int_at("chapter") == 1
    move_clock(6m)
    wait(3s)
    expect settle(forgotten, true).status() == 409

    shown = ask("ann")
    expect shown.int_at("chapter") == 1
    for _ in 0..2 { expect settle(shown, true).status() == 200 }
    power_loss()
    start([])
    expect ask("ann").int_at("chapter") == 2
  })
}

test "two slots on one page don't get two chapters" {
  with_server(() => {
    add_campaign("spring", three_ads(:story))
    statuses = simulate(only: [], () => tasks.map_index(2, _ => ask("ann").status()))
    expect statuses.sorted() == [201, 204]
  })
}

test "a rerun starts from the first chapter, and the first run's lost request stays counted" {
  plan = Plan { ..midway_plan(["a", "b"]), order: :story }
  with_server(() => {
    add_campaign("first", plan)
    expect watch("u", times: 3) == "a #1 b #2 -"
    add_campaign("second", plan)
    rerun = settle(ask("u"), true)
    expect rerun.text_at("campaign") == "second"
    expect rerun.text_at("ad") == "a" and rerun.int_at("chapter") == 1
    expect blockers("first") == "story_finished 1"
    expect put_plan("first", Plan { ..plan, total: 200_000 }).status() == 200
    expect blockers("first") == "story_finished 1"
  })
}

test "a story can be rewritten only until it has begun" {
  with_server(() => {
    add_campaign("spring", three_ads(:rotation))
    expect put_plan("spring", three_ads(:story)).status() == 200
    expect watch("ann") == "a #1"
    for plan in [three_ads(:rotation), Plan { ..three_ads(:story), ads: ["c", "b", "a"] }] {
      expect put_plan("spring", plan).text_at("error") == "order_is_fixed"
    }
  })
}

test "a rotation's ads can be replaced as it runs, but it can't become a story" {
  with_server(() => {
    add_campaign("spring", three_ads(:rotation))
    expect watch("ann", times: 2) == "a b"
    expect put_plan("spring", three_ads(:story)).text_at("error") == "order_is_fixed"
    expect put_plan("spring", Plan { ..catch_up_plan(), ads: ["z"] }).status() == 200
    expect watch("ann", times: 2) == "z z"
  })
}

test "another campaign can't give away a later chapter, whichever is planned first" {
  spoiler = Plan { ..catch_up_plan(), order: each(Order.all), ads: ["a", "c"] }
  (first, second) = each((three_ads(:story), spoiler), (spoiler, three_ads(:story)))
  with_server(() => {
    add_campaign("first", first)
    expect put_plan("second", second).text_at("error") == "spoils_story"
    add_campaign("rerun", first)
    add_campaign("afterward", Plan { ..second, starts: first.ends, ends: opening + 99h })
  })
}

test "a chapter that a story repeats doesn't stand in for the ones in between" {
  with_server(() => {
    add_campaign("saga", Plan { ..three_ads(:story), ads: ["a", "b", "a", "c"] })
    shortcut = Plan { ..three_ads(:story), ads: ["a", "c"] }
    expect put_plan("shortcut", shortcut).text_at("error") == "spoils_story"
  })
}

test "a campaign can't be edited into spoiling a story, or a story into being spoiled" {
  with_server(() => {
    saga = three_ads(:story)
    recap = Plan { ..catch_up_plan(), starts: saga.ends, ends: saga.ends + 1h, ads: ["c"] }
    add_campaign("saga", saga)
    add_campaign("teaser", catch_up_plan())
    add_campaign("recap", recap)
    edits = [
      ("teaser", Plan { ..catch_up_plan(), ads: ["a", "b"] }),
      ("recap", Plan { ..recap, starts: saga.ends - 1ms }),
      ("saga", Plan { ..saga, ends: saga.ends + 1ms }),
      ("saga", Plan { ..saga, ads: ["b", "a"] }),
    ]

    for (name, plan) in edits {
      expect put_plan(name, plan).text_at("error") == "spoils_story"
    }
  })
}

test "a campaign that has ended doesn't hold back one that ran beside it" {
  recap = Plan { ..catch_up_plan(), ads: ["c"] }
  (first, second) = each((three_ads(:story), recap), (recap, three_ads(:story)))
  with_server(() => {
    add_campaign("first", Plan { ..first, ends: opening + 1h })
    expect put_plan("second", second).text_at("error") == "spoils_story"
    move_clock(1h)
    add_campaign("second", second)
  })
}

test "a spoiler that the first release let in can be stopped" {
  var state = State {}
  shortcut = Plan { ..three_ads(:story), ads: ["a", "c"] }
  state.campaigns.insert("saga", Campaign { plan: Plan { ..shortcut, ads: ["a", "b", "a", "c"] } })
  state.campaigns.insert("shortcut", Campaign { plan: shortcut })
  stopped = Plan { ..shortcut, ends: opening }
  expect campaigns.save_plan(edit state, "shortcut", stopped, opening) succeeds
}

// Returns every list of one to four ads that can be made from three.
fn short_lists() -> List<Ads> {
  names: Ads = ["a", "b", "c"]
  var lists = List<Ads>()
  for size in 1..=4 {
    for number in 0..3.pow(size) {
      lists.push(List.filled_by(size, digit => names[number / 3.pow(digit) % 3]))
    }
  }

  lists
}

test "a campaign spoils a story just when one of its viewers could see a chapter too soon" {
  lists = short_lists()
  for chapters in lists {
    story = Plan { ..three_ads(:story), ads: chapters }
    for ads in lists {
      expect spoils(Plan { ..story, ads }, story) == sees_too_soon(ads, chapters)

      // Any ad of a rotation may be the first to appear.
      rotation = Plan { ..story, order: :rotation, ads }
      expect spoils(rotation, story) == ads.any(ad => sees_too_soon([ad], chapters))
      expect not spoils(story, story: rotation)
    }
  }
}
