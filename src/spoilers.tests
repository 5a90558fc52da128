import server/scenarios { move_clock }
import ./campaigns
import ./model { sees_too_soon }
import ./plan { Ads, Order }
import ./samples { catch_up_plan, opening, three_ads }
import ./scene { add_campaign, put_plan, with_server }
import ./state { Campaign }

with scenarios

test "another campaign can't give away a later chapter, whichever is planned first" {
  spoiler = Plan { ..catch_up_plan(), order: each(Order.all), ads: ["a", "c"] }
  (first, second) = each((three_ads(:story), spoiler), (spoiler, three_ads(:story)))
  with_server(() => {
    add_campaign("first", first)
    expect put_plan("second", second).text_at("error") == "spoils_story"
    add_campaign("rerun", first)
    add_campaign("afterward", Plan { ..second, starts: first.ends, ends: opening + 99h })
  })
}

test "a chapter that a story repeats doesn't stand in for the ones in between" {
  with_server(() => {
    add_campaign("saga", Plan { ..three_ads(:story), ads: ["a", "b", "a", "c"] })
    shortcut = Plan { ..three_ads(:story), ads: ["a", "c"] }
    expect put_plan("shortcut", shortcut).text_at("error") == "spoils_story"
  })
}

test "a campaign can't be edited into spoiling a story, or a story into being spoiled" {
  with_server(() => {
    saga = three_ads(:story)
    recap = Plan { ..catch_up_plan(), starts: saga.ends, ends: saga.ends + 1h, ads: ["c"] }
    add_campaign("saga", saga)
    add_campaign("teaser", catch_up_plan())
    add_campaign("recap", recap)
    edits = [
      ("teaser", Plan { ..catch_up_plan(), ads: ["a", "b"] }),
      ("recap", Plan { ..recap, starts: saga.ends - 1ms }),
      ("saga", Plan { ..saga, ends: saga.ends + 1ms }),
      ("saga", Plan { ..saga, ads: ["b", "a"] }),
    ]

    for (name, plan) in edits {
      expect put_plan(name, plan).text_at("error") == "spoils_story"
    }
  })
}

test "a campaign that has ended doesn't hold back one that ran beside it" {
  recap = Plan { ..catch_up_plan(), ads: ["c"] }
  (first, second) = each((three_ads(:story), recap), (recap, three_ads(:story)))
  with_server(() => {
    add_campaign("first", Plan { ..first, ends: opening + 1h })
    expect put_plan("second", second).text_at("error") == "spoils_story"
    move_clock(1h)
    add_campaign("second", second)
  })
}

test "a spoiler that the first release let in can be stopped" {
  var state = State {}
  shortcut = Plan { ..three_ads(:story), ads: ["a", "c"] }
  state.campaigns.insert("saga", Campaign { plan: Plan { ..shortcut, ads: ["a", "b", "a", "c"] } })
  state.campaigns.insert("shortcut", Campaign { plan: shortcut })
  stopped = Plan { ..shortcut, ends: opening }
  expect campaigns.save_plan(edit state, "shortcut", stopped, opening) succeeds
}

// Returns every list of one to four ads that can be made from three.
fn short_lists() -> List<Ads> {
  names: Ads = ["a", "b", "c"]
  var lists = List<Ads>()
  for size in 1..=4 {
    for number in 0..3.pow(size) {
      lists.push(List.filled_by(size, digit => names[number / 3.pow(digit) % 3]))
    }
  }

  lists
}

test "a campaign spoils a story just when one of its viewers could see a chapter too soon" {
  lists = short_lists()
  for chapters in lists {
    story = Plan { ..three_ads(:story), ads: chapters }
    for ads in lists {
      expect spoils(Plan { ..story, ads }, story) == sees_too_soon(ads, chapters)

      // Any ad of a rotation may be the first to appear.
      rotation = Plan { ..story, order: :rotation, ads }
      expect spoils(rotation, story) == ads.any(ad => sees_too_soon([ad], chapters))
      expect not spoils(story, story: rotation)
    }
  }
}
