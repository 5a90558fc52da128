import json
import server/scenarios { kill, start }
import ./plan { Ads, Formats, Placement }
import ./samples { catch_up_plan, opening }
import ./scene { add_campaign, count_served, planner, put_fields, put_plan, with_server }

with scenarios

test "a plan can be replaced, and survives a crash" {
  with_server(() => {
    expect planner().get("/campaigns/spring").status() == 404
    add_campaign("spring", catch_up_plan())
    larger = Plan { ..catch_up_plan(), total: 2000 }
    expect put_plan("spring", larger).status() == 200

    kill()
    start([])
    expect json.decode<Plan>(planner().get("/campaigns/spring").body) == larger
  })
}

// Sends a good plan with one piece of its JSON replaced, and returns the status.
fn put_altered(good: Str, bad: Str) -> Int {
  planner().put("/campaigns/spring", json.encode(catch_up_plan()).replace(good, bad)).status()
}

test "a plan that makes no sense is refused" {
  with_server(() => {
    expect put_altered(`"total":1000`, `"total":0`) == 400
    expect put_altered(`["a"]`, `[]`) == 400
    expect put_altered(`"pattern":[1,`, `"pattern":[`) == 400
    expect put_altered(`"pattern":[1,`, `"pattern":[-1,`) == 400
    silent = Plan { ..catch_up_plan(), pattern: List.filled(24, 0) }
    expect put_plan("spring", silent).text_at("error") == "empty_run"
    for ends in [opening, opening - 1h] {
      empty = Plan { ..catch_up_plan(), starts: opening, ends }
      expect put_plan("spring", empty).text_at("error") == "empty_run"
    }

    expect planner().get("/campaigns/spring").status() == 404
  })
}

test "a plan with a misspelled field is refused" {
  with_server(() => {
    refusal = put_fields("spring", `"ads":["a"],"patern":[1]`)
    expect refusal.status() == 400 and refusal.text_at("error") == "unknown_name"
    expect planner().get("/campaigns/spring").status() == 404
  })
}

test "a total can be raised, but not cut below what's taken" {
  with_server(() => {
    add_campaign("spring", catch_up_plan())
    expect count_served(3) == 3
    expect put_plan("spring", Plan { ..catch_up_plan(), total: 2 }).text_at("error")
      == "total_too_low"
    expect put_plan("spring", Plan { ..catch_up_plan(), total: 3 }).status() == 200
    expect count_served(3) == 0
    expect put_plan("spring", Plan { ..catch_up_plan(), total: 4 }).status() == 200
    expect count_served(3) == 1
  })
}

test "a plan's formats are for each of its ads, and no other" {
  refused = [
    `{}`,
    `null`,
    `{"a":["video"]}`,
    `{"a":["video"],"c":["video"]}`,
    `{"a":["video"],"b":["video"],"c":["video"]}`,
    `{"a":["video"],"b":["video"],"b":["banner"]}`,
    `{"a":["video"],"b":[]}`,
    `{"a":["video"],"b":["Video"]}`,
    `{"a":["video"],"b":["video","video"]}`,
    `{"a":["video"],"b":["1","2","3","4","5","6","7","8","9","10","11"]}`,
  ]

  with_server(() => {
    for formats in refused {
      expect put_fields("mix", `"ads":["a","b","a"],"formats":` + formats).status() == 400
    }

    expect planner().get("/campaigns/mix").status() == 404
    good = `{"b":["video","300x250"],"a":["video"]}`
    expect put_fields("mix", `"ads":["a","b","a"],"formats":` + good).json_at("formats") == good
    expect not put_fields("mix", `"ads":["a"]`).contains("formats")
  })
}

test "the largest plan is accepted" {
  ads: Ads = List.filled_by(100, number => number.zero_pad(64))
  formats: Formats = ads[..10]
  largest = Plan {
    ..catch_up_plan(),
    pattern: List.filled(168, 1_000_000_000),
    ads,
    placements: ads.map(name => Placement { name, at_most: 1_000_000_000_000 }),
    formats: Map.of(ads, ad => (ad, formats)),
  }

  with_server(() => {
    add_campaign("spring", largest)
    expect json.decode<Plan>(planner().get("/campaigns/spring").body) == largest
  })
}

test "the time for late confirmations is a whole number of seconds, up to ten years" {
  fields = `"ads":["offer"],"late_confirm_seconds":`
  with_server(() => {
    for seconds in ["0", "315360001", "1.5", "null"] {
      expect put_fields("sale", fields + seconds).status() == 400
    }

    expect planner().get("/campaigns/sale").status() == 404
    for seconds in ["1", "315360000"] {
      expect put_fields("sale", fields + seconds).json_at("late_confirm_seconds") == seconds
      expect planner().get("/campaigns/sale").json_at("late_confirm_seconds") == seconds
    }
  })
}
