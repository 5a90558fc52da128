import json
import server/scenarios { kill, start }
import ./scene { add_campaign, count_served, late_plan, opening, planner, put_plan, with_server }

with scenarios

test "a plan can be replaced, and survives a crash" {
  with_server(() => {
    expect planner().get("/campaigns/spring").status() == 404
    add_campaign("spring", late_plan())
    larger = Plan { ..late_plan(), total: 2000 }
    expect put_plan("spring", larger).status() == 200

    kill()
    start([])
    expect json.decode<Plan>(planner().get("/campaigns/spring").body) == larger
  })
}

// Sends a good plan with one piece of its JSON replaced, and returns the status.
fn put_altered(good: Str, bad: Str) -> Int {
  planner().put("/campaigns/spring", json.encode(late_plan()).replace(good, bad)).status()
}

test "a plan that makes no sense is refused" {
  with_server(() => {
    expect put_altered(`"total":1000`, `"total":0`) == 400
    expect put_altered(`["a"]`, `[]`) == 400
    expect put_altered(`"pattern":[1,`, `"pattern":[`) == 400
    expect put_altered(`"pattern":[1,`, `"pattern":[-1,`) == 400
    silent = Plan { ..late_plan(), pattern: List.filled(24, 0) }
    expect put_plan("spring", silent).text_at("error") == "empty_run"
    for ends in [opening, opening - 1h] {
      empty = Plan { ..late_plan(), starts: opening, ends }
      expect put_plan("spring", empty).text_at("error") == "empty_run"
    }

    expect planner().get("/campaigns/spring").status() == 404
  })
}

test "a total can be raised, but not cut below what's taken" {
  with_server(() => {
    add_campaign("spring", late_plan())
    expect count_served(3) == 3
    expect put_plan("spring", Plan { ..late_plan(), total: 2 }).text_at("error") == "total_too_low"
    expect put_plan("spring", Plan { ..late_plan(), total: 3 }).status() == 200
    expect count_served(3) == 0
    expect put_plan("spring", Plan { ..late_plan(), total: 4 }).status() == 200
    expect count_served(3) == 1
  })
}
