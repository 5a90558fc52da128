import server/scenarios { kill, move_clock, start }
import ./plan { Limit, Plan }
import ./samples { catch_up_plan, opening }
import ./scene {
  ad_server, add_campaign, add_group, ask, blockers, count_served, delivery_rows, planner,
  put_fields, report_on, settle, watch, with_server,
}

with scenarios

test "a report shows a campaign that its ceiling holds back" {
  with_server(() => {
    add_campaign("spring", Plan { ..catch_up_plan(), hourly_ceiling: 3 })
    expect watch("ann") == "a" and count_served(6) == 2
    expect report_on("spring") is Report {
      stage: :running,
      total: 1000,
      confirmed: 1,
      pending: 2,
      due: 901,
      behind_by: 898,
      unreachable: 970,
      ..,
    }

    expect blockers("spring") == "hourly_ceiling 4"
  })
}

test "a report names each limit that turned a request away, the costliest first" {
  with_server(() => {
    add_campaign("saga", Plan { ..catch_up_plan(), order: :story, ads: ["a", "b"] })
    add_group("beach", ["a", "b"], per_hour: 1)
    first = ask("ann")
    expect watch("ann") == "-" and settle(first, true).status() == 200
    expect watch("ann", times: 2) == "- -"
    move_clock(1h)
    expect watch("ann", times: 4) == "b #2 - - -"

    expect blockers("saga") == "story_finished 3, group_limit 2, unconfirmed_chapter 1"
    views = report_on("saga").blocked_by
    expect views[0].group is none and views[1].group == "beach"
    expect views[1].last_at < opening + 1h < views[0].last_at
  })
}

test "a limit is blamed when another campaign gets the request, but not once the total is met" {
  with_server(() => {
    viewer_limits: List<Limit> = [Limit { impressions: 1, per_seconds: 60 }]
    add_campaign("capped", Plan { ..catch_up_plan(), viewer_limits })
    add_campaign("small", Plan { ..catch_up_plan(), total: 2, hourly_ceiling: 2, ads: ["b"] })
    expect watch("ann", times: 4) == "a b b -"
    expect blockers("capped") == "viewer_limit 2"
    expect blockers("small") == "" and report_on("small").stage is :finished
  })
}

test "reports come in pages, and cover campaigns that aren't running" {
  with_server(() => {
    add_campaign("future", Plan { ..catch_up_plan(), starts: opening + 1h })
    add_campaign("past", Plan { ..catch_up_plan(), ends: opening })
    expect report_on("future") is Report { stage: :scheduled, due: 0, unreachable: 0, .. }
    expect report_on("past") is Report { stage: :ended_short, due: 1000, unreachable: 1000, .. }

    first = planner().get("/reports?limit=1")
    second = planner().get("/reports?from={first.text_at("next")}")
    expect first.text_at("reports.0.campaign") == "future"
    expect second.text_at("reports.0.campaign") == "past"
    expect planner().get("/reports/other").status() == 404
  })
}

test "delivery rows are sorted, come in pages and survive a crash" {
  with_server(() => {
    expect put_fields("bank", `"ads":["loan"],"formats":{"loan":["video","banner"]}`).status()
      == 201
    expect planner().get("/reports/bank/delivery").body == `{"rows":[]}`
    expect watch("a", "sport", "video") == "loan on sport in video"
    expect ask("a", "sport", "video").status() == 201
    expect watch("a", "sport", "banner") == "loan on sport in banner"
    expect settle(ask("a", "news", "banner"), false).status() == 200
    expect watch("a") == "loan"

    kill()
    start([])
    first_two = `{"ad":"loan","confirmed":1,"pending":0},`
      + `{"placement":"sport","ad":"loan","format":"banner","confirmed":1,"pending":0}`
    third = `{"placement":"sport","ad":"loan","format":"video","confirmed":1,"pending":1}`
    expect delivery_rows("bank") == "[{first_two},{third}]"
    page = planner().get("/reports/bank/delivery?limit=2")
    expect page.json_at("rows") == "[{first_two}]"
    expect planner().get("/reports/bank/delivery?from={page.text_at("next")}").body
      == "\{\"rows\":[{third}]}"
    expect ad_server().get("/reports/bank/delivery").status() == 403
    expect planner().get("/reports/nobody/delivery").status() == 404

    // The rows outlast the plan that they were served under.
    expect put_fields("bank", `"ads":["card"],"placements":[{"name":"news"}]`).status() == 200
    expect delivery_rows("bank") == "[{first_two},{third}]"
  })
}
