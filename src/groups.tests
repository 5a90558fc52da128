import tasks
import server/scenarios { move_clock }
import ./choice
import ./losses { LostRequest, Obstacle }
import ./plan { Limit, Plan }
import ./samples { catch_up_plan, one_pending, opening }
import ./scene { add_campaign, add_group, ask, planner, put_group, watch, with_server }
import ./slot { Slot }

with scenarios

test "near-identical ads share a limit across campaigns" {
  with_server(() => {
    add_campaign("north", Plan { ..catch_up_plan(), ads: ["red"] })
    add_campaign("south", Plan { ..catch_up_plan(), ads: ["blue"] })
    add_group("cars", ["red", "blue"], per_hour: 3)
    expect watch("ann", times: 2) == "red blue"
    expect ask("ann").status() == 201
    expect watch("ann") == "-" and watch("bo") == "blue"
  })
}

test "requests at the same time don't break a limit that two campaigns share" {
  with_server(() => {
    add_campaign("north", Plan { ..catch_up_plan(), ads: ["red"] })
    add_campaign("south", Plan { ..catch_up_plan(), ads: ["red", "blue"] })
    add_group("cars", ["red", "blue"], per_hour: 2)
    statuses = simulate(only: [], () => tasks.map_index(3, _ => ask("ann").status()))
    expect statuses.sorted() == [201, 201, 204]
  })
}

test "a rotation skips the ads of a full group, and an ad answers to every group that it's in" {
  with_server(() => {
    add_campaign("spring", Plan { ..catch_up_plan(), ads: ["a", "b", "c"] })
    add_group("all", ["a", "b", "c"], per_hour: 5)
    add_group("jingle", ["a"], per_hour: 1)
    expect watch("ann", times: 6) == "a b c b c -"
  })
}

test "a story waits for a chapter whose group is full, and doesn't skip it" {
  with_server(() => {
    add_campaign("spring", Plan { ..catch_up_plan(), order: :story, ads: ["a", "b", "c"] })
    add_group("beach", ["a", "b"], per_hour: 1)
    expect watch("ann", times: 2) == "a #1 -"
    move_clock(1h)
    expect watch("ann", times: 2) == "b #2 c #3"
  })
}

test "a new group counts what was seen before it, until it's removed" {
  with_server(() => {
    add_campaign("spring", Plan { ..catch_up_plan(), ads: ["a", "b"] })
    expect watch("ann") == "a"
    add_group("twins", ["a", "b"], per_hour: 1)
    expect planner().get("/groups/twins").json_at("ads") == `["a","b"]`
    expect watch("ann") == "-"
    expect planner().delete("/groups/twins").status() == 204
    expect planner().delete("/groups/twins").status() == 404
    expect watch("ann") == "b"
  })
}

test "a group can't list an ad twice, which would count it twice" {
  with_server(() => {
    expect planner().put("/groups/twins", `{"ads":["a","a"],"viewer_limits":[]}`).status() == 400
  })
}

test "an ad can't be added to more than 100 groups" {
  with_server(() => {
    for number in 1..=100 { add_group("g{number}", ["x"], per_hour: 1) }
    refusal = put_group("g101", ["y", "x"])
    expect refusal.status() == 409 and refusal.text_at("error") == "too_many_groups"
    expect planner().get("/groups/g101").status() == 404

    expect put_group("g101", ["y"]).status() == 201
    expect put_group("g101", ["y", "x"]).status() == 409
    expect planner().get("/groups/g101").json_at("ads") == `["y"]`
    expect put_group("g1", ["x"], per_hour: 2).status() == 200
    expect planner().delete("/groups/g2").status() == 204
    expect put_group("g101", ["y", "x"]).status() == 200
  })
}

test "of two groups that race for an ad's last place, one is saved" {
  set_time_limit(120s)
  with_server(() => {
    for number in 1..=99 { add_group("g{number}", ["x"], per_hour: 1) }
    statuses = simulate(only: [], () => tasks.map_index(2, i => put_group("h{i}", ["x"]).status()))
    expect statuses.sorted() == [201, 409]
  })
}

test "groups that an earlier release saved past the limit still apply, and can be saved again" {
  var state = one_pending()
  for number in 0..150 {
    state.groups.put("g{number}", Group { ads: ["a"], viewer_limits: [] })
  }

  strict = Group { ads: ["a", "b"], viewer_limits: [Limit { impressions: 1, per_seconds: 60 }] }
  expect save_group(edit state, "new", strict) fails e and e.client_code() == "too_many_groups"
  save_group(edit state, "g99", strict)

  expect choice.choose(state, "ann", Slot {}, opening).lost
    == [LostRequest { campaign: "spring", obstacle: Obstacle { kind: :group_limit, name: "g99" } }]
}
