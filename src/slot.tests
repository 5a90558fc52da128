import json
import tasks
import server/scenarios { move_clock, wait }
import ./plan { Placement }
import ./scene {
  ad_server, ask_on, blockers, planner, put_fields, report_on, settle, watch_on, with_server,
}

with scenarios

test "a campaign with placements only runs in them, and loses no request elsewhere" {
  with_server(() => {
    expect put_fields("film", `"ads":["trailer"],"placements":[{"name":"sport"}]`).status() == 201
    expect watch_on("a", "news") == "-" and watch_on("a", "") == "-"
    expect watch_on("a", "sport") == "trailer on sport"
    expect planner().get("/reports/film").json_at("blocked_by") == "[]"
    expect planner().get("/campaigns/film").json_at("placements") == `[{"name":"sport"}]`
  })
}

test "a story's placements can change as it runs, and a pending chapter stands" {
  with_server(() => {
    expect not put_fields("trip", `"ads":["a","b"]`, order: "story").contains("placements")
    pending = ask_on("ann", "news")
    moved = `"ads":["a","b"],"placements":[{"name":"sport"}]`
    expect put_fields("trip", moved, order: "story").status() == 200
    expect settle(pending, true).text_at("placement") == "news"
    expect watch_on("ann", "news") == "-" and watch_on("ann", "sport") == "b #2 on sport"
  })
}

fn put_toys(placements: Str) -> Int {
  put_fields("toys", `"ads":["robot"],"placements":` + placements).status()
}

test "a placement's limit counts what's confirmed and pending there" {
  with_server(() => {
    expect put_toys(`[{"name":"games","at_most":2},{"name":"kids","at_most":300}]`) == 201
    expect report_on("toys").unreachable == 698
    (first, second) = (ask_on("a", "games"), ask_on("a", "games"))
    expect first.text_at("ad") == "robot" and second.text_at("ad") == "robot"
    expect watch_on("a", "games") == "-" and blockers("toys") == "placement_limit 1"
    blocker = report_on("toys").blocked_by[0]
    expect blocker.placement == "games" and blocker.group is none

    expect settle(first, false).status() == 200
    expect watch_on("a", "games") == "robot on games" and watch_on("a", "kids") == "robot on kids"

    expect put_toys(`[{"name":"games","at_most":1},{"name":"kids","at_most":300}]`) == 200
    expect settle(second, true).status() == 200
    expect watch_on("a", "games") == "-" and report_on("toys").unreachable == 698
    expect put_toys(`[{"name":"games","at_most":1},{"name":"kids"}]`) == 200
    expect report_on("toys").unreachable == 0
  })
}

test "a limit that's added later counts what was already served there" {
  with_server(() => {
    expect put_fields("shoes", `"ads":["boot"]`).status() == 201
    for name in ["games", "games", "news"] { expect watch_on("a", name) == "boot on {name}" }

    limited = `"ads":["boot"],"placements":[{"name":"games","at_most":3},{"name":"sport"}]`
    expect put_fields("shoes", limited).status() == 200
    expect ["games", "games", "news", "sport"].map(name => watch_on("a", name))
      == ["boot on games", "-", "-", "boot on sport"]
    expect blockers("shoes") == "placement_limit 1"
    expect report_on("shoes").blocked_by[0].placement == "games"
  })
}

test "requests that race for a placement don't pass its limit, and expired ones free their room" {
  with_server(() => {
    expect put_toys(`[{"name":"games","at_most":2}]`) == 201
    statuses = simulate(only: [], () => tasks.map_index(3, i => ask_on("{i}", "games").status()))
    expect statuses.sorted() == [201, 201, 204]
    move_clock(6m)
    wait(3s)
    expect List.filled_by(3, _ => ask_on("a", "games").status()) == [201, 201, 204]
  })
}

test "bad placements are refused" {
  too_many = json.encode(List.filled_by(101, number => Placement { name: "{number}" }))
  with_server(() => {
    lists: List<Text> = [
      `[]`,
      `null`,
      `["games"]`,
      `[{"name":"Front Page"}]`,
      `[{"name":"games"},{"name":"games"}]`,
      `[{"name":"games","at_most":1},{"name":"games","at_most":2}]`,
      `[{"name":"games","at_most":0}]`,
      `[{"name":"games","at_most":1000000000001}]`,
      `[{"name":"games","at_most":null}]`,
      too_many,
    ]

    for list in lists { expect put_toys(list) == 400 }

    expect put_fields("toys", `"ads":["robot"]`).status() == 201
    expect ask_on("a", "Front Page").status() == 400
    for body in [`{"viewer":"a","placement":""}`, `{"viewer":"a","placement":null}`] {
      expect ad_server().post("/impressions", body).status() == 400
    }

    expect planner().get("/reports/toys").int_at("pending") == 0
  })
}
