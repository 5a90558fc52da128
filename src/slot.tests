import json
import server/scenarios
import ./plan { Placement }
import ./scene { ad_server, ask_on, planner, put_fields, settle, watch_on, with_server }

with scenarios

test "a campaign with placements only runs in them, and loses no request elsewhere" {
  with_server(() => {
    expect put_fields("film", `"ads":["trailer"],"placements":[{"name":"sport"}]`).status() == 201
    expect watch_on("a", "news") == "-" and watch_on("a", "") == "-"
    expect watch_on("a", "sport") == "trailer on sport"
    expect planner().get("/reports/film").json_at("blocked_by") == "[]"
    expect planner().get("/campaigns/film").json_at("placements") == `[{"name":"sport"}]`
  })
}

test "a story's placements can change as it runs, and a pending chapter stands" {
  with_server(() => {
    expect not put_fields("trip", `"ads":["a","b"]`, order: "story").contains("placements")
    pending = ask_on("ann", "news")
    moved = `"ads":["a","b"],"placements":[{"name":"sport"}]`
    expect put_fields("trip", moved, order: "story").status() == 200
    expect settle(pending, true).text_at("placement") == "news"
    expect watch_on("ann", "news") == "-" and watch_on("ann", "sport") == "b #2 on sport"
  })
}

test "bad placements are refused" {
  too_many = json.encode(List.filled_by(101, number => Placement { name: "{number}" }))
  with_server(() => {
    lists: List<Text> = [
      `[]`,
      `null`,
      `["games"]`,
      `[{"name":"Front Page"}]`,
      `[{"name":"games"},{"name":"games"}]`,
      too_many,
    ]

    for list in lists {
      expect put_fields("toys", `"ads":["robot"],"placements":` + list).status() == 400
    }

    expect put_fields("toys", `"ads":["robot"]`).status() == 201
    expect ask_on("a", "Front Page").status() == 400
    for body in [`{"viewer":"a","placement":""}`, `{"viewer":"a","placement":null}`] {
      expect ad_server().post("/impressions", body).status() == 400
    }

    expect planner().get("/reports/toys").int_at("pending") == 0
  })
}
