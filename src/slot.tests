import json
import tasks
import server/scenarios { wait }
import ./plan { Placement }
import ./scene {
  ad_server, add_group, ask, blockers, delivery_rows, planner, put_fields, report_on, settle, watch,
  with_server,
}

with scenarios

test "a campaign with placements only runs in them, and loses no request elsewhere" {
  with_server(() => {
    expect put_fields("film", `"ads":["trailer"],"placements":[{"name":"sport"}]`).status() == 201
    expect watch("a", "news") == "-" and watch("a") == "-"
    expect watch("a", "sport") == "trailer on sport"
    expect planner().get("/reports/film").json_at("blocked_by") == "[]"
    expect planner().get("/campaigns/film").json_at("placements") == `[{"name":"sport"}]`
  })
}

test "a story's placements can change as it runs, and a pending chapter stands" {
  with_server(() => {
    expect not put_fields("trip", `"ads":["a","b"]`, order: "story").contains("placements")
    pending = ask("ann", "news")
    moved = `"ads":["a","b"],"placements":[{"name":"sport"}]`
    expect put_fields("trip", moved, order: "story").status() == 200
    expect settle(pending, true).text_at("placement") == "news"
    expect watch("ann", "news") == "-" and watch("ann", "sport") == "b #2 on sport"
  })
}

fn put_toys(placements: Str) -> Int {
  put_fields("toys", `"ads":["robot"],"placements":` + placements).status()
}

test "a placement's limit counts what's confirmed and pending there" {
  with_server(() => {
    expect put_toys(`[{"name":"games","at_most":2},{"name":"kids","at_most":300}]`) == 201
    expect report_on("toys").unreachable == 698
    (first, second) = (ask("a", "games"), ask("a", "games"))
    expect first.text_at("ad") == "robot" and second.text_at("ad") == "robot"
    expect watch("a", "games") == "-" and blockers("toys") == "placement_limit 1"
    blocker = report_on("toys").blocked_by[0]
    expect blocker.placement == "games" and blocker.group is none

    expect settle(first, false).status() == 200
    expect watch("a", "games") == "robot on games" and watch("a", "kids") == "robot on kids"

    expect put_toys(`[{"name":"games","at_most":1},{"name":"kids","at_most":300}]`) == 200
    expect settle(second, true).status() == 200
    expect watch("a", "games") == "-" and report_on("toys").unreachable == 698
    expect put_toys(`[{"name":"games","at_most":1},{"name":"kids"}]`) == 200
    expect report_on("toys").unreachable == 0
  })
}

test "a limit that's added later counts what was already served there" {
  with_server(() => {
    expect put_fields("shoes", `"ads":["boot"]`).status() == 201
    for name in ["games", "games", "news"] { expect watch("a", name) == "boot on {name}" }

    limited = `"ads":["boot"],"placements":[{"name":"games","at_most":3},{"name":"sport"}]`
    expect put_fields("shoes", limited).status() == 200
    expect ["games", "games", "news", "sport"].map(name => watch("a", name))
      == ["boot on games", "-", "-", "boot on sport"]
    expect blockers("shoes") == "placement_limit 1"
    expect report_on("shoes").blocked_by[0].placement == "games"
    expect delivery_rows("shoes")
      == `[{"placement":"games","ad":"boot","confirmed":3,"pending":0},`
        + `{"placement":"news","ad":"boot","confirmed":1,"pending":0},`
        + `{"placement":"sport","ad":"boot","confirmed":1,"pending":0}]`
  })
}

test "requests that race for a placement don't pass its limit" {
  with_server(() => {
    expect put_toys(`[{"name":"games","at_most":2}]`) == 201
    statuses = simulate(only: [], () => tasks.map_index(3, i => ask("{i}", "games").status()))
    expect statuses.sorted() == [201, 201, 204]
  })
}

test "expired impressions free their room in a placement" {
  with_server(() => {
    expect put_toys(`[{"name":"games","at_most":2}]`) == 201
    expect List.filled_by(3, _ => ask("a", "games").status()) == [201, 201, 204]
    wait(5m + 3s)
    expect List.filled_by(3, _ => ask("a", "games").status()) == [201, 201, 204]
  })
}

test "bad placements are refused" {
  too_many = json.encode(List.filled_by(101, number => Placement { name: "{number}" }))
  with_server(() => {
    lists: List<Text> = [
      `[]`,
      `null`,
      `["games"]`,
      `[{"name":"Front Page"}]`,
      `[{"name":"games"},{"name":"games"}]`,
      `[{"name":"games","at_most":1},{"name":"games","at_most":2}]`,
      `[{"name":"games","at_most":0}]`,
      `[{"name":"games","at_most":1000000000001}]`,
      `[{"name":"games","at_most":null}]`,
      too_many,
    ]

    for list in lists { expect put_toys(list) == 400 }

    expect put_fields("toys", `"ads":["robot"]`).status() == 201
    expect ask("a", "Front Page").status() == 400
    for body in [`{"viewer":"a","placement":""}`, `{"viewer":"a","placement":null}`] {
      expect ad_server().post("/impressions", body).status() == 400
    }

    expect planner().get("/reports/toys").int_at("pending") == 0
  })
}

test "pace decides among the campaigns that fit, and the others lose no request" {
  with_server(() => {
    film = `"ads":["trailer"],"formats":{"trailer":["video"]},"placements":[{"name":"sport"}]`
    sale = `"ads":["offer"],"formats":{"offer":["banner","square"]}`
    expect put_fields("film", film).status() == 201 and put_fields("sale", sale).status() == 201
    expect watch("a", "news", "video") == "-"
    expect watch("a", formats: "video") == "-"
    expect watch("a", "sport", "square banner") == "offer on sport in square"
    expect watch("a", "sport", "banner video") == "trailer on sport in video"
    expect watch("a") == "offer"
    expect blockers("film") == "" and blockers("sale") == ""
  })
}

test "a plan without formats fits any slot, and keeps one turn for them all" {
  with_server(() => {
    expect put_fields("plain", `"ads":["a","b","c"]`).status() == 201
    expect ["video", "", "banner"].map(formats => watch("ann", formats: formats)) == ["a", "b", "c"]
  })
}

test "a story goes on across slots, and waits for one that can show its next chapter" {
  trip = `"ads":["leaving","lost","home"],"placements":[{"name":"news"},{"name":"sport"}],`
    + `"formats":{"leaving":["video","banner"],"lost":["video"],"home":["banner","video"]}`
  with_server(() => {
    expect put_fields("trip", trip, order: "story").status() == 201
    expect watch("b", "news", "banner") == "leaving #1 on news in banner"
    expect watch("b", "news", "banner") == "-"
    expect watch("b", "news", "audio") == "-"
    second = ask("b", "sport", "banner video")
    expect second.int_at("chapter") == 2 and second.text_at("format") == "video"
    expect watch("b", "news", "banner") == "-"
    expect settle(second, true).status() == 200
    expect watch("b", "news", "video banner") == "home #3 on news in video"
    expect blockers("trip") == "chapter_format 1, unconfirmed_chapter 1"

    spoiler = `"ads":["home"],"formats":{"home":["audio"]},"placements":[{"name":"radio"}]`
    refusal = put_fields("jingle", spoiler)
    expect refusal.status() == 409 and refusal.text_at("error") == "spoils_story"
    wider = trip.replace(`"lost":["video"]`, `"lost":["video","banner"]`)
    expect put_fields("trip", wider, order: "story").status() == 200
  })
}

test "a rotation keeps a viewer's turn for each format, and for none" {
  mix = `"ads":["v1","v2","b1","b2"],`
    + `"formats":{"v1":["video"],"v2":["video"],"b1":["banner"],"b2":["banner"]}`
  with_server(() => {
    expect put_fields("mix", mix).status() == 201
    asked = ["video", "banner", "video", "banner", "video", "", ""]
    expect asked.map(formats => watch("c", formats: formats))
      == ["v1 in video", "b1 in banner", "v2 in video", "b2 in banner", "v1 in video", "v1", "v2"]
  })
}

test "a viewer's limits span formats and placements" {
  cola = `"ads":["can","bottle"],"formats":{"can":["video","banner"],"bottle":["banner"]}`
  with_server(() => {
    expect put_fields("cola", cola, limits: `{"impressions":2,"per_seconds":3600}`).status() == 201
    add_group("cans", ["can"], per_hour: 1)
    expect watch("d", "news", "banner") == "can on news in banner"
    expect watch("d", "sport", "video") == "-"
    expect blockers("cola") == "group_limit 1" and report_on("cola").blocked_by[0].group == "cans"
    expect watch("d", "sport", "video banner") == "bottle on sport in banner"
    expect watch("d", "games", "banner") == "-"
    expect blockers("cola") == "group_limit 1, viewer_limit 1"
  })
}

test "a request with bad formats is refused" {
  with_server(() => {
    expect put_fields("toys", `"ads":["robot"]`).status() == 201
    for formats in ["video video", "Video", "1 2 3 4 5 6 7 8 9 10 11"] {
      expect ask("a", formats: formats).status() == 400
    }

    for body in [`{"viewer":"a","formats":[]}`, `{"viewer":"a","formats":null}`] {
      expect ad_server().post("/impressions", body).status() == 400
    }

    expect report_on("toys").pending == 0
    expect ask("a", formats: "1 2 3 4 5 6 7 8 9 10").status() == 201
  })
}
