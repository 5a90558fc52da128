// Where a rotation starts the viewers who have no turn yet.
import server/scenarios { kill, start }
import ./plan { Formats, Name, Placement, Plan }
import ./scene {
  add_campaign, add_group, ask, midway_plan, planner, settle, watch, watch_on, with_server,
}

with scenarios

test "new viewers get a rotation's ads in turn, whatever the others do" {
  with_server(() => {
    add_campaign("spring", midway_plan(["a", "b", "c"]))
    for number in 0..300 {
      expect watch("viewer-{number}", 1) == ["a", "b", "c"][number % 3]
    }

    expect planner().get("/reports/spring/delivery").json_at("rows")
      == `[{"ad":"a","confirmed":100,"pending":0},{"ad":"b","confirmed":100,"pending":0},`
        + `{"ad":"c","confirmed":100,"pending":0}]`

    expect watch("viewer-1", 2) == "c a"
    expect settle(ask("ann"), false).text_at("ad") == "a"
    kill()
    start([])
    expect watch("bo", 1) == "b"
  })
}

test "new viewers take turns separately in each format" {
  formats = Map<Name, Formats>.of_pairs([
    ("a", ["banner", "video"]),
    ("b", ["banner"]),
    ("c", ["banner", "video"]),
  ])

  with_server(() => {
    add_campaign("spring", Plan { ..midway_plan(["a", "b", "c"]), formats })
    seen = List.filled_by(5, i => watch_on("viewer-{i}", "", ["video", "banner"][i % 2]))
    expect seen == ["a in video", "a in banner", "c in video", "b in banner", "a in video"]
    expect watch_on("viewer-0", "", "banner") == "c in banner"
  })
}

test "a new viewer skips an ad that a group holds back, and the next goes on from theirs" {
  with_server(() => {
    add_campaign("spring", Plan {
      ..midway_plan(["a", "b", "c"]),
      placements: [Placement { name: "sport" }],
    })

    add_campaign("other", Plan {
      ..midway_plan(["twin"]),
      placements: [Placement { name: "news" }],
    })

    add_group("twins", ["b", "twin"], per_hour: 1)
    expect watch_on("v", "news") == "twin on news"
    expect ["u", "v", "w"].map(viewer => watch_on(viewer, "sport"))
      == ["a on sport", "c on sport", "a on sport"]
  })
}
