import tasks
import server/scenarios { kill, start }
import ./plan { Ads, Formats, Name, Placement, Plan }
import ./samples { midway_plan }
import ./scene { add_campaign, add_group, ask, delivery_rows, put_plan, settle, watch, with_server }

with scenarios

test "new viewers get a rotation's ads in turn, whatever the others do" {
  with_server(() => {
    add_campaign("spring", midway_plan(["a", "b", "c"]))
    for number in 0..300 {
      expect watch("viewer-{number}") == ["a", "b", "c"][number % 3]
    }

    expect delivery_rows("spring")
      == `[{"ad":"a","confirmed":100,"pending":0},{"ad":"b","confirmed":100,"pending":0},`
        + `{"ad":"c","confirmed":100,"pending":0}]`

    expect watch("viewer-1", times: 2) == "c a"
    expect settle(ask("ann"), false).text_at("ad") == "a"
    kill()
    start([])
    expect watch("bo") == "b"
  })
}

test "new viewers take turns separately in each format" {
  formats = Map<Name, Formats>.of_pairs([
    ("a", ["banner", "video"]),
    ("b", ["banner"]),
    ("c", ["banner", "video"]),
  ])

  with_server(() => {
    add_campaign("spring", Plan { ..midway_plan(["a", "b", "c"]), formats })
    seen = List.filled_by(5, i => watch("viewer-{i}", formats: ["video", "banner"][i % 2]))
    expect seen == ["a in video", "a in banner", "c in video", "b in banner", "a in video"]
    expect watch("viewer-0", formats: "banner") == "c in banner"
  })
}

test "a new viewer skips an ad that a group holds back, and the next goes on from theirs" {
  with_server(() => {
    add_campaign("spring", Plan {
      ..midway_plan(["a", "b", "c"]),
      placements: [Placement { name: "sport" }],
    })

    add_campaign("other", Plan {
      ..midway_plan(["twin"]),
      placements: [Placement { name: "news" }],
    })

    add_group("twins", ["b", "twin"], per_hour: 1)
    expect watch("v", "news") == "twin on news"
    expect ["u", "v", "w"].map(viewer => watch(viewer, "sport"))
      == ["a on sport", "c on sport", "a on sport"]
  })
}

test "after a change of plan, a new viewer gets the ad after the last new viewer's" {
  (ads, expected) = each(
    ("a b c", "c"),
    ("z a b c", "c"),
    ("c b a", "a"),
    ("a b", "a"),
    ("a c", "c"),
    ("c z", "c"),
    ("x y z", "z"),
  )

  with_server(() => {
    add_campaign("spring", midway_plan(["a", "b", "c"]))
    expect watch("ann") == "a" and watch("bo") == "b"
    expect put_plan("spring", midway_plan(Ads(ads.words().map(ad => Name(ad))))).status() == 200
    expect watch("cy") == expected
  })
}

test "an ad that's listed twice has two turns, and one delivery row" {
  with_server(() => {
    add_campaign("spring", midway_plan(["a", "a", "b"]))
    expect List.filled_by(6, i => watch("viewer-{i}")).join(" ") == "a a b a a b"
    expect delivery_rows("spring")
      == `[{"ad":"a","confirmed":4,"pending":0},{"ad":"b","confirmed":2,"pending":0}]`
  })
}

test "when the ads are reordered, a viewer's own turn keeps its position" {
  with_server(() => {
    add_campaign("spring", midway_plan(["a", "b", "c"]))
    expect watch("u") == "a"
    expect put_plan("spring", midway_plan(["c", "a", "b"])).status() == 200
    kill()
    start([])
    expect watch("u") == "a" and watch("v") == "b"
  })
}

test "a viewer who was served a chapter has a turn in a rotation that replaces the story" {
  with_server(() => {
    add_campaign("spring", Plan { ..midway_plan(["a", "b", "c"]), order: :story })
    expect settle(ask("u"), false).text_at("ad") == "a"
    expect put_plan("spring", midway_plan(["a", "b", "c"])).status() == 200
    expect ["u", "v", "w"].map(viewer => watch(viewer)) == ["b", "a", "b"]
  })
}

test "a story's viewers don't decide where a rotation that replaces it starts" {
  with_server(() => {
    add_campaign("spring", Plan { ..midway_plan(["a", "b", "c"]), order: :story })
    expect settle(ask("ann"), false).status() == 200
    expect put_plan("spring", midway_plan(["a", "b", "c"])).status() == 200
    expect watch("bo") == "a"
  })
}

test "new viewers who ask at the same time get different ads" {
  with_server(() => {
    add_campaign("spring", midway_plan(["a", "b", "c"]))
    ads = simulate(only: [], () => tasks.map_index(3, i => ask("viewer-{i}").text_at("ad")))
    expect ads.sorted() == ["a", "b", "c"]
  })
}
