import server/scenarios { kill, start }
import ./scene { add_campaign, ask, midway_plan, planner, settle, watch, with_server }

with scenarios

const delivery = "/reports/spring/delivery"

fn is_refused(path: Str, from: Str) -> Bool {
  reply = planner().get("{path}?from={from}")
  reply.status() == 400 and reply.text_at("error") == "bad_from"
}

fn first_next(path: Str) -> Text { planner().get("{path}?limit=1").text_at("next") }

fn ads_on(query: Str) -> Text {
  page = planner().get("{delivery}?{query}")
  List.filled_by(page.int_at("rows.size"), row => page.text_at("rows.{row}.ad")).join(" ")
}

test "a damaged `from` is refused, and doesn't give the first page again" {
  with_server(() => {
    for name in ["spring", "summer"] { add_campaign(name, midway_plan(["a", "c", "d"])) }
    expect watch("ann", 6) == "a a c c d d"
    next = first_next(delivery)
    expect ads_on("limit=1") == "a"
    expect ads_on("from={next}") == "c d"
    kill()
    start([])
    expect ads_on("from={next}") == "c d"

    expect is_refused(delivery, next[..next.size - 1])
    for at in 0..next.size {
      other = if next[at] == '0' { "1" } else { "0" }
      expect is_refused(delivery, "{next[..at]}{other}{next[at + 1..]}")
    }

    expect is_refused(delivery, "garbage") and is_refused("/reports", "garbage")
    expect is_refused(delivery, "{next}%") and is_refused("/reports", "%ff")
    expect is_refused(delivery, first_next("/reports/summer/delivery"))
    expect is_refused(delivery, first_next("/reports")) and is_refused("/reports", next)

    expect ads_on("from=") == "a c d"
    expect planner().get("/reports?from=").text_at("reports.0.campaign") == "spring"
  })
}

test "a `next` still works when the row before it has gone" {
  with_server(() => {
    add_campaign("spring", midway_plan(["a", "c", "d"]))
    pending = ask("ann")
    expect watch("ann", 2) == "c d"
    next = first_next(delivery)
    expect settle(pending, false).text_at("ad") == "a"
    expect ads_on("from={next}") == "c d"
  })
}
