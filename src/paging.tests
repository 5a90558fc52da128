import json
import random { Rng }
import server/scenarios { kill, start }
import ./samples { midway_plan }
import ./scene { add_campaign, ask, planner, settle, watch, with_server }

with scenarios

const delivery = "/reports/spring/delivery"

fn is_refused(path: Str, from: Str) -> Bool {
  reply = planner().get("{path}?from={from}")
  reply.status() == 400 and reply.text_at("error") == "bad_from"
}

fn first_next(path: Str) -> Text { planner().get("{path}?limit=1").text_at("next") }

fn ads_on(query: Str) -> Text {
  page = planner().get("{delivery}?{query}")
  List.filled_by(page.int_at("rows.size"), row => page.text_at("rows.{row}.ad")).join(" ")
}

test "a damaged `from` is refused, and doesn't give the first page again" {
  with_server(() => {
    for name in ["spring", "summer"] { add_campaign(name, midway_plan(["a", "c", "d"])) }
    expect watch("ann", times: 6) == "a a c c d d"
    next = first_next(delivery)
    expect ads_on("limit=1") == "a"
    expect ads_on("from={next}") == "c d"
    kill()
    start([])
    expect ads_on("from={next}") == "c d"

    expect is_refused(delivery, next[..next.size - 1])
    for at in 0..next.size {
      other = if next[at] == '0' { "1" } else { "0" }
      expect is_refused(delivery, "{next[..at]}{other}{next[at + 1..]}")
    }

    expect is_refused(delivery, "garbage") and is_refused("/reports", "garbage")
    expect is_refused(delivery, "{next}%") and is_refused("/reports", "%ff")
    expect is_refused(delivery, first_next("/reports/summer/delivery"))
    expect is_refused(delivery, first_next("/reports")) and is_refused("/reports", next)

    expect ads_on("from=") == "a c d"
    expect planner().get("/reports?from=").text_at("reports.0.campaign") == "spring"
  })
}

test "a good `from` is refused if it's sent twice" {
  with_server(() => {
    for name in ["spring", "summer"] { add_campaign(name, midway_plan(["a"])) }
    next = first_next("/reports")
    expect not is_refused("/reports", next) and is_refused("/reports", "{next}&from={next}")
  })
}

// A `next` never expires, so these two were kept from a release.
test "a `next` that a release has given still works" {
  with_server(() => {
    for name in ["spring", "summer"] { add_campaign(name, midway_plan(["a", "c"])) }
    expect watch("ann", times: 4) == "a a c c"
    reports = planner().get("/reports?from=WyJyZXBvcnRzIiwic3ByaW5nIl0.842c4439")
    expect reports.text_at("reports.0.campaign") == "summer"
    expect ads_on("from=WyJzcHJpbmcvZGVsaXZlcnkiLFsic3ByaW5nIiwiIiwiYSIsIiJdXQ.56a71c0a") == "c"
  })
}

test "a `next` still works when the row before it has gone" {
  with_server(() => {
    add_campaign("spring", midway_plan(["a", "c", "d"]))
    pending = ask("ann")
    expect watch("ann", times: 2) == "c d"
    next = first_next(delivery)
    expect settle(pending, false).text_at("ad") == "a"
    expect ads_on("from={next}") == "c d"
  })
}

// Returns all of a list's items, as JSON, and every `next` that led to them.
fn read_in_pages(path: Str, field: Str, limit: Int) -> (List<Text>, List<Text>) {
  var items = List<Text>(), nexts = List<Text>()
  loop {
    page = planner().get("{path}?limit={limit}&from={nexts.last() else ""}")
    for at in 0..page.int_at("{field}.size") { items.push(page.json_at("{field}.{at}")) }
    next = json.parse(page.body).at("next").opt_text() else return (items, nexts)
    expect not nexts.has(next)
    nexts.push(next)
  }
}

fn damaged(edit rng: Rng, next: Str) -> Text {
  at = rng.below(next.size)
  stray = Char(u8(rng.below(128)))
  match rng.below(7) {
    0 => next[..=at]
    1 => next[at..]
    2 => "{next[..at]}{stray}{next[at + 1..]}"
    3 => "{next[..at]}{stray}{next[at..]}"
    4 => "{next[..at]}{next[at + 1..]}"
    5 => "{next}{stray}"
    else => next.lower_ascii()
  }
}

test "pages have each item once, and a list only takes a `from` that it gave" (seed: u64) {
  var rng = random.new(seed)
  with_server(() => {
    names = ["a", "a-", "reports"]
    for name in names { add_campaign(name, midway_plan(["a", "a-"])) }
    for _ in 0..12 {
      expect ask("ann", ["", "a", "b"][rng.below(3)]).status() == 201
    }

    var lists: List<(Text, Text)> = [("/reports", "reports")]
    for name in names { lists.push(("/reports/{name}/delivery", "rows")) }
    for (path, field) in lists {
      (items, nexts) = read_in_pages(path, field, limit: 1 + rng.below(3))
      expect items == read_in_pages(path, field, limit: 200).0
      for next in nexts {
        for (other, _) in lists { expect is_refused(other, next) == (other != path) }
        for _ in 0..4 {
          from = damaged(edit rng, next)
          expect from == next or is_refused(path, from.percent_encode())
        }
      }
    }
  })
}
