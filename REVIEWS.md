# Reviews

## 2027-01-08, at 52863dc

**No bug found.** All of this was tried on the built server:
- About 10,000 random steps against a model written for this review, with plans and groups changing,
  late outcomes, and kills. Every reply, delivery row and `blocked_by` count agreed. `unreachable` agreed
  with serving hour by hour, on up to 1,500 random plans.
- 48 callers racing for a total of 3,000, confirming twice and right at the deadline, through four
  kills. Exactly 3,000 were accepted and billed.
- No token, a wrong one and an ad server's on the planners' routes; reused idempotency keys; unknown,
  repeated and `null` fields; viewer ids with NULs and non-ASCII text; runs from year 0 to 9999.
- Upgrading data from three real earlier builds, and then confirming their chapters late. A second
  server on the same data. Each data file cut in half or removed: it kept the count or wouldn't start.
- 15,000 impressions of the largest plan expiring at once (0.9 s) and then confirmed late, and one
  viewer with 40,000 missed ads, which didn't slow their requests.

Not tried: a full disk, a clock that's set back, and serving across the end of a clock hour.

### For the owner to decide
These look deliberate, but could cost someone. The first two are the open questions in NOTES.md.

1. **An ad that appeared can go unbilled, though it's confirmed within `late_confirm_seconds`.** With a
   total of 2, two ads expire and two more are served. The first two's confirmations then get 409
   `expired`, where the ticket says 200. Four ads appeared and two are billed. The spec's limit on the
   total requires that, and nothing records the other two.
2. **Late confirmations can spend a campaign early.** With a total of 10, halfway through a two-day run,
   six ads expire and six more are served. Ten of the late confirmations are accepted, so it's
   `finished` with 6 due, and is off the air for its second day.
3. **A damaged `from` silently gives the first page again.** With delivery rows for `a`, `c` and `d`,
   the `next` that leads to `c` gives all three with 200 if it's lower-cased or loses a character. A
   billing script that does that would count `a` twice. The store's paging is meant to work this way.
   Should it get 400?
4. **An advertiser can pay twice for one viewer's chapter.** Chapter 1 expires and is served again, and
   both are confirmed. The row has 2 confirmed, even in a story that's shown once.
5. **An ad server that shows an ad after `confirm_by` is now billed for it, and can break a viewer's
   limit.** With a limit of 1 in 2 seconds and a deadline of 1, a viewer is served at 0 and 3.1, and both
   confirmations get 200 at 3.1. The service can't tell whether the two appeared together.
6. **Too many groups stop other campaigns too.** With one ad in 12,000 groups of 100, every request got
   422, and an unrelated campaign got nothing, with no reason in its report. At 6,000 a request took 1 s.
   It's far beyond normal use, but nothing warns the planner who saves them.

The owner has already accepted these, and they behave as NOTES.md says:
- Moving the end of a 30-day campaign to a minute from now released the other 998 of its 1,000
  impressions at once. A planner who means to stop it and rounds the time up would do that.
- A new viewer got a running story's ending as its near-identical twin, and got the ending itself from
  a rotation just before the story began.
- A spoiler that the first release saved (`a, c` beside `a, b, a, c`) still showed `c` before `b` after
  the upgrade, with no warning in the log.

## 2027-01-08, a second review, at a4349c0

**No bug found.** This one looked where the first didn't. On the built server:
- 24 callers racing across the end of a real clock hour. A ceiling of 200 gave just 200 on each side,
  daily and weekly patterns and runs switched on the hour, and a viewer's limit carried over. Outcomes
  for the old hour's ads, missed or late, neither freed nor used room in the new one.
- Writes failing six times under a file size limit, with kills, SIGTERMs and 24 callers retrying under
  their idempotency keys. They had 22,384 confirmations accepted, and just those were billed.
- 508,888 impressions falling overdue while writes failed, with a memory limit of 128 MB. They expired
  within 25 s of writes working again, and requests were served meanwhile.
- Twenty minutes of load on 20 campaigns with groups, confirming 30 s later and abandoning one in 20.
  Of 2.5 million impressions, the 2,414,158 that were confirmed matched the reports, before and after a
  kill. No request failed, it didn't slow as the data grew, and it used about 200 MB.
- 3,001 campaigns all turning one viewer away (42 ms), new groups for a viewer with 142,691 confirmed
  ads, and 200 of the largest plans expiring together in 128 MB.
- Paging on after a restart, from a delivery row that had since gone. The data folder replaced while in
  use (writes got 503, and nothing was lost), and reached through a link.
- Time zones, leap seconds and runs under a millisecond; malformed bodies, paths and queries; long
  idempotency keys; and two tokens under one name.

In scenes that weren't committed: a full disk and then a power loss, the clock set back by 30 s and by
2 h with and without a restart, the clock a day fast, and a repeated outcome after 400 days.

### For the owner to decide
These follow the first review's six. The first matters most.

7. **One ad that never appears can take every request, and no report says so.** `good` has 100 confirmed
   and is 50,000 behind. `broken` is added, with a total of 100, a ceiling of 10 and a limit of one a day
   for each viewer. Its ad always gets `{"appeared": false}`, as it would if its file were missing. Of
   the next 1,000 requests from 50 viewers, each settled before the next, `broken` got all 1,000. A
   missed ad counts toward nothing, so it stays furthest behind, and the spec says that it then wins.
   Both reports had `unreachable` 0 and an empty `blocked_by`, which README.md explains as being short
   of slots or sharing them. That's untrue of `broken`. Should reports count missed ads, or should a
   run of them hold a campaign back?
8. **A clock that's briefly fast can stall a campaign for as long as it was fast by.** In a scene, a
   25-hour campaign of 100 was served 97 at its start, while the clock was a day ahead. Two hours after
   the clock was put right they were still pending, with 9 due, and a request got 204. An ad from before
   the jump got 409 `expired`, though it was confirmed before its `confirm_by`.
9. **`GET /healthz` says 200 `ok` while nothing can be saved.** With the disk full, every request for an
   ad and every new confirmation got 507, so a monitor that watches only that route would miss the
   outage. Overdue impressions also stay `pending` in reports until there's room.
10. **A rotation shows one-time viewers only its first ad.** With `a`, `b` and `c`, 300 new viewers all
    got `a`. NOTES.md says so, but a planner who expects an even split wouldn't get one.
11. **README.md doesn't say how to protect the billing record.** With a `DATA` folder that isn't there,
    the server starts empty. Only its log mentions `DATA_THERE=1`, which is meant to prevent that, and
    that there's no backup.
