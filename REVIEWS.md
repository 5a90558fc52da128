# Reviews

## 2027-01-08, at 52863dc

**No bug found.** All of this was tried on the built server:
- About 10,000 random steps against a model written for this review, with plans and groups changing,
  late outcomes, and kills. Every reply, delivery row and `blocked_by` count agreed. `unreachable` agreed
  with serving hour by hour, on up to 1,500 random plans.
- 48 callers racing for a total of 3,000, confirming twice and right at the deadline, through four
  kills. Exactly 3,000 were accepted and billed.
- No token, a wrong one and an ad server's on the planners' routes; reused idempotency keys; unknown,
  repeated and `null` fields; viewer ids with NULs and non-ASCII text; runs from year 0 to 9999.
- Upgrading data from three real earlier builds, and then confirming their chapters late. A second
  server on the same data. Each data file cut in half or removed: it kept the count or wouldn't start.
- 15,000 impressions of the largest plan expiring at once (0.9 s) and then confirmed late, and one
  viewer with 40,000 missed ads, which didn't slow their requests.

Not tried: a full disk, a clock that's set back, and serving across the end of a clock hour.

### For the owner to decide
These look deliberate, but could cost someone. The first two are the open questions in NOTES.md.

1. **An ad that appeared can go unbilled, though it's confirmed within `late_confirm_seconds`.** With a
   total of 2, two ads expire and two more are served. The first two's confirmations then get 409
   `expired`, where the ticket says 200. Four ads appeared and two are billed. The spec's limit on the
   total requires that, and nothing records the other two.
2. **Late confirmations can spend a campaign early.** With a total of 10, halfway through a two-day run,
   six ads expire and six more are served. Ten of the late confirmations are accepted, so it's
   `finished` with 6 due, and is off the air for its second day.
3. **A damaged `from` silently gives the first page again.** With delivery rows for `a`, `c` and `d`,
   the `next` that leads to `c` gives all three with 200 if it's lower-cased or loses a character. A
   billing script that does that would count `a` twice. The store's paging is meant to work this way.
   Should it get 400?
4. **An advertiser can pay twice for one viewer's chapter.** Chapter 1 expires and is served again, and
   both are confirmed. The row has 2 confirmed, even in a story that's shown once.
5. **An ad server that shows an ad after `confirm_by` is now billed for it, and can break a viewer's
   limit.** With a limit of 1 in 2 seconds and a deadline of 1, a viewer is served at 0 and 3.1, and both
   confirmations get 200 at 3.1. The service can't tell whether the two appeared together.
6. **Too many groups stop other campaigns too.** With one ad in 12,000 groups of 100, every request got
   422, and an unrelated campaign got nothing, with no reason in its report. At 6,000 a request took 1 s.
   It's far beyond normal use, but nothing warns the planner who saves them.

The owner has already accepted these, and they behave as NOTES.md says:
- Moving the end of a 30-day campaign to a minute from now released the other 998 of its 1,000
  impressions at once. A planner who means to stop it and rounds the time up would do that.
- A new viewer got a running story's ending as its near-identical twin, and got the ending itself from
  a rotation just before the story began.
- A spoiler that the first release saved (`a, c` beside `a, b, a, c`) still showed `c` before `b` after
  the upgrade, with no warning in the log.
