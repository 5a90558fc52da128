# Notes

## Open questions
- Should the groups that one request checks be limited too? They aren't, beyond 100 for each ad. So a
  rotation of 100 ads can have 10,000, and a viewer who's kept from all of its ads can get 422 in place
  of another campaign's ad.

## Rules that must always hold
1. A campaign's confirmed and pending impressions together never exceed what was purchased.
2. A viewer never gets a later chapter before the earlier one is confirmed, and no other campaign can
   hand one out during the story's run.
3. A viewer never gets an ad more often than a limit allows, and near-identical ads share a limit,
   whichever campaigns they're in.
4. A campaign never goes over its hourly ceiling, even when it's catching up.
5. Each impression is counted and billed once, however late or often it's confirmed. Its deadline and
   its outcome never change, except that one that expired may be confirmed late.
6. The eligible campaign that's furthest behind gets the request, and none runs ahead of its pace.
   A request only goes without an ad if no campaign is eligible.
7. An ad is only served in a placement where its campaign runs, and in a format that both it and the
   slot have.
8. No impression takes a campaign past a placement's `at_most`, even when it's catching up.
9. A campaign's delivery rows add up to its confirmed and pending counts.
10. A plan without `late_confirm_seconds` accepts no late confirmation.
11. A campaign that's held back for its misses gets no request, and keeps none from another campaign.
12. In each format, a rotation's new viewers get its ads in turn, skipping only those that they may not
    see.
13. Paging never silently starts again from the top.
14. No group gains an ad that's already in 100 or more other groups.

## Other rules
- A viewer's place in a story is kept for each campaign, so a rerun starts from the first chapter.
- To another campaign, an ad that a story repeats is the chapter where it first appears.
- Only what's left of two runs can clash, so a campaign that has ended never holds back another's plan.
- A rotation doesn't wait for confirmations.
- When a rotation's ads change, a viewer's own turn keeps its position in the list. The next new viewer
  starts after the last new viewer's ad, wherever that is now. If it was dropped, they start at the ad
  that followed it, and if that was dropped too, at the next position.
- A viewer who was served a chapter has a turn, if that story is later replaced by a rotation.
- A rotation's turn goes by the impression's format, whatever the placement. So a plan without formats
  keeps one turn for a viewer, whichever formats their slots ask for.
- An impression counts toward a viewer's limit from when it's served until a whole period after it's
  confirmed or expires, whichever is first, since the ad may have appeared at any time in between.
- A chapter that expired and was served again is billed for each impression that's confirmed, but only
  the first of those moves the viewer on. They still wait while another is pending.
- A late confirmation is billed without moving the viewer on if it's from an earlier lap of a looping
  story, or if the plan has been rewritten so that it wasn't served as what's now their next chapter.
- A limit or a ceiling that's added or lowered counts what has already been served, and takes none of
  it back.
- A hold for misses stops the whole campaign, whichever of its ads, placements or formats were missed.
  An ad that was already pending can still be missed during the hold, and the minute then starts again.
- If the clock is set back, a hold also applies in the 60 seconds before the latest miss, and no earlier.
- A report blames one limit for each lost request: the first that applies, in the order that README.md
  lists them. Its counts cover the whole run, and a change of plan doesn't reset them.
- A `next` never expires, and may be used with any `limit`. A `from` that's sent twice gets `bad_from`.
- An impression can still be confirmed after its run ends, in time or late, so a report can go from
  `ended_short` to `finished`.
- A new total, run or pattern applies to the whole run, so it changes what's already due.
- An optional field is unset by leaving it out. A `null` gets 400.
- Placements and formats aren't registered anywhere, so a misspelled one is just another name.

### Decided by the owner
- A story isn't protected outside its run. Another campaign may show any of its chapters before it
  starts or after it ends, even to a viewer who's partway through. One that's handed out just before
  the start may appear just after.
- A near-identical ad doesn't count as the chapter that it resembles. A group only shares limits, so a
  rotation may show a twin of a running story's last chapter.
- A spoiler that the first release saved runs until a planner stops it or the story.
- "Furthest behind" is a share of what's due, so that a large campaign can't starve a small one when
  traffic is short.
- An impression with no outcome expires, and goes back to the purchased total. The ad may have
  appeared, so it still counts toward the viewer's limits and the hourly ceiling. Unless its plan's
  `late_confirm_seconds` allows it, a later confirmation is refused, since the impression may have been
  resold. That's so even if this service was down or its disk was full, so more ads can really appear
  than were purchased.
- A late confirmation is refused if the total or its placement's `at_most` is full. The pace never
  refuses one, so a campaign can have more than is due, and isn't served again until it's behind.
- The ceiling's hour is a clock hour in UTC. An impression counts in the hour that it was handed out,
  even if it appears just after that hour ends.
- The traffic pattern follows UTC, with no daylight saving.
- A campaign is off the air in an hour whose weight is 0, and doesn't catch up then.
- The planner chooses, for each campaign, whether a story starts again after its last chapter.
- A campaign has no pause or cancel. Moving its end to a time that's still to come makes its whole
  total due by then, so it serves as fast as its ceiling allows.
- Impressions are kept for good, on disk, as the record of what was delivered. Each has its viewer's
  anonymous id.
