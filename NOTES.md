# Notes

## Rules that must always hold
README.md says, under the same numbers, how much of each is proved.

1. A campaign's confirmed and pending impressions together never exceed what was purchased.
2. A viewer never gets a later chapter before the earlier one is confirmed, and no other campaign can
   hand one out during the story's run.
3. A viewer never gets an ad more often than a limit allows, and near-identical ads share a limit,
   whichever campaigns they're in.
4. No impression takes a campaign past its hourly ceiling or a placement's `at_most`, even when it's
   catching up.
5. Each impression is counted and billed once, however late or often it's confirmed, and a campaign's
   delivery rows add up to its confirmed and pending counts.
6. An impression's deadline and outcome never change, except that one that expired may be confirmed
   late, and only if its plan has `late_confirm_seconds`.
7. The eligible campaign that's furthest behind gets the request, and none runs ahead of its pace.
   A request only goes without an ad if no campaign is eligible.
8. A campaign that's held back for its misses gets no request, and keeps none from another campaign.
9. An ad is only served in a placement where its campaign runs, and in a format that both it and the
   slot have.
10. In each format, a rotation's new viewers get its ads in turn, skipping only those that they may not
    see.
11. No group gains an ad that's already in 100 or more other groups.
12. Paging never silently starts again from the top.

## Other rules
The owner decided those that are marked "(owner)".

### Stories
- A viewer's place in a story is kept for each campaign, so a rerun starts from the first chapter.
- A story is only protected during what's left of its run, so a campaign that has ended never holds back
  another's plan. Another campaign may show any of its chapters before it starts or after it ends, even
  to a viewer who's partway through. One that's handed out just before the start may appear just after
  (owner).
- To another campaign, an ad that a story repeats is the chapter where it first appears.
- A near-identical ad doesn't count as the chapter that it resembles. A group only shares limits, so a
  rotation may show a twin of a running story's last chapter (owner).
- Every confirmed impression of a chapter is billed, but only the first moves the viewer on, and they
  still wait while another is pending. A late one doesn't move them on if it's from an earlier lap of a
  looping story, or if the plan has been rewritten so that it wasn't served as their next chapter.

### Rotations
- A viewer's turn moves as soon as they're served, without waiting for a confirmation. Chapters move it
  too, so they have a turn if that story is later replaced by a rotation.
- A turn goes by the impression's format, whatever the placement. So a plan without formats keeps one
  turn for a viewer, whichever formats their slots ask for.
- When a rotation's ads change, a viewer's own turn keeps its position in the list. The next new viewer
  starts after the last new viewer's ad, wherever that is now. If it was dropped, they start at the ad
  that followed it, and if that was dropped too, at the next position.

### Limits and pace
- An impression counts toward a viewer's limit from when it's served until a whole period after it's
  confirmed or expires, whichever is first, since the ad may have appeared at any time in between.
- An impression counts toward the ceiling in the hour that it was handed out, even if it appears just
  after that hour ends (owner).
- A limit or a ceiling that's added or lowered counts what has already been served, and takes none of
  it back.
- A new total, run or pattern applies to the whole run, so it changes what's already due. There's no
  pause or cancel, and moving the end to a time that's still to come makes the whole total due by then,
  so the campaign serves as fast as its ceiling allows (owner).

### Outcomes
- Deadlines pass even while this service is down or its disk is full (owner).
- An impression can still be confirmed after its run ends, in time or late, so a report can go from
  `ended_short` to `finished`.
- A hold for misses stops the whole campaign, whichever of its ads, placements or formats were missed.
  An ad that was already pending can still be missed during the hold, and the minute then starts again.
- If the clock is set back, a hold also applies in the 60 seconds before the latest miss, and no earlier.

### Requests and reports
- An optional field is unset by leaving it out. A `null` gets 400.
- Placements and formats aren't registered anywhere, so a misspelled one is just another name.
- A report blames one limit for each lost request: the first that applies, in the order that README.md
  lists them. Its counts cover the whole run, and a change of plan doesn't reset them.
- A `next` never expires, and may be used with any `limit`. A `from` that's sent twice gets `bad_from`.
