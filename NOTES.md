# Notes

## Open questions
The spec is silent on these. Each says what the service does today.

- **Is a story protected outside its run?** No. Another campaign may show any of its chapters before
  it starts or after it ends, even to a viewer who's partway through. One that's handed out just
  before the start may appear just after. The alternative is to reserve a story's later chapters for
  good, which rules out teasers and recaps.
- **Does a near-identical ad count as the chapter that it resembles?** No. A group only shares limits,
  so a rotation may show a twin of a running story's last chapter.
- **Should a spoiler that the first release saved be taken off the air?** It runs until a planner
  stops it or the story, since the service can't tell which of the two should give way.
- **Is "furthest behind" a share or a count?** A share of what's due, so that a large campaign can't
  starve a small one when traffic is short.
- **What if an ad server never says whether an ad appeared?** The impression expires, and goes back
  to the purchased total. The ad may have appeared, so it still counts toward the viewer's limits and
  the hourly ceiling. A later confirmation is refused, since the impression may have been resold.
  That's so even if this service was down or its disk was full, so more ads can really appear than
  were purchased. The alternative is to count an expired impression as delivered.
- **Is the ceiling's hour a clock hour, or any 60 minutes?** A clock hour in UTC. An impression counts
  in the hour that it was handed out, even if it appears just after that hour ends.
- **Whose hours does the traffic pattern follow?** UTC's, with no daylight saving.
- **May a campaign catch up in an hour whose weight is 0?** No, it's off the air then.
- **Does a story start again after its last chapter?** The planner chooses, for each campaign.
- **Should a campaign have a pause or a cancel?** It has neither. Moving its end to a time that's
  still to come makes its whole total due by then, so it serves as fast as its ceiling allows.
- **How long are impressions kept?** For good, on disk, as the record of what was delivered. Each has
  its viewer's anonymous id.

## Rules that must always hold
1. A campaign's confirmed and pending impressions together never exceed what was purchased.
2. A viewer never gets a later chapter before the earlier one is confirmed, and no other campaign can
   hand one out during the story's run.
3. A viewer never gets an ad more often than a limit allows, and near-identical ads share a limit,
   whichever campaigns they're in.
4. A campaign never goes over its hourly ceiling, even when it's catching up.
5. Each impression is counted once, and its deadline and its outcome never change.
6. The eligible campaign that's furthest behind gets the request, and none runs ahead of its pace.
   A request only goes without an ad if no campaign is eligible.

## Other rules
- A viewer's place in a story is kept for each campaign, so a rerun starts from the first chapter.
- To another campaign, an ad that a story repeats is the chapter where it first appears.
- Only what's left of two runs can clash, so a campaign that has ended never holds back another's plan.
- A rotation starts each viewer at its first ad, and doesn't wait for confirmations.
- An impression counts toward a viewer's limit from when it's served until a whole period after it's
  confirmed or expires, since the ad may have appeared at any time in between.
- A limit or a ceiling that's added or lowered counts what has already been served, and takes none of
  it back.
- A report blames one limit for each lost request: the first that applies, in the order that README.md
  lists them. Its counts cover the whole run, and a change of plan doesn't reset them.
- An impression that's pending when its run ends can still be confirmed, so a report can go from
  `ended_short` to `finished`.
- A new total, run or pattern applies to the whole run, so it changes what's already due.
