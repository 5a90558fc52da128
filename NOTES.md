# Notes

## Open questions
The spec is silent on these. Each says what the service does today.

- **Is "furthest behind" a share or a count?** A share of what's due, so that a large campaign can't
  starve a small one when traffic is short.
- **What if an ad server never says whether an ad appeared?** The impression expires, and goes back
  to the purchased total. The ad may have appeared, so it still counts toward the viewer's limits and
  the hourly ceiling. A later confirmation is refused, since the impression may have been resold.
- **Is the ceiling's hour a clock hour, or any 60 minutes?** A clock hour in UTC. An impression counts
  in the hour that it was handed out, even if it appears just after that hour ends.
- **Whose hours does the traffic pattern follow?** UTC's, with no daylight saving.
- **May a campaign catch up in an hour whose weight is 0?** No, it's off the air then.
- **Does a story start again after its last chapter?** The planner chooses, for each campaign.
- **Is a story protected outside its run?** No. A campaign whose run doesn't overlap the story's may
  show any of its chapters, even just before the story starts.
- **How long are impressions kept?** For good, on disk, as the record of what was delivered. Each has
  its viewer's anonymous id.

## Rules that must always hold
1. A campaign's confirmed and pending impressions together never exceed what was purchased.
2. A viewer never gets a later chapter before the earlier one is confirmed, and no other campaign can
   give one away during the story's run.
3. A viewer never gets an ad more often than a limit allows, and near-identical ads share a limit,
   whichever campaigns they're in.
4. A campaign never goes over its hourly ceiling, even when it's catching up.
5. Each impression is counted once, and its deadline and its outcome never change.
6. The eligible campaign that's furthest behind gets the request, and none runs ahead of its pace.
   A request only goes without an ad if no campaign is eligible.

## Other rules
- A viewer's place in a story is kept for each campaign, so a rerun starts from the first chapter.
- To another campaign, an ad that a story repeats is the chapter where it first appears.
- A rotation starts each viewer at its first ad, and doesn't wait for confirmations.
- An impression counts toward a viewer's limit from when it's served until a whole period after it's
  confirmed or expires, since the ad may have appeared at any time in between.
- A limit or a ceiling that's added or lowered counts what has already been served, and takes none of
  it back.
- A report blames one limit for each lost request: the first that applies, in the order that README.md
  lists them. Its counts cover the whole run, and a change of plan doesn't reset them.
- An impression that's pending when its run ends can still be confirmed, so a report can go from
  `ended_short` to `finished`.
- A new total, run or pattern applies to the whole run, so it changes what's already due.
