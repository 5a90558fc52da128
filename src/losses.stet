// Counts the requests that campaigns lose to their limits.
import ./state { Loss, State }

// These names are stored, and reports show them.
pub type ObstacleKind =
  | not_appearing
  | hourly_ceiling
  | placement_limit
  | unconfirmed_chapter
  | story_finished
  | chapter_format
  | viewer_limit
  | group_limit

// What kept a campaign from a request that it wanted. `name` is that of the placement or the group
// whose limit it was, and is empty for the other kinds.
pub data Obstacle { kind: ObstacleKind, name: Text = "" }

// A request that the campaign would have had, if the obstacle hadn't stopped it.
pub data LostRequest { campaign: Text, obstacle: Obstacle }

pub fn record(edit state: State, lost: LostRequest, now: Moment) {
  Obstacle { kind, name } = lost.obstacle
  earlier = state.losses.get((lost.campaign, kind.name, name))?.requests else 0
  state.losses.put((lost.campaign, kind.name, name), Loss { requests: earlier + 1, last_at: now })
}

// Returns what each obstacle has cost the campaign, in the order of their stored keys.
pub fn of_campaign(state: State, campaign: Str) -> List<(Obstacle, Loss)> {
  state.losses.all().under(campaign).to_list().map((((_, kind_name, name), loss)) => {
    kind = ObstacleKind.from_name(kind_name) else panic("only a kind's name is stored")
    (Obstacle { kind, name }, loss)
  })
}
