// The planners' reports, which say how each campaign is doing and what's holding it back.
import error
import json { Json }
import server/http { Request, Staff }
import server/verbs { Verbs }
import ./forecast
import ./losses
import ./pace
import ./paging
import ./plan { Name }
import ./state { Campaign, State, database }

pub fn add_routes(edit router: http.Router<Text>) {
  router.read("GET /reports", list)
  router.read("GET /reports/:name", show)
  router.read("GET /reports/:name/delivery", show_delivery)
}

pub type Stage = scheduled | running | finished | ended_short

pub data ObstacleView {
  limit: Text,
  group: Text?,
  placement: Text?,
  requests: Size,
  last_at: Moment,
}

pub data Report is Json {
  campaign: Text,
  stage: Stage,
  total: Size,
  confirmed: Size,
  pending: Size,
  due: Size,
  behind_by: Size,
  unreachable: Size,
  blocked_by: List<ObstacleView>,  // the one that has cost the most requests first
}

fn show(_: Staff<Text>, request: Request, name: Name) -> Report {
  now = Clock.now()
  database.read(request, state => report(state, name, error.found(state.campaigns.get(name)), now))
}

type PageSize = Int where 1 <= it <= 200
data Wanted is http.Query { limit: PageSize = 50 }
data Start is http.Query { from: Text = "" }
data Reports is Json { reports: List<Report>, next: Text? }

// A `from` may be so damaged that it isn't even text.
fn read_from(start: http.Later<Start>) -> Text {
  start.read().from catch _ { fail paging.bad_from() }
}

fn list(_: Staff<Text>, request: Request, wanted: Wanted, start: http.Later<Start>) -> Reports {
  (from, now) = (read_from(start), Clock.now())
  database.read(request, state => {
    page = paging.page(state.campaigns.all(), "reports", from, wanted.limit, (name, campaign) => {
      report(state, name, campaign, now)
    })

    Reports { reports: page.items, next: page.next }
  })
}

pub fn report(state: State, name: Str, campaign: Campaign, now: Moment) -> Report {
  Campaign { plan, tally } = campaign
  standing = pace.standing(plan, tally.taken(), now)
  Report {
    campaign: name,
    stage: stage(campaign, now),
    total: plan.total,
    confirmed: tally.confirmed,
    pending: tally.pending,
    due: standing.due,
    behind_by: standing.behind_by(),
    unreachable: max(
      forecast.unreachable(plan, tally.taken(), state.served_in_hour(name, now), now),
      unplaceable(state, name, campaign),
    ),
    blocked_by: obstacles(state, name),
  }
}

// Returns how much of what's left of the total the campaign's placements have no room for.
fn unplaceable(state: State, name: Str, campaign: Campaign) -> Size {
  placements = campaign.plan.placements else return 0
  var room = 0
  for placement in placements { room += state.room_in(name, placement) else return 0 }

  max(campaign.plan.total - campaign.tally.taken() - room, 0)
}

fn stage(campaign: Campaign, now: Moment) -> Stage {
  if campaign.tally.confirmed == campaign.plan.total { return :finished }
  if now < campaign.plan.starts { return :scheduled }
  if now < campaign.plan.ends { :running } else { :ended_short }
}

fn obstacles(state: State, campaign: Str) -> List<ObstacleView> {
  views = losses.of_campaign(state, campaign).map(((obstacle, loss)) => {
    ObstacleView {
      limit: obstacle.kind.name,
      group: if obstacle.kind is :group_limit { obstacle.name } else { none },
      placement: if obstacle.kind is :placement_limit { obstacle.name } else { none },
      requests: loss.requests,
      last_at: loss.last_at,
    }
  })

  views.sorted_by(view => -view.requests)
}

pub data DeliveryRow { placement: Text?, ad: Text, format: Text?, confirmed: Size, pending: Size }
pub data Delivery is Json { rows: List<DeliveryRow>, next: Text? }

fn show_delivery(
  _: Staff<Text>,
  request: Request,
  name: Name,
  wanted: Wanted,
  start: http.Later<Start>,
) -> Delivery {
  from = read_from(start)
  database.read(request, state => {
    if not state.campaigns.has(name) { fail error.not_found() }
    delivery(state, name, from, wanted.limit)
  })
}

pub fn delivery(state: State, campaign: Str, from: Str, limit: PageSize) -> Delivery {
  rows = state.deliveries.all().under(campaign)
  page = paging.page(
    rows,
    "{campaign}/delivery",
    from,
    limit,
    ((_, placement, ad, format), tally) => {
      DeliveryRow {
        placement: if placement.is_empty() { none } else { placement },
        ad,
        format: if format.is_empty() { none } else { format },
        confirmed: tally.confirmed,
        pending: tally.pending,
      }
    },
  )

  Delivery { rows: page.items, next: page.next }
}
