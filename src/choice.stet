// Chooses what to show a viewer. Nothing here changes the state.
import ./eligibility { Obstacle, Visit }
import ./pace { Standing }
import ./state { Campaign, State }

// An ad, by its position in its campaign's list.
pub data Pick { campaign: Text, position: Size }

// `passed_over` has each campaign that would have had the request, if a limit hadn't stopped it.
pub data Choice { pick: Pick?, passed_over: List<(Text, Obstacle)> }

data Contender { name: Text, standing: Standing, ends: Moment }

pub fn choose(state: State, viewer: Str, now: Moment) -> Choice {
  claim if result.pick is some(pick) {
    has_some_left(state, pick.campaign, now)
      and eligibility.may_show(state, pick.campaign, viewer, pick.position, now)
  }

  claim if state.sightings_match() and result.pick is some(pick) {
    eligibility.viewer_has_room(state, pick.campaign, viewer, pick.position, now)
  }

  var visit = Visit(viewer, now), passed_over = List<(Text, Obstacle)>()
  for contender in ranked_contenders(state, now) {
    match visit.offer_from(state, contender.name) {
      :ad(position) => return Choice {
        pick: Pick { campaign: contender.name, position },
        passed_over,
      }
      :blocked(obstacle) => passed_over.push((contender.name, obstacle))
    }
  }

  Choice { pick: none, passed_over }
}

// The campaign is on the air, and has fewer confirmed and pending than are due.
spec fn is_behind(campaign: Campaign, now: Moment) -> Bool {
  taken = campaign.tally.confirmed + campaign.tally.pending
  pace.airs_at(campaign.plan, now)
    and taken < pace.due_at(campaign.plan, now) <= campaign.plan.total
}

spec fn has_some_left(state: State, name: Str, now: Moment) -> Bool {
  state.campaigns.row(name) is some(campaign) and is_behind(campaign, now)
}

// Returns the campaigns that want an impression now, with the furthest behind first.
fn ranked_contenders(state: State, now: Moment) -> List<Contender> {
  claim every contender in result { has_some_left(state, contender.name, now) }

  var contenders = List<Contender>()
  for row in state.campaigns.all_by(it => it.ends).after(now) {
    campaign = row.value()
    standing = standing_if_contending(campaign, now) else continue
    contenders.push(Contender { name: row.key(), standing, ends: campaign.plan.ends })
  }

  contenders.sort_with(goes_before)
  contenders
}

// A campaign contends while it's on the air and behind its pace.
fn standing_if_contending(campaign: Campaign, now: Moment) -> Standing? {
  claim (result is not none) == is_behind(campaign, now)

  if not pace.is_on_air(campaign.plan, now) { return none }
  standing = pace.standing(campaign.plan, campaign.tally.taken(), now)
  if standing.behind_by() > 0 { standing } else { none }
}

fn goes_before(a: Contender, b: Contender) -> Bool {
  if a.standing.is_further_behind(b.standing) { return true }
  if b.standing.is_further_behind(a.standing) { return false }
  (a.ends, a.name[..]) < (b.ends, b.name[..])
}
