// Chooses what to show a viewer. Nothing here changes the state.
part proofs/choice

import ./eligibility { Visit }
import ./losses { LostRequest }
import ./pace { Standing }
import ./slot { Slot }
import ./state { Campaign, State }

// An ad, by its position in its campaign's list, and the slot that it's for.
pub data Pick { campaign: Text, position: Size, slot: Slot = Slot {} }

// `lost` has an entry for each campaign that a limit stopped before there was a pick.
pub data Choice { pick: Pick?, lost: List<LostRequest> }

data Contender { name: Text, standing: Standing, ends: Moment }

pub fn choose(state: State, viewer: Str, slot: Slot, now: Moment) -> Choice {
  claim if result.pick is some(pick) {
    is_behind(state, pick.campaign, now)
      and eligibility.may_show(state, pick.campaign, viewer, pick.position, now)
  }

  claim if result.pick is some(pick) {
    eligibility.fits_slot(state, pick.campaign, pick.position, slot) and pick.slot == slot
  }

  claim if state.sightings_match() and result.pick is some(pick) {
    eligibility.viewer_has_room(state, pick.campaign, viewer, pick.position, now)
  }

  claim if state.sightings_match() and result.pick is some(pick) {
    eligibility.is_in_turn(state, pick.campaign, viewer, pick.position, slot, now)
  }

  // If any campaign is eligible there's an ad, and it's from the one that outranks the others.
  claim if state.sightings_match() { is_winner(state, result.pick?.campaign, viewer, slot, now) }

  var visit = Visit(viewer, slot, now), lost = List<LostRequest>()
  contenders = ranked_contenders(state, now)
  for rank, contender in contenders {
    invariant if state.sightings_match() {
      every earlier in 0..rank {
        not eligibility.has_ad_for(state, contenders[earlier].name, viewer, slot, now)
      }
    }

    match visit.offer_from(state, contender.name) {
      :ad(position) => return Choice {
        pick: Pick { campaign: contender.name, position, slot },
        lost,
      }
      :blocked(obstacle) => lost.push(LostRequest { campaign: contender.name, obstacle })
      :passed_over => {}
    }
  }

  Choice { pick: none, lost }
}

// The winner is eligible, and outranks every other campaign that is. With no winner, none is.
pub spec fn is_winner(state: State, winner: Text?, viewer: Str, slot: Slot, now: Moment) -> Bool {
  name = winner else return every other: Text { not is_eligible(state, other, viewer, slot, now) }
  is_eligible(state, name, viewer, slot, now) and every other: Text {
    if other != name and is_eligible(state, other, viewer, slot, now) {
      outranks(state, name, other, now)
    }
  }
}

spec fn is_eligible(state: State, name: Str, viewer: Str, slot: Slot, now: Moment) -> Bool {
  is_behind(state, name, now) and eligibility.has_ad_for(state, name, viewer, slot, now)
}

// The campaign is on the air, and has fewer confirmed and pending than are due.
spec fn is_behind(state: State, name: Str, now: Moment) -> Bool {
  state.campaigns.row(name) is some(campaign)
    and pace.airs_at(campaign.plan, now)
    and taken(campaign) < pace.due_at(campaign.plan, now)
    and taken(campaign) < campaign.plan.total
}

spec fn taken(campaign: Campaign) -> Int { campaign.tally.confirmed + campaign.tally.pending }

// The first has taken a smaller share of what's due. A tie goes by their ends, and then their
// names.
spec fn outranks(state: State, first: Str, second: Str, now: Moment) -> Bool {
  a = state.campaigns.row(first) else return false
  b = state.campaigns.row(second) else return false
  lead = taken(b) * pace.due_at(a.plan, now) - taken(a) * pace.due_at(b.plan, now)
  if lead != 0 { return lead > 0 }
  if a.plan.ends != b.plan.ends { a.plan.ends < b.plan.ends } else { first < second }
}

spec fn Contender.is_true_of(self, state: State, now: Moment) -> Bool {
  is_behind(state, @name, now)
    and state.campaigns.row(@name) is some(campaign)
    and @standing.due == pace.due_at(campaign.plan, now)
    and @standing.taken == taken(campaign)
    and @ends == campaign.plan.ends
}

// Returns the campaigns that want an impression now, with the furthest behind first.
fn ranked_contenders(state: State, now: Moment) -> List<Contender> {
  claim every contender in result { is_behind(state, contender.name, now) }
  claim every name: Text {
    if is_behind(state, name, now) {
      any contender in result { contender.name == name }
    }
  }

  claim every later in 0..result.size {
    every earlier in 0..later {
      result[earlier].name == result[later].name
        or outranks(state, result[earlier].name, result[later].name, now)
    }
  }

  unfinished = state.campaigns.all_by(it => it.ends).after(now).keys()
  var contenders = unfinished.filter_map(name => as_contender(state, name, now))
  prove every contender in contenders { contender.is_true_of(state, now) }
  prove every name: Text {
    if is_behind(state, name, now) {
      any contender in contenders { contender.name == name }
    }
  }

  proof ranks_consistently(contenders)
  contenders.sort_with(goes_before)
  prove every contender in contenders { contender.is_true_of(state, now) }
  proof order_is_rank(state, now)
  contenders
}

// A campaign contends while it's on the air and behind its pace.
fn as_contender(state: State, name: Str, now: Moment) -> Contender? {
  claim (result is not none) == is_behind(state, name, now)
  claim if result is some(contender) { contender.name == name and contender.is_true_of(state, now) }

  campaign = state.campaigns.get(name) else panic("an index only has rows that exist")
  if not pace.is_on_air(campaign.plan, now) { return none }
  standing = pace.standing(campaign.plan, campaign.tally.taken(), now)
  if standing.behind_by() == 0 { return none }
  Contender { name, standing, ends: campaign.plan.ends }
}

fn goes_before(a: Contender, b: Contender) -> Bool {
  if a.standing.is_further_behind(b.standing) { return true }
  if b.standing.is_further_behind(a.standing) { return false }
  (a.ends, a.name[..]) < (b.ends, b.name[..])
}
