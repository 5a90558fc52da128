// The ad servers' routes.
import json { Json }
import server/http { Request, Response, SignedIn }
import server/jobs
import server/saved_state { Tx }
import server/verbs { Verbs }
import ./choice
import ./eligibility
import ./ledger
import ./losses
import ./plan { Formats, Name }
import ./slot { Slot, is_best_format }
import ./state { Impression, State, Status, database }

pub fn add_routes(edit router: http.Router<Text>) {
  router.write("POST /impressions", serve_ad)
  router.write("PUT /impressions/:id/outcome", put_outcome)
  router.background(() => {
    jobs.when_due(database, state => state.impressions.times(it => it.expires), expire)
  })
}

type Viewer = Text where 1 <= it.size <= 256, "must be 1 to 256 bytes"
data Question { viewer: Viewer, placement: Name?, formats: Formats? }
Question is Json { null_is_none = false }

data ImpressionView is Json {
  id: Text,
  campaign: Text,
  ad: Text,
  placement: Name?,
  format: Name?,
  chapter: Int?,  // counted from 1
  status: Status,
  confirm_by: Moment?,
}

fn view(id: Str, impression: Impression) -> ImpressionView {
  ImpressionView {
    id,
    campaign: impression.campaign,
    ad: impression.ad,
    placement: impression.placement,
    format: impression.format,
    chapter: if impression.is_chapter { impression.position + 1 } else { none },
    status: impression.status,
    confirm_by: if impression.status is :pending { impression.closes_at } else { none },
  }
}

// Choosing and reserving are one change, so two requests can't both take the last of anything.
fn serve_ad(caller: SignedIn<Text>, request: Request, question: Question) -> Response {
  Question { viewer, placement, formats } = question
  slot = Slot { placement, formats }
  database.write(request, caller, (state, tx) => {
    served = serve(edit state, edit tx, viewer, slot) else return http.empty(204)
    http.json_of(201, served)
  })
}

fn serve(edit state: State, edit tx: Tx, viewer: Str, slot: Slot) -> ImpressionView? {
  claim if (old state).sightings_match() {
    choice.is_winner(old state, result?.campaign, viewer, slot, old tx.now)
  }

  // The ad that's handed out is the one that the rules saw, as a new impression for this viewer.
  claim if result is some(reply) {
    (old state).impressions.row(reply.id) is none
      and state.impressions.row(reply.id) is some(saved)
      and saved.viewer == viewer
      and saved.campaign == reply.campaign
      and saved.ad == reply.ad
      and saved.placement == reply.placement
      and saved.format == reply.format
      and reply.confirm_by == saved.closes_at
  }

  // The ad is for the slot that was described, and is in a format that they both have.
  claim if result is some(reply) {
    reply.placement == slot.placement
      and (old state).campaigns.row(reply.campaign) is some(campaign)
      and any ad in campaign.plan.ads {
        ad == reply.ad and is_best_format(reply.format, slot, campaign.plan, ad)
      }
  }

  claim if (old state).sightings_match() and result is some(reply) {
    state.impressions.row(reply.id) is some(saved)
      and eligibility.is_in_turn(
        old state,
        reply.campaign,
        viewer,
        saved.position,
        slot,
        old tx.now,
      )
  }

  // A story's reply numbers the chapter after the viewer's confirmed ones. A rotation's has none.
  claim if result is some(reply) and (old state).campaigns.row(reply.campaign) is some(campaign) {
    seen = (old state).progress.row((viewer, reply.campaign))?.place() else 0
    match campaign.plan.order {
      :rotation => reply.chapter is none
      :story | :looping_story =>
        reply.chapter is some(chapter) and chapter - 1 == seen % campaign.plan.ads.size
    }
  }

  // A chapter is saved with its viewer's lap, so that confirming it moves them on in that lap
  // alone.
  claim if result is some(reply)
      and (old state).campaigns.row(reply.campaign) is some(campaign)
      and campaign.plan.order is not :rotation {
    seen = (old state).progress.row((viewer, reply.campaign))?.place() else 0
    state.impressions.row(reply.id) is some(saved)
      and saved.is_chapter
      and saved.lap == seen / campaign.plan.ads.size
  }

  // Asking never settles an impression, or takes one that isn't handed out.
  claim every other: Text {
    result?.id == other or state.impressions.row(other) == (old state).impressions.row(other)
  }

  chosen = choice.choose(state, viewer, slot, tx.now)
  for lost in chosen.lost { losses.record(edit state, lost, tx.now) }

  pick = try chosen.pick
  id = tx.new_id()
  view(id, ledger.reserve(edit state, id, pick, viewer, tx.now))
}

data Outcome is Json { appeared: Bool }

fn put_outcome(caller: SignedIn<Text>, request: Request, id: Str, outcome: Outcome) -> Response {
  database.write(request, caller, (state, tx) => {
    http.json_of(200, view(id, ledger.record_outcome(edit state, id, outcome.appeared, tx.now)))
  })
}

// The job waits for the disk after each change, while all of the 512 requests that may run at once
// can share one such wait. To keep ahead of them, each change also expires others that are overdue.
const expiry_batch_size = 1000

fn expire(edit state: State, edit tx: Tx, id: Str) {
  // The job never decides that an ad appeared, or that it didn't.
  claim every other: Text {
    status = state.impressions.row(other)?.status
    status == (old state).impressions.row(other)?.status or status is some(:expired)
  }

  ledger.expire(edit state, id, tx.now)
  ledger.expire_overdue(edit state, tx.now, expiry_batch_size)
}
