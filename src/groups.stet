// The planners' routes for groups of near-identical ads.
import error
import server/http { Request, Response, Staff }
import server/verbs { Verbs }
import ./plan { Group, Name }
import ./state { State, database }

pub fn add_routes(edit router: http.Router<Text>) {
  router.read("GET /groups/:name", show)

  // allow(mass-assignment): a planner sets every field of a group.
  router.write("PUT /groups/:name", put)
  router.write("DELETE /groups/:name", remove)
}

fn show(_: Staff<Text>, request: Request, name: Name) -> Group {
  database.read(request, state => error.found(state.groups.get(name)))
}

fn put(planner: Staff<Text>, request: Request, name: Name, group: Group) -> Response {
  database.write(request, planner, (state, _) => {
    status: u16 = if state.groups.has(name) { 200 } else { 201 }
    save_group(edit state, name, group)
    http.json_of(status, group)
  })
}

// A request checks every group of the ad that it serves, and all other requests wait for it.
const max_groups_per_ad = 100

// Adds a group, or replaces it.
fn save_group(edit state: State, name: Name, group: Group) {
  claim succeeds == every ad in group.ads {
    ((old state).groups.row(name) is some(was) and was.lists(ad))
      or (old state).groups.rows_with(it => it.ad, ad).size() < 100
  }

  claim if succeeds { state.groups.row(name) == group } else { identical(state, old state) }

  was = state.groups.get(name)
  for ad in group.ads {
    if was is some(saved) and saved.ads.has(ad) { continue }
    if state.groups.count_by(it => it.ad, ad) >= max_groups_per_ad {
      fail error.conflict(
        "It adds an ad that's already in 100 or more other groups.",
        code: "too_many_groups",
      )
    }
  }

  state.groups.put(name, group)
}

fn remove(planner: Staff<Text>, request: Request, name: Name) -> Response {
  database.write(request, planner, (state, _) => {
    if not state.groups.has(name) { fail error.not_found() }
    state.groups.remove(name)
    http.empty(204)
  })
}
