// The planners' routes for groups of near-identical ads.
import error
import server/http { Request, Response, Staff }
import server/verbs { Verbs }
import ./plan { Group, Name }
import ./state { database }

pub fn add_routes(edit router: http.Router<Text>) {
  router.read("GET /groups/:name", show)

  // allow(mass-assignment): a planner sets every field of a group.
  router.write("PUT /groups/:name", put)
  router.write("DELETE /groups/:name", remove)
}

fn show(_: Staff<Text>, request: Request, name: Name) -> Group {
  database.read(request, state => error.found(state.groups.get(name)))
}

fn put(planner: Staff<Text>, request: Request, name: Name, group: Group) -> Response {
  database.write(request, planner, (state, _) => {
    status: u16 = if state.groups.has(name) { 200 } else { 201 }
    state.groups.put(name, group)
    http.json_of(status, group)
  })
}

fn remove(planner: Staff<Text>, request: Request, name: Name) -> Response {
  database.write(request, planner, (state, _) => {
    if not state.groups.has(name) { fail error.not_found() }
    state.groups.remove(name)
    http.empty(204)
  })
}
