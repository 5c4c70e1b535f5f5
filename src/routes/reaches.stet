// The routes by which hydrologists describe the river. A reach is a stretch along which water flows
// from one gauge to the next.
import error
import json { Json }
import server/http { Request, Response }
import server/verbs { Verbs }
import /src/access { Forecaster, Hydrologist }
import /src/gauge { Name }
import /src/state { database, TravelMinutes }

pub fn add_routes(edit router: http.Router<Text>) {
  router.read("GET /reaches", list)
  router.write("PUT /reaches/:from/:to", put)
  router.write("DELETE /reaches/:from/:to", remove)
}

data ReachView is Json { from: Name, to: Name, travel_minutes: TravelMinutes }
data Reaches is Json { reaches: List<ReachView> }

fn list(_: Forecaster, request: Request) -> Reaches {
  rows = database.read(request, state => state.reaches.all().to_list())
  Reaches {
    reaches: rows.map((((from, to), travel_minutes)) => ReachView { from, to, travel_minutes }),
  }
}

data Description is Json { travel_minutes: TravelMinutes }

fn put(by: Hydrologist, request: Request, from: Name, to: Name, sent: Description) -> Response {
  database.write(request, by.caller, (state, _) => {
    if not state.gauges.has(from) or not state.gauges.has(to) { fail error.not_found() }
    existed = state.reaches.has((from, to))
    state.reaches.put((from, to), sent.travel_minutes)
    view = ReachView { from, to, travel_minutes: sent.travel_minutes }
    http.json_of(if existed { 200 } else { 201 }, view)
  })
}

fn remove(by: Hydrologist, request: Request, from: Name, to: Name) -> Response {
  database.write(request, by.caller, (state, _) => {
    if not state.reaches.has((from, to)) { fail error.not_found() }
    state.reaches.remove((from, to))
    http.empty(204)
  })
}
