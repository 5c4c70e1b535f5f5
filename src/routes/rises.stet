// The route that lists every rise on the river. A gauge shows only its first flood, so there one
// can hide another.
import json { Json }
import server/http { Request }
import server/verbs { Verbs }
import /src/access { Forecaster }
import /src/gauge { Name }
import /src/state { database, State }

pub fn add_routes(edit router: http.Router<Text>) { router.read("GET /rises", list) }

data RiseView { source: Name, began: Moment, until: Moment, is_lost: Bool }

fn views(state: State, now: Moment) -> List<RiseView> {
  river = state.river() else panic("the saved river has no loop")
  var listed = List<RiseView>()
  for position, (source, gauge) in state.gauges.all().to_list() {
    rises = gauge.presumed_rises(state.channel, now)
    if rises.is_empty() { continue }
    travel = river.travel_from(position)
    for i, rise in rises {
      if not rise.has_yet_to_clear(travel, now) { continue }
      is_lost = i == rises.size - 1 and gauge.is_lost(state.channel, now)
      listed.push(RiseView { source, began: rise.began, until: rise.last_seen, is_lost })
    }
  }

  listed.sort_by(view => (view.began, view.source[..]))
  listed
}

data Rises is Json { rises: List<RiseView> }

fn list(_: Forecaster, request: Request) -> Rises {
  now = Clock.now()
  Rises { rises: database.read(request, state => views(state, now)) }
}
