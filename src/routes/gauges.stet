// The routes by which hydrologists say where the river is measured.
import json { Json }
import server/http { Request, Response }
import server/verbs { Verbs }
import /src/access { Hydrologist }
import /src/gauge { Gauge, Level, Name, RiseSize, Thresholds }
import /src/state { database }

pub fn add_routes(edit router: http.Router<Text>) { router.write("PUT /gauges/:name", put) }

data Description is Json { rise_mm: RiseSize = 300, flood_level_mm: Level? = none }

fn put(by: Hydrologist, request: Request, name: Name, sent: Description) -> Response {
  thresholds = Thresholds { rise_mm: sent.rise_mm, flood_level_mm: sent.flood_level_mm }
  database.write(request, by.caller, (state, _) => {
    existed = state.gauges.update(name, gauge => { gauge.thresholds = thresholds })
    if not existed { state.gauges.insert(name, Gauge { thresholds }) }
    http.json_of(if existed { 200 } else { 201 }, sent)
  })
}
