// The routes by which hydrologists strike out bad readings.
import error
import json { Json }
import server/http { Request, Response }
import server/verbs { Verbs }
import /src/access { Forecaster, Hydrologist }
import /src/gauge { Name }
import /src/state { database }
import /src/strike { Reason, Span, Strike }
import /src/striking

pub fn add_routes(edit router: http.Router<Text>) {
  router.read("GET /gauges/:name/strikes", list)

  // These hold all of a gauge's readings at once, and this is enough for about 2 million.
  router.with(http.Options { memory: 320 << 20 }, group => {
    group.write("PUT /gauges/:name/strikes/:label", put)
    group.write("DELETE /gauges/:name/strikes/:label", undo)
  })
}

data StrikeView { label: Name, from: Moment, through: Moment?, reason: Reason, by: Text }
StrikeView is Json { writes_null = true }

fn StrikeView.of(label: Name, strike: Strike) -> StrikeView {
  Strike { span, reason, by } = strike
  StrikeView { label, from: span.from, through: span.through, reason, by }
}

data Strikes is Json { strikes: List<StrikeView> }

fn list(_: Forecaster, request: Request, name: Name) -> Strikes {
  rows = database.read(request, state => {
    if not state.gauges.has(name) { fail error.not_found() }
    state.strikes.all().under(name).to_list()
  })

  views = rows.map((((_, label), strike)) => StrikeView.of(label, strike))
  Strikes { strikes: views.sorted_by(view => (view.from, view.label[..])) }
}

data Description is Json { from: Moment, through: Moment? = none, reason: Reason }

fn put(by: Hydrologist, request: Request, name: Name, label: Name, sent: Description) -> Response {
  if sent.through is some(end) and end < sent.from {
    fail error.bad_request("`through` can't be before `from`.")
  }

  span = Span { from: sent.from, through: sent.through }
  database.write(request, by.caller, (state, tx) => {
    existed = state.strikes.has((name, label))
    strike = Strike { span, reason: sent.reason, by: tx.user_id }
    striking.put(edit state, name, label, strike)
    http.json_of(if existed { 200 } else { 201 }, StrikeView.of(label, strike))
  })
}

fn undo(by: Hydrologist, request: Request, name: Name, label: Name) -> Response {
  database.write(request, by.caller, (state, _) => {
    striking.undo(edit state, name, label)
    http.empty(204)
  })
}
