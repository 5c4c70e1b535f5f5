// The route by which gauges report, and the one that lists what they've reported.
import error
import json { Json }
import server/http { Request, Response }
import server/rate
import server/verbs { Verbs }
import /src/access { Forecaster, RadioCaller }
import /src/calls
import /src/gauge { Level, Name, Percent, Reading }
import /src/state { database }

pub fn add_routes(edit router: http.Router<Text>) {
  // A radio may hang up when its slot ends, and its reading still counts.
  router.with(http.Options { slow: :finish }, group => group.write("POST /check-ins", check_in))
  router.read("GET /gauges/:name/readings", list)
}

// This is written as JSON's other whole numbers are, but may be too large for an Int.
type WholeNumber = json.Number
  where it.source.trim_prefix("-").trim_suffix(".0").bytes.all(c => c.is_digit()),
    "must be a whole number"

// A bad battery figure is no reason to lose the level that came with it.
fn percent_in(figure: WholeNumber?) -> Percent? {
  number = try figure
  Percent.of(try number.source.trim_suffix(".0").to_int())
}

// `following` is the number of the instruction that the radio is using.
data CheckIn is Json { level_mm: Level, battery_percent: WholeNumber? = none, following: Size }

// This is twice what the shortest slots allow, so it only stops a radio that has gone wrong.
const call_rate = rate.Rate { name: "check-ins", n: 120, per: 1m }

fn check_in(by: RadioCaller, request: Request, sent: CheckIn) -> Response {
  rate.enforce(call_rate, by.caller.id)
  database.write(request, by.caller, (state, tx) => {
    name = by.gauge_name(state)
    battery_percent = percent_in(sent.battery_percent)
    reading = Reading { at: tx.now, level_mm: sent.level_mm, battery_percent }
    http.json_of(200, calls.answer(edit state, name, reading, tx.new_id(), sent.following))
  })
}

type PageSize = Int where 1 <= it <= 1_000
data Wanted is http.Query { from: Text = "", limit: PageSize = 100 }

pub data ReadingView { at: Moment, level_mm: Level, battery_percent: Percent?, is_struck: Bool }
pub ReadingView is Json { writes_null = true }

pub fn ReadingView.of(reading: Reading, is_struck: Bool) -> ReadingView {
  ReadingView {
    at: reading.at,
    level_mm: reading.level_mm,
    battery_percent: reading.battery_percent,
    is_struck,
  }
}

data Readings { readings: List<ReadingView>, next: Text? }
Readings is Json { writes_null = true }

fn list(_: Forecaster, request: Request, name: Name, wanted: Wanted) -> Readings {
  database.read(request, state => {
    if not state.gauges.has(name) { fail error.not_found() }
    struck = state.struck_at(name)
    newest_first = state.readings.all().under(name).reversed()
    page = newest_first.page(
      wanted.from,
      wanted.limit,
      (_, reading) => some(ReadingView.of(reading, struck.holds(reading.at))),
    )
    Readings { readings: page.items, next: page.next }
  })
}
