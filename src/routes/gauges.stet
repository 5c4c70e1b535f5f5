// The routes that say where the river is measured, and show how things stand there.
import error
import json { Json }
import server/http { Request, Response }
import server/verbs { Verbs }
import /src/access { Forecaster, Hydrologist }
import /src/channel { Channel, Slot }
import /src/gauge { Gauge, Level, Name, RiseSize, Thresholds }
import /src/outlook { Outlook, survey }
import /src/routes/readings { ReadingView }
import /src/sharing { Urgency }
import /src/state { database, State }

pub fn add_routes(edit router: http.Router<Text>) {
  router.read("GET /gauges", list)
  router.read("GET /gauges/:name", show)
  router.write("PUT /gauges/:name", put)
  router.write("DELETE /gauges/:name", remove)
}

data FloodView { source: Name, arrives: Moment, clears: Moment }

data RadioView {
  id: Text,
  latest: ReadingView?,
  is_silent: Bool,
  is_covering: Bool,
  wanted_pace: Int,
  instruction: Int,
  is_confirmed: Bool,
  slots: List<Slot>,
  releasing: List<Slot>,
  next_call: Moment,
  is_late: Bool,
}

RadioView is Json { writes_null = true }

fn radio_view(here: Outlook, channel: Channel, now: Moment) -> RadioView? {
  radio = try here.gauge.radio
  demand = try here.demand()
  next_call = channel.next_start(radio.schedule.sure_slots(), now)
  RadioView {
    id: radio.id,
    latest: radio.latest.map(reading => ReadingView.of(reading, here.gauge.is_latest_struck)),
    is_silent: here.is_silent,
    is_covering: here.is_covering,
    wanted_pace: demand.wanted,
    instruction: radio.schedule.issued,
    is_confirmed: radio.schedule.confirmed == radio.schedule.issued,
    slots: radio.schedule.slots().sorted(),
    releasing: radio.schedule.releasing().sorted(),
    next_call,
    is_late: demand.pace < demand.wanted
      and here.flood is some(flood)
      and flood.arrives < next_call,
  }
}

data GaugeView {
  name: Name,
  rise_mm: RiseSize,
  flood_level_mm: Level?,
  urgency: Urgency,
  flood: FloodView?,
  radio: RadioView?,
  swapped_out: List<Text>,
}

GaugeView is Json { writes_null = true }

fn views(state: State, now: Moment) -> List<GaugeView> {
  outlooks = survey(state, now)
  outlooks.map(here => GaugeView {
    name: here.name,
    rise_mm: here.gauge.thresholds.rise_mm,
    flood_level_mm: here.gauge.thresholds.flood_level_mm,
    urgency: here.urgency,
    flood: here.flood.map(flood => FloodView {
      source: outlooks[flood.source].name,
      arrives: flood.arrives,
      clears: flood.clears,
    }),
    radio: radio_view(here, state.channel, now),
    swapped_out: here.gauge.swapped_out.map(radio => radio.id),
  })
}

data Gauges is Json { gauges: List<GaugeView> }

fn list(_: Forecaster, request: Request) -> Gauges {
  now = Clock.now()
  Gauges { gauges: database.read(request, state => views(state, now)) }
}

fn show(_: Forecaster, request: Request, name: Name) -> GaugeView {
  now = Clock.now()
  database.read(request, state => {
    if not state.gauges.has(name) { fail error.not_found() }
    views(state, now)[state.position_of(name)]
  })
}

data Description is Json { rise_mm: RiseSize = 300, flood_level_mm: Level? = none }

fn put(by: Hydrologist, request: Request, name: Name, sent: Description) -> Response {
  thresholds = Thresholds { rise_mm: sent.rise_mm, flood_level_mm: sent.flood_level_mm }
  database.write(request, by.caller, (state, _) => {
    existed = state.gauges.update(name, gauge => { gauge.thresholds = thresholds })
    if not existed { state.gauges.insert(name, Gauge { thresholds }) }
    http.json_of(if existed { 200 } else { 201 }, sent)
  })
}

// This is for a gauge that was added by mistake. One that has reported stays, with its readings.
fn remove(by: Hydrologist, request: Request, name: Name) -> Response {
  database.write(request, by.caller, (state, _) => {
    gauge = error.found(state.gauges.get(name))
    is_in_use = gauge.has_any_radio()
      or state.reaches.all().keys().any(((from, to)) => from == name or to == name)
      or state.readings.all().under(name).limit(1).count() > 0
      or state.strikes.all().under(name).limit(1).count() > 0

    if is_in_use {
      fail error.conflict("The gauge has a radio, reaches, readings or strikes.", code: "in_use")
    }

    state.gauges.remove(name)
    http.empty(204)
  })
}
