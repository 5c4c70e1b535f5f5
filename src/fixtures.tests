// What's shared by the tests that work on plain values, without a server.
import ./calls
import ./gauge { Gauge, Level, Name, Percent, Reading, Thresholds }
import ./pacing { Instruction }
import ./state { State }

pub fn at(time: Duration) -> Moment { Moment.epoch() + time }

// A mill, and a town 5 hours below it, with no radios yet. A survey lists them in that order.
pub fn mill_and_town(flood_level_mm: Level) -> State {
  var state = State {}
  thresholds = Thresholds { rise_mm: 300, flood_level_mm }
  for name in ["mill", "town"] { state.gauges.put(name, Gauge { thresholds }) }
  state.reaches.put(("mill", "town"), 300)
  state
}

pub fn mill_in(state: State) -> Gauge { state.gauges.get("mill") else panic("there's a mill") }

// Takes a call from the gauge's radio, as the route does.
pub fn take_call(
  edit state: State,
  name: Name,
  now: Moment,
  level_mm: Level,
  battery_percent: Percent = 90,
  following: Int = 1,
) -> Instruction {
  reading = Reading { at: now, level_mm, battery_percent }
  id = state.readings.size().zero_pad(9)
  calls.answer(edit state, name, reading, id, following)
}
