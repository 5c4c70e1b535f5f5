// These go to the millisecond, which a scene can't.
import ./channel { Channel }
import ./forecast { Flood }
import ./gauge { Gauge, Level, Thresholds }
import ./outlook { survey }
import ./pacing

fn at(time: Duration) -> Moment { Moment.epoch() + time }

// A mill, and a town 5 hours below it. A survey lists them in that order.
fn valley(channel: Channel = State {}.channel) -> State {
  var state = State { channel }
  thresholds = Thresholds { rise_mm: 300, flood_level_mm: 2_500 }
  for name in ["mill", "town"] {
    state.gauges.put(name, Gauge { thresholds })
    _ = pacing.install_radio(edit state, name, name, name, at(0h))
  }

  state.reaches.put(("mill", "town"), 300)
  state
}

// Returns whether the mill is then in a flood's path.
fn mill_reports(edit state: State, level_mm: Level, time: Duration) -> Bool {
  reading = Reading { at: at(time), level_mm, battery_percent: 90 }
  record(edit state, "mill", reading, "{level_mm}")
  _ = pacing.check_in(edit state, "mill", reading, 1)
  survey(state, reading.at)[0].flood is not none
}

test "a steady climb is seen at the fourth hourly call, whether calls drift later or earlier" {
  drift = each(200ms, -200ms)
  var state = valley()
  for call in 0..4 {
    expect mill_reports(edit state, 1_000 + 140 * call, 9h + (1h + drift) * call) == (call == 3)
  }

  expect survey(state, at(12h + drift * 3)).map(here => here.urgency) == [:flood, :watch]
  expect survey(state, at(15h))[1].flood
    == Flood { source: 0, arrives: at(16h + drift * 2), clears: at(48h + 23h + drift * 3) }
}

test "a reading is compared with those of the last 3 hours and one slot, and no older ones" {
  (slot_count, slot_seconds) = each((720, 5), (60, 60))
  beyond = each(0ms, 1ms, 1s)
  var state = valley(Channel { slot_count, slot_seconds })
  expect not mill_reports(edit state, 1_000, 9h) and not mill_reports(edit state, 1_200, 11h)
  expect mill_reports(edit state, 1_300, 12h + 1s * slot_seconds + beyond) == (beyond == 0ms)
}
