// These break on purpose the rules that no request can, so that it's noticed if one is weakened.
import ./gauge { Radio, SwappedOut, Thresholds }

fn gauge_with(id: Str, schedule: Schedule) -> Gauge {
  Gauge {
    thresholds: Thresholds { rise_mm: 1, flood_level_mm: none },
    radio: Radio { id, token_hash: id, schedule, installed_at: Moment.epoch() },
  }
}

// It holds slots 0 and 5, and has been told to release 5.
fn releasing() -> Schedule {
  var schedule = Schedule(0)
  for pace in [2, 1] { schedule.set_pace(pace, State {}.channel, [5]) }
  schedule
}

// Whether a gauge whose radio is releasing a slot may be replaced by this one, or removed.
fn may_become(gauge: Gauge?) -> Bool { may_change(gauge_with("a", releasing()), gauge) }

fn may_change(was: Gauge, gauge: Gauge?) -> Bool {
  var before = State {}
  before.gauges.put("a", was)
  var after = copy before, tx = saved_state.fake_tx("", Moment.epoch())
  if gauge is some(new) { after.gauges.put("a", new) } else { after.gauges.remove("a") }
  saved_state.run_rules(before, after, edit tx)
  tx.broken_rule is none
}

test "a slot is held until its release is confirmed" {
  var confirmed = releasing()
  confirmed.confirm(3)
  expect may_become(gauge_with("a", confirmed))
  expect not may_become(gauge_with("a", Schedule(0)))
}

test "a radio is dropped only on a hydrologist's word that it's off" {
  bare = Gauge { ..gauge_with("a", releasing()), radio: none }
  expect may_become(Gauge { ..bare, confirmed_off: "a" })
  expect not may_become(bare) and not may_become(Gauge { ..bare, confirmed_off: "earlier" })
  expect not may_become(none) and not may_become(gauge_with("another", releasing()))
  expect may_become(Gauge { ..gauge_with("another", releasing()), confirmed_off: "a" })
}

// It has radio b in slot 9, and radio a was swapped out with these slots.
fn swapped(held: List<Slot>) -> Gauge {
  Gauge { ..gauge_with("b", Schedule(9)), swapped_out: [SwappedOut { id: "a", held }] }
}

test "a swapped-out radio keeps all of its slots until it's confirmed off" {
  expect may_become(swapped([0, 5])) and not may_become(swapped([0]))

  without = gauge_with("b", Schedule(9))
  expect may_change(swapped([0, 5]), Gauge { ..without, confirmed_off: "a" })
  expect not may_change(swapped([0, 5]), Gauge { ..without, confirmed_off: "b" })
  expect not may_change(swapped([0, 5]), swapped([0]))
  expect not may_change(Gauge { ..swapped([0, 5]), radio: none }, none)
}

test "a swapped-out radio's slot can't be saved for another gauge" {
  var state = State {}
  state.gauges.put("a", Gauge { ..swapped([0, 5]), radio: none })
  expect state.gauges.has_conflict("c", gauge_with("c", Schedule(5)))
}

test "a slot that's being released can't be saved for another gauge" {
  var state = State {}
  state.gauges.put("a", gauge_with("a", releasing()))
  expect state.gauges.has_conflict("b", gauge_with("b", Schedule(5)))
  expect not state.gauges.has_conflict("b", gauge_with("b", Schedule(6)))
}
