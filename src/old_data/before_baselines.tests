import /src/fixtures { at, mill_and_town, mill_in, take_call }
import /src/gauge { Level }
import /src/pacing
import /src/replay

// The mill's rises after a replay, if these levels at these times were saved before baselines.
fn replayed(readings: [(Level, Duration)]) -> List<Rise> {
  var state = mill_and_town(flood_level_mm: 2_500)
  _ = pacing.install_radio(edit state, "mill", "mill", "mill", at(0h))
  for (level_mm, time) in readings { _ = take_call(edit state, "mill", at(time), level_mm) }
  for key in state.readings.all().keys() {
    expect state.readings.update(key, reading => {
      if edit reading.terms is some(terms) { terms.baseline_by = none }
    })
  }

  replay.judge_again(edit state, "mill")
  mill_in(state).rises
}

fn one_rise(began: Duration, last_seen: Duration) -> List<Rise> {
  [Rise { began: at(began), last_seen: at(last_seen) }]
}

test "a reading from before baselines is compared with its window, and has no baseline" {
  expect replayed([(1_000, 0h), (1_200, 2h), (1_300, 3h + 5s)]) == one_rise(2h, 3h + 5s)
  expect replayed([(1_000, 0h), (1_200, 2h), (1_299, 3h + 5s)]).is_empty()
  expect replayed([(1_000, 0h), (1_200, 2h), (1_300, 3h + 6s)]).is_empty()
}

test "if its window is empty, it's compared with the last reading, however old" {
  expect replayed([(1_000, 0h), (1_300, 72h)]) == one_rise(0h, 72h)
  expect replayed([(1_000, 0h), (1_001, 1h), (1_300, 72h)]).is_empty()
}

test "high water from before baselines began at the last reading, or at once if there's none" {
  expect replayed([(2_499, 0h), (2_500, 72h)]) == one_rise(0h, 72h)
  expect replayed([(2_500, 1h)]) == one_rise(1h, 1h)
}
