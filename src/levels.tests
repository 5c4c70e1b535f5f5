// These go to the millisecond, which a scene can't.
import random
import ./channel { SlotSeconds }
import ./fixtures { at, mill_and_town, mill_in, take_call }
import ./forecast { Flood, Rise }
import ./gauge { Level }
import ./outlook { survey }
import ./pacing
import ./replay

// The mill and the town, each with a radio.
fn valley(channel: Channel = State {}.channel) -> State {
  var state = mill_and_town(flood_level_mm: 2_500)
  state.channel = channel
  for name in ["mill", "town"] {
    _ = pacing.install_radio(edit state, name, name, name, at(0h))
  }

  state
}

// Returns whether the mill is then in a flood's path.
fn mill_reports(edit state: State, level_mm: Level, time: Duration) -> Bool {
  _ = take_call(edit state, "mill", at(time), level_mm)
  survey(state, at(time))[0].flood is not none
}

test "a steady climb is seen at the fourth hourly call, whether calls drift later or earlier" {
  drift = each(200ms, -200ms)
  var state = valley()
  for call in 0..4 {
    expect mill_reports(edit state, 1_000 + 140 * call, 9h + (1h + drift) * call) == (call == 3)
  }

  expect survey(state, at(12h + drift * 3)).map(here => here.urgency) == [:flood, :watch]
  expect survey(state, at(15h))[1].flood
    == Flood { source: 0, arrives: at(16h + drift * 2), clears: at(48h + 23h + drift * 3) }
}

test "a reading is compared with those of the last 3 hours and one slot, and none before its baseline" {
  (slot_count, slot_seconds) = each((720, 5), (60, 60))
  beyond = each(0ms, 1ms, 1s)
  var state = valley(Channel { slot_count, slot_seconds })
  expect not mill_reports(edit state, 1_000, 9h) and not mill_reports(edit state, 1_200, 9h + 1s)
  expect mill_reports(edit state, 1_300, 12h + 1s * slot_seconds + beyond) == (beyond == 0ms)
}

test "a slow climb is never a rise, even if every other call comes late in its slot" {
  delay = each(0s, 4s)
  var state = valley()
  for hour in 0..=12 {
    expect not mill_reports(edit state, 1_000 + 99 * hour, 1h * hour + delay * (hour % 2))
  }
}

test "a reading's baseline is the last that's at least 3 hours less one slot old" {
  late = each(0ms, 1ms, 1s)
  var state = valley()
  expect not mill_reports(edit state, 1_000, 0h)
  expect not mill_reports(edit state, 1_100, 1h + 5s + late)
  expect mill_reports(edit state, 1_300, 4h) == (late > 0ms)
  if late > 0ms {
    expect mill_in(state).rises == [Rise { began: at(1h + 5s + late), last_seen: at(4h) }]
  }
}

test "a reading is compared with one that's 48 hours old, and with none that's older" {
  beyond = each(0ms, 1ms, 1s)
  var state = valley()
  expect not mill_reports(edit state, 1_000, 0h)
  expect mill_reports(edit state, 1_300, 48h + beyond) == (beyond == 0ms)
  if beyond == 0ms {
    expect mill_in(state).rises == [Rise { began: at(0h), last_seen: at(48h) }]
  }
}

type Thousandths = Int where 0 <= it < 1_000

// The call in the middle leaves the first as the only one that's low enough.
test "where in their slots calls arrive never hides a rise between slots up to 3 hours apart" (
  slot_seconds: SlotSeconds,
  slots_short: u8,
  first_delay: Thousandths,
  last_delay: Thousandths,
) {
  slot_time = 1s * slot_seconds
  most_slots = 3 * 3_600 / slot_seconds
  slots_apart = each(most_slots, max(most_slots - slots_short, 2))
  var state = valley(Channel { slot_count: 720, slot_seconds })
  expect not mill_reports(edit state, 1_000, slot_time * first_delay / 1_000)
  expect not mill_reports(edit state, 1_001, slot_time)
  expect mill_reports(edit state, 1_300, slot_time * slots_apart + slot_time * last_delay / 1_000)
}

data Call { time: Duration, level_mm: Level }

// Calls with any number lost between them, all below the flood level. Many come just as an earlier
// one reaches an age that matters, or a millisecond to either side.
fn patchy_calls(slot_time: Duration, seed: u64) -> List<Call> {
  var rng = random.new(seed), calls = List<Call>(), time = 0s
  ages = [3h - slot_time, 3h + slot_time, 48h]
  for _ in 0..40 {
    calls.push(Call { time, level_mm: 100 * rng.below(5) })
    earlier = calls[max(calls.size - 1 - rng.below(3), 0)]
    time = match rng.below(8) {
      0..=2 => max(time, earlier.time + ages[rng.below(3)] + 1ms * (rng.below(3) - 1))
      3 => time + 1h * rng.below(100)
      else => time + 30m * rng.below(7)
    }
  }

  calls
}

// Returns whether the reading counted as a rise.
fn mill_sees_rise(edit state: State, call: Call) -> Bool {
  _ = mill_reports(edit state, call.level_mm, call.time)
  mill_in(state).is_rising == true
}

test "however many calls are lost, 300 mm above a baseline of up to 48 hours ago is a rise" (
  slot_seconds: SlotSeconds,
  seed: u64,
) {
  var state = valley(Channel { slot_count: 720, slot_seconds })
  calls = patchy_calls(1s * slot_seconds, seed)
  for i, call in calls {
    is_rise = mill_sees_rise(edit state, call)
    baseline =
      calls[..i].last_where(it => call.time - it.time >= 3h - 1s * slot_seconds) else continue
    if call.time - baseline.time <= 48h and call.level_mm - baseline.level_mm >= 300 {
      expect is_rise
    }
  }
}

test "a rise rests on a reading of the last 48 hours" (slot_seconds: SlotSeconds, seed: u64) {
  var state = valley(Channel { slot_count: 720, slot_seconds })
  calls = patchy_calls(1s * slot_seconds, seed)
  for i, call in calls {
    if not mill_sees_rise(edit state, call) { continue }
    expect calls[..i].any(it => call.time - it.time <= 48h and call.level_mm - it.level_mm >= 300)
  }
}

test "judging patchy calls again gives what they gave as they came" (
  slot_seconds: SlotSeconds,
  seed: u64,
) {
  var state = valley(Channel { slot_count: 720, slot_seconds })
  for call in patchy_calls(1s * slot_seconds, seed) {
    _ = mill_sees_rise(edit state, call)
    var replayed = copy state
    replay.judge_again(edit replayed, "mill")
    expect mill_in(replayed) == mill_in(state)
  }
}
