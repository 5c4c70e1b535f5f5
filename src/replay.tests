// These check that going through a gauge's readings again gives just what they gave as they came.
import random
import ./channel { Channel }
import ./gauge { Gauge, Level, Thresholds }
import ./pacing

type Minutes = Int where -300 <= it <= 300
type Hours = Int where -60 <= it <= 60
type Depth = Int where 0 <= it <= 6

// A negative wait sets the clock back.
type Step =
  | report(Depth)
  | pass_minutes(Minutes)
  | pass_hours(Hours)
  | set_thresholds(rise: Depth, flood_level: Depth?)
  | replace_radio(has_long_slots: Bool)

// A mill, and a town 5 hours below it.
type Valley { state: State = State {}, now: Moment = Moment.epoch(), calls: Int = 0 }

fn Valley.new() -> Valley {
  var valley = Valley {}
  thresholds = Thresholds { rise_mm: 300, flood_level_mm: 500 }
  for name in ["mill", "town"] { valley.state.gauges.put(name, Gauge { thresholds }) }
  valley.state.reaches.put(("mill", "town"), 300)
  valley.run(:replace_radio(false))
  valley
}

fn Valley.mill(self) -> Gauge { @state.gauges.get("mill") else panic("there's a mill") }

fn Valley.report(edit self, level_mm: Level) {
  @calls += 1
  reading = Reading { at: @now, level_mm, battery_percent: 90 }
  levels.record(edit @state, "mill", reading, @calls.zero_pad(9))
  _ = pacing.check_in(edit @state, "mill", reading, 1)
}

fn Valley.run(edit self, step: Step) {
  match step {
    :report(depth) => @report(depth * 100)
    :pass_minutes(minutes) => @now += 1m * minutes
    :pass_hours(hours) => @now += 1h * hours
    :set_thresholds(rise, flood_level) => {
      thresholds = Thresholds {
        rise_mm: rise * 100 + 100,
        flood_level_mm: flood_level.map(it => it * 100),
      }

      expect @state.gauges.update("mill", gauge => { gauge.thresholds = thresholds })
    }
    :replace_radio(has_long_slots) => {
      expect @state.gauges.update("mill", gauge => { gauge.radio = none })
      @state.channel = Channel {
        slot_count: 8,
        slot_seconds: if has_long_slots { 3_600 } else { 450 },
      }

      _ = pacing.install_radio(edit @state, "mill", "mill", "mill", @now)
    }
  }
}

// Makes the readings so far look as a release that kept no terms would have saved them.
fn Valley.make_readings_old(edit self) {
  for key in @state.readings.all().keys() {
    expect @state.readings.update(key, reading => { reading.terms = none })
  }

  expect @state.gauges.update("mill", gauge => { gauge.inherited = none })
}

// Generated lists are mostly too short to fill a window, or to hold several floods.
fn busy_steps(edit rng: random.Rng, count: Int) -> List<Step> {
  List.filled_by(count, _ => match rng.below(30) {
    0 => :set_thresholds(rng.below(4), Depth.of(3 + rng.below(6)))
    1 => :replace_radio(rng.below(2) == 0)
    2 => :pass_hours(rng.below(61))
    3 => :pass_minutes(-30 * rng.below(11))
    4..=5 => :pass_hours(rng.below(13))
    6..=15 => :pass_minutes(30 * rng.below(5))
    else => :report(rng.below(7))
  })
}

fn check_replays(old_steps: [Step], steps: [Step]) {
  var valley = Valley()
  for step in old_steps { valley.run(step) }
  valley.make_readings_old()
  for step in steps {
    valley.run(step)
    var replayed = copy valley
    judge_again(edit replayed.state, "mill")
    expect replayed.mill() == valley.mill()
  }
}

test "judging readings again changes nothing" (old_steps: List<Step>, steps: List<Step>) {
  check_replays(old_steps, steps)
}

test "judging a busy gauge's readings again changes nothing" (old_count: Depth, seed: u64) {
  var rng = random.new(seed)
  check_replays(busy_steps(edit rng, old_count * 3), busy_steps(edit rng, 80))
}
