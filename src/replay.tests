// These check that going through a gauge's readings again gives just what they gave as they came,
// whatever the strikes, the thresholds, the channel and the clock have done.
import error
import random
import ./channel { Channel }
import ./fixtures { at, mill_and_town, mill_in, take_call }
import ./forecast { Rise }
import ./gauge { Level, Thresholds }
import ./pacing
import ./strike { Span, Strike }
import ./striking

type Minutes = Int where -300 <= it <= 300
type Hours = Int where -60 <= it <= 60
type Depth = Int where 0 <= it <= 6
type Label = Int where 0 <= it <= 2

// A negative wait sets the clock back.
type Step =
  | report(Depth)
  | pass_minutes(Minutes)
  | pass_hours(Hours)
  | set_thresholds(rise: Depth, flood_level: Depth?)
  | replace_radio(has_long_slots: Bool)
  | strike(label: Label, from_now: Minutes, hours: Depth?)
  | undo(Label)

// The mill and the town, with a radio at the mill.
type Valley { state: State, now: Moment = at(0h) }

fn Valley.new() -> Valley {
  var valley = Valley { state: mill_and_town(flood_level_mm: 500) }
  valley.run(:replace_radio(false))
  valley
}

fn Valley.report(edit self, level_mm: Level) { _ = take_call(edit @state, "mill", @now, level_mm) }

fn Valley.run(edit self, step: Step) {
  match step {
    :report(depth) => @report(depth * 100)
    :pass_minutes(minutes) => @now += 1m * minutes
    :pass_hours(hours) => @now += 1h * hours
    :set_thresholds(rise, flood_level) => {
      thresholds = Thresholds {
        rise_mm: rise * 100 + 100,
        flood_level_mm: flood_level.map(it => it * 100),
      }

      expect @state.gauges.update("mill", gauge => { gauge.thresholds = thresholds })
    }
    :replace_radio(has_long_slots) => {
      expect @state.gauges.update("mill", gauge => { gauge.radio = none })
      @state.channel = Channel {
        slot_count: 8,
        slot_seconds: if has_long_slots { 3_600 } else { 450 },
      }

      _ = pacing.install_radio(edit @state, "mill", "mill", "mill", @now)
    }
    :strike(label, from_now, hours) => {
      from = @now + 1m * from_now
      span = Span { from, through: hours.map(length => from + 1h * length) }
      strike = Strike { span, reason: "bad", by: "hana" }
      striking.put(edit @state, "mill", "{label}", strike) catch error.Error { status: 409, .. } {
        expect @state.readings.all().values().any(it => it.terms is none and span.holds(it.at))
      }
    }
    :undo(label) => if @state.strikes.has(("mill", "{label}")) {
      striking.undo(edit @state, "mill", "{label}")
    }
  }
}

// Makes the readings so far look as if they were from before strikes.
fn Valley.make_readings_old(edit self) {
  for key in @state.readings.all().keys() {
    expect @state.readings.update(key, reading => { reading.terms = none })
  }

  expect @state.gauges.update("mill", gauge => { gauge.inherited = none })
}

// Generated lists are mostly too short to fill a window, or to hold several floods.
fn busy_steps(edit rng: random.Rng, count: Int) -> List<Step> {
  List.filled_by(count, _ => match rng.below(35) {
    0 => :set_thresholds(rng.below(4), Depth.of(3 + rng.below(6)))
    1 => :replace_radio(rng.below(2) == 0)
    2 => :pass_hours(rng.below(61))
    3 => :pass_minutes(-30 * rng.below(11))
    4..=5 => :pass_hours(rng.below(13))
    6..=15 => :pass_minutes(30 * rng.below(5))
    16..=18 => :strike(rng.below(3), 30 * (rng.below(13) - 10), Depth.of(rng.below(8)))
    19..=20 => :undo(rng.below(3))
    else => :report(rng.below(7))
  })
}

fn Step.is_about_strikes(self) -> Bool { self is :strike(_, _, _) | :undo(_) }

// The valley as the release before strikes would have left it after these steps.
fn upgraded_valley(old_steps: [Step]) -> Valley {
  var valley = Valley()
  for step in old_steps {
    if not step.is_about_strikes() { valley.run(step) }
  }

  valley.make_readings_old()
  valley
}

fn check_replays(old_steps: [Step], steps: [Step]) {
  var valley = upgraded_valley(old_steps)
  for step in steps {
    valley.run(step)
    var replayed = copy valley
    judge_again(edit replayed.state, "mill")
    expect mill_in(replayed.state) == mill_in(valley.state)
  }
}

test "judging readings again changes nothing" (old_steps: List<Step>, steps: List<Step>) {
  check_replays(old_steps, steps)
}

test "judging a busy gauge's readings again changes nothing" (old_count: Depth, seed: u64) {
  var rng = random.new(seed)
  check_replays(busy_steps(edit rng, old_count * 3), busy_steps(edit rng, 80))
}

fn Valley.rises(self) -> List<Rise> { mill_in(@state).presumed_rises(@state.channel, @now) }

test "once its strikes are undone, a gauge has the rises of one that never had any" (
  old_count: Depth,
  seed: u64,
) {
  var rng = random.new(seed)
  var valley = upgraded_valley(busy_steps(edit rng, old_count * 3)), untouched = copy valley
  for step in busy_steps(edit rng, 80) {
    valley.run(step)
    if not step.is_about_strikes() { untouched.run(step) }

    var undone = copy valley
    for label in 0..=2 { undone.run(:undo(label)) }
    expect undone.rises() == untouched.rises()
  }
}

test "the rises are the same whatever levels the struck readings have" (level: Level, seed: u64) {
  var rng = random.new(seed), valley = Valley()
  for step in busy_steps(edit rng, 80) {
    var altered = copy valley
    valley.run(step)
    struck = valley.state.struck_at("mill")
    for key in altered.state.readings.all().keys() {
      if not struck.holds(key.1) { continue }
      expect altered.state.readings.update(key, reading => { reading.level_mm = level })
    }

    if step is :report(_) and struck.holds(valley.now) {
      altered.report(level)
    } else {
      altered.run(step)
    }

    expect altered.rises() == valley.rises()
  }
}

// Returns a valley whose first rise was forgotten at its second, 12 hours later.
fn valley_with_two_rises() -> Valley {
  var valley = Valley()
  valley.report(500)
  valley.report(0)
  valley.now += 12h
  valley.report(0)
  valley.report(500)
  expect valley.rises().size == 1
  valley
}

test "a rise isn't forgotten on account of one that's struck" {
  var valley = valley_with_two_rises()
  valley.run(:strike(0, 0, 0))
  expect valley.rises() == [Rise { began: at(0h), last_seen: at(0h) }]
}

test "a strike that holds a reading goes by the present reaches, and any other changes nothing" {
  var valley = valley_with_two_rises()
  valley.now += 1h
  valley.report(0)
  valley.state.reaches.put(("mill", "town"), 600)
  valley.run(:strike(0, 1, none))
  expect valley.rises().size == 1
  valley.run(:strike(0, 0, none))
  expect valley.rises().map(rise => rise.began) == [at(0h), at(12h)]
}
