// Saves readings, and judges by today's rule whether each shows a rise.
import ./channel { Channel }
import ./forecast { Rise }
import ./gauge { Gauge, Name, Reading, Terms, Thresholds }
import ./old_data/before_strikes
import ./river { Travel }
import ./state { State }
import ./strike { is_in_any, Struck }

const rise_window = 3h

// Over a longer time than this, a change of level says nothing about a flood.
const max_age = 48h

// The standing readings that a reading is judged against, all of which came before it.
pub data Earlier {
  window: List<Reading> = [],  // those from its `window_start` on, or at least their lowest
  baseline: Reading? = none,   // the last from its `baseline_by` or before
  last: Reading? = none,       // the one just before it, however old
}

pub spec fn Earlier.has(self, reading: Reading) -> Bool {
  @window.has(reading) or @baseline == reading or @last == reading
}

// This is the first step of `calls.answer`. `id` has to sort after those of earlier readings. It
// keeps apart two that have the same time, and tells a replay the order in which they arrived.
pub fn record(edit state: State, name: Name, reading: Reading, id: Str) {
  spec stands = not (old state).is_struck(name, reading.at)

  // High water that stands is always saved as a rise, whatever the readings before it were.
  claim if stands
      and (old state).gauges.row(name)?.thresholds.flood_level_mm is some(level)
      and reading.level_mm >= level {
    state.gauges.row(name)?.is_rising == true
  }

  // A gauge that's left rising has this reading in its last rise, which is the one to be prolonged.
  claim if stands and state.gauges.row(name) is some(saved) and saved.is_rising == true {
    saved.rises.last() is some(rise) and rise.last_seen >= reading.at
  }

  // A struck reading starts no rise and ends none, and is never compared with.
  claim state.gauges.row(name)?.is_latest_struck == (not stands)
  claim if not stands {
    state.gauges.row(name)?.rises == (old state).gauges.row(name)?.rises
      and state.gauges.row(name)?.is_rising == (old state).gauges.row(name)?.is_rising
  }

  claim before judge(_, judged, _, earlier, _) { all_stand(old state, name, judged, earlier) }

  // No reading that arrives now can be taken for one from before baselines.
  claim before judge(_, _, judged_by, _, _) { judged_by.baseline_by is not none }

  // It leaves every radio, and so every slot, as it was.
  claim every each: Name {
    state.gauges.row(each)?.radio == (old state).gauges.row(each)?.radio
      and state.gauges.row(each)?.swapped_out == (old state).gauges.row(each)?.swapped_out
  }

  var gauge = state.gauges.get(name) else panic("the caller's gauge exists")
  before_strikes.keep_rises(edit gauge)

  terms = Terms {
    thresholds: gauge.thresholds,
    window_start: window_start(state.channel, reading.at),
    was_unheard: gauge.is_unheard(state.channel, reading.at),
    baseline_by: reading.at - rise_window + state.channel.slot_time(),
  }

  struck = state.struck_at(name)
  if struck.holds(reading.at) {
    gauge.is_latest_struck = true
  } else {
    earlier = find_earlier(state, name, struck, terms, reading.at)
    judge(edit gauge, reading, terms, earlier, () => state.travel_from(name))
  }

  state.readings.insert((name, reading.at, id), Reading { ..reading, terms })
  state.gauges.put(name, gauge)
}

pub spec fn all_stand(state: State, name: Name, judged: Reading, earlier: Earlier) -> Bool {
  not state.is_struck(name, judged.at) and every other: Reading {
    if earlier.has(other) { not state.is_struck(name, other.at) }
  }
}

// Brings the gauge's rises up to date with its next standing reading. `travel` is from this gauge.
pub fn judge(
  edit gauge: Gauge,
  reading: Reading,
  terms: Terms,
  earlier: Earlier,
  travel: fn() -> List<Travel?>,
) {
  spec compared = earlier.window + if earlier.baseline is some(baseline) { [baseline] } else { [] }

  // It's a rise just when it's high water, or is `rise_mm` above its baseline or a reading in its
  // window that's at most 48 hours old. That rise begins no further back.
  claim gauge.is_rising
    == ((terms.thresholds.flood_level_mm is some(level) and reading.level_mm >= level)
      or any other in compared {
        reading.at - other.at <= 48h
          and reading.level_mm - other.level_mm >= terms.thresholds.rise_mm
      })

  claim before forecast.add_rise(_, added, _) { reading.at - added.began <= 48h }

  rise = rise_shown_by(reading, terms.thresholds, earlier)
  gauge.note_standing_reading(reading.at, terms.was_unheard, rise, travel)
}

fn rise_shown_by(reading: Reading, thresholds: Thresholds, earlier: Earlier) -> Rise? {
  is_rise = thresholds.is_high_water(reading)
    or earlier.window.any(other => is_recent_climb(thresholds, other, reading))
    or (earlier.baseline is some(baseline) and is_recent_climb(thresholds, baseline, reading))

  if not is_rise { return none }

  // The water rose at some time since the last reading, and a warning is better early than late.
  gap = reading.at - (earlier.last?.at else reading.at)
  Rise { began: reading.at - min(gap, max_age), last_seen: reading.at }
}

fn is_recent_climb(thresholds: Thresholds, from: Reading, to: Reading) -> Bool {
  thresholds.is_climb(from, to) and to.at - from.at <= max_age
}

// Finds what a reading that arrives `now` is judged against. It leaves out a baseline that's too
// old to count.
fn find_earlier(state: State, name: Name, struck: Struck, terms: Terms, now: Moment) -> Earlier {
  claim every reading: Reading {
    if result.has(reading) { not is_in_any(struck.spans, reading.at) }
  }

  var earlier = Earlier {}
  for row in state.readings.all().under(name).through((name, now)).reversed() {
    reading = row.value()
    is_in_window = reading.at >= terms.window_start
    wants_baseline = earlier.baseline is none and now - reading.at <= max_age
    wants_last = earlier.last is none
    if not (is_in_window or wants_baseline or wants_last) { break }
    if struck.holds(reading.at) { continue }

    if is_in_window { earlier.window.push(reading) }
    if wants_baseline and terms.is_old_enough_for_baseline(reading.at) {
      earlier.baseline = reading
    }

    if wants_last { earlier.last = reading }
  }

  earlier
}

fn window_start(channel: Channel, now: Moment) -> Moment {
  spec slot = 1s * channel.slot_seconds

  // It takes in any call whose slot is up to 3 hours before this one's, wherever in their slots the
  // two arrived.
  claim every earlier: Moment {
    if now.round_down(slot) - earlier.round_down(slot) <= 3h { result <= earlier }
  }

  now - rise_window - channel.slot_time()
}
