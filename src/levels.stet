// Saves readings, and notices when they show a rise.
import ./channel { Channel }
import ./forecast { Rise }
import ./gauge { Gauge, Name, Reading, Terms }
import ./old_data/before_strikes
import ./river { Travel }
import ./state { State }
import ./strike { is_in_any, Struck }

const rise_window = 3h

// Over a longer time than this, a change of level says nothing about a flood.
const max_age = 48h

// `id` has to sort after those of earlier readings. It keeps apart two that have the same time, and
// tells a replay the order in which they arrived.
pub fn record(edit state: State, name: Name, reading: Reading, id: Str) {
  spec stands = not (old state).is_struck(name, reading.at)

  // High water that stands is always saved as a rise, whatever the readings before it were.
  claim if stands
      and (old state).gauges.row(name)?.thresholds.flood_level_mm is some(level)
      and reading.level_mm >= level {
    state.gauges.row(name)?.is_rising == true
  }

  // A gauge that's left rising has this reading in its last rise, which is the one to be prolonged.
  claim if stands and state.gauges.row(name) is some(saved) and saved.is_rising == true {
    saved.rises.last() is some(rise) and rise.last_seen >= reading.at
  }

  // A struck reading starts no rise and ends none, and is never compared with.
  claim state.gauges.row(name)?.is_latest_struck == (not stands)
  claim if not stands {
    state.gauges.row(name)?.rises == (old state).gauges.row(name)?.rises
      and state.gauges.row(name)?.is_rising == (old state).gauges.row(name)?.is_rising
  }

  claim before judge(_, judged, _, compared, _) { all_stand(old state, name, judged, compared) }

  // No reading that arrives now is judged by an earlier release's rules.
  claim before judge(_, _, judged_by, _, _) { judged_by.baseline_by is not none }

  // It leaves every radio, and so every slot, as it was.
  claim every each: Name {
    state.gauges.row(each)?.radio == (old state).gauges.row(each)?.radio
      and state.gauges.row(each)?.swapped_out == (old state).gauges.row(each)?.swapped_out
  }

  var gauge = state.gauges.get(name) else panic("the caller's gauge exists")
  before_strikes.keep_rises(edit gauge)

  baseline_by = reading.at - rise_window + state.channel.slot_time()
  terms = Terms {
    thresholds: gauge.thresholds,
    window_start: window_start(state.channel, reading.at),
    was_unheard: gauge.is_unheard(state.channel, reading.at),
    baseline_by,
  }

  struck = state.struck_at(name)
  if struck.holds(reading.at) {
    gauge.is_latest_struck = true
  } else {
    recent = recent_readings(state, name, struck, terms.window_start, baseline_by, reading.at)
    judge(edit gauge, reading, terms, recent, () => state.travel_from(name))
  }

  state.readings.insert((name, reading.at, id), Reading { ..reading, terms })
  state.gauges.put(name, gauge)
}

pub spec fn all_stand(state: State, name: Name, judged: Reading, compared: [Reading]) -> Bool {
  not state.is_struck(name, judged.at)
    and every each in compared { not state.is_struck(name, each.at) }
}

// Brings the gauge's rises up to date with its next standing reading. `recent` has to have the
// lowest reading that it's compared with, and end with the last, however old. `travel` is from this
// gauge.
pub fn judge(
  edit gauge: Gauge,
  reading: Reading,
  terms: Terms,
  recent: [Reading],
  travel: fn() -> List<Travel?>,
) {
  claim identical(gauge, Gauge {
    ..old gauge,
    rises: gauge.rises,
    is_rising: gauge.is_rising,
    is_latest_struck: false,
  })

  // Unless an earlier release saved the reading, it's a rise just when it's high water, or is
  // `rise_mm` above one that's at most 48 hours old. That rise begins no further back.
  claim if terms.baseline_by is not none {
    gauge.is_rising
      == ((terms.thresholds.flood_level_mm is some(level) and reading.level_mm >= level)
        or any earlier in recent {
          reading.at - earlier.at <= 48h
            and reading.level_mm - earlier.level_mm >= terms.thresholds.rise_mm
        })
  }

  claim before forecast.add_rise(_, rise, _) {
    terms.baseline_by is none or reading.at - rise.began <= 48h
  }

  // Water that passed unseen is still on its way down, whatever this reading shows.
  if gauge.is_rising == true and (terms.was_unheard or gauge.is_latest_struck) {
    forecast.prolong_last(edit gauge.rises, reading.at)
  }

  age_limit = if terms.baseline_by is none { forever } else { max_age }
  is_rise = terms.thresholds.is_rise(reading, recent, age_limit)
  gauge.is_rising = is_rise
  gauge.is_latest_struck = false
  if is_rise {
    // The water rose at some time since the last reading, and a warning is better early than late.
    gap = reading.at - (recent.last()?.at else reading.at)
    rise = Rise { began: reading.at - min(gap, age_limit), last_seen: reading.at }
    forecast.add_rise(edit gauge.rises, rise, travel())
  }
}

// The standing readings that a new one is compared with, oldest first. Lost calls can leave the
// window with only its newest, so these go back as far as the baseline. If none is recent enough to
// be compared with, it's just the last, which may date a rise.
fn recent_readings(
  state: State,
  name: Name,
  struck: Struck,
  start: Moment,
  baseline_by: Moment,
  now: Moment,
) -> List<Reading> {
  claim every reading in result { not is_in_any(struck.spans, reading.at) }

  var recent = List<Reading>()
  for row in state.readings.all().under(name).through((name, now)).reversed() {
    reading = row.value()
    if reading.at < start and recent.last() is some(oldest) {
      if oldest.at <= baseline_by or now - reading.at > max_age { break }
    }

    if not struck.holds(reading.at) { recent.push(reading) }
  }

  recent.reverse()
  recent
}

fn window_start(channel: Channel, now: Moment) -> Moment {
  spec slot = 1s * channel.slot_seconds

  // It takes in any call whose slot is up to 3 hours before this one's, wherever in their slots the
  // two arrived.
  claim every earlier: Moment {
    if now.round_down(slot) - earlier.round_down(slot) <= 3h { result <= earlier }
  }

  now - rise_window - channel.slot_time()
}
