// Readings from after strikes came in, but before baselines and the 48-hour limit did. Their terms
// have no `baseline_by`. A replay judges them by the rule of their time, so that making a strike
// and undoing it leaves their rises as they were.
import /src/forecast { Rise }
import /src/gauge { Gauge, Reading, Terms, Thresholds }
import /src/levels { Earlier }
import /src/river { Travel }

// Whether one of those releases saved these terms.
pub fn saved(terms: Terms) -> Bool { terms.baseline_by is none }

// This takes the place of `levels.judge` for such a reading.
pub fn judge(
  edit gauge: Gauge,
  reading: Reading,
  terms: Terms,
  earlier: Earlier,
  travel: fn() -> List<Travel?>,
) {
  rise = rise_shown_by(reading, terms.thresholds, earlier)
  gauge.note_standing_reading(reading.at, terms.was_unheard, rise, travel)
}

// A reading is compared with its window, or if that's empty, with the last reading, however old.
// Its rise begins at the last reading, however far back.
fn rise_shown_by(reading: Reading, thresholds: Thresholds, earlier: Earlier) -> Rise? {
  has_climbed = if earlier.window.is_empty() {
    earlier.last is some(last) and thresholds.is_climb(last, reading)
  } else {
    earlier.window.any(other => thresholds.is_climb(other, reading))
  }

  if not (has_climbed or thresholds.is_high_water(reading)) { return none }
  Rise { began: earlier.last?.at else reading.at, last_seen: reading.at }
}
