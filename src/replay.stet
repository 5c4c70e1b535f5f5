// Works out a gauge's rises afresh, by going through its readings again.
import ./gauge { Name, Reading }
import ./levels
import ./state { State }
import ./strike { is_in_any }

// Leaves the gauge as `levels.record` would have, with the present strikes and reaches.
pub fn judge_again(edit state: State, name: Name) {
  // A struck reading is never judged, and never compared with.
  claim before levels.judge(_, judged, _, compared, _) {
    levels.all_stand(old state, name, judged, compared)
  }

  var gauge = state.gauges.get(name) else panic("the gauge exists")
  inherited = gauge.inherited else return  // None of its readings can be judged again.
  gauge.rises = inherited.rises
  gauge.is_rising = inherited.is_rising
  gauge.is_latest_struck = false
  struck = state.struck_at(name)

  // Only the slowest way decides when a rise is forgotten.
  slowest = state.travel_from(name).filter_map(way => way).max_by(way => way.slowest)

  // These are in the order of their times. Their ids give the order in which they arrived.
  rows = state.readings.all().under(name).map(row => (row.key().2, row.value()))
  arrivals = List.filled_by(rows.size, i => i).sorted_by(i => rows[i].0[..])

  // These are about the rows before `passed`. `standing` has the positions of those that stand.
  var lows = Lows {}, standing = List<Size>(), passed = 0
  for position in arrivals {
    invariant every low in lows.readings { not is_in_any(struck.spans, low.at) }
    invariant every i in standing { i < rows.size and not is_in_any(struck.spans, rows[i].1.at) }

    (id, reading) = rows[position]
    terms = reading.terms else continue
    if struck.holds(reading.at) {
      gauge.is_latest_struck = true
      continue
    }

    if position < passed {  // The clock was set back.
      lows = Lows {}
      standing.clear()
      passed = 0
    }

    for i in passed..position {
      (other_id, other) = rows[i]
      if other_id < id and not struck.holds(other.at) {
        lows.add(other)
        standing.push(i)
      }
    }

    passed = position
    var recent = lows.recent(terms.window_start)
    if terms.baseline_by is some(by) {
      old_enough = standing.partition_point(i => rows[i].1.at <= by)
      if old_enough > 0 { recent.insert(0, rows[standing[old_enough - 1]].1) }
    }

    levels.judge(edit gauge, reading, terms, recent, () => [slowest])
  }

  state.gauges.put(name, gauge)
}

// Of the standing readings so far, those that are lower than all that came after them, oldest
// first. A window can hold thousands, and this finds its lowest without going through them.
type Lows { readings: List<Reading> = [] }

fn Lows.add(edit self, reading: Reading) {
  claim every low in @readings { low == reading or (old @readings).has(low) }

  while @readings.last() is some(last) and last.level_mm >= reading.level_mm { _ = @readings.pop() }
  @readings.push(reading)
}

// The lowest reading since `start`, and the last. If there's none since then, it's just the last.
fn Lows.recent(self, start: Moment) -> List<Reading> {
  claim every low in result { @readings.has(low) }

  last = @readings.last() else return []
  lowest = @readings.get(@readings.partition_point(low => low.at < start)) else return [last]
  [lowest, last]
}
