// Works out a gauge's rises afresh, by going through its readings again.
import ./gauge { Name, Reading, Terms }
import ./levels
import ./old_data/before_strikes
import ./state { State }
import ./strike { is_in_any }

// Leaves the gauge as `levels.record` would have, with the present strikes and reaches.
pub fn judge_again(edit state: State, name: Name) {
  // A struck reading is never judged, and never compared with.
  claim before levels.judge(_, judged, _, compared, _) {
    levels.all_stand(old state, name, judged, compared)
  }

  present = state.gauges.get(name) else panic("the gauge exists")
  var gauge = before_strikes.rewound(present) else return
  struck = state.struck_at(name)

  // Only the slowest way decides when a rise is forgotten.
  slowest = state.travel_from(name).filter_map(way => way).max_by(way => way.slowest)

  // These are in the order of their times. Their ids give the order in which they arrived.
  rows = state.readings.all().under(name).map(row => (row.key().2, row.value()))
  arrivals = List.filled_by(rows.size, i => i).sorted_by(i => rows[i].0[..])

  var lows = Lows {}, passed = 0  // `lows` is about the rows before `passed`.
  for position in arrivals {
    invariant every low in lows.kept { not is_in_any(struck.spans, low.reading.at) }

    (id, reading) = rows[position]
    terms = reading.terms else continue  // It's from before strikes, so it's only compared with.
    if struck.holds(reading.at) {
      gauge.is_latest_struck = true
      continue
    }

    if position < passed {  // The clock was set back.
      lows = Lows {}
      passed = 0
    }

    for (other_id, other) in rows[passed..position] {
      if other_id < id and not struck.holds(other.at) { lows.add(other) }
    }

    passed = position
    levels.judge(edit gauge, reading, terms, lows.recent(terms), () => [slowest])
  }

  state.gauges.put(name, gauge)
}

// Of the standing readings so far, those that are lower than all that came after them, oldest
// first. A window can hold thousands, and this finds its lowest without going through them.
type Lows { kept: List<Low> = [] }

// `next_at` is when the next standing reading came, whether or not that one is kept.
data Low { reading: Reading, next_at: Moment? = none }

fn Lows.add(edit self, reading: Reading) {
  claim every low in @kept {
    low.reading == reading or any was in old @kept { was.reading == low.reading }
  }

  if edit @kept.last() is some(last) { last.next_at = reading.at }
  while @kept.last() is some(last) and last.reading.level_mm >= reading.level_mm { _ = @kept.pop() }
  @kept.push(Low { reading })
}

// The lowest reading in the window, and the last, after the baseline if that's lower still. If the
// window has none, it's just the last.
fn Lows.recent(self, terms: Terms) -> List<Reading> {
  claim every reading in result {
    any low in @kept { low.reading == reading }
  }

  last = @kept.last()?.reading else return []
  first = @kept.partition_point(low => low.reading.at < terms.window_start)
  lowest = @kept.get(first)?.reading else return [last]

  // One from before the window is the baseline if the next is too new to be. A baseline that isn't
  // kept doesn't matter, since the window then has one as low.
  if terms.baseline_by is some(by)
      and @kept.get(first - 1) is some(before)
      and before.next_at is some(next)
      and next > by {
    return [before.reading, lowest, last]
  }

  [lowest, last]
}
