// Works out a gauge's rises afresh, by going through its readings again.
import ./gauge { Name, Reading, Terms }
import ./levels { all_stand, Earlier }
import ./old_data/before_baselines
import ./old_data/before_strikes
import ./state { State }
import ./strike { is_in_any }

// Leaves the gauge as `levels.record` would have, with the present strikes and reaches.
pub fn judge_again(edit state: State, name: Name) {
  // A struck reading is never judged, and never compared with. Each of the others is judged by the
  // rule that it was saved under.
  claim before levels.judge(_, judged, judged_by, against, _) {
    all_stand(old state, name, judged, against) and judged_by.baseline_by is not none
  }

  claim before before_baselines.judge(_, judged, judged_by, against, _) {
    all_stand(old state, name, judged, against) and judged_by.baseline_by is none
  }

  present = state.gauges.get(name) else panic("the gauge exists")
  var gauge = before_strikes.rewound(present) else return
  struck = state.struck_at(name)

  // Only the slowest way decides when a rise is forgotten.
  slowest = state.travel_from(name).filter_map(way => way).max_by(way => way.slowest)

  // These are in the order of their times. Their ids give the order in which they arrived.
  rows = state.readings.all().under(name).map(row => (row.key().2, row.value()))
  arrivals = List.filled_by(rows.size, i => i).sorted_by(i => rows[i].0[..])

  var lows = Lows {}, passed = 0  // `lows` is about the rows before `passed`.
  for position in arrivals {
    invariant every low in lows.kept { not is_in_any(struck.spans, low.reading.at) }

    (id, reading) = rows[position]
    terms = reading.terms else continue  // It's from before strikes, so it's only compared with.
    if struck.holds(reading.at) {
      gauge.is_latest_struck = true
      continue
    }

    if position < passed {  // The clock was set back.
      lows = Lows {}
      passed = 0
    }

    for (other_id, other) in rows[passed..position] {
      if other_id < id and not struck.holds(other.at) { lows.add(other) }
    }

    passed = position
    earlier = lows.earlier(terms)
    if before_baselines.saved(terms) {
      before_baselines.judge(edit gauge, reading, terms, earlier, () => [slowest])
    } else {
      levels.judge(edit gauge, reading, terms, earlier, () => [slowest])
    }
  }

  state.gauges.put(name, gauge)
}

// Of the standing readings so far, those that are lower than all that came after them, oldest
// first. A window can hold thousands, and this finds its lowest without going through them.
type Lows { kept: List<Low> = [] }

// `next_at` is when the next standing reading came, whether or not that one is kept.
data Low { reading: Reading, next_at: Moment? = none }

fn Lows.add(edit self, reading: Reading) {
  claim every low in @kept {
    low.reading == reading or any was in old @kept { was.reading == low.reading }
  }

  if edit @kept.last() is some(last) { last.next_at = reading.at }
  while @kept.last() is some(last) and last.reading.level_mm >= reading.level_mm { _ = @kept.pop() }
  @kept.push(Low { reading })
}

// What the next reading is judged against. A climb from any reading is also one from a later
// reading that's as low, so this leaves out all of the window but its lowest.
fn Lows.earlier(self, terms: Terms) -> Earlier {
  claim every reading: Reading {
    if result.has(reading) {
      any low in @kept { low.reading == reading }
    }
  }

  var earlier = Earlier { last: @kept.last()?.reading }
  first = @kept.partition_point(low => low.reading.at < terms.window_start)
  if @kept.get(first) is some(lowest) { earlier.window = [lowest.reading] }

  // A reading from before the window is the baseline, unless the next is old enough too. If it is,
  // the baseline doesn't matter, since the window has a reading that's as low.
  if @kept.get(first - 1) is some(before)
      and not (before.next_at is some(next) and terms.is_old_enough_for_baseline(next)) {
    earlier.baseline = before.reading
  }

  earlier
}
