// The river's branches, and how long water takes to travel along them. Branches may join and split.
// Here a gauge is just its position in a list.
part proofs/river

pub data Reach { from: Size, to: Size, time: Duration }

pub type River { pub readonly gauge_count: Size, pub readonly reaches: List<Reach> }
  claim every reach in @reaches { reach.from < @gauge_count and reach.to < @gauge_count }
  claim is_in_flow_order(@reaches)

// All the reaches into a gauge come before any out of it. So there's no loop, and one pass over the
// reaches follows the water all the way down.
spec fn is_in_flow_order(reaches: [Reach]) -> Bool {
  every later in 0..reaches.size {
    every earlier in 0..=later { reaches[later].to != reaches[earlier].from }
  }
}

// Returns none if water would flow in a loop.
pub fn River.of(gauge_count: Size, reaches: [Reach]) -> River? {
  claim if result is some(river) {
    river.gauge_count == gauge_count and are_the_same(river.reaches, reaches)
  }

  ordered = try sort_by_flow(gauge_count, reaches)
  if not check_flow_order(gauge_count, ordered) { panic("the reaches were sorted wrongly") }
  River { gauge_count, reaches: ordered }
}

spec fn are_the_same(these: [Reach], those: [Reach]) -> Bool {
  every reach in these { those.has(reach) } and every reach in those { these.has(reach) }
}

// A topological sort. It never gets to a reach that's in a loop, and then returns none.
fn sort_by_flow(gauge_count: Size, reaches: [Reach]) -> List<Reach>? {
  claim if result is some(sorted) { are_the_same(sorted, reaches) }

  var inflows = List.filled(gauge_count, 0), outflows = List.filled(gauge_count, List<Reach>())
  for reach in reaches {
    inflows[reach.to] += 1
    outflows[reach.from].push(reach)
  }

  var ready = List<Size>(), ordered = List<Reach>()
  for gauge, count in inflows {
    if count == 0 { ready.push(gauge) }
  }

  while ready.pop() is some(gauge) {
    invariant are_waiting(outflows, reaches)
    invariant every reach in reaches {
      ordered.has(reach) or (outflows.get(reach.from) is some(left) and left.has(reach))
    }

    leaving = replace(edit outflows[gauge], [])
    ordered.extend(leaving)
    for reach in leaving {
      inflows[reach.to] -= 1
      if inflows[reach.to] == 0 { ready.push(reach.to) }
    }
  }

  if outflows.all(left => left.is_empty()) { ordered } else { none }
}

spec fn are_waiting(outflows: [List<Reach>], reaches: [Reach]) -> Bool {
  every left in outflows {
    every reach in left { reaches.has(reach) }
  }
}

fn check_flow_order(gauge_count: Size, reaches: [Reach]) -> Bool {
  claim if result { is_in_flow_order(reaches) }
  claim if result {
    every reach in reaches { reach.from < gauge_count and reach.to < gauge_count }
  }

  var has_left = List.filled(gauge_count, false)
  for reach in reaches {
    if reach.from >= gauge_count or reach.to >= gauge_count { return false }
    has_left[reach.from] = true
    if has_left[reach.to] { return false }
  }

  true
}

// The two differ where the river splits and joins again.
pub data Travel { fastest: Duration, slowest: Duration }

// Whether some of these reaches join end to end, and lead from `source` to `gauge`.
pub spec fn leads(reaches: [Reach], source: Int, gauge: Int) -> Bool {
  last = reaches.last() else return gauge == source
  others = reaches[..reaches.size - 1]
  leads(others, source, gauge) or (last.to == gauge and leads(others, source, last.from))
}

// The least and the most time, of all the ways that these reaches lead from `source` to `gauge`.
// Each way either ends with the last reach, or does without it.
pub spec fn travel_between(reaches: [Reach], source: Int, gauge: Int) -> Travel? {
  claim (result is not none) == leads(reaches, source, gauge)
  claim if result is some(way) and every reach in reaches { reach.time >= 0s } { way.slowest >= 0s }

  last = reaches.last() else {
    return if gauge == source { Travel { fastest: 0s, slowest: 0s } } else { none }
  }

  others = reaches[..reaches.size - 1]
  without = travel_between(others, source, gauge)
  if last.to != gauge { return without }
  above = travel_between(others, source, last.from) else return without
  (fastest, slowest) = (above.fastest + last.time, above.slowest + last.time)
  other = without else return Travel { fastest, slowest }
  Travel { fastest: min(fastest, other.fastest), slowest: max(slowest, other.slowest) }
}

// If water gets to the top of the reach, it gets to the bottom, within the times given for there.
spec fn carries_on(travel: [Travel?], reach: Reach) -> Bool {
  if travel.get(reach.from) is some(some(above)) {
    travel.get(reach.to) is some(some(below))
      and below.fastest <= above.fastest + reach.time
      and below.slowest >= above.slowest + reach.time
  } else {
    true
  }
}

// Returns how long water takes from `source` to each gauge, or none where it never gets there.
pub fn River.travel_from(self, source: Size) -> List<Travel?> {
  require source < @gauge_count
  claim result.size == @gauge_count
  claim every gauge in 0..result.size { result[gauge] == travel_between(@reaches, source, gauge) }
  claim every reach in @reaches { carries_on(result, reach) }

  var travel = List<Travel?>.filled(@gauge_count, none)
  travel[source] = Travel { fastest: 0s, slowest: 0s }
  for done, reach in @reaches {
    // The water has gone every way that the reaches so far lead.
    invariant every gauge in 0..travel.size {
      travel[gauge] == travel_between(@reaches[..done], source, gauge)
    }

    above = travel[reach.from] else continue
    var below = Travel { fastest: above.fastest + reach.time, slowest: above.slowest + reach.time }
    if travel[reach.to] is some(other_way) {
      below.fastest = min(below.fastest, other_way.fastest)
      below.slowest = max(below.slowest, other_way.slowest)
    }

    travel[reach.to] = below
  }

  travel
}

// Whether some of these reaches lead from `upper` to `lower`, past only gauges that are `skipped`.
pub spec fn adjoins(reaches: [Reach], skipped: [Bool], upper: Int, lower: Int) -> Bool {
  claim if any reach in reaches { reach.from == upper and reach.to == lower } { result }

  last = reaches.last() else return false
  others = reaches[..reaches.size - 1]
  if adjoins(others, skipped, upper, lower) { return true }
  last.to == lower
    and (last.from == upper
      or (skipped.get(last.from) == true and adjoins(others, skipped, upper, last.from)))
}

pub spec fn is_below(reaches: [Reach], marked: [Bool], skipped: [Bool], gauge: Int) -> Bool {
  any other in 0..marked.size { marked[other] and adjoins(reaches, skipped, other, gauge) }
}

pub spec fn is_above(reaches: [Reach], marked: [Bool], skipped: [Bool], gauge: Int) -> Bool {
  any other in 0..marked.size { marked[other] and adjoins(reaches, skipped, gauge, other) }
}

// Returns whether each gauge has a marked one just above or below it. Gauges that are `skipped`
// don't count as being in between.
pub fn River.neighbors_of(self, marked: [Bool], skipped: [Bool]) -> List<Bool> {
  require marked.size == @gauge_count and skipped.size == @gauge_count
  claim result.size == @gauge_count
  claim every gauge in 0..result.size {
    result[gauge]
      == (is_below(@reaches, marked, skipped, gauge) or is_above(@reaches, marked, skipped, gauge))
  }

  var is_below_one = List.filled(@gauge_count, false)
  var is_above_one = List.filled(@gauge_count, false)
  for done, Reach { from, to, .. } in @reaches {
    invariant every gauge in 0..@gauge_count {
      is_below_one[gauge] == is_below(@reaches[..done], marked, skipped, gauge)
    }

    if marked[from] or (skipped[from] and is_below_one[from]) { is_below_one[to] = true }
  }

  for at, Reach { from, to, .. } in reverse @reaches {
    invariant every gauge in 0..@gauge_count {
      is_above_one[gauge] == is_above(@reaches[at..], marked, skipped, gauge)
    }

    proof above_from_top(@reaches[at..], marked, skipped)

    if marked[to] or (skipped[to] and is_above_one[to]) { is_above_one[from] = true }
  }

  List.filled_by(@gauge_count, gauge => is_below_one[gauge] or is_above_one[gauge])
}
