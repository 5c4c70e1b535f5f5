fn reaches_of(links: [(Size, Size, Duration)]) -> List<Reach> {
  links.map(((from, to, time)) => Reach { from, to, time })
}

test "water goes down both sides of an island, and not up a tributary" {
  reaches = reaches_of([(3, 4, 1h), (1, 3, 5h), (2, 3, 1h), (1, 2, 1h), (0, 1, 1h), (5, 3, 1h)])
  river = River.of(6, reaches) else panic("there's no loop")
  travel = river.travel_from(1)
  expect travel[0] is none and travel[5] is none
  expect travel[1] == Travel { fastest: 0s, slowest: 0s }
  expect travel[4] == Travel { fastest: 3h, slowest: 6h }
}

expect River.of(0, []) is not none
expect River.of(1, reaches_of([(0, 0, 1h)])) is none
expect River.of(3, reaches_of([(0, 1, 1h), (1, 2, 1h), (2, 0, 1h)])) is none

// The time along each way from one gauge to another that takes at most `steps` reaches.
fn every_way(reaches: [Reach], from: Size, to: Size, steps: Int) -> List<Duration> {
  var times = List<Duration>()
  if from == to { times.push(0s) }
  if steps == 0 { return times }
  for reach in reaches {
    if reach.from != from { continue }
    for rest in every_way(reaches, reach.to, to, steps - 1) { times.push(reach.time + rest) }
  }

  times
}

type Spot = Int where 0 <= it < 5

test "a river agrees with trying every way along it" (links: List<(Spot, Spot, u8)>, source: Spot) {
  var reaches = List<Reach>()
  for (from, to, minutes) in links {
    reaches.retain(reach => (reach.from, reach.to) != (from, to))
    makes_loop = not every_way(reaches, to, from, 4).is_empty()
    reaches.push(Reach { from, to, time: 1m * Int(minutes) })
    river = River.of(5, reaches) else {
      expect makes_loop
      _ = reaches.pop()
      continue
    }

    expect not makes_loop
    for gauge, travel in river.travel_from(source) {
      times = every_way(reaches, source, gauge, 4)
      expect travel?.fastest == times.min() and travel?.slowest == times.max()
    }
  }
}

test "a gauge's neighbors are the nearest above and below it that aren't skipped" {
  // The river runs from 0 to 5, and a tributary from 6 joins it at 3.
  reaches = reaches_of([(0, 1, 1h), (1, 2, 1h), (2, 3, 1h), (3, 4, 1h), (4, 5, 1h), (6, 3, 1h)])
  river = River.of(7, reaches) else panic("there's no loop")
  expect river.neighbors_of(just([2]), just([])) == just([1, 3])
  expect river.neighbors_of(just([3]), just([])) == just([2, 4, 6])
  expect river.neighbors_of(just([2]), just([3])) == just([1, 3, 4])
  expect river.neighbors_of(just([4]), just([3])) == just([2, 3, 5, 6])
}

fn just(gauges: [Int]) -> List<Bool> { List.filled_by(7, gauge => gauges.has(gauge)) }
