import ./fixtures { at }
import ./river { Reach }

fn rise(began: Duration, last_seen: Duration) -> Rise {
  Rise { began: at(began), last_seen: at(last_seen) }
}

// Gauges 0 and 1 are on two branches, which join at gauge 2.
fn fork() -> River {
  reaches = [Reach { from: 0, to: 2, time: 48h }, Reach { from: 1, to: 2, time: 2h }]
  River.of(3, reaches) else panic("there's no loop")
}

test "a rise goes down the river, and not up it or into another branch" {
  floods = next_floods(fork(), [[], [rise(0h, 1h)], []], at(1h))
  expect floods[0] is none
  expect floods[1] == Flood { source: 1, arrives: at(0h), clears: at(7h) }
  expect floods[2] == Flood { source: 1, arrives: at(2h), clears: at(9h) }
  expect next_floods(fork(), [[], [], [rise(0h, 1h)]], at(1h))[..2] == [none, none]
}

test "a gauge is warned of each flood in turn, even one that has cleared its source" {
  rises: List<List<Rise>> = [[rise(0h, 1h), rise(20h, 21h)], [rise(20h, 21h)], []]
  expect next_floods(fork(), rises, at(21h))[2]?.arrives == at(22h)
  expect next_floods(fork(), rises, at(29h))[2]?.arrives == at(48h)
  expect next_floods(fork(), rises, at(55h))[2]?.arrives == at(68h)
  expect next_floods(fork(), rises, at(75h))[2] is none
}

test "rises that are close together are one, and each is kept until it has left the river" {
  var rises = List<Rise>()
  travel = fork().travel_from(0)
  for new in [rise(0h, 1h), rise(7h, 8h), rise(20h, 21h)] { add_rise(edit rises, new, travel) }
  expect rises == [rise(0h, 8h), rise(20h, 21h)]
  add_rise(edit rises, rise(61h, 62h), travel)
  expect rises == [rise(20h, 21h), rise(61h, 62h)]
}

test "a rise isn't hidden by one from before the clock was set back" {
  var rises: List<Rise> = [rise(900h, 901h)]
  add_rise(edit rises, rise(0h, 1h), fork().travel_from(1))
  expect next_floods(fork(), [[], rises, []], at(1h))[2]?.arrives == at(2h)
}

test "the last rise is prolonged by up to 48 hours, and isn't cut short if the clock is set back" {
  (found, end) = each<(Duration?, Duration)>((none, 69h), (30h, 30h), (70h, 69h), (15h, 21h))
  var rises: List<Rise> = [rise(0h, 1h), rise(20h, 21h)]
  prolong_last(edit rises, found.map(time => at(time)))
  expect rises == [rise(0h, 1h), rise(20h, end)]
}
