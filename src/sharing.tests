fn demand(urgency: Urgency, wanted: Pace, held: Pace) -> Demand {
  Demand { urgency, wanted, pace: held, held, is_silent: false }
}

test "a calm gauge gives way to one in a flood's path, which waits for the slots" {
  (flooded, covering) = (demand(:flood, 8, 5), demand(:calm, 4, 4))
  expect pace_for(flooded, [covering], 0) == 5
  expect pace_for(covering, [flooded], 0) == 1
}

test "free slots are kept for a gauge in a flood's path that hasn't called yet" {
  others = [demand(:flood, 8, 1), demand(:calm, 1, 8)]
  expect pace_for(demand(:calm, 4, 1), others, 7) == 1
  expect pace_for(demand(:calm, 4, 1), others, 9) == 3
}

test "a gauge between two floods keeps its pace, unless another is about to flood" {
  between = demand(:watch, 2, 8)
  expect pace_for(between, [demand(:calm, 4, 1)], 0) == 8
  expect pace_for(between, [demand(:flood, 8, 1)], 3) == 4
}

test "a silent gauge's slots aren't counted on, and more are kept for it only from calm gauges" {
  stuck = Demand { ..demand(:calm, 1, 8), is_silent: true }
  expect pace_for(demand(:flood, 8, 7), [stuck, demand(:flood, 8, 1)], 0) == 4
  drowned = Demand { ..demand(:flood, 8, 1), is_silent: true }
  expect pace_for(demand(:watch, 4, 1), [drowned], 3) == 4
  expect pace_for(demand(:calm, 4, 1), [drowned], 3) == 1
  expect pace_for(demand(:calm, 4, 1), [drowned], 10) == 4
}

test "a calm gauge gives back what one on watch will want, while it can still be told" {
  expect pace_for(demand(:calm, 4, 4), [demand(:watch, 2, 2)], 4) == 2
}

test "a new radio at a gauge on watch only has to leave what flooded gauges are waiting for" {
  others = [demand(:flood, 8, 5), demand(:watch, 2, 1), demand(:calm, 4, 1)]
  expect not has_room_for_radio(:watch, others, 3) and has_room_for_radio(:watch, others, 4)
  expect not has_room_for_radio(:calm, others, 10) and has_room_for_radio(:calm, others, 11)
}

test "a swap counts on other calm gauges to give slots back, as a call does, unless they're silent" {
  (flooded, leftover) = (demand(:flood, 8, 1), demand(:calm, 1, 8))
  expect pace_to_take_over(:calm, 4, [flooded, leftover], 4) == 4
  expect pace_for(demand(:calm, 4, 4), [flooded, leftover], 0) == 4

  stuck = Demand { ..leftover, is_silent: true }
  expect pace_to_take_over(:calm, 4, [flooded, stuck], 4) == 1
  expect pace_to_take_over(:watch, 4, [flooded, stuck], 4) == 4
}

// Each radio that can calls in turn, and confirms its last instruction. Returns whether anything
// changed.
fn call_round(edit radios: List<Demand>, slot_count: Int) -> Bool {
  before = copy radios
  for i in 0..radios.size {
    if radios[i].is_silent { continue }
    radios[i].held = radios[i].pace
    free = slot_count - radios.sum(radio => Int(radio.held))
    radios[i].pace = pace_for(radios[i], radios[..i] + radios[i + 1..], free)
    radios[i].held = max(radios[i].held, radios[i].pace)
  }

  radios != before
}

type Few = Int where 0 <= it <= 20

test "from any start, the shares settle, and are then fair and leave idle only what floods may want" (
  start: List<(Urgency, Pace, Pace, Bool)>,
  free: Few,
) {
  var radios = start.map(((urgency, wanted, held, is_silent)) => Demand {
    ..demand(urgency, wanted, held),
    is_silent,
  })

  slot_count = free + radios.sum(radio => Int(radio.held))
  for _ in 0..3 { _ = call_round(edit radios, slot_count) }
  expect not call_round(edit radios, slot_count)

  heard = radios.filter(radio => not radio.is_silent)
  for short in heard.filter(radio => radio.pace < radio.wanted) {
    if short.urgency is :calm {
      expect radios.sum(radio => if radio.urgency is :calm { radio.pace } else { 8 }) >= slot_count
    } else {
      expect radios.sum(radio => Int(radio.pace)) == slot_count
    }

    for other in heard {
      if other.urgency.rank < short.urgency.rank { expect other.pace == 1 }
      if other.urgency == short.urgency { expect other.pace <= short.pace + 1 }
    }
  }
}
