import ./fixtures { at }

const hourly = Channel { slot_count: 60, slot_seconds: 60 }

expect hourly.next_start([40, 10], at(5h + 9m)) == at(5h + 10m)
expect hourly.next_start([40, 10], at(5h + 10m)) == at(5h + 40m)
expect hourly.next_start([40, 10], at(5h + 41m)) == at(6h + 10m)

expect hourly.longest_gap([7]) == 1h
expect hourly.longest_gap([50, 10, 20]) == 30m
expect hourly.longest_gap([20, 30]) == 50m

expect hourly.farthest_from([50], hourly.slots_except(Set())) == 20
expect hourly.farthest_from([0, 30], [1, 44, 58]) == 44
expect hourly.farthest_from([3], [3]) is none

// A flood's extra calls can only go where slots are free, so no part of the frame may run out
// first.
test "however many radios there are, the free slots are spread over the whole frame" {
  slot_count = each(List.filled_by(150, i => i + 1) + [256, 360, 720])
  channel = Channel { slot_count, slot_seconds: 1 }
  var taken = List<Slot>(), free = channel.slots_except(Set())
  while channel.farthest_from(taken, free) is some(slot) {
    even_gap = channel.frame() / free.size
    expect channel.longest_gap(free) <= even_gap * 4
    taken.push(slot)
    free.retain(other => other != slot)
  }
}
