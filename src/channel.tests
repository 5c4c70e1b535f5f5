const hourly = Channel { slot_count: 60, slot_seconds: 60 }

fn at(time: Duration) -> Moment { Moment.epoch() + time }

expect hourly.next_start([40, 10], at(5h + 9m)) == at(5h + 10m)
expect hourly.next_start([40, 10], at(5h + 10m)) == at(5h + 40m)
expect hourly.next_start([40, 10], at(5h + 41m)) == at(6h + 10m)

expect hourly.longest_gap([7]) == 1h
expect hourly.longest_gap([50, 10, 20]) == 30m
expect hourly.longest_gap([20, 30]) == 50m

expect hourly.farthest_from([50], hourly.slots_except(Set())) == 20
expect hourly.farthest_from([0, 30], [1, 44, 58]) == 44
expect hourly.farthest_from([3], [3]) is none
