const narrow = Channel { slot_count: 16, slot_seconds: 60 }

fn Schedule.change_to(edit self, pace: Pace) {
  @set_pace(pace, narrow, narrow.slots_except(Set.of(@held)))
}

test "slots are spread evenly, on the way up and on the way down" {
  var schedule = Schedule(3)
  for pace in [2, 4, 8, 4, 2, 1] {
    schedule.change_to(pace)
    expect narrow.longest_gap(schedule.slots()) == 16m / pace
  }
}

test "slots are held until the latest instruction is confirmed" {
  var schedule = Schedule(0)
  schedule.change_to(2)
  expect schedule.slots() == [0, 8] and schedule.sure_slots() == [0]

  // The radio may have heard instruction 2, even though it's still saying 1 in a late call.
  schedule.change_to(1)
  for stale in [1, 2] { schedule.confirm(stale) }
  expect schedule.slots() == [0] and schedule.releasing() == [8]

  schedule.confirm(3)
  expect schedule.held == [0]
}

test "a radio gets back the slots that it was releasing" {
  var schedule = Schedule(0)
  schedule.change_to(2)
  schedule.change_to(1)
  schedule.set_pace(2, narrow, [])
  expect schedule.slots() == [0, 8] and schedule.issued == 4
}

test "a radio that takes over is sure to use all of its slots, and they stay spread as it slows" {
  var replaced = Schedule(3)
  for pace in [8, 4] { replaced.change_to(pace) }
  var schedule = replaced.handed_over(4)
  expect schedule.held == replaced.slots() and schedule.sure_slots() == replaced.slots()
  schedule.change_to(2)
  expect schedule.issued == 2 and narrow.longest_gap(schedule.slots()) == 8m
  expect replaced.handed_over(2).sure_slots() == schedule.slots()
}

// The numbers choose among all the messages so far, so any may be lost, late or repeated.
type Step = issue(Pace) | radio_hears(u8) | server_hears(u8)

test "a radio only ever uses slots that are held for it" (steps: List<Step>) {
  var schedule = Schedule(0), following = 1
  var instructions: List<List<Slot>> = [[0]], calls: List<Int> = [1]
  for step in steps {
    match step {
      :issue(pace) => {
        schedule.change_to(pace)
        if schedule.issued > instructions.size { instructions.push(copy schedule.slots()) }
      }
      :radio_hears(age) => {
        following = max(following, instructions.size - Int(age) % instructions.size)
        calls.insert(0, following)
      }
      :server_hears(age) => schedule.confirm(calls[Int(age) % calls.size])
    }

    in_use = instructions[following - 1]
    expect in_use.all(slot => schedule.held.has(slot))
    expect schedule.sure_slots().all(slot => in_use.has(slot))
  }
}
