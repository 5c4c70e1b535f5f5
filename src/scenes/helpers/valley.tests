// The small river that most scenes are set on.
import server/scenarios { wait }
import /src/pacing { Instruction }
import ./api { add_gauges, hydrologist, link, listed_readings, swap_radio, with_flood_level }
import ./radio { chain, FieldRadio }
import ./week { monday, set_clock }

// A mill that calls only when a scene says so, and a town 5 hours below that calls in its slots.
pub data Valley { mill: FieldRadio, town: FieldRadio }

pub fn Valley.new(time_of_day: Duration = 5h) -> Valley {
  set_clock(monday(time_of_day))
  radios = chain(["mill", "town"], 300)
  expect hydrologist().put("/gauges/mill", with_flood_level).status() == 200
  Valley { mill: radios[0], town: radios[1] }
}

pub fn Valley.wait_until(edit self, end: Moment) {
  while @town.next_call() < end {
    set_clock(@town.next_call())
    _ = @town.call()
    wait(1s)  // The limit on a radio's calls doesn't go by the date.
  }

  set_clock(end)
}

// The mill never hears a reply, so on the default channel it's silent 2.5 hours after each call.
pub fn Valley.mill_reports(edit self, level_mm: Int, at: Moment) {
  @wait_until(at)
  @mill.level_mm = level_mm
  expect @mill.send().status() == 200
}

// The mill reports these levels at these times on Monday. Returns the times that are listed.
pub fn Valley.mill_reports_all(edit self, readings: [(Int, Duration)]) -> List<Moment> {
  for (level_mm, time_of_day) in readings { @mill_reports(level_mm, monday(time_of_day)) }
  listed_readings().map(((at, _)) => at)
}

// The mill reports this level, and follows the reply.
pub fn Valley.mill_calls(edit self, level_mm: Int) -> Instruction {
  @mill.level_mm = level_mm
  _ = @mill.call()
  @mill.instruction
}

// Swaps the mill's radio, and returns the old one.
pub fn Valley.swap_mill(edit self, is_off: Bool) -> FieldRadio {
  spare = FieldRadio.loaded("mill", swap_radio("mill", @mill.id, is_off))
  expect spare.id != @mill.id and spare.instruction.number == 1
  replace(edit @mill, spare)
}

// The same two gauges at the start of Monday, with no radio at the town. Returns the mill's.
pub fn lone_mill(minutes_to_town: Int = 300) -> FieldRadio {
  set_clock(monday(0h))
  add_gauges(["mill", "town"], with_flood_level)
  expect link("mill", "town", minutes_to_town) == 201
  FieldRadio("mill")
}
