// The radios that call the server in a scene.
import json
import server/scenarios { Reply, TestClient, wait }
import /src/pacing { Instruction }
import ./api { add_gauges, install, link, with_token }
import ./week { set_clock }

// A radio in the field, which knows only what it has been told.
pub data FieldRadio {
  id: Text,
  client: TestClient,
  instruction: Instruction,
  level_mm: Int = 1_000,
  battery_percent: Int = 90,
}

pub fn FieldRadio.new(name: Str) -> FieldRadio { FieldRadio.loaded(name, install(name)) }

pub fn FieldRadio.loaded(name: Str, reply: Reply) -> FieldRadio {
  expect reply.status() == 201
  FieldRadio {
    id: reply.text_at("id"),
    client: with_token(name, reply.text_at("token")),
    instruction: instruction_in(reply),
  }
}

pub fn instruction_in(reply: Reply) -> Instruction {
  json.try_decode<Instruction>(reply.body) else panic("the reply isn't an instruction")
}

// Checks in without hearing the reply.
pub fn FieldRadio.send(self) -> Reply {
  body = json.object()
    .put("level_mm", @level_mm)
    .put("battery_percent", @battery_percent)
    .put("following", @instruction.number)

  @client.post("/check-ins", body.finish())
}

// Checks in and follows the reply. Returns how many calls that asks for in each frame.
pub fn FieldRadio.call(edit self) -> Int {
  @instruction = instruction_in(@send())
  @instruction.slots.size
}

// Sets the clock, reports this level and follows the reply.
pub fn FieldRadio.reports(edit self, level_mm: Int, at: Moment) {
  set_clock(at)
  @level_mm = level_mm
  _ = @call()
}

// Reports a rise of a meter, and returns the pace that the radio is then told.
pub fn FieldRadio.see_rise(edit self) -> Int {
  _ = @call()
  @level_mm += 1_000
  @call()
}

pub fn FieldRadio.next_call(self) -> Moment {
  Instruction { slots, slot_seconds, frame_seconds, .. } = @instruction
  soonest = Clock.now().seconds() + 2  // A wait may end just short of its second.
  delays = slots.map(slot => (slot * slot_seconds - soonest).floor_mod(frame_seconds))
  Moment.from_seconds(soonest + (delays.min() else panic("a radio has a slot")))
}

// Adds gauges down one river, and returns their radios.
pub fn chain(names: [Str], minutes_apart: Int) -> List<FieldRadio> {
  add_gauges(names)
  for i in 1..names.size { expect link(names[i - 1], names[i], minutes_apart) == 201 }
  names.map(name => FieldRadio(name))
}

// An hour passes, in which these radios call in their slots. Returns their paces at the end.
pub fn next_hour(edit radios: List<FieldRadio>, callers: [Size]) -> List<Int> {
  end = Clock.now() + 1h
  while callers.min_by(i => radios[i].next_call()) is some(next)
      and radios[next].next_call() <= end {
    wait(radios[next].next_call() - Clock.now())
    _ = radios[next].call()
  }

  wait(end - Clock.now())
  callers.map(i => radios[i].instruction.slots.size)
}
