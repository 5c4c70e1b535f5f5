// The changes that give slots to radios.
import error
import json { Json }
import ./channel { Channel, Slot }
import ./gauge { Name, Radio, Reading }
import ./schedule { Schedule }
import ./state { State }

// What a radio is told.
pub data Instruction { number: Int, slots: List<Slot>, slot_seconds: Int, frame_seconds: Int }
pub Instruction is Json

fn Instruction.of(schedule: Schedule, channel: Channel) -> Instruction {
  Instruction {
    number: schedule.issued,
    slots: schedule.slots().sorted(),
    slot_seconds: channel.slot_seconds,
    frame_seconds: channel.frame().seconds(),
  }
}

pub fn install_radio(
  edit state: State,
  name: Name,
  id: Str,
  token_hash: Str,
  now: Moment,
) -> Instruction {
  var gauge = error.found(state.gauges.get(name))
  if gauge.radio is not none {
    fail error.conflict("The gauge already has a radio.", code: "has_radio")
  }

  // First slots are spread out, so that every part of the frame has free ones for a flood.
  slot = state.channel.farthest_from(state.held_slots().keys(), state.free_slots())
    else fail error.conflict("There's no slot to spare.", code: "channel_full")

  schedule = Schedule(slot)
  gauge.radio = Radio { id, token_hash, schedule, installed_at: now }
  state.gauges.put(name, gauge)
  Instruction.of(schedule, state.channel)
}

// Takes in a radio's call, and returns the reply.
pub fn check_in(edit state: State, name: Name, reading: Reading, following: Int) -> Instruction {
  var gauge = state.gauges.get(name) else panic("the caller's gauge exists")
  var radio = gauge.radio else panic("the caller is the gauge's radio")
  if following > radio.schedule.issued {
    fail error.conflict("That instruction was never issued.", code: "unknown_instruction")
  }

  radio.schedule.confirm(following)
  radio.latest = reading
  gauge.radio = radio
  state.gauges.put(name, gauge)
  Instruction.of(radio.schedule, state.channel)
}
