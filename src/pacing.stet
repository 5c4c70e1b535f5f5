// The changes that give slots to radios, and take them back.
import error
import json { Json }
import ./channel { Channel, Slot }
import ./gauge { Gauge, Name, Radio, Reading }
import ./outlook { Outlook, survey }
import ./schedule { Schedule }
import ./sharing { Demand }
import ./state { State }

// What a radio is told.
pub data Instruction { number: Int, slots: List<Slot>, slot_seconds: Int, frame_seconds: Int }
pub Instruction is Json

fn Instruction.of(schedule: Schedule, channel: Channel) -> Instruction {
  Instruction {
    number: schedule.issued,
    slots: schedule.slots().sorted(),
    slot_seconds: channel.slot_seconds,
    frame_seconds: channel.frame().seconds(),
  }
}

// Whether it names at least one slot, and only those that the gauge's radio holds.
spec fn Instruction.names_held_slots(self, state: State, name: Name) -> Bool {
  @slots.size >= 1 and every slot in @slots { state.radio_holds(name, slot) }
}

// Returns one gauge's outlook, and what every other radio asks for.
fn survey_from(state: State, name: Name, now: Moment) -> (Outlook, List<Demand>) {
  var outlooks = survey(state, now)
  here = outlooks.remove(state.position_of(name))
  (here, outlooks.filter_map(other => other.demand()))
}

pub fn install_radio(
  edit state: State,
  name: Name,
  id: Str,
  token_hash: Str,
  now: Moment,
  is_spare: Bool = false,
) -> Instruction {
  claim if (old state).shares_no_slot() { state.shares_no_slot() }
  claim if succeeds {
    result.slots.size == 1 and result.names_held_slots(state, name)
  }

  var gauge = error.found(state.gauges.get(name))
  if gauge.radio is not none {
    fail error.conflict("The gauge already has a radio.", code: "has_radio")
  }

  (here, others) = survey_from(state, name, now)
  free = state.free_slots()
  if not sharing.has_room_for_radio(here.urgency, others, free.size) {
    fail error.conflict("There's no slot to spare.", code: "channel_full")
  }

  // First slots are spread out, so that every part of the frame has free ones for a flood.
  slot = state.channel.farthest_from(state.held_slots().keys(), free) else panic("a slot is free")
  schedule = Schedule(slot)
  gauge.radio = Radio { id, token_hash, schedule, installed_at: now, is_spare }
  state.gauges.put(name, gauge)
  Instruction.of(schedule, state.channel)
}

// A hydrologist names the radio that they mean, since the gauge may have another by the time that
// their word arrives.
fn present_radio(gauge: Gauge, id: Str) -> Radio {
  radio = error.found(gauge.radio)
  if radio.id != id {
    fail error.conflict("The gauge has a different radio.", code: "other_radio")
  }

  radio
}

// Takes a hydrologist's word that a radio is off, which frees its slots.
pub fn remove_radio(edit state: State, name: Name, id: Str) {
  claim if (old state).shares_no_slot() { state.shares_no_slot() }

  // Word about a swapped-out radio is always taken, and leaves any newer radio as it is.
  claim if (old state).gauges.row(name) is some(was) and was.swapped_out.any(it => it.id == id) {
    succeeds and state.gauges.row(name)?.radio == was.radio
  }

  var gauge = error.found(state.gauges.get(name))
  if gauge.swapped_out.find_where(radio => radio.id == id) is some(position) {
    _ = gauge.swapped_out.remove(position)
  } else {
    _ = present_radio(gauge, id)
    gauge.radio = none
  }

  gauge.confirmed_off = id
  state.gauges.put(name, gauge)
}

// Swaps a radio that may still be on for a spare, and returns the spare's first instruction.
pub fn swap_for_spare(
  edit state: State,
  name: Name,
  old_id: Str,
  id: Str,
  token_hash: Str,
  now: Moment,
) -> Instruction {
  claim if (old state).shares_no_slot() { state.shares_no_slot() }
  claim if succeeds { result.names_held_slots(state, name) }
  claim if succeeds { is_swapped(old state, state, name, old_id, token_hash) }

  // A spare is silent for as long as it's left as it's saved here, which is until its first call.
  claim if succeeds {
    state.gauges.row(name)?.radio is some(spare)
      and every time: Moment { spare.is_silent(state.channel, time) }
  }

  // The old radio loses no slot, and the spare has none that anybody was using.
  claim if succeeds {
    every slot: Slot {
      if (old state).holds(name, slot) { state.swapped_out_holds(name, slot) }
    }
  }

  claim if succeeds {
    every anyone: Name {
      every slot in result.slots { not (old state).holds(anyone, slot) }
    }
  }

  var gauge = error.found(state.gauges.get(name))
  replaced = present_radio(gauge, old_id)
  gauge.radio = none
  gauge.swapped_out.push(replaced.swapped_out())
  state.gauges.put(name, gauge)
  install_radio(edit state, name, id, token_hash, now, is_spare: true)
}

// Swaps a radio that's off for one that takes over its slots, and returns that one's first
// instruction.
pub fn swap_and_hand_over(
  edit state: State,
  name: Name,
  old_id: Str,
  id: Str,
  token_hash: Str,
  now: Moment,
) -> Instruction {
  spec was = (old state).gauges.row(name)?.radio

  claim if (old state).shares_no_slot() { state.shares_no_slot() }
  claim if succeeds { result.names_held_slots(state, name) }
  claim if succeeds { is_swapped(old state, state, name, old_id, token_hash) }

  // The present radio can always be swapped, and the new one takes over some or all of its slots.
  claim if was is some(radio) and radio.id == old_id {
    succeeds
      and result.number == 1
      and result.slots.size <= radio.schedule.pace
      and is_permutation(result.slots, radio.schedule.slots()[..result.slots.size])
  }

  // It takes over all of them if the survey finds the gauge in a flood's path, and never more than
  // the sharing rules allow.
  claim if succeeds and was is some(radio) {
    last survey_from returned (here, _)
      and (here.urgency is :calm or result.slots.size == radio.schedule.pace)
  }

  claim if succeeds {
    last sharing.pace_to_take_over returned allowed and result.slots.size == allowed
  }

  var gauge = error.found(state.gauges.get(name))
  replaced = present_radio(gauge, old_id)

  // Save that it's gone first, since that can leave the gauge lost in a rise.
  gauge.radio = none
  gauge.confirmed_off = old_id
  state.gauges.put(name, gauge)

  (here, others) = survey_from(state, name, now)
  free = state.free_slots()
  pace = sharing.pace_to_take_over(here.urgency, replaced.schedule.pace, others, free.size)
  schedule = replaced.schedule.handed_over(pace)
  gauge.radio = Radio { id, token_hash, schedule, installed_at: now }
  state.gauges.put(name, gauge)
  Instruction.of(schedule, state.channel)
}

// Whether the radio that was replaced is the one that's named, and the new one has yet to call.
spec fn is_swapped(before: State, after: State, name: Name, old_id: Str, token_hash: Str) -> Bool {
  before.gauges.row(name)?.radio?.id == old_id
    and after.gauges.row(name)?.radio is some(saved)
    and saved.token_hash == token_hash
    and saved.latest is none
}

// Notes that the radio has called, and returns the reply. This is the second step of
// `calls.answer`.
pub fn check_in(edit state: State, name: Name, reading: Reading, following: Int) -> Instruction {
  claim if (old state).shares_no_slot() { state.shares_no_slot() }
  claim if succeeds { result.names_held_slots(state, name) }

  // The reply is the instruction that was saved, so its number means the same at both ends.
  claim if succeeds {
    state.gauges.row(name)?.radio is some(saved)
      and result.number == saved.schedule.issued
      and is_permutation(result.slots, saved.schedule.slots())
  }

  // A call is refused only for an instruction that was never issued.
  claim if (old state).gauges.row(name)?.radio is some(was) {
    succeeds == (1 <= following <= was.schedule.issued)
  }

  // A slot is let go only if the radio says that it's following the latest instruction, and that
  // leaves the slot out.
  claim every slot: Slot {
    if (old state).radio_holds(name, slot) and not state.radio_holds(name, slot) {
      (old state).gauges.row(name)?.radio is some(was)
        and following == was.schedule.issued
        and not was.schedule.slots().has(slot)
    }
  }

  var gauge = state.gauges.get(name) else panic("the caller's gauge exists")
  var radio = gauge.radio else panic("the caller is the gauge's radio")
  if not (1 <= following <= radio.schedule.issued) {
    fail error.conflict("That instruction was never issued.", code: "unknown_instruction")
  }

  // Save the call first, so that the survey sees it and the slots that it releases are free.
  radio.schedule.confirm(following)
  radio.latest = reading
  gauge.radio = radio
  state.gauges.put(name, gauge)

  (here, others) = survey_from(state, name, reading.at)
  free = state.free_slots()
  demand = here.demand() else panic("the gauge has a radio")
  radio.schedule.set_pace(sharing.pace_for(demand, others, free.size), state.channel, free)
  gauge.radio = radio
  state.gauges.put(name, gauge)
  Instruction.of(radio.schedule, state.channel)
}
