// The radio channel. Time is cut into frames, counted from the start of 1970, and each frame into
// slots. A gauge calls once in each of its slots, so more slots mean more readings.

const max_slots = 3_600

pub type Slot = Int where 0 <= it < max_slots
pub type SlotCount = Int where 1 <= it <= max_slots
pub type SlotSeconds = Int where 1 <= it <= 3_600

pub data Channel { slot_count: SlotCount, slot_seconds: SlotSeconds }

pub fn Channel.slot_time(self) -> Duration { Duration.from_seconds(@slot_seconds) }

pub fn Channel.frame(self) -> Duration { @slot_time() * @slot_count }

// The first time after `now` that one of these slots begins.
pub fn Channel.next_start(self, slots: [Slot], now: Moment) -> Moment {
  frame_start = now.round_down(@frame())
  starts = slots.map(slot => {
    start = frame_start + @slot_time() * slot
    if start > now { start } else { start + @frame() }
  })

  starts.min() else panic("a radio has a slot")
}

// The longest that a gauge with these slots goes between calls.
pub fn Channel.longest_gap(self, slots: [Slot]) -> Duration {
  require not slots.is_empty()

  ordered = slots.sorted()
  var longest = ordered[0] + @slot_count - ordered[ordered.size - 1]
  for i in 1..ordered.size { longest = max(longest, ordered[i] - ordered[i - 1]) }
  @slot_time() * longest
}

pub fn Channel.slots_except(self, taken: Set<Slot>) -> List<Slot> {
  claim every slot: Slot {
    result.has(slot) == (slot < @slot_count and not taken.has(slot))
  }

  var others = List<Slot>()
  for slot in 0..@slot_count {
    if not taken.has(slot) { others.push(slot) }
  }

  others
}

// Returns the free slot that's farthest from all of `chosen`, since readings that come in a bunch
// tell little more than one does.
pub fn Channel.farthest_from(self, chosen: [Slot], free: [Slot]) -> Slot? {
  claim if result is some(slot) { free.has(slot) and not chosen.has(slot) }
  claim if result is none {
    every slot in free { chosen.has(slot) }
  }

  candidates = free.filter(slot => not chosen.has(slot))
  candidates.min_by(slot => (-@clearance(slot, chosen), scattered(slot)))
}

// An order for breaking ties that hops around the frame, as 0, 4, 2, 6, 1, 5, 3, 7 does. On a busy
// channel most slots tie, and taking the lowest would use up one end of the frame first.
fn scattered(slot: Slot) -> u16 { u16(slot).reverse_bits() }

// How far `slot` is from the nearest of the others, going either way around the frame.
fn Channel.clearance(self, slot: Slot, others: [Slot]) -> Int {
  var nearest: Int = @slot_count
  for other in others {
    apart = (slot - other).abs()
    nearest = min(nearest, min(apart, @slot_count - apart))
  }

  nearest
}
