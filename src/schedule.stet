// The slots that one radio holds, and the numbered instructions that tell it which of them to use.
//
// A reply can be lost, so the radio may be following any instruction since the one that it last
// confirmed. Each of those names the first few of `held`. So that list only grows, at its end,
// until the radio confirms the latest instruction.
import server/store
import ./channel { Channel, Slot }

// How many times a gauge calls in each frame.
pub const max_pace = 8
pub type Pace = Int where 1 <= it <= max_pace

pub type Schedule {
  pub readonly held: List<Slot>,
  pub readonly issued: Int,  // the latest instruction's number
  pub readonly confirmed: Int,
  pub readonly pace: Pace,       // in the latest instruction
  pub readonly sure_pace: Pace,  // in the slowest that the radio may be following
}
  claim @sure_pace <= @pace <= @held.size <= max_pace

pub Schedule is store.Row
pub Schedule is Equal

// The first instruction is loaded by whoever installs the radio.
pub fn Schedule.new(slot: Slot) -> Schedule {
  Schedule { held: [slot], issued: 1, confirmed: 0, pace: 1, sure_pace: 1 }
}

// The schedule of a radio that takes over from this one. Its first instruction has this many of
// the slots in this one's latest.
pub fn Schedule.handed_over(self, pace: Pace) -> Schedule {
  require pace <= @pace

  Schedule { held: @held[..pace], issued: 1, confirmed: 0, pace, sure_pace: pace }
}

// The slots in the latest instruction.
pub fn Schedule.slots(self) -> [Slot] { @held[..@pace] }

// The slots that the radio calls in, whichever replies it has missed.
pub fn Schedule.sure_slots(self) -> [Slot] { @held[..@sure_pace] }

// The slots that the radio has been told to give up, but may still be using.
pub fn Schedule.releasing(self) -> [Slot] { @held[@pace..] }

// Notes which instruction the radio says that it's following.
pub fn Schedule.confirm(edit self, following: Int) {
  claim @held == if following == @issued { (old @held)[..@pace] } else { (old @held)[..] }
  claim @issued == old @issued and @pace == old @pace

  if following != @issued { return }
  @held.truncate(@pace)
  @confirmed = following
  @sure_pace = @pace
}

// Issues an instruction, if the pace is new. The radio gets back what it's releasing before it gets
// any of `free`, which has to have enough for the rest.
pub fn Schedule.set_pace(edit self, pace: Pace, channel: Channel, free: [Slot]) {
  claim @pace == pace
  claim @issued == if pace == old @pace { old @issued } else { old @issued + 1 }
  claim @held.size == max(pace, (old @held).size) and @held[..(old @held).size] == old @held
  claim every slot in @held { (old @held).has(slot) or free.has(slot) }

  if pace == @pace { return }
  while @held.size < pace {
    @held.push(channel.farthest_from(@held, free) else panic("there are enough free slots"))
  }

  @issued += 1
  @pace = pace
  @sure_pace = min(@sure_pace, pace)
}
