// The stored data, and the rules that every change to it has to follow.
import error
import server/saved_state { Tx }
import server/store
import ./channel { Channel, Slot }
import ./gauge { Gauge, Name, Reading }
import ./river { Reach, River, Travel }
import ./schedule { Schedule }
import ./strike { is_in_any, Strike, Struck }

const max_gauges = 1_000
const max_reaches = 2_000
const max_strikes_per_gauge = 1_000

pub type TravelMinutes = Int where 1 <= it <= 43_200  // 30 days

pub type State {
  pub channel: Channel = Channel { slot_count: 720, slot_seconds: 5 },
  pub gauges: store.Table<Name, Gauge, store.InMemory, GaugeIndexes> = store.Table(),
  pub reaches: store.Table<(Name, Name), TravelMinutes> = store.Table(),  // by upper and lower end
  pub readings: store.Table<(Name, Moment, Text), Reading, store.OnDisk> = store.Table(),
  pub strikes: store.Table<(Name, Name), Strike, store.OnDisk> = store.Table(),  // by gauge, label
}

pub State is store.Tables

pub const database = saved_state.Database<State>.new()

pub data GaugeIndexes {
  radio: store.Index<Text>,
  token_hash: store.Index<Text>,
  slot: store.Index<Int>,
}

GaugeIndexes is store.Indexes<Name, Gauge> {
  fn add_keys(edit self, _name: Name, gauge: Gauge) {
    // The store refuses any change that would give one slot to two gauges.
    for slot in gauge.held_slots() { @slot.add_unique(slot) }

    radio = gauge.radio else return
    @radio.add_unique(radio.id)
    @token_hash.add_unique(radio.token_hash)
  }
}

// Whether the gauge's radio has been given the slot, and hasn't confirmed its release.
pub spec fn State.radio_holds(self, name: Name, slot: Slot) -> Bool {
  @gauges.row(name) is some(gauge) and gauge.radio is some(radio) and radio.schedule.held.has(slot)
}

// Whether a radio that was swapped out of the gauge may still be sending in the slot.
pub spec fn State.swapped_out_holds(self, name: Name, slot: Slot) -> Bool {
  @gauges.row(name) is some(gauge) and any radio in gauge.swapped_out { radio.held.has(slot) }
}

pub spec fn State.holds(self, name: Name, slot: Slot) -> Bool {
  @radio_holds(name, slot) or @swapped_out_holds(name, slot)
}

// No two gauges share a slot, and no radio shares one with a radio that was swapped out.
pub spec fn State.shares_no_slot(self) -> Bool {
  every one: Name {
    every other: Name {
      every slot: Slot {
        (if @holds(one, slot) and @holds(other, slot) { one == other })
          and not (@radio_holds(one, slot) and @swapped_out_holds(other, slot))
      }
    }
  }
}

pub proof fn new_state_shares_no_slot() { claim State {}.shares_no_slot() }

pub fn State.held_slots(self) -> Set<Slot> {
  claim every name: Name {
    every slot: Slot {
      if @holds(name, slot) { result.has(slot) }
    }
  }

  var held = Set<Slot>()
  for gauge in @gauges.all().values() { held.extend(gauge.held_slots()) }
  held
}

pub fn State.free_slots(self) -> List<Slot> { @channel.slots_except(@held_slots()) }

pub fn State.position_of(self, name: Name) -> Size {
  claim @is_at(name, result)

  @gauges.all().keys().find(name) else panic("the gauge exists")
}

// Whether this is the gauge's position in the order of the names.
pub spec fn State.is_at(self, name: Str, position: Int) -> Bool {
  @gauges.entries().get(position) is some((found, _)) and found == name
}

// Whether the river has every reach that hydrologists have described, and no others.
pub spec fn State.describes(self, river: River) -> Bool {
  river.gauge_count == @gauges.entries().size
    and every row in @reaches.entries() {
      any reach in river.reaches { @is_saved_as(reach, row) }
    }
    and every reach in river.reaches {
      any row in @reaches.entries() { @is_saved_as(reach, row) }
    }
}

spec fn State.is_saved_as(self, reach: Reach, row: ((Name, Name), TravelMinutes)) -> Bool {
  ((from, to), minutes) = row
  @is_at(from, reach.from) and @is_at(to, reach.to) and reach.time == 1m * minutes
}

// The river, with its gauges numbered in the order of their names. It's none if there's a loop.
pub fn State.river(self) -> River? {
  claim if result is some(river) { @describes(river) }

  var positions = Map<Text, Size>()
  for position, name in @gauges.all().keys() {
    invariant every known, at in positions { @is_at(known, at) }

    positions[name] = position
  }

  var reaches = List<Reach>()
  spec saved = @reaches.entries()
  for done, ((from, to), minutes) in @reaches.all().to_list() {
    invariant reaches.size == done
    invariant every i in 0..done { @is_saved_as(reaches[i], saved[i]) }

    reaches.push(Reach {
      from: positions.get(from) else panic("a reach starts at a gauge"),
      to: positions.get(to) else panic("a reach ends at a gauge"),
      time: 1m * minutes,
    })
  }

  River.of(@gauges.size(), reaches)
}

// How long water takes from this gauge to each, or none where it never gets there.
pub fn State.travel_from(self, name: Name) -> List<Travel?> {
  river = @river() else panic("the saved river has no loop")
  river.travel_from(@position_of(name))
}

// Whether a reading from this time is in any of the gauge's saved strikes.
pub spec fn State.is_struck(self, name: Name, at: Moment) -> Bool {
  any ((gauge, _), strike) in @strikes.entries() { gauge == name and strike.span.takes_in(at) }
}

// The times at which the gauge's readings are struck.
pub fn State.struck_at(self, name: Name) -> Struck {
  claim every at: Moment { is_in_any(result.spans, at) == @is_struck(name, at) }

  Struck.of(@strikes.all().under(name).values().map(strike => strike.span))
}

// Whether a radio still holds every slot that it may be using.
fn releases_are_confirmed(before: Schedule, after: Schedule) -> Bool {
  in_use = if after.confirmed == before.issued { before.slots() } else { before.held[..] }
  in_use.all(slot => after.held.has(slot))
}

// Whether each of a gauge's radios keeps its slots, other than one that's confirmed off. A radio
// that's gone can't confirm anything itself.
fn radios_keep_slots(before: Gauge, after: Gauge) -> Bool {
  var waiting = before.swapped_out
  if before.radio is some(old_radio) {
    is_kept = after.radio is some(new_radio)
      and new_radio.id == old_radio.id
      and releases_are_confirmed(old_radio.schedule, new_radio.schedule)

    if not is_kept { waiting.push(old_radio.swapped_out()) }
  }

  still_waiting = Set.of(after.swapped_out)
  waiting.all(radio => after.confirmed_off == radio.id or still_waiting.has(radio))
}

pub State is saved_state.Stored {
  // A radio may be removed while its call is on the way.
  fn check_caller(self, user: saved_state.AppUser, _now: Moment) {
    hash = user.key_hash else return
    if @gauges.find(it => it.token_hash, hash) is none {
      fail error.new(401, code: "radio_removed")
    }
  }

  // A request may break a rule that has a message, and then gets 409. Only a bug breaks the others.
  fn rules(before: State, after: State, edit tx: Tx) {
    // A new table won't compile until it's listed here. Give it a rule, or write `name: _`.
    State { channel, gauges, reaches, readings: _, strikes } = after

    only_confirmed = gauges.all_changes(before.gauges, (_, old_gauge, new_gauge) => {
      was = old_gauge else return true
      if new_gauge is some(gauge) { radios_keep_slots(was, gauge) } else { not was.has_any_radio() }
    })

    kept_slots = tx.keeps_rule("a slot is held until its release is confirmed", only_confirmed)
    proved require kept_slots

    if not tx.skips_proof {
      proved require if before.shares_no_slot() { after.shares_no_slot() }
    }

    // Radios that hadn't heard of a new frame would call in each other's slots.
    tx.guard_rule(
      "the channel doesn't change under a radio",
      channel == before.channel or before.held_slots().is_empty(),
      message: "The channel can't be changed while it has radios.",
    )

    tx.guard_rule(
      "the river is within its quotas",
      gauges.size() <= max_gauges and reaches.size() <= max_reaches,
      message: "There are too many gauges or reaches.",
    )

    tx.guard_rule(
      "a gauge is within its quota of strikes",
      strikes.all_changes(before.strikes, ((name, _), _, _) => {
        strikes.count_under(name) <= max_strikes_per_gauge
      }),
      message: "The gauge has too many strikes.",
    )

    no_new_reach = reaches.all_changes(before.reaches, (_, was, _) => was is not none)
    tx.guard_rule(
      "water never flows in a loop",
      no_new_reach or after.river() is not none,
      message: "That would make water flow in a loop.",
    )
  }
}
