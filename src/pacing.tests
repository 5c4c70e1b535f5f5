// This runs a small river on a crowded channel, and checks the rules from the field's side. It
// keeps its own account of which gauges a flood is headed for, and of the slots that each radio is
// using.
import ./field { Field, FieldRadio, flood_level_mm, Link, rise_mm, Site, site_count, Spot }
import ./gauge { Gauge, Thresholds }
import ./levels

// Gauges 0 and 1 are on two branches that join at 2, which flows on to 6 and then 5. Gauges 3 and 4
// are on another river.
const usual_reaches: List<(Spot, Spot, Int)> = [
  (0, 2, 60),
  (1, 2, 480),
  (2, 6, 20),
  (6, 5, 200),
  (3, 4, 300),
]

// These may join the two rivers, make an island or shorten a reach.
type MoreReaches = List<(Spot, Spot, u8)> where it.size <= 3

type World { state: State, field: Field, calls: Int = 0 }

fn World.new(slot_count: Int, more_reaches: MoreReaches) -> World {
  var state = State { channel: Channel { slot_count, slot_seconds: 240 } }
  var field = Field { links: [], sites: List.filled(site_count, Site {}), now: Moment.epoch() }
  thresholds = Thresholds { rise_mm, flood_level_mm }
  for spot in 0..site_count { state.gauges.put("{spot}", Gauge { thresholds }) }

  more = more_reaches.map(((from, to, minutes)) => (from, to, Int(minutes) + 1))
  for (from, to, minutes) in usual_reaches + more {
    if not field.ways(to, from).is_empty() { continue }  // A loop would be refused.
    field.links.retain(link => (link.from, link.to) != (from, to))
    field.links.push(Link { from, to, minutes })
    state.reaches.put(("{from}", "{to}"), minutes)
  }

  World { state, field }
}

fn World.install(edit self, spot: Spot) {
  first = install_radio(
    edit @state,
    "{spot}",
    "{spot}",
    "{spot}",
    @field.now,
  ) catch error.Error { status: 409, .. } {
    return
  }

  @field.sites[spot].radio = FieldRadio { heard: first, last_sent: first }
}

fn World.switch_off(edit self, spot: Spot) {
  expect @state.gauges.update("{spot}", gauge => { gauge.radio = none })
  @field.sites[spot].radio = none
}

// Some steps between these are just too small for a rise, and some are just enough.
table Water | level_mm: Int {
  low       | 0
  raised    | 299
  swollen   | 300
  brimming  | 999
  high      | 1_000
}

fn World.call(edit self, spot: Spot, water: Water, hears_reply: Bool) {
  radio = @field.sites[spot].radio else return
  @field.measure(spot, water.level_mm)
  @calls += 1

  reading = Reading { at: @field.now, level_mm: water.level_mm, battery_percent: 90 }
  levels.record(edit @state, "{spot}", reading, @calls.zero_pad(9))
  reply = check_in(edit @state, "{spot}", reading, radio.heard.number)
  @field.sites[spot].radio = FieldRadio {
    heard: if hears_reply { reply } else { radio.heard },
    last_sent: reply,
  }

  expect not reply.slots.is_empty()
  if reply.number == radio.last_sent.number { expect reply == radio.last_sent }
  if not @field.is_in_path(spot) { return }

  // If the gauges in a flood's path could all go at full pace, this one has no reason to be slow.
  var for_floods = 0
  for other, outlook in survey(@state, @field.now) {
    if @field.sites[other].radio is none { continue }
    for_floods += if outlook.is_silent {
      outlook.gauge.held_slots().size
    } else if @field.is_in_path(other) {
      8
    } else {
      1
    }
  }

  if for_floods <= @state.channel.slot_count { expect reply.slots.size >= radio.heard.slots.size }
}

fn World.check_rules(self) {
  var in_use = Set<Slot>()
  for spot, outlook in survey(@state, @field.now) {
    expect (outlook.urgency is not :calm) == @field.is_in_path(spot)
    expect outlook.flood.map(flood => max(flood.arrives, @field.now)) == @field.flood_due(spot)

    // A reply that seemed lost may yet arrive.
    radio = @field.sites[spot].radio else continue
    slots = Set.of(radio.heard.slots + radio.last_sent.slots)
    expect not in_use.has_any(slots) and slots.all(slot => slot < @state.channel.slot_count)
    in_use.add_all(slots)
  }
}

type Step =
  | call(spot: Spot, water: Water, hears_reply: Bool)
  | all_call_but(Spot)
  | pass_minutes(u8)
  | install(Spot)
  | switch_off(Spot)

type FewSlots = Int where 4 <= it <= 24

test "the rules hold through floods, silences and lost replies" (
  slot_count: FewSlots,
  more_reaches: MoreReaches,
  steps: List<Step>,
) {
  var world = World(slot_count, more_reaches)
  for spot in [0, 1, 2, 3, 5] { world.install(spot) }
  for step in steps {
    match step {
      :call(spot, water, hears_reply) => world.call(spot, water, hears_reply)
      :all_call_but(quiet) => for spot in 0..site_count {
        if spot != quiet { world.call(spot, :low, true) }
      }
      :pass_minutes(minutes) => world.field.now += 1m * Int(minutes)
      :install(spot) => world.install(spot)
      :switch_off(spot) => world.switch_off(spot)
    }

    world.check_rules()
  }
}
