// This runs a small river on a crowded channel, and checks the rules from the field's side. It
// keeps its own account of which gauges a flood is headed for, and of the slots that each radio is
// using.
import ./gauge { Gauge, Thresholds }
import ./levels

// Gauges 0 and 1 are on two branches that join at 2. Gauges 3 and 4 are on another river.
type Spot = Int where 0 <= it < 5
const travel_hours: List<(Int, Int, Int)> = [(0, 2, 1), (1, 2, 8), (3, 4, 5)]

type FieldRadio { heard: Instruction, last_sent: Instruction }
type Site { radio: FieldRadio? = none, clears: Moment = Moment.epoch() }
type World { state: State, sites: List<Site>, now: Moment }

fn World.new(slot_count: Int) -> World {
  var state = State { channel: Channel { slot_count, slot_seconds: 240 } }
  thresholds = Thresholds { rise_mm: 300, flood_level_mm: 1 }
  for spot in 0..5 { state.gauges.put("{spot}", Gauge { thresholds }) }
  for (from, to, hours) in travel_hours { state.reaches.put(("{from}", "{to}"), hours * 60) }
  World { state, sites: List.filled(5, Site {}), now: Moment.epoch() }
}

fn World.is_in_path(self, spot: Int) -> Bool { @now < @sites[spot].clears }

fn World.install(edit self, spot: Spot) {
  first = install_radio(
    edit @state,
    "{spot}",
    "{spot}",
    "{spot}",
    @now,
  ) catch error.Error { status: 409, .. } {
    return
  }

  @sites[spot].radio = FieldRadio { heard: first, last_sent: first }
}

fn World.switch_off(edit self, spot: Spot) {
  expect @state.gauges.update("{spot}", gauge => { gauge.radio = none })
  @sites[spot].radio = none
}

fn World.expect_flood(edit self, spot: Int, hours_away: Int) {
  @sites[spot].clears = max(@sites[spot].clears, @now + 1h * hours_away + 6h)
}

fn World.call(edit self, spot: Spot, is_high: Bool, hears_reply: Bool, id: Str) {
  radio = @sites[spot].radio else return
  if is_high {
    @expect_flood(spot, 0)
    for (from, to, hours) in travel_hours {
      if from == spot { @expect_flood(to, hours) }
    }
  }

  reading = Reading { at: @now, level_mm: if is_high { 1 } else { 0 }, battery_percent: 90 }
  levels.record(edit @state, "{spot}", reading, id)
  reply = check_in(edit @state, "{spot}", reading, radio.heard.number)
  @sites[spot].radio = FieldRadio {
    heard: if hears_reply { reply } else { radio.heard },
    last_sent: reply,
  }

  expect not reply.slots.is_empty()
  if reply.number == radio.last_sent.number { expect reply == radio.last_sent }
  if not @is_in_path(spot) { return }

  // If the gauges in a flood's path could all go at full pace, this one has no reason to be slow.
  var for_floods = 0
  for other, site in @sites {
    if site.radio is none { continue }
    outlook = survey(@state, @now)[other]
    for_floods += if outlook.is_silent {
      outlook.gauge.held_slots().size
    } else if @is_in_path(other) {
      8
    } else {
      1
    }
  }

  if for_floods <= @state.channel.slot_count { expect reply.slots.size >= radio.heard.slots.size }
}

fn World.check_rules(self) {
  var in_use = Set<Slot>()
  for spot, site in @sites {
    expect (survey(@state, @now)[spot].urgency is not :calm) == @is_in_path(spot)

    // A reply that seemed lost may yet arrive.
    radio = site.radio else continue
    slots = Set.of(radio.heard.slots + radio.last_sent.slots)
    expect not in_use.has_any(slots) and slots.all(slot => slot < @state.channel.slot_count)
    in_use.add_all(slots)
  }
}

type Step =
  | call(spot: Spot, is_high: Bool, hears_reply: Bool)
  | all_call_but(Spot)
  | pass_minutes(u8)
  | install(Spot)
  | switch_off(Spot)

type FewSlots = Int where 4 <= it <= 24

test "the rules hold through floods, silences and lost replies" (
  slot_count: FewSlots,
  steps: List<Step>,
) {
  var world = World(slot_count)
  for spot in 0..4 { world.install(spot) }
  for number, step in steps {
    match step {
      :call(spot, is_high, hears_reply) => world.call(spot, is_high, hears_reply, "{number}")
      :all_call_but(quiet) => for spot in 0..5 {
        if spot != quiet { world.call(spot, false, true, "{number}") }
      }
      :pass_minutes(minutes) => world.now += 1m * Int(minutes)
      :install(spot) => world.install(spot)
      :switch_off(spot) => world.switch_off(spot)
    }

    world.check_rules()
  }
}
