// This runs a small river on a crowded channel, and checks the rules from the field's side. It
// keeps its own account, in field.tests, of floods, of silence and of the slots that each radio is
// using.
import random
import ./field {
  Field, FieldRadio, flood_level_mm, Link, RadioStatus, rise_mm, Site, site_count, Spot,
}
import ./fixtures { take_call }
import ./gauge { Thresholds }
import ./strike { Span, Strike }
import ./striking

// Gauges 0 and 1 are on two branches that join at 2, which flows on to 6 and then 5. Gauges 3 and 4
// are on another river.
const usual_reaches: List<(Spot, Spot, Int)> = [
  (0, 2, 60),
  (1, 2, 480),
  (2, 6, 20),
  (6, 5, 200),
  (3, 4, 300),
]

// These may join the two rivers, make an island or shorten a reach.
type MoreReaches = List<(Spot, Spot, u8)> where it.size <= 3

type World { state: State, field: Field, ids: Int = 0 }

fn World.new(slot_count: Int, slot_time: Duration, more_reaches: MoreReaches) -> World {
  var state = State { channel: Channel { slot_count, slot_seconds: slot_time.seconds() } }
  var field = Field {
    slot_count,
    frame: slot_time * slot_count,
    links: [],
    sites: List.filled(site_count, Site {}),
    now: Moment.epoch(),
  }

  thresholds = Thresholds { rise_mm, flood_level_mm }
  for spot in 0..site_count { state.gauges.put("{spot}", Gauge { thresholds }) }

  more = more_reaches.map(((from, to, minutes)) => (from, to, Int(minutes) + 1))
  for (from, to, minutes) in usual_reaches + more {
    if not field.ways(to, from).is_empty() { continue }  // A loop would be refused.
    field.links.retain(link => (link.from, link.to) != (from, to))
    field.links.push(Link { from, to, minutes })
    state.reaches.put(("{from}", "{to}"), minutes)
  }

  World { state, field }
}

fn Field.has_room_at(self, spot: Spot) -> Bool {
  others = @radio_statuses()
  for_floods = others.sum(other => if other.urgency is :calm { 0 } else { 8 - other.held })
  awaited = others.sum(other => if other.urgency is :flood and not other.is_silent {
    8 - other.held
  } else {
    0
  })

  match @urgency(spot) {
    :flood => @free() > 0
    :watch => @free() > awaited
    :calm => @free() > for_floods
  }
}

// The most slots that a new radio may take over at this site, once the old one is gone. At a calm
// site, that leaves 8 for each radio in a flood's path, with the calm ones that can hear down to
// one.
fn Field.most_to_take_over(self, spot: Spot) -> Int {
  if @urgency(spot) is not :calm { return 8 }
  var left = @free()
  for other in @radio_statuses() {
    if other.urgency is not :calm {
      left -= 8 - other.held
    } else if not other.is_silent {
      left += other.held - 1
    }
  }

  max(left, 1)
}

fn World.new_id(edit self) -> Text {
  @ids += 1
  "radio:{@ids}"
}

fn World.install(edit self, spot: Spot) {
  is_allowed = @field.has_room_at(spot) and @field.sites[spot].radio is none
  id = @new_id()
  first = install_radio(
    edit @state,
    "{spot}",
    id,
    id,
    @field.now,
  ) catch error.Error { status: 409, .. } {
    expect not is_allowed
    return
  }

  expect is_allowed
  @field.sites[spot].radio = FieldRadio(id, first, @field.now)
}

fn World.switch_off(edit self, spot: Spot) {
  radio = @field.retire(spot) else return
  remove_radio(edit @state, "{spot}", radio.id)
}

fn World.swap_and_hand_over(edit self, spot: Spot) {
  replaced = @field.retire(spot) else return
  id = @new_id()
  first = swap_and_hand_over(edit @state, "{spot}", replaced.id, id, id, @field.now)
  offered = replaced.last_sent().slots
  expect first.number == 1 and first.slots.all(slot => offered.has(slot))
  expect first.slots.size == min(offered.size, @field.most_to_take_over(spot))
  @field.sites[spot].radio = FieldRadio(id, first, @field.now)
}

fn World.swap_for_spare(edit self, spot: Spot) {
  var field = @field, state = copy @state  // A request that's refused saves nothing.
  replaced = field.retire(spot) else return
  field.sites[spot].swapped_out.push(replaced)
  is_allowed = field.has_room_at(spot)
  id = @new_id()
  first = swap_for_spare(
    edit state,
    "{spot}",
    replaced.id,
    id,
    id,
    field.now,
  ) catch error.Error { status: 409, .. } {
    expect not is_allowed
    return
  }

  expect is_allowed and first.number == 1 and first.slots.size == 1
  field.sites[spot].radio = FieldRadio { ..FieldRadio(id, first, field.now), is_on_the_road: true }
  @field = field
  @state = state
}

fn World.switch_off_swapped(edit self, spot: Spot, choice: u8) {
  edit waiting = @field.sites[spot].swapped_out
  if waiting.is_empty() { return }
  remove_radio(edit @state, "{spot}", waiting.remove(Int(choice) % waiting.size).id)
}

// With only a few labels, strikes are often replaced and undone.
type Label = Int where 0 <= it <= 2

// The strike starts at the reading that's `age` before the latest, or in an hour if there's none.
fn World.strike(edit self, spot: Spot, label: Label, age: u8, minutes: u8?) {
  from = @field.sites[spot].samples.reversed().get(age)?.at else (@field.now + 1h)
  through = minutes.map(length => from + 1m * Int(length))
  strike = Strike { span: Span { from, through }, reason: "bad", by: "hana" }
  striking.put(edit @state, "{spot}", "{label}", strike)
  @field.set_strike(spot, "{label}", (from, through))
}

fn World.undo(edit self, spot: Spot, label: Label) {
  if not @field.sites[spot].strikes.has("{label}") { return }
  striking.undo(edit @state, "{spot}", "{label}")
  @field.set_strike(spot, "{label}", none)
}

// Some steps between these are just too small for a rise, and some are just enough.
table Water | level_mm: Int {
  low       | 0
  raised    | 299
  swollen   | 300
  brimming  | 999
  high      | 1_000
}

fn World.call(edit self, spot: Spot, water: Water, battery_percent: Int, hears_reply: Bool) {
  var radio = @field.sites[spot].radio else return
  @field.measure(spot, water.level_mm)
  radio.report(@field.now, battery_percent)
  @field.sites[spot].radio = radio

  following = radio.heard.number
  reply = take_call(edit @state, "{spot}", @field.now, water.level_mm, battery_percent, following)
  expect not reply.slots.is_empty()
  expect reply == radio.last_sent() or reply.number == radio.last_sent().number + 1
  @check_pace(spot, reply.slots.size)

  radio.reply(reply, hears_reply)
  @field.sites[spot].radio = radio
}

fn World.check_pace(self, spot: Spot, pace: Int) {
  all = @field.radio_statuses()
  caller = all.first_where(each => each.spot == spot) else panic("the caller has a radio")
  others = all.filter(each => each.spot != spot)
  free = @field.free()
  shared = free + all.sum(each => each.held)  // Swapped-out radios have the rest.

  // Rules 5 and 6: it gets the pace that it wants, if there are slots for it.
  for_rivals = others.sum(other => {
    if caller.urgency is :calm and other.urgency is not :calm { return 8 - other.held }
    if other.is_silent or other.urgency.rank < caller.urgency.rank { return 0 }
    max(other.wanted - other.held, 0)
  })

  if caller.wanted - caller.held + for_rivals <= free { expect pace >= caller.wanted }

  // Rule 3: a gauge in a flood's path is slowed only for others in one, and a calm gauge gets only
  // what they don't need.
  for_floods = others.sum(other => {
    if other.is_silent { return other.held }
    if other.urgency is :calm { 1 } else { max(other.wanted, other.held) }
  })

  if caller.urgency is :calm {
    expect pace <= caller.wanted and (pace == 1 or pace + for_floods <= shared)
  } else {
    expect pace <= max(caller.wanted, caller.held)
    expect pace >= min(caller.held, shared - for_floods)
  }

  // If every gauge in a flood's path could have had 8 before this call, they still can.
  for_crest = others.sum(other => if other.urgency is :calm { other.held } else { 8 })
  if caller.urgency is :calm and caller.held + for_crest <= shared {
    expect pace + for_crest <= shared
  }
}

// Nobody below a lost gauge is told that all is calm, and nobody else is alarmed by it.
fn World.check_lost_gauges(self) {
  for spot, outlook in survey(@state, @field.now) {
    if outlook.flood is some(flood) { expect not @field.ways(flood.source, spot).is_empty() }
    for above in 0..site_count {
      last_reading = @field.lost_after(above) else continue
      if @field.now <= last_reading + 48h and not @field.ways(above, spot).is_empty() {
        expect outlook.urgency is not :calm
      }
    }
  }
}

fn World.check_rules(self) {
  @check_lost_gauges()
  for spot, outlook in survey(@state, @field.now) {
    expect outlook.flood.map(flood => max(flood.arrives, @field.now)) == @field.flood_due(spot)
    expect outlook.urgency == @field.urgency(spot)
    expect outlook.is_silent == @field.is_silent(spot)
    expect outlook.is_covering == @field.is_covering(spot)
    expect outlook.gauge.swapped_out.map(radio => radio.id)
      == @field.sites[spot].swapped_out.map(radio => radio.id)
  }

  in_use = @field.slots_on_air()
  expect Set.of(in_use).size == in_use.size and in_use.all(slot => slot < @field.slot_count)

  // The slots are shared out on the same facts that the field has.
  demands = survey(@state, @field.now).filter_map(outlook => outlook.demand())
  expect demands == @field.radio_statuses().map(each => Demand {
    urgency: each.urgency,
    wanted: each.wanted,
    pace: each.pace,
    held: each.held,
    is_silent: each.is_silent,
  })

  // What has been released is free again.
  expect @state.free_slots().size == @field.slot_count - in_use.size
}

type Battery = Int where 19 <= it <= 20
type Hours = Int where 0 <= it <= 72

type Step =
  | call(spot: Spot, water: Water, battery: Battery, hears_reply: Bool)
  | all_call_but(Spot)
  | pass_minutes(u8)
  | pass_hours(Hours)
  | install(Spot)
  | switch_off(Spot)
  | swap(spot: Spot, is_off: Bool)
  | switch_off_swapped(spot: Spot, choice: u8)
  | strike(spot: Spot, label: Label, age: u8, minutes: u8?)
  | undo(Spot, Label)

type FewSlots = Int where 4 <= it <= 32

fn run_steps(slot_count: FewSlots, more_reaches: MoreReaches, steps: [Step]) {
  var world = World(slot_count, 4m, more_reaches)
  for spot in [0, 1, 2, 3, 5] { world.install(spot) }
  for step in steps {
    match step {
      :call(spot, water, battery, hears_reply) => world.call(spot, water, battery, hears_reply)
      :all_call_but(quiet) => for spot in 0..site_count {
        if spot != quiet { world.call(spot, :low, 90, true) }
      }
      :pass_minutes(minutes) => world.field.now += 1m * Int(minutes)
      :pass_hours(hours) => world.field.now += 1h * hours
      :install(spot) => world.install(spot)
      :switch_off(spot) => world.switch_off(spot)
      :swap(spot, true) => world.swap_and_hand_over(spot)
      :swap(spot, false) => world.swap_for_spare(spot)
      :switch_off_swapped(spot, choice) => world.switch_off_swapped(spot, choice)
      :strike(spot, label, age, minutes) => world.strike(spot, label, age, minutes)
      :undo(spot, label) => world.undo(spot, label)
    }

    world.check_rules()
  }
}

test "the rules hold through floods, silences and lost replies" (
  slot_count: FewSlots,
  more_reaches: MoreReaches,
  steps: List<Step>,
) {
  run_steps(slot_count, more_reaches, steps)
}

// Generated lists are mostly too short for radios to run out of slots and hand them over. So the
// next five tests draw long ones, each with its own mix of steps.
type Dice { rng: random.Rng }

fn Dice.below(edit self, limit: Int) -> Int { @rng.below(limit) }
fn Dice.between(edit self, least: Int, most: Int) -> Int { least + @below(most - least + 1) }
fn Dice.one_in(edit self, count: Int) -> Bool { @below(count) == 0 }
fn Dice.any_water(edit self) -> Water { Water.all[@below(Water.all.size)] }

fn Dice.mostly_low_water(edit self) -> Water {
  if @one_in(8) { @any_water() } else { :low }
}

// Picks a step, with odds in proportion to the number beside it.
fn Dice.pick(edit self, choices: [(Size, Step)]) -> Step {
  tickets = choices.flat_map(((weight, step)) => List.filled(weight, step))
  tickets[@below(tickets.size)]
}

// Each round is about one of the first `busy_sites` gauges. The channel has up to 32 slots.
data Plan { rounds: Int, busy_sites: Int = site_count, fewest_slots: FewSlots = 8 }

fn Plan.run(
  self,
  more_reaches: MoreReaches,
  seed: u64,
  draw_round: fn(edit Dice, Spot) -> List<Step>,
) {
  var dice = Dice { rng: random.new(seed) }, steps = List<Step>()
  for _ in 0..@rounds {
    spot = dice.below(@busy_sites)
    steps.append(draw_round(edit dice, spot))
  }

  run_steps(dice.between(@fewest_slots, 32), more_reaches, steps)
}

test "the rules hold through a long and busy day" (more_reaches: MoreReaches, seed: u64) {
  Plan { rounds: 150 }.run(more_reaches, seed, (dice, spot) => {
    (battery, hears_reply) = (dice.between(19, 20), not dice.one_in(4))
    step = dice.pick([
      (1, :switch_off(spot)),
      (3, :install(spot)),
      (2, :all_call_but(spot)),
      (3, :pass_minutes(u8(dice.below(120)))),
      (11, :call(spot, dice.mostly_low_water(), battery, hears_reply)),
    ])

    [step]
  })
}

// Whole hours often land on the very moment that a flood clears, or that the 48 hours end. The busy
// sites call often, and the rest of their river is below them.
test "the rules hold through weeks in which gauges are lost and come back" (
  more_reaches: MoreReaches,
  seed: u64,
) {
  Plan { rounds: 100, busy_sites: 3 }.run(more_reaches, seed, (dice, spot) => {
    step = dice.pick([
      (1, :switch_off(spot)),
      (2, :install(spot)),
      (1, :pass_hours(dice.between(0, 72))),
      (3, :pass_hours(dice.between(0, 6))),
      (5, :call(spot, dice.any_water(), battery: 20, hears_reply: dice.one_in(2))),
    ])

    [step]
  })
}

test "the rules hold through days in which strikes are made, replaced and undone" (
  more_reaches: MoreReaches,
  seed: u64,
) {
  Plan { rounds: 100, busy_sites: 3 }.run(more_reaches, seed, (dice, spot) => {
    label = dice.below(3)
    minutes: u8? = if dice.one_in(5) { none } else { u8(60 * dice.below(3)) }
    step = dice.pick([
      (1, :switch_off(spot)),
      (2, :install(spot)),
      (1, :pass_hours(dice.below(50))),
      (7, :pass_hours(dice.between(1, 2))),
      (3, :strike(spot, label, age: u8(dice.below(6)), minutes: minutes)),
      (3, :undo(spot, label)),
      (13, :call(spot, dice.any_water(), battery: 20, hears_reply: dice.one_in(2))),
    ])

    [step]
  })
}

test "the rules hold through days in which radios are swapped, and switched off later" (
  more_reaches: MoreReaches,
  seed: u64,
) {
  Plan { rounds: 120, busy_sites: 4 }.run(more_reaches, seed, (dice, spot) => {
    step = dice.pick([
      (1, :switch_off(spot)),
      (2, :install(spot)),
      (6, :swap(spot, is_off: dice.one_in(2))),
      (3, :switch_off_swapped(spot, choice: u8(dice.below(4)))),
      (1, :pass_hours(dice.below(60))),
      (3, :pass_minutes(u8(dice.below(120)))),
      (1, :all_call_but(spot)),
      (13, :call(spot, dice.mostly_low_water(), battery: 20, hears_reply: not dice.one_in(4))),
    ])

    [step]
  })
}

// Floods that are struck or have cleared leave calm gauges with extra slots, for a swap to pass on.
test "the rules hold as radios with slots left over are swapped amid floods" (seed: u64) {
  Plan { rounds: 25, fewest_slots: 12 }.run([], seed, (dice, spot) => {
    flood: Step = :call(spot, :high, battery: 20, hears_reply: true)
    sequel = dice.pick([
      (1, :pass_hours(dice.below(60))),
      (1, :pass_minutes(u8(dice.below(120)))),
      (3, :strike(spot, label: dice.below(3), age: 0, minutes: 0)),
      (1, :all_call_but(spot)),
    ])

    [flood, sequel, :swap(dice.below(site_count), is_off: not dice.one_in(8))]
  })
}

test "a flooded gauge's calls are spread over the hour, even among 600 radios" {
  var state = State {}
  (thresholds, now) = (Thresholds { rise_mm, flood_level_mm }, Moment.epoch())
  for number in 0..600 {
    state.gauges.put("{number}", Gauge { thresholds })
    _ = install_radio(edit state, "{number}", "{number}", "{number}", now)
  }

  slots = take_call(edit state, "1", now, flood_level_mm).slots
  expect slots.size == 8 and state.channel.longest_gap(slots) <= 10m
}

// From here on, radios call just in their own slots, on a channel that has room for all of them.
// The checks are about what forecasters would miss, and don't go by the table of paces.

// A lossy radio gets nothing through on every other call.
type Health = sound | lossy | dead

data Station {
  water: Water = :low,
  health: Health = :sound,
  since: Moment,
  lost_last: Bool = false,
}

const frame = 56m

fn World.next_minute(edit self, edit stations: List<Station>) {
  @field.now += 1m
  slot = @field.now.seconds() / 60 % @field.slot_count
  for spot, edit station in stations {
    radio = @field.sites[spot].radio else panic("every gauge has a radio")
    if station.health is :dead or not radio.heard.slots.has(slot) { continue }
    station.lost_last = station.health is :lossy and not station.lost_last
    if not station.lost_last { @call(spot, station.water, 90, true) }
  }
}

fn World.check_forecasters_are_served(self, stations: [Station]) {
  now = @field.now
  for spot, station in stations {
    if station.health is :dead or now < station.since + frame * 2 { continue }
    radio = @field.sites[spot].radio else panic("every gauge has a radio")
    expect not @field.is_silent(spot)

    // Given two frames' notice, it's at full pace from an hour before the water until that clears.
    if @field.surges(spot).any(surge => now >= max(surge.arrives - 1h, surge.seen + frame * 2)) {
      expect radio.heard.slots.size == 8
    }

    // A dead radio is missed within two and a half frames, and its neighbors hear within two more.
    for link in @field.links {
      if link.from != spot and link.to != spot { continue }
      neighbor = stations[if link.from == spot { link.to } else { link.from }]
      if neighbor.health is :dead and now > neighbor.since + frame * 9 / 2 {
        expect radio.heard.slots.size >= 4
      }
    }
  }
}

type Event = water(Spot, Water) | health(Spot, Health)

// Each event is followed by that many minutes, and the last by eight hours more.
type Events = List<(Event, u8)> where it.size <= 6

fn run_in_slots(more_reaches: MoreReaches, events: Events) -> World {
  var world = World(56, 1m, more_reaches)
  var stations = List.filled(site_count, Station { since: world.field.now })
  for spot in 0..site_count { world.install(spot) }
  world.run_for(60, edit stations)
  for (event, minutes) in events {
    match event {
      :water(spot, water) => stations[spot].water = water
      :health(spot, health) => {
        stations[spot].health = health
        stations[spot].since = world.field.now
      }
    }

    world.run_for(Int(minutes), edit stations)
  }

  world.run_for(8 * 60, edit stations)
  world
}

fn World.run_for(edit self, minutes: Int, edit stations: List<Station>) {
  for _ in 0..minutes {
    @next_minute(edit stations)
    @check_forecasters_are_served(stations)
  }

  @check_rules()
}

test "gauges that call in their slots speed up ahead of the water, and cover for the dead" (
  more_reaches: MoreReaches,
  events: Events,
) {
  _ = run_in_slots(more_reaches, events)
}

test "a rise speeds up a lossy gauge three reaches down, past a dead one, and no other branch" {
  events: Events = [(:health(5, :lossy), 0), (:health(2, :dead), 0), (:water(0, :swollen), 0)]
  paces = run_in_slots([], events).field.sites.map(site => site.radio?.heard.slots.size)
  expect paces == [8, 4, 1, 1, 1, 8, 8]
}
