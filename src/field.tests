// A slow, plain account of a river, for pacing.tests to compare the service with. It follows the
// words of README.md and NOTES.md, and calls none of the service's code.
import ./pacing { Instruction }
import ./sharing { Urgency }

pub const site_count = 7
pub type Spot = Int where 0 <= it < site_count

pub const rise_mm = 300
pub const flood_level_mm = 1_000

pub data Link { from: Spot, to: Spot, minutes: Int }

pub data FieldRadio {
  id: Text,
  heard: Instruction,
  unconfirmed: List<Instruction>,  // the last that it confirmed, and all that were sent since
  last_call: Moment,
  battery_percent: Int = 90,
  is_on_the_road: Bool = false,  // as a spare is, until its first call
}

pub fn FieldRadio.new(id: Str, first: Instruction, now: Moment) -> FieldRadio {
  FieldRadio { id, heard: first, unconfirmed: [first], last_call: now }
}

pub fn FieldRadio.last_sent(self) -> Instruction { @unconfirmed[@unconfirmed.size - 1] }

// The slots that it may be using, since a reply that seemed lost may yet arrive.
pub fn FieldRadio.held(self) -> Set<Int> {
  Set.of(@unconfirmed.flat_map(sent => sent.slots.map(slot => Int(slot))))
}

// What the service learns from a call, before it replies.
pub fn FieldRadio.report(edit self, now: Moment, battery_percent: Int) {
  @last_call = now
  @is_on_the_road = false
  @battery_percent = battery_percent
  if @heard.number == @last_sent().number { @unconfirmed = [@heard] }
}

pub fn FieldRadio.reply(edit self, reply: Instruction, is_heard: Bool) {
  if reply != @last_sent() { @unconfirmed.push(reply) }
  if is_heard { @heard = reply }
}

fn FieldRadio.is_silent(self, now: Moment) -> Bool {
  if @is_on_the_road { return true }
  sure = @heard.slots.filter(slot => @unconfirmed.all(sent => sent.slots.has(slot)))
  slot_count = @heard.frame_seconds / @heard.slot_seconds
  gaps = sure.map(slot => {
    var gap = 1
    while not sure.has((slot + gap) % slot_count) { gap += 1 }
    gap
  })

  gaps.all(gap => (now - @last_call) * 2 > 1s * @heard.slot_seconds * gap * 5)
}

// `was_unheard` is whether the radio had fallen silent or been switched off since the one before.
pub data Sample { at: Moment, level: Int, was_unheard: Bool }

// Each standing reading that shows a rise is kept apart, and for good. `ended` is none until the
// next standing reading.
pub data Sighting { began: Moment, seen: Moment, ended: Moment? = none }

pub data Site {
  radio: FieldRadio? = none,
  swapped_out: List<FieldRadio> = [],  // These may still be on.
  samples: List<Sample> = [],
  strikes: Map<Text, (Moment, Moment?)> = Map(),  // from and through, by label
  sightings: List<Sighting> = [],
  was_switched_off: Bool = false,  // since its latest reading
}

fn Site.is_struck(self, sample: Sample) -> Bool {
  @strikes.any(
    (_, (from, through)) => from <= sample.at and not (through is some(end) and end < sample.at)
  )
}

fn Site.ends_struck(self) -> Bool { @samples.last() is some(last) and @is_struck(last) }

fn Site.add(edit self, sample: Sample, slot_time: Duration) {
  if not @is_struck(sample) {
    (now, level) = (sample.at, sample.level)
    was_lost = sample.was_unheard or @ends_struck()
    for edit sighting in @sightings {
      if sighting.ended is not none { continue }
      sighting.ended = if was_lost { min(now, sighting.seen + 48h) } else { sighting.seen }
    }

    standing = @samples.filter(earlier => not @is_struck(earlier))
    var compared = standing.filter(earlier => now - earlier.at <= 3h + slot_time)
    if standing.last_where(earlier => now - earlier.at >= 3h - slot_time) is some(baseline)
        and now - baseline.at <= 48h {
      compared.push(baseline)
    }

    is_rise = level >= flood_level_mm or compared.any(earlier => level - earlier.level >= rise_mm)

    if is_rise {
      @sightings.push(Sighting { began: max(standing.last()?.at else now, now - 48h), seen: now })
    }
  }

  @samples.push(sample)
}

pub data Field {
  slot_count: Int,
  frame: Duration,
  links: List<Link>,
  sites: List<Site>,
  now: Moment,
}

// The minutes along each way that water can go from one site to another.
pub fn Field.ways(self, from: Spot, to: Spot) -> List<Int> {
  if from == to { return [0] }
  var times = List<Int>()
  for link in @links {
    if link.from != from { continue }
    for rest in @ways(link.to, to) { times.push(link.minutes + rest) }
  }

  times
}

// The slots that each radio may be sending in, whether or not it has been swapped out.
pub fn Field.slots_on_air(self) -> List<Int> {
  radios = @sites.flat_map(site => site.swapped_out) + @sites.filter_map(site => site.radio)
  radios.flat_map(radio => radio.held().keys())
}

pub fn Field.free(self) -> Int { @slot_count - @slots_on_air().size }

// Takes the site's radio out of service, and returns it.
pub fn Field.retire(edit self, spot: Spot) -> FieldRadio? {
  radio = try @sites[spot].radio.take()
  @sites[spot].was_switched_off = true
  radio
}

fn Field.is_unheard(self, spot: Spot) -> Bool { @sites[spot].was_switched_off or @is_silent(spot) }

// If the site is lost in a rise, returns the time of its latest standing reading.
pub fn Field.lost_after(self, spot: Spot) -> Moment? {
  latest = try @sites[spot].sightings.first_where(sighting => sighting.ended is none)
  if @is_unheard(spot) or @sites[spot].ends_struck() { latest.seen } else { none }
}

fn Field.slot_time(self) -> Duration { @frame / @slot_count }

pub fn Field.measure(edit self, spot: Spot, level: Int) {
  (sample, slot_time) = (Sample { at: @now, level, was_unheard: @is_unheard(spot) }, @slot_time())
  @sites[spot].add(sample, slot_time)
  @sites[spot].was_switched_off = false
}

// Puts a strike, or undoes it if the span is none. It's then as if that had always been so.
pub fn Field.set_strike(edit self, spot: Spot, label: Str, span: (Moment, Moment?)?) {
  slot_time = @slot_time()
  edit site = @sites[spot]
  if span is some(ends) { site.strikes[label] = ends } else { _ = site.strikes.swap_remove(label) }
  site.sightings.clear()
  for sample in replace(edit site.samples, []) { site.add(sample, slot_time) }
}

// Water that has yet to clear a site. `seen` is when the gauge at its source reported it.
pub data Surge { seen: Moment, arrives: Moment }

pub fn Field.surges(self, spot: Spot) -> List<Surge> {
  var surges = List<Surge>()
  for source, site in @sites {
    if site.sightings.is_empty() { continue }
    ways = @ways(source, spot)
    (some(fastest), some(slowest)) = (ways.min(), ways.max()) else continue
    is_lost = @lost_after(source) is not none
    for Sighting { began, seen, ended } in site.sightings {
      end = ended else (if is_lost { seen + 48h } else { seen })
      if @now >= end + 1m * slowest + 6h { continue }
      surges.push(Surge { seen, arrives: began + 1m * fastest })
    }
  }

  surges
}

// When the next flood is due. That's now if it's already there, and none if the site is calm.
pub fn Field.flood_due(self, spot: Spot) -> Moment? {
  @surges(spot).map(surge => max(surge.arrives, @now)).min()
}

pub fn Field.urgency(self, spot: Spot) -> Urgency {
  due = @flood_due(spot) else return :calm
  if due - @now <= @frame * 2 + 1h { :flood } else { :watch }
}

pub fn Field.is_silent(self, spot: Spot) -> Bool {
  @sites[spot].radio is some(radio) and radio.is_silent(@now)
}

// Whether `lower` is the first site with a radio, on some way down from `upper`.
fn Field.is_next_below(self, upper: Spot, lower: Spot) -> Bool {
  @links.any(
    link => link.from == upper
      and (link.to == lower or (@sites[link.to].radio is none and @is_next_below(link.to, lower)))
  )
}

fn Field.needs_cover(self, spot: Spot) -> Bool {
  @is_silent(spot) or (not @sites[spot].was_switched_off and @sites[spot].ends_struck())
}

pub fn Field.is_covering(self, spot: Spot) -> Bool {
  for other in 0..site_count {
    if (@is_next_below(spot, other) or @is_next_below(other, spot)) and @needs_cover(other) {
      return true
    }
  }

  false
}

// How things stand with one radio.
pub data RadioStatus {
  spot: Spot,
  urgency: Urgency,
  wanted: Int,
  pace: Int,
  held: Int,
  is_silent: Bool,
}

pub fn Field.radio_statuses(self) -> List<RadioStatus> {
  var statuses = List<RadioStatus>()
  for spot, site in @sites {
    radio = site.radio else continue
    urgency = @urgency(spot)

    // These are the columns of README.md's table.
    (usual, covering, on_low_battery) = match urgency {
      :flood => (8, 8, 8)
      :watch => (2, 4, 3)
      :calm => (1, 4, 2)
    }

    wanted = if not @is_covering(spot) {
      usual
    } else if radio.battery_percent < 20 {
      on_low_battery
    } else {
      covering
    }

    statuses.push(RadioStatus {
      spot,
      urgency,
      wanted,
      pace: radio.last_sent().slots.size,
      held: radio.held().size,
      is_silent: @is_silent(spot),
    })
  }

  statuses
}
