// A place on the river where the water is measured. Some of these fields are missing from data that
// was saved before lost gauges, strikes or baselines, and old_data/ has a module for each.
import ./channel { Channel, Slot }
import ./forecast { Rise }
import ./river { Travel }
import ./schedule { Schedule }

const name_characters = ascii_set_where(c => c is 'a'..='z' | '0'..='9' | '-')

pub type Name = Text
  where 1 <= it.size <= 64 and it.bytes.all(c => name_characters.has(c)),
    "must be 1 to 64 lower-case letters, digits or hyphens"

// Millimeters above the gauge's own zero, which may be sea level.
pub type Level = Int where -1_000_000 <= it <= 10_000_000
pub type RiseSize = Int where 1 <= it <= 100_000
pub type Percent = Int where 0 <= it <= 100

pub data Reading {
  at: Moment,
  level_mm: Level,
  battery_percent: Percent?,  // It's none if the radio sent no figure, or an impossible one.

  // `levels.record` adds these as it saves the reading. One from before strikes has none.
  terms: Terms? = none,
}

// How things stood when a reading arrived, so that it can be judged again in the same way.
pub data Terms {
  thresholds: Thresholds,
  window_start: Moment,
  was_unheard: Bool,  // whether the radio had been silent or off since the reading before

  // Its baseline is the last standing reading from this time or before. A reading from before
  // baselines has none.
  baseline_by: Moment? = none,
}

pub fn Terms.is_old_enough_for_baseline(self, at: Moment) -> Bool {
  @baseline_by is some(by) and at <= by
}

// What counts as a rise at one gauge.
pub data Thresholds { rise_mm: RiseSize, flood_level_mm: Level? }

// High water counts even once it has stopped rising, since a crest can last for days.
pub fn Thresholds.is_high_water(self, reading: Reading) -> Bool {
  @flood_level_mm is some(flood_level) and reading.level_mm >= flood_level
}

pub fn Thresholds.is_climb(self, from: Reading, to: Reading) -> Bool {
  to.level_mm - from.level_mm >= @rise_mm
}

// A gauge's transmitter. It signs in by its own id and not by the gauge's name, so that nothing
// that was sent to or from one radio counts for the radio that replaces it.
pub data Radio {
  id: Text,
  token_hash: Text,
  schedule: Schedule,
  installed_at: Moment,
  latest: Reading? = none,
  is_spare: Bool = false,  // whether it came from a swap in which the old radio might still be on
}

// A radio is silent once it has surely missed two calls. That goes by the slots that it's known to
// use, since it may never have heard that it was sped up. A spare may still be on the road, so it's
// silent until its first call.
pub fn Radio.is_silent(self, channel: Channel, now: Moment) -> Bool {
  if @is_spare and @latest is none { return true }
  last_heard = @latest?.at else @installed_at
  now - last_heard > channel.longest_gap(@schedule.sure_slots()) * 5 / 2
}

pub fn Radio.has_low_battery(self) -> Bool {
  @latest?.battery_percent is some(percent) and percent < 20
}

// A radio that was replaced before it was confirmed off. It may still be sending in these slots.
pub data SwappedOut { id: Text, held: List<Slot> }

pub fn Radio.swapped_out(self) -> SwappedOut { SwappedOut { id: @id, held: @schedule.held } }

pub data Gauge {
  thresholds: Thresholds,
  radio: Radio? = none,
  rises: List<Rise> = [],
  confirmed_off: Text? = none,  // the id of the last radio that a hydrologist said was off

  // Whether its latest standing reading counted as a rise, which is then the last of `rises`. It's
  // none if there's no such reading, or if that's from before lost gauges and `rises` is empty.
  is_rising: Bool? = none,

  is_latest_struck: Bool = false,
  inherited: Inherited? = none,        // It's none until the gauge has a reading with terms.
  swapped_out: List<SwappedOut> = [],  // oldest first
}

// What a gauge's readings from before strikes came to. A replay starts from here.
pub data Inherited { rises: List<Rise>, is_rising: Bool? }

// Whether the radio that sent its latest reading is silent or off. One that has yet to call didn't
// send it, so the one that did has been switched off.
pub fn Gauge.is_unheard(self, channel: Channel, now: Moment) -> Bool {
  radio = @radio else return true
  radio.latest is none or radio.is_silent(channel, now)
}

// Whether it's lost in a rise. A flood can break its sensor, as well as its radio.
pub fn Gauge.is_lost(self, channel: Channel, now: Moment) -> Bool {
  @is_rising == true and (@is_latest_struck or @is_unheard(channel, now))
}

// Brings the rises up to date with the next standing reading, given the rise that it shows, if any.
// `travel` is from this gauge.
pub fn Gauge.note_standing_reading(
  edit self,
  at: Moment,
  was_unheard: Bool,
  rise: Rise?,
  travel: fn() -> List<Travel?>,
) {
  claim identical(self, Gauge {
    ..old self,
    rises: @rises,
    is_rising: rise is not none,
    is_latest_struck: false,
  })

  // Water that passed unseen is still on its way down, whatever this reading shows.
  if @is_rising == true and (was_unheard or @is_latest_struck) {
    forecast.prolong_last(edit @rises, at)
  }

  @is_rising = rise is not none
  @is_latest_struck = false
  if rise is some(seen) { forecast.add_rise(edit @rises, seen, travel()) }
}

// The rises that a forecast goes by. Floods are what wash gauges away, so silence doesn't end one.
pub fn Gauge.presumed_rises(self, channel: Channel, now: Moment) -> List<Rise> {
  spec is_unheard =
    @radio?.latest is none or (@radio is some(radio) and radio.is_silent(channel, now))

  claim if @is_rising == true
      and (is_unheard or @is_latest_struck)
      and @rises.last() is some(last) {
    result == @rises[..@rises.size - 1] + [Rise { ..last, last_seen: last.last_seen + 48h }]
  } else {
    result == @rises
  }

  var rises = @rises
  if @is_lost(channel, now) { forecast.prolong_last(edit rises, none) }
  rises
}

// Whether it has a radio that's sending nothing useful, so that its neighbors should cover for it.
pub fn Gauge.needs_cover(self, channel: Channel, now: Moment) -> Bool {
  radio = @radio else return false
  radio.is_silent(channel, now) or (radio.latest is not none and @is_latest_struck)
}

pub fn Gauge.has_any_radio(self) -> Bool { @radio is not none or not @swapped_out.is_empty() }

// Every slot that one of its radios may be using.
pub fn Gauge.held_slots(self) -> List<Slot> {
  claim every radio in @swapped_out {
    every slot in radio.held { result.has(slot) }
  }

  claim if @radio is some(radio) {
    every slot in radio.schedule.held { result.has(slot) }
  }

  var held = @swapped_out.flat_map(radio => radio.held)
  if @radio is some(radio) { held.extend(radio.schedule.held) }
  held
}
