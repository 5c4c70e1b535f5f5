// A place on the river where the water is measured.

const name_characters = ascii_set_where(c => c is 'a'..='z' | '0'..='9' | '-')

pub type Name = Text
  where 1 <= it.size <= 64 and it.bytes.all(c => name_characters.has(c)),
    "must be 1 to 64 lower-case letters, digits or hyphens"

// Millimeters above the gauge's own zero, which may be sea level.
pub type Level = Int where -1_000_000 <= it <= 10_000_000
pub type RiseSize = Int where 1 <= it <= 100_000

// What counts as a rise at one gauge.
pub data Thresholds { rise_mm: RiseSize, flood_level_mm: Level? }

pub data Gauge { thresholds: Thresholds }
