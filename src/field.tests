// A slow, plain account of a river, for pacing.tests to compare the service with. It follows the
// words of README.md and NOTES.md, and calls none of the service's code.
import ./pacing { Instruction }

pub const site_count = 7
pub type Spot = Int where 0 <= it < site_count

pub const rise_mm = 300
pub const flood_level_mm = 1_000

pub data Link { from: Spot, to: Spot, minutes: Int }
pub data FieldRadio { heard: Instruction, last_sent: Instruction }

// Each reading that shows a rise is kept apart, and for good.
pub data Sighting { began: Moment, seen: Moment }

pub data Site {
  radio: FieldRadio? = none,
  levels: List<(Moment, Int)> = [],
  sightings: List<Sighting> = [],
}

pub data Field { links: List<Link>, sites: List<Site>, now: Moment }

// The minutes along each way that water can go from one site to another.
pub fn Field.ways(self, from: Spot, to: Spot) -> List<Int> {
  if from == to { return [0] }
  var times = List<Int>()
  for link in @links {
    if link.from != from { continue }
    for rest in @ways(link.to, to) { times.push(link.minutes + rest) }
  }

  times
}

pub fn Field.measure(edit self, spot: Spot, level: Int) {
  now = @now
  edit site = @sites[spot]
  last = site.levels.last()
  is_rise = level >= flood_level_mm
    or site.levels.any(((at, earlier)) => at >= now - 3h and level - earlier >= rise_mm)
    or (last is some((_, earlier)) and level - earlier >= rise_mm)

  if is_rise {
    site.sightings.push(Sighting { began: last.map(((at, _)) => at) else now, seen: now })
  }

  site.levels.push((now, level))
}

// Water that has yet to clear a site.
pub data Surge { seen: Moment, arrives: Moment }

pub fn Field.surges(self, spot: Spot) -> List<Surge> {
  var surges = List<Surge>()
  for source, site in @sites {
    if site.sightings.is_empty() { continue }
    ways = @ways(source, spot)
    (some(fastest), some(slowest)) = (ways.min(), ways.max()) else continue
    for Sighting { began, seen } in site.sightings {
      if @now >= seen + 1m * slowest + 6h { continue }
      surges.push(Surge { seen, arrives: began + 1m * fastest })
    }
  }

  surges
}

// When the next flood is due. That's now if it's already there, and none if the site is calm.
pub fn Field.flood_due(self, spot: Spot) -> Moment? {
  @surges(spot).map(surge => max(surge.arrives, @now)).min()
}

pub fn Field.is_in_path(self, spot: Spot) -> Bool { @flood_due(spot) is not none }
