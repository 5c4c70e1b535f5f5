// Projects the rises that gauges have seen down the river.
import ./river { leads, River, Travel }

// How long a flood is taken to last after the water was last seen rising.
const aftermath = 6h

// A spell of rising or high water at one gauge.
pub data Rise { began: Moment, last_seen: Moment }

fn Rise.arrives(self, travel: Travel) -> Moment { @began + travel.fastest }
fn Rise.clears(self, travel: Travel) -> Moment { @last_seen + travel.slowest + aftermath }

// Adds a rise to a gauge's list, and forgets those that have left the river. `travel` is from that
// gauge.
pub fn add_rise(edit rises: List<Rise>, new: Rise, travel: [Travel?]) {
  rises.retain(rise => travel.any(each => each is some(way) and new.last_seen < rise.clears(way)))
  if rises.last() is some(last) and last.began <= new.began <= last.last_seen + aftermath {
    rises[rises.size - 1].last_seen = max(last.last_seen, new.last_seen)
  } else {
    rises.push(new)
  }
}

// A rise as it's predicted at one gauge. `source` is the gauge that saw it.
pub data Flood { source: Size, arrives: Moment, clears: Moment }

// Returns the first flood that has yet to clear each gauge, given each gauge's rises.
pub fn next_floods(river: River, rises: [List<Rise>], now: Moment) -> List<Flood?> {
  require rises.size == river.gauge_count
  claim result.size == rises.size
  claim only_downstream(result, river, rises)

  var floods = List<Flood?>.filled(rises.size, none)
  for source, seen in rises {
    if seen.is_empty() { continue }
    for gauge, travel in river.travel_from(source) {
      way = travel else continue
      rise = first_to_come(seen, way, now) else continue
      if floods[gauge] is some(other) and other.arrives <= rise.arrives(way) { continue }
      floods[gauge] = Flood { source, arrives: rise.arrives(way), clears: rise.clears(way) }
    }
  }

  floods
}

fn first_to_come(rises: [Rise], travel: Travel, now: Moment) -> Rise? {
  var first: Rise? = none
  for rise in rises {
    if first is some(other) and other.began <= rise.began { continue }
    if now < rise.clears(travel) { first = rise }
  }

  first
}

// Each flood comes from a gauge that saw a rise, and from which the river leads there.
spec fn only_downstream(floods: [Flood?], river: River, rises: [List<Rise>]) -> Bool {
  every gauge in 0..floods.size {
    if floods[gauge] is some(flood) {
      rises.get(flood.source) is some(seen)
        and seen.size > 0
        and leads(river.reaches, flood.source, gauge)
    }
  }
}
