// Projects the rises that gauges have seen down the river.
import ./river { River, Travel, travel_between }

// How long a flood is taken to last after the water was last seen rising.
const aftermath = 6h

// How long a rise is taken to go on once its gauge is lost. Without a limit, a dead gauge would tie
// up slots for weeks.
const max_unseen = 48h

// A spell of rising or high water at one gauge. If the gauge was lost in it, `last_seen` takes in
// the time for which the water is presumed to have stayed up.
pub data Rise { began: Moment, last_seen: Moment }

fn Rise.arrives(self, travel: Travel) -> Moment { @began + travel.fastest }
fn Rise.clears(self, travel: Travel) -> Moment { @last_seen + travel.slowest + aftermath }

// Whether it has yet to clear some gauge. `travel` is from the one that saw it.
pub fn Rise.has_yet_to_clear(self, travel: [Travel?], now: Moment) -> Bool {
  travel.any(each => each is some(way) and now < @clears(way))
}

// Adds a rise to a gauge's list, and forgets those that have left the river. `travel` is from that
// gauge.
pub fn add_rise(edit rises: List<Rise>, new: Rise, travel: [Travel?]) {
  claim rises.last() is some(kept) and spans(kept, new)

  // A rise is forgotten only once it has cleared every gauge that it gets to.
  claim every rise in old rises {
    if any each in travel {
      each is some(way) and new.last_seen < rise.last_seen + way.slowest + 6h
    } {
      any kept in rises { spans(kept, rise) }
    }
  }

  // No time is made up.
  claim every kept in rises {
    (kept.began == new.began or any rise in old rises { kept.began == rise.began })
      and (kept.last_seen == new.last_seen
        or any rise in old rises { kept.last_seen == rise.last_seen })
  }

  rises.retain(rise => rise.has_yet_to_clear(travel, new.last_seen))
  if rises.last() is some(last) and last.began <= new.began <= last.last_seen + aftermath {
    rises[rises.size - 1].last_seen = max(last.last_seen, new.last_seen)
  } else {
    rises.push(new)
  }
}

// Takes the last rise to have gone on while its gauge was lost, which is until `found`, if it has
// been.
pub fn prolong_last(edit rises: List<Rise>, found: Moment?) {
  claim rises.size == (old rises).size
  claim every i, was in old rises {
    rises[i].began == was.began
      and rises[i].last_seen
        == if i < rises.size - 1 {
          was.last_seen
        } else if found is some(back) and back < was.last_seen + 48h {
          max(back, was.last_seen)
        } else {
          was.last_seen + 48h
        }
  }

  edit last = rises.last() else return
  limit = last.last_seen + max_unseen
  until = min(found else limit, limit)
  last.last_seen = max(last.last_seen, until)  // The clock may have been set back.
}

spec fn spans(outer: Rise, inner: Rise) -> Bool {
  outer.began <= inner.began and inner.last_seen <= outer.last_seen
}

// A rise as it's predicted at one gauge. `source` is the gauge that saw it.
pub data Flood { source: Size, arrives: Moment, clears: Moment }

// Returns the first flood that has yet to clear each gauge, given each gauge's rises.
pub fn next_floods(river: River, rises: [List<Rise>], now: Moment) -> List<Flood?> {
  require rises.size == river.gauge_count
  claim result.size == rises.size
  claim every gauge in 0..result.size { is_warned(gauge, result[gauge], river, rises, now) }
  claim every gauge in 0..result.size { is_founded(gauge, result[gauge], river, rises, now) }

  var floods = List<Flood?>.filled(rises.size, none)
  for source, seen in rises {
    if seen.is_empty() { continue }
    for gauge, travel in river.travel_from(source) {
      way = travel else continue
      rise = first_to_come(seen, way, now) else continue
      if floods[gauge] is some(other) and other.arrives <= rise.arrives(way) { continue }
      floods[gauge] = Flood { source, arrives: rise.arrives(way), clears: rise.clears(way) }
    }
  }

  floods
}

fn first_to_come(rises: [Rise], travel: Travel, now: Moment) -> Rise? {
  claim if result is some(first) { rises.has(first) and now < first.clears(travel) }
  claim every rise in rises {
    if now < rise.clears(travel) { result is some(first) and first.began <= rise.began }
  }

  var first: Rise? = none
  for rise in rises {
    if first is some(other) and other.began <= rise.began { continue }
    if now < rise.clears(travel) { first = rise }
  }

  first
}

// If any rise at this gauge or upstream has yet to clear it, it has a flood, which is due no later
// than that water could get there.
pub spec fn is_warned(
  gauge: Int,
  predicted: Flood?,
  river: River,
  rises: [List<Rise>],
  now: Moment,
) -> Bool {
  every source, seen in rises {
    if travel_between(river.reaches, source, gauge) is some(way) {
      every rise in seen {
        if now < rise.last_seen + way.slowest + 6h {
          predicted is some(flood) and flood.arrives <= rise.began + way.fastest
        }
      }
    }
  }
}

// If the gauge has a flood, that has yet to clear, and its times are those of a rise at its source,
// which is there or upstream.
pub spec fn is_founded(
  gauge: Int,
  predicted: Flood?,
  river: River,
  rises: [List<Rise>],
  now: Moment,
) -> Bool {
  flood = predicted else return true
  seen = rises.get(flood.source) else return false
  way = travel_between(river.reaches, flood.source, gauge) else return false
  now < flood.clears and any rise in seen {
    flood.arrives == rise.began + way.fastest and flood.clears == rise.last_seen + way.slowest + 6h
  }
}
