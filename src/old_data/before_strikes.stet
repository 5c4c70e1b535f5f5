// Data from before readings could be struck. Those releases saved no `Reading.terms`, so their
// readings can't be judged again, or struck. They're still compared with, and the rises that they
// came to are kept in `Gauge.inherited`.
import /src/gauge { Gauge, Inherited, Reading }

// Whether one of those releases saved this reading.
pub fn saved(reading: Reading) -> Bool { reading.terms is none }

// Call this before judging a new reading. At a gauge's first, it notes what any old ones came to.
pub fn keep_rises(edit gauge: Gauge) {
  if gauge.inherited is none {
    gauge.inherited = Inherited { rises: gauge.rises, is_rising: gauge.is_rising }
  }
}

// The gauge with just the rises that its old readings came to, if it has any. Returns none if it
// has had no newer reading.
pub fn rewound(gauge: Gauge) -> Gauge? {
  Inherited { rises, is_rising } = try gauge.inherited
  Gauge { ..gauge, rises, is_rising, is_latest_struck: false }
}
