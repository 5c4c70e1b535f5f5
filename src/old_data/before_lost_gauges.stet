// Data from before a gauge could be lost in a rise. Those releases saved no `Gauge.is_rising`, so
// `main` fills it in, the first time that it starts on their data.
import /src/gauge { Name }
import /src/state { State }

pub fn needs_upgrade(state: State) -> Bool { not gauges_to_upgrade(state).is_empty() }

// Those releases prolonged no rise, so a gauge is rising if its last rise ends at its latest
// reading.
pub fn upgrade(edit state: State) {
  // It leaves every radio, and so every slot, as it was.
  claim every name: Name {
    state.gauges.row(name)?.radio == (old state).gauges.row(name)?.radio
      and state.gauges.row(name)?.swapped_out == (old state).gauges.row(name)?.swapped_out
  }

  for name in gauges_to_upgrade(state) {
    latest = state.readings.all().under(name).reversed().limit(1).values()
    _ = state.gauges.update(name, gauge => {
      gauge.is_rising = gauge.rises.last()?.last_seen == latest.first()?.at
    })
  }
}

// A gauge that has seen no rise can't be rising, so it's left with none.
fn gauges_to_upgrade(state: State) -> List<Name> {
  rows = state.gauges.all().to_list()
  rows.filter_map(((name, gauge)) => {
    if gauge.is_rising is none and not gauge.rises.is_empty() { name } else { none }
  })
}
