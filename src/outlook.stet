// How things stand at every gauge, at one moment. This is worked out afresh each time, so it
// follows the clock and any change to the river.
import ./forecast { Flood }
import ./gauge { Gauge, Name }
import ./state { State }

pub data Outlook { name: Name, gauge: Gauge, flood: Flood? }

// The result is in the order of the gauges' names, as the river's positions are.
pub fn survey(state: State, now: Moment) -> List<Outlook> {
  river = state.river() else panic("the saved river has no loop")
  rows = state.gauges.all().to_list()
  floods = forecast.next_floods(river, rows.map(((_, gauge)) => gauge.rises), now)

  var outlooks = List<Outlook>()
  for position, (name, gauge) in take rows {
    outlooks.push(Outlook { name, gauge, flood: floods[position] })
  }

  outlooks
}
