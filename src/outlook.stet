// How things stand at every gauge at one moment, and how often that means it should report. This is
// worked out afresh each time, so it follows the clock and any change to the river.
import ./forecast { Flood }
import ./gauge { Gauge, Name }
import ./schedule { max_pace, Pace }
import ./sharing { Demand, Urgency }
import ./state { State }

// Forecasters get frequent readings for at least this long before a flood arrives.
const lead_time = 1h

// A gauge hears nothing until its next call. That's at most a frame away, or two if a call is lost.
// So it's sped up now unless that later call would still be in time.
fn urgency_of(flood: Flood?, frame: Duration, now: Moment) -> Urgency {
  claim (result is :calm) == (flood is none)
  claim if flood is some(coming) and result is not :flood {
    every later_call: Moment {
      if later_call <= now + frame * 2 { later_call + 1h < coming.arrives }
    }
  }

  arrives = flood?.arrives else return :calm
  if arrives <= now + frame * 2 + lead_time { :flood } else { :watch }
}

// A low battery limits what a gauge does for a neighbor, but never what it does in a flood.
table wanted_pace(urgency: Urgency, is_covering: Bool, has_low_battery: Bool) -> Pace {
  :flood | _     | _     => max_pace
  _      | true  | false => 4
  :watch | true  | true  => 3
  :watch | false | _     => 2
  :calm  | true  | true  => 2
  :calm  | false | _     => 1
}

pub data Outlook {
  name: Name,
  gauge: Gauge,
  flood: Flood?,
  urgency: Urgency,
  is_silent: Bool,
  is_covering: Bool,  // for a silent neighbor
}

// Returns none if the gauge has no radio.
pub fn Outlook.demand(self) -> Demand? {
  radio = try @gauge.radio
  Demand {
    urgency: @urgency,
    wanted: wanted_pace(@urgency, @is_covering, radio.has_low_battery()),
    pace: radio.schedule.pace,
    held: radio.schedule.held.size,
    is_silent: @is_silent,
  }
}

// The result is in the order of the gauges' names, as the river's positions are.
pub fn survey(state: State, now: Moment) -> List<Outlook> {
  river = state.river() else panic("the saved river has no loop")
  rows = state.gauges.all().to_list()
  floods = forecast.next_floods(river, rows.map(((_, gauge)) => gauge.rises), now)
  silent =
    rows.map(((_, gauge)) => gauge.radio is some(radio) and radio.is_silent(state.channel, now))
  covering = river.neighbors_of(silent, rows.map(((_, gauge)) => gauge.radio is none))

  var outlooks = List<Outlook>()
  for position, (name, gauge) in take rows {
    outlooks.push(Outlook {
      name,
      gauge,
      flood: floods[position],
      urgency: urgency_of(floods[position], state.channel.frame(), now),
      is_silent: silent[position],
      is_covering: covering[position],
    })
  }

  outlooks
}
