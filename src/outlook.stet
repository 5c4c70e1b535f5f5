// How things stand at every gauge at one moment, and how often that means it should report. This is
// worked out afresh each time, so it follows the clock and any change to the river.
import ./forecast { Flood, is_founded, is_warned, Rise }
import ./river { is_above, is_below, leads, River }
import ./gauge { Gauge, Name }
import ./schedule { max_pace, Pace }
import ./sharing { Demand, Urgency }
import ./state { State }

part proofs/outlook

// Forecasters get frequent readings for at least this long before a flood arrives.
const lead_time = 1h

// A gauge hears nothing until its next call. That's at most a frame away, or two if a call is lost.
// So it's sped up now unless that later call would still be in time.
fn urgency_of(flood: Flood?, frame: Duration, now: Moment) -> Urgency {
  claim (result is :calm) == (flood is none)
  claim if flood is some(coming) and result is not :flood {
    every later_call: Moment {
      if later_call <= now + frame * 2 { later_call + 1h < coming.arrives }
    }
  }

  // Nor does it take a flood's share of the slots any sooner than that.
  claim if flood is some(coming) and result is :flood { coming.arrives <= now + frame * 2 + 1h }

  arrives = flood?.arrives else return :calm
  if arrives <= now + frame * 2 + lead_time { :flood } else { :watch }
}

// A low battery limits what a gauge does for a neighbor, but never what it does in a flood.
table wanted_pace(urgency: Urgency, is_covering: Bool, has_low_battery: Bool) -> Pace {
  :flood | _     | _     => max_pace
  _      | true  | false => 4
  :watch | true  | true  => 3
  :watch | false | _     => 2
  :calm  | true  | true  => 2
  :calm  | false | _     => 1
}

// A gauge that covers for a neighbor wants more calls than it otherwise would, unless it's already
// at full pace for a flood. Only a calm gauge with nobody to cover for is left at one.
claim every urgency: Urgency {
  every is_low: Bool {
    spec alone = wanted_pace(urgency, false, is_low)
    spec covering = wanted_pace(urgency, true, is_low)
    (alone == 1) == (urgency is :calm)
      and if urgency is :flood { alone == 8 and covering == 8 } else { covering > alone }
  }
}

pub data Outlook {
  name: Name,
  gauge: Gauge,
  flood: Flood?,
  urgency: Urgency,
  is_silent: Bool,
  is_covering: Bool,  // for a neighbor that's silent, or whose latest reading is struck
}

// Returns none if the gauge has no radio.
pub fn Outlook.demand(self) -> Demand? {
  radio = try @gauge.radio
  Demand {
    urgency: @urgency,
    wanted: wanted_pace(@urgency, @is_covering, radio.has_low_battery()),
    pace: radio.schedule.pace,
    held: radio.schedule.held.size,
    is_silent: @is_silent,
  }
}

// The result is in the order of the gauges' names, as the river's positions are.
pub fn survey(state: State, now: Moment) -> List<Outlook> {
  claim match_gauges(result, state, now)
  claim state.river() is some(described)
    and state.describes(described)
    and show_first_floods(result, state, described, now)
    and cover_neighbors(result, state, described, now)
    and heed_lost_gauges(result, state, described, now)
    and invent_no_flood(result, state, described)

  river = state.river() else panic("the saved river has no loop")
  rows = state.gauges.all().to_list()
  rises = rows.map(((_, gauge)) => gauge.presumed_rises(state.channel, now))
  prove every reach in river.reaches { reach.time >= 0s }
  prove every source, (_, gauge) in rows {
    if rise_lost_in(gauge, state, now) is some(rise) {
      rises[source].last() is some(presumed) and presumed.last_seen == rise.last_seen + 48h
    }
  }

  floods = forecast.next_floods(river, rises, now)
  silent =
    rows.map(((_, gauge)) => gauge.radio is some(radio) and radio.is_silent(state.channel, now))
  need_cover = rows.map(((_, gauge)) => gauge.needs_cover(state.channel, now))
  covering = river.neighbors_of(need_cover, rows.map(((_, gauge)) => gauge.radio is none))

  var outlooks = List<Outlook>()
  for position, (name, gauge) in take rows {
    outlooks.push(Outlook {
      name,
      gauge,
      flood: floods[position],
      urgency: urgency_of(floods[position], state.channel.frame(), now),
      is_silent: silent[position],
      is_covering: covering[position],
    })
  }

  outlooks
}
