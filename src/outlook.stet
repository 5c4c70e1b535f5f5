// How things stand at every gauge at one moment, and how often that means it should report. This is
// worked out afresh each time, so it follows the clock and any change to the river.
import ./forecast { Flood, is_founded, is_warned }
import ./river { is_above, is_below, leads }
import ./gauge { Gauge, Name }
import ./schedule { max_pace, Pace }
import ./sharing { Demand, Urgency }
import ./state { State }

// Forecasters get frequent readings for at least this long before a flood arrives.
const lead_time = 1h

// A gauge hears nothing until its next call. That's at most a frame away, or two if a call is lost.
// So it's sped up now unless that later call would still be in time.
fn urgency_of(flood: Flood?, frame: Duration, now: Moment) -> Urgency {
  claim (result is :calm) == (flood is none)
  claim if flood is some(coming) and result is not :flood {
    every later_call: Moment {
      if later_call <= now + frame * 2 { later_call + 1h < coming.arrives }
    }
  }

  // Nor does it take a flood's share of the slots any sooner than that.
  claim if flood is some(coming) and result is :flood { coming.arrives <= now + frame * 2 + 1h }

  arrives = flood?.arrives else return :calm
  if arrives <= now + frame * 2 + lead_time { :flood } else { :watch }
}

// A low battery limits what a gauge does for a neighbor, but never what it does in a flood.
table wanted_pace(urgency: Urgency, is_covering: Bool, has_low_battery: Bool) -> Pace {
  :flood | _     | _     => max_pace
  _      | true  | false => 4
  :watch | true  | true  => 3
  :watch | false | _     => 2
  :calm  | true  | true  => 2
  :calm  | false | _     => 1
}

// A gauge that covers for a neighbor wants more calls than it otherwise would, unless it's already
// at full pace for a flood. Only a calm gauge with nobody to cover for is left at one.
claim every urgency: Urgency {
  every is_low: Bool {
    spec alone = wanted_pace(urgency, false, is_low)
    spec covering = wanted_pace(urgency, true, is_low)
    (alone == 1) == (urgency is :calm)
      and if urgency is :flood { alone == 8 and covering == 8 } else { covering > alone }
  }
}

pub data Outlook {
  name: Name,
  gauge: Gauge,
  flood: Flood?,
  urgency: Urgency,
  is_silent: Bool,
  is_covering: Bool,  // for a neighbor that's silent, or whose latest reading is struck
}

// Returns none if the gauge has no radio.
pub fn Outlook.demand(self) -> Demand? {
  radio = try @gauge.radio
  Demand {
    urgency: @urgency,
    wanted: wanted_pace(@urgency, @is_covering, radio.has_low_battery()),
    pace: radio.schedule.pace,
    held: radio.schedule.held.size,
    is_silent: @is_silent,
  }
}

// The result is in the order of the gauges' names, as the river's positions are.
pub fn survey(state: State, now: Moment) -> List<Outlook> {
  spec saved = state.gauges.entries()
  spec rises = saved.map(((_, gauge)) => gauge.presumed_rises(state.channel, now))
  spec are_silent =
    saved.map(((_, gauge)) => gauge.radio is some(radio) and radio.is_silent(state.channel, now))
  spec need_cover = saved.map(
    ((_, gauge)) => gauge.radio is some(radio)
      and (radio.is_silent(state.channel, now)
        or (radio.latest is not none and gauge.is_latest_struck))
  )
  spec have_no_radio = saved.map(((_, gauge)) => gauge.radio is none)

  // Each outlook is about the gauge that it names.
  claim result.size == saved.size
  claim every position, here in result {
    here.name == saved[position].0
      and here.gauge == saved[position].1
      and here.is_silent == are_silent[position]
      and here.urgency == urgency_of(here.flood, state.channel.frame(), now)
  }

  // Its flood and its neighbors are those on the river that hydrologists have described.
  claim state.river() is some(described)
    and state.describes(described)
    and every position, here in result {
      is_warned(position, here.flood, described, rises, now)
        and is_founded(position, here.flood, described, rises, now)
        and here.is_covering
          == (is_below(described.reaches, need_cover, have_no_radio, position)
            or is_above(described.reaches, need_cover, have_no_radio, position))
    }

  // For 48 hours after a lost gauge's last standing reading, neither it nor any below it is calm.
  claim state.river() is some(described) and every source, (_, gauge) in saved {
    if gauge.is_rising == true
        and (gauge.radio?.latest is none or are_silent[source] or gauge.is_latest_struck)
        and gauge.rises.last() is some(rise)
        and now < rise.last_seen + 48h {
      every position, here in result {
        if leads(described.reaches, source, position) { here.urgency is not :calm }
      }
    }
  }

  // Every flood comes from a gauge that's there or upstream, and that saved a rise.
  claim state.river() is some(described) and every position, here in result {
    if here.flood is some(flood) {
      leads(described.reaches, flood.source, position)
        and saved.get(flood.source) is some((_, gauge))
        and not gauge.rises.is_empty()
    }
  }

  river = state.river() else panic("the saved river has no loop")
  prove every reach in river.reaches { reach.time >= 0s }
  rows = state.gauges.all().to_list()
  floods = forecast.next_floods(
    river,
    rows.map(((_, gauge)) => gauge.presumed_rises(state.channel, now)),
    now,
  )
  silent =
    rows.map(((_, gauge)) => gauge.radio is some(radio) and radio.is_silent(state.channel, now))
  covered = rows.map(((_, gauge)) => gauge.needs_cover(state.channel, now))
  covering = river.neighbors_of(covered, rows.map(((_, gauge)) => gauge.radio is none))

  prove every source, (_, gauge) in saved {
    if gauge.is_rising == true
        and (gauge.radio?.latest is none or are_silent[source] or gauge.is_latest_struck)
        and gauge.rises.last() is some(rise) {
      rises[source].last() is some(presumed) and presumed.last_seen == rise.last_seen + 48h
    }
  }

  var outlooks = List<Outlook>()
  for position, (name, gauge) in take rows {
    outlooks.push(Outlook {
      name,
      gauge,
      flood: floods[position],
      urgency: urgency_of(floods[position], state.channel.frame(), now),
      is_silent: silent[position],
      is_covering: covering[position],
    })
  }

  outlooks
}
