// What `survey` claims of its outlooks, each of which is at its gauge's position.
part of outlook

// Each outlook is about the gauge that it names.
spec fn match_gauges(outlooks: [Outlook], state: State, now: Moment) -> Bool {
  saved = state.gauges.entries()
  outlooks.size == saved.size and every position, here in outlooks {
    here.name == saved[position].0
      and here.gauge == saved[position].1
      and here.is_silent == has_silent_radio(saved[position].1, state, now)
      and here.urgency == urgency_of(here.flood, state.channel.frame(), now)
  }
}

// Each has the first flood that this river brings there, if any.
spec fn show_first_floods(outlooks: [Outlook], state: State, river: River, now: Moment) -> Bool {
  rises = state.gauges.entries().map(((_, gauge)) => gauge.presumed_rises(state.channel, now))
  every position, here in outlooks {
    is_warned(position, here.flood, river, rises, now)
      and is_founded(position, here.flood, river, rises, now)
  }
}

// A gauge covers just when the nearest radio on some branch, above or below it, needs that.
spec fn cover_neighbors(outlooks: [Outlook], state: State, river: River, now: Moment) -> Bool {
  saved = state.gauges.entries()
  have_no_radio = saved.map(((_, gauge)) => gauge.radio is none)
  need_cover = saved.map(
    ((_, gauge)) => has_silent_radio(gauge, state, now)
      or (gauge.radio?.latest is not none and gauge.is_latest_struck)
  )

  every position, here in outlooks {
    here.is_covering
      == (is_below(river.reaches, need_cover, have_no_radio, position)
        or is_above(river.reaches, need_cover, have_no_radio, position))
  }
}

// For 48 hours after a lost gauge's last standing reading, neither it nor any below it is calm.
spec fn heed_lost_gauges(outlooks: [Outlook], state: State, river: River, now: Moment) -> Bool {
  every source, (_, gauge) in state.gauges.entries() {
    if rise_lost_in(gauge, state, now) is some(rise) and now < rise.last_seen + 48h {
      every position, here in outlooks {
        if leads(river.reaches, source, position) { here.urgency is not :calm }
      }
    }
  }
}

// Every flood comes from a gauge that's there or upstream, and that saved a rise.
spec fn invent_no_flood(outlooks: [Outlook], state: State, river: River) -> Bool {
  every position, here in outlooks {
    if here.flood is some(flood) {
      leads(river.reaches, flood.source, position)
        and state.gauges.entries().get(flood.source) is some((_, gauge))
        and not gauge.rises.is_empty()
    }
  }
}

spec fn has_silent_radio(gauge: Gauge, state: State, now: Moment) -> Bool {
  gauge.radio is some(radio) and radio.is_silent(state.channel, now)
}

// The rise that the gauge is lost in, if it is.
spec fn rise_lost_in(gauge: Gauge, state: State, now: Moment) -> Rise? {
  is_cut_off =
    gauge.radio?.latest is none or has_silent_radio(gauge, state, now) or gauge.is_latest_struck
  if gauge.is_rising == true and is_cut_off { gauge.rises.last() } else { none }
}
