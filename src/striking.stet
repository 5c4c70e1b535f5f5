// The changes that strike readings out, and let them stand again.
import error
import ./gauge { Name, Reading }
import ./state { State }
import ./strike { Span, Strike }

// Adds a strike, or replaces the one with that label.
pub fn put(edit state: State, name: Name, label: Name, strike: Strike) {
  if not state.gauges.has(name) { fail error.not_found() }
  if has_reading(state, name, strike.span, reading => reading.terms is none) {
    fail error.conflict("The span holds a reading that's too old to be struck.", code: "too_old")
  }

  state.strikes.put((name, label), strike)
}

pub fn undo(edit state: State, name: Name, label: Name) {
  _ = error.found(state.strikes.get((name, label)))
  state.strikes.remove((name, label))
}

fn has_reading(state: State, name: Name, span: Span, is_wanted: fn(Reading) -> Bool) -> Bool {
  for row in state.readings.all().under(name).from((name, span.from)) {
    reading = row.value()
    if span.through is some(end) and reading.at > end { break }
    if is_wanted(reading) { return true }
  }

  false
}
