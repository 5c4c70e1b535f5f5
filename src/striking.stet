// The changes that strike readings out, and let them stand again.
import error
import ./gauge { Name, Reading }
import ./old_data/before_strikes
import ./replay
import ./state { State }
import ./strike { Span, Strike }

// Adds a strike, or replaces the one with that label.
pub fn put(edit state: State, name: Name, label: Name, strike: Strike) {
  if not state.gauges.has(name) { fail error.not_found() }
  if has_reading(state, name, strike.span, before_strikes.saved) {
    fail error.conflict("The span holds a reading that's too old to be struck.", code: "too_old")
  }

  replaced = state.strikes.get((name, label))
  state.strikes.put((name, label), strike)
  follow_change(edit state, name, [replaced?.span, strike.span])
}

pub fn undo(edit state: State, name: Name, label: Name) {
  undone = error.found(state.strikes.get((name, label)))
  state.strikes.remove((name, label))
  follow_change(edit state, name, [undone.span])
}

// Brings the gauge's rises up to date, after a change to whether these spans are struck.
fn follow_change(edit state: State, name: Name, spans: [Span?]) {
  if spans.any(each => each is some(span) and has_reading(state, name, span, _ => true)) {
    replay.judge_again(edit state, name)
  }
}

fn has_reading(state: State, name: Name, span: Span, is_wanted: fn(Reading) -> Bool) -> Bool {
  for row in state.readings.all().under(name).from((name, span.from)) {
    reading = row.value()
    if not span.holds(reading.at) { break }
    if is_wanted(reading) { return true }
  }

  false
}
