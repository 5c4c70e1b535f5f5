// A hydrologist's word that a gauge's readings from a span of time are bad.

// Both ends are included. Without `through`, it has no end.
pub data Span { from: Moment, through: Moment? }

pub fn Span.holds(self, at: Moment) -> Bool { @from <= at and at <= (@through else at) }

pub type Reason = Text where 1 <= it.char_count() <= 200, "must be 1 to 200 characters"

// `by` is the hydrologist who last put it.
pub data Strike { span: Span, reason: Reason, by: Text }

// The times that any of a gauge's strikes take in, arranged for a binary search. The spans are in
// the order of their starts, and each is stretched to end no sooner than those before it.
pub type Struck { spans: List<Span> }

pub fn Struck.of(spans: [Span]) -> Struck {
  var stretched = List<Span>()
  for span in spans.sorted_by(span => span.from) {
    through = if stretched.last() is some(last) {
      later(last.through, span.through)
    } else {
      span.through
    }

    stretched.push(Span { from: span.from, through })
  }

  Struck { spans: stretched }
}

fn later(end: Moment?, other_end: Moment?) -> Moment? { max(try end, try other_end) }

pub fn Struck.holds(self, at: Moment) -> Bool {
  begun = @spans.partition_point(span => span.from <= at)
  begun > 0 and @spans[begun - 1].holds(at)
}
