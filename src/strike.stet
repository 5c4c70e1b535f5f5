// A hydrologist's word that a gauge's readings from a span of time are bad.

// Both ends are included. Without `through`, it has no end.
pub data Span { from: Moment, through: Moment? }

pub fn Span.holds(self, at: Moment) -> Bool { @from <= at and at <= (@through else at) }

pub type Reason = Text where 1 <= it.char_count() <= 200, "must be 1 to 200 characters"

// `by` is the hydrologist who last put it.
pub data Strike { span: Span, reason: Reason, by: Text }

// The times that any of a gauge's strikes take in, arranged for a binary search. The spans are in
// the order of their starts, and each is stretched to end no sooner than those before it.
pub type Struck { pub readonly spans: List<Span> }
  claim are_in_order(@spans)

spec fn are_in_order(spans: [Span]) -> Bool {
  every j in 0..spans.size {
    every i in 0..j {
      spans[i].from <= spans[j].from
        and if spans[j].through is some(end) { spans[i].through is some(sooner) and sooner <= end }
    }
  }
}

pub spec fn Span.takes_in(self, at: Moment) -> Bool {
  @from <= at and if @through is some(end) { at <= end }
}

pub spec fn is_in_any(spans: [Span], at: Moment) -> Bool {
  any span in spans { span.takes_in(at) }
}

pub fn Struck.of(spans: [Span]) -> Struck {
  claim every at: Moment { is_in_any(result.spans, at) == is_in_any(spans, at) }

  var stretched = List<Span>()
  sorted = spans.sorted_by(span => span.from)
  for done, span in sorted {
    invariant stretched.size == done and are_in_order(stretched)
    invariant every i in 0..done { stretched[i].from == sorted[i].from }
    invariant every at: Moment { is_in_any(stretched, at) == is_in_any(sorted[..done], at) }

    through = if stretched.last() is some(last) {
      later(last.through, span.through)
    } else {
      span.through
    }

    stretched.push(Span { from: span.from, through })
  }

  Struck { spans: stretched }
}

fn later(end: Moment?, other_end: Moment?) -> Moment? { max(try end, try other_end) }

pub fn Struck.holds(self, at: Moment) -> Bool {
  claim result == is_in_any(@spans, at)

  begun = @spans.partition_point(span => span.from <= at)
  begun > 0 and @spans[begun - 1].holds(at)
}
