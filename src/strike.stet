// A hydrologist's word that a gauge's readings from a span of time are bad.

// Both ends are included. Without `through`, it has no end.
pub data Span { from: Moment, through: Moment? }

pub type Reason = Text where 1 <= it.char_count() <= 200, "must be 1 to 200 characters"

// `by` is the hydrologist who last put it.
pub data Strike { span: Span, reason: Reason, by: Text }
