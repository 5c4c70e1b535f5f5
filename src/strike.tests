fn at(ms: Int) -> Moment { Moment.epoch() + 1ms * ms }

type Few = Int where 0 <= it <= 12

test "a time is struck just when it's in some span, ends included" (drawn: List<(Few, Few?)>) {
  spans =
    drawn.map(((from, length)) => Span { from: at(from), through: length.map(ms => at(from + ms)) })
  struck = Struck.of(spans)
  for ms in -1..26 {
    is_in_one = drawn.any(((from, length)) => from <= ms and ms <= from + (length else 99))
    expect struck.holds(at(ms)) == is_in_one
  }
}
