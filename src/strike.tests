import ./fixtures { at }

type Few = Int where 0 <= it <= 12

test "a time is struck just when it's in some span, ends included" (drawn: List<(Few, Few?)>) {
  spans = drawn.map(((from, length)) => Span {
    from: at(1ms * from),
    through: length.map(ms => at(1ms * (from + ms))),
  })

  struck = Struck.of(spans)
  for ms in -1..26 {
    is_in_one = drawn.any(((from, length)) => from <= ms and ms <= from + (length else 99))
    expect struck.holds(at(1ms * ms)) == is_in_one
  }
}
