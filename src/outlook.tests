// These are the rows of README.md's table.
test "a gauge wants more calls beside a silent one, and fewer of them on a low battery" {
  rows = [(Urgency.flood, [8, 8, 8]), (Urgency.watch, [2, 4, 3]), (Urgency.calm, [1, 4, 2])]
  for (urgency, paces) in rows {
    expect wanted_pace(urgency, false, each(false, true)) == paces[0]
    expect wanted_pace(urgency, true, false) == paces[1]
    expect wanted_pace(urgency, true, true) == paces[2]
  }
}
