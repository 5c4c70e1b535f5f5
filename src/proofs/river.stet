// `adjoins` takes the reaches apart from the last one. These lemmas take them apart from the first,
// for the pass of `neighbors_of` that goes upstream.
part of river

spec fn adjoins_by_first(reaches: [Reach], skipped: [Bool], upper: Int, lower: Int) -> Bool {
  first = reaches.first() else return false
  if adjoins(reaches[1..], skipped, upper, lower) { return true }
  if first.from != upper { return false }
  first.to == lower
    or (skipped.get(first.to) == true and adjoins(reaches[1..], skipped, first.to, lower))
}

proof fn adjoins_from_top(reaches: [Reach], skipped: [Bool], upper: Int, lower: Int) {
  claim adjoins(reaches, skipped, upper, lower) == adjoins_by_first(reaches, skipped, upper, lower)

  if reaches.size > 1 {
    others = reaches[..reaches.size - 1]
    adjoins_from_top(others, skipped, upper, lower)
    adjoins_from_top(others, skipped, upper, reaches[reaches.size - 1].from)
  }
}

proof fn above_from_top(reaches: [Reach], marked: [Bool], skipped: [Bool]) {
  require reaches.size > 0 and reaches[0].to < marked.size and marked.size == skipped.size

  spec first = reaches[0]
  spec passes_up =
    marked[first.to] or (skipped[first.to] and is_above(reaches[1..], marked, skipped, first.to))

  claim every gauge in 0..marked.size {
    is_above(reaches, marked, skipped, gauge)
      == (is_above(reaches[1..], marked, skipped, gauge) or (first.from == gauge and passes_up))
  } by {
    prove every lower in 0..marked.size {
      adjoins(reaches, skipped, gauge, lower) == adjoins_by_first(reaches, skipped, gauge, lower)
    } by {
      adjoins_from_top(reaches, skipped, gauge, lower)
    }
  }
}
