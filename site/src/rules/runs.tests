const start = 2000 * 12

// With few months to choose from, generated stretches often touch and overlap.
type Offset = Int where 0 <= it <= 20

fn stretches_from(ends: [(Offset, Offset)]) -> List<Stretch> {
  ends.map(((a, b)) => Stretch { first: start + min(a, b), last: start + max(a, b) })
}

fn offsets(run: Run) -> List<(Int, Int)> {
  run.stretches.map(it => (it.first - start, it.last - start))
}

test "stretches that touch are joined, but a gap of one month is kept" {
  run = of(stretches_from([(9, 12), (0, 3), (4, 7), (10, 11)]))
  expect offsets(run) == [(0, 7), (9, 12)]
  expect offsets(run.gaps()) == [(8, 8)]
  expect run.length() == 12
}

test "the first and last months there are can be taken away" {
  all = between(months.earliest, months.latest)
  expect all.opposite().is_empty() and empty().opposite() == all
  expect all.minus(between(months.earliest + 1, months.latest - 1)).length() == 2
}

test "runs agree with counting month by month" (
  a: List<(Offset, Offset)>,
  b: List<(Offset, Offset)>,
) {
  (left, right) = (of(stretches_from(a)), of(stretches_from(b)))
  var in_either = 0, only_left = 0, in_both = 0
  for offset in 0..=20 {
    is_left = a.any(((x, y)) => min(x, y) <= offset <= max(x, y))
    is_right = b.any(((x, y)) => min(x, y) <= offset <= max(x, y))
    if is_left or is_right { in_either += 1 }
    if is_left and not is_right { only_left += 1 }
    if is_left and is_right { in_both += 1 }
  }

  expect left.plus(right).length() == in_either
  expect left.minus(right).length() == only_left
  expect left.shared_with(right).length() == in_both
}
