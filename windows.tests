test "fold_in_order answers for each window, in rows of each width" {
  items = List.filled_by(each(0, 1, 5, 37), at => at)
  mix = fold_in_order(items, each(0, 2), 1, (edit hash, n) => hash = (hash * 31 + n) % 1009, n => n)
  expect mix.size == items.size
}

data Refused {}

expect fold_in_order(
  [0, 0],
  0,
  1,
  (edit n, divisor) => n = n.checked_div(divisor) else fail Refused {},
  n => n,
) fails Refused {}
