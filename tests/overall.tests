// In a search, the answer with no item left out is the overall answer itself, even if putting the
// items together in another way would give another.
import allbut

test "regrouping eight tenths doesn't make them 0.8" {
  tenths = List.filled(8, 0.1)
  omissions = match each(0..4) {
    0 => allbut.each_item(tenths).must_stay(at => at > 0)
    1 => allbut.each_group(tenths, _ => 0)
    2 => allbut.each_set(tenths, [])
    else => allbut.each_set(tenths, [[]])
  }

  expect omissions.combine(0.0, (a, b) => a + b).overall == 0.7999999999999999
  expect omissions.search_combine(0.0, (a, b) => a + b, (_, sum) => sum >= 0.8) is none
}

fn add_float(edit sum: F64, x: F64) { sum += x }

test "reordering three floats doesn't make them 0.6" {
  omissions = allbut.each_item([0.1, 0.2, 0.3]).must_stay(at => at > 0)
  expect omissions.fold_any_order(0.0, add_float).overall == 0.6000000000000001
  expect omissions.search_fold_any_order(0.0, add_float, (_, sum) => 0.55 <= sum <= 0.6) is none
}
