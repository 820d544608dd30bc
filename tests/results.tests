import allbut

test "only an item whose absence changes the answer is influential" {
  expect allbut.each_item([3, 9, 4]).combine(0, max).influential() == [1]
}

test "neither of two items that tie is influential" {
  expect allbut.each_item([9, 3, 9]).combine(0, max).influential() == []
}

test "every item of a sum is influential, apart from the zeros" (numbers: List<i8>) {
  results = allbut.each_item(numbers).combine_by(Int, 0, (a, b) => a + b)
  positions = List.filled_by(numbers.size, at => at)
  expect results.influential() == positions.filter(at => numbers[at] != 0)
}

test "a tolerance keeps the rounding of floats from counting as influence" {
  results = allbut.each_item([0.0, 0.1, 0.2, 0.3]).combine(0.0, (a, b) => a + b)
  expect results.influential() == [0, 1, 2, 3]
  expect results.influential_by((overall, without) => (overall - without).abs() > 1e-9) == [1, 2, 3]
}

test "an overall NaN equals no answer, and README.md's test finds the item that causes it" {
  results = allbut.each_item([1.0, 0.0 / 0.0, 2.0]).combine(0.0, (a, b) => a + b)
  expect results.influential() == [0, 1, 2]
  expect results.influential_by((a, b) => a.is_nan() != b.is_nan() or (a - b).abs() > 1e-9) == [1]
}

test "the test for a change is given the overall answer first" {
  results = allbut.each_item([5, -2, 0]).combine(0, (a, b) => a + b)
  expect results.influential_by((overall, without) => without > overall) == [1]
}

test "a long list's influential items are found, whether they're few, many or in stretches" {
  size = each(255, 256, 257, 1024, 1030)
  (from, to, step) = (each(0, 200, 256), each(512, 900, size), each(1, 300))
  numbers = List.filled_by(size, at => Int(from <= at < to and at % step == 0))
  expect allbut.each_item(numbers).combine(0, (a, b) => a + b).influential()
    == List.filled_by(size, at => at).filter(at => numbers[at] != 0)
}

data TooLow { result: Int }

test "a failure of the test for a change reaches the caller" {
  results = allbut.each_item([3, 9, 4]).combine(0, max)
  expect results.influential_by((overall, without) => {
    if without < 5 { fail TooLow { result: without } }
    without != overall
  }) fails TooLow { result: 4 }
}
