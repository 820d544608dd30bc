// The methods take their Omissions, which mustn't stop a caller from using it again.
import allbut
import parallel

test "omissions can be read by the functions that they're given, and afterward" {
  omissions = allbut.each_group([0, 1, 0], n => n + 10)
  results = omissions.combine_by(n => omissions.labels[n], omissions.labels.size, max)
  expect results.without == [11, 10] and results.labels == omissions.labels
}

test "several cores can use the same omissions" {
  omissions = allbut.each_set([3, 9, 4], [[1], [0, 2]])
  expect parallel.map([0, 5], floor => omissions.combine(floor, max).without) == [[4, 9], [5, 9]]
}

const highest = allbut.each_group([3, 9, 4], n => n % 2).combine(0, max).without

expect highest == [4, 9]
