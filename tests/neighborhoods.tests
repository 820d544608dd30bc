import allbut
import sim
import tasks
import ./model

test "a peak is hidden from its neighbors too" {
  results = allbut.each_neighborhood([1, 2, 9, 3, 4], 1).combine(0, max)
  expect results.without == [9, 4, 4, 2, 9]
  expect results.influential() == [1, 2, 3]
}

test "each result joins the items outside the neighborhood in their original order" {
  items = model.tokens(each(0..14))
  radius = each(0..16)
  results = allbut.each_neighborhood(items, radius).combine("^", (a, b) => a + b)
  expect results.overall == "^" + items.join("")
  expect results.labels == List.filled_by(items.size, center => center)
  for center, text in results.without {
    expect text == "^" + model.text_without(items, at => (at - center).abs() <= radius)
  }
}

test "the largest radius leaves the empty value everywhere" {
  results = allbut.each_neighborhood([1, 2, 3], Int.max_value()).combine(0, max)
  expect results.overall == 3 and results.without == [0, 0, 0]
}

test "a wide neighborhood takes no more joins than a single item" {
  var joins = 0
  _ = allbut.each_neighborhood(List.filled(1000, 1), each(1, 30, 400)).combine(0, (a, b) => {
    joins += 1
    a + b
  })

  expect joins <= 3000
}

test "a negative radius panics, even with no items" {
  sim.allow_panics(1)
  (items, radius) = (List.filled(each(0, 3), 1), each(-1, -2, Int.min_value()))
  expect tasks.isolated(() => allbut.each_neighborhood(items, radius).labels) fails report
    and report.reason == :panic
}
