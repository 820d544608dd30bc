import allbut
import ./helpers { TooLarge }
import ./model

test "a product needs no division, so a zero is no trouble" {
  results = allbut.each_item([2, 0, 5]).combine(1, (a, b) => a * b)
  expect results.overall == 0
  expect results.labels == [0, 1, 2]
  expect results.without == [0, 10, 0]
}

test "each result joins the other items in their original order" {
  items = model.tokens(each(0..40))
  results = allbut.each_item(items).combine("", (a, b) => a + b)
  expect results.overall == items.join("")
  expect results.without
    == List.filled_by(items.size, omitted => model.text_without(items, at => at == omitted))
}

test "omitting the only item gives the empty value" {
  expect allbut.each_item([7]).combine(100, min).without == [100]
}

test "with no items, the overall answer is the empty value and there are no omissions" {
  results = allbut.each_item(List<Int>()).combine(100, min)
  expect results.overall == 100 and results.without == [] and results.influential() == []
}

test "the empty value is counted once, even if joining it changes something" {
  expect allbut.each_item([1, 2, 4]).combine(100, (a, b) => a + b).without == [106, 105, 103]
}

test "each item's value is made once" {
  var calls = 0
  results = allbut.each_item(["fig", "banana", "pear"]).combine_by(name => {
    calls += 1
    name.size
  }, 0, max)

  expect results.without == [6, 4, 6] and calls == 3
}

test "combining takes at most three joins for each item" {
  var joins = 0
  _ = allbut.each_item(List.filled(1000, 1)).combine(0, (a, b) => {
    joins += 1
    a + b
  })

  expect joins <= 3000
}

fn checked_sum(a: Int, b: Int) -> Int { a.checked_add(b) else fail TooLarge {} }

test "a failure of the join reaches the caller" {
  expect allbut.each_item([Int.max_value(), 1]).combine(0, checked_sum) fails TooLarge {}
}
