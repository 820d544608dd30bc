import allbut
import ./helpers { Overdrawn, post }
import ./model

fn append(edit text: Text, item: Text) { text.add(item) }

test "a tank that can't go below empty depends on the order of its flows" {
  results = allbut.each_item([5, -8, 4])
    .fold_in_order(0, (edit level, flow) => level = max(level + flow, 0))
  expect results.overall == 4 and results.without == [4, 9, 0]
  expect results.influential() == [1, 2]
}

test "omitting the only item gives the answer for the empty state" {
  items: List<Text> = ["alone"]
  expect allbut.each_item(items).fold_in_order("^", append).without == ["^"]
  expect allbut.each_item(items).fold_in_order("^", append, text => text.size).without == [1]
}

test "the items outside each neighborhood are added in their original order" {
  items = model.tokens(each(0..14))
  radius = each(0..16)
  results = allbut.each_neighborhood(items, radius).fold_in_order("^", append)
  expect results.overall == "^" + items.join("") and results.without.size == items.size
  for center, text in results.without {
    expect text == "^" + model.text_without(items, at => (at - center).abs() <= radius)
  }
}

test "the items outside each set are added in their original order" (
  last: u8,
  picks: List<List<u8>>,
) {
  items = model.tokens(Int(last) + 1)
  sets = model.sets_within(items.size, picks)
  results = allbut.each_set(items, sets).fold_in_order("^", append)
  expect results.overall == "^" + items.join("")
  expect results.without == sets.map(set => "^" + model.text_without(items, at => set.has(at)))
}

test "states that are added to side by side don't get each other's items" {
  items = model.tokens(each(31, 32, 33, 39, 71))
  positions = List.filled_by(items.size, at => at)
  expected = positions.map(omitted => "^" + model.text_without(items, at => at == omitted))
  expect allbut.each_item(items).fold_in_order("^", append).without == expected
  expect allbut.each_group(items, item => item).fold_in_order("^", append).without == expected
}

test "prefixes are shared, whatever order the omissions come in" {
  items = List.filled(100, 1)
  last_to_first = List.filled_by(100, at => [99 - at].list())
  var adds = 0
  omissions = if each(true, false) {
    allbut.each_item(items)
  } else {
    allbut.each_set(items, last_to_first)
  }

  _ = omissions.fold_in_order(0, (edit _, _) => adds += 1)

  // That's one pass for the overall answer, one for the prefixes, and each item's suffix.
  expect adds <= 100 + 100 + 100 * 99 / 2
}

test "a failure in one omission fails the whole call" {
  expect allbut.each_item([10, -4]).fold_in_order(0, post) fails Overdrawn {}

  var amounts = List.filled(70, 0)
  (amounts[5], amounts[69]) = (10, -4)
  expect allbut.each_item(amounts).fold_in_order(0, post) fails Overdrawn {}
}

test "the state may be an array of two megabytes" {
  items = List.filled_by(100, at => at)
  results = allbut
    .each_group(items, n => n % 50)
    .fold_in_order([0; 250_000], (edit counts, n) => counts[n] += 1, counts => counts[..100].sum())
  expect results.overall == 100 and results.without == List.filled(50, 98)
}
