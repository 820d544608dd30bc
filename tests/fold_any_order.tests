import allbut { Omissions, Results }
import ./model

// Collects the items that were added, so an answer shows any that's missing, extra or repeated.
fn collected(omissions: Omissions<Int, Int>) -> Results<Int, List<Int>> {
  omissions.fold_any_order(List<Int>(), (edit seen, item) => seen.push(item), seen => seen.sorted())
}

fn count_adds(omissions: Omissions<Int, Int>) -> Int {
  var adds = 0
  _ = omissions.fold_any_order(0, (edit _, _) => adds += 1)
  adds
}

test "a set of words shrinks only without a word that's used once" {
  words: List<Text> = ["to", "be", "or", "to", "be"]
  results =
    allbut.each_item(words).fold_any_order(Set<Text>(), (edit seen, word) => { seen.add(word) })
  expect results.influential() == [2]
}

test "omitting the only item gives the empty state" {
  expect allbut.each_item([7]).fold_any_order(100, (edit sum, n) => sum += n).without == [100]
}

test "just the items outside each neighborhood are added, once each" {
  items = List.filled_by(each(0..20), at => at)
  radius = each(0..22)
  results = collected(allbut.each_neighborhood(items, radius))
  expect results.overall == items and results.without.size == items.size
  for center, seen in results.without {
    expect seen == model.positions_without(items.size, at => (at - center).abs() <= radius)
  }
}

test "just the items outside each set are added, once each" (last: u8, picks: List<List<u8>>) {
  items = List.filled_by(Int(last) + 1, at => at)
  sets = model.sets_within(items.size, picks)
  results = collected(allbut.each_set(items, sets))
  expect results.overall == items
  expect results.without == sets.map(set => model.positions_without(items.size, at => set.has(at)))
}

test "just the other groups' items are added, once each" (keys: List<model.Color>) {
  items = List.filled_by(keys.size, at => at)
  results = collected(allbut.each_group(items, at => Int(keys[at])))
  expect results.without.size == Set.of(keys).size
  for key, seen in results.by_label() {
    expect seen == model.positions_without(items.size, at => Int(keys[at]) == key)
  }
}

test "each item is added once for each halving, and at most once more for the overall answer" {
  items = List.filled_by(1024, at => at)
  expect count_adds(allbut.each_item(items)) == 1024 * 10 + 1
  expect count_adds(allbut.each_group(items, n => n % 16)) == 1024 * (1 + 4)
  expect count_adds(allbut.each_neighborhood(items, each(1, 30, 400))) <= 1024 * (1 + 10)
}

test "a large group isn't added again for each halving of the small ones" {
  items = List.filled_by(1024, at => at)
  expect count_adds(allbut.each_group(items, n => min(n, 64))) == 1024 * (1 + 1) + 64 * 6
}

test "groups with too many items for the cache get the same answers, for a few more adds" {
  items = List.filled_by(10_000, at => at)
  groups = allbut.each_group(items, n => n % 16)
  expect groups.fold_any_order(0, (edit sum, n) => sum += n).without
    == groups.labels.map(key => items.sum(n => if n % 16 == key { 0 } else { n }))
  expect count_adds(groups) <= 10_000 * (1 + 5)
}

data NoItems {}

test "a failure to make an answer reaches the caller" {
  expect allbut.each_item([7]).fold_any_order(
    List<Int>(),
    (edit seen, item) => seen.push(item),
    seen => seen.max() else fail NoItems {},
  ) fails NoItems {}
}
