import allbut { NoSuchItem }
import ./model

test "sets may overlap, be empty, be unsorted and repeat a position" {
  items: List<Text> = ["a", "b", "c", "d"]
  omissions = allbut.each_set(items, [[2, 0], [], [2, 2], [3, 2, 1, 0]])
  results = omissions.combine("", (a, b) => a + b)
  expect results.without == ["bd", "abcd", "abd", ""]
  expect results.influential() == [0, 2, 3]
}

test "every subset of a short list can be left out" {
  items = model.tokens(each(0..=10))
  positions = List.filled_by(items.size, at => at)
  sets = List.filled_by(1 << items.size, bits => positions.filter(at => (bits >> at) % 2 == 1))
  results = allbut.each_set(items, sets).combine("^", (a, b) => a + b)
  expect results.overall == "^" + items.join("")
  expect results.without == sets.map(set => "^" + model.text_without(items, at => set.has(at)))
}

test "each result joins the items outside the set in order" (last: u8, picks: List<List<u8>>) {
  items = model.tokens(Int(last) + 1)
  sets = model.sets_within(items.size, picks)
  results = allbut.each_set(items, sets).combine("", (a, b) => a + b)
  expect results.overall == items.join("")
  expect results.without == sets.map(set => model.text_without(items, at => set.has(at)))
}

test "a position outside the list is refused" {
  position = each(-1, 3, Int.min_value(), Int.max_value())
  expect allbut.each_set([5, 6, 7], [[0], [2, position]]) fails refusal
    and refusal == NoSuchItem { set: 1, position }
}

expect "{NoSuchItem { set: 1, position: 3 }}" == "set 1 leaves out item 3, which doesn't exist"

test "the long runs between omitted items aren't joined again for each set" {
  sets = List.filled_by(512, at => [at, at + 512].list())
  var joins = 0
  _ = allbut.each_set(List.filled(1024, 1), sets).combine(0, (a, b) => {
    joins += 1
    a + b
  })

  // The tables take under three joins an item. Each set leaves three runs, of at most four joins.
  expect joins <= 3 * 1024 + 512 * 3 * 4
}

test "a few sets of a long list are joined across its chunks" {
  items = model.tokens(each(2048, 2049, 2100))
  sets: List<List<Int>> = [[], [1023], [1024, 1024], [2047, 1023, 1024, 0], [items.size - 1]]
  omissions = allbut.each_set(items, sets)
  results = omissions.combine("^", (a, b) => a + b)
  expect results.without == sets.map(set => "^" + model.text_without(items, at => set.has(at)))
  expect omissions.combine_by(item => item, "^", (a, b) => a + b) == results
}
