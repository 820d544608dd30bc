// Worked examples that give the same answers by each method.
import allbut { Found, Omissions }
import ./helpers { Method }

fn search(
  omissions: Omissions<Int, Int>,
  method: Method,
  empty: Int,
  join: fn(Int, Int) -> Int,
  goal: fn(Int, Int) -> Bool,
) -> Found<Int, Int>? {
  match method {
    :combine => omissions.search_combine(empty, join, goal)
    :combine_by => omissions.search_combine_by(n => n, empty, join, goal)
    :fold_in_order => omissions.search_fold_in_order(empty, (edit a, b) => a = join(a, b), goal)
    :fold_any_order => omissions.search_fold_any_order(empty, (edit a, b) => a = join(a, b), goal)
  }
}

fn plus(a: Int, b: Int) -> Int { a + b }

fn differs(overall: Int, candidate: Int) -> Bool { candidate != overall }

test "empty sets of no items change nothing" {
  no_items = List<Int>()
  sets = allbut.each_set(no_items, [[], []])
  for results in [
    sets.combine(100, min),
    sets.combine_by(n => n, 100, min),
    sets.fold_in_order(100, (edit low, n) => low = min(low, n)),
    sets.fold_any_order(100, (edit low, n) => low = min(low, n)),
  ] {
    expect results.overall == 100 and results.without == [100, 100] and results.influential() == []
  }

  expect search(sets, each(Method.all), 100, min, differs) is none
}

test "a search counts the empty value once in each answer" {
  expect search(allbut.each_item([1, 2, 4]), each(Method.all), 100, plus, (_, sum) => sum <= 101)
    == Found { overall: 107, labels: [1, 2], without: 101, put_back: [103, 105] }
}

test "saying who has to stay doesn't change the omissions that the caller had before" {
  (any_may_go, method) = (allbut.each_item([9, 5, 2, 4]), each(Method.all))
  expect search(any_may_go.must_stay(at => at == 0), method, 0, plus, (_, sum) => sum <= 12)
    == Found { overall: 20, labels: [1, 3], without: 11, put_back: [16, 15] }
  expect search(any_may_go, method, 0, plus, (_, sum) => sum <= 12)
    == Found { overall: 20, labels: [0], without: 11, put_back: [20] }
}

test "a set holds others back even if it's unsorted and repeats a position" {
  sets = allbut.each_set([5, 3, 4, 2], [[3, 1, 1], [1, 0], [2], [0]]).must_stay(set => set == 0)
  expect search(sets, each(Method.all), 0, plus, (_, sum) => sum <= 5)
    == Found { overall: 14, labels: [2, 3], without: 5, put_back: [9, 10] }
}

test "with the largest radius, any neighborhood covers every item and holds back all the others" {
  (readings, method) = (allbut.each_neighborhood([3, 9, 4], Int.max_value()), each(Method.all))
  expect search(readings, method, 0, max, (_, highest) => highest <= 5)
    == Found { overall: 9, labels: [0], without: 0, put_back: [9] }
  expect search(readings.must_stay(at => at == 2), method, 0, max, (_, highest) => highest <= 5)
    is none
}

data Entry { key: Int, score: Int }

fn raise_lowest(groups: Omissions<Entry, Int>, is_joined: Bool) -> Found<Int, Int>? {
  if is_joined {
    groups.search_combine_by(entry => entry.score, 100, min, differs)
  } else {
    groups.search_fold_any_order(100, (edit low, entry) => low = min(low, entry.score), differs)
  }
}

test "a search names groups whose numbers don't fit in 16 bits" {
  entries = List.filled_by(140_000, at => {
    key = at % 70_000
    Entry { key, score: if key is 3 | 69_999 { 1 } else { 9 } }
  })

  (groups, is_joined) = (allbut.each_group(entries, entry => entry.key), each(true, false))
  both = Found<Int, Int> { overall: 1, labels: [3, 69_999], without: 9, put_back: [1, 1] }
  expect raise_lowest(groups, is_joined) == both
  expect raise_lowest(groups.must_stay(key => key == 5), is_joined) == both
  expect raise_lowest(groups.must_stay(key => key == 69_999), is_joined) is none
}
