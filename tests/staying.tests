// Worked examples of searches in which some omissions have to stay.
import allbut { Found }
import ./helpers { Hours, tied_batches }

fn raise_worst(under_contract: Str) -> Found<Text, Int>? {
  batches = tied_batches()
  allbut
    .each_group(batches, batch => batch.supplier)
    .must_stay(supplier => supplier == under_contract)
    .search_combine_by(batch => batch.score, 100, min, (overall, worst) => worst != overall)
}

test "suppliers that tie are only named if they may both go" {
  expect raise_worst("Birch")
    == Found<Text, Int> { overall: 40, labels: ["Alder", "Dale"], without: 75, put_back: [40, 40] }
  expect raise_worst("Dale") is none
}

fn intersect(a: Hours, b: Hours) -> Hours { (max(a.0, b.0), min(a.1, b.1)) }

fn has_three_hours(_overall: Hours, free: Hours) -> Bool { free.1 - free.0 >= 3 }

test "step 2 passes over the host" {
  guests = allbut.each_item([(9, 13), (12, 17), (8, 18)])
  expect guests.search_combine((0, 24), intersect, has_three_hours)
    == Found { overall: (12, 13), labels: [0], without: (12, 17), put_back: [(12, 13)] }
  expect guests.must_stay(at => at == 0).search_combine((0, 24), intersect, has_three_hours)
    == Found { overall: (12, 13), labels: [1], without: (9, 13), put_back: [(12, 13)] }
}

test "a budget is cut around an expense that has to stay" {
  found = allbut.each_item([5, 5, 2, 2, 2, 2, 2])
    .must_stay(at => at == 6)
    .search_fold_any_order(0, (edit sum, expense) => sum += expense, (_, sum) => sum <= 10)

  expect found
    == Found { overall: 20, labels: [1, 3, 4, 5], without: 9, put_back: [14, 11, 11, 11] }
}

test "the items of a group that has to stay keep their places" {
  letters = "abcdABCDbd".char_list().map(letter => "{letter}")
  found = allbut
    .each_group(letters, letter => letter.lower_ascii())
    .must_stay(letter => letter == "d")
    .search_combine("^", (a, b) => a + b, (_, text) => text.size <= 6)

  expect found == Found<Text, Text> {
    overall: "^abcdABCDbd",
    labels: ["b", "c"],
    without: "^adADd",
    put_back: ["^abdABDbd", "^acdACDd"],
  }
}

test "a flow that has to stay is added in its order" {
  found = allbut.each_item([8, -5, 6, 7, -4, 9])
    .must_stay(at => at == 3)
    .search_fold_in_order(
      0,
      (edit level, flow) => level = max(level + flow, 0),
      (_, level) => level <= 7,
    )

  expect found == Found { overall: 21, labels: [2, 5], without: 6, put_back: [12, 15] }
}

test "a set that has to stay can put the goal out of reach" {
  sets = allbut.each_set([9, 1, 9, 8, 4], [[0, 1], [1, 2], [3]]).must_stay(set => set == 2)
  expect sets.search_combine(0, max, (_, highest) => highest <= 8)
    == Found { overall: 9, labels: [0, 1], without: 8, put_back: [9, 9] }
  expect sets.search_combine(0, max, (_, highest) => highest <= 5) is none
}

test "if none may go, the overall answer decides" {
  scores = allbut.each_item([40, 40]).must_stay(_ => true)
  expect scores.search_combine(100, min, (_, worst) => worst >= 40)
    == Found<Int, Int> { overall: 40, labels: [], without: 40, put_back: [] }
  expect scores.search_combine(100, min, (_, worst) => worst >= 60) is none
}

test "if none may go, regrouping floats doesn't give the goal a second chance" {
  tenths = List.filled(each(1..20), 0.1)
  expect allbut.each_item(tenths)
      .must_stay(_ => true)
      .search_combine(0.0, (a, b) => a + b, (a, b) => a != b)
    is none
}

test "a neighborhood that has to stay keeps its readings" {
  readings = allbut.each_neighborhood([3, 4, 50, 5, 2], 1).must_stay(at => at == 2)
  expect readings.search_combine(0, max, (_, highest) => highest <= 10) is none
}

test "a set is held back if it shares an item with one that has to stay" {
  sets = allbut.each_set([5, 3, 4], [[0], [0, 1], [2]]).must_stay(set => set == 0)
  expect sets.search_combine(0, (a, b) => a + b, (_, sum) => sum <= 8)
    == Found { overall: 12, labels: [2], without: 8, put_back: [12] }
  expect sets.combine(0, (a, b) => a + b).without == [7, 4, 8]
}

test "the steps run over the neighborhoods that aren't held back" {
  readings = allbut.each_neighborhood([3, 30, 4, 5, 2, 40, 6, 1, 7], 1).must_stay(at => at == 8)
  expect readings.search_combine(0, max, (_, highest) => highest <= 10)
    == Found { overall: 40, labels: [2, 5], without: 7, put_back: [30, 40] }
}

test "a set that's only held back holds back no other, even after a second test" {
  sets = allbut.each_set([5, 3, 4, 2], [[0], [0, 1], [1, 2], [3], []])
    .must_stay(set => set == 0)
    .must_stay(set => set == 4)

  expect sets.search_combine(0, (a, b) => a + b, (_, sum) => sum <= 5)
    == Found { overall: 14, labels: [2, 3], without: 5, put_back: [12, 7] }
}

test "a second test adds to those that have to stay" {
  ones = allbut.each_item([1, 1, 1]).must_stay(at => at == 0).must_stay(at => at == 1)
  expect ones.search_combine(0, (a, b) => a + b, (_, sum) => sum <= 2)?.labels == [2].list()
}

test "an omission that has to stay still gets its own result" {
  any_may_go = allbut.each_item([3, 9, 4])
  (omissions, expected) = (any_may_go.must_stay(at => at == 1), any_may_go.combine(0, max))
  expect omissions.combine(0, max) == expected
  expect omissions.combine_by(n => n, 0, max) == expected
  expect omissions.fold_in_order(0, (edit high, n) => high = max(high, n)) == expected
  expect omissions.fold_any_order(0, (edit high, n) => high = max(high, n)) == expected
}

data NoHost {}

// The host is guest 0, and there's no meeting without him.
fn attendance(take present: List<Int>) -> Int {
  if not present.has(0) { fail NoHost {} }
  present.size
}

test "a fold makes no answer without an omission that has to stay" {
  guests = [0, 1, 2]
  for omissions in [
    allbut.each_item(guests),
    allbut.each_group(guests, guest => guest),
    allbut.each_set(guests, [[0], [1], [2]]),
    allbut.each_set(guests, [[0], [1], [2], [0, 1]]),
  ] {
    hosted = omissions.must_stay(guest => guest == 0)
    expected = Found<Int, Int> { overall: 3, labels: [1, 2], without: 1, put_back: [2, 2] }
    expect hosted.search_fold_in_order(List<Int>(), arrive, (_, n) => n == 1, attendance)
      == expected
    expect hosted.search_fold_any_order(List<Int>(), arrive, (_, n) => n == 1, attendance)
      == expected
  }
}

fn arrive(edit present: List<Int>, guest: Int) { present.push(guest) }
