// Worked examples of the search.
import allbut { Found }
import ./helpers { Hours, tied_batches }

test "flows that have to go together are found in order" {
  flows = allbut.each_item([8, -5, 6, 7, -4, 9])
  found = flows.search_fold_in_order(
    0,
    (edit level, flow) => level = max(level + flow, 0),
    (_, level) => level <= 5,
  )

  expect found == Found { overall: 21, labels: [3, 5], without: 5, put_back: [12, 14] }
}

test "the goal is shown the answers that are made from the states" {
  words: List<Text> = ["tea", "for", "two"]
  found = allbut.each_item(words).search_fold_in_order(
    Text(),
    (edit text, word) => text.add(word),
    (_, size) => size <= 3,
    text => text.size,
  )

  expect found == Found { overall: 9, labels: [1, 2], without: 3, put_back: [6, 6] }
}

data Tally { sum: Int = 0, count: Int = 0 }

fn add_score(edit tally: Tally, score: Int) {
  tally.sum += score
  tally.count += 1
}

test "a second pass puts back a score that the first couldn't" {
  found = allbut.each_item([60, 90, 90, 10, 20]).search_fold_any_order(
    Tally {},
    add_score,
    (_, tally) => tally.count > 0 and tally.sum >= 70 * tally.count,
  )

  expect found == Found {
    overall: Tally { sum: 270, count: 5 },
    labels: [3, 4],
    without: Tally { sum: 240, count: 3 },
    put_back: [Tally { sum: 250, count: 4 }, Tally { sum: 260, count: 4 }],
  }
}

fn mean(take tally: Tally) -> Int { tally.sum / tally.count }

fn search_means(scores: [Int], is_in_order: Bool) -> Found<Int, Int>? {
  omissions = allbut.each_item(scores)
  if is_in_order {
    omissions.search_fold_in_order(Tally {}, add_score, (_, score) => score >= 70, mean)
  } else {
    omissions.search_fold_any_order(Tally {}, add_score, (_, score) => score >= 70, mean)
  }
}

test "the mean of no scores isn't asked for, if the steps don't need it" {
  is_in_order = each(true, false)
  expect search_means([60, 90, 90, 10, 20], is_in_order)
    == Found { overall: 54, labels: [3, 4], without: 80, put_back: [62, 65] }
  expect search_means([75], is_in_order)
    == Found<Int, Int> { overall: 75, labels: [], without: 75, put_back: [] }
}

test "two suppliers that tie are named together, though neither is influential" {
  batches = tied_batches()
  suppliers = allbut.each_group(batches, batch => batch.supplier)
  expect suppliers.combine_by(batch => batch.score, 100, min).influential().is_empty()
  expect suppliers.search_combine_by(
    batch => batch.score,
    100,
    min,
    (overall, worst) => worst != overall,
  ) == Found<Text, Int> { overall: 40, labels: ["Alder", "Dale"], without: 75, put_back: [40, 40] }
}

fn find_time(guests: [Hours], length: Int) -> Found<Int, Hours>? {
  allbut.each_item(guests).search_combine(
    (0, 24),
    (a, b) => (max(a.0, b.0), min(a.1, b.1)),
    (_, free) => free.1 - free.0 >= length,
  )
}

const four_guests = [(9, 17), (13, 17), (13, 18), (8, 14)]

test "nobody is named if the overall answer meets the goal" {
  expect find_time(four_guests, 1)
    == Found<Int, Hours> { overall: (13, 14), labels: [], without: (13, 14), put_back: [] }
}

test "two guests have to go for a long meeting" {
  expect find_time(four_guests, 5)
    == Found { overall: (13, 14), labels: [1, 2], without: (9, 14), put_back: [(13, 14), (13, 14)] }
}

test "the first omission that meets the goal alone is named alone" {
  expect find_time([(20, 23), (9, 17), (10, 16)], 2)
    == Found { overall: (20, 16), labels: [0], without: (10, 16), put_back: [(20, 16)] }
}

test "a reading is absent while any neighborhood that's out covers it" {
  readings = allbut.each_neighborhood([3, 4, 30, 41, 28, 5, 2, 50, 6], 1)
  expect readings.search_combine(0, max, (_, highest) => highest <= 10)
    == Found { overall: 50, labels: [3, 8], without: 5, put_back: [41, 50] }
}

test "an item that no set covers is always present" {
  sets = allbut.each_set([1, 9, 2, 8, 4], [[0, 1], [1, 2], [], [3, 3]])
  expect sets.search_combine(0, max, (_, highest) => highest <= 5)
    == Found { overall: 9, labels: [1, 3], without: 4, put_back: [9, 8] }
  expect sets.search_combine(0, max, (_, highest) => highest <= 3) is none
}

test "groups that are mixed together are joined in their items' order" {
  letters = "abcdABCDbd".char_list().map(letter => "{letter}")
  groups = allbut.each_group(letters, letter => letter.lower_ascii())
  expect groups.search_combine("^", (a, b) => a + b, (_, text) => text.size <= 5)
    == Found<Text, Text> {
      overall: "^abcdABCDbd",
      labels: ["b", "d"],
      without: "^acAC",
      put_back: ["^abcABCb", "^acdACDd"],
    }
}

test "every omission may have to go" {
  expect allbut.each_item([40, 40]).search_combine(100, min, (_, worst) => worst >= 60)
    == Found { overall: 40, labels: [0, 1], without: 100, put_back: [40, 40] }
}

test "with no items, naming none differs from finding nothing" {
  no_items = List<Int>()
  omissions = allbut.each_item(no_items)
  expect omissions.search_combine(100, min, (_, worst) => worst >= 60)
    == Found<Int, Int> { overall: 100, labels: [], without: 100, put_back: [] }
  expect omissions.search_combine(100, min, (overall, worst) => worst != overall) is none
}

test "a smaller set may exist, and a goal may be missed, as in README.md" {
  twos = allbut.each_item([5, 5, 2, 2, 2, 2, 2])
    .search_combine(0, (a, b) => a + b, (_, sum) => sum <= 10)
  expect twos?.labels == [2, 3, 4, 5, 6].list()
  expect allbut.each_item([1, 2, 4, 8]).search_combine(0, (a, b) => a + b, (_, sum) => sum == 3)
    is none
}

test "each pass may put back just one omission" {
  bits = List.filled_by(20, at => 1 << (19 - at))
  var shown = 0

  // Only the last few bits meet this goal, so each pass puts back the last that it tries.
  found = allbut.each_item(bits).search_combine(
    0,
    (a, b) => a | b,
    (_, mask) => {
      shown += 1
      mask < 1 << 18 and (mask & (mask + 1)) == 0
    },
  )

  expect found?.labels == [0, 1].list()
  expect shown == 1 + 20 + List.filled_by(19, pass => 20 - pass).sum()
}

// Searches for a balanced sum, and returns the number of tries.
fn tries_to_balance(entries: [Int]) -> Int {
  with_strays = entries + [1000, 1000]
  var tries = 0
  found = allbut.each_item(with_strays).search_combine(
    0,
    (a, b) => a + b,
    (_, sum) => {
      tries += 1
      sum.abs() <= 1
    },
  )

  expect found?.labels == [entries.size, entries.size + 1].list()
  tries
}

test "a goal with two sides takes quadratic time on sorted entries, as in README.md" {
  half = each(100, 200)
  expect tries_to_balance(List.filled(half, 1) + List.filled(half, -1))
    == half * (half + 1) / 2 + 4 * half + 7
  expect tries_to_balance(List.filled_by(2 * half, at => if at % 2 == 0 { 1 } else { -1 }))
    == 4 * half + 7
}

test "a goal that leaving out more can't spoil takes two passes, and a value for each item" {
  scores = List.filled_by(100, at => at % 10)
  var values = 0, shown = 0
  _ = allbut.each_item(scores)
    .search_combine_by(
      score => {
        values += 1
        score
      },
      100,
      min,
      (_, worst) => {
        shown += 1
        worst >= 3
      },
    )

  expect values == 100 and shown == 1 + 100 + 100 + 30
}

test "a search in order adds just the items of the answers that it tries" {
  var adds = 0, counted = 0
  _ = allbut.each_neighborhood(List.filled(30, 1), 2).search_fold_in_order(
    0,
    (edit count, one) => {
      adds += 1
      count += one
    },
    (_, count) => {
      counted += count
      count <= 12
    },
  )

  expect adds == counted
}
