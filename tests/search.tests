// Worked examples of the search.
import allbut { Found }

test "flows that have to go together are found in order" {
  flows = allbut.each_item([8, -5, 6, 7, -4, 9])
  found = flows.search_fold_in_order(
    0,
    (edit level, flow) => level = max(level + flow, 0),
    (_, level) => level <= 5,
  )

  expect found == Found { overall: 21, labels: [3, 5], without: 5, put_back: [12, 14] }
}

test "the goal is shown the answers that are made from the states" {
  words: List<Text> = ["tea", "for", "two"]
  found = allbut.each_item(words).search_fold_in_order(
    Text(),
    (edit text, word) => text.add(word),
    (_, size) => size <= 3,
    text => text.size,
  )

  expect found == Found { overall: 9, labels: [1, 2], without: 3, put_back: [6, 6] }
}

data Tally { sum: Int = 0, count: Int = 0 }

fn add_score(edit tally: Tally, score: Int) {
  tally.sum += score
  tally.count += 1
}

test "a second pass puts back a score that the first couldn't" {
  found = allbut.each_item([60, 90, 90, 10, 20]).search_fold_any_order(
    Tally {},
    add_score,
    (_, tally) => tally.count > 0 and tally.sum >= 70 * tally.count,
  )

  expect found == Found {
    overall: Tally { sum: 270, count: 5 },
    labels: [3, 4],
    without: Tally { sum: 240, count: 3 },
    put_back: [Tally { sum: 250, count: 4 }, Tally { sum: 260, count: 4 }],
  }
}

fn mean(take tally: Tally) -> Int { tally.sum / tally.count }

fn search_means(scores: [Int], is_in_order: Bool) -> Found<Int, Int>? {
  omissions = allbut.each_item(scores)
  if is_in_order {
    omissions.search_fold_in_order(Tally {}, add_score, (_, score) => score >= 70, mean)
  } else {
    omissions.search_fold_any_order(Tally {}, add_score, (_, score) => score >= 70, mean)
  }
}

test "the mean of no scores isn't asked for, if the steps don't need it" {
  is_in_order = each(true, false)
  expect search_means([60, 90, 90, 10, 20], is_in_order)
    == Found { overall: 54, labels: [3, 4], without: 80, put_back: [62, 65] }
  expect search_means([75], is_in_order)
    == Found<Int, Int> { overall: 75, labels: [], without: 75, put_back: [] }
}
