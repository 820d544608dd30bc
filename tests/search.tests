// Worked examples of the search.
import allbut { Found }

test "flows that have to go together are found in order" {
  flows = allbut.each_item([8, -5, 6, 7, -4, 9])
  found = flows.search_fold_in_order(
    0,
    (edit level, flow) => level = max(level + flow, 0),
    (_, level) => level <= 5,
  )

  expect found == Found { overall: 21, labels: [3, 5], without: 5, put_back: [12, 14] }
}

test "the goal is shown the answers that are made from the states" {
  words: List<Text> = ["tea", "for", "two"]
  found = allbut.each_item(words).search_fold_in_order(
    Text(),
    (edit text, word) => text.add(word),
    (_, size) => size <= 3,
    text => text.size,
  )

  expect found == Found { overall: 9, labels: [1, 2], without: 3, put_back: [6, 6] }
}
