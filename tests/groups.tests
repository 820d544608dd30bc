import allbut
import ./helpers { Batch }
import ./model

test "the supplier that drags down the worst score is found by name" {
  batches = [
    Batch { supplier: "Birch", score: 90 },
    Batch { supplier: "Alder", score: 40 },
    Batch { supplier: "Cedar", score: 75 },
    Batch { supplier: "Alder", score: 40 },
  ]

  suppliers = allbut.each_group(batches, batch => batch.supplier)
  worst = suppliers.combine_by(batch => batch.score, 100, min)
  expect worst.labels == ["Birch", "Alder", "Cedar"] and worst.without == [40, 75, 40]
  expect worst.influential() == ["Alder"]
  expect worst.by_label().get("Alder") == 75 and worst.by_label().get("Elm") is none
}

test "omitting the only group gives the empty value" {
  expect allbut.each_group([2, 4, 6], n => n % 2).combine(0, max).without == [0]
}

test "each result joins the other groups' items in their original order" (keys: List<model.Color>) {
  items = model.tokens(keys.size)
  keyed = List.filled_by(keys.size, at => (keys[at], items[at]))
  results = allbut.each_group(keyed, pair => pair.0).combine_by(pair => pair.1, "", (a, b) => a + b)
  expect results.overall == items.join("")
  expect results.labels == Set.of(keys).keys()
  expect results.without
    == results.labels.map(key => model.text_without(items, at => keys[at] == key))
  expect results.by_label().keys() == results.labels
    and results.by_label().values() == results.without
}

data NotANumber {}

test "a failure to make a key reaches the caller" {
  expect allbut.each_group(
    ["1", "x"],
    word => word.to_int() else fail NotANumber {},
  ) fails NotANumber {}
}

test "a key may borrow from its item" {
  lines = ["fruit:pear", "nut:pecan", "fruit:quince"]
  longest = allbut.each_group(lines, line => line.cut(':').0).combine_by(line => line.size, 0, max)
  expect longest.influential() == ["fruit"] and longest.by_label().get("fruit") == 9
}

test "groups are joined in order wherever the list ends among the blocks and chunks" {
  size = each(32, 64, 256, 288, 1024) + each(-2..=2)
  count = each(1, 2, 31, 32, 33)
  items = model.tokens(size)
  positions = List.filled_by(size, at => at)
  results =
    allbut.each_group(positions, at => at % count).combine_by(at => items[at], "^", (a, b) => a + b)
  expect results.overall == "^" + items.join("")
  expect results.without
    == results.labels.map(key => "^" + model.text_without(items, at => at % count == key))
}

test "scattered groups take a few joins an item, and each key and value is made once" {
  items = List.filled_by(5000, at => at)
  var keys = 0, values = 0, joins = 0
  groups = allbut.each_group(items, n => {
    keys += 1
    n * n % 1009
  })

  _ = groups.combine_by(
    n => {
      values += 1
      n
    },
    0,
    (a, b) => {
      joins += 1
      a + b
    },
  )

  expect keys == items.size and values == items.size and joins <= 8 * items.size
}
