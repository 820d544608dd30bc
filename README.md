# allbut
A Stet package that computes a combined result with each item, group or neighborhood left out in
turn. It needs no subtraction, so it works for a maximum, an intersection or a product with a zero
in it, and it shares work between the omissions instead of starting over for each.

Add it to your project with `stet add FOLDER local/allbut`, where FOLDER is this one.

```stet
import local/allbut

data Batch { supplier: Text, score: Int }

fn main() {
  batches = [
    Batch { supplier: "Birch", score: 90 },
    Batch { supplier: "Alder", score: 40 },
    Batch { supplier: "Cedar", score: 75 },
    Batch { supplier: "Alder", score: 55 },
  ]

  suppliers = allbut.each_group(batches, batch => batch.supplier)

  // With an associative function: the worst score without each supplier.
  worst = suppliers.combine_by(batch => batch.score, 100, min)
  Console.print("{worst.overall} {worst.without}")  // 40 [40, 75, 40]
  Console.print(worst.influential().join(", "))  // Alder

  // With a state to add to: the number of different scores without each supplier.
  variety = suppliers.fold_any_order(
    Set<Int>(),
    (edit scores, batch) => { scores.add(batch.score) },
    scores => scores.size,
  )

  Console.print("{variety.overall} {variety.without}")  // 4 [3, 2, 3]
}
```

demo/main.stet has more, such as finding which constraint alone narrows a range.

## 1. Choose what to leave out
| Call | Leaves out | Labels |
|-|-|-|
| `each_item(items)` | One item | Its position |
| `each_group(items, key_of)` | All the items with one key, wherever they stand | The keys, as they first appear |
| `each_neighborhood(items, radius)` | An item, and up to `radius` on each side of it | The item's position |
| `each_set(items, sets)` | The positions in one of your lists, such as a graph's node and its neighbors | The list's position in `sets` |

`each_set` fails with `NoSuchItem` if a position is outside the items.

## 2. Put the rest together
| Call | You declare that | Calls of your function, for n items left out singly |
|-|-|-|
| `combine(empty, join)` | `join` is associative. It needn't be commutative | 3n |
| `combine_by(value_of, empty, join)` | The same, for a value made from each item | 3n |
| `fold_any_order(empty, add)` | The order of the items doesn't matter | About n log2 n |
| `fold_in_order(empty, add)` | Nothing | About n² / 2, since only prefixes can be shared |

`add(edit state, item)` changes a copy of the state. A fold takes an optional third function, which
turns each finished state into its answer, so that large states needn't all be kept.

Nothing checks what you declare. If it's untrue, the results may differ from a plain fold's.

Neighborhoods cost no more than single items. For groups and sets, `combine` usually makes about three
calls for each item and four for each position that's left out, and `fold_any_order` on the order of
n + k log n, where k is the sets' total size. `fold_in_order` works on up to 32 omissions side by
side, so it needs room for that many copies of the state.

## 3. Read the results
| | |
|-|-|
| `overall` | The answer with nothing left out |
| `labels`, `without` | Each omission's label, and its answer at the same position |
| `by_label()` | The same, as a Map |
| `influential()` | The labels of the omissions whose answer isn't equal to `overall` |
| `influential_by(differs)` | The same, by your own `differs(overall, without)` |

Sums of floats round differently when they're regrouped, so give `influential_by` a tolerance for
those.

## Speed
bench/load.stet times these jobs, from choosing the omissions to listing the influential ones. The
times are from a shared x86-64 machine with AVX-512. Your functions are called one at a time, and
only `each_set` uses other cores, to sort its sets.

| Job | Time |
|-|-|
| Two million batches in 5,000 uneven groups, combined twice and folded in any order twice | 170 ms |
| A million ranges, intersected without each one | 5 ms |
| The highest of a million readings outside each neighborhood | 3 ms |
| The highest value outside each of 200,000 nodes and its ten or so neighbors | 22 ms |
| 200,000 small matrices multiplied without each one, or without each of 500 groups | 4 or 10 ms |
| 2,000 goods added in any order to a table of 10,000 cells, without each one | 26 ms |
| 20,000 flows added in order to a tank, without each one, or without each of 500 groups | 16 or 1 ms |

## What's proved
These hold for every list of Ints, with Ints as keys, states and answers, and for any functions of
yours that always return and have no effects. The same code runs for other types.
- `each_item` and `each_neighborhood` leave out just the items that the first table says. Every way
  of choosing makes one omission for each label.
- For single items and neighborhoods, the routines behind `combine`, `combine_by` and
  `fold_any_order` give one result for each omission. It equals folding the remaining items in their
  original order, and the overall answer equals folding them all. For `combine` and `combine_by`,
  that's if `join` is associative. For `fold_any_order`, it's if adding two items in either order
  gives the very same state. That the methods pass those results on is only tested.
- `influential_by` lists just the omissions that change the answer, in order.

The proofs are about calls that return. That the package's own indexes stay in range is partly
proved, and otherwise checked at run time.

## What's only tested
The first four are stated in the code as `tested` claims.
- What `each_group` and `each_set` leave out, the groups' labels, and that `each_set` fails exactly
  when a position is outside the items.
- Every result for groups and sets, and every result of `fold_in_order`. The tests compare them with
  starting over for each omission.
- That replacing an item doesn't change its own result, and that omitting the only item gives the
  empty value.
- That `influential` lists just the omissions that change the answer, in order.
- The number of calls that your functions get, and that their failures reach you.
- `fold_any_order` with states that depend on the order while the answers don't, such as a Set.
- That an omitted item stays out of its own result when the laws hold only roughly, as for floats.
- The order of the groups' labels, and `by_label`.
