# allbut
A Stet package that computes a combined result with each item, group or neighborhood left out in
turn. It needs no subtraction, so it works for a maximum, an intersection or a product with a zero
in it, and it shares work between the omissions instead of starting over for each.

Add it to your project with `stet add FOLDER local/allbut`, where FOLDER is this one.

```stet
import local/allbut

data Batch { supplier: Text, score: Int }

fn main() {
  batches = [
    Batch { supplier: "Birch", score: 90 },
    Batch { supplier: "Alder", score: 40 },
    Batch { supplier: "Cedar", score: 75 },
    Batch { supplier: "Alder", score: 55 },
  ]

  suppliers = allbut.each_group(batches, batch => batch.supplier)

  // With an associative function: the worst score without each supplier.
  worst = suppliers.combine_by(batch => batch.score, 100, min)
  Console.print("{worst.overall} {worst.without}")  // 40 [40, 75, 40]
  Console.print(worst.influential().join(", "))  // Alder

  // With a state to add to: the number of different scores without each supplier.
  variety = suppliers.fold_any_order(
    Set<Int>(),
    (edit scores, batch) => { scores.add(batch.score) },
    scores => scores.size,
  )

  Console.print("{variety.overall} {variety.without}")  // 4 [3, 2, 3]
}
```

demo/main.stet has more, such as finding which constraint alone narrows a range.

## 1. Choose what to leave out
| Call | Leaves out | Labels |
|-|-|-|
| `each_item(items)` | One item | Its position |
| `each_group(items, key_of)` | All the items with one key, wherever they stand | The keys, as they first appear |
| `each_neighborhood(items, radius)` | An item, and up to `radius` on each side of it | The item's position |
| `each_set(items, sets)` | The positions in one of your lists, such as a graph's node and its neighbors | The list's position in `sets` |

`each_set` fails with `NoSuchItem` if a position is outside the items.

## 2. Put the rest together
| Call | You declare that | Calls of your function, for n items left out singly |
|-|-|-|
| `combine(empty, join)` | `join` is associative. It needn't be commutative | 3n |
| `combine_by(value_of, empty, join)` | The same, for a value made from each item | 3n |
| `fold_any_order(empty, add)` | The order of the items doesn't matter | About n log2 n |
| `fold_in_order(empty, add)` | Nothing | About n² / 2, since only prefixes can be shared |

`add(edit state, item)` changes a copy of the state. A fold takes an optional third function, which
turns each finished state into its answer, so that large states needn't all be kept.

Nothing checks what you declare. If it's untrue, the results may differ from a plain fold's.

Neighborhoods cost no more than single items. For groups and sets, `combine` and `fold_any_order`
make on the order of n + k log n calls, where k is the sets' total size. With a million numbers to
add up, either takes 10 to 40 ms for items or neighborhoods, and 60 to 400 ms for groups or pairs
(test/million.stet).

## 3. Read the results
| | |
|-|-|
| `overall` | The answer with nothing left out |
| `labels`, `without` | Each omission's label, and its answer at the same position |
| `by_label()` | The same, as a Map |
| `influential()` | The labels of the omissions whose answer isn't equal to `overall` |
| `influential_by(differs)` | The same, by your own `differs(overall, without)` |

Sums of floats round differently when they're regrouped, so give `influential_by` a tolerance for
those.

## What's proved
These hold for every list of Ints, with Ints as keys, states and answers, and for any functions of
yours that always return and have no effects. The same code runs for other types.
- Each way of choosing leaves out just the items that the first table says, with one omission for
  each label. `each_set` fails exactly when a position is outside the items.
- There's one result for each omission. It equals folding the remaining items in their original
  order, and `overall` equals folding them all. For `combine` and `combine_by`, that's if `join` is
  associative. For `fold_any_order`, it's if adding two items in either order gives the very same
  state.
- On the same conditions, replacing an item doesn't change its own result from `each_item`, and
  omitting the only item gives the empty value.
- `influential` and `influential_by` list just the omissions that change the answer, in order.

The proofs are about calls that return. That the package's own indexes stay in range is partly
proved, and otherwise checked at run time.

## What's only tested
- The number of calls that your functions get, and that their failures reach you.
- `fold_any_order` with states that depend on the order while the answers don't, such as a Set.
- That an omitted item stays out of its own result when the laws hold only roughly, as for floats.
- The order of the groups' labels, and `by_label`.
