# allbut
A Stet package that computes a combined result with each item, group or neighborhood left out in
turn. It needs no subtraction, so it works for a maximum, an intersection or a product with a zero
in it, and it shares work between the omissions instead of starting over for each. It can also
search for omissions that only matter together, such as two suppliers that tie.

Add it to your project with `stet add FOLDER local/allbut`, where FOLDER is this one.

```stet
import local/allbut

data Batch { supplier: Text, score: Int }

fn main() {
  batches = [
    Batch { supplier: "Birch", score: 90 },
    Batch { supplier: "Alder", score: 40 },
    Batch { supplier: "Cedar", score: 75 },
    Batch { supplier: "Alder", score: 55 },
  ]

  suppliers = allbut.each_group(batches, batch => batch.supplier)

  // With an associative function: the worst score without each supplier.
  worst = suppliers.combine_by(batch => batch.score, 100, min)
  Console.print("{worst.overall} {worst.without}")  // 40 [40, 75, 40]
  Console.print(worst.influential().join(", "))  // Alder

  // With a state to add to: the number of different scores without each supplier.
  variety = suppliers.fold_any_order(
    Set<Int>(),
    (edit scores, batch) => { scores.add(batch.score) },
    scores => scores.size,
  )

  Console.print("{variety.overall} {variety.without}")  // 4 [3, 2, 3]
}
```

demo/main.stet has more, such as finding which constraint alone narrows a range.

## 1. Choose what to leave out
| Call | Leaves out | Labels |
|-|-|-|
| `each_item(items)` | One item | Its position |
| `each_group(items, key_of)` | All the items with one key, wherever they stand | The keys, as they first appear |
| `each_neighborhood(items, radius)` | An item, and up to `radius` on each side of it | The item's position |
| `each_set(items, sets)` | The positions in one of your lists, such as a graph's node and its neighbors | The list's position in `sets` |

`each_set` fails with `NoSuchItem` if a position is outside the items.

## 2. Put the rest together
| Call | You declare that | Calls of your function, for n items left out singly |
|-|-|-|
| `combine(empty, join)` | `join` is associative. It needn't be commutative | 3n |
| `combine_by(value_of, empty, join)` | The same, for a value made from each item | 3n |
| `fold_any_order(empty, add)` | The order of the items doesn't matter | About n log2 n |
| `fold_in_order(empty, add)` | Nothing | About n² / 2, since only prefixes can be shared |

`add(edit state, item)` changes a copy of the state. A fold takes an optional third function, which
turns each finished state into its answer, so that large states needn't all be kept.

Nothing checks what you declare. If it's untrue, the results may differ from a plain fold's.

**`combine`, `combine_by` and `fold_any_order` can overflow or fail where a plain fold wouldn't,**
since they put together runs of items without what comes before them. The product of two zeros and
then thirty tens is 0 without any one of them, but the tens alone overflow. If each result fits, the
wrapping `+%` and `*%` give the exact answers. `fold_in_order` only fails if a plain fold would.

**A state that grows makes a fold take about quadratic time.** Both folds copy the state for each
omission, and a copy takes longer as it grows. With the example's Set, `fold_any_order` takes 0.4 s
on 20,000 different scores left out singly, and 7 s on 80,000. So use such a state only with few
omissions or few different values. The same goes for a result that grows, such as a joined Text.

## 3. Read the results
| | |
|-|-|
| `overall` | The answer with nothing left out |
| `labels`, `without` | Each omission's label, and its answer at the same position |
| `by_label()` | The same, as a Map |
| `influential()` | The labels of the omissions whose answer isn't equal to `overall` |
| `influential_by(differs)` | The same, by your own `differs(overall, without)` |

Sums of floats round differently when they're regrouped, so give `influential_by` a tolerance for
those. A NaN equals nothing, so if `overall` is or holds one, `influential` lists every omission,
while a plain tolerance lists none. This allows for rounding, and finds the item that causes a NaN:

```stet fragment
results.influential_by((a, b) => a.is_nan() != b.is_nan() or (a - b).abs() > 1e-9)
```

## Find what has to go together
If two suppliers share the worst score, neither is influential. A search names omissions that meet
your goal when they're left out together, and that don't with any one of them put back.

```stet
import local/allbut

fn main() {
  batches = [("Birch", 90), ("Alder", 40), ("Cedar", 75), ("Alder", 55), ("Dale", 40)]
  suppliers = allbut.each_group(batches, ((supplier, _)) => "{supplier}")
  outcome = suppliers.search_combine_by(
    ((_, score)) => score,
    100,
    min,
    (overall, candidate) => candidate != overall,
  )

  if outcome is some(found) {
    Console.print(found.labels.join(", "))  // Alder, Dale
    Console.print("{found.overall} {found.without} {found.put_back}")  // 40 75 [40, 40]
  } else {
    Console.print("The search found nothing.")
  }
}
```

Each way of putting the rest together has a search, for which you declare the same. It also takes
`goal(overall, candidate)`, which is given two answers. A fold's optional function comes last.

| | |
|-|-|
| `search_combine(empty, join, goal)` | `search_fold_any_order(empty, add, goal)` |
| `search_combine_by(value_of, empty, join, goal)` | `search_fold_in_order(empty, add, goal)` |

While several omissions are out, an item is absent if any of them covers it. An item that no
omission covers is always present. An omission *may go* unless you've said that it has to stay, or
it shares an item with one that you have. These steps define which omissions are named:
1. If the overall answer meets the goal, the search succeeds and names none.
2. Otherwise, if leaving out a single omission that may go meets it, the first such is named alone.
3. Otherwise start by leaving out all those that may go. Go through those that are out, in the
   labels' order, and put each back for good if the goal is met with it back. Repeat until a pass
   puts nothing back.
4. If the goal is now met, those still out are named. If it isn't, the search returns `none`.

Whenever no item is absent, as when only empty sets are out, the answer is the overall answer
itself. So rounding can't make the same items miss the goal in step 1 and meet it later.

| A success is a `Found`, with | |
|-|-|
| `overall` | The answer with nothing left out |
| `labels` | The named omissions, in the labels' order |
| `without` | The answer without them all |
| `put_back` | For each label, the answer with just that one put back |

### Say who has to stay
To keep a search from naming a meeting's host or a supplier under contract, call `must_stay` first,
with a test on the label. It works for all four kinds of omission, and all four searches.

```stet
import local/allbut

fn main() {
  expenses = [("rent", 9), ("travel", 5), ("snacks", 2), ("ads", 4)]
  outcome = allbut
    .each_group(expenses, ((name, _)) => "{name}")
    .must_stay(name => name == "rent")
    .search_combine_by(((_, cost)) => cost, 0, (a, b) => a + b, (_, total) => total <= 12)

  if outcome is some(found) {
    Console.print(found.labels.join(", "))  // travel, ads
    Console.print("{found.overall} {found.without} {found.put_back}")  // 20 11 [16, 15]
  }
}
```

The items of an omission that has to stay count in every answer that a search tries or gives. So a
neighborhood or a set that shares one of them is *held back*, and isn't left out either. That
spreads no further: one that's only held back holds back no other.

`must_stay` asks your test once for each omission, and fails if the test does. Calling it again adds
to those that have to stay. It changes neither the labels nor the overall answer, and the calls that
give one result for each omission ignore it.

### A search's limits
- **Earlier omissions are favored to stay,** since step 3 puts them back first. So where there's a
  choice, it names later ones.
- **A smaller set may exist.** Of 5, 5, 2, 2, 2, 2 and 2, "a sum of at most 10" names all the twos.
- **It may miss a goal that isn't met without all those that may go.** Of 1, 2, 4 and 8, "a sum of
  just 3" finds nothing. If none may go, it finds nothing unless the overall answer meets the goal.
- **A goal can take quadratic time if leaving out more can spoil it.** That includes a goal with
  two sides, such as a range or an exact value, and a goal on a mean. Each pass may then put back
  just one omission. Take 10,000 credits of 1, then 10,000 debits of 1, then two entries of 1,000.
  "A sum between -1 and 1" rightly names the last two, but takes 50 million tries, or 10 seconds by
  joining, and doubling the list about quadruples that. With the credits and debits in turn, it
  takes milliseconds. A goal that leaving out more can never spoil takes at most two passes.

The goal is shown just the answers that the steps try, and the one that step 3 starts from only if
nothing was put back. If any of your functions fails, the search fails with that failure. What's
said above about overflow, growing states and floats holds here too, so give a goal on floats a
tolerance. `search_fold_in_order` makes no answer that the goal isn't shown. The others may make
the answer without each single omission that may go, even if the search ends before it gets to them.
The two that join also make it for those that may not go, and then ignore it.

## Costs
Here there are n items and m omissions, the sets have k positions in all, and log2 is rounded up.
Neighborhoods take no more calls than single items. For groups and sets, your function gets at most:

| | `combine` and `combine_by` | `fold_any_order` |
|-|-|-|
| Fewer than 65,536 groups | (14 + √m / 16) n + 2m + 200 | 2n + 2n log2 m |
| More groups | 36n + 32m | The same |
| Sets | 4n + 32 (k + m) | 2n + k log2 m |

`fold_in_order` adds up to (m + 2) n times, which is no better than starting over if each omission
begins early in the list.

Sets only come near their bound on joins if their positions are about 32 apart. The joins are also
at most 8n, and then four for each run of items that a set leaves, or the run's length if that's 32
or less. On 200,000 items, 16 groups taken in turn need 2.5 million joins, 500 need 1.3 million and
65,535 need 4.3 million. 200,000 sets of ten need 9.3 million if their positions are random, and
18.8 million if they're 16 apart.

Joining holds at most this many of your values at once, counting the answers. It goes through groups
and sets in chunks of c items, or n if that's fewer.

| | `combine` | `combine_by` | c |
|-|-|-|-|
| Single items and neighborhoods | n + 3 | 2n + 3 | |
| Fewer than 65,536 groups | m + 1.04c + 40 | The same | 64√m, or 1,024 if that's more |
| More groups, and sets | m + 3c + 5 | m + 4c + 5 | 16m, or 1,024 if that's more |

At most two of them are copies of your empty value, apart from answers for which no item remains. So
it can be large, as a whole catalog is for an intersection. An array takes its room even after it's
moved, so leave room for twenty more arrays on the stack, and for m more with groups and sets.

**Choose `fold_any_order` if each value is large and the order doesn't matter,** above all with few
groups or sets, or if you need only a small part of each answer. Joining a table of 100,000 numbers
for each of 2,000 items, in two groups, holds about 1,100 tables and takes 840 MiB. Folding them in
any order takes 5 MiB. If the order matters, `fold_in_order` saves memory too, but its time grows
with the number of omissions.

The folds need at most this many copies of the state. Those that you keep as answers stay held too.

| | Made | Held at once |
|-|-|-|
| `fold_in_order` | m + 2, or 2m + 2 if the states are the answers | 34 |
| `fold_any_order` | m + 1 | log2 m + 2, or 4 log2 n + 2 for groups, which are halved by their sizes |

An array in the state is also copied whenever the state is moved. So leave room on the stack for ten
such states, and in `fold_any_order` for three more at each halving. A List needs no such room.

### A search's costs
A search makes at most m passes, each of which tries at most m answers. It makes at most two if
leaving out more can never spoil the goal, as with "the minimum is at least 60". Its t calls of the
goal are one for each of those tries, and at most m + 2 more.

| Search | Calls of `join` or `add` in each pass | In its other steps |
|-|-|-|
| `search_combine` and `search_combine_by` | 2n log2 n + m | Those of `combine`, and n more |
| `search_fold_any_order` | n | Those of `fold_any_order`, and 2n more |
| `search_fold_in_order` | mn, since each try starts over | (m + 2) n |

These bounds hold for any radius, groups or sets, whoever has to stay. A pass also reads each
position of the sets that are out. Finding who's held back reads each item and position a few times.

A search that joins holds as many of your values as `combine` does, or 2n + m + log2 n + 5 if that's
more. Arrays then take room for up to about 4n + m. `search_combine_by` also keeps the n values that
it makes, with one call of `value_of` for each. An answer for which no item remains is a copy of
your empty value here too, even if it's only tried. With overlapping omissions, a pass can hold m of
those if the empty value misses the goal.

| Copies of the state | Made | Held at once |
|-|-|-|
| `search_fold_in_order` | t + 2 | 1 |
| `search_fold_any_order` | 2t + m + 2 | One more than `fold_any_order` |

If the states are the answers, either one holds up to m + 3 more.

## Speed
bench/load.stet times these jobs, from choosing the omissions to listing the influential ones. The
times are from a shared x86-64 machine with AVX-512. Your functions are called one at a time, and
only `each_set` uses other cores, to sort its sets.

| Job | Time |
|-|-|
| Two million batches in 5,000 uneven groups, combined twice and folded in any order twice | 170 ms |
| A million ranges, intersected without each one | 5 ms |
| The highest of a million readings outside each neighborhood | 3 ms |
| The highest value outside each of 200,000 nodes and its ten or so neighbors | 22 ms |
| 200,000 small matrices multiplied without each one, or without each of 500 groups | 4 or 10 ms |
| 2,000 goods added in any order to a table of 10,000 cells, without each one | 26 ms |
| 20,000 flows added in order to a tank, without each one, or without each of 500 groups | 19 or 1 ms |

test/large_search.stet times these searches for a higher minimum, here on a slower machine.

| Search | Combined | Folded in any order |
|-|-|-|
| A million single items, of which 5,000 or 500,000 tie | 0.15 or 0.3 s | 30 or 40 ms |
| The same, when half of them have to stay | 50 or 70 ms | 20 ms |
| Two million items in 5,000 mixed groups, of which 2 or 4,999 tie | 0.25 or 0.9 s | 70 or 90 ms |

## What's proved
The proofs cover every list of Ints, with Ints as keys, states and answers, and any functions of
yours that always return and have no effects. **That leaves out a plain `+` or `*`,** which can
overflow.

The rules about results and searches also need what you declare to be true. `join` has to be
associative. For a fold in any order, adding two items in either order has to give the very same
state. A fold in order needs nothing.

Choosing what to leave out:
- Each call leaves out just the items that the first table says, and gives the labels that it says.
- `each_set` fails exactly when a position is outside the items.

Results:
- There's one result for each omission, under its label. It equals folding the remaining items in
  their original order, and the overall answer equals folding them all.
- Changing the items that an omission leaves out doesn't change its result. A group's items have to
  keep their key.
- Leaving out the only item, or all the items, gives the empty value.
- `influential` and `influential_by` list just the omissions that change the answer, in order.
- `by_label` gives each label its own answer.

Searches:
- A search names just the omissions that the four steps do, in order, and finds nothing just when
  they do. The steps can still miss a set that meets your goal, or a smaller one.
- The answer without the named omissions meets the goal, and with any one put back it doesn't.
- Each answer that a search gives equals folding the remaining items in their original order.
- A search names none only if the overall answer meets the goal, and then it gives that very answer.
  This holds even if what you declare is untrue.
- An omission that has to stay is never named, and its items count in each answer that's given.
- `must_stay` adds just the omissions that pass your test to those that have to stay, and changes
  nothing else. So if none passes, you get what you would without it.

Ending and panics:
- Every call that chooses omissions, says who has to stay, computes results, lists influential ones
  or searches ends. It only panics if its radius is negative, if memory or stack runs out, or if its
  sets have more than 2^56 positions in all. That covers the 15 guards that `stet add` reports.

The claims are in allbut.stet and proved.stet, and steps.stet has the search's steps.

## What's only tested
- Other types, which run the same code, and functions of yours that can fail, can panic or have
  effects. The tests compare the results with starting over for each omission, and see that a
  failure reaches you, and that `fold_in_order` fails just when a plain fold would.
- The bounds on calls (test/calls.stet and tests/), on copies of the state (tests/copies.tests), and
  on the values and copies of the empty value that joining holds (tests/held_values.tests).
- Which answers a search's goal is shown, and so how many passes it makes, and that
  `search_fold_in_order` fails just when following the steps by plain folds would.
- That the answers which a search only tries keep the items that have to stay, and that each one
  with no item absent is the overall answer itself.
- That `must_stay` asks your test once for each omission, and that the searches that fold make no
  answer without one that may not go.
- Folding in any order with states that depend on the order while the answers don't, such as a Set.
- That an omitted item stays out of its own result when the laws hold only roughly, as for floats.
- Which set and position a `NoSuchItem` names, and that a negative radius panics.
- The number of guards that `stet add` reports, and that your own `stet prove` doesn't have to
  repeat the package's proofs if you claim nothing about its results (test/caller.sh).

## Your own proofs
If a claim of yours relies on the package, your first `stet prove` repeats some of its proofs, which
takes up to a minute. Code under `must only panic explicitly` can call it. Code under
`must not panic` can't be released if it does, since that check doesn't prove all of the 15 guards.
