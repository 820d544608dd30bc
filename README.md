# allbut
This Stet package tells you what a combined result would be with each item, group or neighborhood
left out. Use it to see which supplier drags down a score, or which constraint alone narrows a
range.

It needs no subtraction, so it works for a maximum, an intersection or a product with a zero in it.
It also shares work between the omissions, instead of starting over for each.

## Getting started
In your project, run `stet add FOLDER local/allbut`, where FOLDER is this one. Save this program as
src/main.stet, and run it with `stet run src/main.stet`. Each comment shows what its line prints.

```stet
import local/allbut

data Batch { supplier: Text, score: Int }

fn main() {
  batches = [
    Batch { supplier: "Birch", score: 90 },
    Batch { supplier: "Alder", score: 40 },
    Batch { supplier: "Cedar", score: 75 },
    Batch { supplier: "Alder", score: 55 },
  ]

  suppliers = allbut.each_group(batches, batch => batch.supplier)
  worst = suppliers.combine_by(batch => batch.score, 100, min)
  Console.print("{worst.overall} {worst.without}")  // 40 [40, 75, 40]
  Console.print(worst.influential().join(", "))  // Alder
}
```

The worst score is 40, and only leaving out Alder changes it, to 75. demo/main.stet has more
examples. Each one chooses what to leave out, puts the rest together and reads the results.

### Choose what to leave out
Each thing that's left out is called an *omission*, and has a label.

| Call | Each omission leaves out | Its label |
|-|-|-|
| `each_item(items)` | One item | The item's position |
| `each_group(items, key_of)` | All the items with one key, wherever they stand | The key. The keys come in the order that they first appear |
| `each_neighborhood(items, radius)` | An item, and up to `radius` on each side of it | The item's position |
| `each_set(items, sets)` | The positions in one of your lists, such as a graph's node and its neighbors | The list's position in `sets` |

Sets may overlap or be empty. `each_set` fails with `NoSuchItem` if a position is outside the items.

### Put the rest together
There are four methods. Two *join* values by your `join(a, b)`, and two *fold* items into a copy of
a state by your `add(edit state, item)`. They all start from your `empty`.

| Method | You declare that | Calls of `join` or `add`, for n items left out singly |
|-|-|-|
| `combine(empty, join)` | `join` is associative | 3n |
| `combine_by(value_of, empty, join)` | `join` is associative | 3n |
| `fold_any_order(empty, add)` | The order of the items doesn't matter | About n log2 n |
| `fold_in_order(empty, add)` | Nothing | About n² / 2, since only prefixes can be shared |

`combine` joins the items themselves, and `combine_by` joins a value that's made from each. `join`
needn't be commutative. A fold takes an optional last function, which turns each finished state into
its answer, so that large states needn't all be kept.

Nothing checks what you declare. If it's untrue, the results may differ from a plain fold's. Read
[the warnings](#warnings) too if you use floats, numbers that can overflow, or large values.

### Read the results
| Field or method | What it gives |
|-|-|
| `overall` | The answer with nothing left out |
| `labels`, `without` | Each omission's label, and its answer at the same position |
| `by_label()` | A Map from each label to its answer |
| `influential()` | The labels of the omissions whose answer isn't equal to `overall` |
| `influential_by(differs)` | The labels for which your own `differs(overall, without)` is true |

## Find what has to go together
If two suppliers share the worst score, neither is influential. A search names omissions that meet
your goal when they're left out together, and that don't with any one of them put back.

```stet
import local/allbut

fn main() {
  batches = [("Birch", 90), ("Alder", 40), ("Cedar", 75), ("Alder", 55), ("Dale", 40)]
  suppliers = allbut.each_group(batches, ((supplier, _)) => "{supplier}")
  outcome = suppliers.search_combine_by(
    ((_, score)) => score,
    100,
    min,
    (overall, candidate) => candidate != overall,
  )

  if outcome is some(found) {
    Console.print(found.labels.join(", "))  // Alder, Dale
    Console.print("{found.overall} {found.without} {found.put_back}")  // 40 75 [40, 40]
  } else {
    Console.print("The search found nothing.")
  }
}
```

The four methods have the searches `search_combine`, `search_combine_by`, `search_fold_any_order`
and `search_fold_in_order`. Each takes its method's arguments, about which you declare the same, and
then `goal(overall, candidate)`, which is given two answers. A fold's optional function stays last.

A search that succeeds returns a `Found`. That has the `overall` answer, the `labels` that it named,
in order, and the answer `without` them all. For each label, `put_back` has the answer with just
that one put back. A search doesn't try every combination, so it [has limits](#a-searchs-limits).

### Say who has to stay
To keep a search from naming a meeting's host or a supplier under contract, call `must_stay` first,
with a test on the label. It works for all four kinds of omission, and all four searches.
A neighborhood or a set that shares an item with one that has to stay is *held back*, and isn't left
out either.

```stet
import local/allbut

fn main() {
  expenses = [("rent", 9), ("travel", 5), ("snacks", 2), ("ads", 4)]
  outcome = allbut
    .each_group(expenses, ((name, _)) => "{name}")
    .must_stay(name => name == "rent")
    .search_combine_by(((_, cost)) => cost, 0, (a, b) => a + b, (_, total) => total <= 12)

  if outcome is some(found) {
    Console.print(found.labels.join(", "))  // travel, ads
    Console.print("{found.overall} {found.without} {found.put_back}")  // 20 11 [16, 15]
  }
}
```

## What's proved
The proofs cover every list of Ints, with Ints as keys, states and answers, and any functions of
yours that always return and have no effects. **That leaves out a plain `+` or `*`,** which can
overflow.

The rules about results and searches also need what you declare to be true. For a fold in any order,
that means that adding two items in either order gives the very same state.

Choosing what to leave out:
- Each call leaves out just the items and gives just the labels that its row of the table says.
- `each_set` fails exactly when a position is outside the items.

Results:
- There's one result for each omission, under its label. It equals folding the remaining items in
  their original order, and the overall answer equals folding them all.
- Changing the items that an omission leaves out doesn't change its result. A group's items have to
  keep their key.
- Leaving out the only item, or all the items, gives the empty value.
- `influential` and `influential_by` list just the omissions that change the answer, in order.
- `by_label` gives each label its own answer.

Searches:
- A search names just the omissions that [its four steps](#how-a-search-chooses) do, in order, and
  finds nothing just when they do.
- The answer without the named omissions meets the goal, and with any one put back it doesn't.
- Each answer that a search gives equals folding the remaining items in their original order.
- A search names none only if the overall answer meets the goal, and then it gives that very answer.
  This holds even if what you declare is untrue.
- An omission that has to stay is never named, and its items count in each answer that's given.
- `must_stay` adds just the omissions that pass your test to those that have to stay, and changes
  nothing else. So if none passes, you get what you would without it.

Ending and panics:
- Every call that chooses omissions, says who has to stay, computes results, lists influential ones
  or searches ends. It only panics if its radius is negative, if memory or stack runs out, or if its
  sets have more than 2^56 positions in all. That covers the 15 guards that `stet add` reports.

The claims are in allbut.stet and proved.stet, and steps.stet has the search's steps.

## What's only tested
Other types run the same code, but are only tested, by comparing the results with starting over for
each omission. So are functions of yours that can fail, can panic or have effects. The tests also
check these rules, which aren't proved:
- A failure of one of your functions reaches you. `fold_in_order` and `search_fold_in_order` fail
  just when plain folds would.
- The calls, the copies and the values that are held stay within [the costs below](#costs).
- A search shows its goal just the answers that the steps try, and so makes just their passes. Each
  of those keeps the items that have to stay, and is the overall answer itself if no item is absent.
- `must_stay` asks your test once for each omission, and the searches that fold make no answer
  without an omission that has to stay or is held back.
- Folding in any order works with a state such as a Set, which depends on the order while its
  answer doesn't.
- An omitted item stays out of its own result even if what you declare is only roughly true, as it
  is for floats.
- A `NoSuchItem` names the right set and position, and a negative radius panics.
- `stet add` reports at most 15 guards, and your own `stet prove` doesn't repeat the package's
  proofs if you claim nothing about its results.

## Warnings
These apply to the searches as well as to the methods.

**`combine`, `combine_by` and `fold_any_order` can overflow or fail where a plain fold wouldn't,**
since they put together runs of items without what comes before them. The product of two zeros and
then thirty tens is 0 without any one of them, but the tens alone overflow. If each result fits, the
wrapping `+%` and `*%` give the exact answers. `fold_in_order` only fails if a plain fold would.

**Sums of floats round differently when they're regrouped,** so give `influential_by` or your goal a
tolerance. A NaN equals nothing, so if `overall` is or holds one, `influential` lists every
omission, while a plain tolerance lists none. This allows for rounding, and finds the item that
causes a NaN:

```stet fragment
results.influential_by((a, b) => a.is_nan() != b.is_nan() or (a - b).abs() > 1e-9)
```

**A state that grows makes a fold take about quadratic time.** Both folds copy the state for each
omission, and a copy takes longer as it grows. Collecting scores in a Set by `fold_any_order` takes
0.4 s for 20,000 different scores left out singly, and 7 s for 80,000. So use such a state only with
few omissions or few different values. A result that grows, such as a joined Text, is slow too.

**Choose `fold_any_order` if each value is large and the order doesn't matter,** above all with few
groups or sets, or if you need only a small part of each answer. Joining a table of 100,000 numbers
for each of 2,000 items, in two groups, holds about 1,100 tables and takes 840 MiB. Folding them in
any order takes 5 MiB. If the order matters, `fold_in_order` saves memory too, but its time grows
with the number of omissions.

## How a search chooses
While several omissions are out, an item is absent if any of them covers it. An item that no
omission covers is always present.

An omission *may go* unless it has to stay or is held back. One that's only held back holds back no
other. These steps define which omissions are named:
1. If the overall answer meets the goal, the search succeeds and names none.
2. Otherwise, if leaving out a single omission that may go meets it, the first such is named alone.
3. Otherwise start by leaving out all those that may go. Go through those that are out, in the
   labels' order, and put each back for good if the goal is met with it back. Repeat until a pass
   puts nothing back.
4. If the goal is now met, those still out are named. If it isn't, the search returns `none`.

The goal is shown just the answers that the steps try. It only sees the one that step 3 starts from
if nothing was put back. Whenever no item is absent, as when only empty sets are out, the answer is
the overall answer itself. So rounding can't make the same items miss the goal in step 1 and meet it
later. If any of your functions fails, the search fails with that failure.

`must_stay` asks your test once for each omission, and fails if the test does. Calling it again adds
to those that have to stay. It changes neither the labels nor the overall answer, and the calls that
give one result for each omission ignore it.

### A search's limits
- **Earlier omissions are favored to stay,** since step 3 puts them back first. So where there's a
  choice, it names later ones.
- **A smaller set may exist.** Of 5, 5, 2, 2, 2, 2 and 2, "a sum of at most 10" names all the twos.
- **It may miss a goal that isn't met without all those that may go.** Of 1, 2, 4 and 8, "a sum of
  just 3" finds nothing. If none may go, it finds nothing unless the overall answer meets the goal.
- **A goal can take quadratic time if leaving out more can spoil it.** That includes a goal with
  two sides, such as a range or an exact value, and a goal on a mean. Each pass may then put back
  just one omission. Take 10,000 credits of 1, then 10,000 debits of 1, then two entries of 1,000.
  "A sum between -1 and 1" rightly names the last two, but takes 50 million tries, or 10 seconds by
  joining, and doubling the list about quadruples that. With the credits and debits in turn, it
  takes milliseconds.
- **It may make answers that the goal never sees,** and fail on one. `search_fold_any_order` may
  make the answer without each single omission that may go, even if it ends before it gets to them.
  `search_combine` and `search_combine_by` make that answer for every omission, even one that may
  not go. Only `search_fold_in_order` makes no answer that the goal isn't shown.

## Costs
Here there are n items and m omissions, the sets have k positions in all, and log2 is rounded up.
Every formula is an upper bound.

### Calls of `join` or `add`
Neighborhoods take no more calls than [single items](#put-the-rest-together). Groups and sets take
these:

| Omissions | `combine` and `combine_by` | `fold_any_order` |
|-|-|-|
| Fewer than 65,536 groups | (14 + √m / 16) n + 2m + 200 | 2n + 2n log2 m |
| 65,536 groups or more | 36n + 32m | 2n + 2n log2 m |
| Sets | 4n + 32 (k + m) | 2n + k log2 m |

`fold_in_order` adds up to (m + 2) n times, which is no better than starting over if each omission
begins early in the list.

Sets only come near their bound on joins if their positions are about 32 apart. The joins are also
at most 8n, and then four for each run of items that a set leaves, or the run's length if that's 32
or less. On 200,000 items, 16 groups taken in turn need 2.5 million joins, 500 need 1.3 million and
65,535 need 4.3 million. 200,000 sets of ten need 9.3 million if their positions are random, and
18.8 million if they're 16 apart.

A search makes at most m passes, each of which tries at most m answers. It makes at most two passes
if leaving out more can never spoil the goal, as with "the minimum is at least 60". It calls the
goal once for each of those tries, and at most m + 2 times more.

| Search | Calls in each pass | Calls in its other steps |
|-|-|-|
| `search_combine` and `search_combine_by` | 2n log2 n + m | n more than `combine` takes above |
| `search_fold_any_order` | n | 2n more than `fold_any_order` takes above |
| `search_fold_in_order` | mn, since each try starts over | (m + 2) n |

These bounds hold for any radius, groups or sets, whoever has to stay. A pass also reads each
position of the sets that are out. Finding who's held back reads each item and position a few times.

### Values that joining holds
Joining holds at most this many of your values at once, counting the answers. It goes through groups
and sets in chunks of c items, or n if that's fewer.

| Omissions | `combine` | `combine_by` | c |
|-|-|-|-|
| Single items and neighborhoods | n + 3 | 2n + 3 | |
| Fewer than 65,536 groups | m + 1.04c + 40 | m + 1.04c + 40 | 64√m, or 1,024 if that's more |
| Sets, or 65,536 groups or more | m + 3c + 5 | m + 4c + 5 | 16m, or 1,024 if that's more |

`search_combine` holds as many as `combine` does, or 2n + m + log2 n + 5 if that's more.
`search_combine_by` holds n more, since it calls `value_of` once for each item and keeps the values.

At most two of the values are copies of your empty value, so it can be large, as a whole catalog is
for an intersection. But each answer for which no item remains is another copy, even if a search
only tries it. With overlapping omissions, a pass can hold m of those if the empty value misses the
goal.

An array takes its room even after it's moved. So if your values are arrays, leave room for twenty
more on the stack, and for m more with groups and sets. A search needs room for up to about 4n + m.

### Copies of a fold's state
Here t is the number of times that a search calls your goal.

| Call | Copies made | Copies held at once |
|-|-|-|
| `fold_in_order` | m + 2, or 2m + 2 if the states are the answers | 34 |
| `fold_any_order` | m + 1 | log2 m + 2, or 4 log2 n + 2 for groups, which are halved by their sizes |
| `search_fold_in_order` | t + 2 | 1 |
| `search_fold_any_order` | 2t + m + 2 | log2 m + 3, or 4 log2 n + 3 for groups |

If the states are the answers, a fold also holds those that it returns, and a search holds up to
m + 3 more.

An array in the state is also copied whenever the state is moved. So leave room on the stack for ten
such states, and in `fold_any_order` for three more at each halving. A List needs no such room.

### Speed
bench/load.stet times these jobs, from choosing the omissions to listing the influential ones. The
times are from a shared x86-64 machine with AVX-512. Your functions are called one at a time, and
only `each_set` uses other cores, to sort its sets.

| Job | Time |
|-|-|
| Two million batches in 5,000 uneven groups, combined twice and folded in any order twice | 170 ms |
| A million ranges, intersected without each one | 5 ms |
| The highest of a million readings outside each neighborhood | 3 ms |
| The highest value outside each of 200,000 nodes and its ten or so neighbors | 22 ms |
| 200,000 small matrices multiplied without each one, or without each of 500 groups | 4 or 10 ms |
| 2,000 goods added in any order to a table of 10,000 cells, without each one | 26 ms |
| 20,000 flows added in order to a tank, without each one, or without each of 500 groups | 19 or 1 ms |

test/large_search.stet times these searches for a higher minimum, here on a slower machine.

| Search | Combined | Folded in any order |
|-|-|-|
| A million single items, of which 5,000 or 500,000 tie | 0.15 or 0.3 s | 30 or 40 ms |
| A million single items, of which half have to stay and 5,000 or 500,000 tie | 50 or 70 ms | 20 ms |
| Two million items in 5,000 mixed groups, of which 2 or 4,999 tie | 0.25 or 0.9 s | 70 or 90 ms |

## Your own proofs
If a claim of yours relies on the package, your first `stet prove` repeats some of its proofs, which
takes up to a minute. Code under `must only panic explicitly` can call it. Code under
`must not panic` can't be released if it does, since that check doesn't prove all of the 15 guards.
