# Reviews

## 2027-01-08, at f6c1859
**No bug found:** nothing that I saw breaks SPEC.md, or README.md's rules within the limits that it
gives. But the first case below breaks a sentence of the ticket "Some have to stay".

### What I tried
All of it was from a separate program that added the package.
- 12,300 lists of omissions, of all four kinds, against plain folds. The values were records with
  Text in them, joined in a way that depends on order, and the groups had Text keys. There were up
  to 140,000 items, with 65,535 to 65,537 groups or sets among the cases. Past 300 omissions, I
  compared a sample of 42, and I left `fold_in_order` out of the largest cases.
- 72,000 cases of each of the four searches against my own model of the steps, on up to 39 items,
  with none, some or all having to stay. Labels and answers all agreed.
- A million items with many ties, a million Text groups, radii up to two million, a star graph and
  a million empty sets. Each took under 0.6 s, in a development build too.
- No items, no sets, the largest radius, stray positions such as 2^32, empty and accented keys,
  NaNs, 1 MB arrays as values and states, README.md's three programs, a caller's own claim about a
  search, and a release under `must only panic explicitly`.

### For the owner to decide
README.md or NOTES.md allows each of these. I saw each one, and the worst comes first.

1. **An omission that has to stay can lose all that matters in it.** The readings 3, 4, 50, 5 and 2
   have neighborhoods of radius 1, and the one around the 50 has to stay. "A maximum of at most 10"
   names neighborhood 1, with the answer 5, and gives no sign that the 50 is gone. The ticket says
   that its items "count in every answer that the search tries or gives", which would find nothing.
   It can also displace a good answer. Of 5, 3 and 4, with the sets [0], which has to stay, [0, 1]
   and [2], "a sum of at most 8" names [0, 1], though [2] would do and keeps the 5. This is
   NOTES.md's open question.
2. **A goal with two sides can take minutes on sorted items.** Take 50,000 credits of 1, then 50,000
   debits of 1, then two entries of 1,000, left out singly. For "a sum between -1 and 1",
   `search_combine` rightly names the last two, but takes 253 s and 1.25 billion tries, and
   `search_fold_any_order` takes 16 s. With the credits and debits in turn, they take 14 and 2 ms.
   The steps ask for those tries, and they're within "at most m passes", but README.md's limits
   don't warn of it.
3. **Finding nothing doesn't mean that nothing works, even for an everyday goal.** Of 10, 20, 90 and
   80, "at least two items, with a mean of at least 80" finds nothing, though leaving out the first
   two meets it. With "at least one item", the search names just those two.
4. **A search that joins can panic or fail on an answer that it doesn't need.** For two zeros and
   thirty tens, "a product of 0" panics with an overflow, though step 1 already succeeds. Of M, -M,
   M and -1, where M is the largest Int and -M has to stay, a checked sum with the goal "below 0"
   fails in `search_combine`. `search_fold_in_order` names the first, with the answer -1.
5. **Floats give false findings unless the caller allows for them.** For the sum of 0.1, 0, 0.2 and
   0.3, `influential` lists the 0. For 1, NaN and 2, it lists all three. And with eight tenths and
   an empty list of sets, `search_combine` for "at least 0.8" succeeds, with the answer 0.8 and no
   labels, though its overall answer is 0.7999999999999999. README.md says that if none may go it
   finds nothing, as it does when the eight are single items that all have to stay. Only its
   warning about regrouped floats excuses that.
6. **A Set as the state takes quadratic time:** 0.3 s for 20,000 different items, and 6.7 s for
   80,000. It's the state in README.md's first example, which callers will copy.
7. **A program under `must not panic` can't be released,** even if it only calls
   `each_item([3, 9, 4]).combine(0, max)`.

## 2027-01-08, at e59219d
A second review, of what the first didn't try. **I found one bug, in memory use,** and no wrong
answer. The first review's seven limits still stand, since the code hasn't changed.

### The bug: intersecting by groups or sets takes gigabytes if the empty value is large
**Input.** A catalog has 100,000 ids, and 2,000 rules each allow a few of them. Which rules narrow
the choice? The empty value of an intersection is the whole catalog, a Set of about 3 MB.

```stet fragment
data Rule { team: Int, allows: Set<Int> }

catalog = Set.of(List.filled_by(100_000, id => id))
rules = List.filled_by(2000, at => Rule {
  team: at % 2,
  allows: Set.of(List.filled_by(if at == 5 { 9 } else { 10 }, id => id)),
})

results = omissions.combine_by(rule => copy rule.allows, catalog, (a, b) => a.intersection(b))
```

**The right answer** has 9 ids overall, and 10 without rule 5 or its team. It should take
milliseconds and a few megabytes however the omissions are chosen, as it does for `each_item`. No
rule, join or answer has more than ten ids, and SPEC.md names this use: "which constraint alone
narrows a range". README.md warns of states and results that grow, but these only shrink, and it
says nothing of the memory that `combine` takes.

**What the program did,** in a `stet build`, with its task limited to 12 GiB:

| `omissions` | Peak memory | Time | Outcome |
|-|-|-|-|
| `each_item(rules)` | 11 MiB | 8 ms | Right |
| `each_group(rules, rule => rule.team)`, two groups | 2.6 GiB | 3.3 s | Right |
| `each_set(rules, [[5]])`, a single set | 5.6 GiB | 5.8 s | Right |
| `each_set` with [0], [1] and so on, the same omissions as `each_item` | Over 12 GiB | 12 s | **Out of memory** |

Starting over for each of the two teams takes 9 MiB and 6 ms, and `fold_in_order` on them takes
12 MiB and 8 ms. `search_combine_by` on them takes 2.6 GiB too. With 20,000 ids and the 2,000 sets,
plain `combine` takes 3.5 GiB and 3.2 s, where starting over for every set takes 3 MiB and 0.8 s.

### For the owner to decide
**Large values take much memory in groups, even if there are few groups.** Summing a table of
100,000 Ints for each of 2,000 items, in two groups, takes 840 MiB in `combine_by`, for three
answers of under 1 MiB each. `fold_any_order` gives the same totals in 6 MiB. Here every value is
large, so an owner could accept it, but README.md's costs don't tell a caller to choose the fold.

### What else I tried
All of it was from separate programs that added the package, and all of it was fine.
- 8,640 lists of results and their influential labels against plain folds, on up to 2,049 items,
  with Bools, narrow and 128-bit integers, floats, empty records, optionals, three-byte arrays, Texts
  and Sets as values. On up to 257 items, three kinds of search also agreed with each other.
- JavaScript and WebAssembly builds, with 2,880 such lists each, the largest radius, and 70,000
  groups or sets.
- 18,000 lists of omissions against README.md's bounds on calls outside a search, with lopsided
  groups, and sets whose positions were 1 to 70 apart.
- 4,564 calls with a function that was set to fail on its nth call. Each failure arrived, and that
  function was never called after it. Another 90,000 such calls with Texts stayed within 4 MiB.
- Functions that sleep, a `join` that calls the package again, two functions with different types of
  failure, and four tasks that search the same omissions.
- Searches of 200,000 items with sets that are nested, all alike, nearly all empty, or one position
  five million times, with none or half having to stay. Each took under 0.1 s.
