# Reviews

## 2027-01-08, at f6c1859
**No bug found:** nothing that I saw breaks SPEC.md, or README.md's rules within the limits that it
gives. But the first case below breaks a sentence of the ticket "Some have to stay".

### What I tried
All of it was from a separate program that added the package.
- 12,300 lists of omissions, of all four kinds, against plain folds. The values were records with
  Text in them, joined in a way that depends on order, and the groups had Text keys. There were up
  to 140,000 items, with 65,535 to 65,537 groups or sets among the cases. Past 300 omissions, I
  compared a sample of 42, and I left `fold_in_order` out of the largest cases.
- 72,000 cases of each of the four searches against my own model of the steps, on up to 39 items,
  with none, some or all having to stay. Labels and answers all agreed.
- A million items with many ties, a million Text groups, radii up to two million, a star graph and
  a million empty sets. Each took under 0.6 s, in a development build too.
- No items, no sets, the largest radius, stray positions such as 2^32, empty and accented keys,
  NaNs, 1 MB arrays as values and states, README.md's three programs, a caller's own claim about a
  search, and a release under `must only panic explicitly`.

### For the owner to decide
README.md or NOTES.md allows each of these. I saw each one, and the worst comes first.

1. **An omission that has to stay can lose all that matters in it.** The readings 3, 4, 50, 5 and 2
   have neighborhoods of radius 1, and the one around the 50 has to stay. "A maximum of at most 10"
   names neighborhood 1, with the answer 5, and gives no sign that the 50 is gone. The ticket says
   that its items "count in every answer that the search tries or gives", which would find nothing.
   It can also displace a good answer. Of 5, 3 and 4, with the sets [0], which has to stay, [0, 1]
   and [2], "a sum of at most 8" names [0, 1], though [2] would do and keeps the 5. This is
   NOTES.md's open question.
2. **A goal with two sides can take minutes on sorted items.** Take 50,000 credits of 1, then 50,000
   debits of 1, then two entries of 1,000, left out singly. For "a sum between -1 and 1",
   `search_combine` rightly names the last two, but takes 253 s and 1.25 billion tries, and
   `search_fold_any_order` takes 16 s. With the credits and debits in turn, they take 14 and 2 ms.
   The steps ask for those tries, and they're within "at most m passes", but README.md's limits
   don't warn of it.
3. **Finding nothing doesn't mean that nothing works, even for an everyday goal.** Of 10, 20, 90 and
   80, "at least two items, with a mean of at least 80" finds nothing, though leaving out the first
   two meets it. With "at least one item", the search names just those two.
4. **A search that joins can panic or fail on an answer that it doesn't need.** For two zeros and
   thirty tens, "a product of 0" panics with an overflow, though step 1 already succeeds. Of M, -M,
   M and -1, where M is the largest Int and -M has to stay, a checked sum with the goal "below 0"
   fails in `search_combine`. `search_fold_in_order` names the first, with the answer -1.
5. **Floats give false findings unless the caller allows for them.** For the sum of 0.1, 0, 0.2 and
   0.3, `influential` lists the 0. For 1, NaN and 2, it lists all three. And with eight tenths and
   an empty list of sets, `search_combine` for "at least 0.8" succeeds, with the answer 0.8 and no
   labels, though its overall answer is 0.7999999999999999. README.md says that if none may go it
   finds nothing, as it does when the eight are single items that all have to stay. Only its
   warning about regrouped floats excuses that.
6. **A Set as the state takes quadratic time:** 0.3 s for 20,000 different items, and 6.7 s for
   80,000. It's the state in README.md's first example, which callers will copy.
7. **A program under `must not panic` can't be released,** even if it only calls
   `each_item([3, 9, 4]).combine(0, max)`.
